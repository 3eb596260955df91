// When a path ends, and what may be said about it. Only this module can make a Fate.
import math { tau }
import ./flight { Flight, Limits }
import ./kerr { Constants, Drift, Hole }

pub type Outcome =
  | captured
  | escaped
  | bound       // It's trapped, and has made the orbits that were asked for.
  | unfinished  // It ran out of steps, so nothing is known about where it ends.
  | unreliable  // It drifted beyond the tolerance in every attempt.

// It leaves a path's real fate in doubt.
pub inline fn Outcome.is_doubtful(self) -> Bool { self is :unfinished | :unreliable }

// The outcomes that the reports list.
pub fn possible_outcomes(limits: Limits) -> List<Outcome> {
  Outcome.all.filter(outcome => outcome is not :bound or limits.bound is not none)
}

// Returns how an attempt has ended, or none if it has to go on.
pub inline fn ending(flight: Flight, limits: Limits) -> Outcome? {
  Flight { hole, course, progress } = flight
  if not progress.drift.is_within(limits.tolerance) {
    :unreliable
  } else if progress.state.u >= hole.horizon_u {
    :captured
  } else if course.has_escaped(progress.state) {
    :escaped
  } else if limits.escape_radius is some(radius)
      and course.is_leaving_beyond(hole.mass / radius, progress.state) {
    :escaped
  } else if course.can_be_bound
      and limits.bound is some(orbits)
      and progress.state.swept / tau >= F64(orbits) {
    :bound
  } else if progress.steps >= limits.max_steps {
    :unfinished
  } else {
    none
  }
}

// What became of a path, in its last attempt.
pub type Fate {
  pub readonly outcome: Outcome,
  pub readonly constants: Constants,
  pub readonly turns: F64,
  pub readonly last_u: F64,
  pub readonly is_heading_out: Bool,
  pub readonly drift: Drift,
  pub readonly steps: Int,
  pub readonly retries: u8,
}
  // A particle without the energy to get away never escapes, however far out it goes.
  claim @outcome is not :escaped or @constants.energy >= @constants.rest_mass

pub fn Fate.whole_orbits(self) -> Int {
  @turns.floor().to_int() else panic("a step that's accepted sweeps a finite angle")
}

pub inline fn Fate.last_radius(self, hole: Hole) -> F64 { hole.mass / @last_u }

// It can't get away, but the error in its energy has taken it to infinity.
pub fn Fate.has_drifted_loose(self, hole: Hole) -> Bool {
  @outcome is :unfinished
    and @constants.energy < @constants.rest_mass
    and @last_radius(hole) == F64.infinity()
}

pub type Verdict = go_on | retry | done(Fate)

// Decides what to do with an attempt, after `retries` earlier ones have failed.
pub fn judge(flight: Flight, limits: Limits, retries: u8) -> Verdict {
  // Drift beyond the tolerance leads to a retry while there's one left, and is then marked.
  spec has_drifted = not (flight.progress.drift.energy <= limits.tolerance
    and flight.progress.drift.angular_momentum <= limits.tolerance
    and flight.progress.drift.carter <= limits.tolerance)
  claim (result is :retry) == (has_drifted and retries < limits.retries)
  claim ends_as(result, :unreliable) == (has_drifted and retries >= limits.retries)

  // Capture depends on reaching the horizon, and not on how many steps were taken.
  claim ends_as(result, :captured)
    == (not has_drifted and flight.progress.state.u >= flight.hole.horizon_u)

  // An unbound path escapes as soon as it's beyond `escape_u`, even on its last step. One that's
  // barely unbound, or is at or beyond the user's escape radius, may do so sooner, but only on its
  // way out. No other path does.
  spec u = flight.progress.state.u
  spec course = flight.course
  spec is_early = course.constants.energy - course.constants.rest_mass <= 1e-10
    and flight.progress.state.u_rate < 0.0
    and u <= 1e-10 * (course.per_momentum * course.per_momentum)
  spec is_cut_short = limits.escape_radius is some(radius)
    and flight.progress.state.u_rate < 0.0
    and u <= flight.hole.mass / radius
  claim ends_as(result, :escaped)
    == (not has_drifted
      and course.constants.energy >= course.constants.rest_mass
      and (u <= course.escape_u or is_early or is_cut_short)
      and not u >= flight.hole.horizon_u)

  // A trapped path is bound as soon as it has made its orbits, even on its last step.
  claim ends_as(result, :bound)
    == (not has_drifted
      and not u >= flight.hole.horizon_u
      and not ends_as(result, :escaped)
      and course.can_be_bound
      and limits.bound is some(orbits)
      and flight.progress.state.swept / tau >= F64(orbits))

  // A path gets all of its steps, and no more.
  claim if flight.progress.steps < limits.max_steps {
    not ends_as(result, :unfinished)
  } else {
    result is not :go_on
  }

  // The fate describes this attempt.
  claim if result is :done(fate) {
    identical(fate.constants, flight.course.constants)
      and identical(fate.turns, flight.progress.state.swept / tau)
      and identical(fate.last_u, u)
      and fate.is_heading_out == (flight.progress.state.u_rate < 0.0)
      and identical(fate.drift, flight.progress.drift)
      and (fate.steps, fate.retries) == (flight.progress.steps, retries)
  }

  claim (result is :go_on) == (ending(flight, limits) is none)

  outcome = ending(flight, limits) else return :go_on
  if outcome is :unreliable and retries < limits.retries { return :retry }

  :done(Fate {
    outcome,
    constants: flight.course.constants,
    turns: flight.progress.state.swept / tau,
    last_u: flight.progress.state.u,
    is_heading_out: flight.progress.state.u_rate < 0.0,
    drift: flight.progress.drift,
    steps: flight.progress.steps,
    retries,
  })
}

pub spec fn ends_as(verdict: Verdict, outcome: Outcome) -> Bool {
  verdict is :done(fate) and fate.outcome == outcome
}
