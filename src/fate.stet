// Every reason why a path stops, and what may then be said about it. Both integrators ask `judge`,
// and only this module can make a Fate.
import math { tau }
import ./flight { Course, Flight, Limits }
import ./kerr { Constants, Drift, Hole, State }

pub type Outcome =
  | captured
  | escaped
  | bound       // It's trapped, and has made the orbits that were asked for.
  | unfinished  // It ran out of steps, so nothing is known about where it ends.
  | unreliable  // It drifted beyond the tolerance in every attempt.

// It leaves a path's real fate in doubt.
pub inline fn Outcome.is_doubtful(self) -> Bool { self is :unfinished | :unreliable }

// The outcomes that the reports list.
pub fn possible_outcomes(limits: Limits) -> List<Outcome> {
  Outcome.all.filter(outcome => outcome is not :bound or limits.bound is not none)
}

// Returns how an attempt has ended, or none if it has to go on.
pub inline fn ending(flight: Flight, limits: Limits) -> Outcome? {
  Flight { hole, course, progress } = flight
  if not progress.drift.is_within(limits.tolerance) {
    :unreliable
  } else if progress.state.u >= hole.horizon_u {
    :captured
  } else if has_gone_far(course, progress.state) {
    :escaped
  } else if escape_radius_u(hole, limits) is some(u)
      and is_leaving_beyond(course, progress.state, u) {
    :escaped
  } else if course.can_be_bound
      and limits.bound is some(orbits)
      and progress.state.swept / tau >= F64(orbits) {
    :bound
  } else if progress.steps >= limits.max_steps {
    :unfinished
  } else {
    none
  }
}

// A path that can get away has escaped once it's this many times as far out as it started.
const escape_factor = 1e6

// Rounding near the hole leaves an error of about 1e-15 / momentum² in a path's energy. A particle
// needs far more than that to spare, or the error could turn it back before it's that far away.
const scant_energy = 1e-10

inline fn far_u(course: Course) -> F64 { course.start_u / escape_factor }

inline fn has_scant_energy(course: Course) -> Bool {
  course.constants.energy - course.constants.rest_mass <= scant_energy
}

// A particle with scant energy to spare is only followed out to here. Nothing can really turn it
// back from there, and it has about 2e-6 of a turn left to make.
inline fn early_u(course: Course) -> F64 {
  scant_energy * (course.per_momentum * course.per_momentum)
}

// Whether it has escaped, with or without an escape radius.
inline fn has_gone_far(course: Course, state: State) -> Bool {
  is_early = has_scant_energy(course) and state.u_rate < 0.0 and state.u <= early_u(course)
  course.constants.can_get_away() and (state.u <= far_u(course) or is_early)
}

// `has_gone_far` is false while a path's u is above this.
pub inline fn greatest_far_u(course: Course) -> F64 {
  if has_scant_energy(course) { max(far_u(course), early_u(course)) } else { far_u(course) }
}

pub inline fn escape_radius_u(hole: Hole, limits: Limits) -> F64? {
  hole.mass / try limits.escape_radius
}

// A particle without the energy to get away isn't leaving, since it will turn back.
pub inline fn is_leaving_beyond(course: Course, state: State, u: F64) -> Bool {
  course.constants.can_get_away() and state.u_rate < 0.0 and state.u <= u
}

// What became of a path, in its last attempt.
pub type Fate {
  pub readonly outcome: Outcome,
  pub readonly constants: Constants,
  pub readonly turns: F64,
  pub readonly last_u: F64,
  pub readonly is_heading_out: Bool,
  pub readonly drift: Drift,
  pub readonly steps: Int,
  pub readonly retries: u8,
}
  // A particle without the energy to get away never escapes, however far out it goes.
  claim @outcome is not :escaped or @constants.energy >= @constants.rest_mass

pub fn Fate.whole_orbits(self) -> Int {
  @turns.floor().to_int() else panic("a step that's accepted sweeps a finite angle")
}

pub inline fn Fate.last_radius(self, hole: Hole) -> F64 { hole.mass / @last_u }

// It can't get away, but the error in its energy has taken it to infinity.
pub inline fn Fate.has_drifted_loose(self, hole: Hole) -> Bool {
  @outcome is :unfinished and @constants.must_turn_back() and @last_radius(hole) == F64.infinity()
}

pub type Verdict = go_on | retry | done(Fate)

// Decides what to do with an attempt, after `retries` earlier ones have failed.
pub fn judge(flight: Flight, limits: Limits, retries: u8) -> Verdict {
  // Drift beyond the tolerance leads to a retry while there's one left, and is then marked.
  spec has_drifted = not (flight.progress.drift.energy <= limits.tolerance
    and flight.progress.drift.angular_momentum <= limits.tolerance
    and flight.progress.drift.carter <= limits.tolerance)
  claim (result is :retry) == (has_drifted and retries < limits.retries)
  claim ends_as(result, :unreliable) == (has_drifted and retries >= limits.retries)

  // Capture depends on reaching the horizon, and not on how many steps were taken.
  claim ends_as(result, :captured)
    == (not has_drifted and flight.progress.state.u >= flight.hole.horizon_u)

  // A path that can get away escapes as soon as it's a million times as far out as it started, even
  // on its last step. One that has scant energy to spare, or is at or beyond the user's escape
  // radius, may do so sooner, but only on its way out. No other path does.
  spec u = flight.progress.state.u
  spec course = flight.course
  spec is_early = course.constants.energy - course.constants.rest_mass <= 1e-10
    and flight.progress.state.u_rate < 0.0
    and u <= 1e-10 * (course.per_momentum * course.per_momentum)
  spec is_beyond_escape_radius = limits.escape_radius is some(radius)
    and flight.progress.state.u_rate < 0.0
    and u <= flight.hole.mass / radius
  claim ends_as(result, :escaped)
    == (not has_drifted
      and course.constants.energy >= course.constants.rest_mass
      and (u <= course.start_u / 1e6 or is_early or is_beyond_escape_radius)
      and not u >= flight.hole.horizon_u)

  // A trapped path is bound as soon as it has made its orbits, even on its last step.
  claim ends_as(result, :bound)
    == (not has_drifted
      and not u >= flight.hole.horizon_u
      and not ends_as(result, :escaped)
      and course.can_be_bound
      and limits.bound is some(orbits)
      and flight.progress.state.swept / tau >= F64(orbits))

  // A path gets all of its steps, and no more.
  claim if flight.progress.steps < limits.max_steps {
    not ends_as(result, :unfinished)
  } else {
    result is not :go_on
  }

  // The fate describes this attempt.
  claim if result is :done(fate) {
    identical(fate.constants, flight.course.constants)
      and identical(fate.turns, flight.progress.state.swept / tau)
      and identical(fate.last_u, u)
      and fate.is_heading_out == (flight.progress.state.u_rate < 0.0)
      and identical(fate.drift, flight.progress.drift)
      and (fate.steps, fate.retries) == (flight.progress.steps, retries)
  }

  claim (result is :go_on) == (ending(flight, limits) is none)

  outcome = ending(flight, limits) else return :go_on
  if outcome is :unreliable and retries < limits.retries { return :retry }

  :done(Fate {
    outcome,
    constants: flight.course.constants,
    turns: flight.progress.state.swept / tau,
    last_u: flight.progress.state.u,
    is_heading_out: flight.progress.state.u_rate < 0.0,
    drift: flight.progress.drift,
    steps: flight.progress.steps,
    retries,
  })
}

pub spec fn ends_as(verdict: Verdict, outcome: Outcome) -> Bool {
  verdict is :done(fate) and fate.outcome == outcome
}
