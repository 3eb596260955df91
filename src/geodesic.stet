// What it means to follow a path, and the rules that its fate then keeps. Both integrators are
// proved against this. None of it is compiled.
import ./fate { Fate, ending, judge }
import ./flight { Flight, Limits, Progress }
import ./kerr { Hole }
import ./launch { Launch }
import ./potential { is_trapped }

pub spec data Geodesic { hole: Hole, launch: Launch, limits: Limits }

pub spec fn Geodesic.attempt(self, retries: u8) -> Flight {
  Flight(@hole, @launch, @limits, retries)
}

// The flight and the count of retries after some moves, each of which is a step or a retry.
spec fn Geodesic.after(self, moves: Int) -> (Flight, u8) {
  decreases moves
  claim identical(result.0.hole, @hole) and result.0.course.has_scale()
  claim identical(result.0.course, @attempt(result.1).course)
  claim 0 <= result.0.progress.steps <= @limits.max_steps and result.1 <= @limits.retries

  if moves <= 0 { return (@attempt(0), 0) }
  (flight, retries) = @after(moves - 1)
  match judge(flight, @limits, retries) {
    :go_on => (Flight { ..flight, progress: flight.advance() }, retries)
    :retry => (@attempt(retries + 1), retries + 1)
    :done(_) => (flight, retries)
  }
}

spec data Moves { count: Int }

pub spec fn Geodesic.reaches(self, flight: Flight, retries: u8) -> Bool {
  opaque
  any moves: Moves {
    moves.count >= 0 and identical(@after(moves.count), (flight, retries))
  }
}

spec fn Geodesic.has_ended_in(self, fate: Fate, moves: Int) -> Bool {
  (flight, retries) = @after(moves)
  moves >= 0 and judge(flight, @limits, retries) is :done(found) and identical(found, fate)
}

pub spec fn Geodesic.ends_in(self, fate: Fate) -> Bool {
  opaque
  any moves: Moves { @has_ended_in(fate, moves.count) }
}

pub spec fn are_fates_of(fates: [Fate], hole: Hole, launches: [Launch], limits: Limits) -> Bool {
  fates.size == launches.size
    and every index, launch in launches { Geodesic { hole, launch, limits }.ends_in(fates[index]) }
}

pub proof fn fate_keeps_the_rules(path: Geodesic, fate: Fate) {
  require path.ends_in(fate)

  // Any answer that isn't marked unreliable has its drift within the tolerance, and one that is has
  // had every retry.
  spec tolerance = path.limits.tolerance
  claim (fate.outcome is not :unreliable)
    == (fate.drift.energy <= tolerance
      and fate.drift.angular_momentum <= tolerance
      and fate.drift.carter <= tolerance)
  claim if fate.outcome is :unreliable { fate.retries == path.limits.retries }

  // Whatever is captured has reached the horizon, and whatever is unfinished has had every step.
  claim if fate.outcome is :captured { fate.last_u >= path.hole.horizon_u }
  claim if fate.outcome is :unfinished { fate.steps == path.limits.max_steps }

  // Whatever has escaped was launched with the energy to get away.
  spec constants = path.launch.start(path.hole).0
  claim if fate.outcome is :escaped { constants.energy >= constants.rest_mass }

  // A reliable path that has that energy, and ends outside the horizon, is escaped in just three
  // cases. It's a million times as far out as it began, or it has scant energy to spare and is
  // heading out beyond 1e10 masses times the square of its angular momentum's scale, or it's
  // heading out at or beyond the user's escape radius.
  spec is_far = fate.last_u <= path.hole.mass / path.launch.source.radius / 1e6
  spec per_momentum =
    1.0 / (1.0 + path.launch.start(path.hole).1.bearing_rate.length_squared()).sqrt()
  spec is_early = constants.energy - constants.rest_mass <= 1e-10
    and fate.is_heading_out
    and fate.last_u <= 1e-10 * (per_momentum * per_momentum)
  spec is_beyond_escape_radius = path.limits.escape_radius is some(radius)
    and fate.is_heading_out
    and fate.last_u <= path.hole.mass / radius
  claim (fate.outcome is :escaped)
    == (fate.outcome is not :unreliable
      and not fate.last_u >= path.hole.horizon_u
      and constants.energy >= constants.rest_mass
      and (is_far or is_early or is_beyond_escape_radius))

  // So nothing escapes early while it's falling in, or within both 1e10 masses and that radius.
  claim if fate.outcome is :escaped {
    is_far
      or is_beyond_escape_radius
      or (constants.energy - constants.rest_mass <= 1e-10
        and fate.is_heading_out
        and fate.last_u <= 1e-10)
  }

  // A reliable path that ends outside the horizon is bound just if it's trapped, and has made the
  // orbits that were asked for. Its steps don't come into it.
  claim (fate.outcome is :bound)
    == (fate.outcome is not :unreliable
      and not fate.last_u >= path.hole.horizon_u
      and path.limits.bound is some(orbits)
      and fate.turns >= F64(orbits)
      and is_trapped(path.hole, path.launch))

  // Nothing that could get away is called bound.
  claim if fate.outcome is :bound { constants.energy < constants.rest_mass }

  square_is_small(path.attempt(fate.retries).course.per_momentum)
}

proof fn square_is_small(scale: F64) {
  require not scale < 0.0, not scale > 1.0
  claim not 1e-10 * (scale * scale) > 1e-10
}

spec fn Geodesic.without_escape_radius(self) -> Geodesic {
  Geodesic { ..self, limits: Limits { ..@limits, escape_radius: none } }
}

spec fn Geodesic.has_ended(self, moves: Int) -> Bool {
  (flight, retries) = @after(moves)
  moves >= 0 and judge(flight, @limits, retries) is :done(_)
}

// Up to where a path stops, its steps and retries are those that it has with no escape radius.
pub proof fn escape_radius_keeps_the_steps(path: Geodesic, moves: Int) {
  require moves >= 0, not path.has_ended(moves - 1)
  decreases moves
  claim identical(path.after(moves), path.without_escape_radius().after(moves))

  if moves > 0 { escape_radius_keeps_the_steps(path, moves - 1) }
}

spec fn Geodesic.escapes_beyond_radius(self, fate: Fate) -> Bool {
  fate.outcome is :escaped
    and @limits.escape_radius is some(radius)
    and fate.last_u <= @hole.mass / radius
}

// Unless a path escapes at or beyond that radius, it ends just as it does with none.
pub proof fn escape_radius_keeps_other_fates(path: Geodesic, fate: Fate) {
  require path.ends_in(fate), not path.escapes_beyond_radius(fate)

  spec whole = path.without_escape_radius()
  claim whole.ends_in(fate)

  prove every moves: Moves {
    if path.has_ended_in(fate, moves.count) { whole.has_ended_in(fate, moves.count) }
  } by {
    ends_alike(path, fate, moves.count)
  }
}

proof fn ends_alike(path: Geodesic, fate: Fate, moves: Int) {
  require path.has_ended_in(fate, moves), not path.escapes_beyond_radius(fate)
  decreases moves
  claim path.without_escape_radius().has_ended_in(fate, moves)

  if path.has_ended(moves - 1) {
    ends_alike(path, fate, moves - 1)
  } else {
    escape_radius_keeps_the_steps(path, moves)
  }
}

pub proof fn has_one_fate(path: Geodesic, one: Fate, other: Fate) {
  require path.ends_in(one), path.ends_in(other)
  claim identical(one, other)

  prove every a: Moves {
    every b: Moves {
      if path.has_ended_in(one, a.count) and path.has_ended_in(other, b.count) {
        identical(one, other)
      }
    }
  } by {
    stays_ended(path, one, a.count, max(a.count, b.count))
    stays_ended(path, other, b.count, max(a.count, b.count))
  }
}

proof fn stays_ended(path: Geodesic, fate: Fate, moves: Int, later: Int) {
  require path.has_ended_in(fate, moves), moves <= later
  decreases later - moves
  claim path.has_ended_in(fate, later)

  if moves < later { stays_ended(path, fate, moves, later - 1) }
}

// An integrator's proof needs only these two lemmas.
pub proof fn path_starts(path: Geodesic) { claim path.reaches(path.attempt(0), 0) }

pub proof fn path_moves(path: Geodesic, flight: Flight, retries: u8) {
  require path.reaches(flight, retries)
  claim path.moves_from(flight, retries)

  unfold path.reaches(flight, retries)
  prove every moves: Moves {
    if moves.count >= 0 and identical(path.after(moves.count), (flight, retries)) {
      path.moves_from(flight, retries)
    }
  } by {
    reaches_after(path, moves)
    reaches_after(path, Moves { count: moves.count + 1 })
  }
}

pub spec fn Geodesic.moves_from(self, flight: Flight, retries: u8) -> Bool {
  identical(flight.hole, @hole)
    and flight.course.has_scale()
    and match judge(flight, @limits, retries) {
      :go_on => @reaches(Flight { ..flight, progress: flight.advance() }, retries)
      :retry => @reaches(@attempt(retries + 1), retries + 1)
      :done(fate) => @ends_in(fate)
    }
}

proof fn reaches_after(path: Geodesic, moves: Moves) {
  require moves.count >= 0

  spec (flight, retries) = (path.after(moves.count).0, path.after(moves.count).1)
  claim path.reaches(flight, retries)
  claim if judge(flight, path.limits, retries) is :done(fate) { path.ends_in(fate) }
}

// An attempt that has come back to where it was goes round again, for as long as it has the steps.
pub proof fn cycles_repeat(path: Geodesic, retries: u8, mark: Flight, now: Flight, cycles: Int) {
  spec period = now.progress.steps - mark.progress.steps
  spec steps = now.progress.steps + cycles * period

  require path.reaches(mark, retries), path.reaches(now, retries), period > 0
  require identical(now.progress, Progress { ..mark.progress, steps: now.progress.steps })
  require cycles >= 0, steps <= path.limits.max_steps
  decreases cycles

  claim path.reaches(now.with_steps(steps), retries)

  reached_by_steps(path, retries, mark)
  reached_by_steps(path, retries, now)
  if cycles > 0 {
    cycles_repeat(path, retries, mark, now, cycles - 1)
    earlier = now.with_steps(steps - period)
    steps_repeat(path, retries, mark.progress.steps, earlier, period)
  }
}

// An attempt's flight after some steps, whether or not it would have ended before then.
spec fn Geodesic.stepped(self, retries: u8, steps: Int) -> Flight {
  decreases steps

  if steps <= 0 { return @attempt(retries) }
  flight = @stepped(retries, steps - 1)
  Flight { ..flight, progress: flight.advance() }
}

spec fn Geodesic.has_stepped_to(self, flight: Flight, retries: u8) -> Bool {
  flight.progress.steps >= 0
    and identical(flight, @stepped(retries, flight.progress.steps))
    and every steps in 0..flight.progress.steps {
      ending(@stepped(retries, steps), @limits) is none
    }
}

proof fn moves_are_steps(path: Geodesic, moves: Int) {
  decreases moves
  claim path.has_stepped_to(path.after(moves).0, path.after(moves).1)

  if moves > 0 { moves_are_steps(path, moves - 1) }
}

proof fn reached_by_steps(path: Geodesic, retries: u8, flight: Flight) {
  require path.reaches(flight, retries)
  claim path.has_stepped_to(flight, retries)
  claim identical(flight.hole, path.hole) and identical(flight.course, path.attempt(retries).course)

  prove every moves: Moves {
    path.has_stepped_to(path.after(moves.count).0, path.after(moves.count).1)
  } by {
    moves_are_steps(path, moves.count)
  }
}

// A flight that's where its attempt was after `first` steps goes on as it did from there.
proof fn steps_repeat(path: Geodesic, retries: u8, first: Int, flight: Flight, count: Int) {
  spec steps = flight.progress.steps

  require path.reaches(flight, retries),
    first >= 0,
    steps >= 0,
    count >= 0,
    steps + count <= path.limits.max_steps
  require identical(flight, path.stepped(retries, first).with_steps(steps))
  require every each in first..first + count {
    ending(path.stepped(retries, each), path.limits) is none
  }

  decreases count

  claim path.reaches(path.stepped(retries, first + count).with_steps(steps + count), retries)

  if count > 0 {
    steps_repeat(path, retries, first, flight, count - 1)
    before = path.stepped(retries, first + count - 1)
    step_repeats(path, retries, before, steps + count - 1)
  }
}

proof fn step_repeats(path: Geodesic, retries: u8, flight: Flight, steps: Int) {
  require 0 <= steps < path.limits.max_steps, ending(flight, path.limits) is none
  require path.reaches(flight.with_steps(steps), retries)
  claim path.reaches(Flight { ..flight, progress: flight.advance() }.with_steps(steps + 1), retries)

  path_moves(path, flight.with_steps(steps), retries)
}
