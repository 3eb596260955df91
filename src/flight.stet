// One attempt at integrating one path, with an adaptive Runge-Kutta step.
//
// `advance` and all that it calls only choose between values, and never skip work or call out of
// line. That's what lets the compiler turn a loop over many flights into vector code.
import ./kerr { Constants, Drift, Hole, State }
import ./launch { Launch }
import ./potential { is_trapped }

pub type Tolerance = F64 where 0.0 < it < 1.0, "has to be above 0 and below 1"
pub type MaxSteps = Int where it >= 1, "has to be at least 1"
pub type Orbits = Int where it >= 1, "has to be at least 1"

pub data Limits {
  tolerance: Tolerance = 1e-8,   // The most that a conserved quantity may drift.
  max_steps: MaxSteps = 10_000,  // For each attempt, counting the steps that are rejected.
  retries: u8 = 3,
  bound: Orbits? = none,       // A trapped particle stops once it has made this many.
  escape_radius: F64? = none,  // In the unit of the hole's mass.
}

pub inline fn Limits.can_bind(self, hole: Hole, launch: Launch) -> Bool {
  @bound is not none and is_trapped(hole, launch)
}

// Errors add up along a path, so each step gets only this share of the tolerance.
const step_share = 0.01

// A step's error goes as the fifth power of its size, so this halves the steps of each retry.
const retry_tightening = 32.0

// How far past the horizon a path's last step aims, in u.
pub const horizon_margin = 1e-9

// What stays the same for a whole attempt.
pub data Course {
  constants: Constants,
  start_u: F64,
  momentum: F64,  // The scale of this path's angular momentum.
  per_momentum: F64,
  per_allowed_error: F64,
  can_be_bound: Bool,
}

// The scale has no minus sign, even if it has overflowed. So neither has a drift.
pub spec fn Course.has_scale(self) -> Bool { has_no_sign(@per_momentum) }

spec fn has_no_sign(number: F64) -> Bool { not number < 0.0 and not identical(number, -0.0) }

proof fn scale_has_no_sign(state: State) {
  spec square = state.bearing_rate.length_squared()
  claim has_no_sign(1.0 / (1.0 + square).sqrt())
  claim not (1.0 + square).sqrt() < 1.0 and not 1.0 / (1.0 + square).sqrt() > 1.0

  prove not (1.0 + square).sqrt() <= 0.0
}

// What each step changes.
pub data Progress {
  state: State,
  step_size: F64,
  steps: Int,
  drift: Drift,  // The worst so far.
}

pub data Flight { hole: Hole, course: Course, progress: Progress }

// `retries` is how many attempts at this path have already failed.
pub inline fn Flight.new(hole: Hole, launch: Launch, limits: Limits, retries: u8) -> Flight {
  Flight.start(hole, launch, limits.tolerance, retries, limits.can_bind(hole, launch))
}

// This is the part that can be vector code, which the search for a barrier can't.
pub inline fn Flight.start(
  hole: Hole,
  launch: Launch,
  tolerance: Tolerance,
  retries: u8,
  can_be_bound: Bool,
) -> Flight {
  claim result.course.has_scale() and not result.course.per_momentum > 1.0

  // Each attempt gets all of its steps, and its drift is measured before the first.
  claim result.progress.steps == 0
  claim identical(
    result.progress.drift,
    kerr.drift(hole, result.course.constants, result.progress.state, result.course.per_momentum),
  )

  (constants, state) = launch.start(hole)
  momentum = (1.0 + state.bearing_rate.length_squared()).sqrt()
  proof scale_has_no_sign(state)
  course = Course {
    constants,
    start_u: state.u,
    momentum,
    per_momentum: 1.0 / momentum,
    per_allowed_error: retry_tightening.powi(retries) / (tolerance * step_share),
    can_be_bound,
  }

  drift = kerr.drift(hole, constants, state, course.per_momentum)
  step_size = 0.02 * course.per_momentum * 0.5.powi(retries)
  Flight { hole, course, progress: Progress { state, step_size, steps: 0, drift } }
}

pub fn Flight.with_steps(self, steps: Int) -> Flight {
  Flight { ..self, progress: Progress { ..@progress, steps } }
}

// The state's derivative at each stage of Cash and Karp's step.
pub inline fn Flight.slopes(self, size: F64) -> [State; 6] {
  (hole, constants, start) = (@hole, @course.constants, @progress.state)
  k1 = kerr.rates(hole, constants, start)
  k2 = kerr.rates(hole, constants, start + k1 * (size * 0.2))
  k3 = kerr.rates(hole, constants, start + k1 * (size * 0.075) + k2 * (size * 0.225))
  at4 = start + k1 * (size * 0.3) - k2 * (size * 0.9) + k3 * (size * 1.2)
  k4 = kerr.rates(hole, constants, at4)
  at5 = start
    - k1 * (size * (11.0 / 54.0))
    + k2 * (size * 2.5)
    - k3 * (size * (70.0 / 27.0))
    + k4 * (size * (35.0 / 27.0))
  k5 = kerr.rates(hole, constants, at5)
  at6 = start
    + k1 * (size * (1631.0 / 55296.0))
    + k2 * (size * (175.0 / 512.0))
    + k3 * (size * (575.0 / 13824.0))
    + k4 * (size * (44275.0 / 110592.0))
    + k5 * (size * (253.0 / 4096.0))
  k6 = kerr.rates(hole, constants, at6)
  [k1, k2, k3, k4, k5, k6]
}

// Cash and Karp's fifth-order step. Returns the new state and an estimate of its error.
pub inline fn Flight.cash_karp(self, size: F64) -> (State, State) {
  [k1, _, k3, k4, k5, k6] = @slopes(size)
  slope = k1 * (37.0 / 378.0) + k3 * (250.0 / 621.0) + k4 * (125.0 / 594.0) + k6 * (512.0 / 1771.0)
  slope_error = k1 * (-277.0 / 64512.0)
    + k3 * (6925.0 / 370944.0)
    - k4 * (6925.0 / 202752.0)
    - k5 * (277.0 / 14336.0)
    + k6 * (277.0 / 7084.0)
  (@progress.state + slope * size, slope_error * size)
}

// The square of a step's error, as a multiple of what's allowed.
pub inline fn Course.squared_error(self, error: State) -> F64 {
  radius_error = error.u * @momentum
  total = radius_error * radius_error
    + error.u_rate * error.u_rate
    + error.swept * error.swept
    + error.bearing.length_squared()
    + (error.bearing_rate * @per_momentum).length_squared()
  total * (@per_allowed_error * @per_allowed_error)
}

// Shortens a step that would pass the horizon or infinity, so that the path closes in on its end,
// and the angle that it has swept doesn't depend on where its last step happened to land.
pub inline fn Flight.next_step_size(self) -> F64 {
  State { u, u_rate, .. } = @progress.state
  room = if u_rate > 0.0 { 0.98 * (@hole.horizon_u - u) + horizon_margin } else { 0.98 * u }
  longest = room / u_rate.abs()
  if longest < @progress.step_size { longest } else { @progress.step_size }
}

// What to multiply a step's size by. The fourth root of the error stands in for the usual fifth,
// which has no vector instruction. An error that isn't a number shrinks the step.
inline fn growth(squared_error: F64) -> F64 {
  ideal = 0.85 / squared_error.sqrt().sqrt().sqrt()
  if ideal > 4.0 { 4.0 } else if ideal > 0.2 { ideal } else { 0.2 }
}

// Where a step leaves a path, and its squared error. If that's too large, the path stays put.
pub inline fn Flight.try_step(self) -> (State, F64) {
  (next, error) = @cash_karp(@next_step_size())
  is_in_bounds = (next.u > 0.0) & (next.u <= @hole.horizon_u + 2.0 * horizon_margin)
  squared_error = if is_in_bounds { @course.squared_error(error) } else { F64.infinity() }
  (if squared_error <= 1.0 { next } else { @progress.state }, squared_error)
}

// Tries one step, and sizes the next by its error.
pub inline fn Flight.advance(self) -> Progress {
  // Every step counts, and no drift is missed or forgotten, even one that isn't a number.
  claim result.steps == @progress.steps + 1
  claim every tolerance: F64 {
    measured = kerr.drift(@hole, @course.constants, result.state, @course.per_momentum)
    result.drift.is_within(tolerance)
      == (@progress.drift.is_within(tolerance) and measured.is_within(tolerance))
  }

  (state, squared_error) = @try_step()
  Progress {
    state,
    step_size: @next_step_size() * growth(squared_error),
    steps: @progress.steps + 1,
    drift: @progress.drift.worst(kerr.drift(@hole, @course.constants, state, @course.per_momentum)),
  }
}

// A retry starts from the same place, with a step that's half as long, and allows each step a 32nd
// of the error. The prover needs these ranges to follow the rounding.
pub proof fn retry_is_more_careful(hole: Hole, launch: Launch, limits: Limits, retries: u8) {
  spec failed = Flight(hole, launch, limits, retries)
  spec retry = Flight(hole, launch, limits, retries + 1)

  require retries < 20, limits.tolerance >= 1e-20, failed.course.momentum <= 1e20

  claim identical(retry.progress.state, failed.progress.state) and retry.progress.steps == 0
  claim 0.0 < retry.progress.step_size < 0.501 * failed.progress.step_size
  claim retry.course.per_allowed_error > 31.9 * failed.course.per_allowed_error > 0.0

  powers_go_on(retries)
  scale_has_no_sign(failed.progress.state)
  first_step_halves(failed.course.momentum, 0.5.powi(retries), 0.5.powi(retries + 1))
  allowance_shrinks(
    limits.tolerance,
    retry_tightening.powi(retries),
    retry_tightening.powi(retries + 1),
  )
}

proof fn powers_go_on(count: u8) {
  require count < 20

  spec (small, large) = (0.5.powi(count), retry_tightening.powi(count))
  claim 1e-10 <= small <= 1.0 and 0.5.powi(count + 1) == small * 0.5 by { cases count }
  claim 1.0 <= large <= 1e30 and retry_tightening.powi(count + 1) == large * 32.0 by { cases count }
}

proof fn first_step_halves(momentum: F64, power: F64, next: F64) {
  require 1.0 <= momentum <= 1e20, 1e-10 <= power <= 1.0, next == power * 0.5

  spec first = 0.02 * (1.0 / momentum)
  claim 0.0 < first * next < 0.501 * (first * power)
}

proof fn allowance_shrinks(tolerance: Tolerance, power: F64, next: F64) {
  require tolerance >= 1e-20, 1.0 <= power <= 1e30, next == power * 32.0
  claim next / (tolerance * step_share) > 31.9 * (power / (tolerance * step_share)) > 0.0
}
