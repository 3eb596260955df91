// Carter's radial potential, which says how near to the hole and how far from it a path can go.
//
// Here it's the square of the rate of u = 1/r, which is Carter's R(r) over r⁴. That's a quartic in
// u, and no path goes where it's negative.
import ./kerr { Constants, Hole, Radial }
import ./launch { Departure, Launch }

// The potential in powers of the distance from `origin`, lowest first.
data Expansion { origin: F64, terms: [F64; 5] }

// `drive` and `value` are the radial equation's drive and the potential, both at `u`.
fn Expansion.new(hole: Hole, constants: Constants, u: F64, drive: F64, value: F64) -> Expansion {
  (radial, spin_squared) = (Radial(hole, constants), hole.spin * hole.spin)
  (third, fourth) = (2.0 * radial.carter_k, -spin_squared * constants.carter)
  half_slope = (2.0 * radial.drive_slope * drive - radial.carter_k * hole.delta(u)) * u
    + (1.0 - spin_squared * u) * radial.inertia(u)
  half_bend = u * (3.0 * third + u * (6.0 * fourth)) - hole.polar_stiffness(constants)
  terms = [value, 2.0 * half_slope, half_bend, third + 4.0 * fourth * u, fourth]
  Expansion { origin: u, terms }
}

fn Expansion.value(self, u: F64) -> F64 {
  ([a, b, c, d, e], w) = (@terms, u - @origin)
  a + w * (b + w * (c + w * (d + w * e)))
}

fn Expansion.slope(self, u: F64) -> F64 {
  ([_, b, c, d, e], w) = (@terms, u - @origin)
  b + w * (2.0 * c + w * (3.0 * d + w * (4.0 * e)))
}

// The same quartic, three times. Any one of them would lose half of its digits or more, for roots
// that crowd around the origin of another.
pub type Potential {
  at_infinity: Expansion,  // For a particle that's only weakly bound.
  at_launch: Expansion,    // For an orbit that's nearly circular.
  at_one_mass: Expansion,  // For an orbit that grazes the horizon of an extreme hole.
  horizon_u: F64,
}

pub fn Potential.new(hole: Hole, departure: Departure) -> Potential {
  Departure { constants, state, surplus } = departure
  radial = Radial(hole, constants)

  // `Radial.drive` has a small difference of large terms near an extreme hole, and this doesn't.
  launch_value = state.u_rate * state.u_rate
  launch_drive = (launch_value + hole.delta(state.u) * radial.inertia(state.u)).sqrt()
  inner_drive = launch_drive + radial.drive_slope * (1.0 - state.u) * (1.0 + state.u)
  inner_value = inner_drive * inner_drive - hole.delta(1.0) * radial.inertia(1.0)
  outer_value = surplus * (constants.energy + constants.rest_mass)
  Potential {
    at_infinity: Expansion(hole, constants, 0.0, constants.energy, outer_value),
    at_launch: Expansion(hole, constants, state.u, launch_drive, launch_value),
    at_one_mass: Expansion(hole, constants, 1.0, inner_drive, inner_value),
    horizon_u: hole.horizon_u,
  }
}

fn Potential.near(self, u: F64) -> Expansion {
  launch_u = @at_launch.origin
  if u < launch_u / 2.0 {
    @at_infinity
  } else if u <= (launch_u + 1.0) / 2.0 {
    @at_launch
  } else {
    @at_one_mass
  }
}

fn Potential.value(self, u: F64) -> F64 { @near(u).value(u) }

// This is enough to bring any two floats together. Most searches take about 55.
const max_halvings = 2100

// The last number from `low` to `high` that `is_before` some change, or else `low`.
inline fn last_where(low: F64, high: F64, is_before: fn(F64) -> Bool) -> F64 {
  var before = low, after = high
  for _ in 0..max_halvings {
    middle = (before + after) / 2.0
    if not before < middle < after { break }
    if is_before(middle) { before = middle } else { after = middle }
  }

  before
}

// Rounding tilts the potential by less than this. A dip that it could explain isn't a barrier, so a
// circular orbit is only trapped if it's stable.
const rounding_slope = 1e-14

// The u at which the potential is lowest between the launch and the horizon, if it's negative
// there.
fn Potential.barrier(self) -> F64? {
  claim if result is some(u) { @at_launch.origin < u < @horizon_u and @value(u) < 0.0 }

  // It isn't negative at either end, so a barrier can only be where it curves upward. If that's
  // nowhere, `spread` isn't a number.
  [_, _, second, third, fourth] = @at_infinity.terms
  spread = 3.0 + (9.0 - 24.0 * (second / third) * (fourth / third)).sqrt()
  low = max(@at_launch.origin, -2.0 * (second / third) / spread)
  high = min(@horizon_u, spread / (12.0 * (fourth / third).abs()))
  if not low < high { return none }

  u = last_where(low, high, at => @near(at).slope(at) < 0.0)
  doubt = rounding_slope * (u - @at_launch.origin) * (1.0 - u)
  if @at_launch.origin < u < @horizon_u and @value(u) < -doubt.abs() { u } else { none }
}

// A trapped particle lacks the energy to get away, and has a barrier between it and the horizon.
// Only such a particle can have the outcome `bound`.
pub fn is_trapped(hole: Hole, launch: Launch) -> Bool {
  claim if result { launch.start(hole).0.energy < launch.start(hole).0.rest_mass }

  departure = launch.departure(hole)
  departure.constants.must_turn_back() and Potential(hole, departure).barrier() is not none
}

// The potential's first three roots in u. A trapped particle moves between the first two.
pub data Roots { apoapsis: F64, periapsis: F64, past_barrier: F64 }

pub fn Potential.roots(self) -> Roots {
  barrier = @barrier() else panic("only a trapped particle has these roots")
  Roots {
    apoapsis: last_where(0.0, @at_launch.origin, u => @value(u) < 0.0),
    periapsis: last_where(@at_launch.origin, barrier, u => @value(u) >= 0.0),
    past_barrier: last_where(barrier, @horizon_u, u => @value(u) < 0.0),
  }
}
