// The Kerr spacetime, and the equations of a free path through it, in units where G = c = M = 1.
//
// The equations are Carter's, in Mino time, and differentiated once so that a turning point needs
// no special handling. Three choices keep them regular wherever a path can go:
// - The radius is held as u = 1/r, so that infinity is a finite number of steps away.
// - The two angles are held as a unit vector, so that the poles are ordinary points.
// - Frame dragging is measured in ingoing Kerr coordinates, so that it's finite at the horizon.
import vectors { Vec3 }

pub type Spin = F64 where -1.0 <= it <= 1.0, "has to be from -1 to 1"
pub type Mass = F64 where it > 0.0 and it.is_finite(), "has to be above 0"

// The mass only converts the user's lengths to and from the equations' units.
pub type Hole { pub readonly mass: F64, pub readonly spin: F64, pub readonly horizon_u: F64 }

pub fn Hole.new(spin: Spin, mass: Mass = 1.0) -> Hole {
  Hole { mass, spin, horizon_u: 1.0 / (1.0 + (1.0 - spin * spin).sqrt()) }
}

pub fn Hole.horizon_radius(self) -> F64 { @mass / @horizon_u }

pub fn Hole.is_outside(self, radius: F64) -> Bool { 0.0 < @mass / radius < @horizon_u }

// The metric's Δ/r², which is 0 at the horizon. This form keeps its digits when the spin is near 1.
pub inline fn Hole.delta(self, u: F64) -> F64 {
  (1.0 - u) * (1.0 - u) - (1.0 - @spin * @spin) * (u * u)
}

// What a free path conserves.
pub data Constants { rest_mass: F64, energy: F64, angular_momentum: F64, carter: F64 }

// Whether it has the energy to get away. If that energy isn't a number, both of these are false.
pub inline fn Constants.can_get_away(self) -> Bool { @energy >= @rest_mass }
pub inline fn Constants.must_turn_back(self) -> Bool { @energy < @rest_mass }

// Where a path is, and how fast that changes with Mino time.
pub data State {
  u: F64,
  u_rate: F64,
  bearing: Vec3<F64>,  // The direction from the hole, on axes that turn with the frame dragging.
  bearing_rate: Vec3<F64>,
  swept: F64,  // The angle that the path has swept around the hole, in radians.
}

pub State is vector

// The strength of the potential that pulls the bearing toward the equator: a²(μ² - E²).
pub inline fn Hole.flattening(self, rest_mass: F64, energy: F64) -> F64 {
  @spin * @spin * (rest_mass * rest_mass - energy * energy)
}

// How strongly a bearing near the equator is pulled back to it.
pub fn Hole.polar_stiffness(self, constants: Constants) -> F64 {
  Constants { rest_mass, energy, angular_momentum, carter } = constants
  carter + angular_momentum * angular_momentum + @flattening(rest_mass, energy)
}

// The radial equation is u_rate² = drive(u)² - delta(u) * inertia(u).
pub data Radial { energy: F64, drive_slope: F64, mass_squared: F64, carter_k: F64 }

pub inline fn Radial.new(hole: Hole, constants: Constants) -> Radial {
  lag = hole.spin * constants.energy - constants.angular_momentum
  Radial {
    energy: constants.energy,
    drive_slope: hole.spin * lag,
    mass_squared: constants.rest_mass * constants.rest_mass,
    carter_k: constants.carter + lag * lag,
  }
}

// This is positive all along any path outside the horizon, even one whose energy is negative.
pub inline fn Radial.drive(self, u: F64) -> F64 { @energy + @drive_slope * (u * u) }

pub inline fn Radial.inertia(self, u: F64) -> F64 { @mass_squared + @carter_k * (u * u) }

// The derivative of each part of the state with respect to Mino time.
pub inline fn rates(hole: Hole, constants: Constants, state: State) -> State {
  State { u, u_rate, bearing, bearing_rate, .. } = state
  radial = Radial(hole, constants)
  (drive, inertia, delta) = (radial.drive(u), radial.inertia(u), hole.delta(u))
  u_acceleration = (2.0 * radial.drive_slope * drive - radial.carter_k * delta) * u
    + (1.0 - hole.spin * hole.spin * u) * inertia

  flattening = hole.flattening(constants.rest_mass, constants.energy)
  tension = 2.0 * flattening * bearing.z * bearing.z
    - (constants.carter + constants.angular_momentum * constants.angular_momentum)

  // The radial equation makes these two fractions equal. The first is 0/0 for light that's leaving
  // for infinity, and the second for anything that's crossing the horizon.
  (above, below) = if u_rate > 0.0 { (inertia, drive + u_rate) } else { (drive - u_rate, delta) }
  dragging = hole.spin * (above / below - constants.energy)
  sweep = Vec3 {
    x: bearing_rate.x - dragging * bearing.y,
    y: bearing_rate.y + dragging * bearing.x,
    z: bearing_rate.z,
  }

  State {
    u: u_rate,
    u_rate: u_acceleration,
    bearing: bearing_rate,
    bearing_rate: bearing * Vec3 { x: tension, y: tension, z: tension - flattening },
    swept: sweep.length(),
  }
}

// The relative error in each conserved quantity.
pub data Drift { energy: F64, angular_momentum: F64, carter: F64 }

// Works the conserved quantities out again from a state, and compares them with the path's own.
// `per_momentum` is one over the angular momentum that counts as large on this path.
pub inline fn drift(hole: Hole, constants: Constants, state: State, per_momentum: F64) -> Drift {
  State { u, u_rate, bearing, bearing_rate, .. } = state
  radial = Radial(hole, constants)
  drive_squared = radial.drive(u) * radial.drive(u)
  implied_drive_squared = u_rate * u_rate + hole.delta(u) * radial.inertia(u)

  momentum = bearing.cross(bearing_rate)
  carter = momentum.x * momentum.x
    + momentum.y * momentum.y
    + hole.flattening(constants.rest_mass, constants.energy) * bearing.z * bearing.z

  Drift {
    energy: (implied_drive_squared - drive_squared).abs() / (2.0 * drive_squared),
    angular_momentum: (momentum.z - constants.angular_momentum).abs() * per_momentum,
    carter: (carter - constants.carter).abs() * (per_momentum * per_momentum),
  }
}

// A drift that isn't a number is never within tolerance.
pub inline fn Drift.is_within(self, tolerance: F64) -> Bool {
  @energy <= tolerance and @angular_momentum <= tolerance and @carter <= tolerance
}

pub inline fn Drift.worst(self, other: Drift) -> Drift {
  claim every tolerance: F64 {
    result.is_within(tolerance) == (@is_within(tolerance) and other.is_within(tolerance))
  }

  Drift {
    energy: max(@energy, other.energy),
    angular_momentum: max(@angular_momentum, other.angular_momentum),
    carter: max(@carter, other.carter),
  }
}
