// How a starting position and direction become a path's constants and first state.
//
// Speeds and directions are those measured by an observer who hovers there with no angular
// momentum. There's one at every point outside the horizon, even in the ergosphere.
import vectors { Vec3 }
import ./kerr { Constants, Hole, State }

// A place that paths start from. Its radius is in the same unit as the hole's mass, its inclination
// is in degrees from the north pole, and its speed is 1 for light.
pub data Source { radius: F64, inclination: F64, speed: F64 }

// A direction on the source's sky, in degrees. The hole is at the origin, north is up, and the
// distance from the origin is the angle from the hole.
pub data Aim { x: F64, y: F64 }

pub data Launch { source: Source, aim: Aim }

// The launches of some paths that are numbered in a row.
pub data Batch { first_path: Int, launches: List<Launch> }

Source is vector
Aim is vector
Launch is vector

// Whatever the two launches have in common stays exactly as it is.
pub fn Launch.halfway_to(self, other: Launch) -> Launch {
  claim is_mean(result.source.radius, @source.radius, other.source.radius)
    and is_mean(result.source.inclination, @source.inclination, other.source.inclination)
    and is_mean(result.source.speed, @source.speed, other.source.speed)
    and is_mean(result.aim.x, @aim.x, other.aim.x)
    and is_mean(result.aim.y, @aim.y, other.aim.y)

  self + (other - self) * 0.5
}

// To within rounding, and unless an end is too large for the prover to follow.
spec fn is_mean(middle: F64, one: F64, other: F64) -> Bool {
  opaque

  if one.abs() <= 1e50 and other.abs() <= 1e50 {
    (middle - (one + other) / 2.0).abs() <= 1e-14 * (one.abs() + other.abs()) + 1e-30
  }
}

data Velocity { inward: F64, south: F64, east: F64 }

// A camera's rays run backward in time, which mirrors east and west. So a path that's aimed to the
// right leaves westward, and the captured aims then form the shadow as a camera would see it.
inline fn Launch.velocity(self) -> Velocity {
  angle = @aim.x.hypot(@aim.y).to_radians()
  around = @aim.y.atan2(@aim.x)
  sideways = @source.speed * angle.sin()
  Velocity {
    inward: @source.speed * angle.cos(),
    south: -sideways * around.sin(),
    east: -sideways * around.cos(),
  }
}

// `surplus` is the energy less the rest mass. For a slow particle those two round to about the same
// number, so it can't be found by subtracting them.
pub data Departure { constants: Constants, state: State, surplus: F64 }

// A surplus that's within this share of the kinetic energy is only rounding, of the launch's own
// numbers or here. That particle has exactly the escape speed.
const tie_share = 2e-15

// The path is scaled so that the hovering observer measures its energy as 1.
pub inline fn Launch.departure(self, hole: Hole) -> Departure {
  u = hole.mass / @source.radius
  inclination = @source.inclination.to_radians()
  (sine, cosine) = (inclination.sin(), inclination.cos())

  // These are the metric's Δ/r², Σ/r² and A/r⁴, as in Bardeen, Press and Teukolsky (1972).
  spin_term = (hole.spin * u).powi(2)
  delta = hole.delta(u)
  sigma = 1.0 + spin_term * cosine * cosine
  area = (1.0 + spin_term).powi(2) - spin_term * delta * sine * sine
  lapse = (sigma * delta / area).sqrt()
  frame_rotation = 2.0 * hole.spin * u.powi(3) / area

  velocity = @velocity()
  southward = velocity.south * sigma.sqrt() / u
  eastward = velocity.east * (area / sigma).sqrt() / u

  rest_mass = ((1.0 - @source.speed) * (1.0 + @source.speed)).sqrt()
  angular_momentum = eastward * sine
  kinetic = @source.speed * @source.speed / (1.0 + rest_mass)     // 1 - rest_mass
  binding = 2.0 * u * (1.0 + spin_term) / (area * (1.0 + lapse))  // 1 - lapse
  balance = kinetic - binding + frame_rotation * angular_momentum
  surplus = if balance.abs() <= tie_share * kinetic { 0.0 } else { balance }
  energy = on_its_side(lapse + frame_rotation * angular_momentum, rest_mass, surplus)
  carter = southward * southward
    + cosine * cosine * (hole.flattening(rest_mass, energy) + eastward * eastward)

  state = State {
    u,
    u_rate: velocity.inward * (sigma * delta).sqrt(),
    bearing: Vec3 { x: sine, y: 0.0, z: cosine },
    bearing_rate: Vec3 { x: southward * cosine, y: eastward, z: -southward * sine },
    swept: 0.0,
  }

  Departure { constants: Constants { rest_mass, energy, angular_momentum, carter }, state, surplus }
}

// Undoes any rounding that took an energy across the rest mass.
inline fn on_its_side(energy: F64, rest_mass: F64, surplus: F64) -> F64 {
  if surplus < 0.0 {
    min(energy, rest_mass * (1.0 - F64.epsilon()))
  } else {
    max(energy, rest_mass)
  }
}

// The energy is below the rest mass just if the path can't get away, however little they differ.
pub inline fn Launch.start(self, hole: Hole) -> (Constants, State) {
  Departure { constants, state, .. } = @departure(hole)
  (constants, state)
}

// Bardeen's coordinates for a distant observer's sky, as lengths. They point as an Aim's x and y
// do.
pub data Impact { alpha: F64, beta: F64 }

// Returns none for a path that has no momentum at infinity.
pub fn Launch.impact(self, hole: Hole) -> Impact? {
  Departure { constants, state, surplus } = @departure(hole)
  if not surplus > 0.0 { return none }

  scale = hole.mass / (surplus * (constants.energy + constants.rest_mass)).sqrt()
  (eastward, southward) = (state.bearing_rate.y, state.bearing.cross(state.bearing_rate).y)
  Impact { alpha: -eastward * scale, beta: -southward * scale }
}
