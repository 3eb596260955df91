import random
import ./samples { any_far_particle, any_hole, any_launch, equatorial }

test "the innermost stable circular orbit of a hole with no spin has its textbook constants" {
  (constants, state) = equatorial(6.0, -90.0, speed: 0.5).start(Hole(0.0))
  expect (constants.energy / constants.rest_mass).is_near((8.0 / 9.0).sqrt(), 1e-14)
  expect (constants.angular_momentum / constants.rest_mass).is_near(12.0.sqrt(), 1e-14)
  expect kerr.rates(Hole(0.0), constants, state).u_rate.abs() < 1e-14
}

test "light circles against an extreme spin at a radius of 4, with an impact parameter of -7" {
  (constants, state) = equatorial(4.0, 90.0).start(Hole(1.0))
  expect (constants.angular_momentum / constants.energy).is_near(-7.0, 1e-13)
  expect kerr.rates(Hole(1.0), constants, state).u_rate.abs() < 1e-14
}

test "light that's sent against the spin has negative energy only inside the ergosphere" {
  expect equatorial(1.99, 90.0).start(Hole(0.9)).0.energy < 0.0
  expect equatorial(2.01, 90.0).start(Hole(0.9)).0.energy > 0.0
}

test "at any distance, a particle can get away just if it's above the escape speed" (seed: u64) {
  var rng = random.new(seed)
  hole = any_hole(edit rng)
  excess = each(-1.0, 1.0) * 0.1.powi(1 + rng.below(13))
  (constants, _) = any_far_particle(edit rng, excess).start(hole)
  expect (constants.energy >= constants.rest_mass) == (excess > 0.0)
}

test "at any distance, a particle at just the escape speed can get away, with no impact parameter" {
  scale = each(1.0, 0.1, 1e-5, 1e-12)
  for divisor in 2..2000 {
    launch = equatorial(2.0 * (F64(divisor) / scale).powi(2), 30.0, speed: scale / F64(divisor))
    (constants, _) = launch.start(Hole(0.0))
    expect constants.energy >= constants.rest_mass and launch.impact(Hole(0.0)) is none
  }
}

test "at any distance, a particle's impact parameters are Newton's" (seed: u64) {
  var rng = random.new(seed)
  hole = any_hole(edit rng)
  excess = each(0.01, 1.0, 100.0)
  launch = any_far_particle(edit rng, excess)
  Impact { alpha, beta } = launch.impact(hole) else panic("it's above the escape speed")

  // Its angular momentum, over the speed that it has left at infinity.
  sine = launch.aim.x.hypot(launch.aim.y).to_radians().sin().abs()
  widest = launch.source.radius / (1.0 - 1.0 / (1.0 + excess).powi(2)).sqrt()
  expect alpha.hypot(beta).is_near(widest * sine, widest * 1e-8)
}

test "near the hole too, the surplus is the energy less the rest mass" (seed: u64) {
  var rng = random.new(seed)
  hole = any_hole(edit rng)
  Departure { constants, surplus, .. } = any_launch(edit rng, hole).departure(hole)
  expect surplus.is_near(constants.energy - constants.rest_mass, 1e-14)
}

test "a path's first state agrees with its constants" (seed: u64) {
  var rng = random.new(seed)
  hole = any_hole(edit rng)
  launch = any_launch(edit rng, hole)
  (constants, state) = launch.start(hole)
  expect kerr.drift(hole, constants, state, 1.0 / launch.source.radius).is_within(1e-13)
}

test "an error in any part of the position or the velocity shows as drift" {
  source = Source { radius: 4.0, inclination: 50.0, speed: 0.8 }
  (constants, state) = Launch { source, aim: Aim { x: 30.0, y: 40.0 } }.start(Hole(0.9))
  var wrong = copy state
  slip = each(1e-4, F64.nan())
  match each(0..8) {
    0 => wrong.u += slip
    1 => wrong.u_rate += slip
    2 => wrong.bearing.x += slip
    3 => wrong.bearing.y += slip
    4 => wrong.bearing.z += slip
    5 => wrong.bearing_rate.x += slip
    6 => wrong.bearing_rate.y += slip
    else => wrong.bearing_rate.z += slip
  }

  expect not kerr.drift(Hole(0.9), constants, wrong, 0.25).is_within(1e-6)
}

test "the mass only sets the unit of length" {
  expect equatorial(80.0, 10.0, 5.0).start(Hole(0.7, mass: 4.0))
    == equatorial(20.0, 10.0, 5.0).start(Hole(0.7))
}

fn expect_halfway_inside(one: F64, other: F64) {
  if not (other - one).is_finite() { return }  // A span that's so wide is refused.
  middle = equatorial(6.0, one).halfway_to(equatorial(6.0, other))
  expect min(one, other) <= middle.aim.x <= max(one, other)
  expect middle == equatorial(6.0, middle.aim.x)
}

test "halfway is never beyond either end, even if they're neighboring floats" (
  one: F64,
  other: F64,
) {
  expect_halfway_inside(one, other)
  for distance in 0..4 {
    near = F64.from_bits(one.bits() +% u64(distance))
    expect_halfway_inside(one, near)
    expect_halfway_inside(near, one)
  }
}
