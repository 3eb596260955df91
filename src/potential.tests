import random
import ./flight { Limits }
import ./kerr { Constants }
import ./plain
import ./samples { any_far_particle, any_hole, any_launch, any_orbiter, equatorial }

// Carter's R(r), as the textbooks write it.
fn textbook(spin: F64, constants: Constants, r: F64) -> F64 {
  Constants { rest_mass, energy, angular_momentum, carter } = constants
  (energy * (r * r + spin * spin) - spin * angular_momentum).powi(2)
    - (r * r - 2.0 * r + spin * spin) * (
      (rest_mass * r).powi(2) + (angular_momentum - spin * energy).powi(2) + carter
    )
}

test "a particle is trapped just if it lacks energy, and the textbook's potential turns it back" (
  seed: u64,
) {
  var rng = random.new(seed)
  hole = any_hole(edit rng)
  launch = if each(false, true) { any_orbiter(edit rng) } else { any_launch(edit rng, hole) }
  (constants, _) = launch.start(hole)
  (horizon, start) = (hole.horizon_radius(), launch.source.radius)

  // A narrow barrier could fall between these radii, so the one that was found is tried too.
  var radii = List.filled_by(500, at => horizon + (start - horizon) * (F64(at) + 0.5) / 500.0)
  if Potential(hole, launch.departure(hole)).barrier() is some(u) { radii.push(1.0 / u) }
  turns_back = radii.any(r => horizon < r < start and textbook(hole.spin, constants, r) < 0.0)
  expect is_trapped(hole, launch) == (constants.energy < constants.rest_mass and turns_back)
}

test "a trapped particle neither falls in nor gets away" (seed: u64) {
  var rng = random.new(seed)
  (hole, launch) = (any_hole(edit rng), any_orbiter(edit rng))
  if is_trapped(hole, launch) {
    expect plain.follow(hole, launch, Limits { max_steps: 600 }).outcome is not :captured | :escaped
  }
}

test "the band of trapped speeds has its exact edges" {
  // Sideways from a radius of 10, the slowest that's trapped winds onto the circle at 5.
  (slowest, escape) = (1.0 / 3.0, 0.2.sqrt())
  (speed, expected) = each(
    (0.0, false),
    (slowest - 1e-13, false),
    (slowest + 1e-13, true),
    (escape - 1e-13, true),
    (escape, false),
    (1.0, false),
  )
  expect is_trapped(Hole(0.0), equatorial(10.0, 90.0, speed: speed)) == expected
}

test "a circular orbit is trapped only outside the innermost stable one" {
  radius = each(4.5, 5.0, 5.999_99, 6.0, 6.000_01, 10.0, 1e6, 1e30, 1e200)
  launch = equatorial(radius, each(-90.0, 90.0), speed: (1.0 / (radius - 2.0)).sqrt())
  expect is_trapped(Hole(0.0), launch) == (radius > 6.0)
}

test "from any distance, a slow particle is trapped just if its angular momentum is above 4" (
  seed: u64,
) {
  var rng = random.new(seed)
  source = any_far_particle(edit rng, -0.5).source
  momentum = each(0.0, 3.999, 4.001, 1000.0)
  angle = (momentum / (source.radius * source.speed)).asin().to_degrees()
  launch = equatorial(source.radius, angle, speed: source.speed)
  expect is_trapped(Hole(0.0), launch) == (momentum > 4.0)
}

test "nothing that has negative energy is trapped" {
  (hole, radius) = each((Hole(0.9), 1.5), (Hole(1.0), 1.5), (Hole(1.0), 1.0 + 1e-12))
  launch = equatorial(radius, 90.0, speed: each(0.9, 0.999, 1.0))
  expect launch.start(hole).0.energy < 0.0 and not is_trapped(hole, launch)
}
