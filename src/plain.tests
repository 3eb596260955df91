import math { pi, tau }
import random
import ./fate { Outcome }
import ./flight { Orbits }
import ./launch { Aim, Source }
import ./model
import ./potential { is_trapped }
import ./samples { any_far_particle, any_hole, any_launch, any_orbiter, equatorial }

// Synge's formula for the angular radius of the shadow of a hole with no spin, in degrees.
fn shadow_angle(radius: F64) -> F64 {
  ((27.0 * (1.0 - 2.0 / radius)).sqrt() / radius).asin().to_degrees()
}

test "light is captured just inside the critical angle, and escapes just outside it" {
  radius = each(3.5, 10.0, 1000.0)
  edge = shadow_angle(radius)
  expect follow(Hole(0.0), equatorial(radius, edge * 0.999_999), Limits {}).outcome is :captured
  expect follow(Hole(0.0), equatorial(radius, edge * 1.000_001), Limits {}).outcome is :escaped
}

test "light that passes e^2π times closer to the critical angle makes one more orbit" {
  limits = Limits { tolerance: 1e-11 }
  near = follow(Hole(0.0), equatorial(50.0, shadow_angle(50.0) + 1e-3), limits)
  nearer = follow(Hole(0.0), equatorial(50.0, shadow_angle(50.0) + 1e-3 / tau.exp()), limits)
  expect (near.whole_orbits(), nearer.whole_orbits()) == (1, 2)
  expect (nearer.turns - near.turns).is_near(1.0, 1e-3)
}

test "distant light is bent by Einstein's angle" {
  fate = follow(Hole(0.0), equatorial(1e9, 1e-6.to_degrees()), Limits {})
  impact = 1000.0
  bending = 4.0 / impact + 15.0 * pi / (4.0 * impact.powi(2)) + 128.0 / (3.0 * impact.powi(3))
  expect (fate.turns * tau).is_near(pi - 1e-6 + bending, 1e-8)
}

test "light along the axis goes straight in or straight out" {
  hole = Hole(each(0.0, 0.9, 1.0))
  source = Source { radius: 10.0, inclination: each(0.0, 180.0), speed: 1.0 }
  inward = follow(hole, Launch { source, aim: Aim { x: 0.0, y: 0.0 } }, Limits {})
  outward = follow(hole, Launch { source, aim: Aim { x: 180.0, y: 0.0 } }, Limits {})
  expect inward.outcome is :captured and inward.turns < 1e-12
  expect inward.last_u.is_near(hole.horizon_u, 2e-9)
  expect outward.outcome is :escaped and outward.turns < 1e-12
}

test "a particle that's thrown straight up escapes only from the escape speed up" {
  expect follow(Hole(0.0), equatorial(8.0, 180.0, speed: 0.5 + 1e-9), Limits {}).outcome is :escaped

  // This one goes over a million times as far out before it falls back.
  expect follow(Hole(0.0), equatorial(8.0, 180.0, speed: 0.5 - 1e-7), Limits {}).outcome
    is :captured
}

test "from any distance and at any tolerance, an escaping particle sweeps Kepler's angle" (
  seed: u64,
) {
  var rng = random.new(seed)
  hole = any_hole(edit rng)
  excess = [0.0, 1e-12, 1e-6, 0.5, 1000.0][rng.below(5)]
  source = any_far_particle(edit rng, excess).source

  // It passes near enough for rounding to matter, and too far out for relativity to.
  momentum = 10.0.pow(2.0 + 2.0 * rng.float())
  angle = (momentum / (source.radius * source.speed)).asin().to_degrees()
  around = tau * rng.float()
  launch = Launch { source, aim: Aim { x: angle * around.cos(), y: angle * around.sin() } }
  fate = follow(hole, launch, Limits { tolerance: each(1e-7, 1e-10, 1e-13) })
  expect fate.outcome is :escaped

  eccentricity = 1.0.hypot(momentum * (2.0 / source.radius * excess * (2.0 + excess)).sqrt())
  falling = ((momentum.powi(2) / source.radius - 1.0) / eccentricity).acos()
  leaving = (-1.0 / eccentricity).acos()
  expect fate.turns.is_near((falling + leaving) / tau, 1e-3)
}

test "however far out a particle at the escape speed starts, it only escapes on its way out" {
  radius = each(2e8, 2e14, 2e30)
  speed = (2.0 / radius).sqrt()
  expect follow(Hole(0.0), equatorial(radius, 0.0, speed: speed), Limits {}).outcome is :captured
  expect follow(Hole(0.0), equatorial(radius, 180.0, speed: speed), Limits {}).outcome is :escaped
}

test "a stable circular orbit is only reported as unfinished" {
  fate = follow(Hole(0.0), equatorial(11.0, 90.0, speed: 1.0 / 3.0), Limits { max_steps: 1000 })
  expect fate.outcome is :unfinished and fate.steps == 1000 and fate.whole_orbits() > 3
  expect fate.last_u.is_near(1.0 / 11.0, 1e-9)
}

test "a path that's one step short of its end is unfinished" {
  launch = equatorial(20.0, each(5.0, 40.0))
  whole = follow(Hole(0.9), launch, Limits {})
  expect whole.outcome is :captured | :escaped
  expect follow(Hole(0.9), launch, Limits { max_steps: whole.steps }) == whole
  expect follow(Hole(0.9), launch, Limits { max_steps: whole.steps - 1 }).outcome is :unfinished
}

test "a trapped particle is bound at the step that completes its orbits, even its last" {
  (launch, bound) = (equatorial(12.0, -70.0, 30.0, speed: 0.3), each(1, 4))
  whole = follow(Hole(0.9), launch, Limits { bound })
  expect whole.outcome is :bound and whole.whole_orbits() == bound
  expect follow(Hole(0.9), launch, Limits { bound, max_steps: whole.steps }) == whole

  short = follow(Hole(0.9), launch, Limits { bound, max_steps: whole.steps - 1 })
  expect short.outcome is :unfinished and short.whole_orbits() == bound - 1
}

test "a particle that whirls around before it falls in or gets away isn't bound" {
  (launch, outcome) = each(
    (equatorial(10.0, 90.0, speed: 0.333_333), Outcome.captured),
    (equatorial(3.9, 90.0, speed: 0.725_477), Outcome.escaped),
  )
  fate = follow(Hole(0.0), launch, Limits { bound: 1 })
  expect fate.outcome == outcome and fate.whole_orbits() >= 2
}

test "a path that isn't bound ends as it does without the option" (seed: u64) {
  var rng = random.new(seed)
  hole = any_hole(edit rng)
  launch = if each(false, true) { any_orbiter(edit rng) } else { any_launch(edit rng, hole) }
  fate = follow(hole, launch, Limits { max_steps: 300, bound: 1 + rng.below(3) })
  if fate.outcome is :bound {
    expect is_trapped(hole, launch)
  } else {
    expect fate == follow(hole, launch, Limits { max_steps: 300 })
  }
}

test "a path stops at the first step that's beyond the escape radius and heading out, even its last" {
  // The first comes within the radius, and the second never does.
  (launch, escape_radius) = (equatorial(50.0, each(10.0, 60.0), 5.0), 20.0)
  whole = follow(Hole(0.9), launch, Limits { escape_radius })
  expect whole.outcome is :escaped and whole.is_heading_out and 20.0 <= 1.0 / whole.last_u < 50.0
  expect follow(Hole(0.9), launch, Limits { escape_radius, max_steps: whole.steps }) == whole

  short = follow(Hole(0.9), launch, Limits { escape_radius, max_steps: whole.steps - 1 })
  expect short.outcome is :unfinished and (1.0 / short.last_u < 20.0 or not short.is_heading_out)
}

test "a path escapes at launch only from the escape radius out, and only if it's aimed outward" {
  (radius, x, steps) =
    each((30.0, 90.001, 0), (31.0, 180.0, 0), (30.0, 90.0, 1), (29.999, 150.0, 1))
  fate = follow(Hole(0.9, mass: 3.0), equatorial(radius, x), Limits { escape_radius: 30.0 })
  expect fate.outcome is :escaped and fate.steps == steps and (fate.turns == 0.0) == (steps == 0)
}

test "a particle that can't get away goes on past the escape radius, to the same end" {
  (launch, bound, outcome) = each<(Launch, Orbits?, Outcome)>(
    (equatorial(8.0, 180.0, speed: 0.49), none, :captured),
    (equatorial(30.0, 100.0, speed: 0.2), none, :unfinished),
    (equatorial(30.0, 100.0, speed: 0.2), some(2), :bound),
  )
  limits = Limits { max_steps: 1000, bound }
  fate = follow(Hole(0.0), launch, Limits { ..limits, escape_radius: 10.0 })
  expect fate.outcome == outcome and fate == follow(Hole(0.0), launch, limits)
}

test "a path that escapes before it reaches the escape radius ends as it does without one" {
  launch = each(equatorial(20.0, 40.0), equatorial(2e8, 180.0, speed: 1e-4))
  fate = follow(Hole(0.0), launch, Limits { escape_radius: each(1e13, F64.max_value()) })
  expect fate.outcome is :escaped and fate == follow(Hole(0.0), launch, Limits {})
}

test "a path that has drifted doesn't escape, even from beyond the escape radius" {
  fate = follow(Hole(0.9), equatorial(1e200, 150.0, 5.0), Limits { escape_radius: 10.0 })
  expect fate.outcome is :unreliable and fate.is_heading_out and fate.retries == 3
}

test "a path that drifts is retried with smaller steps, or else marked unreliable" {
  launch = equatorial(12.0, -70.0, 30.0, speed: 0.3)
  once = follow(Hole(0.9), launch, Limits { max_steps: 20_000, retries: 0 })
  expect once.outcome is :unreliable and not once.drift.is_within(1e-8)

  retried = follow(Hole(0.9), launch, Limits { max_steps: 20_000 })
  expect retried.outcome is :unfinished and retried.retries == 1 and retried.drift.is_within(1e-8)
  expect (retried.turns / F64(retried.steps) / (once.turns / F64(once.steps))).is_near(0.5, 0.05)
}

test "a tolerance that rounding can't meet uses up the retries" {
  fate = follow(Hole(0.9), equatorial(20.0, 5.0, 5.0), Limits { tolerance: 1e-18, retries: 255 })
  expect fate.outcome is :unreliable and fate.retries == 255
}

test "a path whose numbers overflow is unreliable" {
  fate = follow(Hole(0.9), equatorial(1e200, 5.0, 5.0), Limits {})
  expect fate.outcome is :unreliable and fate.whole_orbits() == 0
}

fn expect_as_in_model(hole: Hole, launch: Launch) {
  fate = follow(hole, launch, Limits { max_steps: 800 })
  max_turns = fate.turns + if fate.outcome is :unfinished { -0.01 } else { 0.01 }
  (outcome, turns) = model.follow(hole.spin, launch, max_turns)
  expect fate.outcome == outcome
  if outcome is :unfinished { return }

  // The model is only this accurate, so it can't settle a count that's so near a whole number.
  slack = 1e-4
  expect fate.turns.is_near(turns, slack)
  expect (turns - slack).floor() <= F64(fate.whole_orbits()) <= (turns + slack).floor()
}

test "any path's outcome and orbits match an independent model's" (seed: u64) {
  var rng = random.new(seed)
  hole = any_hole(edit rng)
  expect_as_in_model(hole, any_launch(edit rng, hole))
}

test "with an escape radius, any path's outcome is the model's, and it stops about where that does" (
  seed: u64,
) {
  var rng = random.new(seed)
  hole = any_hole(edit rng)
  (launch, escape_radius) = (any_launch(edit rng, hole), 10.0 + 30.0 * rng.float())
  fate = follow(hole, launch, Limits { max_steps: 800, escape_radius })

  // Neither lands on the radius, so they may differ by a step.
  slack = 0.02
  max_turns = fate.turns + if fate.outcome is :unfinished { -slack } else { slack }
  (outcome, turns) = model.follow(hole.spin, launch, max_turns, escape_radius)
  expect fate.outcome == outcome
  if outcome is :escaped { expect fate.turns.is_near(turns, slack) }
}

test "paths that wind around the hole at the shadow's edge match the model's" {
  expect_as_in_model(Hole(0.9), equatorial(20.0, each(-7.6, -7.66, -7.68, -7.7, -8.0), 2.0))
}

test "a path that winds 21 times into an extreme hole matches the model's" {
  source = Source { radius: 1.142_067, inclination: 65.882, speed: 1.0 }
  expect_as_in_model(Hole(-1.0), Launch { source, aim: Aim { x: 43.795_26, y: -48.189_045 } })
}
