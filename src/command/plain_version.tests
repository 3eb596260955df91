// Compares every report with that of the plain version of the survey, in src/reference/.
import random
import server/scenarios
import /src/flight { Limits }
import /src/grid { Field, Plan, Span }
import /src/kerr { Hole }
import /src/launch { Source }
import /src/reference/reports { plain_reports }
import /src/samples {
  OneTo, ZeroTo, any_far_particle, any_hole, any_launch, any_orbiter, any_plan, any_scaled_hole,
  one_view,
}
import /src/survey { Integrator, Method }
import ./harness { report, survey_with, with_tool }

with scenarios

fn field_option(name: Str, field: Field) -> Text {
  match field {
    :given(span) => "{name} {span}"
    :fitted(count) => "--resolution {count}"
  }
}

fn expect_plain_reports(hole: Hole, plan: Plan, method: Method) {
  Method { limits, integrator, halvings } = method
  var options: List<Text> = [
    "--spin {hole.spin} --mass {hole.mass}",
    "--radius {plan.radius} --inclination {plan.inclination} --speed {plan.speed}",
    "--tolerance {limits.tolerance} --max-steps {limits.max_steps} --retries {limits.retries}",
    "--integrator {integrator} --refine {halvings}",
    field_option("-x", plan.x),
    field_option("-y", plan.y),
  ]

  if limits.bound is some(orbits) { options.push("--bound {orbits}") }
  if limits.escape_radius is some(radius) { options.push("--escape-radius {radius}") }
  with_tool(() => {
    survey_with(Set.of(options).keys().join(" "))
    for (name, contents) in plain_reports(hole, plan, limits, halvings) {
      expect (name, report(name)) == (name, contents)
    }
  })
}

test "every report of any survey is the plain version's, to the byte" (
  seed: u64,
  max_steps: OneTo<150>,
  digits: OneTo<9>,
  retries: ZeroTo<3>,
  halvings: ZeroTo<3>,
  integrator: Integrator,
) {
  var rng = random.new(seed)
  hole = any_scaled_hole(edit rng)
  limits = Limits { tolerance: 0.1.powi(digits), max_steps, retries }
  expect_plain_reports(hole, any_plan(edit rng, hole), Method { limits, integrator, halvings })
}

test "a survey with an escape radius is the plain version's, to the byte" (
  seed: u64,
  digits: OneTo<9>,
  halvings: ZeroTo<3>,
  integrator: Integrator,
) {
  var rng = random.new(seed)
  hole = any_scaled_hole(edit rng)
  escape_radius = (10.0 + 4.0 * rng.float()) * hole.mass
  limits = Limits { tolerance: 0.1.powi(digits), max_steps: 60, retries: 1, escape_radius }
  expect_plain_reports(hole, any_plan(edit rng, hole), Method { limits, integrator, halvings })
}

test "a survey across a band of bound orbits is the plain version's, to the byte" (
  seed: u64,
  integrator: Integrator,
) {
  var rng = random.new(seed)
  hole = any_scaled_hole(edit rng)
  source = any_orbiter(edit rng).source
  plan = Plan {
    ..one_view(Source { ..source, radius: source.radius * hole.mass }, 1),
    speed: Span { first: source.speed, last: rng.float(), count: 2 },
    x: :given(Span { first: -180.0, last: 90.0, count: 2 + rng.below(3) }),
  }

  // So few steps leave bands of unfinished paths too, for the halves to meet.
  limits = Limits {
    tolerance: 1e-3,
    max_steps: 10 + rng.below(40),
    retries: 0,
    bound: 1 + rng.below(2),
  }

  expect_plain_reports(hole, plan, Method { limits, integrator, halvings: u8(rng.below(7)) })
}

test "a survey near the escape speed is the plain version's, to the byte" (
  seed: u64,
  integrator: Integrator,
) {
  var rng = random.new(seed)
  hole = any_scaled_hole(edit rng, tiny: 3e-20, huge: 7e250)
  source = any_far_particle(edit rng, -(0.1.pow(14.0 * rng.float()))).source
  plan = one_view(Source { ..source, radius: source.radius * hole.mass }, 2 + rng.below(2))
  limits = Limits { tolerance: 1e-3, max_steps: 150 + rng.below(150), retries: 0 }
  expect_plain_reports(hole, plan, Method { limits, integrator, halvings: 1 })
}

test "a survey of slow particles with an even resolution is the plain version's, to the byte" (
  seed: u64,
) {
  var rng = random.new(seed)
  source = any_orbiter(edit rng).source
  plan = Plan {
    ..one_view(source, 2 + 2 * rng.below(3)),
    radius: Span { first: source.radius, last: 3.0, count: 2 },
    speed: Span { first: source.speed, last: 0.5 * rng.float(), count: 2 },
  }

  limits = Limits { tolerance: 0.01, max_steps: 25, retries: 0 }
  expect_plain_reports(any_hole(edit rng), plan, Method { limits, halvings: 0 })
}

test "a whole sky's reports are the plain version's, however near its edge the shadow comes" (
  seed: u64,
  halvings: ZeroTo<3>,
) {
  var rng = random.new(seed)
  hole = any_hole(edit rng)
  radius = hole.horizon_radius() + 0.1.pow(3.0 * rng.float())
  plan = one_view(Source { ..any_launch(edit rng, hole).source, radius }, 2 + rng.below(7))
  limits = Limits { tolerance: 1e-3, max_steps: 60, retries: 0 }
  expect_plain_reports(hole, plan, Method { limits, halvings })
}

test "infinities, NaNs and negative zeros are written as the plain version writes them" {
  plan = one_view(Source { radius: 1e200, inclination: 90.0, speed: 1.0 }, 1)
  x = Span { first: 0.0, last: 5.0, count: 2 }
  expect_plain_reports(Hole(0.5), Plan { ..plan, x: :given(x) }, Method {})
}

test "a survey whose brackets stop being halved at different times matches the plain version" {
  plan = one_view(Source { radius: 6.0, inclination: 70.0, speed: 1.0 }, 1)
  field = Field.given(Span { first: -70.0, last: 70.0, count: 9 })
  method = Method { limits: Limits { tolerance: 0.1, max_steps: 12 }, halvings: 60 }
  expect_plain_reports(Hole(0.9), Plan { ..plan, x: field, y: field }, method)
}
