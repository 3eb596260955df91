import random
import ./grid { Plan, Span }
import ./plain
import ./reference/survey as plain_survey
import ./samples { OneTo, any_hole, any_launch, equatorial, one_view, surveyed }

fn Survey.gaps(self) -> List<Gap> { @stretches.flat_map(stretch => stretch.gaps(@grid)) }

// Launches in the equatorial plane.
fn in_plane(radius: Span, speed: Span, x: Span) -> Plan {
  Plan { radius, inclination: Span.single(90.0), speed, x: :given(x), y: :fitted(1) }
}

test "refining over the starting radius finds the circular orbits of light" {
  spin = each(0.0, 0.6, -0.9)
  radii = Span { first: 2.05, last: 4.6, count: 3 }
  plan = in_plane(radii, Span.single(1.0), Span.single(-90.0))
  (survey, _) = surveyed(Hole(spin), Grid(Hole(spin), plan), Method { halvings: 24 })
  expect survey.gaps().size == 1

  exact = 2.0 * (1.0 + (2.0 / 3.0 * (-spin).acos()).cos())
  expect survey.gaps()[0].middle().source.radius.is_near(exact, 1e-6)
}

test "refining over the speed finds where orbits give way to escape" {
  plan = in_plane(Span.single(8.0), Span { first: 0.42, last: 0.9, count: 2 }, Span.single(90.0))
  (survey, _) =
    surveyed(Hole(0.0), Grid(Hole(0.0), plan), Method { limits: Limits { max_steps: 500 } })
  expect survey.gaps().size == 1

  bracket = survey.gaps()[0].bracket
  expect bracket.inner.outcome is :unfinished and bracket.outer.outcome is :escaped
  expect survey.gaps()[0].middle().source.speed.is_near(0.5, 1e-5)
}

test "refining stops when no number lies between the two sides" {
  plan = in_plane(Span.single(6.0), Span.single(1.0), Span { first: 32.0, last: 64.0, count: 2 })
  (survey, paths) = surveyed(Hole(0.0), Grid(Hole(0.0), plan), Method { halvings: 255 })
  expect paths.size == 2 + 52
  expect survey.gaps()[0].middle().aim.x.is_near(45.0, 1e-7)
}

test "paths that run out of steps near the edge stay out of the shadow, and the boundary says so" {
  plan = in_plane(Span.single(6.0), Span.single(1.0), Span { first: 0.0, last: 180.0, count: 2 })
  (survey, paths) =
    surveyed(Hole(0.0), Grid(Hole(0.0), plan), Method { limits: Limits { max_steps: 70 } })
  expect paths[1].fate.outcome is :escaped

  bracket = survey.gaps()[0].bracket
  expect bracket.inner.outcome is :captured and bracket.outer.outcome is :unfinished
  expect survey.gaps()[0].middle().aim.x < 45.0
}

fn distance(one: Launch, other: Launch) -> F64 {
  (one.aim.x - other.aim.x).hypot(one.aim.y - other.aim.y)
}

test "each side of a bracket is a path that really has that outcome" (
  seed: u64,
  max_steps: OneTo<200>,
) {
  var rng = random.new(seed)
  hole = any_hole(edit rng)
  plan = one_view(any_launch(edit rng, hole).source, 3)
  grid = Grid(hole, plan)
  limits = Limits { max_steps }
  (survey, paths) = surveyed(hole, grid, Method { limits, halvings: 3 })
  expect paths[..9].map(path => path.launch) == grid.launches(0, grid.size)

  // Every bracket has been halved three times, even if it split on the way.
  for gap in survey.gaps() {
    whole = distance(grid.launch(gap.bracket.grid_paths.0), grid.launch(gap.bracket.grid_paths.1))
    expect distance(gap.inner(), gap.outer()).is_near(whole / 8.0, 1e-9)
  }

  expect paths.size
    == plain_survey.Survey.run(hole, plan, plain_survey.Method { limits, halvings: 3 }).paths.size
  for gap in survey.gaps() {
    for (end, launch) in [(gap.bracket.inner, gap.inner()), (gap.bracket.outer, gap.outer())] {
      expect paths[end.path].launch == launch
      expect plain.follow(hole, paths[end.path].launch, limits).outcome == end.outcome
    }
  }
}
