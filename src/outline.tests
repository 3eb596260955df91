import random
import ./boundary { Bracket, Side }
import ./grid { Field, Plan, Span }
import ./kerr { Hole }
import ./launch { Impact, Source }
import ./ledger { Ledger }
import ./reference/survey as plain_survey { each_neighbors }
import ./samples { OneTo, one_view, surveyed }
import ./survey { Method, Survey }

// The curves of a grid whose paths have these outcomes, with no refining.
fn curves_around(grid: Grid, outcomes: [Outcome]) -> List<Curve> {
  sides = List.filled_by(grid.size, path => Side { path, outcome: outcomes[path] })
  var brackets = List<Bracket>()
  each_neighbors(grid, (one, other) => {
    if Bracket.between(sides[one], sides[other]) is some(bracket) { brackets.push(bracket) }
  })

  ledger: ProofOnly<Ledger> = proof_only(Ledger {})
  curves(grid, [Stretch(brackets, 0, ledger)], ledger)
}

fn Curve.crossings(self) -> List<Crossing> { @distinct_points().map(point => point.crossing) }

fn Curve.links(self) -> List<(Crossing, Crossing)> {
  List.filled_by(@points.size - 1, at => (@points[at].crossing, @points[at + 1].crossing))
}

test "for any pattern of capture, the curves pass each edge of it once, in order" (
  columns: OneTo<5>,
  rows: OneTo<5>,
  pattern: [Bool; 50],
) {
  light = one_view(Source { radius: 50.0, inclination: 90.0, speed: 1.0 }, columns)
  grid = Grid(Hole(0.0), Plan {
    ..light,
    y: :fitted(rows),
    radius: Span { first: 50.0, last: 60.0, count: 2 },
  })

  outcomes: List<Outcome> = List.filled_by(50, path => if pattern[path] {
    :captured
  } else if path % 3 == 0 {
    :unfinished
  } else {
    :escaped
  })

  var edges = List<Crossing>()
  each_neighbors(grid, (one, other) => {
    if pattern[one] != pattern[other] and grid.launch(one).source == grid.launch(other).source {
      edges.push(if pattern[one] { (one, other) } else { (other, one) })
    }
  })

  var passed = List<Crossing>()
  for curve in curves_around(grid, outcomes) {
    crossings = curve.points.map(point => point.crossing)
    is_closed = crossings.size > 1 and crossings.first() == crossings.last()
    passed.extend(crossings[Int(is_closed)..])

    // Each crossing's middle, in half cells.
    places = crossings.map(
      ((a, b)) => (a % columns + b % columns, a / columns % rows + b / columns % rows)
    )
    for at in 1..places.size {
      expect (places[at].0 - places[at - 1].0).abs() + (places[at].1 - places[at - 1].1).abs() == 2
    }

    for (x, y) in [places[0], places[places.size - 1]] {
      expect is_closed or x == 0 or y == 0 or x == 2 * (columns - 1) or y == 2 * (rows - 1)
    }
  }

  expect passed.sorted() == edges.sorted()
}

test "for any pattern on a whole sky, the curves lose just the repeats and their links" (
  seed: u64,
) {
  var rng = random.new(seed)
  count = 2 + rng.below(9)
  outcomes = List.filled_by(count * count, _ => [Outcome.captured, :escaped][rng.below(2)])
  sky = one_view(Source { radius: 2.5, inclination: 90.0, speed: 1.0 }, count)
  found = curves_around(Grid(Hole(0.0), sky), outcomes)

  // Giving either side makes the same grid, with no repeats.
  side = Field.given(Span { first: -180.0, last: 180.0, count })
  given = each(Plan { ..sky, x: side }, Plan { ..sky, y: side })
  square = curves_around(Grid(Hole(0.0), given), outcomes)
  kept = square.flat_map(
    curve => curve.distinct_points()
      .filter(point => point.middle.aim.x.hypot(point.middle.aim.y) < 180.001)
      .map(point => point.crossing)
  )
  links = square.flat_map(curve => curve.links()).filter(((a, b)) => kept.has(a) and kept.has(b))
  expect found.flat_map(curve => curve.crossings()).sorted() == kept.sorted()
  expect found.flat_map(curve => curve.links()).sorted() == links.sorted()
}

fn shadow(hole: Hole, inclination: F64) -> List<Impact> {
  grid = Grid(hole, one_view(Source { radius: 1000.0, inclination, speed: 1.0 }, 7))
  (survey, _) = surveyed(hole, grid, Method { halvings: 18 })
  found = curves(survey.grid, survey.stretches, survey.ledger)
  expect found.size == 1 and found[0].points.size > 10
  expect found[0].points.first() == found[0].points.last()
  found[0].points.map(point => point.middle.impact(hole) else panic("light can get away"))
}

test "with no spin, the shadow is a circle of √27 masses" {
  for point in shadow(Hole(0.0, mass: 2.0), 33.0) {
    expect point.alpha.hypot(point.beta).is_near(2.0 * 27.0.sqrt(), 2e-5)
  }
}

// Bardeen's exact criterion: light is turned back if its radial potential has a root outside the
// horizon.
fn is_turned_back(spin: F64, inclination: F64, alpha: F64, beta: F64) -> Bool {
  xi = -alpha * inclination.to_radians().sin()
  eta = beta * beta + (alpha * alpha - spin * spin) * inclination.to_radians().cos().powi(2)
  radii = List.filled_by(3000, n => 1.0 + (1.0 - spin * spin).sqrt() + F64(n) / 1000.0)
  radii.any(
    r => (r * r + spin * (spin - xi)).powi(2)
      < (r * r - 2.0 * r + spin * spin) * (eta + (xi - spin).powi(2))
  )
}

test "with spin, the shadow is Bardeen's" {
  (spin, inclination) = each((0.9, 90.0), (-0.7, 120.0), (0.98, 17.0), (1.0, 0.0))
  for point in shadow(Hole(spin), inclination) {
    expect is_turned_back(spin, inclination, point.alpha * 1.000_01, point.beta * 1.000_01)
    expect not is_turned_back(spin, inclination, point.alpha * 0.999_99, point.beta * 0.999_99)
  }
}

test "an extreme hole's shadow has a flat side, 2 masses from its center" {
  flat_side = shadow(Hole(1.0), 90.0).filter(point => point.alpha < 0.0 and point.beta.abs() < 1.7)
  expect not flat_side.is_empty() and flat_side.all(point => point.alpha.is_near(-2.0, 2e-3))
}
