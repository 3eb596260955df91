import random
import ./grid { Field, Grid, Plan, Span }
import ./kerr { Hole }
import ./launch { Source }
import ./samples { one_view, surveyed }
import ./survey { Method }

fn drawn(radius: Span, x: Span, y: Span) -> Text {
  plan = Plan {
    radius,
    inclination: Span.single(90.0),
    speed: Span.single(1.0),
    x: :given(x),
    y: :given(y),
  }

  (survey, _) = surveyed(Hole(0.0), Grid(Hole(0.0), plan), Method { halvings: 3 })
  var svg = ""
  draw(
    survey,
    outline.curves(survey.grid, survey.stretches, survey.ledger),
    part => svg.add(part.utf8_lossy()),
  )
  svg
}

test "north is up, and the outline lies between the cells that it divides" {
  quarter = Span { first: 0.0, last: 80.0, count: 2 }
  svg = drawn(Span.single(6.0), quarter, quarter)
  expect svg.contains("x='0.00' y='240.00' width='240.00' height='240.00' fill='hsl(270,35%,0%)'")
  expect svg.contains("<polyline points='255.00,360.00 120.00,225.00' stroke='gold'/>")
}

test "a round shadow is drawn round, even with more columns than rows" {
  x = Span { first: -80.0, last: 80.0, count: 5 }
  svg = drawn(Span.single(6.0), x, Span { ..x, count: 3 })
  ends = svg.split_text("points='").list()[1..].map(line => line.cut(' ').0.cut(','))
  xs = ends.filter_map(end => end.0.to_float())
  ys = ends.filter_map(end => end.1?.to_float())
  expect extent(xs).is_near(extent(ys), 0.1 * extent(xs))  // Three halvings leave it this rough.
}

fn extent(places: [F64]) -> F64 {
  sorted = places.sorted_by(place => place)
  sorted[sorted.size - 1] - sorted[0]
}

fn any_side(edit rng: random.Rng) -> Field {
  first = 180.0 * rng.float() - 90.0
  width = (1.0 + 9.0 * rng.float()) * [-10.0, 0.01, 1.0, 10.0][rng.below(4)]
  :given(Span { first, last: first + width, count: 2 + rng.below([3, 300][rng.below(2)]) })
}

test "on any grid, a degree is as long across as it is up, and the plot just fits" (seed: u64) {
  var rng = random.new(seed)
  light = one_view(Source { radius: 6.0, inclination: 90.0, speed: 1.0 }, 1)
  plan = Plan { ..light, x: any_side(edit rng), y: any_side(edit rng) }
  Plot { across, up } = Plot(Grid(Hole(0.0), plan), 0)
  degree = (across.place(1.0) - across.place(0.0)).abs()
  expect (up.place(1.0) - up.place(0.0)).abs().is_near(degree, 1e-9 * degree)
  expect max(across.length, up.length) == plot_size
}

test "each view gets a panel, even with one row of directions or one direction" {
  x = each(Span.single(0.0), Span { first: 0.0, last: 80.0, count: 2 })
  svg = drawn(Span { first: 6.0, last: 9.0, count: 4 }, x, Span.single(0.0))
  expect svg.count("<g transform") == 4 and not svg.contains("NaN")
  expect svg.count("<polyline") == 4 * (x.count - 1)
}
