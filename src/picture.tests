import ./grid { Grid, Plan, Span }
import ./kerr { Hole }
import ./samples { surveyed }
import ./survey { Method }

fn drawn(radius: Span, x: Span, y: Span) -> Text {
  plan = Plan {
    radius,
    inclination: Span.single(90.0),
    speed: Span.single(1.0),
    x: :given(x),
    y: :given(y),
  }

  (survey, _) = surveyed(Hole(0.0), Grid(Hole(0.0), plan), Method { halvings: 3 })
  var svg = ""
  draw(
    survey,
    outline.curves(survey.grid, survey.stretches, survey.ledger),
    part => svg.add(part.utf8_lossy()),
  )
  svg
}

test "north is up, and the outline lies between the cells that it divides" {
  quarter = Span { first: 0.0, last: 80.0, count: 2 }
  svg = drawn(Span.single(6.0), quarter, quarter)
  expect svg.contains("x='0.00' y='240.00' width='240.00' height='240.00' fill='hsl(270,35%,0%)'")
  expect svg.contains("<polyline points='255.00,360.00 120.00,225.00' stroke='gold'/>")
}

test "each view gets a panel, even with one row of directions or one direction" {
  x = each(Span.single(0.0), Span { first: 0.0, last: 80.0, count: 2 })
  svg = drawn(Span { first: 6.0, last: 9.0, count: 4 }, x, Span.single(0.0))
  expect svg.count("<g transform") == 4 and not svg.contains("NaN")
  expect svg.count("<polyline") == 4 * (x.count - 1)
}
