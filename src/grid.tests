import random
import ./flight { Limits }
import ./plain
import ./reference/survey as plain_survey { each_neighbors }
import ./samples { any_hole, any_launch, one_view }

test "a span is one number, or its two ends and a count" {
  expect Span.read("2.5") == Span { first: 2.5, last: 2.5, count: 1 }
  expect Span.read("-1:1e1:3") == Span { first: -1.0, last: 10.0, count: 3 }
  for text in ["1:2:1", "1:2:0", "1:2:2.5", "1:2", "", "NaN", "1e999", "-1e308:1e308:3"] {
    expect Span.read(text) is none
  }
}

const five_axes = Plan {
  radius: Span { first: 10.0, last: 20.0, count: 2 },
  inclination: Span { first: 180.0, last: 0.0, count: 3 },
  speed: Span { first: 0.1, last: 1.0, count: 2 },
  x: :given(Span { first: -2.0, last: 2.0, count: 5 }),
  y: :given(Span { first: 0.0, last: 1.0, count: 2 }),
}

test "a grid has each combination once, in order" {
  var expected = List<Launch>()
  for radius in [10.0, 20.0] {
    for inclination in [180.0, 90.0, 0.0] {
      for speed in [0.1, 1.0] {
        source = Source { radius, inclination, speed }
        for y in [0.0, 1.0] {
          for x in [-2.0, -1.0, 0.0, 1.0, 2.0] {
            expected.push(Launch { source, aim: Aim { x, y } })
          }
        }
      }
    }
  }

  grid = Grid(Hole(0.5), five_axes)
  expect grid.launches(0, grid.size) == expected
}

test "a fitted field is the whole sky, or has nothing captured on its border" (seed: u64) {
  var rng = random.new(seed)
  hole = any_hole(edit rng)
  near = any_launch(edit rng, hole).source
  grid = Grid(hole, one_view(Source { ..near, radius: near.radius * each(1.0, 5.0, 1000.0) }, 3))
  if grid.launch(0).aim.x == -180.0 { return }
  for index, launch in grid.launches(0, grid.size) {
    expect (plain.follow(hole, launch, Limits {}).outcome is :captured) == (index == 4)
  }
}

test "a direction is a repeat once it's over 1e-9 degrees past straight outward" {
  grid = Grid(Hole(0.0), one_view(Source { radius: 2.5, inclination: 90.0, speed: 1.0 }, 3))
  (x, y) = each((-1.0, 0.0), (0.6, -0.8))
  (angle, is_repeat) = each((180.0 + 0.9e-9, false), (180.0 + 1.1e-9, true))
  expect grid.is_repeat(Aim { x: x * angle, y: y * angle }) == is_repeat
}

test "neighbors are the launches that are one notch apart on just one axis" {
  grid = Grid(Hole(0.5), five_axes)
  var expected = List<(Int, Int)>()
  for one, a in grid.launches(0, grid.size) {
    for other, b in grid.launches(0, grid.size) {
      notches = (a.source.radius - b.source.radius).abs() / 10.0
        + (a.source.inclination - b.source.inclination).abs() / 90.0
        + (a.source.speed - b.source.speed).abs() / 0.9
        + (a.aim.x - b.aim.x).abs()
        + (a.aim.y - b.aim.y).abs()
      if one < other and notches.is_near(1.0, 1e-9) { expected.push((one, other)) }
    }
  }

  var visited = List<(Int, Int)>()
  each_neighbors(grid, (one, other) => visited.push((one, other)))
  expect visited.sorted() == expected
}
