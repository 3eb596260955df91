// Joins the brackets around each view's captured paths into curves, by marching squares.
import ./fate { Outcome }
import ./gap { Gap }
import ./grid { Grid }
import ./launch { Launch }
import ./ledger { Ledger }
import ./stretch { Stretch }
import ./boundary { Bracket }

// An edge of the grid, from a captured path to one that isn't.
type Crossing = (Int, Int)

// `gap` is the angle between the paths on either side, and `outer` is the outcome that isn't
// capture.
pub data Point { crossing: Crossing, middle: Launch, gap: F64, outer: Outcome }

// A closed curve ends with its first point again. An open one runs off the side of the grid, or
// into its repeats.
pub data Curve { view: Int, points: List<Point> }

pub fn Curve.is_closed(self) -> Bool {
  @points.size > 1 and @points.first()?.crossing == @points.last()?.crossing
}

pub fn Curve.distinct_points(self) -> [Point] { @points[Int(@is_closed())..] }

// The point is halfway between the launches of a path that was captured and one that wasn't.
spec fn Point.edges_the_shadow(self, ledger: Ledger) -> Bool {
  opaque

  count = min(ledger.launches.size, ledger.outcomes.size)
  any inner in 0..count {
    any outer in 0..count {
      ledger.outcomes[inner] is :captured
        and ledger.outcomes[outer] is not :captured
        and ledger.outcomes[outer] == @outer
        and identical(@middle, ledger.launches[inner].halfway_to(ledger.launches[outer]))
    }
  }
}

pub spec fn edge_the_shadow(curves: [Curve], ledger: Ledger) -> Bool {
  every curve in curves {
    every point in curve.points { point.edges_the_shadow(ledger) }
  }
}

pub spec fn have_no_repeats(curves: [Curve], grid: Grid) -> Bool {
  every curve in curves {
    every point in curve.points { not grid.is_repeat(point.middle.aim) }
  }
}

spec fn Point.is_among(self, points: [Point]) -> Bool {
  any other in points { identical(other, self) }
}

spec fn Point.is_on(self, curves: [Curve]) -> Bool {
  any curve in curves { @is_among(curve.points) }
}

spec fn Curve.closes_exactly(self) -> Bool {
  if @is_closed() { identical(@points.first(), @points.last()) }
}

fn is_on_outline(grid: Grid, bracket: Bracket) -> Bool {
  (inner, outer) = bracket.grid_paths
  bracket.keeps_captured_neighbor and grid.view_of(inner) == grid.view_of(outer)
}

fn Point.new(gap: Gap) -> Point {
  (bracket, inner, outer) = (gap.bracket, gap.inner(), gap.outer())
  Point {
    crossing: bracket.grid_paths,
    middle: gap.middle(),
    gap: (outer.aim.x - inner.aim.x).hypot(outer.aim.y - inner.aim.y),
    outer: bracket.outer.outcome,
  }
}

// In order of their views.
pub fn curves(grid: Grid, stretches: [Stretch], ledger: ProofOnly<Ledger>) -> List<Curve> {
  proved require every stretch in stretches {
    stretch.starts_on(grid) and ledger.has_all(stretch.pairs())
  }

  claim edge_the_shadow(result, ledger) and have_no_repeats(result, grid)

  var by_view = Map<Int, List<Point>>()
  for stretch in stretches {
    invariant every _, points in by_view {
      every point in points { point.edges_the_shadow(ledger) }
    }

    if not stretch.first_brackets().any(bracket => is_on_outline(grid, bracket)) { continue }
    for gap in stretch.gaps(grid) {
      if not is_on_outline(grid, gap.bracket) { continue }
      point = Point(gap)
      prove point.edges_the_shadow(ledger)
      by_view.get_or_insert(grid.view_of(gap.bracket.grid_paths.0), []).push(point)
    }
  }

  var found = List<Curve>()
  for view in by_view.keys().sorted() {
    invariant every _, points in by_view {
      every point in points { point.edges_the_shadow(ledger) }
    }

    points = by_view.swap_remove(view) else panic("each key is removed once")
    found.append(join(grid, view, Map.of(points, point => (point.crossing, point)), ledger))
  }

  found
}

fn join(
  grid: Grid,
  view: Int,
  take points: Map<Crossing, Point>,
  ledger: ProofOnly<Ledger>,
) -> List<Curve> {
  proved require every crossing, point in points {
    point.crossing == crossing and point.edges_the_shadow(ledger)
  }

  claim edge_the_shadow(result, ledger) and have_no_repeats(result, grid)

  // No other point is lost.
  claim every _, point in old points { grid.is_repeat(point.middle.aim) or point.is_on(result) }

  // An open curve has to be walked from its first point, which is one that no other leads to.
  next = successors(grid, points)
  led_to = Set.of(next.values())
  starts = points.keys().sorted_by(crossing => led_to.has(crossing))

  var found = List<Curve>()
  for done, start in starts {
    invariant every passed in starts[..done] { not points.has(passed) }
    invariant every crossing, point in points { identical((old points).get(crossing), some(point)) }
    invariant every crossing, point in old points {
      points.has(crossing) or grid.is_repeat(point.middle.aim) or point.is_on(found)
    }

    if points.has(start) {
      curve = Curve { view, points: walk(start, next, edit points) }
      found.append(curve.without_repeats(grid))
    }
  }

  found
}

// Each unbroken run of points that aren't repeats is a curve.
fn Curve.without_repeats(self, grid: Grid) -> List<Curve> {
  proved require @closes_exactly()
  claim have_no_repeats(result, grid)
  claim every curve in result {
    every point in curve.points { point.is_among(@points) }
  }

  claim every point in @points { grid.is_repeat(point.middle.aim) or point.is_on(result) }

  points = @opened(grid)
  var runs = List<Curve>(), run = List<Point>()
  for done, point in points {
    invariant every passed in points[..done] {
      grid.is_repeat(passed.middle.aim) or passed.is_on(runs) or passed.is_among(run)
    }

    if not grid.is_repeat(point.middle.aim) {
      run.push(point)
    } else if not run.is_empty() {
      runs.push(Curve { view: @view, points: replace(edit run, []) })
    }
  }

  if not run.is_empty() { runs.push(Curve { view: @view, points: run }) }
  runs
}

// A closed curve that has a repeat is opened there, so that no run is broken where it began.
fn Curve.opened(self, grid: Grid) -> List<Point> {
  proved require @closes_exactly()
  claim every point in result { point.is_among(@points) }
  claim every point in @points { point.is_among(result) }

  if @is_closed() and @points.find_where(point => grid.is_repeat(point.middle.aim)) is some(cut) {
    return @points[cut + 1..] + @points[1..cut + 1]
  }

  @points
}

// In each cell, joins the crossing after a run of captured corners to the one before that run. So
// two captured corners that only meet diagonally stay apart.
fn successors(grid: Grid, points: Map<Crossing, Point>) -> Map<Crossing, Crossing> {
  var next = Map<Crossing, Crossing>()
  for after, _ in points {
    [first, second, third, fourth] = grid.cell_beside(after.0, after.1) else continue
    sides = [(first, fourth), (fourth, third), (third, second)]
    if sides.first_where(side => points.has(side)) is some(before) { next[after] = before }
  }

  next
}

// Takes one curve's points out of `unused`.
fn walk(
  start: Crossing,
  next: Map<Crossing, Crossing>,
  edit unused: Map<Crossing, Point>,
) -> List<Point> {
  claim every point in result {
    any _, given in old unused { identical(point, given) }
  }

  claim every crossing, point in unused { identical((old unused).get(crossing), some(point)) }
  claim every crossing, point in old unused { unused.has(crossing) or point.is_among(result) }
  claim not unused.has(start)

  var curve = List<Point>(), at = start
  while unused.swap_remove(at) is some(point) {
    curve.push(point)
    at = next.get(at) else return curve
  }

  curve.push(curve[0])
  curve
}
