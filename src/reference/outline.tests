// Joins the brackets around each view's captured paths into curves, by marching squares.
import /src/grid { Grid }
import ./survey { Bracket, Survey }

// A closed curve ends with its first point again.
pub data Curve { view: Int, points: List<Bracket> }

pub fn Curve.is_closed(self) -> Bool { @points.size > 1 and @points.first() == @points.last() }
pub fn Curve.distinct_points(self) -> [Bracket] { @points[Int(@is_closed())..] }

// An edge of the grid, from a captured path to one that isn't.
type Crossing = (Int, Int)

pub fn curves(grid: Grid, brackets: [Bracket]) -> List<Curve> {
  var points = Map<Crossing, Bracket>()
  for bracket in brackets {
    (inner, outer) = bracket.grid_paths
    keeps_capture = bracket.kept.any(neighbor => neighbor.outcome is :captured)
    if keeps_capture and grid.view_of(inner) == grid.view_of(outer) {
      points[(inner, outer)] = bracket
    }
  }

  // An open curve has to be walked from its first point, which is one that no other leads to.
  next = successors(grid, points)
  led_to = Set.of(next.values())
  starts = points.keys().sorted_by(crossing => (grid.view_of(crossing.0), led_to.has(crossing)))

  var found = List<Curve>()
  for start in starts {
    if points.has(start) {
      found.push(Curve { view: grid.view_of(start.0), points: walk(start, next, edit points) })
    }
  }

  found
}

// Finds each point that starts a run, and goes on from there until a repeat or the curve's end.
pub fn without_repeats(survey: Survey, curve: Curve) -> List<Curve> {
  points = curve.distinct_points()
  kept = points.map(point => not survey.is_repeat(survey.middle_of(point)))
  if not kept.has(false) { return [curve] }

  var runs = List<Curve>()
  for start in 0..points.size {
    follows_one = (start > 0 or curve.is_closed()) and kept[(start - 1).floor_mod(points.size)]
    if follows_one or not kept[start] { continue }

    var run = List<Bracket>(), at = start
    while kept.get(at) == true {
      run.push(points[at])
      at = if curve.is_closed() { (at + 1) % points.size } else { at + 1 }
    }

    runs.push(Curve { view: curve.view, points: run })
  }

  runs
}

// In each cell, joins the crossing after a run of captured corners to the one before that run. So
// two captured corners that only meet diagonally stay apart.
fn successors(grid: Grid, points: Map<Crossing, Bracket>) -> Map<Crossing, Crossing> {
  var next = Map<Crossing, Crossing>()
  each_cell(grid, corners => {
    for corner in 0..4 {
      after = (corners[corner], corners[(corner + 1) % 4])
      if not points.has(after) { continue }
      for back in 0..3 {
        before = (corners[(corner - back).floor_mod(4)], corners[(corner - back - 1).floor_mod(4)])
        if points.has(before) {
          next[after] = before
          break
        }
      }
    }
  })

  next
}

// Takes one curve's points out of `unused`.
fn walk(
  start: Crossing,
  next: Map<Crossing, Crossing>,
  edit unused: Map<Crossing, Bracket>,
) -> List<Bracket> {
  var curve = List<Bracket>(), at = start
  while unused.swap_remove(at) is some(point) {
    curve.push(point)
    at = next.get(at) else return curve
  }

  curve.push(curve[0])
  curve
}

// Visits each cell of each view, with its four corners in order around it.
fn each_cell(grid: Grid, visit: fn([Int; 4])) {
  for index in 0..grid.size {
    if index % grid.columns < grid.columns - 1
        and index / grid.columns % grid.rows < grid.rows - 1 {
      visit([index, index + 1, index + grid.columns + 1, index + grid.columns])
    }
  }
}
