// The modules in this folder are the plain version of the whole survey, which the tests compare
// with the program's. It keeps every path in memory, and makes each report from that list.
import /src/fate { Fate, Outcome }
import /src/flight { Limits }
import /src/grid { Grid, Plan }
import /src/kerr { Hole }
import /src/launch { Launch }
import /src/plain

pub data Method { limits: Limits, halvings: u8 }

pub data FollowedPath { launch: Launch, fate: Fate }

pub data Side { path: Int, outcome: Outcome }

// A pair of neighbors, or one of its halves.
pub data Bracket {
  inner: Side,
  outer: Side,
  grid_paths: (Int, Int),
  kept: List<Side>,   // The neighbors that it keeps. A half has only one.
  starts: [Side; 2],  // The ends that it started with.
  tried: List<Side> = [],
}

pub fn Bracket.is_third(self, path: Side) -> Bool {
  @starts.all(start => start.outcome != path.outcome)
}

const from_the_inside: List<Outcome> = [:captured, :unfinished, :unreliable, :bound, :escaped]

fn Bracket.new(one: Side, other: Side) -> Bracket {
  innermost =
    from_the_inside.first_where(outcome => outcome == one.outcome or outcome == other.outcome)
  (inner, outer) = if innermost == one.outcome { (one, other) } else { (other, one) }
  Bracket {
    inner,
    outer,
    grid_paths: (inner.path, outer.path),
    kept: [inner, outer],
    starts: [inner, outer],
  }
}

fn Bracket.refined(self, middle: Side) -> List<Bracket> {
  if @kept is [inner_neighbor, outer_neighbor] and @is_third(middle) {
    return [
      Bracket { ..Bracket(@inner, middle), grid_paths: @grid_paths, kept: [inner_neighbor] },
      Bracket { ..Bracket(middle, @outer), grid_paths: @grid_paths, kept: [outer_neighbor] },
    ]
  }

  var next = copy self
  next.tried.push(middle)
  if middle.outcome == @inner.outcome { next.inner = middle } else { next.outer = middle }
  [next]
}

pub type Survey {
  pub readonly hole: Hole,
  plan: Plan,
  pub readonly grid: Grid,
  pub readonly method: Method,
  pub readonly paths: List<FollowedPath>,  // By number. The grid's come first, in its own order.
  pub readonly brackets: List<Bracket>,
}

pub fn Survey.run(hole: Hole, plan: Plan, method: Method) -> Survey {
  grid = Grid(hole, plan)
  var paths = method.follow(hole, grid.launches(0, grid.size))
  var brackets = List<Bracket>()
  each_neighbors(grid, (one, other) => {
    if paths[one].fate.outcome != paths[other].fate.outcome {
      brackets.push(Bracket(side(paths, one), side(paths, other)))
    }
  })

  for _ in 0..method.halvings { brackets = method.halve(hole, edit paths, brackets) }

  Survey { hole, plan, grid, method, paths, brackets }
}

// Visits each pair of launches that are next to each other along any one axis.
pub fn each_neighbors(grid: Grid, visit: fn(Int, Int)) {
  var stride = 1
  for count in grid.counts {
    for index in 0..grid.size {
      if index / stride % count < count - 1 { visit(index, index + stride) }
    }

    stride *= count
  }
}

fn side(paths: [FollowedPath], path: Int) -> Side {
  Side { path, outcome: paths[path].fate.outcome }
}

fn Method.halve(
  self,
  hole: Hole,
  edit paths: List<FollowedPath>,
  brackets: [Bracket],
) -> List<Bracket> {
  var halved = List<Bracket>()
  for bracket in brackets {
    (inner, outer) = (paths[bracket.inner.path].launch, paths[bracket.outer.path].launch)
    middle = inner.halfway_to(outer)
    if middle == inner or middle == outer {
      halved.push(bracket)  // No float lies between them.
    } else {
      paths.append(@follow(hole, [middle]))
      halved.append(bracket.refined(side(paths, paths.size - 1)))
    }
  }

  halved
}

fn Method.follow(self, hole: Hole, launches: [Launch]) -> List<FollowedPath> {
  launches.map(launch => FollowedPath { launch, fate: plain.follow(hole, launch, @limits) })
}

// The best estimate of where the boundary is.
pub fn Survey.middle_of(self, bracket: Bracket) -> Launch {
  @paths[bracket.inner.path].launch.halfway_to(@paths[bracket.outer.path].launch)
}

pub fn Survey.is_repeat(self, launch: Launch) -> Bool {
  if @plan.x is :given(_) or @plan.y is :given(_) { return false }
  launch.aim.x.hypot(launch.aim.y) > 180.0 + 1e-9
}

pub fn Survey.is_fitted_and_even(self) -> Bool {
  @plan.x is :fitted(resolution) and @plan.y is :fitted(_) and resolution % 2 == 0
}

pub fn Survey.listed_outcomes(self) -> List<Outcome> {
  if @method.limits.bound is none { return [:captured, :escaped, :unfinished, :unreliable] }
  [:captured, :escaped, :bound, :unfinished, :unreliable]
}

pub fn Survey.grid_paths(self) -> [FollowedPath] { @paths[..@grid.size] }
pub fn Survey.refining_paths(self) -> [FollowedPath] { @paths[@grid.size..] }

// The grid's paths from one source.
pub fn Survey.view(self, view: Int) -> [FollowedPath] {
  @paths[view * @grid.view_size()..(view + 1) * @grid.view_size()]
}
