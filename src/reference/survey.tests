// The modules in this folder are the plain version of the whole survey, which the tests compare
// with the program's. It keeps every path in memory, and makes each report from that list.
import /src/boundary { Bracket, Side }
import /src/fate { Fate }
import /src/flight { Limits }
import /src/grid { Grid, Plan }
import /src/kerr { Hole }
import /src/launch { Launch }
import /src/plain

pub data Method { limits: Limits, halvings: u8 }

pub data Geodesic { launch: Launch, fate: Fate }

pub type Survey {
  pub readonly hole: Hole,
  plan: Plan,
  pub readonly grid: Grid,
  pub readonly method: Method,
  pub readonly paths: List<Geodesic>,  // By number. The grid's come first, in its own order.
  pub readonly brackets: List<Bracket>,
  pub readonly tried: List<List<Int>>,  // For each bracket, every path that refined it.
}

pub fn Survey.run(hole: Hole, plan: Plan, method: Method) -> Survey {
  grid = Grid(hole, plan)
  var paths = method.follow(hole, grid.launches(0, grid.size))
  var brackets = List<Bracket>()
  each_neighbors(grid, (one, other) => {
    if Bracket.between(side(paths, one), side(paths, other)) is some(bracket) {
      brackets.push(bracket)
    }
  })

  var tried = brackets.map(_ => List<Int>())
  for _ in 0..method.halvings { method.halve(hole, edit paths, edit brackets, edit tried) }

  Survey { hole, plan, grid, method, paths, brackets, tried }
}

// Visits each pair of launches that are next to each other along any one axis.
pub fn each_neighbors(grid: Grid, visit: fn(Int, Int)) {
  var stride = 1
  for count in grid.counts {
    for index in 0..grid.size {
      if index / stride % count < count - 1 { visit(index, index + stride) }
    }

    stride *= count
  }
}

fn side(paths: [Geodesic], path: Int) -> Side { Side { path, outcome: paths[path].fate.outcome } }

fn Method.halve(
  self,
  hole: Hole,
  edit paths: List<Geodesic>,
  edit brackets: [Bracket],
  edit tried: [List<Int>],
) {
  var halved = List<Int>(), middles = List<Launch>()
  for index, bracket in brackets {
    (inner, outer) = (paths[bracket.inner.path].launch, paths[bracket.outer.path].launch)
    middle = inner.halfway_to(outer)
    if middle == inner or middle == outer { continue }  // No float lies between them.
    halved.push(index)
    middles.push(middle)
  }

  first = paths.size
  paths.append(@follow(hole, middles))
  for offset, index in halved {
    brackets[index].narrow(side(paths, first + offset))
    tried[index].push(first + offset)
  }
}

fn Method.follow(self, hole: Hole, launches: [Launch]) -> List<Geodesic> {
  launches.map(launch => Geodesic { launch, fate: plain.follow(hole, launch, @limits) })
}

// The best estimate of where the boundary is.
pub fn Survey.middle_of(self, bracket: Bracket) -> Launch {
  @paths[bracket.inner.path].launch.halfway_to(@paths[bracket.outer.path].launch)
}

pub fn Survey.is_repeat(self, launch: Launch) -> Bool {
  if @plan.x is :given(_) or @plan.y is :given(_) { return false }
  launch.aim.x.hypot(launch.aim.y) > 180.0 + 1e-9
}

pub fn Survey.grid_paths(self) -> [Geodesic] { @paths[..@grid.size] }
pub fn Survey.refining_paths(self) -> [Geodesic] { @paths[@grid.size..] }

// The grid's paths from one source.
pub fn Survey.view(self, view: Int) -> [Geodesic] {
  @paths[view * @grid.view_size()..(view + 1) * @grid.view_size()]
}
