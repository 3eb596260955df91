// Follows every path of a grid, and then more paths along the boundaries between their outcomes.
import ./boundary { Bracket, Side }
import ./census { Census }
import ./chart { Chart, Look }
import ./fate { Fate }
import ./flight { Limits }
import ./grid { Grid }
import ./kerr { Hole }
import ./lanes
import ./launch { Launch }
import ./plain

pub type Integrator = lanes | plain

pub data Method { limits: Limits = Limits {}, integrator: Integrator = :lanes, halvings: u8 = 16 }

pub data Geodesic { launch: Launch, fate: Fate }

pub type Survey {
  pub readonly hole: Hole,
  pub readonly grid: Grid,
  pub readonly method: Method,
  pub readonly paths: List<Geodesic>,  // By number. The grid's come first, in its own order.
  pub readonly census: Census,
  pub readonly chart: Chart,
  pub readonly brackets: List<Bracket>,
}

pub fn Survey.run(hole: Hole, take grid: Grid, method: Method) -> Survey {
  var paths = method.follow(hole, grid.launches(0, grid.size))
  var chart = Chart(), brackets = List<Bracket>()
  for path in paths { chart.push(Look.of(path.fate)) }
  chart.each_bracket(grid, bracket => brackets.push(bracket))
  for _ in 0..method.halvings { method.halve(hole, edit paths, edit brackets) }

  var census = Census()
  for view in 0..grid.views.size {
    census.add_grid(
      view,
      paths[view * grid.view_size()..][..grid.view_size()].map(path => path.fate),
    )
  }

  census.add_refining(paths[grid.size..].map(path => path.fate))
  Survey { hole, grid, method, paths, census, chart, brackets }
}

fn side(paths: [Geodesic], path: Int) -> Side { Side { path, outcome: paths[path].fate.outcome } }

// Follows the middle of every bracket at once, so that there are enough paths to fill the lanes.
fn Method.halve(self, hole: Hole, edit paths: List<Geodesic>, edit brackets: [Bracket]) {
  var halved = List<Int>(), middles = List<Launch>()
  for index, bracket in brackets {
    (inner, outer) = (paths[bracket.inner.path].launch, paths[bracket.outer.path].launch)
    middle = inner.halfway_to(outer)
    if middle == inner or middle == outer { continue }  // No float lies between them.
    halved.push(index)
    middles.push(middle)
  }

  first = paths.size
  paths.append(@follow(hole, middles))
  for offset, index in halved { brackets[index].narrow(side(paths, first + offset)) }
}

fn Method.follow(self, hole: Hole, launches: [Launch]) -> List<Geodesic> {
  fates = match @integrator {
    :lanes => lanes.follow_all(hole, launches, @limits)
    :plain => plain.follow_all(hole, launches, @limits)
  }

  List.filled_by(launches.size, index => Geodesic { launch: launches[index], fate: fates[index] })
}

// The best estimate of where the boundary is.
pub fn Survey.middle_of(self, bracket: Bracket) -> Launch {
  @paths[bracket.inner.path].launch.halfway_to(@paths[bracket.outer.path].launch)
}
