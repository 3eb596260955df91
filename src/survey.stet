// Follows every path of a grid, and then more paths along the boundaries between their outcomes.
import ./census { Census }
import ./chart { Chart, Look }
import ./fate { Fate }
import ./flight { Limits }
import ./grid { Grid }
import ./kerr { Hole }
import ./lanes
import ./launch { Launch }
import ./plain
import ./stretch { Stretch, max_stretch_size }

pub type Integrator = lanes | plain

pub data Method { limits: Limits = Limits {}, integrator: Integrator = :lanes, halvings: u8 = 16 }

pub data Geodesic { launch: Launch, fate: Fate }

pub type Survey {
  pub readonly hole: Hole,
  pub readonly grid: Grid,
  pub readonly method: Method,
  pub readonly paths: List<Geodesic>,  // By number. The grid's come first, in its own order.
  pub readonly census: Census,
  pub readonly chart: Chart,
  pub readonly stretches: List<Stretch>,
}

pub fn Survey.run(hole: Hole, take grid: Grid, method: Method) -> Survey {
  var paths = method.follow(hole, grid.launches(0, grid.size))
  var chart = Chart()
  for path in paths { chart.push(Look.of(path.fate)) }

  var stretches = List<Stretch>()
  chart.each_bracket(grid, bracket => {
    if stretches.is_empty() or stretches[stretches.size - 1].size == max_stretch_size {
      stretches.push(Stretch())
    }

    stretches[stretches.size - 1].push(bracket)
  })

  for _ in 0..method.halvings { method.halve(hole, grid, edit paths, edit stretches) }

  var census = Census()
  for view in 0..grid.views.size {
    census.add_grid(
      view,
      paths[view * grid.view_size()..][..grid.view_size()].map(path => path.fate),
    )
  }

  census.add_refining(paths[grid.size..].map(path => path.fate))
  Survey { hole, grid, method, paths, census, chart, stretches }
}

// Follows the middle of every bracket at once, so that there are enough paths to fill the lanes.
fn Method.halve(
  self,
  hole: Hole,
  grid: Grid,
  edit paths: List<Geodesic>,
  edit stretches: [Stretch],
) {
  batches = stretches.map(stretch => stretch.middles(grid))
  var first = paths.size
  paths.append(@follow(hole, batches.join([])))
  for index, batch in batches {
    stretches[index].halve(first, paths[first..][..batch.size].map(path => path.fate))
    first += batch.size
  }
}

fn Method.follow(self, hole: Hole, launches: [Launch]) -> List<Geodesic> {
  fates = match @integrator {
    :lanes => lanes.follow_all(hole, launches, @limits)
    :plain => plain.follow_all(hole, launches, @limits)
  }

  List.filled_by(launches.size, index => Geodesic { launch: launches[index], fate: fates[index] })
}
