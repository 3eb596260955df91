// Follows every path of a grid.
import ./fate { Fate }
import ./flight { Limits }
import ./grid { Grid }
import ./kerr { Hole }
import ./lanes
import ./launch { Launch }
import ./plain

pub type Integrator = lanes | plain

pub data Method { limits: Limits = Limits {}, integrator: Integrator = :lanes }

pub data Geodesic { launch: Launch, fate: Fate }

pub type Survey {
  pub readonly hole: Hole,
  pub readonly grid: Grid,
  pub readonly method: Method,
  pub readonly paths: List<Geodesic> = [],  // A path's number is its index here.
}

pub fn Survey.run(hole: Hole, take grid: Grid, method: Method) -> Survey {
  paths = method.follow(hole, grid.launches)
  Survey { hole, grid, method, paths }
}

fn Method.follow(self, hole: Hole, launches: [Launch]) -> List<Geodesic> {
  fates = match @integrator {
    :lanes => lanes.follow_all(hole, launches, @limits)
    :plain => plain.follow_all(hole, launches, @limits)
  }

  List.filled_by(launches.size, index => Geodesic { launch: launches[index], fate: fates[index] })
}
