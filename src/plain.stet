// The plain integrator, which follows one path at a time.
import ./fate { Fate, judge }
import ./flight { Flight, Limits }
import ./kerr { Hole }
import ./launch { Launch }

pub fn follow(hole: Hole, launch: Launch, limits: Limits) -> Fate {
  var retries: u8 = 0
  var flight = Flight(hole, launch, limits.tolerance, retries)
  loop {
    match judge(flight, limits, retries) {
      :go_on => flight.progress = flight.advance()
      :retry => {
        retries += 1
        flight = Flight(hole, launch, limits.tolerance, retries)
      }
      :done(fate) => return fate
    }
  }
}

pub fn follow_all(hole: Hole, launches: [Launch], limits: Limits) -> List<Fate> {
  launches.map(launch => follow(hole, launch, limits))
}
