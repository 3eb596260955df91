// The plain integrator, which follows one path at a time.
import ./fate { Fate, judge }
import ./flight { Flight, Limits }
import ./kerr { Hole }
import ./launch { Launch }

pub fn follow(hole: Hole, launch: Launch, limits: Limits) -> Fate {
  // Whatever is reported as captured has reached the horizon.
  claim if result.outcome is :captured { result.last_u >= hole.horizon_u }
  claim if result.outcome is :unfinished { result.steps == limits.max_steps }

  // Any answer that isn't marked unreliable has its drift within the tolerance.
  claim result.outcome is :unreliable
    or (result.drift.energy <= limits.tolerance
      and result.drift.angular_momentum <= limits.tolerance
      and result.drift.carter <= limits.tolerance)
  claim if result.outcome is :unreliable { result.retries == limits.retries }

  var retries: u8 = 0
  var flight = Flight(hole, launch, limits.tolerance, retries)
  loop {
    invariant identical(flight.hole, hole)

    match judge(flight, limits, retries) {
      :go_on => flight.progress = flight.advance()
      :retry => {
        retries += 1
        flight = Flight(hole, launch, limits.tolerance, retries)
      }
      :done(fate) => return fate
    }
  }
}

pub fn follow_all(hole: Hole, launches: [Launch], limits: Limits) -> List<Fate> {
  launches.map(launch => follow(hole, launch, limits))
}
