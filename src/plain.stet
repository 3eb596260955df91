// The plain integrator, which follows one path at a time.
import ./fate { Fate, judge }
import ./flight { Flight, Limits }
import ./kerr { Hole }
import ./launch { Launch }
import ./geodesic { Geodesic, are_fates_of, has_one_fate, path_moves, path_starts }

pub fn follow(hole: Hole, launch: Launch, limits: Limits) -> Fate {
  claim Geodesic { hole, launch, limits }.ends_in(result)

  // Whatever is reported as captured has reached the horizon.
  claim if result.outcome is :captured { result.last_u >= hole.horizon_u }
  claim if result.outcome is :unfinished { result.steps == limits.max_steps }

  // Any answer that isn't marked unreliable has its drift within the tolerance.
  claim result.outcome is :unreliable
    or (result.drift.energy <= limits.tolerance
      and result.drift.angular_momentum <= limits.tolerance
      and result.drift.carter <= limits.tolerance)
  claim if result.outcome is :unreliable { result.retries == limits.retries }

  var retries: u8 = 0
  var flight = Flight(hole, launch, limits, retries)
  proof path_starts(Geodesic { hole, launch, limits })
  loop {
    // The lanes keep this same fact about each busy lane.
    invariant Geodesic { hole, launch, limits }.reaches(flight, retries)

    proof path_moves(Geodesic { hole, launch, limits }, flight, retries)
    match judge(flight, limits, retries) {
      :go_on => flight.progress = flight.advance()
      :retry => {
        retries += 1
        flight = Flight(hole, launch, limits, retries)
      }
      :done(fate) => return fate
    }
  }
}

// Any integrator whose claims say that a path `ends_in` a fate agrees with this one, to the last
// bit.
pub proof fn fate_is_plain(path: Geodesic, fate: Fate) {
  require path.ends_in(fate)
  claim identical(fate, follow(path.hole, path.launch, path.limits))

  has_one_fate(path, fate, follow(path.hole, path.launch, path.limits))
}

pub fn follow_all(hole: Hole, launches: [Launch], limits: Limits) -> List<Fate> {
  claim are_fates_of(result, hole, launches, limits)

  launches.map(launch => follow(hole, launch, limits))
}
