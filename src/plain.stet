// The plain integrator, which follows one path at a time.
import ./fate { Fate, ending, judge }
import ./flight { Flight, Limits }
import ./kerr { Hole }
import ./launch { Launch }
import ./geodesic { Geodesic, are_fates_of, has_one_fate, path_moves, path_starts }
import ./stall { Watch }

pub fn follow(hole: Hole, launch: Launch, limits: Limits) -> Fate {
  claim Geodesic { hole, launch, limits }.ends_in(result)

  // Whatever is reported as captured has reached the horizon.
  claim if result.outcome is :captured { result.last_u >= hole.horizon_u }
  claim if result.outcome is :unfinished { result.steps == limits.max_steps }

  // Any answer that isn't marked unreliable has its drift within the tolerance.
  claim result.outcome is :unreliable
    or (result.drift.energy <= limits.tolerance
      and result.drift.angular_momentum <= limits.tolerance
      and result.drift.carter <= limits.tolerance)
  claim if result.outcome is :unreliable { result.retries == limits.retries }

  // `fate_is_plain` relies on these.
  claim terminates
  claim never panics

  spec path = Geodesic { hole, launch, limits }
  var retries: u8 = 0
  var flight = Flight(hole, launch, limits, retries)
  proof path_starts(path)
  loop {
    // The lanes keep this same fact about each busy lane.
    invariant path.reaches(flight, retries)
    decreases (limits.retries - retries, limits.max_steps - flight.progress.steps)

    spec first_step = flight.progress.steps

    // Watching for a cycle in this loop would slow every path by 2%, so `run_out` has its own.
    while not flight.is_stalling() and ending(flight, limits) is none {
      invariant path.reaches(flight, retries) and flight.progress.steps >= first_step
      decreases limits.max_steps - flight.progress.steps

      proof path_moves(path, flight, retries)
      flight.progress = flight.advance()
    }

    proof path_moves(path, flight, retries)
    match judge(flight, limits, retries) {
      :go_on => flight = run_out(flight, limits, proof_only(path), proof_only(retries))
      :retry => {
        retries += 1
        flight = Flight(hole, launch, limits, retries)
      }
      :done(fate) => return fate
    }
  }
}

// Takes a stalling flight to the end of its attempt.
fn run_out(
  take flight: Flight,
  limits: Limits,
  path: ProofOnly<Geodesic>,
  retries: ProofOnly<u8>,
) -> Flight {
  proved require identical(path.limits, limits) and path.reaches(flight, retries)
  claim path.reaches(result, retries)
  claim if ending(old flight, limits) is none {
    old flight.progress.steps < result.progress.steps <= limits.max_steps
  }

  claim terminates
  claim never panics

  var watch = Watch()
  while ending(flight, limits) is none {
    invariant path.reaches(flight, retries) and watch.is_of(path, retries)
    decreases limits.max_steps - flight.progress.steps

    proof path_moves(path, flight, retries)
    flight.progress = flight.advance()
    flight = watch.skip_cycles(flight, limits, path, retries) else flight
  }

  flight
}

// Any integrator whose claims say that a path `ends_in` a fate agrees with this one, to the last
// bit.
pub proof fn fate_is_plain(path: Geodesic, fate: Fate) {
  require path.ends_in(fate)
  claim identical(fate, follow(path.hole, path.launch, path.limits))

  has_one_fate(path, fate, follow(path.hole, path.launch, path.limits))
}

pub fn follow_all(hole: Hole, launches: [Launch], limits: Limits) -> List<Fate> {
  claim are_fates_of(result, hole, launches, limits)

  launches.map(launch => follow(hole, launch, limits))
}
