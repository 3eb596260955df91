// The plain integrator, which follows one path at a time.
import ./fate { Fate, ending, judge }
import ./flight { Flight, Limits }
import ./kerr { Hole }
import ./launch { Launch }
import ./geodesic { Geodesic, are_fates_of, has_one_fate, path_moves, path_starts }
import ./stall { Watch, is_stalling }

pub fn follow(hole: Hole, launch: Launch, limits: Limits) -> Fate {
  // `geodesic.fate_keeps_the_rules` says what follows from this for each outcome.
  claim Geodesic { hole, launch, limits }.ends_in(result)

  // `fate_is_plain` relies on these.
  claim terminates
  claim never panics

  spec path = Geodesic { hole, launch, limits }
  var retries: u8 = 0
  var flight = Flight(hole, launch, limits, retries)
  proof path_starts(path)
  loop {
    // The lanes keep this same fact about each busy lane.
    invariant path.reaches(flight, retries)
    decreases (limits.retries - retries, limits.max_steps - flight.progress.steps)

    proof path_moves(path, flight, retries)
    match judge(flight, limits, retries) {
      :go_on => flight = finish_attempt(flight, limits, proof_only(path), proof_only(retries))
      :retry => {
        retries += 1
        flight = Flight(hole, launch, limits, retries)
      }
      :done(fate) => return fate
    }
  }
}

// Takes steps until the attempt has ended.
fn finish_attempt(
  take flight: Flight,
  limits: Limits,
  path: ProofOnly<Geodesic>,
  retries: ProofOnly<u8>,
) -> Flight {
  proved require identical(path.limits, limits) and path.reaches(flight, retries)
  claim path.reaches(result, retries)
  claim if ending(old flight, limits) is none {
    old flight.progress.steps < result.progress.steps <= limits.max_steps
  }

  claim terminates
  claim never panics

  // Watching for a cycle would slow every path by 2%, so that waits until the path is stalling.
  while not is_stalling(flight) and ending(flight, limits) is none {
    invariant path.reaches(flight, retries)
    decreases limits.max_steps - flight.progress.steps

    proof path_moves(path, flight, retries)
    flight.progress = flight.advance()
  }

  var watch = Watch()
  while ending(flight, limits) is none {
    decreases limits.max_steps - flight.progress.steps

    proof path_moves(path, flight, retries)
    flight.progress = flight.advance()
    flight = watch.skip_cycles(flight, limits, path, retries) else flight
  }

  flight
}

// Any integrator whose claims say that a path `ends_in` a fate agrees with this one, to the last
// bit.
pub proof fn fate_is_plain(path: Geodesic, fate: Fate) {
  require path.ends_in(fate)
  claim identical(fate, follow(path.hole, path.launch, path.limits))

  has_one_fate(path, fate, follow(path.hole, path.launch, path.limits))
}

pub fn follow_all(hole: Hole, launches: [Launch], limits: Limits) -> List<Fate> {
  claim are_fates_of(result, hole, launches, limits)

  launches.map(launch => follow(hole, launch, limits))
}
