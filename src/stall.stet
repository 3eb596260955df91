// Saves a path that has stalled from taking all of its steps.
//
// A particle that has drifted loose closes in on infinity until its u is the least that a float can
// hold. It then stays put, while its step size goes round a short cycle of subnormal numbers, which
// make a step about 50 times as slow. Skipping whole cycles changes nothing but the count of steps.
import arrays
import ./flight { Flight, Limits, Progress }
import ./geodesic { Geodesic, cycles_repeat }
import ./kerr { Drift, State }

// Brent's search for a cycle, in one attempt. Each mark is kept twice as long as the last.
pub type Watch { mark: Flight? = none, last_kept: Int = 0 }

pub fn Watch.new() -> Watch { Watch {} }

pub spec fn Watch.is_of(self, path: Geodesic, retries: u8) -> Bool {
  if @mark is some(mark) { path.reaches(mark, retries) }
}

// Call this before each step of a stalling flight. Once that has come round to where it was, this
// returns it as it will be after as many more cycles as it has the steps for.
pub fn Watch.skip_cycles(
  edit self,
  flight: Flight,
  limits: Limits,
  path: ProofOnly<Geodesic>,
  retries: ProofOnly<u8>,
) -> Flight? {
  proved require identical(path.limits, limits)
    and @is_of(path, retries)
    and path.reaches(flight, retries)

  // Taking every step would have led to the same flight, to the last bit.
  claim if result is some(later) {
    path.reaches(later, retries)
      and identical(later.hole, flight.hole)
      and later.progress.steps > flight.progress.steps
  }

  claim @is_of(path, retries)
  claim never panics

  mark = @mark else {
    @mark = flight
    return none
  }

  steps = flight.progress.steps
  (period, left) = (steps - mark.progress.steps, limits.max_steps - steps)
  if 0 < period <= left and is_back_at(flight.progress, mark.progress) {
    proof cycles_repeat(path, retries, mark, flight, left / period)
    return flight.with_steps(steps + left / period * period)
  }

  if period / 2 >= @last_kept { (@mark, @last_kept) = (flight, period) }
  none
}

fn is_back_at(now: Progress, mark: Progress) -> Bool {
  claim if result { identical(now, Progress { ..mark, steps: now.steps }) }

  bits_of(now) == bits_of(mark)
}

fn bits_of(progress: Progress) -> [u64; 13] {
  State { u, u_rate, bearing, bearing_rate, swept } = progress.state
  Drift { energy, angular_momentum, carter } = progress.drift
  numbers = [
    progress.step_size,
    u,
    u_rate,
    swept,
    bearing.x,
    bearing.y,
    bearing.z,
    bearing_rate.x,
    bearing_rate.y,
    bearing_rate.z,
    energy,
    angular_momentum,
    carter,
  ]

  arrays.map(numbers, number => number.bits())
}
