// Saves a path that has stalled from taking all of its steps.
//
// A particle that has drifted loose closes in on infinity until its u is the least that a float can
// hold. It then stays put, while its step size goes round a short cycle of subnormal numbers, which
// make a step about 50 times as slow. Skipping whole cycles changes nothing but the count of steps.
import vectors { Vec3 }
import ./flight { Flight, Limits, Progress }
import ./geodesic { Geodesic, cycles_repeat }

// A path that's this far out is within a step or two of the least u that a float can hold.
pub const stalling_u = 1e-321

// This doesn't end a path. It only means that the path is worth watching for a cycle.
pub inline fn is_stalling(flight: Flight) -> Bool { flight.progress.state.u <= stalling_u }

// Brent's search for a cycle, in one attempt. Each mark is kept twice as long as the last.
pub type Watch { mark: Flight? = none, last_kept: Int = 0 }

pub fn Watch.new() -> Watch { Watch {} }

pub spec fn Watch.is_of(self, path: Geodesic, retries: u8) -> Bool {
  if @mark is some(mark) { path.reaches(mark, retries) }
}

// Call this before each step of a stalling flight. Once that has come round to where it was, this
// returns it as it will be after as many more cycles as it has the steps for.
pub fn Watch.skip_cycles(
  edit self,
  flight: Flight,
  limits: Limits,
  path: ProofOnly<Geodesic>,
  retries: ProofOnly<u8>,
) -> Flight? {
  proved require identical(path.limits, limits)
    and @is_of(path, retries)
    and path.reaches(flight, retries)

  // Taking every step would have led to the same flight, to the last bit.
  claim if result is some(later) {
    path.reaches(later, retries)
      and identical(later.hole, flight.hole)
      and later.progress.steps > flight.progress.steps
  }

  claim @is_of(path, retries)
  claim never panics

  mark = @mark else {
    @mark = flight
    return none
  }

  steps = flight.progress.steps
  (period, left) = (steps - mark.progress.steps, limits.max_steps - steps)
  if 0 < period <= left and is_back_at(flight.progress, mark.progress) {
    proof cycles_repeat(path, retries, mark, flight, left / period)
    return flight.with_steps(steps + left / period * period)
  }

  if period / 2 >= @last_kept { (@mark, @last_kept) = (flight, period) }
  none
}

fn is_back_at(now: Progress, mark: Progress) -> Bool {
  claim if result { identical(now, Progress { ..mark, steps: now.steps }) }

  (state, drift) = (now.state, now.drift)
  is_same(now.step_size, mark.step_size)
    and is_same(state.u, mark.state.u)
    and is_same(state.u_rate, mark.state.u_rate)
    and are_same(state.bearing, mark.state.bearing)
    and are_same(state.bearing_rate, mark.state.bearing_rate)
    and is_same(state.swept, mark.state.swept)
    and is_same(drift.energy, mark.drift.energy)
    and is_same(drift.angular_momentum, mark.drift.angular_momentum)
    and is_same(drift.carter, mark.drift.carter)
}

// Unlike `==`, this tells 0 from -0.
fn is_same(one: F64, other: F64) -> Bool { one.bits() == other.bits() }

fn are_same(one: Vec3<F64>, other: Vec3<F64>) -> Bool {
  is_same(one.x, other.x) and is_same(one.y, other.y) and is_same(one.z, other.z)
}
