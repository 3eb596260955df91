// The fast integrator. Each SIMD lane follows one path with its own step size, and takes the next
// path as soon as that one ends. A lane does the plain integrator's arithmetic in the same order,
// so the two agree to the last bit, even on a path that rounding could tip either way.
import parallel
import vectors { Vec3 }
import ./fate { Fate, ending, judge }
import ./flight { Course, Flight, Limits, Progress }
import ./kerr { Constants, Drift, Hole, State }
import ./launch { Launch }
import ./plain

// This fills one AVX-512 vector, or two of AVX2. More lanes were no faster.
const lane_count = 8

type Lane = Int where 0 <= it < lane_count
type Row = [F64; lane_count]

const zeros: Row = [0.0; lane_count]

data VectorRows { x: Row = zeros, y: Row = zeros, z: Row = zeros }

inline fn VectorRows.get(self, lane: Lane) -> Vec3<F64> {
  Vec3 { x: @x[lane], y: @y[lane], z: @z[lane] }
}

inline fn VectorRows.set(edit self, lane: Lane, value: Vec3<F64>) {
  @x[lane] = value.x
  @y[lane] = value.y
  @z[lane] = value.z
}

// A Flight for each lane, stored a field to a row, so that a row loads as a vector.
data Bank {
  rest_mass: Row = zeros,
  energy: Row = zeros,
  angular_momentum: Row = zeros,
  carter: Row = zeros,
  escape_u: Row = zeros,
  momentum: Row = zeros,
  per_momentum: Row = zeros,
  per_allowed_error: Row = zeros,

  u: Row = zeros,
  u_rate: Row = zeros,
  bearing: VectorRows = VectorRows {},
  bearing_rate: VectorRows = VectorRows {},
  swept: Row = zeros,
  step_size: Row = zeros,
  steps: [Int; lane_count] = [0; lane_count],
  energy_drift: Row = zeros,
  angular_momentum_drift: Row = zeros,
  carter_drift: Row = zeros,
}

inline fn Bank.flight(self, hole: Hole, lane: Lane) -> Flight {
  course = Course {
    constants: Constants {
      rest_mass: @rest_mass[lane],
      energy: @energy[lane],
      angular_momentum: @angular_momentum[lane],
      carter: @carter[lane],
    },
    escape_u: @escape_u[lane],
    momentum: @momentum[lane],
    per_momentum: @per_momentum[lane],
    per_allowed_error: @per_allowed_error[lane],
  }

  progress = Progress {
    state: State {
      u: @u[lane],
      u_rate: @u_rate[lane],
      bearing: @bearing.get(lane),
      bearing_rate: @bearing_rate.get(lane),
      swept: @swept[lane],
    },
    step_size: @step_size[lane],
    steps: @steps[lane],
    drift: Drift {
      energy: @energy_drift[lane],
      angular_momentum: @angular_momentum_drift[lane],
      carter: @carter_drift[lane],
    },
  }

  Flight { hole, course, progress }
}

inline fn Bank.set_progress(edit self, lane: Lane, progress: Progress) {
  @u[lane] = progress.state.u
  @u_rate[lane] = progress.state.u_rate
  @bearing.set(lane, progress.state.bearing)
  @bearing_rate.set(lane, progress.state.bearing_rate)
  @swept[lane] = progress.state.swept
  @step_size[lane] = progress.step_size
  @steps[lane] = progress.steps
  @energy_drift[lane] = progress.drift.energy
  @angular_momentum_drift[lane] = progress.drift.angular_momentum
  @carter_drift[lane] = progress.drift.carter
}

fn Bank.load(edit self, lane: Lane, flight: Flight) {
  // The lane holds all of the new flight, with nothing left from the last, and no other changes.
  claim identical(@flight(flight.hole, lane), flight)
  claim every other in 0..lane_count {
    other == lane or identical(@flight(flight.hole, other), (old self).flight(flight.hole, other))
  }

  course = flight.course
  @rest_mass[lane] = course.constants.rest_mass
  @energy[lane] = course.constants.energy
  @angular_momentum[lane] = course.constants.angular_momentum
  @carter[lane] = course.constants.carter
  @escape_u[lane] = course.escape_u
  @momentum[lane] = course.momentum
  @per_momentum[lane] = course.per_momentum
  @per_allowed_error[lane] = course.per_allowed_error
  @set_progress(lane, flight.progress)
}

// A set of lanes, with a bit for each.
type LaneSet = u64

inline fn only(lane: Lane) -> LaneSet { u64(1) << lane }

// Steps all the lanes until some of the busy ones have ended, and returns those.
simd fn Bank.fly(edit self, hole: Hole, limits: Limits, busy: LaneSet) -> LaneSet {
  loop {
    for lane in 0..lane_count { @set_progress(lane, @flight(hole, lane).advance()) }

    var ended: LaneSet = 0
    for lane in 0..lane_count {
      ended |= if ending(@flight(hole, lane), limits) is none { 0 } else { only(lane) }
    }

    if (ended & busy) != 0 { return ended & busy }
  }
}

// Which launch a lane is following, and how many attempts at it have failed.
data Job { index: Size, retries: u8 }

// A batch of launches on its way through one bank.
type Batch {
  hole: Hole,
  limits: Limits,
  launches: [Launch],
  fates: List<Fate?> = [],  // One for each launch that has started, which is none until it ends.
  bank: Bank = Bank {},
  jobs: [Job; lane_count] = [Job { index: 0, retries: 0 }; lane_count],
  busy: LaneSet = 0,
}

fn Batch.start(edit self, lane: Lane, job: Job) {
  @bank.load(lane, Flight(@hole, @launches[job.index], @limits.tolerance, job.retries))
  @jobs[lane] = job
  @busy |= only(lane)
}

// Leaves a lane with a flight that needs another step, or else idle because no launch is left. A
// new flight is judged too, since it may be over before its first step.
fn Batch.serve(edit self, lane: Lane) {
  loop {
    if (@busy & only(lane)) == 0 {
      if @fates.size == @launches.size { break }
      @start(lane, Job { index: @fates.size, retries: 0 })
      @fates.push(none)
    }

    job = @jobs[lane]
    match judge(@bank.flight(@hole, lane), @limits, job.retries) {
      :go_on => return
      :retry => @start(lane, Job { ..job, retries: job.retries + 1 })
      :done(fate) => {
        @fates[job.index] = fate
        @busy &= ~only(lane)
      }
    }
  }

  // An idle lane is still stepped. If it moved, it could reach subnormal numbers, which are slow.
  @bank.step_size[lane] = 0.0
}

fn follow_batch(hole: Hole, launches: [Launch], limits: Limits) -> List<Fate> {
  var batch = Batch { hole, limits, launches }
  for lane in 0..lane_count { batch.serve(lane) }

  while batch.busy != 0 {
    ended = batch.bank.fly(hole, limits, batch.busy)
    for lane in 0..lane_count {
      if (ended & only(lane)) != 0 { batch.serve(lane) }
    }
  }

  batch.fates.map(fate => fate else panic("a lane is busy until its path has a fate"))
}

// Lanes stand idle at the end of each batch, so a batch has to be several times their number.
const min_batch_size = 4 * lane_count
const max_batches = 256

// Returns each launch's fate, in order. It uses all of the processor's cores.
pub fn follow_all(hole: Hole, launches: [Launch], limits: Limits) -> List<Fate> {
  tested claim same as plain.follow_all

  batches = launches.chunks(max(min_batch_size, launches.size.ceil_div(max_batches))).list()
  parallel.map(batches, batch => follow_batch(hole, batch, limits)).join([])
}
