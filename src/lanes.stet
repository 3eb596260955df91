// The fast integrator. Each SIMD lane follows one path with its own step size, and takes the next
// path as soon as that one ends, even if it's from a later batch.
import masks
import parallel
import ./bank { Bank }
import ./fate { Fate, judge }
import ./flight { Flight, Limits }
import ./kerr { Hole }
import ./launch { Launch }
import ./plain
import ./row { Lane, LaneSet, all_lanes, lane_count, only }

// How many steps each lane may take before the caller gets to collect fates and look for more work.
const steps_per_call = 512

// Which launch a lane is following, and how many attempts at it have failed. Batches are numbered
// from the first that was ever added.
data Job { batch: Int = 0, index: Int = 0, retries: u8 = 0 }

data Team { bank: Bank, jobs: [Job; lane_count] = [Job {}; lane_count], busy: LaneSet = 0 }

type Batch {
  launches: List<Launch>,
  fates: List<Fate?> = [],  // One for each launch that has started, which is none until it ends.
  ended: Int = 0,
}

// One core's lanes, and the batches that are on their way through them.
pub type Lanes {
  hole: Hole,
  limits: Limits,
  settled: Team,
  unsettled: Team,
  batches: Deque<Batch> = Deque(),
  collected: Int = 0,  // How many batches have left.
  started: Int = 0,    // How many batches have had all of their launches started.
}

pub fn Lanes.new(hole: Hole, limits: Limits) -> Lanes {
  team = Team { bank: Bank(hole, limits) }
  Lanes { hole, limits, settled: team, unsettled: team }
}

pub fn Lanes.add(edit self, take launches: List<Launch>) {
  require not launches.is_empty()

  var batch = Batch { launches }
  batch.fates.reserve(batch.launches.size)
  @batches.push_back(batch)
}

// Whether any launch is still waiting for a lane.
pub fn Lanes.has_waiting(self) -> Bool { @started < @collected + @batches.size }

// Removes the oldest batch if all of its paths have ended, and returns its launches and their
// fates.
pub fn Lanes.collect(edit self) -> (List<Launch>, List<Fate>)? {
  if not (@batches.first() is some(oldest) and oldest.ended == oldest.launches.size) { return none }

  Batch { launches, fates, .. } = try @batches.pop_front()
  @collected += 1
  (launches, fates.map(fate => fate else panic("a path that has ended has a fate")))
}

// Steps the lanes for a while. It returns early once the last waiting launch has started, so that
// the caller can add more before a lane stands idle.
pub simd fn Lanes.fly(edit self) {
  // Only a `simd fn`'s own variables are aligned to cache lines, which makes a step 4% faster.
  var one = copy @settled, other = copy @unsettled
  had_waiting = @has_waiting()
  for _ in 0..steps_per_call {
    @take_turn(edit one, edit other)
    @take_turn(edit other, edit one)
    if (one.busy | other.busy) == 0 or had_waiting != @has_waiting() { break }
  }

  (@settled, @unsettled) = (one, other)
}

inline fn Lanes.take_turn(edit self, edit trying: Team, edit settling: Team) {
  ended = if trying.busy == 0 {
    settling.bank.settle()
  } else {
    trying.bank.step(edit settling.bank)
  }

  var due = (ended & settling.busy) | if @has_waiting() { all_lanes & ~settling.busy } else { 0 }
  while due != 0 {
    @serve(edit settling, masks.first_set_bit(due))
    due = masks.clear_first_set_bit(due)
  }
}

// Leaves a lane with a flight that needs another step, or else idle because no launch is waiting. A
// new flight is judged too, since it may be over before its first step.
fn Lanes.serve(edit self, edit team: Team, lane: Lane) {
  loop {
    if (team.busy & only(lane)) == 0 {
      if not @has_waiting() { break }
      @start(edit team, lane, @next_job())
    }

    job = team.jobs[lane]
    match judge(team.bank.flight(@hole, lane), @limits, job.retries) {
      :go_on => return
      :retry => @start(edit team, lane, Job { ..job, retries: job.retries + 1 })
      :done(fate) => {
        edit batch = @batches[job.batch - @collected]
        batch.fates[job.index] = fate
        batch.ended += 1
        team.busy &= ~only(lane)
      }
    }
  }

  team.bank.park(lane)
}

fn Lanes.next_job(edit self) -> Job {
  edit batch = @batches[@started - @collected]
  job = Job { batch: @started, index: batch.fates.size }
  batch.fates.push(none)
  if batch.fates.size == batch.launches.size { @started += 1 }
  job
}

fn Lanes.start(self, edit team: Team, lane: Lane, job: Job) {
  launch = @batches[job.batch - @collected].launches[job.index]
  team.bank.load(lane, Flight(@hole, launch, @limits.tolerance, job.retries))
  team.jobs[lane] = job
  team.busy |= only(lane)
}

fn follow_batch(hole: Hole, launches: [Launch], limits: Limits) -> List<Fate> {
  var lanes = Lanes(hole, limits)
  lanes.add(launches)
  loop {
    lanes.fly()
    if lanes.collect() is some((_, fates)) { return fates }
  }
}

// Lanes stand idle at the end of each batch, so a batch has to be several times their number.
const min_batch_size = 8 * lane_count
const max_batches = 64

// Returns each launch's fate, in order. It uses all of the processor's cores.
pub fn follow_all(hole: Hole, launches: [Launch], limits: Limits) -> List<Fate> {
  tested claim same as plain.follow_all

  batches = launches.chunks(max(min_batch_size, launches.size.ceil_div(max_batches))).list()
  parallel.map(batches, batch => follow_batch(hole, batch, limits)).join([])
}
