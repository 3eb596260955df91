// The fast integrator. Each SIMD lane follows one path with its own step size, and takes the next
// path as soon as that one ends, even if it's from a later batch.
import masks
import ./bank { Bank }
import ./fate { Fate, judge }
import ./flight { Flight, Limits }
import ./kerr { Hole }
import ./launch { Batch, Launch }
import ./plain
import ./row { Lane, LaneSet, all_lanes, lane_count, only }

// How many steps each lane may take before the caller gets to collect fates and look for more work.
const steps_per_call = 512

// Which launch a lane is following, and how many attempts at it have failed. Batches are numbered
// from the first that was ever added.
data Job { batch: Int = 0, index: Int = 0, retries: u8 = 0 }

data Team { bank: Bank, jobs: [Job; lane_count] = [Job {}; lane_count], busy: LaneSet = 0 }

type Entry {
  batch: Batch,
  fates: List<Fate?> = [],  // One for each launch that has started, which is none until it ends.
  ended: Int = 0,
}

// One core's lanes, and the batches that are on their way through them.
type Lanes {
  hole: Hole,
  limits: Limits,
  settled: Team,
  unsettled: Team,
  next_up: Bank,  // First attempts are worked out here, a row at a time, and wait for their lanes.
  entries: Deque<Entry> = Deque(),
  collected: Int = 0,  // How many batches have left.
  started: Int = 0,    // How many batches have had all of their launches started.
}

fn Lanes.new(hole: Hole, limits: Limits) -> Lanes {
  team = Team { bank: Bank(hole, limits) }
  Lanes { hole, limits, settled: team, unsettled: team, next_up: team.bank }
}

fn Lanes.add(edit self, take batch: Batch) {
  require not batch.launches.is_empty()

  var entry = Entry { batch }
  entry.fates.reserve(entry.batch.launches.size)
  @entries.push_back(entry)
}

// Whether any launch is still waiting for a lane.
fn Lanes.has_waiting(self) -> Bool { @started < @collected + @entries.size }

// Whether a lane is idle, with no launch to give it.
fn Lanes.has_room(self) -> Bool { @has_room_in(@settled, @unsettled) }

inline fn Lanes.has_room_in(self, one: Team, other: Team) -> Bool {
  (one.busy & other.busy) != all_lanes and not @has_waiting()
}

// Removes the oldest batch if all of its paths have ended, and returns it with their fates.
fn Lanes.collect(edit self) -> (Batch, List<Fate>)? {
  oldest = try @entries.first()
  if oldest.ended < oldest.batch.launches.size { return none }

  Entry { batch, fates, .. } = @entries.remove(0)
  @collected += 1
  (batch, fates.map(fate => fate else panic("a path that has ended has a fate")))
}

// Steps the lanes for a while. It returns early when they run out of launches, so that the caller
// can add more.
simd fn Lanes.fly(edit self) {
  // Only a `simd fn`'s own variables are aligned to cache lines, which makes a step 4% faster.
  var one = copy @settled, other = copy @unsettled
  had_room = @has_room()
  for _ in 0..steps_per_call {
    @take_turn(edit one, edit other)
    @take_turn(edit other, edit one)
    if (one.busy | other.busy) == 0 or had_room != @has_room_in(one, other) { break }
  }

  (@settled, @unsettled) = (one, other)
}

inline fn Lanes.take_turn(edit self, edit trying: Team, edit settling: Team) {
  ended = if trying.busy == 0 {
    settling.bank.settle()
  } else {
    trying.bank.step(edit settling.bank)
  }

  var due = (ended & settling.busy) | if @has_waiting() { all_lanes & ~settling.busy } else { 0 }
  while due != 0 {
    @serve(edit settling, masks.first_set_bit(due))
    due = masks.clear_first_set_bit(due)
  }
}

// Leaves a lane with a flight that needs another step, or else idle because no launch is waiting. A
// new flight is judged too, since it may be over before its first step.
fn Lanes.serve(edit self, edit team: Team, lane: Lane) {
  loop {
    if (team.busy & only(lane)) == 0 {
      if not @has_waiting() { break }
      @start_next(edit team, lane)
    }

    job = team.jobs[lane]
    match judge(team.bank.flight(@hole, lane), @limits, job.retries) {
      :go_on => return
      :retry => @retry(edit team, lane)
      :done(fate) => {
        edit entry = @entries[job.batch - @collected]
        entry.fates[job.index] = fate
        entry.ended += 1
        team.busy &= ~only(lane)
      }
    }
  }

  team.bank.park(lane)
}

fn Lanes.start_next(edit self, edit team: Team, lane: Lane) {
  edit entry = @entries[@started - @collected]
  index = entry.fates.size
  if index % lane_count == 0 {
    @next_up.load_launches(@hole, @limits.tolerance, entry.batch.launches[index..])
  }

  team.bank.load(lane, @next_up.flight(@hole, index % lane_count))
  team.jobs[lane] = Job { batch: @started, index }
  team.busy |= only(lane)
  entry.fates.push(none)
  if entry.fates.size == entry.batch.launches.size { @started += 1 }
}

fn Lanes.retry(self, edit team: Team, lane: Lane) {
  edit job = team.jobs[lane]
  job.retries += 1
  launch = @entries[job.batch - @collected].batch.launches[job.index]
  team.bank.load(lane, Flight(@hole, launch, @limits.tolerance, job.retries))
}

// Follows the batches that `next` gives, and passes each to `finish` with its fates, in order.
// `next` is told whether all the lanes are idle, and if it then gives none, this returns.
pub fn follow<E>(
  hole: Hole,
  limits: Limits,
  next: fn(Bool) -> Batch?,
  finish: fn(Batch, take List<Fate>) fails E,
) {
  var lanes = Lanes(hole, limits)
  loop {
    if lanes.has_room() {
      match next(lanes.entries.is_empty()) {
        some(batch) => lanes.add(batch)
        none => if lanes.entries.is_empty() { return }
      }
    }

    lanes.fly()
    while lanes.collect() is some((batch, fates)) { finish(batch, fates) }
  }
}

pub type BatchSize = Size where it >= 1

// Returns each launch's fate, in order. It states what `follow` does, however the work is cut up.
pub fn follow_all(
  hole: Hole,
  launches: [Launch],
  limits: Limits,
  batch_size: BatchSize,
) -> List<Fate> {
  tested claim same as plain.follow_all

  var fates = List<Fate>(), first_path = 0
  follow(
    hole,
    limits,
    _ => {
      if first_path == launches.size { return none }
      batch = Batch { first_path, launches: launches[first_path..].first_items(batch_size) }
      first_path += batch.launches.size
      batch
    },
    (_, take ended) => fates.append(ended),
  )

  fates
}
