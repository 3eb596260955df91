// The fast integrator. Each SIMD lane follows one path with its own step size, and takes the next
// path as soon as that one ends, even if it's from a later batch.
part lanes_spec

import masks
import ./bank { Bank, Slot }
import ./fate { Fate, ending, judge }
import ./flight { Flight, Limits }
import ./geodesic { Geodesic, are_fates_of, path_moves, path_starts }
import ./kerr { Hole }
import ./launch { Batch, Launch }
import ./plain
import ./row { Lane, LaneSet, all_lanes, lane_count, only }
import ./stall { Watch, is_stalling }

// How many steps each lane may take before the caller gets to collect fates and look for more work.
const steps_per_call = 512

// Which launch a lane is following, and how many attempts at it have failed. Batches are numbered
// from the first that was ever added.
data Job { batch: Int = 0, index: Int = 0, retries: u8 = 0 }

data Team { bank: Bank, jobs: [Job; lane_count] = [Job {}; lane_count], busy: LaneSet = 0 }

type Entry {
  batch: Batch,
  fates: List<Fate?> = [],  // One for each launch that has started, which is none until it ends.
  ended: Int = 0,
  watches: Map<(Int, u8), Watch> = Map(),  // For the attempts that stall, by index and retries.
}

// One core's lanes, and the batches that are on their way through them.
type Lanes {
  hole: Hole,
  limits: Limits,
  settled: Team,
  unsettled: Team,
  next_up: Bank,  // First attempts are worked out here, a row at a time, and wait for their lanes.
  entries: Deque<Entry> = Deque(),
  collected: Int = 0,  // How many batches have left.
  started: Int = 0,    // How many batches have had all of their launches started.
  added: ProofOnly<List<Batch>> = proof_only([]),
}
  // The entries are the batches that have been added and haven't left, in order.
  claim @started >= 0 and @collected >= 0 and @collected + @entries.size == @added.size
  claim every index, entry in @entries { identical(entry.batch, @added[@collected + index]) }
  // Launches start in order, so `next_up` is always for the batch that is starting.
  claim every index, entry in @entries {
    if @collected + index >= @started { entry.fates.size < entry.batch.launches.size }
  }
  claim every index, entry in @entries {
    if @collected + index > @started { entry.fates.is_empty() }
  }
  claim @started <= @added.size
  claim if @entries.get(@started - @collected) is some(entry) {
    entry.is_lined_up(@next_up, @hole, @limits)
  }
  // Each fate so far is right, and each busy lane is on its way to another.
  claim every entry in @entries { entry.has_true_fates(@hole, @limits) }
  claim every entry in @entries { entry.has_true_watches(@hole, @limits) }
  claim Work { hole: @hole, limits: @limits, added: @added }.is_settled(@settled)
  claim Work { hole: @hole, limits: @limits, added: @added }.is_unsettled(@unsettled)

fn Lanes.new(hole: Hole, limits: Limits) -> Lanes {
  team = Team { bank: Bank(hole, limits) }
  Lanes { hole, limits, settled: team, unsettled: team, next_up: team.bank }
}

fn Lanes.add(edit self, take batch: Batch) {
  require not batch.launches.is_empty()
  claim identical(@added, old @added + [batch])

  proof adding_keeps_teams(@work(), batch, @settled, @unsettled)
  @added = proof_only(@added + [batch])
  var entry = Entry { batch }
  entry.fates.reserve(entry.batch.launches.size)
  @entries.push_back(entry)
}

// Whether any launch is still waiting for a lane.
fn Lanes.has_waiting(self) -> Bool { @started < @collected + @entries.size }

// Whether a lane is idle, with no launch to give it.
fn Lanes.has_room(self) -> Bool { @has_room_in(@settled, @unsettled) }

inline fn Lanes.has_room_in(self, one: Team, other: Team) -> Bool {
  (one.busy & other.busy) != all_lanes and not @has_waiting()
}

// Removes the oldest batch if all of its paths have ended, and returns it with their fates.
fn Lanes.collect(edit self) -> (Batch, List<Fate>)? {
  claim @collected == old @collected + Int(result is not none)
  claim if result is some((batch, fates)) {
    identical(batch, @added[old @collected]) and are_fates_of(fates, @hole, batch.launches, @limits)
  }

  oldest = try @entries.first()
  if oldest.ended < oldest.batch.launches.size { return none }

  Entry { batch, fates, .. } = @entries.remove(0)
  @collected += 1
  ended = List.filled_by(
    batch.launches.size,
    index => fates[index] else panic("a path that has ended has a fate"),
  )
  (batch, ended)
}

// Steps the lanes for a while. It returns early when they run out of launches, so that the caller
// can add more.
simd fn Lanes.fly(edit self) {
  // Only a `simd fn`'s own variables are aligned to cache lines, which makes a step 4% faster.
  var one = copy @settled, other = copy @unsettled
  had_room = @has_room()
  for _ in 0..steps_per_call {
    // Each turn swaps these roles, so two turns restore them.
    invariant @work().is_settled(one) and @work().is_unsettled(other)

    @take_turn(edit one, edit other)
    @take_turn(edit other, edit one)
    if (one.busy | other.busy) == 0 or had_room != @has_room_in(one, other) { break }
  }

  (@settled, @unsettled) = (one, other)
}

inline fn Lanes.take_turn(edit self, edit trying: Team, edit settling: Team) {
  proved require @work().is_settled(trying) and @work().is_unsettled(settling)
  claim @work().is_unsettled(trying) and @work().is_settled(settling)

  picked = if trying.busy == 0 {
    settling.bank.settle()
  } else {
    trying.bank.step(edit settling.bank)
  }

  proof {
    trying_unsettles(@work(), old trying, trying)
    settling_moves_on(@work(), old settling, settling, picked)
  }

  var due = (picked & settling.busy) | if @has_waiting() { all_lanes & ~settling.busy } else { 0 }
  while due != 0 {
    invariant @work().is_settled_but_for(settling, due)

    @serve(edit settling, masks.first_set_bit(due))
    due = masks.clear_first_set_bit(due)
  }
}

// Leaves a lane with a flight that needs another step, or else idle because no launch is waiting. A
// new flight is judged too, since it may be over before its first step.
fn Lanes.serve(edit self, edit team: Team, lane: Lane) {
  proved require @work().is_on_course(team.seat(lane))
  claim @work().is_ready(team.seat(lane)) and team.differs_only_in(lane, old team)

  loop {
    invariant identical(@work(), (old self).work()) and @work().is_on_course(team.seat(lane))

    if (team.busy & only(lane)) == 0 {
      if not @has_waiting() { break }
      @start_next(edit team, lane)
    }

    job = team.jobs[lane]
    flight = team.bank.flight(@hole, lane)
    proof seat_moves(@work(), team.seat(lane), flight)
    match judge(flight, @limits, job.retries) {
      :go_on => {
        if not is_stalling(flight) { return }
        later = @skip_cycles(job, flight) else return
        team.bank.load(lane, later)
      }
      :retry => @retry(edit team, lane)
      :done(fate) => {
        @record(job, fate)
        team.busy &= ~only(lane)
      }
    }
  }

  team.bank.park(lane)
}

// A stalling flight stays in its lane, where it shares its slow steps with any others.
fn Lanes.skip_cycles(edit self, job: Job, flight: Flight) -> Flight? {
  proved require @work().reaches(job, flight)
  claim if result is some(later) { @work().reaches(job, later) and identical(later.hole, @hole) }
  claim identical(@work(), (old self).work())

  edit entry = @entries[job.batch - @collected]
  spec path = Geodesic { hole: @hole, launch: entry.batch.launches[job.index], limits: @limits }
  edit watch = entry.watches.get_or_insert((job.index, job.retries), Watch())
  watch.skip_cycles(flight, @limits, proof_only(path), proof_only(job.retries))
}

fn Lanes.record(edit self, job: Job, fate: Fate) {
  proved require @work().path(job) is some(path) and path.ends_in(fate)

  edit entry = @entries[job.batch - @collected]
  entry.fates[job.index] = fate
  entry.ended += 1
}

fn Lanes.start_next(edit self, edit team: Team, lane: Lane) {
  claim team.seat(lane).is_busy and @work().is_on_course(team.seat(lane))
  claim team.differs_only_in(lane, old team)

  edit entry = @entries[@started - @collected]
  index = entry.fates.size
  if index % lane_count == 0 {
    @next_up.load_launches(@hole, @limits, entry.batch.launches[index..])
  }

  spec path = Geodesic { hole: @hole, launch: entry.batch.launches[index], limits: @limits }
  proof path_starts(path)
  team.bank.load(lane, @next_up.flight(@hole, index % lane_count))
  team.jobs[lane] = Job { batch: @started, index }
  team.busy |= only(lane)
  entry.fates.push(none)
  if entry.fates.size == entry.batch.launches.size { @started += 1 }
}

fn Lanes.retry(self, edit team: Team, lane: Lane) {
  proved require @work().may_retry(team.jobs[lane])
  claim @work().is_on_course(team.seat(lane)) and team.differs_only_in(lane, old team)

  edit job = team.jobs[lane]
  job.retries += 1
  launch = @entries[job.batch - @collected].batch.launches[job.index]
  team.bank.load(lane, Flight(@hole, launch, @limits, job.retries))
}

// Follows the batches that `next` gives, and passes each to `finish` with its fates, in order.
// `next` is told whether all the lanes are idle, and if it then gives none, this returns.
pub fn follow<E>(
  hole: Hole,
  limits: Limits,
  next: fn(Bool) -> Batch?,
  finish: fn(Batch, take List<Fate>) fails E,
) {
  // Each fate is the one that the plain integrator gives that launch, whatever ran beside it.
  claim before deliver(batch, fates, _) { are_fates_of(fates, hole, batch.launches, limits) }

  // Each batch is delivered once, in the order that it was given.
  claim before deliver(batch, _, _) {
    batches_given().get(deliver.calls.size) is some(given) and identical(batch, given)
  }

  claim if succeeds { deliver.calls.size == batches_given().size }

  var lanes = Lanes(hole, limits)
  loop {
    invariant identical(lanes.work(), Work { hole, limits, added: batches_given() })
    invariant lanes.collected == deliver.calls.size

    if lanes.has_room() {
      match ask(next, lanes.entries.is_empty()) {
        some(batch) => lanes.add(batch)
        none => if lanes.entries.is_empty() { return }
      }
    }

    lanes.fly()
    while lanes.collect() is some((batch, fates)) {
      invariant lanes.collected == deliver.calls.size

      deliver(batch, fates, finish)
    }
  }
}

// A claim can't name a closure's calls, so `follow` has to make them through these two.
inline fn ask(next: fn(Bool) -> Batch?, is_idle: Bool) -> Batch? { next(is_idle) }

inline fn deliver<E>(
  batch: Batch,
  take fates: List<Fate>,
  finish: fn(Batch, take List<Fate>) fails E,
) {
  finish(batch, fates)
}

spec fn batches_given() -> [Batch] {
  ask.calls.flat_map(call => if call.result is some(some(batch)) { [batch] } else { [] })
}

pub type BatchSize = Size where it >= 1

// Returns each launch's fate, in order. Its claim tests what `follow`'s leave out, which is that
// the lanes never stall or panic.
pub fn follow_all(
  hole: Hole,
  launches: [Launch],
  limits: Limits,
  batch_size: BatchSize,
) -> List<Fate> {
  tested claim same as plain.follow_all

  var fates = List<Fate>(), first_path = 0
  follow(
    hole,
    limits,
    _ => {
      if first_path == launches.size { return none }
      batch = Batch { first_path, launches: launches[first_path..].first_items(batch_size) }
      first_path += batch.launches.size
      batch
    },
    (_, take ended) => fates.append(ended),
  )

  fates
}
