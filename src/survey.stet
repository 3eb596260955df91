// Decides which paths to follow: those of the grid, and then more along the boundaries between
// their outcomes. It hands them out in batches, and keeps what the reports need of their fates.
import ./census { Census }
import ./chart { Chart, Look }
import ./fate { Fate }
import ./flight { Limits }
import ./gap { Gap }
import ./grid { Grid }
import ./kerr { Hole }
import ./launch { Batch, Launch }
import ./ledger { Halving, Ledger, halving_keeps_to_the_ledger, middles_of }
import ./stretch { Stretch }
import ./boundary { Bracket }

pub type Integrator = lanes | plain

pub data Method { limits: Limits = Limits {}, integrator: Integrator = :lanes, halvings: u8 = 16 }

// A batch should fill a core's lanes. Larger ones are no faster, and take more memory.
const min_batch_size = 16
const max_batch_size = 128

// There should be enough batches for the cores to share evenly.
fn batch_size(paths: Int) -> Size { (paths / 512).clamp(min_batch_size, max_batch_size) }

// A batch that's out. `turn` is none for one of the grid's.
data Awaited { first_path: Int, size: Size, turn: Int? }

pub type Survey {
  pub readonly hole: Hole,
  pub readonly grid: Grid,
  pub readonly method: Method,
  pub readonly census: Census = Census(),
  pub readonly chart: Chart = Chart(),
  pub readonly stretches: List<Stretch> = [],  // There are none until the whole grid is recorded.
  pub readonly handed_out: Int = 0,            // In paths.
  pub readonly recorded: Int = 0,
  turns: Int = 0,                     // The stretches take turns to be halved.
  awaited: Deque<Awaited> = Deque(),  // Oldest first.
  pub readonly ledger: ProofOnly<Ledger> = proof_only(Ledger {}),
}
  claim @ledger.launches.size == @handed_out and @ledger.outcomes.size == @recorded

  // The first paths are the grid's, once each and in its order.
  claim every path in 0..min(@ledger.launches.size, @grid.size) {
    identical(@ledger.launches[path], @grid.launch(path))
  }

  // Each path that has been handed out is either recorded, or in one batch that's out.
  claim @recorded <= @handed_out and start_of(@awaited, 0, @handed_out) == @recorded
  claim every index, batch in @awaited {
    batch.first_path + batch.size == start_of(@awaited, index + 1, @handed_out)
      and @recorded <= batch.first_path < batch.first_path + batch.size <= @handed_out
  }
  claim every later in 0..@awaited.size {
    every index in 0..later {
      @awaited[index].first_path + @awaited[index].size <= @awaited[later].first_path
    }
  }
  claim every batch in @awaited {
    if batch.turn is none {
      batch.first_path + batch.size <= @grid.size
    } else {
      @recorded >= @grid.size
    }
  }

  claim @chart.outcomes() == @ledger.outcomes.first_items(@grid.size)
  claim @stretches.is_empty() or @recorded >= @grid.size

  // The census has counted each of the grid's recorded paths once.
  claim @census.entries.size == min(@recorded, @grid.size)
  claim every path, entry in @census.entries {
    entry.outcome == @ledger.outcomes[path] and entry.is_repeat == @grid.repeats_at(path)
  }

  // Only recording a batch counts paths as loose.
  claim every method except [record] { @census.drifted_loose == old @census.drifted_loose }

  // Each side of each point of the boundary is a path that was followed, with its own launch and
  // outcome.
  claim every stretch in @stretches {
    stretch.starts_on(@grid) and @ledger.has_all(stretch.pairs())
  }

  // A refining batch has one stretch's middles, and no stretch has two batches out.
  claim @turns >= 0
  claim every batch in @awaited {
    if batch.turn is some(turn) {
      0 <= turn < @turns
        and @turns - turn <= @stretches.size
        and batch.halves(@stretches[turn % @stretches.size], @ledger)
    }
  }
  claim every later in 0..@awaited.size {
    every index in 0..later {
      if @awaited[index].turn is some(one) and @awaited[later].turn is some(other) { one < other }
    }
  }

spec fn Awaited.halves(self, stretch: Stretch, ledger: Ledger) -> Bool {
  @size == middles_of(stretch.pairs()).size and ledger.has_middles(stretch.pairs(), @first_path)
}

spec fn start_of(awaited: Deque<Awaited>, index: Int, handed_out: Int) -> Int {
  awaited.get(index)?.first_path else handed_out
}

pub fn Survey.new(hole: Hole, take grid: Grid, method: Method) -> Survey {
  claim result.census.drifted_loose == 0

  Survey { hole, grid, method }
}

// Paths are numbered in the order that they're handed out, so the grid's come first. Returns none
// if there are no more, or if the next depends on fates that aren't recorded yet.
pub fn Survey.next_batch(edit self) -> Batch? {
  // A batch has the next path numbers, and nothing holds up the grid's.
  claim match result {
    some(batch) => batch.first_path == old @handed_out
      and not batch.launches.is_empty()
      and identical(@ledger.launches, old @ledger.launches + batch.launches)
    none => identical(@ledger.launches, old @ledger.launches) and @handed_out >= @grid.size
  }

  claim @ledger.outcomes == old @ledger.outcomes

  first_path = @handed_out
  if first_path < @grid.size {
    size = min(batch_size(@grid.size), @grid.size - first_path)
    return @hand_out(@grid.launches(first_path, size), none)
  }

  // A stretch only waits for its own last halving, so the cores needn't stop between rounds.
  while @has_turns_left() {
    if @is_waiting() { return none }

    middles = @stretches[@turns % @stretches.size].middles(@grid)
    if not middles.is_empty() { return @hand_out(middles, @turns) }
    @turns += 1
  }

  none
}

// Whether the stretch whose turn is next still has a batch out.
fn Survey.is_waiting(self) -> Bool {
  @awaited.first() is some(oldest) and oldest.turn == @turns - @stretches.size
}

fn Survey.hand_out(edit self, take launches: List<Launch>, turn: Int?) -> Batch {
  proved require not launches.is_empty() and @are_next(launches, turn)
  claim result.first_path == old @handed_out and identical(result.launches, launches)
  claim identical(@ledger, Ledger { ..old @ledger, launches: old @ledger.launches + launches })

  first_path = @handed_out
  @awaited.push_back(Awaited { first_path, size: launches.size, turn })
  @handed_out += launches.size
  if turn is not none { @turns += 1 }
  @ledger = proof_only(Ledger { ..@ledger, launches: @ledger.launches + launches })
  Batch { first_path, launches }
}

spec fn Survey.are_next(self, launches: [Launch], turn: Int?) -> Bool {
  match turn {
    none => @handed_out + launches.size <= @grid.size
      and every offset, launch in launches { identical(launch, @grid.launch(@handed_out + offset)) }
    some(next) => next == @turns
      and not @stretches.is_empty()
      and not @is_waiting()
      and identical(launches, middles_of(@stretches[next % @stretches.size].pairs()))
  }
}

fn Survey.has_turns_left(self) -> Bool { @turns < @stretches.size * @method.halvings }

pub fn Survey.is_complete(self) -> Bool {
  claim if result {
    @awaited.is_empty()
      and @grid.size <= @ledger.outcomes.size
      and @ledger.outcomes.size == @ledger.launches.size
  }

  @recorded == @handed_out and @recorded >= @grid.size and not @has_turns_left()
}

// Takes the fates of the oldest batch that's out.
pub fn Survey.record(edit self, fates: [Fate]) {
  spec outcomes = fates.map(fate => fate.outcome)
  claim @ledger.outcomes == old @ledger.outcomes + outcomes
  claim identical(@ledger.launches, old @ledger.launches)

  // Whatever the batch's stage, each of its unfinished paths that lacks the energy to get away and
  // has an infinite last radius is counted once, and no other is.
  claim @census.drifted_loose
    == old @census.drifted_loose + fates.count(
      fate => fate.outcome is :unfinished
        and fate.constants.energy < fate.constants.rest_mass
        and @hole.mass / fate.last_u == F64.infinity()
    )

  batch = @awaited.pop_front() else panic("only a batch that's out has fates")
  if fates.size != batch.size { panic("a batch has a fate for each launch") }
  prove every index in 0..@awaited.size { @awaited[index] == (old @awaited)[index + 1] }

  if batch.turn is some(turn) {
    @census.add_refining(@hole, fates)
    proof {
      // No other batch that's out belongs to this stretch.
      prove every other in @awaited {
        if other.turn is some(later) { later % @stretches.size != turn % @stretches.size }
      }

      before = @stretches[turn % @stretches.size].pairs()
      halving_keeps_to_the_ledger(@ledger, Halving { before, first_path: @recorded, outcomes })
    }

    @stretches[turn % @stretches.size].halve(@recorded, fates)
  } else {
    add_to_chart(edit @chart, fates)
    @census.add_grid(@hole, @grid, @recorded, fates)
  }

  @recorded += fates.size
  @ledger = proof_only(Ledger { ..@ledger, outcomes: @ledger.outcomes + outcomes })
  if @recorded == @grid.size {
    @stretches = find_stretches(@grid, @chart, @method.halvings, @ledger)
  }
}

// The pairs of the grid's neighbors that have an edge between them that refining didn't follow.
pub fn Survey.neighbors_with_missed_edges(self) -> Set<(Int, Int)> {
  claim every neighbors: (Int, Int) {
    result.has(neighbors) == any stretch in @stretches {
      any pair in stretch.pairs() { pair.neighbors == neighbors and pair.has_missed_edge() }
    }
  }

  var found = Set<(Int, Int)>()
  for stretch in @stretches {
    for Gap { bracket, .. } in stretch.gaps(@grid) {
      if bracket.has_missed_edge { found.add(bracket.grid_paths) }
    }
  }

  found
}

fn add_to_chart(edit chart: Chart, fates: [Fate]) {
  claim chart.outcomes() == (old chart).outcomes() + fates.map(fate => fate.outcome)

  for fate in fates { chart.push(Look.of(fate)) }
}

fn find_stretches(
  grid: Grid,
  chart: Chart,
  halvings: u8,
  ledger: ProofOnly<Ledger>,
) -> List<Stretch> {
  proved require chart.outcomes() == ledger.outcomes
    and ledger.outcomes.size == grid.size
    and grid.size <= ledger.launches.size
  proved require every path in 0..grid.size { identical(ledger.launches[path], grid.launch(path)) }
  claim every stretch in result { stretch.starts_on(grid) and ledger.has_all(stretch.pairs()) }

  var count = 0
  chart.each_bracket(grid, _ => { count += 1 })

  size = batch_size(count)
  var stretches = List<Stretch>(), brackets = List<Bracket>()
  stretches.reserve(count.ceil_div(size))
  chart.each_bracket(grid, bracket => {
    invariant every each in brackets { each.agrees_with(ledger.outcomes) }
    invariant every stretch in stretches {
      stretch.starts_on(grid) and ledger.has_all(stretch.pairs())
    }

    brackets.push(bracket)
    if brackets.size == size {
      stretches.push(Stretch(replace(edit brackets, []), halvings, ledger))
    }
  })

  if not brackets.is_empty() { stretches.push(Stretch(brackets, halvings, ledger)) }
  stretches
}
