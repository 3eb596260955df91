// A stretch of the boundary, whose brackets are halved together, as one batch of paths.
//
// It only keeps where the brackets started and the outcome of each halving, and works the rest out
// again when it's needed. That takes a few bytes for each bracket, and far less time than one path
// does.
import ./boundary { Bracket, Side }
import ./fate { Fate, Outcome }
import ./gap { Gap }
import ./grid { Grid }
import ./launch { Launch }
import ./ledger { Halving, Ledger, Pair, middles_are_in_order, middles_of }
import ./outcomes { Outcomes }
import ./seams { Seams }

pub type Stretch {
  seams: Seams,
  first_paths: List<Int> = [],  // Of each halving.
  outcomes: Outcomes,           // Of every halving's paths.

  // What that stands for: the pairs of paths as they are now, and as each halving found them.
  pub readonly pairs: ProofOnly<List<Pair>>,
  pub readonly first_pairs: ProofOnly<List<Pair>>,
  halvings: ProofOnly<List<Halving>> = proof_only([]),
}
  claim @halvings.size == @first_paths.size
  claim @first_pairs.size == @seams.brackets.size
  claim every index, bracket in @seams.brackets {
    @first_pairs[index].inner.is_at(bracket.inner)
      and @first_pairs[index].outer.is_at(bracket.outer)
      and @first_pairs[index].neighbors == (bracket.inner.path, bracket.outer.path)
      and not @first_pairs[index].is_half
      and @first_pairs[index].first_outcomes == (bracket.inner.outcome, bracket.outer.outcome)
      and @first_pairs[index].met.is_empty()
  }
  claim identical(pairs_before(0, @halvings, @pairs), @first_pairs)
  claim @outcomes.items == outcomes_of(@halvings)
  claim every round, halving in @halvings {
    halving.is_whole()
      and halving.first_path == @first_paths[round]
      and identical(pairs_before(round + 1, @halvings, @pairs), halving.after())
  }

spec fn pairs_before(round: Int, halvings: [Halving], last: [Pair]) -> [Pair] {
  if 0 <= round < halvings.size { halvings[round].before } else { last }
}

spec fn outcomes_of(halvings: [Halving]) -> [Outcome] {
  halvings.flat_map(halving => halving.outcomes)
}

// `halvings` is how many to make room for.
pub fn Stretch.new(brackets: [Bracket], halvings: u8, ledger: ProofOnly<Ledger>) -> Stretch {
  spec pairs = brackets.map(bracket => ledger.pair(bracket))
  claim identical(result.first_pairs, pairs) and identical(result.pairs, pairs)

  var first_paths = List<Int>()
  first_paths.reserve(halvings)
  outcomes = Outcomes.with_room_for(brackets.size * halvings)
  Stretch {
    seams: Seams(brackets),
    first_paths,
    outcomes,
    pairs: proof_only(pairs),
    first_pairs: proof_only(pairs),
  }
}

// The stretch's first paths are this grid's.
pub spec fn Stretch.starts_on(self, grid: Grid) -> Bool {
  every pair in @first_pairs { pair.inner.is_on(grid) and pair.outer.is_on(grid) }
}

// The brackets before any halving.
pub fn Stretch.first_brackets(self) -> List<Bracket> { @seams.unpack() }

spec fn stand_for(gaps: [Gap], pairs: [Pair]) -> Bool {
  gaps.size == pairs.size and every index, gap in gaps { gap.stands_for(pairs[index]) }
}

// The brackets as they are now, found by going through the halvings so far. Two halves take the
// place of one that has split.
pub fn Stretch.gaps(self, grid: Grid) -> List<Gap> {
  proved require @starts_on(grid)
  claim stand_for(result, @pairs)

  var gaps = @first_brackets().map(bracket => Gap(bracket, grid))

  var passed: Size = 0
  for round in 0..@first_paths.size {
    invariant stand_for(gaps, pairs_before(round, @halvings, @pairs))

    // The packed outcomes have no marks between halvings, so this has to stay in step with them.
    invariant passed == outcomes_of(@halvings[..round]).size

    passed += @replay_halving(edit gaps, round, passed)
  }

  gaps
}

// `start` is where the halving's outcomes begin. Returns how many it has.
inline fn Stretch.replay_halving(self, edit gaps: List<Gap>, round: Size, start: Size) -> Size {
  spec halving = @halvings[round]
  proved require round < @halvings.size
    and start == outcomes_of(@halvings[..round]).size
    and stand_for(gaps, halving.before)
  claim stand_for(gaps, halving.after()) and result == halving.outcomes.size

  prove @outcomes.items
    == outcomes_of(@halvings[..round]) + halving.outcomes + outcomes_of(@halvings[round + 1..])
  first_path = @first_paths[round]
  var count: Size = 0, splits: Size = 0
  size = gaps.size
  for index in 0..size {
    invariant count == middles_of(halving.before[..index]).size
    invariant gaps.size == size + splits
    invariant stand_for(gaps, halving.after_first(index) + halving.before[index..])

    proof middles_are_in_order(halving.before, index)
    edit gap = gaps[index + splits]
    middle = gap.next_launch() else continue
    side = Side { path: first_path + count, outcome: @outcomes.at(start + count) }
    count += 1
    if gap.bracket.splits_at(side) {
      (first, second) = gap.split(side, middle)
      gap = first
      splits += 1
      gaps.insert(index + splits, second)
    } else {
      gap.narrow(side, middle)
    }
  }

  count
}

// The launches for the next halving.
pub fn Stretch.middles(self, grid: Grid) -> List<Launch> {
  proved require @starts_on(grid)
  claim identical(result, middles_of(@pairs))

  gaps = @gaps(grid)
  var middles = List<Launch>()
  middles.reserve(gaps.size)
  for gap in gaps {
    if gap.next_launch() is some(middle) { middles.push(middle) }
  }

  middles
}

// `fates` are those of the middles, whose paths are numbered from `first_path`.
pub fn Stretch.halve(edit self, first_path: Int, fates: [Fate]) {
  spec halving = Halving {
    before: old @pairs,
    first_path,
    outcomes: fates.map(fate => fate.outcome),
  }

  proved require fates.size == middles_of(@pairs).size
  claim identical(@pairs, halving.after())

  @first_paths.push(first_path)
  for done, fate in fates {
    invariant @outcomes.items == old @outcomes.items + halving.outcomes[..done]

    @outcomes.push(fate.outcome)
  }

  @halvings = proof_only(@halvings + [halving])
  @pairs = proof_only(halving.after())
}
