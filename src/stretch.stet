// A stretch of the boundary, whose brackets are halved together, as one batch of paths.
//
// It only keeps where the brackets started and the outcome of each halving, and works the rest out
// again when it's needed. That takes a few bytes for each bracket, and far less time than one path
// does.
part stretch_spec

import ./boundary { Bracket, Side }
import ./fate { Fate, Outcome }
import ./gap { Gap }
import ./grid { Grid }
import ./launch { Launch }
import ./ledger { Halving, Ledger, Pair, middles_are_in_order, middles_of }
import ./outcomes { Outcomes }
import ./seams { Seams }

pub type Stretch {
  seams: Seams,
  first_paths: List<Int> = [],  // Of each halving.
  outcomes: Outcomes,           // Of every halving's paths.

  // Only the proofs have this, which spells out what the fields above stand for.
  history: ProofOnly<History>,
}
  claim @history.starts_from(@seams.brackets)
  claim @history.is_packed_as(@first_paths, @outcomes.items)

// `halvings` is how many to make room for.
pub fn Stretch.new(brackets: [Bracket], halvings: u8, ledger: ProofOnly<Ledger>) -> Stretch {
  spec pairs = brackets.map(bracket => ledger.pair(bracket))
  claim identical(result.first_pairs(), pairs) and identical(result.pairs(), pairs)

  var first_paths = List<Int>()
  first_paths.reserve(halvings)
  outcomes = Outcomes.with_room_for(brackets.size * halvings)
  history: ProofOnly<History> = proof_only(History { first_pairs: pairs })
  Stretch { seams: Seams(brackets), first_paths, outcomes, history }
}

// The brackets before any halving.
pub fn Stretch.first_brackets(self) -> List<Bracket> { @seams.unpack() }

// The brackets as they are now, found by going through the halvings so far. Two halves take the
// place of one that has split.
pub fn Stretch.gaps(self, grid: Grid) -> List<Gap> {
  proved require @starts_on(grid)
  claim stand_for(result, @pairs())

  var gaps = @first_brackets().map(bracket => Gap(bracket, grid))
  var passed: Size = 0
  for round in 0..@first_paths.size {
    invariant stand_for(gaps, @history.pairs_after(round))

    // The packed outcomes have no marks between halvings, so this has to stay in step with them.
    invariant passed == outcomes_of(@history.halvings[..round]).size

    passed += @replay_halving(edit gaps, round, passed)
  }

  gaps
}

// `start` is where the halving's outcomes begin. Returns how many it has.
inline fn Stretch.replay_halving(self, edit gaps: List<Gap>, round: Size, start: Size) -> Size {
  spec halving = @history.halvings[round]
  proved require round < @history.halvings.size
    and start == outcomes_of(@history.halvings[..round]).size
    and stand_for(gaps, halving.before)
  claim stand_for(gaps, halving.after()) and result == halving.outcomes.size

  prove @outcomes.items
    == outcomes_of(@history.halvings[..round])
      + halving.outcomes
      + outcomes_of(@history.halvings[round + 1..])
  first_path = @first_paths[round]
  var count: Size = 0, splits: Size = 0
  size = gaps.size
  for index in 0..size {
    invariant count == middles_of(halving.before[..index]).size
    invariant gaps.size == size + splits
    invariant stand_for(gaps, halving.after_first(index) + halving.before[index..])

    proof middles_are_in_order(halving.before, index)
    edit gap = gaps[index + splits]
    middle = gap.next_launch() else continue
    side = Side { path: first_path + count, outcome: @outcomes.at(start + count) }
    count += 1
    if gap.bracket.splits_at(side) {
      (first, second) = gap.split(side, middle)
      gap = first
      splits += 1
      gaps.insert(index + splits, second)
    } else {
      gap.narrow(side, middle)
    }
  }

  count
}

// The launches for the next halving.
pub fn Stretch.middles(self, grid: Grid) -> List<Launch> {
  proved require @starts_on(grid)
  claim identical(result, middles_of(@pairs()))

  gaps = @gaps(grid)
  var middles = List<Launch>()
  middles.reserve(gaps.size)
  for gap in gaps {
    if gap.next_launch() is some(middle) { middles.push(middle) }
  }

  middles
}

// `fates` are those of the middles, whose paths are numbered from `first_path`.
pub fn Stretch.halve(edit self, first_path: Int, fates: [Fate]) {
  spec halving = Halving {
    before: (old self).pairs(),
    first_path,
    outcomes: fates.map(fate => fate.outcome),
  }

  proved require fates.size == middles_of(@pairs()).size
  claim identical(@pairs(), halving.after())

  @first_paths.push(first_path)
  for done, fate in fates {
    invariant @outcomes.items == old @outcomes.items + halving.outcomes[..done]

    @outcomes.push(fate.outcome)
  }

  @history = proof_only(History { ..@history, halvings: @history.halvings + [halving] })
}
