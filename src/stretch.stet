// A stretch of the boundary, whose brackets are halved together, as one batch of paths.
//
// It only keeps where the brackets started and the outcome of each halving, and works the rest out
// again when it's needed. That takes a few bytes for each bracket, and far less time than one path
// does.
import ./boundary { Bracket, Side }
import ./fate { Fate, Outcome }
import ./grid { Grid }
import ./launch { Launch }
import ./ledger { Halving, Ledger, Pair, Sample, middles_are_in_order, middles_of }
import ./outcomes { Outcomes }
import ./seams { Seams }

// A bracket, and the launches of its two paths.
pub data Gap { bracket: Bracket, inner: Launch, outer: Launch }

// The best estimate of where the boundary is.
pub fn Gap.middle(self) -> Launch { @inner.halfway_to(@outer) }

pub spec fn Gap.stands_for(self, pair: Pair) -> Bool {
  identical(pair.inner, Sample.of(@bracket.inner, @inner))
    and identical(pair.outer, Sample.of(@bracket.outer, @outer))
    and @bracket.grid_paths == pair.neighbors
    and @bracket.is_half == pair.is_half
    and @bracket.has_missed_edge == pair.has_missed_edge()
    and if @bracket.has_missed_edge {
      pair.is_half
    } else {
      pair.first_outcomes == (pair.inner.outcome, pair.outer.outcome)
    }
}

pub proof fn each_edge_is_followed_or_told(gap: Gap, pair: Pair, middle: Sample) {
  require gap.stands_for(pair)

  // If the middle differs from either side, some pair goes on between those two, or is warned of.
  spec after = pair.refined(middle)
  claim every side in [pair.inner, pair.outer] {
    side.outcome == middle.outcome
      or any next in after { next.joins(side, middle) or next.has_missed_edge() }
  }

  // No later halving loses that warning, or gives it to other neighbors.
  claim not after.is_empty()
  claim every next in after {
    next.neighbors == pair.neighbors and (next.has_missed_edge() or not pair.has_missed_edge())
  }
}

// A gap, with its launches in an array so that replacing one takes no branch.
data Ends { bracket: Bracket, launches: [Launch; 2] }

inline fn Ends.gap(self) -> Gap {
  Gap { bracket: @bracket, inner: @launches[0], outer: @launches[1] }
}

// Returns none if no float lies between the two.
inline fn Ends.middle(self) -> Launch? {
  claim every pair: Pair {
    if @gap().stands_for(pair) { identical(result, pair.middle()) }
  }

  middle = @launches[0].halfway_to(@launches[1])
  if middle == @launches[0] or middle == @launches[1] { none } else { middle }
}

inline fn Ends.narrow(edit self, side: Side, launch: Launch) {
  proved require not @bracket.splits_at(side)
  claim every pair: Pair {
    if (old self).gap().stands_for(pair) {
      @gap().stands_for(pair.narrowed(Sample.of(side, launch)))
    }
  }

  is_outer = @bracket.narrow(side)
  @launches[Int(is_outer)] = launch
}

// The halves on either side of a path that has a third outcome.
fn Ends.split(self, side: Side, launch: Launch) -> (Ends, Ends) {
  Gap { bracket, inner, outer } = @gap()
  (@half(bracket.inner, inner, side, launch), @half(bracket.outer, outer, side, launch))
}

fn Ends.half(self, kept: Side, kept_launch: Launch, side: Side, launch: Launch) -> Ends {
  bracket = @bracket.half(kept, side)
  launches = if bracket.inner == kept { [kept_launch, launch] } else { [launch, kept_launch] }
  Ends { bracket, launches }
}

pub type Stretch {
  seams: Seams,
  first_paths: List<Int> = [],  // Of each halving.
  outcomes: Outcomes,           // Of every halving's paths.

  // What that stands for: the pairs of paths as they are now, and as each halving found them.
  pub readonly pairs: ProofOnly<List<Pair>>,
  pub readonly first_pairs: ProofOnly<List<Pair>>,
  halvings: ProofOnly<List<Halving>> = proof_only([]),
}
  claim @halvings.size == @first_paths.size
  claim @first_pairs.size == @seams.brackets.size
  claim every index, bracket in @seams.brackets {
    @first_pairs[index].inner.is_at(bracket.inner)
      and @first_pairs[index].outer.is_at(bracket.outer)
      and @first_pairs[index].neighbors == (bracket.inner.path, bracket.outer.path)
      and not @first_pairs[index].is_half
      and @first_pairs[index].first_outcomes == (bracket.inner.outcome, bracket.outer.outcome)
      and @first_pairs[index].met.is_empty()
  }
  claim identical(pairs_before(0, @halvings, @pairs), @first_pairs)
  claim @outcomes.items == outcomes_of(@halvings)
  claim every round, halving in @halvings {
    halving.is_whole()
      and halving.first_path == @first_paths[round]
      and identical(pairs_before(round + 1, @halvings, @pairs), halving.after())
  }

spec fn pairs_before(round: Int, halvings: [Halving], last: [Pair]) -> [Pair] {
  if 0 <= round < halvings.size { halvings[round].before } else { last }
}

spec fn outcomes_of(halvings: [Halving]) -> [Outcome] {
  halvings.flat_map(halving => halving.outcomes)
}

// `halvings` is how many to make room for.
pub fn Stretch.new(brackets: [Bracket], halvings: u8, ledger: ProofOnly<Ledger>) -> Stretch {
  spec pairs = brackets.map(bracket => ledger.pair(bracket))
  claim identical(result.first_pairs, pairs) and identical(result.pairs, pairs)

  var first_paths = List<Int>()
  first_paths.reserve(halvings)
  outcomes = Outcomes.with_room_for(brackets.size * halvings)
  Stretch {
    seams: Seams(brackets),
    first_paths,
    outcomes,
    pairs: proof_only(pairs),
    first_pairs: proof_only(pairs),
  }
}

// The stretch's first paths are this grid's.
pub spec fn Stretch.starts_on(self, grid: Grid) -> Bool {
  every pair in @first_pairs { pair.inner.is_on(grid) and pair.outer.is_on(grid) }
}

// The brackets before any halving.
pub fn Stretch.first_brackets(self) -> List<Bracket> { @seams.unpack() }

spec fn stand_for(all_ends: [Ends], pairs: [Pair]) -> Bool {
  all_ends.size == pairs.size
    and every index, ends in all_ends { ends.gap().stands_for(pairs[index]) }
}

// Goes through the halvings so far.
fn Stretch.replay(self, grid: Grid) -> List<Ends> {
  proved require @starts_on(grid)
  claim stand_for(result, @pairs)

  var all_ends = @first_brackets().map(bracket => Ends {
    bracket,
    launches: [grid.launch(bracket.inner.path), grid.launch(bracket.outer.path)],
  })

  var passed: Size = 0
  for round in 0..@first_paths.size {
    invariant stand_for(all_ends, pairs_before(round, @halvings, @pairs))

    // The packed outcomes have no marks between halvings, so this has to stay in step with them.
    invariant passed == outcomes_of(@halvings[..round]).size

    passed += @replay_halving(edit all_ends, round, passed)
  }

  all_ends
}

// `start` is where the halving's outcomes begin. Returns how many it has.
inline fn Stretch.replay_halving(
  self,
  edit all_ends: List<Ends>,
  round: Size,
  start: Size,
) -> Size {
  spec halving = @halvings[round]
  proved require round < @halvings.size
    and start == outcomes_of(@halvings[..round]).size
    and stand_for(all_ends, halving.before)
  claim stand_for(all_ends, halving.after()) and result == halving.outcomes.size

  prove @outcomes.items
    == outcomes_of(@halvings[..round]) + halving.outcomes + outcomes_of(@halvings[round + 1..])
  first_path = @first_paths[round]
  var count: Size = 0, splits: Size = 0
  size = all_ends.size
  for index in 0..size {
    invariant count == middles_of(halving.before[..index]).size
    invariant all_ends.size == size + splits
    invariant stand_for(all_ends, halving.after_first(index) + halving.before[index..])

    proof middles_are_in_order(halving.before, index)
    edit ends = all_ends[index + splits]
    middle = ends.middle() else continue
    side = Side { path: first_path + count, outcome: @outcomes.at(start + count) }
    count += 1
    if ends.bracket.splits_at(side) {
      (first, second) = ends.split(side, middle)
      ends = first
      splits += 1
      all_ends.insert(index + splits, second)
    } else {
      ends.narrow(side, middle)
    }
  }

  count
}

// The brackets as they are now. Two halves take the place of one that has split.
pub fn Stretch.gaps(self, grid: Grid) -> List<Gap> {
  proved require @starts_on(grid)
  claim result.size == @pairs.size
  claim every index, gap in result { gap.stands_for(@pairs[index]) }

  @replay(grid).map(ends => ends.gap())
}

// The launches for the next halving.
pub fn Stretch.middles(self, grid: Grid) -> List<Launch> {
  proved require @starts_on(grid)
  claim identical(result, middles_of(@pairs))

  all_ends = @replay(grid)
  var middles = List<Launch>()
  middles.reserve(all_ends.size)
  for ends in all_ends {
    if ends.middle() is some(middle) { middles.push(middle) }
  }

  middles
}

// `fates` are those of the middles, whose paths are numbered from `first_path`.
pub fn Stretch.halve(edit self, first_path: Int, fates: [Fate]) {
  spec halving = Halving {
    before: old @pairs,
    first_path,
    outcomes: fates.map(fate => fate.outcome),
  }

  proved require fates.size == middles_of(@pairs).size
  claim identical(@pairs, halving.after())

  @first_paths.push(first_path)
  for done, fate in fates {
    invariant @outcomes.items == old @outcomes.items + halving.outcomes[..done]

    @outcomes.push(fate.outcome)
  }

  @halvings = proof_only(@halvings + [halving])
  @pairs = proof_only(halving.after())
}
