// A bracket with the launches of its two paths, and what halving does to it.
import ./boundary { Bracket, Side }
import ./grid { Grid }
import ./launch { Launch }
import ./ledger { Pair, Sample }

// The launches are in an array, inner first, so that replacing one takes no branch.
pub type Gap { pub readonly bracket: Bracket, launches: [Launch; 2] }

// The bracket's two paths are both the grid's.
pub inline fn Gap.new(bracket: Bracket, grid: Grid) -> Gap {
  Gap { bracket, launches: [grid.launch(bracket.inner.path), grid.launch(bracket.outer.path)] }
}

pub inline fn Gap.inner(self) -> Launch { @launches[0] }
pub inline fn Gap.outer(self) -> Launch { @launches[1] }

// The best estimate of where the boundary is.
pub inline fn Gap.middle(self) -> Launch { @inner().halfway_to(@outer()) }

// The middle is the next path to follow, unless no float lies between the two sides.
pub inline fn Gap.next_launch(self) -> Launch? {
  claim every pair: Pair {
    if @stands_for(pair) { identical(result, pair.middle()) }
  }

  middle = @middle()
  if middle == @inner() or middle == @outer() { none } else { middle }
}

pub inline fn Gap.narrow(edit self, side: Side, launch: Launch) {
  proved require not @bracket.splits_at(side)
  claim every pair: Pair {
    if (old self).stands_for(pair) { @stands_for(pair.narrowed(Sample.of(side, launch))) }
  }

  is_outer = @bracket.narrow(side)
  @launches[Int(is_outer)] = launch
}

// The halves on either side of a path that has a third outcome.
pub fn Gap.split(self, side: Side, launch: Launch) -> (Gap, Gap) {
  (@half(@bracket.inner, @inner(), side, launch), @half(@bracket.outer, @outer(), side, launch))
}

fn Gap.half(self, kept: Side, kept_launch: Launch, side: Side, launch: Launch) -> Gap {
  bracket = @bracket.half(kept, side)
  launches = if bracket.inner == kept { [kept_launch, launch] } else { [launch, kept_launch] }
  Gap { bracket, launches }
}

// The rest is only for the proofs, which know a gap as the ledger's pair.

pub spec fn Gap.stands_for(self, pair: Pair) -> Bool {
  identical(pair.inner, Sample.of(@bracket.inner, @inner()))
    and identical(pair.outer, Sample.of(@bracket.outer, @outer()))
    and @bracket.grid_paths == pair.neighbors
    and @bracket.is_half == pair.is_half
    and @bracket.has_missed_edge == pair.has_missed_edge()
    and if @bracket.has_missed_edge {
      pair.is_half
    } else {
      pair.first_outcomes == (pair.inner.outcome, pair.outer.outcome)
    }
}

pub proof fn each_edge_is_followed_or_told(gap: Gap, pair: Pair, middle: Sample) {
  require gap.stands_for(pair)

  // If the middle differs from either side, some pair goes on between those two, or is warned of.
  spec after = pair.refined(middle)
  claim every side in [pair.inner, pair.outer] {
    side.outcome == middle.outcome
      or any next in after { next.joins(side, middle) or next.has_missed_edge() }
  }

  // No later halving loses that warning, or gives it to other neighbors.
  claim not after.is_empty()
  claim every next in after {
    next.neighbors == pair.neighbors and (next.has_missed_edge() or not pair.has_missed_edge())
  }
}
