// The plain account of a survey that its claims refer to, in which every path is remembered. None
// of it is compiled.
import ./boundary { Bracket, Side, is_inside }
import ./fate { Outcome }
import ./grid { Grid }
import ./launch { Aim, Launch, Source }

// By path number, the launches that have been handed out and the outcomes that have been recorded.
pub spec data Ledger { launches: List<Launch> = [], outcomes: List<Outcome> = [] }

// What's said about one path.
pub spec data Sample { path: Int, launch: Launch, outcome: Outcome }

pub spec fn Sample.of(side: Side, launch: Launch) -> Sample {
  Sample { path: side.path, launch, outcome: side.outcome }
}

pub spec fn Sample.is_at(self, side: Side) -> Bool {
  @path == side.path and @outcome == side.outcome
}

pub spec fn Sample.is_on(self, grid: Grid) -> Bool {
  0 <= @path < grid.size and identical(@launch, grid.launch(@path))
}

// That path really was launched that way, and really had that outcome.
pub spec fn Ledger.has(self, sample: Sample) -> Bool {
  0 <= sample.path < min(@outcomes.size, @launches.size)
    and identical(@launches[sample.path], sample.launch)
    and @outcomes[sample.path] == sample.outcome
}

// The paths on either side of a point of the boundary.
pub spec data Pair {
  inner: Sample,
  outer: Sample,
  neighbors: (Int, Int),  // The paths of the grid that it lies between.
  is_half: Bool = false,
  first_outcomes: (Outcome, Outcome),  // Of the inner and outer paths that it started with.
  met: List<Outcome> = [],             // Of every path that has narrowed it.
}

pub spec fn Pair.joins(self, one: Sample, other: Sample) -> Bool {
  identical((@inner, @outer), (one, other)) or identical((@inner, @outer), (other, one))
}

pub spec fn Pair.is_third(self, outcome: Outcome) -> Bool {
  outcome != @first_outcomes.0 and outcome != @first_outcomes.1
}

pub spec fn Pair.has_missed_edge(self) -> Bool { @met.any(outcome => @is_third(outcome)) }

pub spec fn Ledger.pair(self, bracket: Bracket) -> Pair {
  Pair {
    inner: @sample(bracket.inner),
    outer: @sample(bracket.outer),
    neighbors: (bracket.inner.path, bracket.outer.path),
    first_outcomes: (bracket.inner.outcome, bracket.outer.outcome),
  }
}

spec fn Ledger.sample(self, side: Side) -> Sample {
  unknown = Launch {
    source: Source { radius: 0.0, inclination: 0.0, speed: 0.0 },
    aim: Aim { x: 0.0, y: 0.0 },
  }

  Sample.of(side, @launches.get(side.path) else unknown)
}

pub spec fn Ledger.has_all(self, pairs: [Pair]) -> Bool {
  every pair in pairs { @has(pair.inner) and @has(pair.outer) }
}

pub spec fn Pair.middle(self) -> Launch? {
  opaque

  middle = @inner.launch.halfway_to(@outer.launch)
  if middle == @inner.launch or middle == @outer.launch { none } else { middle }
}

pub spec fn Pair.narrowed(self, middle: Sample) -> Pair {
  met = @met + [middle.outcome]
  if middle.outcome == @inner.outcome {
    Pair { ..self, inner: middle, met }
  } else {
    Pair { ..self, outer: middle, met }
  }
}

pub spec fn Pair.half(self, kept: Sample, middle: Sample) -> Pair {
  (inner, outer) = if is_inside(kept.outcome, middle.outcome) {
    (kept, middle)
  } else {
    (middle, kept)
  }

  first_outcomes = (inner.outcome, outer.outcome)
  Pair { inner, outer, neighbors: @neighbors, is_half: true, first_outcomes }
}

// What takes its place once its middle has been followed.
pub spec fn Pair.refined(self, middle: Sample) -> [Pair] {
  if @is_third(middle.outcome) and not @is_half {
    [@half(@inner, middle), @half(@outer, middle)]
  } else {
    [@narrowed(middle)]
  }
}

pub spec fn middles_of(pairs: [Pair]) -> [Launch] {
  pairs.flat_map(pair => if pair.middle() is some(launch) { [launch] } else { [] })
}

// One round of refining some pairs. Their middles are numbered from `first_path`.
pub spec data Halving { before: List<Pair>, first_path: Int, outcomes: List<Outcome> }

pub spec fn Halving.is_whole(self) -> Bool { @outcomes.size == middles_of(@before).size }

pub spec fn Halving.pairs_from(self, index: Int) -> [Pair] {
  require 0 <= index < @before.size

  (pair, offset) = (@before[index], middles_of(@before[..index]).size)
  launch = pair.middle() else return [pair]
  outcome = @outcomes.get(offset) else return [pair]
  pair.refined(Sample { path: @first_path + offset, launch, outcome })
}

// What the first `count` pairs become.
pub spec fn Halving.after_first(self, count: Int) -> [Pair] {
  require 0 <= count <= @before.size
  decreases count

  if count == 0 { [] } else { @after_first(count - 1) + @pairs_from(count - 1) }
}

pub spec fn Halving.after(self) -> [Pair] { @after_first(@before.size) }

pub proof fn middles_are_in_order(pairs: [Pair], index: Int) {
  require 0 <= index < pairs.size

  spec (earlier, all) = (middles_of(pairs[..index]), middles_of(pairs))
  claim match pairs[index].middle() {
    some(launch) => identical(middles_of(pairs[..index + 1]), earlier + [launch])
      and earlier.size < all.size
      and identical(all[earlier.size], launch)
    none => identical(middles_of(pairs[..index + 1]), earlier)
  }
}

// The paths from `first_path` on were launched at these pairs' middles.
pub spec fn Ledger.has_middles(self, pairs: [Pair], first_path: Int) -> Bool {
  0 <= first_path
    and first_path + middles_of(pairs).size <= @launches.size
    and every offset, launch in middles_of(pairs) {
      identical(@launches[first_path + offset], launch)
    }
}

pub proof fn halving_keeps_to_the_ledger(ledger: Ledger, halving: Halving) {
  require halving.is_whole(),
    ledger.has_all(halving.before),
    ledger.has_middles(halving.before, halving.first_path)
  require halving.first_path == ledger.outcomes.size

  spec later = Ledger { ..ledger, outcomes: ledger.outcomes + halving.outcomes }
  claim later.has_all(halving.after())

  prove every index in 0..halving.before.size { later.has_all(halving.pairs_from(index)) }
}
