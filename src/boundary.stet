// A point on the boundary between outcomes, held as the two paths on either side of it.
import ./fate { Outcome }

pub data Side { path: Int, outcome: Outcome }

// Where two outcomes meet, the bracket follows the edge of the one that's further in.
table depth(outcome: Outcome) -> Int {
  :captured   => 4
  :unfinished => 3
  :unreliable => 2
  :bound      => 1
  :escaped    => 0
}

pub fn is_inside(one: Outcome, other: Outcome) -> Bool { depth(one) > depth(other) }

fn inner_first(one: Side, other: Side) -> (Side, Side) {
  if is_inside(one.outcome, other.outcome) { (one, other) } else { (other, one) }
}

pub type Bracket {
  pub readonly inner: Side,
  pub readonly outer: Side,
  pub readonly grid_paths: (Int, Int),  // The inner and outer neighbors that it lies between.
  pub readonly is_half: Bool = false,

  // Its inner side started at one of those neighbors, which was captured.
  pub readonly keeps_captured_neighbor: Bool,

  // It's a half, and has met an outcome that neither of its starting ends had.
  pub readonly has_missed_edge: Bool = false,
}
  claim @inner.outcome != @outer.outcome
  claim if @keeps_captured_neighbor { @inner.outcome is :captured }

// It's just as `between` made it.
pub fn Bracket.is_fresh(self) -> Bool {
  is_inside(@inner.outcome, @outer.outcome)
    and @grid_paths == (@inner.path, @outer.path)
    and @keeps_captured_neighbor == (@inner.outcome is :captured)
    and not @is_half
    and not @has_missed_edge
}

// `outcomes` are by path number.
pub spec fn Bracket.agrees_with(self, outcomes: [Outcome]) -> Bool {
  outcomes.get(@inner.path) == @inner.outcome and outcomes.get(@outer.path) == @outer.outcome
}

pub fn Bracket.between(one: Side, other: Side) -> Bracket? {
  claim (result is none) == (one.outcome == other.outcome)
  claim if result is some(bracket) {
    (bracket.inner, bracket.outer) == (one, other) or (bracket.inner, bracket.outer) == (other, one)
  }

  claim if result is some(bracket) {
    bracket.outer.outcome is not :captured and bracket.is_fresh()
  }

  if one.outcome == other.outcome { return none }
  (inner, outer) = inner_first(one, other)
  Bracket {
    inner,
    outer,
    grid_paths: (inner.path, outer.path),
    keeps_captured_neighbor: inner.outcome is :captured,
  }
}

// A pair of neighbors splits at its first third outcome, and a half never splits again.
pub inline fn Bracket.splits_at(self, middle: Side) -> Bool {
  (not @is_half) & (middle.outcome != @inner.outcome) & (middle.outcome != @outer.outcome)
}

// The half from one of its sides to the path that it splits at.
pub fn Bracket.half(self, kept: Side, middle: Side) -> Bracket {
  require kept.outcome != middle.outcome

  (inner, outer) = inner_first(kept, middle)
  Bracket {
    inner,
    outer,
    grid_paths: @grid_paths,
    is_half: true,
    keeps_captured_neighbor: kept.outcome is :captured,
  }
}

// Replaces one side with the path that's halfway between them. A third outcome goes on the outer
// side, so a path that ran out of steps can never widen the shadow. Returns whether it replaced the
// outer side.
pub inline fn Bracket.narrow(edit self, middle: Side) -> ignorable Bool {
  claim @inner.outcome == old @inner.outcome and @grid_paths == old @grid_paths
  claim result == (middle.outcome != @inner.outcome)
  claim (@inner, @outer) == if result { (old @inner, middle) } else { (middle, old @outer) }

  is_outer = middle.outcome != @inner.outcome
  @has_missed_edge |= is_outer & (middle.outcome != @outer.outcome)
  if is_outer { @outer = middle } else { @inner = middle }
  is_outer
}
