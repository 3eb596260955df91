// A point on the boundary between outcomes, held as the two paths on either side of it.
import ./fate { Outcome }

pub data Side { path: Int, outcome: Outcome }

// Where two outcomes meet, the bracket follows the edge of the one that's further in.
table depth(outcome: Outcome) -> Int {
  :captured   => 3
  :unfinished => 2
  :unreliable => 1
  :escaped    => 0
}

pub type Bracket {
  pub readonly inner: Side,
  pub readonly outer: Side,
  pub readonly grid_paths: (Int, Int),  // The inner and outer paths that it started with.

  // Some halving has had an outcome that neither of those has.
  pub readonly has_met_third: Bool = false,
}
  claim @inner.outcome != @outer.outcome

// It's just as `between` made it.
pub fn Bracket.is_fresh(self) -> Bool {
  depth(@inner.outcome) > depth(@outer.outcome)
    and @grid_paths == (@inner.path, @outer.path)
    and not @has_met_third
}

// `outcomes` are by path number.
pub spec fn Bracket.agrees_with(self, outcomes: [Outcome]) -> Bool {
  outcomes.get(@inner.path) == @inner.outcome and outcomes.get(@outer.path) == @outer.outcome
}

pub fn Bracket.between(one: Side, other: Side) -> Bracket? {
  claim (result is none) == (one.outcome == other.outcome)
  claim if result is some(bracket) {
    (bracket.inner, bracket.outer) == (one, other) or (bracket.inner, bracket.outer) == (other, one)
  }

  claim if result is some(bracket) {
    bracket.outer.outcome is not :captured and bracket.is_fresh()
  }

  if one.outcome == other.outcome { return none }
  (inner, outer) = if depth(one.outcome) > depth(other.outcome) {
    (one, other)
  } else {
    (other, one)
  }

  Bracket { inner, outer, grid_paths: (inner.path, outer.path) }
}

// Replaces one side with the path that's halfway between them. A third outcome goes on the outer
// side, so a path that ran out of steps can never widen the shadow. Returns whether it replaced the
// outer side.
pub inline fn Bracket.narrow(edit self, middle: Side) -> ignorable Bool {
  claim @inner.outcome == old @inner.outcome and @grid_paths == old @grid_paths
  claim result == (middle.outcome != @inner.outcome)
  claim (@inner, @outer) == if result { (old @inner, middle) } else { (middle, old @outer) }

  is_outer = middle.outcome != @inner.outcome
  @has_met_third |= is_outer & (middle.outcome != @outer.outcome)
  if is_outer { @outer = middle } else { @inner = middle }
  is_outer
}
