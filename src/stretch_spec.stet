// The words for a stretch's claims. None of this is compiled.
part of stretch

// The pairs of paths that a stretch began with, and every halving of them since.
spec data History { first_pairs: List<Pair>, halvings: List<Halving> = [] }

spec fn History.pairs_after(self, rounds: Int) -> [Pair] {
  if 0 < rounds <= @halvings.size { @halvings[rounds - 1].after() } else { @first_pairs }
}

spec fn History.starts_from(self, brackets: [Bracket]) -> Bool {
  @first_pairs.size == brackets.size and every index, bracket in brackets {
    pair = @first_pairs[index]
    pair.inner.is_at(bracket.inner)
      and pair.outer.is_at(bracket.outer)
      and pair.neighbors == (bracket.inner.path, bracket.outer.path)
      and not pair.is_half
      and pair.first_outcomes == (bracket.inner.outcome, bracket.outer.outcome)
      and pair.met.is_empty()
  }
}

// Each halving goes on from the last, and these are their first paths and their outcomes.
spec fn History.is_packed_as(self, first_paths: [Int], outcomes: [Outcome]) -> Bool {
  @halvings.size == first_paths.size
    and outcomes == outcomes_of(@halvings)
    and every round, halving in @halvings {
      halving.is_whole()
        and halving.first_path == first_paths[round]
        and identical(halving.before, @pairs_after(round))
    }
}

spec fn outcomes_of(halvings: [Halving]) -> [Outcome] {
  halvings.flat_map(halving => halving.outcomes)
}

pub spec fn Stretch.first_pairs(self) -> [Pair] { @history.first_pairs }

// The pairs of paths as they are now.
pub spec fn Stretch.pairs(self) -> [Pair] { @history.pairs_after(@history.halvings.size) }

// The stretch's first paths are this grid's.
pub spec fn Stretch.starts_on(self, grid: Grid) -> Bool {
  every pair in @first_pairs() { pair.inner.is_on(grid) and pair.outer.is_on(grid) }
}

spec fn stand_for(gaps: [Gap], pairs: [Pair]) -> Bool {
  gaps.size == pairs.size and every index, gap in gaps { gap.stands_for(pairs[index]) }
}
