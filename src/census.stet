// The totals that the summary and the orbit counts need, added up as the paths go by.
import ./fate { Fate, Outcome }
import ./grid { Grid }
import ./kerr { Drift }

// The paths with one outcome. `on_grid` leaves out the repeats.
pub data Total { on_grid: Int = 0, repeats: Int = 0, refining: Int = 0, most_orbits: Int = 0 }

pub fn Total.paths(self) -> Int { @on_grid + @repeats + @refining }

// The paths of the grid that share a row of orbits.csv.
pub data OrbitClass { view: Int, outcome: Outcome, orbits: Int }

// What the census was told of one of the grid's paths.
pub spec data Entry { outcome: Outcome, is_repeat: Bool }

pub type Census {
  totals: [Total; Outcome.all.size] = [Total {}; Outcome.all.size],
  pub readonly retried: Int = 0,
  pub readonly worst_reliable_drift: Drift = Drift {
    energy: 0.0,
    angular_momentum: 0.0,
    carter: 0.0,
  },
  class_sizes: Map<OrbitClass, Int> = Map(),
  pub readonly entries: ProofOnly<List<Entry>> = proof_only([]),
}
  // Each is counted exactly once, under its outcome or as a repeat.
  claim every outcome: Outcome {
    @totals[Int(outcome)].on_grid
      == @entries.count(entry => entry.outcome == outcome and not entry.is_repeat)
  }
  claim @totals.sum(total => total.repeats) == @entries.count(entry => entry.is_repeat)

pub fn Census.new() -> Census { Census {} }

// The fates are all from one view.
pub fn Census.add_grid(edit self, grid: Grid, first_path: Int, fates: [Fate]) {
  proved require first_path == @entries.size
  claim (old @entries).is_prefix_of(@entries) and @entries.size == first_path + fates.size
  claim every path in first_path..@entries.size {
    @entries[path]
      == Entry { outcome: fates[path - first_path].outcome, is_repeat: grid.repeats_at(path) }
  }

  view = grid.view_of(first_path)

  // Neighbors are usually in the same class, so the map is only updated where that changes.
  var class = OrbitClass { view, outcome: :captured, orbits: 0 }, count = 0
  for offset, fate in fates {
    @add(fate)
    is_repeat = grid.repeats_at(first_path + offset)
    @count(fate.outcome, is_repeat)
    if is_repeat { continue }

    next = OrbitClass { view, outcome: fate.outcome, orbits: fate.whole_orbits() }
    if next != class {
      @add_to_class(class, count)
      (class, count) = (next, 0)
    }

    count += 1
  }

  @add_to_class(class, count)
}

fn Census.count(edit self, outcome: Outcome, is_repeat: Bool) {
  edit total = @totals[Int(outcome)]
  if is_repeat { total.repeats += 1 } else { total.on_grid += 1 }
  @entries = proof_only(@entries + [Entry { outcome, is_repeat }])
}

fn Census.add_to_class(edit self, class: OrbitClass, count: Int) {
  if count > 0 { @class_sizes.get_or_insert(class, 0) += count }
}

pub fn Census.add_refining(edit self, fates: [Fate]) {
  claim @entries == old @entries

  for fate in fates {
    @totals[Int(fate.outcome)].refining += 1
    @add(fate)
  }
}

fn Census.add(edit self, fate: Fate) {
  edit total = @totals[Int(fate.outcome)]
  total.most_orbits = max(total.most_orbits, fate.whole_orbits())
  @retried += Int(fate.retries > 0)
  if fate.outcome is not :unreliable {
    @worst_reliable_drift = @worst_reliable_drift.worst(fate.drift)
  }
}

pub fn Census.total(self, outcome: Outcome) -> Total {
  claim result.on_grid == @entries.count(entry => entry.outcome == outcome and not entry.is_repeat)

  @totals[Int(outcome)]
}

pub fn Census.repeats(self) -> Int {
  claim result == @entries.count(entry => entry.is_repeat)

  @totals.sum(total => total.repeats)
}

// In order of view, outcome and orbits.
pub fn Census.orbit_counts(self) -> List<(OrbitClass, Int)> {
  var counts = @class_sizes.map((class, size) => (class, size))
  counts.sort_by(((class, _)) => (class.view, Int(class.outcome), class.orbits))
  counts
}
