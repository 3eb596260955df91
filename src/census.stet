// Every count of paths or views that the summary and orbits.csv give, added up as the paths go by.
// What the summary says of the boundary and the outline is worked out from those, at the end.
import ./fate { Fate, Outcome }
import ./grid { Grid }
import ./kerr { Drift, Hole }

// The paths with one outcome. `on_grid` leaves out the repeats.
pub data Total { on_grid: Int = 0, repeats: Int = 0, refining: Int = 0, most_orbits: Int = 0 }

pub fn Total.paths(self) -> Int { @on_grid + @repeats + @refining }

// The paths of the grid that share a row of orbits.csv.
pub data OrbitClass { view: Int, outcome: Outcome, orbits: Int }

// What the census was told of one of the grid's paths.
pub spec data Entry { outcome: Outcome, is_repeat: Bool }

pub type Census {
  totals: [Total; Outcome.all.size] = [Total {}; Outcome.all.size],
  pub readonly retried: Int = 0,
  pub readonly drifted_loose: Int = 0,
  pub readonly worst_reliable_drift: Drift = Drift {
    energy: 0.0,
    angular_momentum: 0.0,
    carter: 0.0,
  },
  class_sizes: Map<OrbitClass, Int> = Map(),

  // The views that have no capture around the hole's direction, and so may have missed the shadow.
  pub readonly views_missing_hole: Int = 0,
  has_capture_around_hole: Bool = false,  // So far, in the view that's being added.

  pub readonly entries: ProofOnly<List<Entry>> = proof_only([]),
}
  // Each is counted exactly once, under its outcome or as a repeat.
  claim every outcome: Outcome {
    @totals[Int(outcome)].on_grid
      == @entries.count(entry => entry.outcome == outcome and not entry.is_repeat)
  }
  claim @totals.sum(total => total.repeats) == @entries.count(entry => entry.is_repeat)

pub fn Census.new() -> Census { Census {} }

// The grid's paths have to be added in order. A batch may span several views.
// It's a `simd fn` only because newer processors round and compare floats in fewer instructions.
pub simd fn Census.add_grid(edit self, hole: Hole, grid: Grid, first_path: Int, fates: [Fate]) {
  proved require first_path == @entries.size
  claim (old @entries).is_prefix_of(@entries) and @entries.size == first_path + fates.size
  claim every path in first_path..@entries.size {
    @entries[path]
      == Entry { outcome: fates[path - first_path].outcome, is_repeat: grid.repeats_at(path) }
  }

  var view = grid.view_of(first_path), view_end = (view + 1) * grid.view_size()

  // Neighbors are usually in the same class, so the map is only updated where that changes.
  var class = OrbitClass { view, outcome: :captured, orbits: 0 }, count = 0
  for offset, fate in fates {
    path = first_path + offset
    if path == view_end { (view, view_end) = (view + 1, view_end + grid.view_size()) }

    @add(hole, fate)
    is_repeat = grid.repeats_at(path)
    @count(fate.outcome, is_repeat)
    if is_repeat { continue }

    next = OrbitClass { view, outcome: fate.outcome, orbits: fate.whole_orbits() }
    if next != class {
      @add_to_class(class, count)
      (class, count) = (next, 0)
    }

    count += 1
  }

  @add_to_class(class, count)
  @look_around_hole(grid, first_path, fates)
}

fn Census.count(edit self, outcome: Outcome, is_repeat: Bool) {
  edit total = @totals[Int(outcome)]
  if is_repeat { total.repeats += 1 } else { total.on_grid += 1 }
  @entries = proof_only(@entries + [Entry { outcome, is_repeat }])
}

fn Census.add_to_class(edit self, class: OrbitClass, count: Int) {
  if count > 0 { @class_sizes.get_or_insert(class, 0) += count }
}

fn Census.look_around_hole(edit self, grid: Grid, first_path: Int, fates: [Fate]) {
  for view in grid.view_of(first_path)..=grid.view_of(first_path + fates.size - 1) {
    paths = grid.around_hole(view) else return
    for path in paths {
      fate = fates.get(path - first_path) else continue  // It's in another batch.
      if fate.outcome is :captured { @has_capture_around_hole = true }
      if path == paths.last() {
        @views_missing_hole += Int(not @has_capture_around_hole)
        @has_capture_around_hole = false
      }
    }
  }
}

pub fn Census.add_refining(edit self, hole: Hole, fates: [Fate]) {
  claim @entries == old @entries

  for fate in fates {
    @totals[Int(fate.outcome)].refining += 1
    @add(hole, fate)
  }
}

// These counts take in the paths of every stage, repeats included.
inline fn Census.add(edit self, hole: Hole, fate: Fate) {
  edit total = @totals[Int(fate.outcome)]
  total.most_orbits = max(total.most_orbits, fate.whole_orbits())
  @retried += Int(fate.retries > 0)
  if fate.has_drifted_loose(hole) { @drifted_loose += 1 }
  if fate.outcome is not :unreliable {
    @worst_reliable_drift = @worst_reliable_drift.worst(fate.drift)
  }
}

pub fn Census.total(self, outcome: Outcome) -> Total {
  claim result.on_grid == @entries.count(entry => entry.outcome == outcome and not entry.is_repeat)

  @totals[Int(outcome)]
}

pub fn Census.repeats(self) -> Int {
  claim result == @entries.count(entry => entry.is_repeat)

  @totals.sum(total => total.repeats)
}

// In order of view, outcome and orbits.
pub fn Census.orbit_counts(self) -> List<(OrbitClass, Int)> {
  var counts = @class_sizes.map((class, size) => (class, size))
  counts.sort_by(((class, _)) => (class.view, Int(class.outcome), class.orbits))
  counts
}
