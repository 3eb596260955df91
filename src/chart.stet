// What's kept of each path of the grid, which is enough to find the boundary and to draw the
// picture. Neighbors nearly always look alike, so it's stored as runs.
import ./boundary { Bracket, Side }
import ./fate { Fate, Outcome }
import ./grid { Grid }

// A path is drawn lighter for each sixteenth of a turn that it makes, up to two turns.
const shades_per_turn = 16.0
pub const max_shade = 32

pub data Look { outcome: Outcome, shade: u8 where it <= max_shade }

pub fn Look.of(fate: Fate) -> Look {
  shade = match fate.outcome {
    :captured | :escaped => (fate.turns * shades_per_turn).to_int_clamped(0, max_shade)
    :bound | :unfinished | :unreliable => 0
  }

  Look { outcome: fate.outcome, shade: u8(shade) }
}

data Run { look: Look, length: u8 where it > 0 }

spec fn Run.outcomes(self) -> [Outcome] { range_list(0, @length).map(_ => @look.outcome) }

spec fn outcomes_of(runs: [Run]) -> [Outcome] { runs.flat_map(run => run.outcomes()) }

pub type Chart { runs: List<Run> }

// By path number.
pub spec fn Chart.outcomes(self) -> [Outcome] { outcomes_of(@runs) }

pub fn Chart.new() -> Chart { Chart { runs: [] } }

// Adds the grid's next path.
pub fn Chart.push(edit self, look: Look) {
  claim @outcomes() == (old self).outcomes() + [look.outcome]

  if edit @runs.last() is some(run) and run.look == look and run.length < u8.max_value() {
    run.length += 1
  } else {
    @runs.push(Run { look, length: 1 })
  }
}

// Goes through a chart's paths in order.
pub type Reader { runs: [Run], passed: Int = 0 }  // That many paths of the first run are behind it.

pub fn Chart.reader(self) -> Reader { Reader { runs: @runs } }

// The reader has passed the first `path` of these outcomes.
spec fn Reader.is_at(self, outcomes: [Outcome], path: Int) -> Bool {
  0 <= @passed <= path
    and path - @passed <= outcomes.size
    and outcomes_of(@runs) == outcomes[path - @passed..]
}

fn Reader.left_in_run(self) -> Int { @runs[0].length - @passed }

pub fn Reader.skip(edit self, count: Int) {
  spec dropped = old @passed + count
  claim if old @passed >= 0 and count >= 0 { @is_at(outcomes_of(old @runs), dropped) }
  claim @is_in_run()

  @passed += count
  while not @runs.is_empty() and @passed >= @runs[0].length {
    prove outcomes_of(@runs) == @runs[0].outcomes() + outcomes_of(@runs[1..])
    @passed -= @runs[0].length
    @runs = @runs[1..]
  }
}

spec fn Reader.is_in_run(self) -> Bool { @runs.is_empty() or @passed < @runs[0].length }

proof fn run_is_alike(reader: Reader, outcomes: [Outcome], first: Int) {
  require reader.is_at(outcomes, first), not reader.runs.is_empty()

  spec run = reader.runs[0]
  claim every path in first..first + run.length - reader.passed {
    outcomes.get(path) == run.look.outcome
  }

  prove outcomes_of(reader.runs) == run.outcomes() + outcomes_of(reader.runs[1..])
}

// Passes as many paths as look like the next one, up to `limit`. Returns their look and number.
pub fn Reader.next_alike(edit self, limit: Int) -> (Look, Int) {
  look = @runs[0].look
  var count = 0
  while count < limit and @runs[0].look == look {
    more = min(limit - count, @left_in_run())
    @skip(more)
    count += more
  }

  (look, count)
}

// Visits each pair of paths that are next to each other along any one axis, and differ in outcome.
pub fn Chart.each_bracket(self, grid: Grid, visit: fn(Bracket)) {
  claim before pass_on(bracket, _) { bracket.agrees_with(@outcomes()) }

  for axis in grid.axes() {
    var near = @reader(), far = @reader(), first = 0
    far.skip(axis.stride)
    while first + axis.stride < grid.size {
      invariant near.is_at(@outcomes(), first) and far.is_at(@outcomes(), first + axis.stride)
      invariant near.is_in_run() and far.is_in_run()

      (one, other) = (near.runs[0].look.outcome, far.runs[0].look.outcome)
      count = min(near.left_in_run(), far.left_in_run())
      proof {
        run_is_alike(near, @outcomes(), first)
        run_is_alike(far, @outcomes(), first + axis.stride)
      }

      for path in first..first + count {
        next = Side { path: path + axis.stride, outcome: other }
        bracket = Bracket.between(Side { path, outcome: one }, next) else break
        if axis.has_next(path) { pass_on(bracket, visit) }
      }

      near.skip(count)
      far.skip(count)
      first += count
    }
  }
}

// A claim can't name a closure's calls, so `each_bracket` has to make them through this.
inline fn pass_on(bracket: Bracket, visit: fn(Bracket)) { visit(bracket) }
