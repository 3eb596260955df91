// What's kept of each path of the grid, which is enough to find the boundary and to draw the
// picture. Neighbors nearly always look alike, so it's stored as runs.
import ./boundary { Bracket, Side }
import ./fate { Fate, Outcome }
import ./grid { Grid }

// A path is drawn lighter for each sixteenth of a turn that it makes, up to two turns.
const shades_per_turn = 16.0
pub const max_shade = 32

pub data Look { outcome: Outcome, shade: u8 where it <= max_shade }

pub fn Look.of(fate: Fate) -> Look {
  shade = match fate.outcome {
    :captured | :escaped => (fate.turns * shades_per_turn).to_int_clamped(0, max_shade)
    :unfinished | :unreliable => 0
  }

  Look { outcome: fate.outcome, shade: u8(shade) }
}

data Run { look: Look, length: u8 where it > 0 }

pub type Chart { runs: List<Run> }

pub fn Chart.new() -> Chart { Chart { runs: [] } }

// Adds the grid's next path.
pub fn Chart.push(edit self, look: Look) {
  if edit @runs.last() is some(run) and run.look == look and run.length < u8.max_value() {
    run.length += 1
  } else {
    @runs.push(Run { look, length: 1 })
  }
}

// Goes through a chart's paths in order.
pub type Reader { runs: [Run], passed: Int = 0 }  // That many paths of the first run are behind it.

pub fn Chart.reader(self) -> Reader { Reader { runs: @runs } }

fn Reader.left_in_run(self) -> Int { @runs[0].length - @passed }

fn Reader.skip(edit self, count: Int) {
  @passed += count
  while not @runs.is_empty() and @passed >= @runs[0].length {
    @passed -= @runs[0].length
    @runs = @runs[1..]
  }
}

// Passes as many paths as look like the next one, up to `limit`. Returns their look and number.
pub fn Reader.next_alike(edit self, limit: Int) -> (Look, Int) {
  look = @runs[0].look
  var count = 0
  while count < limit and @runs[0].look == look {
    more = min(limit - count, @left_in_run())
    @skip(more)
    count += more
  }

  (look, count)
}

// Visits each pair of paths that are next to each other along any one axis, and differ in outcome.
pub fn Chart.each_bracket(self, grid: Grid, visit: fn(Bracket)) {
  for axis in grid.axes() {
    var near = @reader(), far = @reader(), first = 0
    far.skip(axis.stride)
    while first + axis.stride < grid.size {
      (one, other) = (near.runs[0].look.outcome, far.runs[0].look.outcome)
      count = min(near.left_in_run(), far.left_in_run())
      for path in first..first + count {
        next = Side { path: path + axis.stride, outcome: other }
        bracket = Bracket.between(Side { path, outcome: one }, next) else break
        if axis.has_next(path) { visit(bracket) }
      }

      near.skip(count)
      far.skip(count)
      first += count
    }
  }
}
