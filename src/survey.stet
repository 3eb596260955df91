// Decides which paths to follow: those of the grid, and then more along the boundaries between
// their outcomes. It hands them out in batches, and keeps what the reports need of their fates.
import ./census { Census }
import ./chart { Chart, Look }
import ./fate { Fate }
import ./flight { Limits }
import ./grid { Grid }
import ./kerr { Hole }
import ./launch { Batch, Launch }
import ./stretch { Stretch }
import ./boundary { Bracket }

pub type Integrator = lanes | plain

pub data Method { limits: Limits = Limits {}, integrator: Integrator = :lanes, halvings: u8 = 16 }

// A batch should fill a core's lanes. Larger ones are no faster, and take more memory.
const min_batch_size = 16
const max_batch_size = 128

// There should be enough batches for the cores to share evenly.
fn batch_size(paths: Int) -> Size { (paths / 512).clamp(min_batch_size, max_batch_size) }

pub type Survey {
  pub readonly hole: Hole,
  pub readonly grid: Grid,
  pub readonly method: Method,
  pub readonly census: Census = Census(),
  pub readonly chart: Chart = Chart(),
  pub readonly stretches: List<Stretch> = [],  // There are none until the whole grid is recorded.
  pub readonly handed_out: Int = 0,            // In paths.
  pub readonly recorded: Int = 0,
  turns: Int = 0,                 // The stretches take turns to be halved.
  awaited: Deque<Int> = Deque(),  // The stretches whose batches are out, oldest first.
}

pub fn Survey.new(hole: Hole, take grid: Grid, method: Method) -> Survey {
  Survey { hole, grid, method }
}

// Paths are numbered in the order that they're handed out, so the grid's come first. Returns none
// if there are no more, or if the next depends on fates that aren't recorded yet.
pub fn Survey.next_batch(edit self) -> Batch? {
  first_path = @handed_out
  launches = if first_path < @grid.size {
    @grid.launches(first_path, min(batch_size(@grid.size), @grid.size - first_path))
  } else {
    try @next_middles()
  }

  @handed_out += launches.size
  Batch { first_path, launches }
}

// A stretch only waits for its own last halving, so the cores needn't stop between rounds.
fn Survey.next_middles(edit self) -> List<Launch>? {
  while @has_turns_left() {
    stretch = @turns % @stretches.size
    if @awaited.first() == stretch { return none }

    @turns += 1
    middles = @stretches[stretch].middles(@grid)
    if not middles.is_empty() {
      @awaited.push_back(stretch)
      return middles
    }
  }

  none
}

fn Survey.has_turns_left(self) -> Bool { @turns < @stretches.size * @method.halvings }

pub fn Survey.is_complete(self) -> Bool {
  @recorded == @handed_out and @recorded >= @grid.size and not @has_turns_left()
}

// Takes the fates of the oldest batch that's out.
pub fn Survey.record(edit self, fates: [Fate]) {
  if @awaited.pop_front() is some(stretch) {
    @census.add_refining(fates)
    @stretches[stretch].halve(@recorded, fates)
  } else {
    @record_grid(fates)
  }

  @recorded += fates.size
  if @recorded == @grid.size { @stretches = find_stretches(@grid, @chart, @method.halvings) }
}

fn Survey.record_grid(edit self, fates: [Fate]) {
  for fate in fates { @chart.push(Look.of(fate)) }

  var start = 0
  while start < fates.size {
    view = @grid.view_of(@recorded + start)
    end = min(fates.size, (view + 1) * @grid.view_size() - @recorded)
    @census.add_grid(view, fates[start..end])
    start = end
  }
}

fn find_stretches(grid: Grid, chart: Chart, halvings: u8) -> List<Stretch> {
  var count = 0
  chart.each_bracket(grid, _ => { count += 1 })

  size = batch_size(count)
  var stretches = List<Stretch>(), brackets = List<Bracket>()
  stretches.reserve(count.ceil_div(size))
  chart.each_bracket(grid, bracket => {
    brackets.push(bracket)
    if brackets.size == size {
      stretches.push(Stretch(replace(edit brackets, []), halvings))
    }
  })

  if not brackets.is_empty() { stretches.push(Stretch(brackets, halvings)) }
  stretches
}
