// Runs a survey on all cores. Each one follows batches and formats their rows, and the batches are
// then recorded and saved in order. So the reports don't depend on which core did what, and only
// the paths that are under way are in memory.
import cores
import tasks
import ./fate { Fate }
import ./geodesic { are_fates_of }
import ./grid { Grid }
import ./kerr { Hole }
import ./lanes
import ./launch { Batch }
import ./path_rows { PathRows }
import ./plain
import ./row { lane_count }
import ./survey { Method, Survey }

// How many paths may wait for the disk, for each core.
const default_backlog_per_core = 2048

// While one path takes this many steps, a core's other lanes finish about one ordinary path.
const steps_per_overtaking = 5

const changed = tasks.Notify.new()

data Finished { fates: List<Fate>, rows: PathRows } where fates.size == rows.count

type Agenda {
  survey: Survey,
  max_backlog: Int,
  max_lead: Int,                      // How many paths may start after one that isn't saved yet.
  early: Map<Int, Finished> = Map(),  // By first path. Each is waiting for an earlier batch.
  unsaved: Deque<PathRows> = Deque(),
  saved: Int = 0,  // In paths, counting those that are being saved now.
  is_saving: Bool = false,

  // Each core has its own heap, so without these each would grow to hold the whole lead.
  spare_buffers: List<List<u8>> = [],
}
  // Each path that has been recorded has either been given out to save, or is waiting its turn.
  claim first_unsaved(@unsaved, 0, @survey) == @saved
  claim every index, rows in @unsaved {
    rows.first_path + rows.count == first_unsaved(@unsaved, index + 1, @survey)
  }
  claim every first_path, finished in @early { finished.rows.first_path == first_path }

  claim every method except [next_to_save, take_survey] { @saved == old @saved }

  // Rows only wait while some core has the turn to save.
  claim @is_saving or @unsaved.is_empty()

spec fn first_unsaved(unsaved: Deque<PathRows>, index: Int, survey: Survey) -> Int {
  unsaved.get(index)?.first_path else survey.recorded
}

locked port Board = Agenda {
  next_batch,
  is_complete,
  spare_buffer,
  recycle,
  hand_in,
  next_to_save,
  take_survey,
}

fn Agenda.next_batch(edit self) -> Batch? {
  (lead, backlog) = (@survey.handed_out - @survey.recorded, @survey.recorded - @saved)
  if lead + backlog >= @max_lead or backlog >= @max_backlog { none } else { @survey.next_batch() }
}

fn Agenda.is_complete(self) -> Bool { @survey.is_complete() }

fn Agenda.spare_buffer(edit self) -> List<u8> { @spare_buffers.pop() else [] }
fn Agenda.recycle(edit self, take rows: PathRows) { @spare_buffers.push(take rows.paths.bytes) }

// Returns true if it's now the caller's turn to save. Only one core saves at a time, and the others
// leave their rows for it and carry on.
fn Agenda.hand_in(edit self, take finished: Finished) -> Bool {
  claim @is_saving and result == not old @is_saving

  was_saving = replace(edit @is_saving, true)
  first_path = finished.rows.first_path
  @early[first_path] = finished
  while @early.swap_remove(@survey.recorded) is some(next) {
    Finished { fates, rows } = take next
    @survey.record(fates)
    @unsaved.push_back(rows)
  }

  changed.wake_all()
  not was_saving
}

// The caller's turn ends when this returns none.
fn Agenda.next_to_save(edit self) -> PathRows? {
  // So each path's row is given out once, in order, and a turn lasts until none is left.
  claim match result {
    some(rows) => @is_saving and rows.first_path == old @saved and @saved == old @saved + rows.count
    none => not @is_saving and @saved == old @saved and @saved == @survey.recorded
  }

  @is_saving = not @unsaved.is_empty()
  rows = try @unsaved.pop_front()
  @saved += rows.count
  changed.wake_all()
  rows
}

fn Agenda.take_survey(edit self) -> Survey {
  claim result.recorded == old @saved and result.is_complete()

  if not @survey.is_complete() or @is_saving { panic("only a failure stops the cores early") }
  @saved = 0
  replace(edit @survey, Survey(@survey.hole, @survey.grid, @survey.method))
}

// Returns none once the survey is complete, or has been canceled.
fn wait_for_batch() -> Batch? {
  var batch: Batch? = none
  _ = changed.wait_until(() => {
    batch = Board.next_batch()
    batch is not none or Board.is_complete()
  })

  batch
}

fn follow_batches<E>(hole: Hole, method: Method, finish: fn(Batch, take List<Fate>) fails E) {
  match method.integrator {
    :lanes => lanes.follow(
      hole,
      method.limits,
      is_idle => if is_idle { wait_for_batch() } else { Board.next_batch() },
      finish,
    )
    :plain => while wait_for_batch() is some(batch) {
      finish(batch, plain.follow_all(hole, batch.launches, method.limits))
    }
  }
}

// One core's share of a survey.
fn work<E>(hole: Hole, method: Method, grid: Grid, save: fn(PathRows) fails E) {
  // With either integrator, each row is made from its own launch's fate, as `plain.follow` gives
  // it.
  claim before PathRows.new(_, _, batch, fates, _) {
    are_fates_of(fates, hole, batch.launches, method.limits)
  }

  follow_batches(hole, method, (batch, take fates) => {
    rows = PathRows(hole, grid, batch, fates, Board.spare_buffer())
    if Board.hand_in(Finished { fates, rows }) {
      while Board.next_to_save() is some(next) {
        save(next)
        Board.recycle(next)
      }
    }

    _ = tasks.yield_now()  // The caller's other tasks share the first core.
  })
}

// Follows all of a survey's paths, and passes their rows to `save`, in order and one call at a
// time.
pub fn complete<E: Copy>(
  edit survey: Survey,
  max_cores: Int,
  backlog_per_core: Int = default_backlog_per_core,
  save: concurrent fn(PathRows) fails E,
) {
  require survey.handed_out == 0

  (hole, method, grid) = (survey.hole, survey.method, survey.grid)
  core_count = min(max_cores, grid.size.ceil_div(lane_count))
  max_backlog = core_count * backlog_per_core
  max_lead =
    max(max_backlog, core_count.saturating_mul(method.limits.max_steps / steps_per_overtaking))
  with Board = Agenda { survey: copy survey, max_backlog, max_lead } {
    cores.each(core_count, _ => work(hole, method, grid, save))
    survey = Board.take_survey()
  }
}
