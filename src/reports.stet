// Saves a survey's reports in a folder.
import cores
import file_changes { Writer }
import file_trees
import io
import tasks
import ./crew
import ./outline { Curve }
import ./picture
import ./summary { describe }
import ./survey { Survey }
import ./tables { PathRows }

const sync_interval = 50ms

type PathWriters { paths: Writer, errors: Writer, written: Int = 0 }

locked port PathFiles = PathWriters { add, release }

fn PathWriters.add(edit self, rows: PathRows) fails io.Error {
  require rows.first_path == @written

  // The rows go in paths.csv, each doubtful one goes in errors.csv, and nothing else is written.
  claim if succeeds {
    was_added(@paths, rows.bytes)
      and Writer.add.calls.size == 1 + rows.doubtful.size
      and every (start, end) in rows.doubtful {
        start <= end <= rows.bytes.size and was_added(@errors, rows.bytes[start..end])
      }
  }

  @paths.add(rows.bytes)
  for (start, end) in rows.doubtful { @errors.add(rows.bytes[start..end]) }
  @written += rows.count
}

spec fn was_added(writer: Writer, bytes: [u8]) -> Bool {
  any Writer.add(to, data) returned _ { to.name == writer.name and data == bytes }
}

fn PathWriters.release(edit self, path_count: Int) -> (Writer, Writer) {
  require @written == path_count

  (@paths.take(), @errors.take())
}

fn write_paths(edit survey: Survey, edit paths: Writer, edit errors: Writer) {
  paths.add(tables.path_heading)
  errors.add(tables.path_heading)
  with PathFiles = PathWriters { paths: paths.take(), errors: errors.take() } {
    crew.complete(edit survey, cores.count(), rows => PathFiles.add(rows))
    (paths, errors) = PathFiles.release(survey.handed_out)
  }
}

// The disk would otherwise sit idle during the survey, and then get all of paths.csv at once. This
// doesn't replace the sync that ends each save.
fn sync_drafts_until_canceled(folder: Path) {
  while tasks.sleep(sync_interval) is :woke {
    for name in io.list_names(folder) {
      if not file_trees.is_unfinished(name) { continue }
      io.sync("{folder}/{name}") catch io.Error { reason: :denied, .. } {}  // It's another user's.
    }
  }
}

fn while_syncing_drafts(folder: Path, work: fn() fails io.Error) {
  (work_error, sync_error) = tasks.race(
    () => error_of(work),
    () => {
      error = error_of(() => sync_drafts_until_canceled(folder))
      _ = tasks.sleep(forever)  // Ending first would cancel the work.
      error
    },
  )

  if work_error is some(error) { fail error }
  if sync_error is some(error) and error.reason is not :canceled { fail error }
}

fn error_of(work: fn() fails io.Error) -> io.Error? {
  work() catch error { return error }
  none
}

// The reports that can only be made once the survey is complete, longest first.
type Late = boundary | picture | outline | orbits

fn save_late(report: Late, survey: Survey, curves: [Curve], folder: Path) {
  proved require outline.edge_the_shadow(curves, survey.ledger)
  proved require outline.have_no_repeats(curves, survey.grid)

  match report {
    :boundary => io.save_with("{folder}/boundary.csv", add => tables.write_boundary(survey, add))
    :picture => io.save_with("{folder}/shadow.svg", add => picture.draw(survey, curves, add))
    :outline =>
      io.save_with("{folder}/outline.csv", add => tables.write_outline(survey, curves, add))
    :orbits => io.save_with("{folder}/orbits.csv", add => tables.write_orbits(survey, add))
  }
}

// Carries out the survey, and returns its summary.
//
// Paths are written to drafts as they end, so the old reports stay until the last one has. Then the
// summary is removed first and saved last, so a folder that has one holds a whole set of reports.
pub fn save(take survey: Survey, folder: Path) -> Text {
  io.make_folders(folder)

  // Runs that share a folder take turns to replace its files, so that they're all from one run.
  var lock: io.Lock? = none
  file_changes.save_by_writer("{folder}/paths.csv", paths => {
    file_changes.save_by_writer("{folder}/errors.csv", errors => {
      while_syncing_drafts(folder, () => write_paths(edit survey, edit paths, edit errors))
      lock = io.lock("{folder}/")
      io.remove("{folder}/summary.txt")
    })
  })

  curves = outline.curves(survey.grid, survey.stretches, survey.ledger)
  summary = describe(survey, curves)
  _ = cores.map(Late.all, report => save_late(report, survey, curves, folder))
  io.save("{folder}/summary.txt", summary)
  _ = take lock
  summary
}
