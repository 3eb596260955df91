// Saves a survey's reports in a folder.
import cores
import file_changes { SaveOptions, Writer }
import file_details
import file_trees
import io { Folder }
import system
import tasks
import ./crew
import ./outline { Curve }
import ./picture
import ./summary { describe }
import ./survey { Survey }
import ./tables { PathRows }

const sync_interval = 50ms

type PathWriters { paths: Writer, errors: Writer, bound: Writer?, written: Int = 0 }

locked port PathFiles = PathWriters { add, release }

fn PathWriters.add(edit self, rows: PathRows) fails io.Error {
  require rows.first_path == @written
  require @bound is not none or rows.bound.bytes.is_empty()

  // The rows go in paths.csv, each doubtful one goes in errors.csv, the bound paths' elements go in
  // bound.csv, and nothing else is written.
  claim if succeeds {
    was_added(@paths, rows.bytes)
      and Writer.add.calls.size == 1 + rows.doubtful.size + Int(@bound is not none)
      and (if @bound is some(bound) { was_added(bound, rows.bound.bytes) })
      and every (start, end) in rows.doubtful {
        start <= end <= rows.bytes.size and was_added(@errors, rows.bytes[start..end])
      }
  }

  @paths.add(rows.bytes)
  for (start, end) in rows.doubtful { @errors.add(rows.bytes[start..end]) }
  if edit @bound is some(bound) { bound.add(rows.bound.bytes) }
  @written += rows.count
}

spec fn was_added(writer: Writer, bytes: [u8]) -> Bool {
  any Writer.add(to, data) returned _ { to.name == writer.name and data == bytes }
}

fn PathWriters.release(edit self, path_count: Int) -> (Writer, Writer, Writer?) {
  require @written == path_count

  (@paths.take(), @errors.take(), @bound.take())
}

fn write_paths(edit survey: Survey, edit paths: Writer, edit errors: Writer, edit bound: Writer?) {
  paths.add(tables.path_heading)
  errors.add(tables.path_heading)
  if edit bound is some(writer) { writer.add(tables.bound_heading) }
  with PathFiles = PathWriters { paths: paths.take(), errors: errors.take(), bound: bound.take() } {
    crew.complete(edit survey, cores.count(), rows => PathFiles.add(rows))
    (paths, errors, bound) = PathFiles.release(survey.handed_out)
  }
}

// The disk would otherwise sit idle during the survey, and then get all of paths.csv at once. This
// doesn't replace the sync that ends each save.
fn sync_drafts_until_canceled(folder: Folder) {
  while tasks.sleep(sync_interval) is :woke {
    for name in folder.list_names() {
      if not file_trees.is_unfinished(name) { continue }
      folder.sync(name) catch io.Error { reason: :denied, .. } {}  // It's another user's.
    }
  }
}

fn while_syncing_drafts(folder: Folder, work: fn() fails io.Error) {
  (work_error, sync_error) = tasks.race(
    () => error_of(work),
    () => {
      error = error_of(() => sync_drafts_until_canceled(folder))
      _ = tasks.sleep(forever)  // Ending first would cancel the work.
      error
    },
  )

  if work_error is some(error) { fail error }
  if sync_error is some(error) and error.reason is not :canceled { fail error }
}

fn error_of(work: fn() fails io.Error) -> io.Error? {
  work() catch error { return error }
  none
}

// An open folder follows no links itself. If a report is a link to a file in the folder, that file
// is saved. Saving refuses any other link.
fn target_of(folder: Folder, name: Str) -> Text {
  if file_details.metadata_in(folder, name)?.kind != :link { return name }

  link = system.decode_file_name(file_details.link_target_in(folder, name))
  target = link.trim_prefix("./")
  if target.split('/').any(part => part is "" | "." | "..") { name } else { target }
}

// This is `file_changes.save_by_writer`, for an open folder.
fn save_by_writer(folder: Folder, name: Str, fill: fn(edit Writer) fails io.Error) {
  target = target_of(folder, name)
  file_changes.with_uncommitted_file_in(folder, target, SaveOptions { mode: 0o666 }, draft => {
    // A writer needs a File, which has to be given up again, since the draft closes itself.
    file = io.File.of(draft.file.into_owner(), folder.name_of(name))
    failure = error_of(() => file_changes.write_from(file, 0, fill))
    _ = file.into_handle().into_id()
    if failure is some(error) { fail error }
    draft.commit()
  })
}

// If bound.csv isn't wanted, `fill` gets no writer, and an earlier run's file is removed at the
// point where it would have been replaced.
fn save_or_remove_bound(folder: Folder, is_wanted: Bool, fill: fn(edit Writer?) fails io.Error) {
  var held: Writer? = none
  if is_wanted {
    save_by_writer(folder, "bound.csv", writer => {
      held = writer.take()
      fill(edit held)
      writer = held.take() else panic("the writer is given back")
    })
  } else {
    fill(edit held)
    folder.remove("bound.csv", durable: false)  // The saves that follow sync the folder.
  }
}

// The reports that can only be made once the survey is complete, longest first.
table Late | file_name: Str {
  boundary | "boundary.csv"
  picture  | "shadow.svg"
  outline  | "outline.csv"
  orbits   | "orbits.csv"
}

fn save_late(report: Late, survey: Survey, curves: [Curve], folder: Folder) {
  proved require outline.edge_the_shadow(curves, survey.ledger)
  proved require outline.have_no_repeats(curves, survey.grid)

  folder.save_with(target_of(folder, report.file_name), add => match report {
    :boundary => tables.write_boundary(survey, add)
    :picture => picture.draw(survey, curves, add)
    :outline => tables.write_outline(survey, curves, add)
    :orbits => tables.write_orbits(survey, add)
  })
}

fn fail_if_moved(folder: Folder, path: Path) {
  found = file_details.metadata(path, follow: true)
  if found is some(there) and there.is_same_file(file_details.metadata_of(folder)) { return }

  fail io.Error {
    path: "{folder.name} (it was moved or replaced during the run)",
    reason: :changed,
  }
}

// Carries out the survey, and returns its summary.
//
// Paths are written to drafts as they end, so the old reports stay until the last one has. Then the
// summary is removed first and saved last, so a folder that has one holds a whole set of reports.
pub fn save(take survey: Survey, path: Path) -> Text {
  folder = Folder.open_or_create(path)
  has_bound = survey.method.limits.bound is not none
  if not has_bound { _ = file_changes.remove_temps(path) }  // No save will remove its stale draft.

  // Runs that share a folder take turns to replace its files, so that they're all from one run.
  var lock: io.Lock? = none
  save_by_writer(folder, "paths.csv", paths => {
    save_by_writer(folder, "errors.csv", errors => {
      save_or_remove_bound(folder, has_bound, bound => {
        while_syncing_drafts(
          folder,
          () => write_paths(edit survey, edit paths, edit errors, edit bound),
        )
        fail_if_moved(folder, path)
        lock = folder.lock()
        folder.remove("summary.txt")
      })
    })
  })

  curves = outline.curves(survey.grid, survey.stretches, survey.ledger)
  summary = describe(survey, curves)
  _ = cores.map(Late.all, report => save_late(report, survey, curves, folder))
  folder.save("summary.txt", summary)
  _ = take lock
  summary
}
