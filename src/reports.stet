// Saves a survey's reports in a folder.
import cores
import file_changes { Writer }
import io
import ./crew
import ./outline
import ./picture
import ./summary { describe }
import ./survey { Survey }
import ./tables { PathRows }

type PathWriters { paths: Writer, errors: Writer }

locked port PathFiles = PathWriters { add, release }

fn PathWriters.add(edit self, rows: PathRows) fails io.Error {
  @paths.add(rows.all)
  @errors.add(rows.doubtful)
}

fn PathWriters.release(edit self) -> (Writer, Writer) { (@paths.take(), @errors.take()) }

fn write_paths(edit survey: Survey, edit paths: Writer, edit errors: Writer) {
  paths.add(tables.path_heading)
  errors.add(tables.path_heading)
  with PathFiles = PathWriters { paths: paths.take(), errors: errors.take() } {
    crew.complete(edit survey, cores.count(), rows => PathFiles.add(rows))
    (paths, errors) = PathFiles.release()
  }
}

// Carries out the survey, and returns its summary.
//
// Paths are written to drafts as they end, so the old reports stay until the last one has. Then the
// summary is removed first and saved last, so a folder that has one holds a whole set of reports.
pub fn save(take survey: Survey, folder: Path) -> Text {
  io.make_folders(folder)

  // Runs that share a folder take turns to replace its files, so that they're all from one run.
  var lock: io.Lock? = none
  file_changes.save_by_writer("{folder}/paths.csv", paths => {
    file_changes.save_by_writer("{folder}/errors.csv", errors => {
      write_paths(edit survey, edit paths, edit errors)
      lock = io.lock("{folder}/")
      io.remove("{folder}/summary.txt")
    })
  })

  curves = outline.curves(survey.grid, survey.stretches)
  summary = describe(survey, curves)
  io.save_with("{folder}/boundary.csv", add => tables.write_boundary(survey, add))
  io.save_with("{folder}/outline.csv", add => tables.write_outline(survey, curves, add))
  io.save_with("{folder}/orbits.csv", add => tables.write_orbits(survey, add))
  io.save_with("{folder}/shadow.svg", add => picture.draw(survey, curves, add))
  io.save("{folder}/summary.txt", summary)
  _ = take lock
  summary
}
