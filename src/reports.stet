// Saves a survey's reports in a folder, in an order that keeps the folder whole.
import cores
import file_changes
import file_details
import io { Folder }
import ./drafts { with_drafts }
import ./outline { Curve }
import ./path_reports { PathReport }
import ./picture
import ./summary { describe }
import ./survey { Survey }
import ./syncing { while_syncing_drafts }
import ./tables

// Carries out the survey, and returns its summary.
pub fn save(take survey: Survey, path: Path) -> Text {
  folder = Folder.open_or_create(path)
  wanted = path_reports.wanted(survey.method.limits)
  unwanted = PathReport.all.filter(report => not wanted.has(report))

  // An unwanted report gets no new draft, which would have removed one that a killed run left.
  if not unwanted.is_empty() { _ = file_changes.remove_temps(path) }

  var summary = ""
  with_drafts(folder, wanted.map(report => report.file_name), path_drafts => {
    // The old reports stay as they are until the last path has ended.
    while_syncing_drafts(folder, () => path_reports.write(edit survey, edit path_drafts))
    fail_if_moved(folder, path)

    // Runs that share a folder take turns from here on, so that its reports are all from one run.
    _lock = folder.lock()

    // The summary is removed first and saved last, so a folder that has one holds a whole set.
    folder.remove("summary.txt")
    for report in unwanted { folder.remove(report.file_name, durable: false) }  // A commit syncs.
    for edit draft in reverse path_drafts { draft.commit() }

    curves = outline.curves(survey.grid, survey.stretches, survey.ledger)
    summary = describe(survey, curves)
    _ = cores.map(Late.all, report => save_late(report, survey, curves, folder))
    drafts.save(folder, "summary.txt", add => add(summary))
  })

  summary
}

fn fail_if_moved(folder: Folder, path: Path) {
  found = file_details.metadata(path, follow: true)
  if found is some(there) and there.is_same_file(file_details.metadata_of(folder)) { return }

  fail io.Error {
    path: "{folder.name} (it was moved or replaced during the run)",
    reason: :changed,
  }
}

// The reports that can only be made once the survey is complete, longest first.
table Late | file_name: Str {
  boundary | "boundary.csv"
  picture  | "shadow.svg"
  outline  | "outline.csv"
  orbits   | "orbits.csv"
}

fn save_late(report: Late, survey: Survey, curves: [Curve], folder: Folder) {
  proved require outline.edge_the_shadow(curves, survey.ledger)
  proved require outline.have_no_repeats(curves, survey.grid)

  drafts.save(folder, report.file_name, add => match report {
    :boundary => tables.write_boundary(survey, add)
    :picture => picture.draw(survey, curves, add)
    :outline => tables.write_outline(survey, curves, add)
    :orbits => tables.write_orbits(survey, add)
  })
}
