// The reports that have a row for a path. They can be huge, so they're written as the paths end.
import cores
import file_changes { Writer }
import io
import ./crew
import ./drafts { Draft }
import ./flight { Limits }
import ./path_rows { PathRows }
import ./survey { Survey }

pub table PathReport | file_name: Str | heading: Str {
  paths              | "paths.csv"    | path_rows.path_heading
  errors             | "errors.csv"   | path_rows.path_heading
  bound              | "bound.csv"    | path_rows.bound_heading
}

// The ones that a survey makes.
pub fn wanted(limits: Limits) -> List<PathReport> {
  if limits.bound is none { [:paths, :errors] } else { [:paths, :errors, :bound] }
}

// Carries out the survey. There's a draft for each report that's wanted, in that order.
pub fn write(edit survey: Survey, edit drafts: List<Draft>) {
  reports = wanted(survey.method.limits)
  for index, report in reports { drafts[index].writer.add(report.heading) }

  with PathFiles = PathWriters { reports, drafts: replace(edit drafts, []) } {
    crew.complete(edit survey, cores.count(), rows => PathFiles.add(rows))
    drafts = PathFiles.release(survey.handed_out)
  }
}

// Holds the drafts while the cores share them.
type PathWriters { reports: List<PathReport>, drafts: List<Draft>, written: Int = 0 }
  claim @reports == [:paths, :errors] or @reports == [:paths, :errors, :bound]

locked port PathFiles = PathWriters { add, release }

fn PathWriters.add(edit self, rows: PathRows) fails io.Error {
  require rows.first_path == @written
  require @reports.has(:bound) or rows.bound.bytes.is_empty()

  // Each report gets its part of the rows, and nothing else is written.
  claim if succeeds {
    Writer.add.calls.size == 1 + rows.errors.size + Int(@reports.has(:bound))
      and every index, report in @reports { has_part(@drafts[index].writer, report, rows) }
  }

  for done, report in @reports {
    // This follows their order, which is paths, errors and bound.
    invariant Writer.add.calls.size
      == Int(done > 0) + (if done > 1 { rows.errors.size } else { 0 }) + Int(done > 2)

    add_part(edit @drafts[done].writer, report, rows)
  }

  @written += rows.count
}

fn add_part(edit writer: Writer, report: PathReport, rows: PathRows) {
  claim if succeeds {
    has_part(writer, report, rows)
      and Writer.add.calls.size == if report is :errors { rows.errors.size } else { 1 }
  }

  match report {
    :paths => writer.add(rows.paths.bytes)
    :errors => for (start, end) in rows.errors { writer.add(rows.paths.bytes[start..end]) }
    :bound => writer.add(rows.bound.bytes)
  }
}

fn PathWriters.release(edit self, path_count: Int) -> List<Draft> {
  require @written == path_count

  replace(edit @drafts, [])
}

spec fn has_part(writer: Writer, report: PathReport, rows: PathRows) -> Bool {
  match report {
    :paths => was_added(writer, rows.paths.bytes)
    :errors => every (start, end) in rows.errors {
      start <= end <= rows.paths.bytes.size and was_added(writer, rows.paths.bytes[start..end])
    }
    :bound => was_added(writer, rows.bound.bytes)
  }
}

spec fn was_added(writer: Writer, bytes: [u8]) -> Bool {
  any Writer.add(to, data) returned _ { to.name == writer.name and data == bytes }
}
