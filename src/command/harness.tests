// Runs the real main on a simulated machine, and reads back the reports that it saves in `o`.
import csv
import server/scenarios { main_host, read_file, run_command }
import /src/main

pub fn with_tool(scene: fn()) {
  scenarios.run(main.main, autostart: false, files: [("file", "")], scene)
}

pub fn survey_with(arguments: Str) {
  run = run_command("--out o {arguments}")
  expect (run.exit_code, run.stderr) == (0, "")
}

const recorded_summaries: Str = embed "summaries.txt"

pub fn recorded_summary(arguments: Str) -> Text {
  after = recorded_summaries.cut_text("\n$ {arguments}\n").1
  (after else panic("summaries.txt has no such survey")).cut_text("\n$ ").0
}

// Runs a survey, and expects all that it prints to be as in summaries.txt. The test can then go on
// to the part that it's about.
pub fn survey_as_recorded(arguments: Str) {
  run = run_command("--out o {arguments}")
  expect (run.exit_code, run.stdout) == (0, recorded_summary(arguments))
}

pub fn report(name: Str) -> Text { read_file("o/{name}") else panic("the report is missing") }

pub fn column(name: Str, heading: Str) -> List<Text> {
  rows = csv.rows(report(name), ',') catch _ { panic("the report isn't CSV") }
  at = rows[0].find_where(cell => cell == heading) else panic("the column is missing")
  rows[1..].map(row => row[at])
}

pub fn numbers(name: Str, heading: Str) -> List<F64> {
  column(name, heading).map(cell => cell.to_float() else panic("the cell isn't a number"))
}

pub fn summary_says(words: Str) -> Bool { report("summary.txt").contains(words) }

pub data Counts { grid: Int, refining: Int }

// An outcome's line of the summary's table.
pub fn counted(outcome: Str) -> Counts {
  summary = report("summary.txt")
  line =
    summary.lines().first_where(each => each.starts_with(outcome)) else panic("it's not listed")
  counts = line.words().filter_map(word => word.to_int())
  Counts { grid: counts[0], refining: counts[1] }
}

// The name and contents of each file in a folder, drafts included.
pub fn files_in(folder: Str) -> Map<Text, Text> {
  var files = Map<Text, Text>()
  for path, contents in main_host().edit_disk(disk => copy disk.files) {
    if path.strip_prefix("{folder}/") is some(name) { files[name] = contents.utf8_lossy() }
  }

  files
}
