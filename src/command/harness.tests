// Runs the real main on a simulated machine, and reads back the reports that it saves in `o`.
import csv
import server/scenarios { read_file, run_command }
import /src/main

pub fn with_tool(scene: fn()) {
  scenarios.run(main.main, autostart: false, files: [("file", "")], scene)
}

pub fn survey_with(arguments: Str) {
  run = run_command("--out o {arguments}")
  expect (run.exit_code, run.stderr) == (0, "")
}

const recorded_summaries: Str = embed "summaries.txt"

// Runs a survey, and expects all that it prints to be as in summaries.txt. The test can then go on
// to the part that it's about.
pub fn survey_as_recorded(arguments: Str) {
  (_, some(rest)) =
    recorded_summaries.cut_text("\n$ {arguments}\n") else panic("summaries.txt has no such survey")
  run = run_command("--out o {arguments}")
  expect (run.exit_code, run.stdout) == (0, rest.cut_text("\n$ ").0)
}

pub fn report(name: Str) -> Text { read_file("o/{name}") else panic("the report is missing") }

pub fn column(name: Str, heading: Str) -> List<Text> {
  rows = csv.rows(report(name), ',') catch _ { panic("the report isn't CSV") }
  at = rows[0].find_where(cell => cell == heading) else panic("the column is missing")
  rows[1..].map(row => row[at])
}

pub fn numbers(name: Str, heading: Str) -> List<F64> {
  column(name, heading).map(cell => cell.to_float() else panic("the cell isn't a number"))
}

pub fn summary_says(words: Str) -> Bool { report("summary.txt").contains(words) }

pub data Counts { grid: Int, refining: Int }

// An outcome's line of the summary's table.
pub fn counted(outcome: Str) -> Counts {
  summary = report("summary.txt")
  line =
    summary.lines().first_where(each => each.starts_with(outcome)) else panic("it's not listed")
  counts = line.words().filter_map(word => word.to_int())
  Counts { grid: counts[0], refining: counts[1] }
}
