// These tests run the real main on a simulated machine.
import csv
import file_details
import random
import sim
import server/scenarios { check_concurrent, main_host, read_file, run_command, write_file }
import ./reference/reports as reference { plain_reports }
import ./launch { Source }
import ./samples {
  OneTo, ZeroTo, any_far_particle, any_hole, any_launch, any_orbiter, any_plan, any_scaled_hole,
  one_view,
}

fn with_tool(scene: fn()) {
  scenarios.run(main, autostart: false, files: [("file", "")], scene)
}

fn survey_with(arguments: Str) {
  run = run_command("--out o {arguments}")
  expect (run.exit_code, run.stderr) == (0, "")
}

fn report(name: Str) -> Text { read_file("o/{name}") else panic("the report is missing") }

fn column(name: Str, heading: Str) -> List<Text> {
  rows = csv.rows(report(name), ',') catch _ { panic("the report isn't CSV") }
  at = rows[0].find_where(cell => cell == heading) else panic("the column is missing")
  rows[1..].map(row => row[at])
}

fn numbers(name: Str, heading: Str) -> List<F64> {
  column(name, heading).map(cell => cell.to_float() else panic("the cell isn't a number"))
}

test "each path of the grid gets a row" with scenarios {
  with_tool(() => {
    survey_with("--spin 0.9 --radius 20 -x -10:20:4 -y 2 --refine 0")
    expect column("paths.csv", "x") == ["-10", "0", "10", "20"]
    expect column("paths.csv", "outcome") == ["escaped", "captured", "captured", "escaped"]
    expect column("errors.csv", "path").is_empty()
  })
}

test "a particle in a stable orbit is in the error report as unfinished" with scenarios {
  with_tool(() => {
    survey_with("--spin 0 --mass 2 --radius 54 --speed 0.2 -x -90 -y 0 --max-steps 500")
    expect report("errors.csv") == report("paths.csv")
    expect column("errors.csv", "outcome") == ["unfinished"]
    expect column("errors.csv", "steps") == ["500"]
    expect numbers("errors.csv", "last_radius")[0].is_near(54.0, 1e-9)
    expect numbers("errors.csv", "energy")[0].is_near(25.0 / (27.0 * 24.0).sqrt(), 1e-12)
    expect numbers("errors.csv", "angular_momentum")[0].is_near(27.0 / 24.0.sqrt(), 1e-12)
  })
}

test "a distant particle that's just short of the escape speed falls back" with scenarios {
  with_tool(() => {
    survey_with("--spin 0 --radius 5e11 --speed 0.0000019999995 -x 180 -y 0")  // It needs 0.000002.
    expect column("paths.csv", "outcome") == ["captured"]
  })
}

test "a particle that has exactly the escape speed escapes" with scenarios {
  with_tool(() => {
    survey_with("--spin 0 --radius 312.5 --speed 0.08 -x 90 -y 0")
    expect column("paths.csv", "outcome") == ["escaped"]
  })
}

test "a distant particle that barely escapes passes the hole only once" with scenarios {
  with_tool(() => {
    survey_with("--spin 0 --radius 2e14 --speed 1e-7 -x 4e-5:1e-4:8 -y 0 --tolerance 1e-13")
    expect column("paths.csv", "outcome") == List.filled(8, "escaped")
    expect column("paths.csv", "orbits") == List.filled(8, "1")
  })
}

test "a very slow particle's shadow has an impact parameter of 4 over its speed" with scenarios {
  with_tool(() => {
    survey_with("--spin 0 --radius 1e24 --speed 1e-8 -x 0:1e-13:2 -y 0 --refine 24")
    expect numbers("outline.csv", "alpha")[0].is_near(4e8, 1e3)
  })
}

test "a path that drifts is in the error report, whether or not a retry saves it" with scenarios {
  with_tool(() => {
    survey_with("--spin 1 --radius 20 -x 0:-5.42:2 -y 0")
    expect column("errors.csv", "path") == ["1"]
    expect column("errors.csv", "outcome") == ["captured"]
    expect column("errors.csv", "orbits") == ["6"]
    expect column("errors.csv", "retries") == ["1"]

    survey_with("--spin 1 --radius 20 -x -5.42 -y 0 --retries 0")
    expect column("errors.csv", "outcome") == ["unreliable"]
    expect numbers("errors.csv", "energy_drift")[0] > 1e-8
  })
}

test "a path whose numbers overflow is reported as unreliable" with scenarios {
  with_tool(() => {
    survey_with("--spin 0.5 --radius 1e200 -x 5 -y 5")
    expect column("errors.csv", "outcome") == ["unreliable"]
  })
}

test "the paths that refine a boundary are listed after the grid's" with scenarios {
  with_tool(() => {
    survey_with("--spin 0 --radius 6 -x 0:80:2 -y 0 --refine 2")  // The shadow ends at 45 degrees.
    expect column("paths.csv", "x") == ["0", "80", "40", "60"]
    expect column("paths.csv", "stage") == ["grid", "grid", "refinement", "refinement"]
    expect report("boundary.csv").lines() == [
      "radius,inclination,speed,x,y,inner,outer,inner_path,outer_path",
      "6,90,1,50,0,captured,escaped,2,3",
    ]
  })
}

test "a pair that splits at its last halving still gets a row for each half" with scenarios {
  with_tool(() => {
    survey_with("--spin 0 --radius 10 --speed 0.25:0.5:2 -x 90 -y 0 --refine 1 --max-steps 500")
    expect report("boundary.csv").lines()[1..] == [
      "10,90,0.3125,90,0,captured,unfinished,0,2",
      "10,90,0.4375,90,0,unfinished,escaped,2,1",
    ]
  })
}

test "the outline goes once around the shadow, and says how sure each point is" with scenarios {
  with_tool(() => {
    survey_with("--spin 0 --radius 6 -x -80:80:3 -y -80:80:3 --refine 3")
    expect column("outline.csv", "x") == ["-45", "0", "45", "0", "-45"]
    expect column("outline.csv", "y") == ["0", "-45", "0", "45", "0"]
    expect column("outline.csv", "gap").all(gap => gap == "10")
    expect column("outline.csv", "outer").all(outer => outer == "escaped")
    expect numbers("outline.csv", "alpha")[0].is_near(-(27.0.sqrt()), 1e-12)
    expect numbers("outline.csv", "beta")[1].is_near(-(27.0.sqrt()), 1e-12)
  })
}

test "with too few steps for any path, there's no shadow" with scenarios {
  with_tool(() => {
    survey_with("--spin 0.9 --resolution 3 --max-steps 1")
    expect column("paths.csv", "outcome") == List.filled(9, "unfinished")
    expect column("outline.csv", "x").is_empty()
  })
}

test "orbits are counted for each source and outcome" with scenarios {
  with_tool(() => {
    // The widest make 2.03 turns.
    survey_with("--spin 0 --radius 6:600:2 -x -45.001:45.001:5 -y 0")
    expect report("orbits.csv").lines() == [
      "radius,inclination,speed,outcome,orbits,paths",
      "6,90,1,captured,0,3",
      "6,90,1,escaped,2,2",
      "600,90,1,captured,0,1",
      "600,90,1,escaped,0,4",
    ]
  })
}

test "the summary is printed and saved, and its counts are those of the paths" with scenarios {
  with_tool(() => {
    printed = run_command("-o o --spin 1 --radius 20 -x -20:20:3 -y 0 --retries 0").stdout
    expect printed == report("summary.txt")
    expect printed.contains("Shadow outline: 2 points")
    expect printed.contains("may be larger at 1 of them") and printed.contains("runs off the side")

    (stages, outcomes) = (column("paths.csv", "stage"), column("paths.csv", "outcome"))
    for line in printed.lines()[3..7] {
      words = line.words().list()
      for at, stage in ["grid", "refinement"] {
        rows =
          List.filled_by(stages.size, row => stages[row] == stage and outcomes[row] == words[0])
        expect words[at + 1] == "{rows.count(matches => matches)}"
      }
    }
  })
}

const recorded_summaries: Str = embed "command/summaries.txt"

// Runs a survey, and expects all that it prints to be as in summaries.txt. The test can then go on
// to the part that it's about.
fn survey_as_recorded(arguments: Str) {
  (_, some(rest)) =
    recorded_summaries.cut_text("\n$ {arguments}\n") else panic("summaries.txt has no such survey")
  run = run_command("--out o {arguments}")
  expect (run.exit_code, run.stdout) == (0, rest.cut_text("\n$ ").0)
}

fn summary_says(words: Str) -> Bool { report("summary.txt").contains(words) }

data Counts { grid: Int, refining: Int }

// An outcome's line of the summary's table.
fn counted(outcome: Str) -> Counts {
  summary = report("summary.txt")
  line =
    summary.lines().first_where(each => each.starts_with(outcome)) else panic("it's not listed")
  counts = line.words().filter_map(word => word.to_int())
  Counts { grid: counts[0], refining: counts[1] }
}

test "a whole-sky survey finds one round shadow, and counts no repeats" with scenarios {
  set_time_limit(120s)
  with_tool(() => {
    survey_as_recorded("--spin 0 --radius 2.5")
    expect summary_says("156 points on 1 curve.")
    expect summary_says("left out of the grid's counts: 1,016.")
  })
}

test "retries and drifts still cover the repeats" with scenarios {
  set_time_limit(120s)
  with_tool(() => {
    survey_as_recorded("--spin 0.9 --radius 10 --speed 0.3 --resolution 11")
    expect summary_says("Paths retried with smaller steps: 66.")
    expect summary_says("left out of the grid's counts: 40.")
  })
}

test "an outline that crosses into the repeats is cut there" with scenarios {
  set_time_limit(120s)
  with_tool(() => {
    survey_as_recorded("--spin 0 --radius 2.0005")
    expect summary_says("244 points on 8 curves.") and summary_says("runs off the side")
  })
}

test "a field that's given has no repeats" with scenarios {
  set_time_limit(120s)
  with_tool(() => {
    survey_as_recorded("--spin 0 --radius 2.5 -x -180:180:65 -y -180:180:65")
    expect not summary_says("Repeated directions")
  })
}

test "refining follows both edges of a band of orbits" with scenarios {
  with_tool(() => {
    survey_as_recorded("--spin 0 --radius 8 --speed 0.1:0.9:2 -x 90 -y 0")
    expect column("boundary.csv", "inner") == ["captured", "unfinished"]
    expect column("boundary.csv", "outer") == ["unfinished", "escaped"]
  })
}

test "a shadow that only refining meets has both edges followed, and no outline" with scenarios {
  with_tool(() => {
    survey_as_recorded("--spin 0.9 --radius 10 --speed 0.445 -x -90:90:2 -y 0")
    expect column("boundary.csv", "inner") == ["captured", "captured"]
    expect summary_says("Shadow outline: none found")
  })
}

test "neighbors that are repeats split too" with scenarios {
  set_time_limit(120s)
  with_tool(() => {
    survey_as_recorded("--spin 0 --radius 8 --speed 0.1:0.9:2 --resolution 5")
    expect counted("unfinished") == Counts { grid: 0, refining: 164 }
  })
}

test "a barely unbound particle is captured on its way in, and escapes on its way out"
    with scenarios {
  with_tool(() => {
    survey_as_recorded("--spin 0 --radius 2e14 --speed 1e-7 -x 0:180:2 -y 0 --refine 0")
    expect column("paths.csv", "outcome") == ["captured", "escaped"]
  })
}

test "both edges of a band of bound orbits are found" with scenarios {
  with_tool(() => {
    survey_as_recorded("--spin 0 --radius 10 --speed 0.1:0.9:2 -x 90 -y 0 --bound 2")
    expect column("boundary.csv", "inner") == ["captured", "bound"]
    expect column("boundary.csv", "outer") == ["bound", "escaped"]
    expect numbers("boundary.csv", "speed").map(speed => speed.to_fixed(7))
      == ["0.3333313", "0.4472107"]
    expect column("errors.csv", "path").is_empty()
  })
}

test "the outline beside bound orbits is gold and undoubted" with scenarios {
  with_tool(() => {
    survey_as_recorded("--spin 0.9 --radius 10 --speed 0.3 --resolution 11 --bound 3")
    expect not summary_says("may be larger")
    expect column("outline.csv", "outer").all(outer => outer == "bound")
    expect report("orbits.csv").ends_with("10,90,0.3,bound,3,10\n")
    svg = report("shadow.svg")
    expect svg.contains(">bound<") and svg.contains("stroke='gold'")
    expect not svg.contains("stroke='white'")
  })
}

fn expect_bound_rows(rounded: [Str]) {
  lines = report("bound.csv").lines().map(line => "{line}")
  expect lines[0] == "path,periapsis,apoapsis,eccentricity,tilt,period,periapsis_shift,node_shift"
  expect lines.size == 1 + rounded.size
  for at, heading in lines[0].split(',').list() {
    for row, found in numbers("bound.csv", heading) {
      wanted = rounded[row].split(',').get(at)?.to_float() else panic("the case has a number there")
      expect found.is_near(wanted, 1e-7 * max(wanted, 1.0))
    }
  }
}

test "prograde, polar and retrograde orbits are bound" with scenarios {
  with_tool(() => {
    survey_as_recorded(
      "--mass 2 --spin 0.9 --radius 24 --inclination 60 --speed 0.34 -x -60:60:3 -y 70 --bound 5"
    )
    expect_bound_rows([
      "0,23.914435,48.528649,0.3397731,55.620481,1151.2669,67.087269,11.192996",
      "1,16.772905,47.228194,0.4758557,90,1034.7175,136.12039,21.215618",
      "2,23.755985,32.873979,0.1610101,124.38309,941.57441,165.93663,19.801114",
    ])
  })
}

test "a circular orbit is bound" with scenarios {
  with_tool(() => {
    survey_as_recorded("--spin 0 --radius 10 --speed 0.3535533905932738 -x 90 -y 0 --bound 1")
    expect_bound_rows(["0,10,10,0,180,314.15927,209.20998,0"])
  })
}

test "a trapped particle with too few steps is unfinished" with scenarios {
  with_tool(() => {
    survey_as_recorded(
      "--spin 0.9 --radius 2800 --speed 0.026 -x -60 -y 67 --bound 5 --max-steps 400"
    )
    expect column("paths.csv", "outcome") == ["unfinished"]
    expect_bound_rows([])
  })
}

test "a bound path that was retried is in the error report" with scenarios {
  with_tool(() => {
    survey_as_recorded(
      "--spin 0.9 --radius 2800 --speed 0.026 -x -60 -y 67 --bound 100 --max-steps 100000"
    )
    expect column("errors.csv", "outcome") == ["bound"]
  })
}

test "the summary warns when a half meets yet another outcome" with scenarios {
  with_tool(() => {
    survey_as_recorded("--spin 0.9 --radius 10 --speed 0.445 -x -180:90:2 -y 0 --bound 2")
    expect summary_says("more than two edges between them: 1.")
    expect column("boundary.csv", "inner") == ["captured", "bound"]
    expect column("boundary.csv", "outer") == ["escaped", "captured"]
    expect numbers("boundary.csv", "x").map(x => x.to_fixed(5)) == ["-173.34435", "68.22441"]
    expect column("outline.csv", "x") == column("boundary.csv", "x")[..1]
  })
}

test "an escape radius applies to refining paths too" with scenarios {
  with_tool(() => {
    survey_as_recorded("--spin 0.9 --resolution 5 --refine 4 --escape-radius 50")
    expect summary_says("Escape radius 50") and counted("escaped").refining == 27
  })
}

test "a path that never comes within the escape radius stops after its closest approach"
    with scenarios {
  with_tool(() => {
    survey_as_recorded("--spin 0 -x 20 -y 0 --escape-radius 10")
    expect column("paths.csv", "steps") == ["37"]
    expect numbers("paths.csv", "turns")[0].to_fixed(6) == "0.216160"
    expect numbers("paths.csv", "last_radius")[0].to_fixed(5) == "16.35157"
  })
}

test "a particle that's launched outward beyond the escape radius takes no steps" with scenarios {
  with_tool(() => {
    survey_as_recorded(
      "--mass 2 --spin 0.9 --radius 60 --inclination 60 --speed 0.7:0.9:2 "
        + "-x 0:150:3 -y 0 --refine 6 --escape-radius 25.5"
    )
    for path in [2, 5] {
      cells = ["x", "steps", "turns", "last_radius"].map(name => column("paths.csv", name)[path])
      expect cells == ["150", "0", "0", "60"]
    }
  })
}

test "a path may pass the escape radius on its last step" with scenarios {
  with_tool(() => {
    survey_as_recorded("--spin 0 -x 8 -y 0 --max-steps 99 --escape-radius 20")
    expect column("paths.csv", "outcome") == ["escaped"]
    expect numbers("paths.csv", "last_radius")[0].to_fixed(5) == "20.14923"
  })
}

test "a path that's a step short of the escape radius is unfinished" with scenarios {
  with_tool(() => {
    survey_as_recorded("--spin 0 -x 8 -y 0 --max-steps 98 --escape-radius 20")
    expect column("paths.csv", "outcome") == ["unfinished"]
  })
}

test "a whole sky from within the escape radius still has its repeats" with scenarios {
  with_tool(() => {
    survey_as_recorded("--spin 0.9 --radius 5 --resolution 9 --refine 0 --escape-radius 10")
    expect summary_says("left out of the grid's counts: 32.")
  })
}

test "a distant shadow is found with the least escape radius" with scenarios {
  with_tool(() => {
    survey_as_recorded(
      "--spin 0.94 --radius 1000 --inclination 17 --resolution 12 --refine 0 --escape-radius 10"
    )
    expect summary_says("26 points on 1 curve.")
  })
}

test "an escape radius of exactly 10 masses is allowed, and is written as a mass is"
    with scenarios {
  (mass, radius) = each(("0.07", "0.7"), ("0.7", "7"), ("1.1e-11", "1.1e-10"), ("2e30", "2e31"))
  with_tool(() => {
    survey_with("--spin 0 --resolution 1 --mass {radius}")
    written = report("summary.txt").cut(',').0.replace("Mass", "Escape radius")
    survey_with("--spin 0 --resolution 1 --mass {mass} --escape-radius {radius}")
    expect report("summary.txt").lines()[1] == written
  })
}

test "the summary says that more steps won't help a path that drifted loose" with scenarios {
  with_tool(() => {
    survey_as_recorded("--spin 0.9 --radius 2e6 --speed 0.001 -x 45 -y 0 --max-steps 2000000")
    expect summary_says("drifted loose: 1. More steps won't help")
  })
}

test "a smaller tolerance keeps that path from drifting loose" with scenarios {
  with_tool(() => {
    survey_as_recorded(
      "--spin 0.9 --radius 2e6 --speed 0.001 -x 45 -y 0 --bound 12 --tolerance 1e-11"
    )
    expect column("paths.csv", "outcome") == ["bound"] and not summary_says("drifted loose")
  })
}

test "each position and speed with no capture in the middle is counted" with scenarios {
  set_time_limit(120s)
  with_tool(() => {
    survey_as_recorded(
      "--spin 0.9 --radius 20:20000:3 --speed 0.009:1:2 --bound 1 --resolution 8 --refine 2"
    )
    expect summary_says("no capture next to the hole's direction: 2.")
  })
}

test "the summary gives the loose paths before the missed middles" with scenarios {
  set_time_limit(120s)
  with_tool(() => {
    survey_as_recorded(
      "--spin 0.9 --radius 2e6 --speed 0.001 --bound 2 --resolution 6 --refine 3 --integrator plain"
    )
    expect summary_says("--tolerance may.\nPositions and speeds with no capture")
    expect summary_says("drifted loose: 52.")
  })
}

test "the middle isn't checked if either direction is given" with scenarios {
  with_tool(() => {
    survey_as_recorded("--spin 0.9 --radius 20000 --speed 0.009 --bound 1 --resolution 8 -y 0")
    expect not summary_says("next to the hole's direction")
  })
}

test "the counts at a spin of 1 are off by what README.md says" with scenarios {
  (options, orbits) = each(("-x -30.52734375", "19759"), ("-x -30.5786 --tolerance 1e-7", "28488"))
  with_tool(() => {
    survey_with("--spin 1 --radius 1.0003 -y 20 {options}")
    expect column("paths.csv", "outcome") == ["captured"]
    expect column("paths.csv", "orbits") == [orbits]
    expect column("errors.csv", "path").is_empty()
  })
}

test "a run without --bound removes an earlier bound.csv, and never mentions it" with scenarios {
  with_tool(() => {
    orbiting = "--spin 0 --radius 10 --speed 0.35 -x 0:90:2 -y 0 --max-steps 300"
    survey_with("{orbiting} --bound 1")
    expect column("bound.csv", "path")[0] == "1"

    survey_with(orbiting)
    expect read_file("o/bound.csv") is none
    for name in ["summary.txt", "shadow.svg", "orbits.csv", "paths.csv", "outline.csv"] {
      expect not report(name).contains("bound")
    }
  })
}

test "a run that can't replace or remove bound.csv fails" with scenarios {
  with_tool(() => {
    write_file("o/bound.csv/in-the-way", "")
    run = run_command("-o o --spin 0 -x 0 -y 0 {each("", "--bound 1")}")
    expect run.exit_code == 1 and run.stderr.contains("bound.csv")
    expect read_file("o/summary.txt") is none
  })
}

test "a run that can't save all of its reports leaves no summary" with scenarios {
  with_tool(() => {
    write_file("o/summary.txt", "from an earlier run")
    write_file("o/orbits.csv/in-the-way", "")
    run = run_command("-o o --spin 0 -x 0 -y 0")
    expect run.exit_code == 1 and run.stderr.contains("orbits.csv") and run.stdout == ""
    expect read_file("o/summary.txt") is none
  })
}

table Mistake       | arguments: Str                      | complaint: Str {
  no_spin           | ""                                  | "--spin is needed"
  naked_singularity | "--spin 1.01"                       | "from -1 to 1"
  no_mass           | "--spin 0 --mass 0"                 | "above 0"
  huge_mass         | "--spin 0 --mass 1e308"             | "finite"
  on_horizon        | "--spin 0 --mass 3 --radius 10:6:2" | "outside the horizon"
  negative_radius   | "--spin 0 --radius -10"             | "outside the horizon"
  past_the_pole     | "--spin 0 --inclination 0:181:3"    | "from 0 to 180"
  faster_than_light | "--spin 0 --speed 1.5"              | "from 0 to 1"
  half_a_span       | "--spin 0 -x 1:2"                   | "FIRST:LAST:COUNT"
  no_tolerance      | "--spin 0 --tolerance 0"            | "above 0 and below 1"
  no_steps          | "--spin 0 --max-steps 0"            | "at least 1"
  no_orbits         | "--spin 0.9 --speed 0.3 --bound 0"  | "--bound"
  half_an_orbit     | "--spin 0 --bound 1.5"              | "--bound"
  endless_grid      | "--spin 0 --resolution 9000000000"  | "more paths than"
}

test "a mistake in the options exits with 2, and writes nothing" with scenarios {
  with_tool(() => {
    for mistake in Mistake.all {
      run = run_command("--out o {mistake.arguments}")
      expect run.exit_code == 2
      expect run.stderr.contains(mistake.complaint)
    }

    expect read_file("o/paths.csv") is none
  })
}

test "an escape radius that's under 10 masses or isn't finite exits with 2" with scenarios {
  with_tool(() => {
    for radius in ["19.5", "19.999999999999996", "0", "-20", "inf", "nan", "1e999", "far"] {
      run = run_command("--mass 2 --spin 0.9 --escape-radius {radius} --out o")
      expect (run.exit_code, run.stdout) == (2, "") and run.stderr.contains("--escape-radius")
    }

    expect read_file("o/paths.csv") is none
  })
}

test "a folder that can't be made exits with 1" with scenarios {
  with_tool(() => { expect run_command("--spin 0 --out file/o").exit_code == 1 })
}

test "two surveys that share a folder don't mix their reports" with scenarios {
  set_time_limit(120s)
  other = each("-x 9 --max-steps 1", "--radius 10 --speed 0.35 -x 90 --bound 1")
  with_tool(() => check_concurrent("-o o --spin 0 -x 0 -y 0", "-o o --spin 0 -y 0 {other}"))
}

// What a user may do while `o` is a link to `a`. After that, `a`'s files are in `kept`, and `o`
// leads to `newcomer`. Either is empty if there's no such folder.
table Meddling     | kept: Str | newcomer: Str {
  move             | "old"     | ""
  move_and_replace | "old"     | "a"
  remove           | ""        | "a"
  relink           | "a"       | "b"
}

fn meddle(command: Str) -> u8 {
  {
    match Meddling.from_name(command) {
      some(:move | :move_and_replace) => io.rename("a", "old")
      some(:remove) => io.remove_tree("a")
      some(:relink) => {
        io.remove("o")
        file_details.make_symlink("b", "o")
      }
      none => file_details.make_symlink("a", "o")
    }
  } catch _ {
    return 1
  }

  0
}

// The name and contents of each file in a folder, drafts included.
fn files_in(folder: Str) -> Map<Text, Text> {
  var files = Map<Text, Text>()
  for path, contents in main_host().edit_disk(disk => copy disk.files) {
    if path.strip_prefix("{folder}/") is some(name) { files[name] = contents.utf8_lossy() }
  }

  files
}

fn plant_survey(folder: Str) -> Map<Text, Text> {
  for name in "paths errors bound boundary outline orbits".words() {
    write_file("{folder}/{name}.csv", "from {folder}")
  }

  for name in ["shadow.svg", "summary.txt"] { write_file("{folder}/{name}", "from {folder}") }
  files_in(folder)
}

const max_file_operations = 125

test "whenever its folder is replaced, a run changes only one folder, and mixes no reports"
    with scenarios {
  set_time_limit(120s)
  meddling = each(Meddling.all)
  options = "--spin 0 -x 0 -y 0 --max-steps 1 {each("", "--bound 1")}"
  operation = each(1..=max_file_operations)
  scenarios.run(main, autostart: false, other_programs: meddle, () => {
    expect run_command("-o alone {options}").exit_code == 0
    (own, earlier) = (files_in("alone"), plant_survey("a"))
    expect run_command("", program: "link").exit_code == 0

    (run, pause) = sim.pause_at_file_operation(
      operation,
      1m,
      () => run_command("-o o {options}"),
      _ => {
        found = files_in("a")
        expect run_command("", program: meddling.name).exit_code == 0
        (found, if meddling.newcomer == "" { Map() } else { plant_survey(meddling.newcomer) })
      },
    )

    if operation == max_file_operations { expect pause is none }  // So none was left out.
    (found, planted) = pause else return
    (kept, newcomer) = (files_in(meddling.kept), files_in(meddling.newcomer))
    if newcomer != planted {
      // Only a run that had touched nothing may start in the new folder.
      expect found == earlier and (kept == earlier or meddling is :remove)
      expect (run.exit_code, newcomer) == (0, own)
    } else if run.exit_code == 0 {
      expect kept == own or meddling is :remove
    } else {
      expect run.exit_code == 1 and run.stderr.starts_with("geodesics: \"o")
      expect kept == earlier or kept == own or not kept.has("summary.txt")
    }

    // No path is followed until both of these drafts have been made.
    has_draft = ["paths", "errors"].map(name => found.any((file, _) => file.starts_with(".{name}")))
    if has_draft == [true, false] and found.get("errors.csv") == earlier.get("errors.csv") {
      expect run.exit_code == 1 and (kept == earlier or meddling is :remove)
    }
  })
}

fn link_reports(_command: Str) -> u8 {
  {
    file_details.make_symlink("kept/all.csv", "o/paths.csv")
    file_details.make_symlink("./counts.csv", "o/orbits.csv")
  } catch _ {
    return 1
  }

  0
}

test "a report that's a link to a file in the folder is saved in that file" with scenarios {
  scenarios.run(main, autostart: false, other_programs: link_reports, () => {
    write_file("o/kept/all.csv", "from an earlier run")
    expect run_command("", program: "link").exit_code == 0
    survey_with("--spin 0 -x 0 -y 0")
    expect column("kept/all.csv", "outcome") == ["captured"]
    expect column("counts.csv", "paths") == ["1"]
  })
}

fn field_option(name: Str, field: Field) -> Text {
  match field {
    :given(span) => "{name} {span}"
    :fitted(count) => "--resolution {count}"
  }
}

fn expect_plain_reports(hole: Hole, plan: Plan, method: Method) {
  Method { limits, integrator, halvings } = method
  var options: List<Text> = [
    "--spin {hole.spin} --mass {hole.mass}",
    "--radius {plan.radius} --inclination {plan.inclination} --speed {plan.speed}",
    "--tolerance {limits.tolerance} --max-steps {limits.max_steps} --retries {limits.retries}",
    "--integrator {integrator} --refine {halvings}",
    field_option("-x", plan.x),
    field_option("-y", plan.y),
  ]

  if limits.bound is some(orbits) { options.push("--bound {orbits}") }
  if limits.escape_radius is some(radius) { options.push("--escape-radius {radius}") }
  with_tool(() => {
    survey_with(Set.of(options).keys().join(" "))
    for (name, contents) in plain_reports(hole, plan, limits, halvings) {
      expect (name, report(name)) == (name, contents)
    }
  })
}

test "every report of any survey is the plain version's, to the byte" (
  seed: u64,
  max_steps: OneTo<150>,
  digits: OneTo<9>,
  retries: ZeroTo<3>,
  halvings: ZeroTo<3>,
  integrator: Integrator,
) with scenarios {
  var rng = random.new(seed)
  hole = any_scaled_hole(edit rng)
  limits = Limits { tolerance: 0.1.powi(digits), max_steps, retries }
  expect_plain_reports(hole, any_plan(edit rng, hole), Method { limits, integrator, halvings })
}

test "a survey with an escape radius is the plain version's, to the byte" (
  seed: u64,
  digits: OneTo<9>,
  halvings: ZeroTo<3>,
  integrator: Integrator,
) with scenarios {
  var rng = random.new(seed)
  hole = any_scaled_hole(edit rng)
  escape_radius = (10.0 + 4.0 * rng.float()) * hole.mass
  limits = Limits { tolerance: 0.1.powi(digits), max_steps: 60, retries: 1, escape_radius }
  expect_plain_reports(hole, any_plan(edit rng, hole), Method { limits, integrator, halvings })
}

test "a survey across a band of bound orbits is the plain version's, to the byte" (
  seed: u64,
  integrator: Integrator,
) with scenarios {
  var rng = random.new(seed)
  hole = any_scaled_hole(edit rng)
  source = any_orbiter(edit rng).source
  plan = Plan {
    ..one_view(Source { ..source, radius: source.radius * hole.mass }, 1),
    speed: Span { first: source.speed, last: rng.float(), count: 2 },
    x: :given(Span { first: -180.0, last: 90.0, count: 2 + rng.below(3) }),
  }

  // So few steps leave bands of unfinished paths too, for the halves to meet.
  limits = Limits {
    tolerance: 1e-3,
    max_steps: 10 + rng.below(40),
    retries: 0,
    bound: 1 + rng.below(2),
  }

  expect_plain_reports(hole, plan, Method { limits, integrator, halvings: u8(rng.below(7)) })
}

test "a survey near the escape speed is the plain version's, to the byte" (
  seed: u64,
  integrator: Integrator,
) with scenarios {
  var rng = random.new(seed)
  hole = any_scaled_hole(edit rng, tiny: 3e-20, huge: 7e250)
  source = any_far_particle(edit rng, -(0.1.pow(14.0 * rng.float()))).source
  plan = one_view(Source { ..source, radius: source.radius * hole.mass }, 2 + rng.below(2))
  limits = Limits { tolerance: 1e-3, max_steps: 150 + rng.below(150), retries: 0 }
  expect_plain_reports(hole, plan, Method { limits, integrator, halvings: 1 })
}

test "a survey of slow particles with an even resolution is the plain version's, to the byte" (
  seed: u64,
) with scenarios {
  var rng = random.new(seed)
  source = any_orbiter(edit rng).source
  plan = Plan {
    ..one_view(source, 2 + 2 * rng.below(3)),
    radius: Span { first: source.radius, last: 3.0, count: 2 },
    speed: Span { first: source.speed, last: 0.5 * rng.float(), count: 2 },
  }

  limits = Limits { tolerance: 0.01, max_steps: 25, retries: 0 }
  expect_plain_reports(any_hole(edit rng), plan, Method { limits, halvings: 0 })
}

test "from any distance, the grid counts each direction once and says how many it left out" (
  seed: u64,
  resolution: OneTo<14>,
) with scenarios {
  var rng = random.new(seed)
  Source { radius, speed, .. } = any_launch(edit rng, Hole(0.0)).source
  with_tool(() => {
    survey_with(
      "--spin 0 --radius {radius} --speed {speed} --resolution {resolution} --max-steps 1"
    )
    (xs, ys) = (numbers("paths.csv", "x"), numbers("paths.csv", "y"))
    stages = column("paths.csv", "stage")
    for path, stage in stages {
      // A path that has gone past straight outward leaves on the other side from its aim.
      is_past = xs[path].hypot(ys[path]).to_radians().sin() < -1e-9
      expect stage == if is_past { "repeat" } else { "grid" }
    }

    counted = stages.count(stage => stage == "grid")
    left_out = resolution * resolution - counted
    summary = report("summary.txt")
    expect numbers("orbits.csv", "paths").sum() == F64(counted)
    expect summary.lines()[5].words().list()[..4] == ["unfinished", "{counted}", "0", "0"]
    expect summary.contains("grid's counts: {left_out}.") == (left_out > 0)
  })
}

test "a whole sky's reports are the plain version's, however near its edge the shadow comes" (
  seed: u64,
  halvings: ZeroTo<3>,
) with scenarios {
  var rng = random.new(seed)
  hole = any_hole(edit rng)
  radius = hole.horizon_radius() + 0.1.pow(3.0 * rng.float())
  plan = one_view(Source { ..any_launch(edit rng, hole).source, radius }, 2 + rng.below(7))
  limits = Limits { tolerance: 1e-3, max_steps: 60, retries: 0 }
  expect_plain_reports(hole, plan, Method { limits, halvings })
}

// How often the outcome changes along a survey whose paths differ on only one axis.
fn edges_on_line() -> Int {
  axes = ["radius", "inclination", "speed", "x", "y"].map(axis => numbers("paths.csv", axis))
  outcomes = column("paths.csv", "outcome")
  paths =
    List.filled_by(outcomes.size, path => path).sorted_by(path => axes.sum(axis => axis[path]))
  var in_order = paths.map(path => outcomes[path])
  in_order.dedup()
  in_order.size - 1
}

test "between two neighbors on any axis, every edge that's met has a row, or the summary warns" (
  seed: u64,
) with scenarios {
  var rng = random.new(seed)
  neighbors = [
    "--radius 6 -x 0:{100 + rng.below(80)}:2 -y 0",
    "--radius 6 -x 0 -y {100 + rng.below(80)}:0:2",
    "--radius 8 --speed 0.{5 + rng.below(5)}:0.1:2 -x 90 -y 0",
    "--radius 6 --inclination 0:90:2 -x -{25 + rng.below(15)} -y 0",
    "--radius 2.1:{5 + rng.below(20)}:2 -x 90 -y 0",
  ][rng.below(5)]
  limits = "--max-steps {40 + rng.below(120)} --refine {rng.below(9)}"
  with_tool(() => {
    survey_with("--spin 0.9 {neighbors} {limits}")
    outcomes = Set.of(column("paths.csv", "outcome")).size
    rows = column("boundary.csv", "inner").size
    expect rows == min(outcomes - 1, 2)
    expect report("summary.txt").contains("two edges between them: 1.") == (edges_on_line() > rows)
  })
}

test "infinities, NaNs and negative zeros are written as the plain version writes them"
    with scenarios {
  plan = one_view(Source { radius: 1e200, inclination: 90.0, speed: 1.0 }, 1)
  x = Span { first: 0.0, last: 5.0, count: 2 }
  expect_plain_reports(Hole(0.5), Plan { ..plan, x: :given(x) }, Method {})
}

test "a survey whose brackets stop being halved at different times matches the plain version"
    with scenarios {
  plan = one_view(Source { radius: 6.0, inclination: 70.0, speed: 1.0 }, 1)
  field = Field.given(Span { first: -70.0, last: 70.0, count: 9 })
  method = Method { limits: Limits { tolerance: 0.1, max_steps: 12 }, halvings: 60 }
  expect_plain_reports(Hole(0.9), Plan { ..plan, x: field, y: field }, method)
}
