// What any survey reports. The whole command's other tests are in command/, by subject.
import server/scenarios { run_command }
import ./command/harness {
  column, recorded_summary, report, summary_says, survey_as_recorded, survey_with, with_tool,
}

with scenarios

test "each path of the grid gets a row" {
  with_tool(() => {
    survey_with("--spin 0.9 --radius 20 -x -10:20:4 -y 2 --refine 0")
    expect column("paths.csv", "x") == ["-10", "0", "10", "20"]
    expect column("paths.csv", "outcome") == ["escaped", "captured", "captured", "escaped"]
    expect column("errors.csv", "path").is_empty()
  })
}

test "spans may run backward, and reach the poles and a speed of 0" {
  with_tool(() => {
    survey_as_recorded(
      "--mass 3 --spin -0.7 --radius 90:30:2 --inclination 180:0:3 --speed 1:0:2 "
        + "--resolution 3 --refine 3 --bound 1"
    )
    expect summary_says("24 points on 6 curves.")
  })
}

test "orbits are counted for each source and outcome" {
  with_tool(() => {
    // The widest make 2.03 turns.
    survey_with("--spin 0 --radius 6:600:2 -x -45.001:45.001:5 -y 0")
    expect report("orbits.csv").lines() == [
      "radius,inclination,speed,outcome,orbits,paths",
      "6,90,1,captured,0,3",
      "6,90,1,escaped,2,2",
      "600,90,1,captured,0,1",
      "600,90,1,escaped,0,4",
    ]
  })
}

test "the summary is printed and saved, and its counts are those of the paths" {
  with_tool(() => {
    arguments = "--spin 1 --radius 20 -x -20:20:3 -y 0 --retries 0"
    printed = run_command("-o o {arguments}").stdout
    expect printed == recorded_summary(arguments) and printed == report("summary.txt")
    expect printed.contains("Shadow outline: 2 points")
    expect printed.contains("may be larger at 1 of them") and printed.contains("runs off the side")

    (stages, outcomes) = (column("paths.csv", "stage"), column("paths.csv", "outcome"))
    for line in printed.lines()[3..7] {
      words = line.words().list()
      for at, stage in ["grid", "refinement"] {
        rows =
          List.filled_by(stages.size, row => stages[row] == stage and outcomes[row] == words[0])
        expect words[at + 1] == "{rows.count(matches => matches)}"
      }
    }
  })
}
