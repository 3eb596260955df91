// Surveys with --bound.
import server/scenarios
import ./harness { column, numbers, report, summary_says, survey_as_recorded, with_tool }

with scenarios

fn expect_bound_rows(rounded: [Str]) {
  lines = report("bound.csv").lines().map(line => "{line}")
  expect lines[0] == "path,periapsis,apoapsis,eccentricity,tilt,period,periapsis_shift,node_shift"
  expect lines.size == 1 + rounded.size
  for at, heading in lines[0].split(',').list() {
    for row, found in numbers("bound.csv", heading) {
      wanted = rounded[row].split(',').get(at)?.to_float() else panic("the case has a number there")
      expect found.is_near(wanted, 1e-7 * max(wanted, 1.0))
    }
  }
}

test "prograde, polar and retrograde orbits are bound" {
  with_tool(() => {
    survey_as_recorded(
      "--mass 2 --spin 0.9 --radius 24 --inclination 60 --speed 0.34 -x -60:60:3 -y 70 --bound 5"
    )
    expect_bound_rows([
      "0,23.914435,48.528649,0.3397731,55.620481,1151.2669,67.087269,11.192996",
      "1,16.772905,47.228194,0.4758557,90,1034.7175,136.12039,21.215618",
      "2,23.755985,32.873979,0.1610101,124.38309,941.57441,165.93663,19.801114",
    ])
  })
}

test "a circular orbit is bound" {
  with_tool(() => {
    survey_as_recorded("--spin 0 --radius 10 --speed 0.3535533905932738 -x 90 -y 0 --bound 1")
    expect_bound_rows(["0,10,10,0,180,314.15927,209.20998,0"])
  })
}

test "a trapped particle with too few steps is unfinished" {
  with_tool(() => {
    survey_as_recorded(
      "--spin 0.9 --radius 2800 --speed 0.026 -x -60 -y 67 --bound 5 --max-steps 400"
    )
    expect column("paths.csv", "outcome") == ["unfinished"]
    expect_bound_rows([])
  })
}

test "a bound path that was retried is in the error report" {
  with_tool(() => {
    survey_as_recorded(
      "--spin 0.9 --radius 2800 --speed 0.026 -x -60 -y 67 --bound 100 --max-steps 100000"
    )
    expect column("errors.csv", "outcome") == ["bound"]
  })
}

test "both edges of a band of bound orbits are found" {
  with_tool(() => {
    survey_as_recorded("--spin 0 --radius 10 --speed 0.1:0.9:2 -x 90 -y 0 --bound 2")
    expect column("boundary.csv", "inner") == ["captured", "bound"]
    expect column("boundary.csv", "outer") == ["bound", "escaped"]
    expect numbers("boundary.csv", "speed").map(speed => speed.to_fixed(7))
      == ["0.3333313", "0.4472107"]
    expect column("errors.csv", "path").is_empty()
  })
}

test "the outline beside bound orbits is gold and undoubted" {
  with_tool(() => {
    survey_as_recorded("--spin 0.9 --radius 10 --speed 0.3 --resolution 11 --bound 3")
    expect not summary_says("may be larger")
    expect column("outline.csv", "outer").all(outer => outer == "bound")
    expect report("orbits.csv").ends_with("10,90,0.3,bound,3,10\n")
    svg = report("shadow.svg")
    expect svg.contains(">bound<") and svg.contains("stroke='gold'")
    expect not svg.contains("stroke='white'")
  })
}
