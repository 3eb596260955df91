// Surveys with --escape-radius.
import server/scenarios
import ./harness { column, counted, numbers, summary_says, survey_as_recorded, with_tool }

with scenarios

test "a path that never comes within the escape radius stops after its closest approach" {
  with_tool(() => {
    survey_as_recorded("--spin 0 -x 20 -y 0 --escape-radius 10")
    expect column("paths.csv", "steps") == ["37"]
    expect numbers("paths.csv", "turns")[0].to_fixed(6) == "0.216160"
    expect numbers("paths.csv", "last_radius")[0].to_fixed(5) == "16.35157"
  })
}

test "a particle that's launched outward beyond the escape radius takes no steps" {
  with_tool(() => {
    survey_as_recorded(
      "--mass 2 --spin 0.9 --radius 60 --inclination 60 --speed 0.7:0.9:2 "
        + "-x 0:150:3 -y 0 --refine 6 --escape-radius 25.5"
    )
    for path in [2, 5] {
      cells = ["x", "steps", "turns", "last_radius"].map(name => column("paths.csv", name)[path])
      expect cells == ["150", "0", "0", "60"]
    }
  })
}

test "a path may pass the escape radius on its last step" {
  with_tool(() => {
    survey_as_recorded("--spin 0 -x 8 -y 0 --max-steps 99 --escape-radius 20")
    expect column("paths.csv", "outcome") == ["escaped"]
    expect numbers("paths.csv", "last_radius")[0].to_fixed(5) == "20.14923"
  })
}

test "a path that's a step short of the escape radius is unfinished" {
  with_tool(() => {
    survey_as_recorded("--spin 0 -x 8 -y 0 --max-steps 98 --escape-radius 20")
    expect column("paths.csv", "outcome") == ["unfinished"]
  })
}

test "an escape radius applies to refining paths too" {
  with_tool(() => {
    survey_as_recorded("--spin 0.9 --resolution 5 --refine 4 --escape-radius 50")
    expect summary_says("Escape radius 50") and counted("escaped").refining == 27
  })
}

test "a whole sky from within the escape radius still has its repeats" {
  with_tool(() => {
    survey_as_recorded("--spin 0.9 --radius 5 --resolution 9 --refine 0 --escape-radius 10")
    expect summary_says("left out of the grid's counts: 32.")
  })
}

test "a distant shadow is found with the least escape radius" {
  with_tool(() => {
    survey_as_recorded(
      "--spin 0.94 --radius 1000 --inclination 17 --resolution 12 --refine 0 --escape-radius 10"
    )
    expect summary_says("26 points on 1 curve.")
  })
}

test "an orbit that reaches beyond the escape radius is still bound" {
  with_tool(() => {
    survey_as_recorded(
      "--spin 0 --radius 10 --speed 0.43:0.47:2 -x 90 -y 0 --refine 4 --bound 2 --escape-radius 20"
    )
    expect column("paths.csv", "outcome")[..2] == ["bound", "escaped"]
    expect numbers("bound.csv", "apoapsis").all(apoapsis => apoapsis > 20.0)
  })
}
