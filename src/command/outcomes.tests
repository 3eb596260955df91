// How single paths end, and which of them are in the error report.
import server/scenarios
import ./harness {
  column, numbers, report, summary_says, survey_as_recorded, survey_with, with_tool,
}

with scenarios

test "a particle in a stable orbit is in the error report as unfinished" {
  with_tool(() => {
    survey_with("--spin 0 --mass 2 --radius 54 --speed 0.2 -x -90 -y 0 --max-steps 500")
    expect report("errors.csv") == report("paths.csv")
    expect column("errors.csv", "outcome") == ["unfinished"]
    expect column("errors.csv", "steps") == ["500"]
    expect numbers("errors.csv", "last_radius")[0].is_near(54.0, 1e-9)
    expect numbers("errors.csv", "energy")[0].is_near(25.0 / (27.0 * 24.0).sqrt(), 1e-12)
    expect numbers("errors.csv", "angular_momentum")[0].is_near(27.0 / 24.0.sqrt(), 1e-12)
  })
}

test "a distant particle that's just short of the escape speed falls back" {
  with_tool(() => {
    survey_with("--spin 0 --radius 5e11 --speed 0.0000019999995 -x 180 -y 0")  // It needs 0.000002.
    expect column("paths.csv", "outcome") == ["captured"]
  })
}

test "a particle that has exactly the escape speed escapes" {
  with_tool(() => {
    survey_with("--spin 0 --radius 312.5 --speed 0.08 -x 90 -y 0")
    expect column("paths.csv", "outcome") == ["escaped"]
  })
}

test "a distant particle that barely escapes passes the hole only once" {
  with_tool(() => {
    survey_with("--spin 0 --radius 2e14 --speed 1e-7 -x 4e-5:1e-4:8 -y 0 --tolerance 1e-13")
    expect column("paths.csv", "outcome") == List.filled(8, "escaped")
    expect column("paths.csv", "orbits") == List.filled(8, "1")
  })
}

test "a particle at the escape speed is captured on its way in, and escapes on its way out" {
  with_tool(() => {
    survey_as_recorded("--spin 0 --radius 2e14 --speed 1e-7 -x 0:180:2 -y 0 --refine 0")
    expect column("paths.csv", "outcome") == ["captured", "escaped"]
  })
}

test "a path that drifts is in the error report, whether or not a retry saves it" {
  with_tool(() => {
    survey_with("--spin 1 --radius 20 -x 0:-5.42:2 -y 0")
    expect column("errors.csv", "path") == ["1"]
    expect column("errors.csv", "outcome") == ["captured"]
    expect column("errors.csv", "orbits") == ["6"]
    expect column("errors.csv", "retries") == ["1"]

    survey_with("--spin 1 --radius 20 -x -5.42 -y 0 --retries 0")
    expect column("errors.csv", "outcome") == ["unreliable"]
    expect numbers("errors.csv", "energy_drift")[0] > 1e-8
  })
}

test "a path whose numbers overflow is reported as unreliable" {
  with_tool(() => {
    survey_as_recorded("--spin 0.5 --radius 1e200 -x 5 -y 5")
    expect not summary_says("Worst drift")
    expect column("errors.csv", "outcome") == ["unreliable"]
  })
}

test "the counts at a spin of 1 are off by what README.md says" {
  (options, orbits) = each(("-x -30.52734375", "19759"), ("-x -30.5786 --tolerance 1e-7", "28488"))
  with_tool(() => {
    survey_with("--spin 1 --radius 1.0003 -y 20 {options}")
    expect column("paths.csv", "outcome") == ["captured"]
    expect column("paths.csv", "orbits") == [orbits]
    expect column("errors.csv", "path").is_empty()
  })
}

test "the summary says that more steps won't help a path that drifted loose" {
  with_tool(() => {
    survey_as_recorded("--spin 0.9 --radius 2e6 --speed 0.001 -x 45 -y 0 --max-steps 2000000")
    expect summary_says("drifted loose: 1. More steps won't help")
  })
}

test "a smaller tolerance keeps that path from drifting loose" {
  with_tool(() => {
    survey_as_recorded(
      "--spin 0.9 --radius 2e6 --speed 0.001 -x 45 -y 0 --bound 12 --tolerance 1e-11"
    )
    expect column("paths.csv", "outcome") == ["bound"] and not summary_says("drifted loose")
  })
}

test "with a tiny mass, that path's last radius is finite, so it isn't counted as loose" {
  with_tool(() => {
    survey_as_recorded("--mass 1e-20 --spin 0.9 --radius 2e-14 --speed 0.001 -x 45 -y 0")
    expect numbers("paths.csv", "last_radius")[0].is_finite() and not summary_says("drifted loose")
  })
}
