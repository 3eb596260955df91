// Which options are refused, and how.
import server/scenarios { run_command }
import ./harness { files_in, report, survey_with, with_tool }

with scenarios

table Mistake       | arguments: Str                      | complaint: Str {
  no_spin           | ""                                  | "--spin is needed"
  naked_singularity | "--spin 1.01"                       | "from -1 to 1"
  no_mass           | "--spin 0 --mass 0"                 | "above 0"
  huge_mass         | "--spin 0 --mass 1e308"             | "finite"
  on_horizon        | "--spin 0 --mass 3 --radius 10:6:2" | "outside the horizon"
  negative_radius   | "--spin 0 --radius -10"             | "outside the horizon"
  past_the_pole     | "--spin 0 --inclination 0:181:3"    | "from 0 to 180"
  faster_than_light | "--spin 0 --speed 1.5"              | "from 0 to 1"
  half_a_span       | "--spin 0 -x 1:2"                   | "FIRST:LAST:COUNT"
  no_tolerance      | "--spin 0 --tolerance 0"            | "above 0 and below 1"
  no_steps          | "--spin 0 --max-steps 0"            | "at least 1"
  no_orbits         | "--spin 0.9 --speed 0.3 --bound 0"  | "--bound"
  half_an_orbit     | "--spin 0 --bound 1.5"              | "--bound"
  endless_grid      | "--spin 0 --resolution 9000000000"  | "more paths than"
}

test "a mistake in the options exits with 2, and writes nothing" {
  with_tool(() => {
    for mistake in Mistake.all {
      run = run_command("--out o {mistake.arguments}")
      expect run.exit_code == 2
      expect run.stderr.contains(mistake.complaint)
    }

    expect files_in("o").is_empty()
  })
}

test "an escape radius that's under 10 masses or isn't finite exits with 2" {
  with_tool(() => {
    for radius in ["19.5", "19.999999999999996", "0", "-20", "inf", "nan", "1e999", "far"] {
      run = run_command("--mass 2 --spin 0.9 --escape-radius {radius} --out o")
      expect (run.exit_code, run.stdout) == (2, "") and run.stderr.contains("--escape-radius")
    }

    expect files_in("o").is_empty()
  })
}

test "an escape radius of exactly 10 masses is allowed, and is written as a mass is" {
  (mass, radius) = each(("0.07", "0.7"), ("0.7", "7"), ("1.1e-11", "1.1e-10"), ("2e30", "2e31"))
  with_tool(() => {
    survey_with("--spin 0 --resolution 1 --mass {radius}")
    written = report("summary.txt").cut(',').0.replace("Mass", "Escape radius")
    survey_with("--spin 0 --resolution 1 --mass {mass} --escape-radius {radius}")
    expect report("summary.txt").lines()[1] == written
  })
}
