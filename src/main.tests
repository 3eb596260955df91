// What any survey reports. The whole command's other tests are in command/, by subject.
import random
import server/scenarios { run_command }
import ./launch { Source }
import ./samples { OneTo, any_launch }
import ./command/harness {
  Counts, column, counted, numbers, report, summary_says, survey_as_recorded, survey_with,
  with_tool,
}

with scenarios

test "each path of the grid gets a row" {
  with_tool(() => {
    survey_with("--spin 0.9 --radius 20 -x -10:20:4 -y 2 --refine 0")
    expect column("paths.csv", "x") == ["-10", "0", "10", "20"]
    expect column("paths.csv", "outcome") == ["escaped", "captured", "captured", "escaped"]
    expect column("errors.csv", "path").is_empty()
  })
}

test "a particle in a stable orbit is in the error report as unfinished" {
  with_tool(() => {
    survey_with("--spin 0 --mass 2 --radius 54 --speed 0.2 -x -90 -y 0 --max-steps 500")
    expect report("errors.csv") == report("paths.csv")
    expect column("errors.csv", "outcome") == ["unfinished"]
    expect column("errors.csv", "steps") == ["500"]
    expect numbers("errors.csv", "last_radius")[0].is_near(54.0, 1e-9)
    expect numbers("errors.csv", "energy")[0].is_near(25.0 / (27.0 * 24.0).sqrt(), 1e-12)
    expect numbers("errors.csv", "angular_momentum")[0].is_near(27.0 / 24.0.sqrt(), 1e-12)
  })
}

test "a distant particle that's just short of the escape speed falls back" {
  with_tool(() => {
    survey_with("--spin 0 --radius 5e11 --speed 0.0000019999995 -x 180 -y 0")  // It needs 0.000002.
    expect column("paths.csv", "outcome") == ["captured"]
  })
}

test "a particle that has exactly the escape speed escapes" {
  with_tool(() => {
    survey_with("--spin 0 --radius 312.5 --speed 0.08 -x 90 -y 0")
    expect column("paths.csv", "outcome") == ["escaped"]
  })
}

test "a distant particle that barely escapes passes the hole only once" {
  with_tool(() => {
    survey_with("--spin 0 --radius 2e14 --speed 1e-7 -x 4e-5:1e-4:8 -y 0 --tolerance 1e-13")
    expect column("paths.csv", "outcome") == List.filled(8, "escaped")
    expect column("paths.csv", "orbits") == List.filled(8, "1")
  })
}

test "a very slow particle's shadow has an impact parameter of 4 over its speed" {
  with_tool(() => {
    survey_with("--spin 0 --radius 1e24 --speed 1e-8 -x 0:1e-13:2 -y 0 --refine 24")
    expect numbers("outline.csv", "alpha")[0].is_near(4e8, 1e3)
  })
}

test "a path that drifts is in the error report, whether or not a retry saves it" {
  with_tool(() => {
    survey_with("--spin 1 --radius 20 -x 0:-5.42:2 -y 0")
    expect column("errors.csv", "path") == ["1"]
    expect column("errors.csv", "outcome") == ["captured"]
    expect column("errors.csv", "orbits") == ["6"]
    expect column("errors.csv", "retries") == ["1"]

    survey_with("--spin 1 --radius 20 -x -5.42 -y 0 --retries 0")
    expect column("errors.csv", "outcome") == ["unreliable"]
    expect numbers("errors.csv", "energy_drift")[0] > 1e-8
  })
}

test "a path whose numbers overflow is reported as unreliable" {
  with_tool(() => {
    survey_with("--spin 0.5 --radius 1e200 -x 5 -y 5")
    expect column("errors.csv", "outcome") == ["unreliable"]
  })
}

test "the paths that refine a boundary are listed after the grid's" {
  with_tool(() => {
    survey_with("--spin 0 --radius 6 -x 0:80:2 -y 0 --refine 2")  // The shadow ends at 45 degrees.
    expect column("paths.csv", "x") == ["0", "80", "40", "60"]
    expect column("paths.csv", "stage") == ["grid", "grid", "refinement", "refinement"]
    expect report("boundary.csv").lines() == [
      "radius,inclination,speed,x,y,inner,outer,inner_path,outer_path",
      "6,90,1,50,0,captured,escaped,2,3",
    ]
  })
}

test "a pair that splits at its last halving still gets a row for each half" {
  with_tool(() => {
    survey_with("--spin 0 --radius 10 --speed 0.25:0.5:2 -x 90 -y 0 --refine 1 --max-steps 500")
    expect report("boundary.csv").lines()[1..] == [
      "10,90,0.3125,90,0,captured,unfinished,0,2",
      "10,90,0.4375,90,0,unfinished,escaped,2,1",
    ]
  })
}

test "the outline goes once around the shadow, and says how sure each point is" {
  with_tool(() => {
    survey_with("--spin 0 --radius 6 -x -80:80:3 -y -80:80:3 --refine 3")
    expect column("outline.csv", "x") == ["-45", "0", "45", "0", "-45"]
    expect column("outline.csv", "y") == ["0", "-45", "0", "45", "0"]
    expect column("outline.csv", "gap").all(gap => gap == "10")
    expect column("outline.csv", "outer").all(outer => outer == "escaped")
    expect numbers("outline.csv", "alpha")[0].is_near(-(27.0.sqrt()), 1e-12)
    expect numbers("outline.csv", "beta")[1].is_near(-(27.0.sqrt()), 1e-12)
  })
}

test "with too few steps for any path, there's no shadow" {
  with_tool(() => {
    survey_with("--spin 0.9 --resolution 3 --max-steps 1")
    expect column("paths.csv", "outcome") == List.filled(9, "unfinished")
    expect column("outline.csv", "x").is_empty()
  })
}

test "orbits are counted for each source and outcome" {
  with_tool(() => {
    // The widest make 2.03 turns.
    survey_with("--spin 0 --radius 6:600:2 -x -45.001:45.001:5 -y 0")
    expect report("orbits.csv").lines() == [
      "radius,inclination,speed,outcome,orbits,paths",
      "6,90,1,captured,0,3",
      "6,90,1,escaped,2,2",
      "600,90,1,captured,0,1",
      "600,90,1,escaped,0,4",
    ]
  })
}

test "the summary is printed and saved, and its counts are those of the paths" {
  with_tool(() => {
    printed = run_command("-o o --spin 1 --radius 20 -x -20:20:3 -y 0 --retries 0").stdout
    expect printed == report("summary.txt")
    expect printed.contains("Shadow outline: 2 points")
    expect printed.contains("may be larger at 1 of them") and printed.contains("runs off the side")

    (stages, outcomes) = (column("paths.csv", "stage"), column("paths.csv", "outcome"))
    for line in printed.lines()[3..7] {
      words = line.words().list()
      for at, stage in ["grid", "refinement"] {
        rows =
          List.filled_by(stages.size, row => stages[row] == stage and outcomes[row] == words[0])
        expect words[at + 1] == "{rows.count(matches => matches)}"
      }
    }
  })
}

test "a whole-sky survey finds one round shadow, and counts no repeats" {
  set_time_limit(120s)
  with_tool(() => {
    survey_as_recorded("--spin 0 --radius 2.5")
    expect summary_says("156 points on 1 curve.")
    expect summary_says("left out of the grid's counts: 1,016.")
  })
}

test "retries and drifts still cover the repeats" {
  set_time_limit(120s)
  with_tool(() => {
    survey_as_recorded("--spin 0.9 --radius 10 --speed 0.3 --resolution 11")
    expect summary_says("Paths retried with smaller steps: 66.")
    expect summary_says("left out of the grid's counts: 40.")
  })
}

test "an outline that crosses into the repeats is cut there" {
  set_time_limit(120s)
  with_tool(() => {
    survey_as_recorded("--spin 0 --radius 2.0005")
    expect summary_says("244 points on 8 curves.") and summary_says("runs off the side")
  })
}

test "a field that's given has no repeats" {
  set_time_limit(120s)
  with_tool(() => {
    survey_as_recorded("--spin 0 --radius 2.5 -x -180:180:65 -y -180:180:65")
    expect not summary_says("Repeated directions")
  })
}

test "refining follows both edges of a band of orbits" {
  with_tool(() => {
    survey_as_recorded("--spin 0 --radius 8 --speed 0.1:0.9:2 -x 90 -y 0")
    expect column("boundary.csv", "inner") == ["captured", "unfinished"]
    expect column("boundary.csv", "outer") == ["unfinished", "escaped"]
  })
}

test "a shadow that only refining meets has both edges followed, and no outline" {
  with_tool(() => {
    survey_as_recorded("--spin 0.9 --radius 10 --speed 0.445 -x -90:90:2 -y 0")
    expect column("boundary.csv", "inner") == ["captured", "captured"]
    expect summary_says("Shadow outline: none found")
  })
}

test "neighbors that are repeats split too" {
  set_time_limit(120s)
  with_tool(() => {
    survey_as_recorded("--spin 0 --radius 8 --speed 0.1:0.9:2 --resolution 5")
    expect counted("unfinished") == Counts { grid: 0, refining: 164 }
  })
}

test "a barely unbound particle is captured on its way in, and escapes on its way out" {
  with_tool(() => {
    survey_as_recorded("--spin 0 --radius 2e14 --speed 1e-7 -x 0:180:2 -y 0 --refine 0")
    expect column("paths.csv", "outcome") == ["captured", "escaped"]
  })
}

test "both edges of a band of bound orbits are found" {
  with_tool(() => {
    survey_as_recorded("--spin 0 --radius 10 --speed 0.1:0.9:2 -x 90 -y 0 --bound 2")
    expect column("boundary.csv", "inner") == ["captured", "bound"]
    expect column("boundary.csv", "outer") == ["bound", "escaped"]
    expect numbers("boundary.csv", "speed").map(speed => speed.to_fixed(7))
      == ["0.3333313", "0.4472107"]
    expect column("errors.csv", "path").is_empty()
  })
}

test "the outline beside bound orbits is gold and undoubted" {
  with_tool(() => {
    survey_as_recorded("--spin 0.9 --radius 10 --speed 0.3 --resolution 11 --bound 3")
    expect not summary_says("may be larger")
    expect column("outline.csv", "outer").all(outer => outer == "bound")
    expect report("orbits.csv").ends_with("10,90,0.3,bound,3,10\n")
    svg = report("shadow.svg")
    expect svg.contains(">bound<") and svg.contains("stroke='gold'")
    expect not svg.contains("stroke='white'")
  })
}

fn expect_bound_rows(rounded: [Str]) {
  lines = report("bound.csv").lines().map(line => "{line}")
  expect lines[0] == "path,periapsis,apoapsis,eccentricity,tilt,period,periapsis_shift,node_shift"
  expect lines.size == 1 + rounded.size
  for at, heading in lines[0].split(',').list() {
    for row, found in numbers("bound.csv", heading) {
      wanted = rounded[row].split(',').get(at)?.to_float() else panic("the case has a number there")
      expect found.is_near(wanted, 1e-7 * max(wanted, 1.0))
    }
  }
}

test "prograde, polar and retrograde orbits are bound" {
  with_tool(() => {
    survey_as_recorded(
      "--mass 2 --spin 0.9 --radius 24 --inclination 60 --speed 0.34 -x -60:60:3 -y 70 --bound 5"
    )
    expect_bound_rows([
      "0,23.914435,48.528649,0.3397731,55.620481,1151.2669,67.087269,11.192996",
      "1,16.772905,47.228194,0.4758557,90,1034.7175,136.12039,21.215618",
      "2,23.755985,32.873979,0.1610101,124.38309,941.57441,165.93663,19.801114",
    ])
  })
}

test "a circular orbit is bound" {
  with_tool(() => {
    survey_as_recorded("--spin 0 --radius 10 --speed 0.3535533905932738 -x 90 -y 0 --bound 1")
    expect_bound_rows(["0,10,10,0,180,314.15927,209.20998,0"])
  })
}

test "a trapped particle with too few steps is unfinished" {
  with_tool(() => {
    survey_as_recorded(
      "--spin 0.9 --radius 2800 --speed 0.026 -x -60 -y 67 --bound 5 --max-steps 400"
    )
    expect column("paths.csv", "outcome") == ["unfinished"]
    expect_bound_rows([])
  })
}

test "a bound path that was retried is in the error report" {
  with_tool(() => {
    survey_as_recorded(
      "--spin 0.9 --radius 2800 --speed 0.026 -x -60 -y 67 --bound 100 --max-steps 100000"
    )
    expect column("errors.csv", "outcome") == ["bound"]
  })
}

test "the summary warns when a half meets yet another outcome" {
  with_tool(() => {
    survey_as_recorded("--spin 0.9 --radius 10 --speed 0.445 -x -180:90:2 -y 0 --bound 2")
    expect summary_says("more than two edges between them: 1.")
    expect column("boundary.csv", "inner") == ["captured", "bound"]
    expect column("boundary.csv", "outer") == ["escaped", "captured"]
    expect numbers("boundary.csv", "x").map(x => x.to_fixed(5)) == ["-173.34435", "68.22441"]
    expect column("outline.csv", "x") == column("boundary.csv", "x")[..1]
  })
}

test "an escape radius applies to refining paths too" {
  with_tool(() => {
    survey_as_recorded("--spin 0.9 --resolution 5 --refine 4 --escape-radius 50")
    expect summary_says("Escape radius 50") and counted("escaped").refining == 27
  })
}

test "a path that never comes within the escape radius stops after its closest approach" {
  with_tool(() => {
    survey_as_recorded("--spin 0 -x 20 -y 0 --escape-radius 10")
    expect column("paths.csv", "steps") == ["37"]
    expect numbers("paths.csv", "turns")[0].to_fixed(6) == "0.216160"
    expect numbers("paths.csv", "last_radius")[0].to_fixed(5) == "16.35157"
  })
}

test "a particle that's launched outward beyond the escape radius takes no steps" {
  with_tool(() => {
    survey_as_recorded(
      "--mass 2 --spin 0.9 --radius 60 --inclination 60 --speed 0.7:0.9:2 "
        + "-x 0:150:3 -y 0 --refine 6 --escape-radius 25.5"
    )
    for path in [2, 5] {
      cells = ["x", "steps", "turns", "last_radius"].map(name => column("paths.csv", name)[path])
      expect cells == ["150", "0", "0", "60"]
    }
  })
}

test "a path may pass the escape radius on its last step" {
  with_tool(() => {
    survey_as_recorded("--spin 0 -x 8 -y 0 --max-steps 99 --escape-radius 20")
    expect column("paths.csv", "outcome") == ["escaped"]
    expect numbers("paths.csv", "last_radius")[0].to_fixed(5) == "20.14923"
  })
}

test "a path that's a step short of the escape radius is unfinished" {
  with_tool(() => {
    survey_as_recorded("--spin 0 -x 8 -y 0 --max-steps 98 --escape-radius 20")
    expect column("paths.csv", "outcome") == ["unfinished"]
  })
}

test "a whole sky from within the escape radius still has its repeats" {
  with_tool(() => {
    survey_as_recorded("--spin 0.9 --radius 5 --resolution 9 --refine 0 --escape-radius 10")
    expect summary_says("left out of the grid's counts: 32.")
  })
}

test "a distant shadow is found with the least escape radius" {
  with_tool(() => {
    survey_as_recorded(
      "--spin 0.94 --radius 1000 --inclination 17 --resolution 12 --refine 0 --escape-radius 10"
    )
    expect summary_says("26 points on 1 curve.")
  })
}

test "the summary says that more steps won't help a path that drifted loose" {
  with_tool(() => {
    survey_as_recorded("--spin 0.9 --radius 2e6 --speed 0.001 -x 45 -y 0 --max-steps 2000000")
    expect summary_says("drifted loose: 1. More steps won't help")
  })
}

test "a smaller tolerance keeps that path from drifting loose" {
  with_tool(() => {
    survey_as_recorded(
      "--spin 0.9 --radius 2e6 --speed 0.001 -x 45 -y 0 --bound 12 --tolerance 1e-11"
    )
    expect column("paths.csv", "outcome") == ["bound"] and not summary_says("drifted loose")
  })
}

test "each position and speed with no capture in the middle is counted" {
  set_time_limit(120s)
  with_tool(() => {
    survey_as_recorded(
      "--spin 0.9 --radius 20:20000:3 --speed 0.009:1:2 --bound 1 --resolution 8 --refine 2"
    )
    expect summary_says("no capture next to the hole's direction: 2.")
  })
}

test "the summary gives the loose paths before the missed middles" {
  set_time_limit(120s)
  with_tool(() => {
    survey_as_recorded(
      "--spin 0.9 --radius 2e6 --speed 0.001 --bound 2 --resolution 6 --refine 3 --integrator plain"
    )
    expect summary_says("--tolerance may.\nPositions and speeds with no capture")
    expect summary_says("drifted loose: 52.")
  })
}

test "the middle isn't checked if either direction is given" {
  with_tool(() => {
    survey_as_recorded("--spin 0.9 --radius 20000 --speed 0.009 --bound 1 --resolution 8 -y 0")
    expect not summary_says("next to the hole's direction")
  })
}

test "the counts at a spin of 1 are off by what README.md says" {
  (options, orbits) = each(("-x -30.52734375", "19759"), ("-x -30.5786 --tolerance 1e-7", "28488"))
  with_tool(() => {
    survey_with("--spin 1 --radius 1.0003 -y 20 {options}")
    expect column("paths.csv", "outcome") == ["captured"]
    expect column("paths.csv", "orbits") == [orbits]
    expect column("errors.csv", "path").is_empty()
  })
}

test "from any distance, the grid counts each direction once and says how many it left out" (
  seed: u64,
  resolution: OneTo<14>,
) {
  var rng = random.new(seed)
  Source { radius, speed, .. } = any_launch(edit rng, Hole(0.0)).source
  with_tool(() => {
    survey_with(
      "--spin 0 --radius {radius} --speed {speed} --resolution {resolution} --max-steps 1"
    )
    (xs, ys) = (numbers("paths.csv", "x"), numbers("paths.csv", "y"))
    stages = column("paths.csv", "stage")
    for path, stage in stages {
      // A path that has gone past straight outward leaves on the other side from its aim.
      is_past = xs[path].hypot(ys[path]).to_radians().sin() < -1e-9
      expect stage == if is_past { "repeat" } else { "grid" }
    }

    counted = stages.count(stage => stage == "grid")
    left_out = resolution * resolution - counted
    summary = report("summary.txt")
    expect numbers("orbits.csv", "paths").sum() == F64(counted)
    expect summary.lines()[5].words().list()[..4] == ["unfinished", "{counted}", "0", "0"]
    expect summary.contains("grid's counts: {left_out}.") == (left_out > 0)
  })
}

// How often the outcome changes along a survey whose paths differ on only one axis.
fn edges_on_line() -> Int {
  axes = ["radius", "inclination", "speed", "x", "y"].map(axis => numbers("paths.csv", axis))
  outcomes = column("paths.csv", "outcome")
  paths =
    List.filled_by(outcomes.size, path => path).sorted_by(path => axes.sum(axis => axis[path]))
  var in_order = paths.map(path => outcomes[path])
  in_order.dedup()
  in_order.size - 1
}

test "between two neighbors on any axis, every edge that's met has a row, or the summary warns" (
  seed: u64,
) {
  var rng = random.new(seed)
  neighbors = [
    "--radius 6 -x 0:{100 + rng.below(80)}:2 -y 0",
    "--radius 6 -x 0 -y {100 + rng.below(80)}:0:2",
    "--radius 8 --speed 0.{5 + rng.below(5)}:0.1:2 -x 90 -y 0",
    "--radius 6 --inclination 0:90:2 -x -{25 + rng.below(15)} -y 0",
    "--radius 2.1:{5 + rng.below(20)}:2 -x 90 -y 0",
  ][rng.below(5)]
  limits = "--max-steps {40 + rng.below(120)} --refine {rng.below(9)}"
  with_tool(() => {
    survey_with("--spin 0.9 {neighbors} {limits}")
    outcomes = Set.of(column("paths.csv", "outcome")).size
    rows = column("boundary.csv", "inner").size
    expect rows == min(outcomes - 1, 2)
    expect report("summary.txt").contains("two edges between them: 1.") == (edges_on_line() > rows)
  })
}
