// Fields that are fitted to the shadow: their repeats, and the directions around the hole.
import random
import server/scenarios
import /src/kerr { Hole }
import /src/launch { Source }
import /src/samples { OneTo, any_launch }
import ./harness {
  Counts, column, counted, numbers, report, summary_says, survey_as_recorded, survey_with,
  with_tool,
}

with scenarios

test "a whole-sky survey finds one round shadow, and counts no repeats" {
  set_time_limit(120s)
  with_tool(() => {
    survey_as_recorded("--spin 0 --radius 2.5")
    expect summary_says("156 points on 1 curve.")
    expect summary_says("left out of the grid's counts: 1,016.")
  })
}

test "retries and drifts still cover the repeats" {
  set_time_limit(120s)
  with_tool(() => {
    survey_as_recorded("--spin 0.9 --radius 10 --speed 0.3 --resolution 11")
    expect summary_says("Paths retried with smaller steps: 66.")
    expect summary_says("left out of the grid's counts: 40.")
  })
}

test "an outline that crosses into the repeats is cut there" {
  set_time_limit(120s)
  with_tool(() => {
    survey_as_recorded("--spin 0 --radius 2.0005")
    expect summary_says("244 points on 8 curves.") and summary_says("runs off the side")
  })
}

test "neighbors that are repeats split too" {
  set_time_limit(120s)
  with_tool(() => {
    survey_as_recorded("--spin 0 --radius 8 --speed 0.1:0.9:2 --resolution 5")
    expect counted("unfinished") == Counts { grid: 0, refining: 164 }
  })
}

test "a field that's given has no repeats" {
  set_time_limit(120s)
  with_tool(() => {
    survey_as_recorded("--spin 0 --radius 2.5 -x -180:180:65 -y -180:180:65")
    expect not summary_says("Repeated directions")
  })
}

test "from any distance, the grid counts each direction once and says how many it left out" (
  seed: u64,
  resolution: OneTo<14>,
) {
  var rng = random.new(seed)
  Source { radius, speed, .. } = any_launch(edit rng, Hole(0.0)).source
  with_tool(() => {
    survey_with(
      "--spin 0 --radius {radius} --speed {speed} --resolution {resolution} --max-steps 1"
    )
    (xs, ys) = (numbers("paths.csv", "x"), numbers("paths.csv", "y"))
    stages = column("paths.csv", "stage")
    for path, stage in stages {
      // A path that has gone past straight outward leaves on the other side from its aim.
      is_past = xs[path].hypot(ys[path]).to_radians().sin() < -1e-9
      expect stage == if is_past { "repeat" } else { "grid" }
    }

    counted = stages.count(stage => stage == "grid")
    left_out = resolution * resolution - counted
    summary = report("summary.txt")
    expect numbers("orbits.csv", "paths").sum() == F64(counted)
    expect summary.lines()[5].words().list()[..4] == ["unfinished", "{counted}", "0", "0"]
    expect summary.contains("grid's counts: {left_out}.") == (left_out > 0)
  })
}

test "each position and speed with no capture around the hole is counted" {
  set_time_limit(120s)
  with_tool(() => {
    survey_as_recorded(
      "--spin 0.9 --radius 20:20000:3 --speed 0.009:1:2 --bound 1 --resolution 8 --refine 2"
    )
    expect summary_says("no capture next to the hole's direction: 2.")
  })
}

test "the summary gives the loose paths before the views that miss the hole" {
  set_time_limit(120s)
  with_tool(() => {
    survey_as_recorded(
      "--spin 0.9 --radius 2e6 --speed 0.001 --bound 2 --resolution 6 --refine 3 --integrator plain"
    )
    expect summary_says("--tolerance may.\nPositions and speeds with no capture")
    expect summary_says("drifted loose: 52.")
  })
}

test "the paths around the hole aren't checked if either direction is given" {
  with_tool(() => {
    survey_as_recorded("--spin 0.9 --radius 20000 --speed 0.009 --bound 1 --resolution 8 -y 0")
    expect not summary_says("next to the hole's direction")
  })
}
