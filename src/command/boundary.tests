// Refining the boundary between outcomes, and the outline that comes from it.
import random
import server/scenarios
import ./harness {
  column, numbers, report, summary_says, survey_as_recorded, survey_with, with_tool,
}

with scenarios

test "the paths that refine a boundary are listed after the grid's" {
  with_tool(() => {
    survey_with("--spin 0 --radius 6 -x 0:80:2 -y 0 --refine 2")  // The shadow ends at 45 degrees.
    expect column("paths.csv", "x") == ["0", "80", "40", "60"]
    expect column("paths.csv", "stage") == ["grid", "grid", "refinement", "refinement"]
    expect report("boundary.csv").lines() == [
      "radius,inclination,speed,x,y,inner,outer,inner_path,outer_path",
      "6,90,1,50,0,captured,escaped,2,3",
    ]
  })
}

test "the outline goes once around the shadow, and says how sure each point is" {
  with_tool(() => {
    survey_with("--spin 0 --radius 6 -x -80:80:3 -y -80:80:3 --refine 3")
    expect column("outline.csv", "x") == ["-45", "0", "45", "0", "-45"]
    expect column("outline.csv", "y") == ["0", "-45", "0", "45", "0"]
    expect column("outline.csv", "gap").all(gap => gap == "10")
    expect column("outline.csv", "outer").all(outer => outer == "escaped")
    expect numbers("outline.csv", "alpha")[0].is_near(-(27.0.sqrt()), 1e-12)
    expect numbers("outline.csv", "beta")[1].is_near(-(27.0.sqrt()), 1e-12)
  })
}

test "a very slow particle's shadow has an impact parameter of 4 over its speed" {
  with_tool(() => {
    survey_with("--spin 0 --radius 1e24 --speed 1e-8 -x 0:1e-13:2 -y 0 --refine 24")
    expect numbers("outline.csv", "alpha")[0].is_near(4e8, 1e3)
  })
}

test "refining between radii finds light's circular orbit to ten digits" {
  with_tool(() => {
    survey_as_recorded("--spin 0.9 --radius 1.5:5:8 -x -90 -y 0 --refine 30")
    expect numbers("boundary.csv", "radius").map(radius => radius.to_fixed(9)) == ["1.557854627"]
  })
}

test "with too few steps for any path, there's no shadow" {
  with_tool(() => {
    survey_with("--spin 0.9 --resolution 3 --max-steps 1")
    expect column("paths.csv", "outcome") == List.filled(9, "unfinished")
    expect column("outline.csv", "x").is_empty()
  })
}

test "a pair that splits at its last halving still gets a row for each half" {
  with_tool(() => {
    survey_with("--spin 0 --radius 10 --speed 0.25:0.5:2 -x 90 -y 0 --refine 1 --max-steps 500")
    expect report("boundary.csv").lines()[1..] == [
      "10,90,0.3125,90,0,captured,unfinished,0,2",
      "10,90,0.4375,90,0,unfinished,escaped,2,1",
    ]
  })
}

test "refining follows both edges of a band of orbits" {
  with_tool(() => {
    survey_as_recorded("--spin 0 --radius 8 --speed 0.1:0.9:2 -x 90 -y 0")
    expect column("boundary.csv", "inner") == ["captured", "unfinished"]
    expect column("boundary.csv", "outer") == ["unfinished", "escaped"]
  })
}

test "a shadow that only refining meets has both edges followed, and no outline" {
  with_tool(() => {
    survey_as_recorded("--spin 0.9 --radius 10 --speed 0.445 -x -90:90:2 -y 0")
    expect column("boundary.csv", "inner") == ["captured", "captured"]
    expect summary_says("Shadow outline: none found")
  })
}

test "the summary warns when a half meets yet another outcome" {
  with_tool(() => {
    survey_as_recorded("--spin 0.9 --radius 10 --speed 0.445 -x -180:90:2 -y 0 --bound 2")
    expect summary_says("more than two edges between them: 1.")
    expect column("boundary.csv", "inner") == ["captured", "bound"]
    expect column("boundary.csv", "outer") == ["escaped", "captured"]
    expect numbers("boundary.csv", "x").map(x => x.to_fixed(5)) == ["-173.34435", "68.22441"]
    expect column("outline.csv", "x") == column("boundary.csv", "x")[..1]
  })
}

// How often the outcome changes along a survey whose paths differ on only one axis.
fn edges_on_line() -> Int {
  axes = ["radius", "inclination", "speed", "x", "y"].map(axis => numbers("paths.csv", axis))
  outcomes = column("paths.csv", "outcome")
  paths =
    List.filled_by(outcomes.size, path => path).sorted_by(path => axes.sum(axis => axis[path]))
  var in_order = paths.map(path => outcomes[path])
  in_order.dedup()
  in_order.size - 1
}

test "between two neighbors on any axis, every edge that's met has a row, or the summary warns" (
  seed: u64,
) {
  var rng = random.new(seed)
  neighbors = [
    "--radius 6 -x 0:{100 + rng.below(80)}:2 -y 0",
    "--radius 6 -x 0 -y {100 + rng.below(80)}:0:2",
    "--radius 8 --speed 0.{5 + rng.below(5)}:0.1:2 -x 90 -y 0",
    "--radius 6 --inclination 0:90:2 -x -{25 + rng.below(15)} -y 0",
    "--radius 2.1:{5 + rng.below(20)}:2 -x 90 -y 0",
  ][rng.below(5)]
  limits = "--max-steps {40 + rng.below(120)} --refine {rng.below(9)}"
  with_tool(() => {
    survey_with("--spin 0.9 {neighbors} {limits}")
    outcomes = Set.of(column("paths.csv", "outcome")).size
    rows = column("boundary.csv", "inner").size
    expect rows == min(outcomes - 1, 2)
    expect report("summary.txt").contains("two edges between them: 1.") == (edges_on_line() > rows)
  })
}
