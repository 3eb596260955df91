// The few lines that tell a person how the survey went, and what in it to doubt.
import printf
import /src/fate { Outcome }
import /src/kerr { Drift }
import ./outline { Curve }
import ./survey { Survey }

table meaning(outcome: Outcome) -> Str {
  :captured   => "reached the horizon"
  :escaped    => "left for infinity"
  :bound      => "trapped between two radii"
  :unfinished => "ran out of steps, fate unknown"
  :unreliable => "drifted in every attempt"
}

pub fn describe(survey: Survey, curves: [Curve]) -> Text {
  hole = survey.hole
  heading =
    "Mass {hole.mass}, spin {hole.spin}, horizon at radius {rounded(hole.horizon_radius(), 6)}"
  second_line: Text = match survey.method.limits.escape_radius {
    some(radius) => "Escape radius {radius}\n"
    none => ""
  }

  "{heading}\n{second_line}\n{outcomes(survey)}\n{conservation(survey)}{shadow(curves)}"
    + repeats(survey)
    + missing_edges(survey)
    + loose_paths(survey)
    + views_missing_hole(survey)
}

fn rounded(value: F64, digits: Size) -> Text { printf.format_double(value, 'g', digits) }

fn outcomes(survey: Survey) -> Text {
  var text = "outcome          grid  refining  most orbits\n"
  for outcome in survey.listed_outcomes() {
    on_grid = survey.grid_paths()
      .count(path => path.fate.outcome == outcome and not survey.is_repeat(path.launch))
    refining = survey.refining_paths().count(path => path.fate.outcome == outcome)
    orbits = survey.paths.filter_map(path => if path.fate.outcome == outcome {
      some(path.fate.whole_orbits())
    } else {
      none
    })

    most: Text = if orbits.max() is some(count) { "{count}" } else { "-" }
    text.add("{outcome.name.pad_end(10)} {"{on_grid}".pad_start(10)} {"{refining}".pad_start(9)}")
    text.add(" {most.pad_start(12)}  {meaning(outcome)}\n")
  }

  text
}

fn conservation(survey: Survey) -> Text {
  var worst = Drift { energy: 0.0, angular_momentum: 0.0, carter: 0.0 }, reliable = 0
  for path in survey.paths {
    if path.fate.outcome is :unreliable { continue }
    worst = worst.worst(path.fate.drift)
    reliable += 1
  }

  retried = survey.paths.count(path => path.fate.retries > 0)
  var text =
    "Tolerance: {survey.method.limits.tolerance}. Paths retried with smaller steps: {retried}.\n"
  if reliable > 0 {
    text.add("Worst drift on a reliable path: energy {rounded(worst.energy, 2)}, ")
    text.add("angular momentum {rounded(worst.angular_momentum, 2)}, ")
    text.add("Carter {rounded(worst.carter, 2)}.\n")
  }

  text
}

fn shadow(curves: [Curve]) -> Text {
  if curves.is_empty() { return "Shadow outline: none found on this grid.\n" }

  points = curves.sum(curve => curve.distinct_points().size)
  var text = "Shadow outline: {points.with_noun("point", "points")} on {curves.size.with_noun("curve", "curves")}.\n"

  doubtful = curves.sum(
    curve => curve.distinct_points().count(point => point.outer.outcome is not :escaped | :bound)
  )
  if doubtful > 0 {
    text.add(
      "The shadow may be larger at {doubtful.with_commas()} of them, where the next path is unfinished or unreliable.\n"
    )
  }

  if curves.any(curve => not curve.is_closed()) {
    text.add("The outline runs off the side of the grid.\n")
  }

  text
}

fn repeats(survey: Survey) -> Text {
  count = survey.grid_paths().count(path => survey.is_repeat(path.launch))
  if count == 0 { return "" }
  "Repeated directions left out of the grid's counts: {count.with_commas()}.\n"
}

fn missing_edges(survey: Survey) -> Text {
  missed = survey.brackets.filter(bracket => bracket.tried.any(path => bracket.is_third(path)))
  count = Set.of(missed.map(bracket => bracket.grid_paths)).size
  if count == 0 { return "" }
  "Pairs of neighbors with more than two edges between them: {count.with_commas()}. "
    + "Edges are missing there, so try a finer grid.\n"
}

fn loose_paths(survey: Survey) -> Text {
  count = survey.paths
    .filter(path => path.fate.outcome is :unfinished)
    .filter(path => not path.fate.constants.energy >= path.fate.constants.rest_mass)
    .count(path => "{survey.hole.mass / path.fate.last_u}" == "Infinity")
  if count == 0 { return "" }
  "Unfinished paths that drifted loose: {count.with_commas()}. "
    + "More steps won't help, but a smaller --tolerance may.\n"
}

fn views_missing_hole(survey: Survey) -> Text {
  if not survey.is_fitted_and_even() { return "" }

  var count = 0
  for view in 0..survey.grid.views.size {
    by_angle = survey.view(view).sorted_by(path => path.launch.aim.x.hypot(path.launch.aim.y))
    if by_angle[..4].all(path => path.fate.outcome is not :captured) { count += 1 }
  }

  if count == 0 { return "" }
  "Positions and speeds with no capture next to the hole's direction: {count.with_commas()}. "
    + "Try an odd --resolution, or -x and -y.\n"
}
