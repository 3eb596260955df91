// The few lines that tell a person how the survey went, and what in it to doubt.
import printf
import ./census { Total }
import ./fate { Outcome, possible_outcomes }
import ./outline { Curve }
import ./survey { Survey }

table meaning(outcome: Outcome) -> Str {
  :captured   => "reached the horizon"
  :escaped    => "left for infinity"
  :bound      => "trapped between two radii"
  :unfinished => "ran out of steps, fate unknown"
  :unreliable => "drifted in every attempt"
}

pub fn describe(survey: Survey, curves: [Curve]) -> Text {
  hole = survey.hole
  var heading =
    "Mass {hole.mass}, spin {hole.spin}, horizon at radius {rounded(hole.horizon_radius(), 6)}"
  if survey.method.limits.escape_radius is some(radius) { heading.add("\nEscape radius {radius}") }
  "{heading}\n\n{outcomes(survey)}\n{conservation(survey)}{shadow(curves)}{repeats(survey)}"
    + missing_edges(survey)
    + loose_paths(survey)
    + views_missing_hole(survey)
}

fn rounded(value: F64, digits: Size) -> Text { printf.format_double(value, 'g', digits) }

fn outcomes(survey: Survey) -> Text {
  var text = "outcome          grid  refining  most orbits\n"
  for outcome in possible_outcomes(survey.method.limits) {
    total = survey.census.total(outcome)
    Total { on_grid, repeats: _, refining, most_orbits } = total
    most: Text = if total.paths() > 0 { "{most_orbits}" } else { "-" }
    text.add("{outcome.name.pad_end(10)} {"{on_grid}".pad_start(10)} {"{refining}".pad_start(9)}")
    text.add(" {most.pad_start(12)}  {meaning(outcome)}\n")
  }

  text
}

fn conservation(survey: Survey) -> Text {
  (worst, retried) = (survey.census.worst_reliable_drift, survey.census.retried)
  var text =
    "Tolerance: {survey.method.limits.tolerance}. Paths retried with smaller steps: {retried}.\n"
  if Outcome.all.any(
    outcome => outcome is not :unreliable and survey.census.total(outcome).paths() > 0
  ) {
    text.add("Worst drift on a reliable path: energy {rounded(worst.energy, 2)}, ")
    text.add("angular momentum {rounded(worst.angular_momentum, 2)}, ")
    text.add("Carter {rounded(worst.carter, 2)}.\n")
  }

  text
}

fn shadow(curves: [Curve]) -> Text {
  if curves.is_empty() { return "Shadow outline: none found on this grid.\n" }

  points = curves.sum(curve => curve.distinct_points().size)
  var text = "Shadow outline: {points.with_noun("point", "points")} on {curves.size.with_noun("curve", "curves")}.\n"

  doubtful = curves.sum(curve => curve.distinct_points().count(point => point.outer.is_doubtful()))
  if doubtful > 0 {
    text.add(
      "The shadow may be larger at {doubtful.with_commas()} of them, where the next path is unfinished or unreliable.\n"
    )
  }

  if curves.any(curve => not curve.is_closed()) {
    text.add("The outline runs off the side of the grid.\n")
  }

  text
}

fn repeats(survey: Survey) -> Text {
  count = survey.census.repeats()
  if count == 0 { return "" }
  "Repeated directions left out of the grid's counts: {count.with_commas()}.\n"
}

fn missing_edges(survey: Survey) -> Text {
  count = survey.neighbors_with_missed_edges().size
  if count == 0 { return "" }
  "Pairs of neighbors with more than two edges between them: {count.with_commas()}. "
    + "Edges are missing there, so try a finer grid.\n"
}

fn loose_paths(survey: Survey) -> Text {
  count = survey.census.drifted_loose
  if count == 0 { return "" }
  "Unfinished paths that drifted loose: {count.with_commas()}. "
    + "More steps won't help, but a smaller --tolerance may.\n"
}

fn views_missing_hole(survey: Survey) -> Text {
  count = survey.census.views_missing_hole
  if count == 0 { return "" }
  "Positions and speeds with no capture next to the hole's direction: {count.with_commas()}. "
    + "Try an odd --resolution, or -x and -y.\n"
}
