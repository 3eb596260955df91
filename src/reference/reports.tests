import /src/flight { Limits }
import /src/grid { Plan }
import /src/kerr { Hole }
import ./outline
import ./picture
import ./summary
import ./survey { Method, Survey }
import ./tables

// Each report's name and contents.
pub fn plain_reports(hole: Hole, plan: Plan, limits: Limits, halvings: u8) -> List<(Text, Text)> {
  survey = Survey.run(hole, plan, Method { limits, halvings })
  curves = outline.curves(survey.grid, survey.brackets)
    .flat_map(curve => outline.without_repeats(survey, curve))
  var reports: List<(Text, Text)> = [
    ("paths.csv", tables.format_paths(survey)),
    ("errors.csv", tables.format_errors(survey)),
    ("boundary.csv", tables.format_boundary(survey)),
    ("outline.csv", tables.format_outline(survey, curves)),
    ("orbits.csv", tables.format_orbits(survey)),
    ("shadow.svg", picture.draw(survey, curves).text()),
    ("summary.txt", summary.describe(survey, curves)),
  ]

  if limits.bound is not none { reports.push(("bound.csv", tables.format_bound(survey))) }
  reports
}
