// The survey's CSV files. README.md explains their columns.
import csv
import /src/fate { Outcome }
import /src/launch { Source }
import /src/orbit { Elements }
import ./outline { Curve }
import ./survey { Bracket, Survey }

fn table_of<Row: csv.Csv + Plain>(count: Size, row: fn(Int) -> Row) -> Text {
  var writer = csv.Writer.for_programs(',', line_ending: :lf)
  writer.use_header(csv.column_names<Row>())
  for index in 0..count {
    writer.write_record(row(index)) catch _ { panic("a row fits its own header") }
  }

  "{csv.column_names<Row>().join(",")}\n{writer.take_text()}"
}

type Stage = grid | repeat | refinement

data PathRow {
  path: Int,
  stage: Stage,
  radius: F64,
  inclination: F64,
  speed: F64,
  x: F64,
  y: F64,
  outcome: Outcome,
  orbits: Int,
  turns: F64,
  last_radius: F64,
  energy: F64,
  angular_momentum: F64,
  carter: F64,
  energy_drift: F64,
  angular_momentum_drift: F64,
  carter_drift: F64,
  steps: Int,
  retries: u8,
}

PathRow is csv.Csv

fn path_row(survey: Survey, path: Int) -> PathRow {
  (launch, fate) = (survey.paths[path].launch, survey.paths[path].fate)

  // By convention, a particle's constants are given per unit of its rest mass.
  unit = if fate.constants.rest_mass > 0.0 { fate.constants.rest_mass } else { 1.0 }
  PathRow {
    path,
    stage: if path >= survey.grid.size {
      :refinement
    } else if survey.is_repeat(launch) {
      :repeat
    } else {
      :grid
    },
    radius: launch.source.radius,
    inclination: launch.source.inclination,
    speed: launch.source.speed,
    x: launch.aim.x,
    y: launch.aim.y,
    outcome: fate.outcome,
    orbits: fate.whole_orbits(),
    turns: fate.turns,
    last_radius: survey.hole.mass / fate.last_u,
    energy: fate.constants.energy / unit,
    angular_momentum: fate.constants.angular_momentum / unit,
    carter: fate.constants.carter / (unit * unit),
    energy_drift: fate.drift.energy,
    angular_momentum_drift: fate.drift.angular_momentum,
    carter_drift: fate.drift.carter,
    steps: fate.steps,
    retries: fate.retries,
  }
}

pub fn format_paths(survey: Survey) -> Text {
  table_of(survey.paths.size, path => path_row(survey, path))
}

// The paths that were retried, ran out of steps or are unreliable.
pub fn format_errors(survey: Survey) -> Text {
  var doubtful = List<Int>()
  for number, path in survey.paths {
    if path.fate.retries > 0 or path.fate.outcome is :unfinished | :unreliable {
      doubtful.push(number)
    }
  }

  table_of(doubtful.size, index => path_row(survey, doubtful[index]))
}

data BoundRow {
  path: Int,
  periapsis: F64,
  apoapsis: F64,
  eccentricity: F64,
  tilt: F64,
  period: F64,
  periapsis_shift: F64,
  node_shift: F64,
}

BoundRow is csv.Csv

pub fn format_bound(survey: Survey) -> Text {
  var rows = List<BoundRow>()
  for path, followed in survey.paths {
    if followed.fate.outcome is not :bound { continue }
    Elements { periapsis, apoapsis, eccentricity, tilt, period, periapsis_shift, node_shift } =
      Elements(survey.hole, followed.launch)
    rows.push(BoundRow {
      path,
      periapsis,
      apoapsis,
      eccentricity,
      tilt,
      period,
      periapsis_shift,
      node_shift,
    })
  }

  table_of(rows.size, index => rows[index])
}

data BoundaryRow {
  radius: F64,
  inclination: F64,
  speed: F64,
  x: F64,
  y: F64,
  inner: Outcome,
  outer: Outcome,
  inner_path: Int,
  outer_path: Int,
}

BoundaryRow is csv.Csv

fn boundary_row(survey: Survey, bracket: Bracket) -> BoundaryRow {
  middle = survey.middle_of(bracket)
  BoundaryRow {
    radius: middle.source.radius,
    inclination: middle.source.inclination,
    speed: middle.source.speed,
    x: middle.aim.x,
    y: middle.aim.y,
    inner: bracket.inner.outcome,
    outer: bracket.outer.outcome,
    inner_path: bracket.inner.path,
    outer_path: bracket.outer.path,
  }
}

pub fn format_boundary(survey: Survey) -> Text {
  table_of(survey.brackets.size, index => boundary_row(survey, survey.brackets[index]))
}

data OutlineRow {
  radius: F64,
  inclination: F64,
  speed: F64,
  curve: Int,
  x: F64,
  y: F64,
  alpha: F64?,
  beta: F64?,
  gap: F64,
  outer: Outcome,
}

OutlineRow is csv.Csv

fn outline_row(survey: Survey, curve: Int, point: Bracket) -> OutlineRow {
  middle = survey.middle_of(point)
  impact = middle.impact(survey.hole)
  (inner, outer) = (survey.paths[point.inner.path].launch, survey.paths[point.outer.path].launch)
  OutlineRow {
    radius: middle.source.radius,
    inclination: middle.source.inclination,
    speed: middle.source.speed,
    curve,
    x: middle.aim.x,
    y: middle.aim.y,
    alpha: impact?.alpha,
    beta: impact?.beta,
    gap: (outer.aim.x - inner.aim.x).hypot(outer.aim.y - inner.aim.y),
    outer: point.outer.outcome,
  }
}

pub fn format_outline(survey: Survey, curves: [Curve]) -> Text {
  var rows = List<OutlineRow>()
  for number, curve in curves {
    for point in curve.points { rows.push(outline_row(survey, number, point)) }
  }

  table_of(rows.size, index => rows[index])
}

data OrbitRow {
  radius: F64,
  inclination: F64,
  speed: F64,
  outcome: Outcome,
  orbits: Int,
  paths: Int,
}

OrbitRow is csv.Csv

// Only the grid's paths are counted. The others crowd around the boundary, and would skew the
// counts.
pub fn format_orbits(survey: Survey) -> Text {
  var rows = List<OrbitRow>()
  for view in 0..survey.grid.views.size {
    paths = survey.view(view)
    var counts = Map<(Outcome, Int), Int>()
    for path in paths {
      if survey.is_repeat(path.launch) { continue }
      counts.increment((path.fate.outcome, path.fate.whole_orbits()))
    }

    Source { radius, inclination, speed } = paths[0].launch.source
    for entry in counts.entry_list().sorted_by(count => (Int(count.key.0), count.key.1)) {
      (outcome, orbits) = entry.key
      rows.push(OrbitRow { radius, inclination, speed, outcome, orbits, paths: entry.value })
    }
  }

  table_of(rows.size, index => rows[index])
}
