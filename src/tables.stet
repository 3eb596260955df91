// The survey's CSV files. README.md explains their columns.
import io
import ./fate { Fate }
import ./kerr { Hole }
import ./launch { Batch, Launch, Source }
import ./outline { Curve, edge_the_shadow }
import ./sheet { Sheet }
import ./survey { Survey }

fn add_source(edit sheet: Sheet, source: Source) {
  sheet.float(source.radius)
  sheet.float(source.inclination)
  sheet.float(source.speed)
}

pub const path_heading: Text =
  "path,stage,radius,inclination,speed,x,y,outcome,orbits,turns,last_radius,"
    + "energy,angular_momentum,carter,energy_drift,angular_momentum_drift,carter_drift,steps,retries\n"

fn path_floats(hole: Hole, launch: Launch, fate: Fate) -> [F64; 13] {
  // By convention, a particle's constants are given per unit of its rest mass.
  unit = if fate.constants.rest_mass > 0.0 { fate.constants.rest_mass } else { 1.0 }
  [
    launch.source.radius,
    launch.source.inclination,
    launch.source.speed,
    launch.aim.x,
    launch.aim.y,
    fate.turns,
    hole.mass / fate.last_u,
    fate.constants.energy / unit,
    fate.constants.angular_momentum / unit,
    fate.constants.carter / (unit * unit),
    fate.drift.energy,
    fate.drift.angular_momentum,
    fate.drift.carter,
  ]
}

const usual_row_bytes = 288

// One batch's part of paths.csv, and the start and end of each row that goes in errors.csv too.
pub data PathRows { count: Size, bytes: List<u8>, doubtful: List<(Size, Size)> }

pub fn path_rows(
  hole: Hole,
  grid_size: Size,
  batch: Batch,
  fates: [Fate],
  take buffer: List<u8>,
) -> PathRows {
  buffer.clear()
  buffer.reserve(fates.size * usual_row_bytes)
  var rows = Sheet(buffer), doubtful = List<(Size, Size)>()
  rows.add_rows(
    fates.size,
    row => path_floats(hole, batch.launches[row], fates[row]),
    (edit sheet, row) => {
      (path, fate, start) = (batch.first_path + row, fates[row], sheet.bytes.size)
      sheet.int(path)
      sheet.word(if path < grid_size { "grid" } else { "refinement" })
      sheet.next_floats(5)
      sheet.word(fate.outcome.name)
      sheet.int(fate.whole_orbits())
      sheet.next_floats(8)
      sheet.int(fate.steps)
      sheet.int(fate.retries)
      sheet.end_row()
      if fate.retries > 0 or fate.outcome is :unfinished | :unreliable {
        doubtful.push((start, sheet.bytes.size))
      }
    },
  )

  PathRows { count: fates.size, bytes: rows.take_bytes(), doubtful }
}

fn launch_floats(launch: Launch) -> [F64; 5] {
  [launch.source.radius, launch.source.inclination, launch.source.speed, launch.aim.x, launch.aim.y]
}

pub fn write_boundary(survey: Survey, add: fn([u8]) fails io.Error) {
  add("radius,inclination,speed,x,y,inner,outer,inner_path,outer_path\n")
  for stretch in survey.stretches {
    gaps = stretch.gaps(survey.grid)
    var rows = Sheet()
    rows.add_rows(
      gaps.size,
      row => launch_floats(gaps[row].middle()),
      (edit sheet, row) => {
        bracket = gaps[row].bracket
        sheet.next_floats(5)
        sheet.word(bracket.inner.outcome.name)
        sheet.word(bracket.outer.outcome.name)
        sheet.int(bracket.inner.path)
        sheet.int(bracket.outer.path)
        sheet.end_row()
      },
    )

    add(rows.bytes)
  }
}

pub fn write_outline(survey: Survey, curves: [Curve], add: fn([u8]) fails io.Error) {
  proved require edge_the_shadow(curves, survey.ledger)

  add("radius,inclination,speed,curve,x,y,alpha,beta,gap,outer\n")
  var sheet = Sheet()
  for number, curve in curves {
    for point in curve.points {
      middle = point.middle
      impact = middle.impact(survey.hole)
      add_source(edit sheet, middle.source)
      sheet.int(number)
      sheet.float(middle.aim.x)
      sheet.float(middle.aim.y)
      for length in [impact?.alpha, impact?.beta] {
        if length is some(known) { sheet.float(known) } else { sheet.word("") }
      }

      sheet.float(point.gap)
      sheet.word(point.outer.name)
      sheet.end_row()
      add(sheet.take_bytes())
    }
  }
}

// Only the grid's paths are counted. The others crowd around the boundary, and would skew the
// counts.
pub fn write_orbits(survey: Survey, add: fn([u8]) fails io.Error) {
  add("radius,inclination,speed,outcome,orbits,paths\n")
  var sheet = Sheet()
  for (class, paths) in survey.census.orbit_counts() {
    add_source(edit sheet, survey.grid.views[class.view].source)
    sheet.word(class.outcome.name)
    sheet.int(class.orbits)
    sheet.int(paths)
    sheet.end_row()
    add(sheet.take_bytes())
  }
}
