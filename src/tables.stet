// The survey's CSV files. README.md explains their columns.
import io
import ./fate { Fate }
import ./kerr { Hole }
import ./launch { Batch, Launch, Source }
import ./outline { Curve }
import ./sheet { Sheet }
import ./survey { Survey }

fn add_source(edit sheet: Sheet, source: Source) {
  sheet.float(source.radius)
  sheet.float(source.inclination)
  sheet.float(source.speed)
}

pub const path_heading: Text =
  "path,stage,radius,inclination,speed,x,y,outcome,orbits,turns,last_radius,"
    + "energy,angular_momentum,carter,energy_drift,angular_momentum_drift,carter_drift,steps,retries\n"

fn add_path(edit sheet: Sheet, hole: Hole, launch: Launch, fate: Fate) {
  // By convention, a particle's constants are given per unit of its rest mass.
  unit = if fate.constants.rest_mass > 0.0 { fate.constants.rest_mass } else { 1.0 }
  add_source(edit sheet, launch.source)
  sheet.float(launch.aim.x)
  sheet.float(launch.aim.y)
  sheet.word(fate.outcome.name)
  sheet.int(fate.whole_orbits())
  sheet.float(fate.turns)
  sheet.float(hole.mass / fate.last_u)
  sheet.float(fate.constants.energy / unit)
  sheet.float(fate.constants.angular_momentum / unit)
  sheet.float(fate.constants.carter / (unit * unit))
  sheet.float(fate.drift.energy)
  sheet.float(fate.drift.angular_momentum)
  sheet.float(fate.drift.carter)
  sheet.int(fate.steps)
  sheet.int(fate.retries)
  sheet.end_row()
}

const usual_row_bytes = 288

// One batch's part of paths.csv and of errors.csv.
pub data PathRows { count: Size, all: Text, doubtful: Text }

pub fn path_rows(hole: Hole, grid_size: Size, batch: Batch, fates: [Fate]) -> PathRows {
  var sheet = Sheet(fates.size * usual_row_bytes), doubtful = ""
  for index, fate in fates {
    (path, start) = (batch.first_path + index, sheet.text.size)
    sheet.int(path)
    sheet.word(if path < grid_size { "grid" } else { "refinement" })
    add_path(edit sheet, hole, batch.launches[index], fate)
    if fate.retries > 0 or fate.outcome is :unfinished | :unreliable {
      doubtful.add(sheet.text[start..])
    }
  }

  PathRows { count: fates.size, all: sheet.into_text(), doubtful }
}

pub fn write_boundary(survey: Survey, add: fn([u8]) fails io.Error) {
  add("radius,inclination,speed,x,y,inner,outer,inner_path,outer_path\n")
  for stretch in survey.stretches {
    var sheet = Sheet()
    for gap in stretch.gaps(survey.grid) {
      (bracket, middle) = (gap.bracket, gap.middle())
      add_source(edit sheet, middle.source)
      sheet.float(middle.aim.x)
      sheet.float(middle.aim.y)
      sheet.word(bracket.inner.outcome.name)
      sheet.word(bracket.outer.outcome.name)
      sheet.int(bracket.inner.path)
      sheet.int(bracket.outer.path)
      sheet.end_row()
    }

    add(sheet.text)
  }
}

pub fn write_outline(survey: Survey, curves: [Curve], add: fn([u8]) fails io.Error) {
  add("radius,inclination,speed,curve,x,y,alpha,beta,gap,outer\n")
  for number, curve in curves {
    var sheet = Sheet()
    for point in curve.points {
      middle = point.middle
      impact = middle.impact(survey.hole)
      add_source(edit sheet, middle.source)
      sheet.int(number)
      sheet.float(middle.aim.x)
      sheet.float(middle.aim.y)
      for length in [impact?.alpha, impact?.beta] {
        if length is some(known) { sheet.float(known) } else { sheet.word("") }
      }

      sheet.float(point.gap)
      sheet.word(point.outer.name)
      sheet.end_row()
    }

    add(sheet.text)
  }
}

// Only the grid's paths are counted. The others crowd around the boundary, and would skew the
// counts.
pub fn write_orbits(survey: Survey, add: fn([u8]) fails io.Error) {
  add("radius,inclination,speed,outcome,orbits,paths\n")
  for (class, paths) in survey.census.orbit_counts() {
    var sheet = Sheet()
    add_source(edit sheet, survey.grid.views[class.view].source)
    sheet.word(class.outcome.name)
    sheet.int(class.orbits)
    sheet.int(paths)
    sheet.end_row()
    add(sheet.text)
  }
}
