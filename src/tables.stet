// The CSV files that are made once a survey is complete. README.md explains their columns.
import io
import ./gap { Gap }
import ./launch { Source }
import ./outline { Curve, edge_the_shadow, have_no_repeats }
import ./path_rows { launch_float_count, launch_floats }
import ./sheet { Sheet }
import ./survey { Survey }

fn add_source(edit sheet: Sheet, source: Source) {
  sheet.float(source.radius)
  sheet.float(source.inclination)
  sheet.float(source.speed)
}

pub fn write_boundary(survey: Survey, add: fn([u8]) fails io.Error) {
  add("radius,inclination,speed,x,y,inner,outer,inner_path,outer_path\n")
  for stretch in survey.stretches {
    gaps = stretch.gaps(survey.grid)
    var sheet = Sheet()
    for row, Gap { bracket, .. } in gaps {
      sheet.prepare_row(row, gaps.size, at => launch_floats(gaps[at].middle()))
      sheet.next_floats(launch_float_count)
      sheet.word(bracket.inner.outcome.name)
      sheet.word(bracket.outer.outcome.name)
      sheet.int(bracket.inner.path)
      sheet.int(bracket.outer.path)
      sheet.end_row()
    }

    add(sheet.bytes)
  }
}

pub fn write_outline(survey: Survey, curves: [Curve], add: fn([u8]) fails io.Error) {
  proved require edge_the_shadow(curves, survey.ledger) and have_no_repeats(curves, survey.grid)

  add("radius,inclination,speed,curve,x,y,alpha,beta,gap,outer\n")
  var sheet = Sheet()
  for number, curve in curves {
    for point in curve.points {
      middle = point.middle
      impact = middle.impact(survey.hole)
      add_source(edit sheet, middle.source)
      sheet.int(number)
      sheet.float(middle.aim.x)
      sheet.float(middle.aim.y)
      for length in [impact?.alpha, impact?.beta] {
        if length is some(known) { sheet.float(known) } else { sheet.word("") }
      }

      sheet.float(point.gap)
      sheet.word(point.outer.name)
      sheet.end_row()
      add(sheet.take_bytes())
    }
  }
}

// Only the grid's paths are counted. The others crowd around the boundary, and would skew the
// counts.
pub fn write_orbits(survey: Survey, add: fn([u8]) fails io.Error) {
  add("radius,inclination,speed,outcome,orbits,paths\n")
  var sheet = Sheet()
  for (class, paths) in survey.census.orbit_counts() {
    add_source(edit sheet, survey.grid.views[class.view].source)
    sheet.word(class.outcome.name)
    sheet.int(class.orbits)
    sheet.int(paths)
    sheet.end_row()
    add(sheet.take_bytes())
  }
}
