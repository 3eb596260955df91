// The survey's CSV files. README.md explains their columns.
import io
import ./fate { Fate }
import ./grid { Grid }
import ./kerr { Hole }
import ./launch { Batch, Launch, Source }
import ./orbit { Elements }
import ./outline { Curve, edge_the_shadow, have_no_repeats }
import ./sheet { Sheet }
import ./stretch { Gap }
import ./survey { Survey }

fn add_source(edit sheet: Sheet, source: Source) {
  sheet.float(source.radius)
  sheet.float(source.inclination)
  sheet.float(source.speed)
}

pub const path_heading: Text =
  "path,stage,radius,inclination,speed,x,y,outcome,orbits,turns,last_radius,"
    + "energy,angular_momentum,carter,energy_drift,angular_momentum_drift,carter_drift,steps,retries\n"

fn path_floats(hole: Hole, launch: Launch, fate: Fate) -> [F64; 13] {
  // By convention, a particle's constants are given per unit of its rest mass.
  unit = if fate.constants.rest_mass > 0.0 { fate.constants.rest_mass } else { 1.0 }
  [
    launch.source.radius,
    launch.source.inclination,
    launch.source.speed,
    launch.aim.x,
    launch.aim.y,
    fate.turns,
    fate.last_radius(hole),
    fate.constants.energy / unit,
    fate.constants.angular_momentum / unit,
    fate.constants.carter / (unit * unit),
    fate.drift.energy,
    fate.drift.angular_momentum,
    fate.drift.carter,
  ]
}

const usual_row_bytes = 288

// One batch's part of paths.csv, and the start and end of each row that goes in errors.csv too.
pub data PathRows {
  first_path: Int,
  count: Size,
  bytes: List<u8>,
  doubtful: List<(Size, Size)>,
  starts: ProofOnly<List<Size>>,  // Of each row, and then where the last one ends.
  bound: BoundRows,
}

// The bytes are cut at `starts` into a row for each path, which begins with its number.
spec fn are_rows(bytes: [u8], starts: [Size], first_path: Int) -> Bool {
  starts.first() == 0 and starts.last() == bytes.size and every row in 0..starts.size - 1 {
    is_row(bytes, starts[row], starts[row + 1], first_path + row)
  }
}

spec fn is_row(bytes: [u8], start: Int, end: Int, path: Int) -> Bool {
  0 <= start < end <= bytes.size
    and appears_at(bytes, signed_decimal(path) + [','], start)
    and bytes[end - 1] == '\n'
}

// A path is only beyond doubt if its first attempt was captured, escaped or bound.
spec fn is_sure(fate: Fate) -> Bool {
  fate.retries == 0 and fate.outcome is :captured | :escaped | :bound
}

spec fn doubtful_rows(fates: [Fate], starts: [Size]) -> [(Size, Size)] {
  require fates.size < starts.size

  fate = fates.last() else return []
  row = fates.size - 1
  earlier = doubtful_rows(fates[..row], starts[..row + 1])
  if is_sure(fate) { earlier } else { earlier + [(starts[row], starts[row + 1])] }
}

pub const bound_heading =
  "path,periapsis,apoapsis,eccentricity,tilt,period,periapsis_shift,node_shift\n"

// One batch's part of bound.csv.
pub data BoundRows { bytes: List<u8>, starts: ProofOnly<List<Size>> }

// The bytes are just a row for each of these paths, in this order.
spec fn are_rows_of(bytes: [u8], starts: [Size], paths: [Int]) -> Bool {
  starts.size == paths.size + 1
    and starts.first() == 0
    and starts.last() == bytes.size
    and every row, path in paths { is_row(bytes, starts[row], starts[row + 1], path) }
}

spec fn bound_paths(fates: [Fate], first_path: Int) -> [Int] {
  // Every bound path is there once, and no other is.
  claim every path: Int {
    result.count(each => each == path) == Int(fates.get(path - first_path)?.outcome == :bound)
  }

  fate = fates.last() else return []
  earlier = bound_paths(fates[..fates.size - 1], first_path)
  if fate.outcome is :bound { earlier + [first_path + fates.size - 1] } else { earlier }
}

fn add_orbit(edit sheet: Sheet, path: Int, elements: Elements) {
  claim (old sheet.bytes).is_prefix_of(sheet.bytes)
  claim is_row(sheet.bytes, old sheet.bytes.size, sheet.bytes.size, path)

  sheet.int(path)
  sheet.float(elements.periapsis)
  sheet.float(elements.apoapsis)
  sheet.float(elements.eccentricity)
  sheet.float(elements.tilt)
  sheet.float(elements.period)
  sheet.float(elements.periapsis_shift)
  sheet.float(elements.node_shift)
  sheet.end_row()
}

fn bound_rows(hole: Hole, batch: Batch, fates: [Fate], edit sheet: Sheet) -> BoundRows {
  proved require sheet.bytes.is_empty()
  claim are_rows_of(result.bytes, result.starts, bound_paths(fates, batch.first_path))

  var starts: ProofOnly<List<Size>> = proof_only([0])
  for row, fate in fates {
    invariant are_rows_of(sheet.bytes, starts, bound_paths(fates[..row], batch.first_path))

    if fate.outcome is not :bound { continue }
    add_orbit(edit sheet, batch.first_path + row, Elements(hole, batch.launches[row]))
    starts = proof_only(starts + [sheet.bytes.size])
  }

  BoundRows { bytes: sheet.take_bytes(), starts }
}

type Stage = grid | repeat | refinement

fn Stage.of(grid: Grid, path: Int, launch: Launch) -> Stage {
  if path >= grid.size { :refinement } else if grid.is_repeat(launch.aim) { :repeat } else { :grid }
}

inline fn add_path(edit sheet: Sheet, path: Int, stage: Stage, fate: Fate) {
  claim (old sheet.bytes).is_prefix_of(sheet.bytes)
  claim is_row(sheet.bytes, old sheet.bytes.size, sheet.bytes.size, path)

  sheet.int(path)
  sheet.word(stage.name)
  sheet.next_floats(5)
  sheet.word(fate.outcome.name)
  sheet.int(fate.whole_orbits())
  sheet.next_floats(8)
  sheet.int(fate.steps)
  sheet.int(fate.retries)
  sheet.end_row()
}

pub simd fn path_rows(
  hole: Hole,
  grid: Grid,
  batch: Batch,
  fates: [Fate],
  take buffer: List<u8>,
) -> PathRows {
  claim result.first_path == batch.first_path and result.count == fates.size
  claim result.starts.size == fates.size + 1
    and are_rows(result.bytes, result.starts, batch.first_path)
  claim result.doubtful == doubtful_rows(fates, result.starts)
  claim are_rows_of(result.bound.bytes, result.bound.starts, bound_paths(fates, batch.first_path))

  buffer.clear()
  buffer.reserve(fates.size * usual_row_bytes)
  var sheet = Sheet(buffer), doubtful = List<(Size, Size)>()
  var starts: ProofOnly<List<Size>> = proof_only([0])
  for row, fate in fates {
    invariant starts.size == row + 1 and doubtful == doubtful_rows(fates[..row], starts)
    invariant are_rows(sheet.bytes, starts, batch.first_path)

    start = sheet.bytes.size
    sheet.prepare_row(row, fates.size, at => path_floats(hole, batch.launches[at], fates[at]))
    path = batch.first_path + row
    add_path(edit sheet, path, Stage.of(grid, path, batch.launches[row]), fate)
    starts = proof_only(starts + [sheet.bytes.size])
    if fate.retries > 0 or fate.outcome.is_doubtful() { doubtful.push((start, sheet.bytes.size)) }
  }

  bytes = sheet.take_bytes()
  bound = bound_rows(hole, batch, fates, edit sheet)
  PathRows { first_path: batch.first_path, count: fates.size, bytes, doubtful, starts, bound }
}

fn launch_floats(launch: Launch) -> [F64; 5] {
  [launch.source.radius, launch.source.inclination, launch.source.speed, launch.aim.x, launch.aim.y]
}

pub fn write_boundary(survey: Survey, add: fn([u8]) fails io.Error) {
  add("radius,inclination,speed,x,y,inner,outer,inner_path,outer_path\n")
  for stretch in survey.stretches {
    gaps = stretch.gaps(survey.grid)
    var sheet = Sheet()
    for row, Gap { bracket, .. } in gaps {
      sheet.prepare_row(row, gaps.size, at => launch_floats(gaps[at].middle()))
      sheet.next_floats(5)
      sheet.word(bracket.inner.outcome.name)
      sheet.word(bracket.outer.outcome.name)
      sheet.int(bracket.inner.path)
      sheet.int(bracket.outer.path)
      sheet.end_row()
    }

    add(sheet.bytes)
  }
}

pub fn write_outline(survey: Survey, curves: [Curve], add: fn([u8]) fails io.Error) {
  proved require edge_the_shadow(curves, survey.ledger) and have_no_repeats(curves, survey.grid)

  add("radius,inclination,speed,curve,x,y,alpha,beta,gap,outer\n")
  var sheet = Sheet()
  for number, curve in curves {
    for point in curve.points {
      middle = point.middle
      impact = middle.impact(survey.hole)
      add_source(edit sheet, middle.source)
      sheet.int(number)
      sheet.float(middle.aim.x)
      sheet.float(middle.aim.y)
      for length in [impact?.alpha, impact?.beta] {
        if length is some(known) { sheet.float(known) } else { sheet.word("") }
      }

      sheet.float(point.gap)
      sheet.word(point.outer.name)
      sheet.end_row()
      add(sheet.take_bytes())
    }
  }
}

// Only the grid's paths are counted. The others crowd around the boundary, and would skew the
// counts.
pub fn write_orbits(survey: Survey, add: fn([u8]) fails io.Error) {
  add("radius,inclination,speed,outcome,orbits,paths\n")
  var sheet = Sheet()
  for (class, paths) in survey.census.orbit_counts() {
    add_source(edit sheet, survey.grid.views[class.view].source)
    sheet.word(class.outcome.name)
    sheet.int(class.orbits)
    sheet.int(paths)
    sheet.end_row()
    add(sheet.take_bytes())
  }
}
