// Formats one batch's part of paths.csv, errors.csv and bound.csv, whose columns are in README.md.
import ./fate { Fate }
import ./grid { Grid }
import ./kerr { Hole }
import ./launch { Batch, Launch }
import ./orbit { Elements }
import ./sheet { Sheet }

pub const path_heading: Text =
  "path,stage,radius,inclination,speed,x,y,outcome,orbits,turns,last_radius,"
    + "energy,angular_momentum,carter,energy_drift,angular_momentum_drift,carter_drift,steps,retries\n"

pub const bound_heading =
  "path,periapsis,apoapsis,eccentricity,tilt,period,periapsis_shift,node_shift\n"

// Some rows of a file. `starts` has the start of each, and then where the last one ends.
pub data Rows { bytes: List<u8>, starts: ProofOnly<List<Size>> }

pub data PathRows {
  first_path: Int,
  count: Size,
  paths: Rows,
  errors: List<(Size, Size)>,  // The start and end of each row of `paths` that's in errors.csv too.
  bound: Rows,
}

pub simd fn PathRows.new(
  hole: Hole,
  grid: Grid,
  batch: Batch,
  fates: [Fate],
  take buffer: List<u8>,
) -> PathRows {
  spec first_path = batch.first_path
  claim result.first_path == first_path and result.count == fates.size
  claim result.paths.are_for(range_list(first_path, first_path + fates.size))
  claim result.errors == error_rows(fates, result.paths.starts)
  claim result.bound.are_for(bound_paths(fates, first_path))

  buffer.clear()
  buffer.reserve(fates.size * usual_row_bytes)
  var sheet = Sheet(buffer)
  (paths, errors) = format_paths(hole, grid, batch, fates, edit sheet)
  bound = format_bound(hole, batch, fates, edit sheet)
  PathRows { first_path: batch.first_path, count: fates.size, paths, errors, bound }
}

const usual_row_bytes = 288

// This is only fast if the sheet is a variable of the `simd fn` that it ends up in.
inline fn format_paths(
  hole: Hole,
  grid: Grid,
  batch: Batch,
  fates: [Fate],
  edit sheet: Sheet,
) -> (Rows, List<(Size, Size)>) {
  proved require sheet.bytes.is_empty()
  claim result.0.are_for(range_list(batch.first_path, batch.first_path + fates.size))
  claim result.1 == error_rows(fates, result.0.starts) and sheet.bytes.is_empty()

  var errors = List<(Size, Size)>(), starts: ProofOnly<List<Size>> = proof_only([0])
  for row, fate in fates {
    invariant are_rows(sheet.bytes, starts, range_list(batch.first_path, batch.first_path + row))

    start = sheet.bytes.size
    sheet.prepare_row(row, fates.size, at => path_floats(hole, batch.launches[at], fates[at]))
    path = batch.first_path + row
    add_path(edit sheet, path, Stage.of(grid, path, batch.launches[row]), fate)
    starts = proof_only(starts + [sheet.bytes.size])
    if belongs_in_errors(fate) { errors.push((start, sheet.bytes.size)) }
  }

  (Rows { bytes: sheet.take_bytes(), starts }, errors)
}

// A path that a retry saved has a sure outcome, but is listed too.
inline fn belongs_in_errors(fate: Fate) -> Bool { fate.retries > 0 or fate.outcome.is_doubtful() }

type Stage = grid | repeat | refinement

fn Stage.of(grid: Grid, path: Int, launch: Launch) -> Stage {
  if path >= grid.size { :refinement } else if grid.is_repeat(launch.aim) { :repeat } else { :grid }
}

// The sheet has been prepared with this path's `path_floats`.
inline fn add_path(edit sheet: Sheet, path: Int, stage: Stage, fate: Fate) {
  claim (old sheet.bytes).is_prefix_of(sheet.bytes)
  claim is_row(sheet.bytes, old sheet.bytes.size, sheet.bytes.size, path)

  sheet.int(path)
  sheet.word(stage.name)
  sheet.next_floats(launch_float_count)
  sheet.word(fate.outcome.name)
  sheet.int(fate.whole_orbits())
  sheet.next_floats(fate_float_count)
  sheet.int(fate.steps)
  sheet.int(fate.retries)
  sheet.end_row()
}

pub const launch_float_count = 5
const fate_float_count = 8

pub fn launch_floats(launch: Launch) -> [F64; launch_float_count] {
  [launch.source.radius, launch.source.inclination, launch.source.speed, launch.aim.x, launch.aim.y]
}

// A row's floats are spelled together, for speed: its launch's, and then its fate's. `add_path`
// puts other cells between the two groups.
fn path_floats(
  hole: Hole,
  launch: Launch,
  fate: Fate,
) -> [F64; launch_float_count + fate_float_count] {
  [radius, inclination, speed, x, y] = launch_floats(launch)

  // By convention, a particle's constants are given per unit of its rest mass.
  unit = if fate.constants.rest_mass > 0.0 { fate.constants.rest_mass } else { 1.0 }
  [
    radius,
    inclination,
    speed,
    x,
    y,
    fate.turns,
    fate.last_radius(hole),
    fate.constants.energy / unit,
    fate.constants.angular_momentum / unit,
    fate.constants.carter / (unit * unit),
    fate.drift.energy,
    fate.drift.angular_momentum,
    fate.drift.carter,
  ]
}

fn format_bound(hole: Hole, batch: Batch, fates: [Fate], edit sheet: Sheet) -> Rows {
  proved require sheet.bytes.is_empty()
  claim result.are_for(bound_paths(fates, batch.first_path))

  var starts: ProofOnly<List<Size>> = proof_only([0])
  for row, fate in fates {
    invariant are_rows(sheet.bytes, starts, bound_paths(fates[..row], batch.first_path))

    if fate.outcome is not :bound { continue }
    add_orbit(edit sheet, batch.first_path + row, Elements(hole, batch.launches[row]))
    starts = proof_only(starts + [sheet.bytes.size])
  }

  Rows { bytes: sheet.take_bytes(), starts }
}

fn add_orbit(edit sheet: Sheet, path: Int, elements: Elements) {
  claim (old sheet.bytes).is_prefix_of(sheet.bytes)
  claim is_row(sheet.bytes, old sheet.bytes.size, sheet.bytes.size, path)

  sheet.int(path)
  sheet.float(elements.periapsis)
  sheet.float(elements.apoapsis)
  sheet.float(elements.eccentricity)
  sheet.float(elements.tilt)
  sheet.float(elements.period)
  sheet.float(elements.periapsis_shift)
  sheet.float(elements.node_shift)
  sheet.end_row()
}

// The rest are the words for the claims above.

spec fn Rows.are_for(self, paths: [Int]) -> Bool { are_rows(@bytes, @starts, paths) }

// The bytes are just a row for each of these paths, in this order.
spec fn are_rows(bytes: [u8], starts: [Size], paths: [Int]) -> Bool {
  starts.size == paths.size + 1
    and starts.first() == 0
    and starts.last() == bytes.size
    and every row, path in paths { is_row(bytes, starts[row], starts[row + 1], path) }
}

spec fn is_row(bytes: [u8], start: Int, end: Int, path: Int) -> Bool {
  0 <= start < end <= bytes.size
    and appears_at(bytes, signed_decimal(path) + [','], start)
    and bytes[end - 1] == '\n'
}

// A path only stays out of errors.csv if its first attempt was captured, escaped or bound.
spec fn stays_out_of_errors(fate: Fate) -> Bool {
  fate.retries == 0 and fate.outcome is :captured | :escaped | :bound
}

spec fn error_rows(fates: [Fate], starts: [Size]) -> [(Size, Size)] {
  require fates.size < starts.size

  fate = fates.last() else return []
  row = fates.size - 1
  earlier = error_rows(fates[..row], starts[..row + 1])
  if stays_out_of_errors(fate) { earlier } else { earlier + [(starts[row], starts[row + 1])] }
}

spec fn bound_paths(fates: [Fate], first_path: Int) -> [Int] {
  // Every bound path is there once, and no other is.
  claim every path: Int {
    result.count(each => each == path) == Int(fates.get(path - first_path)?.outcome == :bound)
  }

  fate = fates.last() else return []
  earlier = bound_paths(fates[..fates.size - 1], first_path)
  if fate.outcome is :bound { earlier + [first_path + fates.size - 1] } else { earlier }
}
