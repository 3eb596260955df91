// The grid of launches: every combination of a radius, an inclination, a speed and a direction.
import ./kerr { Hole }
import ./launch { Aim, Launch, Source }

pub type Count = Int where it >= 1, "has to be at least 1"

// Evenly spaced values, including both ends.
pub data Span { first: F64, last: F64, count: Count }

pub fn Span.single(value: F64) -> Span { Span { first: value, last: value, count: 1 } }

fn Span.at(self, index: Int) -> F64 {
  if index == @count - 1 { return @last }
  @first + (@last - @first) * (F64(index) / F64(@count - 1))
}

fn Span.lies_in(self, low: F64, high: F64) -> Bool {
  low <= @first <= high and low <= @last <= high
}

Span is Shown {
  fn text(self) -> Text {
    if @count == 1 { "{@last}" } else { "{@first}:{@last}:{@count}" }
  }
}

pub Span is FromText {
  misfit = "has to be a number, or FIRST:LAST:COUNT with enough values to reach both ends"

  fn read(text: Str) -> Span? {
    span = match text.split(':').list() {
      [value] => Span.single(try value.to_float())
      [first, last, count] => Span {
        first: try first.to_float(),
        last: try last.to_float(),
        count: try Count.of(try count.to_int()),
      }
      else => return none
    }

    reaches_both_ends = span.count > 1 or span.first == span.last
    if reaches_both_ends and (span.last - span.first).is_finite() { span } else { none }
  }
}

// The directions along one side of a source's sky.
pub type Field = given(Span) | fitted(Count)

fn Field.count(self) -> Count {
  match self {
    :given(span) => span.count
    :fitted(count) => count
  }
}

fn Field.span(self, hole: Hole, source: Source) -> Span {
  match self {
    :given(span) => span
    :fitted(1) => Span.single(0.0)
    :fitted(count) => {
      angle = shadow_reach(hole, source)
      Span { first: -angle, last: angle, count }
    }
  }
}

// An angle from the hole, in degrees, that takes in the whole shadow with room to spare.
fn shadow_reach(hole: Hole, source: Source) -> F64 {
  radius = source.radius / hole.mass

  // The hole captures an angular momentum of up to 7 for light, and 4.83 for a slow particle.
  widest_captured = (27.0 + 22.0 * source.speed.powi(2)).sqrt()
  sine = 1.15 * widest_captured / (radius * source.speed)
  may_fall_back = source.speed.powi(2) * radius <= 2.1
  if may_fall_back or sine >= 1.0 { 180.0 } else { sine.asin().to_degrees() }
}

pub table Problem | message: LogLine {
  inside_horizon  | "--radius has to be finite and outside the horizon, in the same unit as --mass"
  bad_inclination | "--inclination has to be from 0 to 180"
  bad_speed       | "--speed has to be from 0 to 1"
  too_many_paths  | "the grid has more paths than any memory could hold"
}

pub data Plan { radius: Span, inclination: Span, speed: Span, x: Field, y: Field }

// The launches from one source.
pub data View { source: Source, xs: Span, ys: Span }

// Launches are numbered with x changing fastest, and then y, speed, inclination and radius. So the
// launches of a view are next to each other.
pub type Grid {
  pub readonly views: Frozen<List<View>>,
  pub readonly size: Size,
  pub readonly columns: Count,
  pub readonly rows: Count,
  pub readonly counts: [Count; 5],  // Along each axis, in that order.
  is_fitted: Bool,                  // Neither x nor y was given.
}

pub fn Grid.new(hole: Hole, plan: Plan) -> Grid {
  Plan { radius, inclination, speed, x, y } = plan
  if not (hole.is_outside(radius.first) and hole.is_outside(radius.last)) {
    fail Problem.inside_horizon
  }

  if not inclination.lies_in(0.0, 180.0) { fail Problem.bad_inclination }
  if not speed.lies_in(0.0, 1.0) { fail Problem.bad_speed }

  counts: [Count; 5] = [x.count(), y.count(), speed.count, inclination.count, radius.count]
  var size: Size = 1
  for count in counts {
    product = size.checked_mul(count) else fail Problem.too_many_paths
    size = Size.of(product) else fail Problem.too_many_paths
  }

  views = List.filled_by(speed.count * inclination.count * radius.count, view => {
    source = Source {
      radius: radius.at(view / speed.count / inclination.count),
      inclination: inclination.at(view / speed.count % inclination.count),
      speed: speed.at(view % speed.count),
    }

    View { source, xs: x.span(hole, source), ys: y.span(hole, source) }
  })

  is_fitted = x is :fitted(_) and y is :fitted(_)
  Grid { views: Frozen.of(views), size, columns: x.count(), rows: y.count(), counts, is_fitted }
}

pub fn Grid.launch(self, index: Int) -> Launch {
  (line, column) = (index / @columns, index % @columns)
  View { source, xs, ys } = @views[line / @rows]
  Launch { source, aim: Aim { x: xs.at(column), y: ys.at(line % @rows) } }
}

pub fn Grid.launches(self, first: Int, count: Size) -> List<Launch> {
  List.filled_by(count, offset => @launch(first + offset))
}

// Straight outward, with room for rounding.
const sky_edge = 180.0 + 1e-9

// A field that's fitted to the whole sky is a square, so its corners repeat other directions.
pub fn Grid.is_repeat(self, aim: Aim) -> Bool { @is_fitted and aim.x.hypot(aim.y) > sky_edge }

pub fn Grid.repeats_at(self, index: Int) -> Bool { @is_repeat(@launch(index).aim) }

// A row's repeats are at its two ends. Returns the start and end of the columns between them.
pub fn Grid.columns_on_sky(self, view: Int, row: Int) -> (Int, Int) {
  first = view * @view_size() + row * @columns
  var start = 0, end: Int = @columns
  while start < end and @repeats_at(first + start) { start += 1 }
  while start < end and @repeats_at(first + end - 1) { end -= 1 }

  (start, end)
}

// The four launches around the hole's direction, in order. Returns none unless both sides of the
// field are fitted and even, and so have no launch that's aimed at the hole.
pub fn Grid.around_hole(self, view: Int) -> [Int; 4]? {
  if not @is_fitted or @columns % 2 == 1 or @rows % 2 == 1 { return none }

  first = view * @view_size() + (@rows / 2 - 1) * @columns + @columns / 2 - 1
  [first, first + 1, first + @columns, first + @columns + 1]
}

// A launch's neighbor along an axis comes `stride` launches after it.
pub data Axis { stride: Count, count: Count }

pub fn Axis.has_next(self, index: Int) -> Bool { index / @stride % @count < @count - 1 }

// The axes that have more than one value.
pub fn Grid.axes(self) -> List<Axis> {
  var axes = List<Axis>(), stride = 1
  for count in @counts {
    if count > 1 { axes.push(Axis { stride, count }) }
    stride *= count
  }

  axes
}

pub fn Grid.view_size(self) -> Count { @columns * @rows }
pub fn Grid.view_of(self, index: Int) -> Int { index / @view_size() }

// The corners of the cell that's on the left of the way from a launch to its neighbor in the same
// view. They go counterclockwise from `from`. Returns none at the side of the view.
pub fn Grid.cell_beside(self, from: Int, to: Int) -> [Int; 4]? {
  (right, up) = (to % @columns - from % @columns, to / @columns - from / @columns)
  (column, row) = (from % @columns - up, from / @columns % @rows + right)
  if not (0 <= column < @columns and 0 <= row < @rows) { return none }

  aside = right * @columns - up
  [from, to, to + aside, from + aside]
}
