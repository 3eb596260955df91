// Draws each view as a panel of an SVG: the grid's outcomes, with the shadow's outline over them.
import markup
import printf
import ./chart { Reader, max_shade }
import ./fate { Outcome, possible_outcomes }
import ./grid { Grid }
import ./launch { Aim }
import ./outline { Curve }
import ./survey { Survey }

// In pixels.
const plot_pixels = 480
const plot_size = F64(plot_pixels)
const margin = 60.0
const panel_size = plot_size + 2.0 * margin
const header_height = 80.0

const max_panels_across = 3

table color(outcome: Outcome, shade: Int) -> Text {
  :captured   | _ => "hsl(270,35%,{shade}%)"
  :escaped    | _ => "hsl(210,60%,{12 + 5 * shade / 2}%)"
  :bound      | _ => "hsl(320,50%,42%)"
  :unfinished | _ => "hsl(150,40%,45%)"
  :unreliable | _ => "hsl(0,85%,55%)"
}

// By outcome, and then by shade.
const colors =
  Outcome.all.map(outcome => List.filled_by(max_shade + 1, shade => color(outcome, shade)))

fn pixels(length: F64) -> Text { length.to_fixed(2) }
fn short(value: F64) -> Text { printf.format_double(value, 'g', 5) }

fn label(x: F64, y: F64, anchor: Str, text: Str) -> Html {
  "<text x='{pixels(x)}' y='{pixels(y)}' text-anchor='{anchor}'>{text}</text>\n"
}

fn box(x: F64, y: F64, width: F64, height: F64, fill: Str) -> Html {
  "<rect x='{pixels(x)}' y='{pixels(y)}' width='{pixels(width)}' height='{pixels(height)}' fill='{fill}'/>\n"
}

// One side of a plot: its directions in degrees, and its length in pixels.
data Axis { first: F64, last: F64, count: Int, length: F64 = plot_size }

fn Axis.degrees(self) -> F64 { (@last - @first).abs() }
fn Axis.cell(self) -> F64 { @length / F64(@count) }

// In hundredths of a pixel.
fn Axis.edge(self, index: Int) -> Int {
  (F64(index) * @cell() * 100.0).round().to_int() else panic("an axis has a finite length")
}

// A large picture has 100,000 boxes, so their lengths are looked up and not formatted.
const whole_pixels: List<Text> = List.filled_by(plot_pixels + 1, whole => "{whole}")
const fractions: List<Text> = List.filled_by(100, part => ".{part.zero_pad(2)}")

fn hundredths(length: Int) -> Text { "{whole_pixels[length / 100]}{fractions[length % 100]}" }

// Each direction of the grid is at the middle of its cell.
fn Axis.place(self, angle: F64) -> F64 {
  share = if @first == @last { 0.5 } else { (angle - @first) / (@last - @first) }
  @cell() / 2.0 + share * (@length - @cell())
}

// So the cells reach half a cell past each end, and cover this many times the axis's degrees.
fn Axis.overhang(self) -> F64 { F64(@count) / F64(@count - 1) }

data Plot { across: Axis, up: Axis }

fn Plot.new(grid: Grid, view: Int) -> Plot {
  first = grid.launch(view * grid.view_size()).aim
  last = grid.launch((view + 1) * grid.view_size() - 1).aim
  var across = Axis { first: first.x, last: last.x, count: grid.columns }
  var up = Axis { first: first.y, last: last.y, count: grid.rows }

  // Both axes get the same scale, so that a round shadow looks round.
  if across.degrees() > 0.0 and up.degrees() > 0.0 {
    shape = across.degrees() / up.degrees() * (across.overhang() / up.overhang())
    if shape > 1.0 { up.length /= shape } else { across.length *= shape }
  }

  Plot { across, up }
}

fn Plot.point(self, aim: Aim) -> Text {
  "{pixels(@across.place(aim.x))},{pixels(@up.length - @up.place(aim.y))}"
}

// A run of cells with the same color is drawn as one box. The repeats are left blank.
fn Plot.draw_cells<E>(self, grid: Grid, view: Int, edit chart: Reader, add: fn([u8]) fails E) {
  var boxes = ""
  for row in 0..@up.count {
    (top, bottom) = (@up.edge(@up.count - row - 1), @up.edge(@up.count - row))
    after_x = "' y='{hundredths(top)}' width='"
    after_width = "' height='{hundredths(bottom - top)}' fill='"
    (start, end) = grid.columns_on_sky(view, row)
    var column = start, left = @across.edge(start)
    chart.skip(start)
    while column < end {
      (look, count) = chart.next_alike(end - column)
      column += count
      width = @across.edge(column) - left

      // These write out `hundredths`, since a call would allocate a Text for each box, and be
      // slower.
      boxes.add("<rect x='{whole_pixels[left / 100]}{fractions[left % 100]}{after_x}")
      boxes.add("{whole_pixels[width / 100]}{fractions[width % 100]}{after_width}")
      boxes.add("{colors[Int(look.outcome)][look.shade]}'/>\n")
      left += width
    }

    chart.skip(@across.count - end)
    add(boxes)
    boxes.clear()
  }
}

fn Plot.draw_outline<E>(self, curve: Curve, add: fn([u8]) fails E) {
  // The first line has no length, so that a curve of one point shows as a dot.
  var from = @point(curve.points[0].middle.aim), last_outer = curve.points[0].outer
  for point in curve.points {
    to = @point(point.middle.aim)
    stroke = if last_outer.is_doubtful() or point.outer.is_doubtful() { "white" } else { "gold" }
    add("<polyline points='{from} {to}' stroke='{stroke}'/>\n")
    (from, last_outer) = (to, point.outer)
  }
}

fn draw_panel<E>(
  survey: Survey,
  view: Int,
  edit chart: Reader,
  curves: [Curve],
  add: fn([u8]) fails E,
) {
  source = survey.grid.views[view].source
  plot = Plot(survey.grid, view)
  Plot { across, up } = plot
  place = "radius {short(source.radius)}, inclination {short(source.inclination)}°"
  kind: Text = if source.speed == 1.0 { "light" } else { "speed {short(source.speed)}" }
  labels: List<Html> = [
    label(0.0, -10.0, "start", "{place}, {kind}"),
    label(0.0, up.length + 18.0, "start", "{short(across.first)}°"),
    label(across.length, up.length + 18.0, "end", "{short(across.last)}°"),
    label(-4.0, up.length, "end", "{short(up.first)}°"),
    label(-4.0, 12.0, "end", "{short(up.last)}°"),
  ]

  left = F64(view % max_panels_across) * panel_size + margin
  top = F64(view / max_panels_across) * panel_size + margin + header_height
  add("<g transform='translate({left},{top})'>\n<g shape-rendering='crispEdges'>")
  plot.draw_cells(survey.grid, view, edit chart, add)
  add("</g>\n<g stroke-width='1.5' stroke-linecap='round'>")
  for curve in curves { plot.draw_outline(curve, add) }
  add("</g>\n")
  for part in labels { add(part.text()) }
  add("</g>")
}

fn header(survey: Survey) -> List<Html> {
  outcomes = possible_outcomes(survey.method.limits)
  sure = if outcomes.has(:bound) { "escape or a bound orbit" } else { "escape" }
  var parts: List<Html> = [
    label(
      margin,
      28.0,
      "start",
      "Kerr black hole of mass {survey.hole.mass} and spin {survey.hole.spin}",
    ),
    label(
      margin,
      76.0,
      "start",
      "Lighter paths make more turns. The outline is gold beside {sure},",
    ),
    label(margin, 92.0, "start", "and white beside a path that's unfinished or unreliable."),
  ]

  for place, outcome in outcomes {
    left = margin + F64(place) * plot_size / F64(outcomes.size)
    parts.push(box(left, 42.0, 14.0, 14.0, color(outcome, 12)))
    parts.push(label(left + 20.0, 54.0, "start", outcome.name))
  }

  parts
}

// `curves` are in order of their views.
pub fn draw<E>(survey: Survey, curves: [Curve], add: fn([u8]) fails E) {
  views = survey.grid.views.size
  width = F64(min(views, max_panels_across)) * panel_size
  height = F64(views.ceil_div(max_panels_across)) * panel_size + header_height
  add("<svg xmlns='http://www.w3.org/2000/svg' width='{width}' height='{height}'")
  add(" font-family='sans-serif' font-size='12'>\n")
  add(box(0.0, 0.0, width, height, "white").text())
  for part in header(survey) { add(part.text()) }

  var chart = survey.chart.reader()
  for view in 0..views {
    first = curves.partition_point(curve => curve.view < view)
    end = curves.partition_point(curve => curve.view <= view)
    draw_panel(survey, view, edit chart, curves[first..end], add)
  }

  add("\n</svg>\n")
}
