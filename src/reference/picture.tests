// Draws each view as a panel of an SVG: the grid's outcomes, with the shadow's outline over them.
import markup
import printf
import /src/fate { Fate, Outcome }
import /src/launch { Aim }
import ./outline { Curve }
import ./survey { FollowedPath, Survey }

// In pixels.
const plot_size = 480.0
const margin = 60.0
const panel_size = plot_size + 2.0 * margin
const header_height = 80.0

const max_panels_across = 3

// A path is drawn lighter for each sixteenth of a turn that it makes, up to two turns.
const shades_per_turn = 16.0
const max_shade = 32

table color(outcome: Outcome, shade: Int) -> Text {
  :captured   | _ => "hsl(270,35%,{shade}%)"
  :escaped    | _ => "hsl(210,60%,{12 + 5 * shade / 2}%)"
  :bound      | _ => "hsl(320,50%,42%)"
  :unfinished | _ => "hsl(150,40%,45%)"
  :unreliable | _ => "hsl(0,85%,55%)"
}

fn cell_color(fate: Fate) -> Text {
  color(fate.outcome, (fate.turns * shades_per_turn).to_int_clamped(0, max_shade))
}

fn pixels(length: F64) -> Text { length.to_fixed(2) }
fn short(value: F64) -> Text { printf.format_double(value, 'g', 5) }

fn label(x: F64, y: F64, anchor: Str, text: Str) -> Html {
  "<text x='{pixels(x)}' y='{pixels(y)}' text-anchor='{anchor}'>{text}</text>\n"
}

fn box(x: F64, y: F64, width: F64, height: F64, fill: Str) -> Html {
  "<rect x='{pixels(x)}' y='{pixels(y)}' width='{pixels(width)}' height='{pixels(height)}' fill='{fill}'/>\n"
}

// One side of a plot: its directions in degrees, and its length in pixels.
data Axis { first: F64, last: F64, count: Int, length: F64 = plot_size }

fn Axis.degrees(self) -> F64 { (@last - @first).abs() }
fn Axis.cell(self) -> F64 { @length / F64(@count) }
fn Axis.edge(self, index: Int) -> F64 { (F64(index) * @cell()).round_to(2) }

// Each direction of the grid is at the middle of its cell.
fn Axis.place(self, angle: F64) -> F64 {
  share = if @first == @last { 0.5 } else { (angle - @first) / (@last - @first) }
  @cell() / 2.0 + share * (@length - @cell())
}

// So the cells reach half a cell past each end, and cover this many times the axis's degrees.
fn Axis.overhang(self) -> F64 { F64(@count) / F64(@count - 1) }

data Plot { across: Axis, up: Axis }

fn Plot.new(paths: [FollowedPath], columns: Int) -> Plot {
  (first, last) = (paths[0].launch.aim, paths[paths.size - 1].launch.aim)
  var across = Axis { first: first.x, last: last.x, count: columns }
  var up = Axis { first: first.y, last: last.y, count: paths.size / columns }

  // Both axes get the same scale, so that a round shadow looks round.
  if across.degrees() > 0.0 and up.degrees() > 0.0 {
    shape = across.degrees() / up.degrees() * (across.overhang() / up.overhang())
    if shape > 1.0 { up.length /= shape } else { across.length *= shape }
  }

  Plot { across, up }
}

fn Plot.point(self, aim: Aim) -> Text {
  "{pixels(@across.place(aim.x))},{pixels(@up.length - @up.place(aim.y))}"
}

// A run of cells with the same color is drawn as one box.
fn Plot.cells(self, survey: Survey, paths: [FollowedPath]) -> List<Html> {
  var boxes = List<Html>()
  for row in 0..@up.count {
    (top, bottom) = (@up.edge(@up.count - row - 1), @up.edge(@up.count - row))
    colors = paths[row * @across.count..][..@across.count].map(
      path => if survey.is_repeat(path.launch) { none } else { some(cell_color(path.fate)) }
    )
    var start = 0
    for end in 1..=colors.size {
      if end < colors.size and colors[end] == colors[start] { continue }
      (left, right) = (@across.edge(start), @across.edge(end))
      if colors[start] is some(fill) {
        boxes.push(box(left, top, right - left, bottom - top, fill))
      }

      start = end
    }
  }

  boxes
}

fn Plot.outline(self, survey: Survey, curve: Curve) -> List<Html> {
  var lines = List<Html>()
  for index, point in curve.points {
    // The first line has no length, so that a curve of one point shows as a dot.
    ends = [curve.points[max(index - 1, 0)], point]
    stroke = if ends.all(end => end.outer.outcome is :escaped | :bound) { "gold" } else { "white" }
    points = ends.map(end => @point(survey.middle_of(end).aim)).join(" ")
    lines.push("<polyline points='{points}' stroke='{stroke}'/>\n")
  }

  lines
}

fn panel(survey: Survey, view: Int, curves: [Curve]) -> Html {
  paths = survey.view(view)
  source = paths[0].launch.source
  plot = Plot(paths, survey.grid.columns)
  Plot { across, up } = plot
  place = "radius {short(source.radius)}, inclination {short(source.inclination)}°"
  kind: Text = if source.speed == 1.0 { "light" } else { "speed {short(source.speed)}" }
  labels: List<Html> = [
    label(0.0, -10.0, "start", "{place}, {kind}"),
    label(0.0, up.length + 18.0, "start", "{short(across.first)}°"),
    label(across.length, up.length + 18.0, "end", "{short(across.last)}°"),
    label(-4.0, up.length, "end", "{short(up.first)}°"),
    label(-4.0, 12.0, "end", "{short(up.last)}°"),
  ]

  lines = curves.flat_map(curve => plot.outline(survey, curve))
  left = F64(view % max_panels_across) * panel_size + margin
  top = F64(view / max_panels_across) * panel_size + margin + header_height
  """
    <g transform='translate({left},{top})'>
    <g shape-rendering='crispEdges'>{plot.cells(survey, paths)}</g>
    <g stroke-width='1.5' stroke-linecap='round'>{lines}</g>
    {labels}</g>
    """
}

fn header(survey: Survey) -> List<Html> {
  (sure, spacing) = if survey.method.limits.bound is none {
    ("escape", 120.0)
  } else {
    ("escape or a bound orbit", 96.0)
  }

  var parts: List<Html> = [
    label(
      margin,
      28.0,
      "start",
      "Kerr black hole of mass {survey.hole.mass} and spin {survey.hole.spin}",
    ),
    label(
      margin,
      76.0,
      "start",
      "Lighter paths make more turns. The outline is gold beside {sure},",
    ),
    label(margin, 92.0, "start", "and white beside a path that's unfinished or unreliable."),
  ]

  for place, outcome in survey.listed_outcomes() {
    left = margin + F64(place) * spacing
    parts.push(box(left, 42.0, 14.0, 14.0, color(outcome, 12)))
    parts.push(label(left + 20.0, 54.0, "start", outcome.name))
  }

  parts
}

// `curves` are in order of their views.
pub fn draw(survey: Survey, curves: [Curve]) -> Html {
  views = survey.grid.views.size
  panels = List.filled_by(views, view => {
    first = curves.partition_point(curve => curve.view < view)
    end = curves.partition_point(curve => curve.view <= view)
    panel(survey, view, curves[first..end])
  })

  width = F64(min(views, max_panels_across)) * panel_size
  height = F64(views.ceil_div(max_panels_across)) * panel_size + header_height
  """
    <svg xmlns='http://www.w3.org/2000/svg' width='{width}' height='{height}' font-family='sans-serif' font-size='12'>
    {box(0.0, 0.0, width, height, "white")}{header(survey)}{panels}
    </svg>

    """
}
