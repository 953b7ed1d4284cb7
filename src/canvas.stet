// Collects lines and lettering, and writes them as SVG. Everything is in millimeters of paper.
import markup
import math { tau }
import unicode
import ./plane { Direction, Point, Rect }

// Later pens are drawn over earlier ones.
pub table Pen   | width: F64 {
  hatching      | 0.18
  thin          | 0.2
  center        | 0.2
  hidden        | 0.3
  visible       | 0.6
  cutting_plane | 0.6
  frame         | 0.7
}

// The dashes and gaps, which are stretched a little so that a line starts and ends with a dash.
fn Pen.pattern(self) -> List<F64> {
  match self {
    :center => [6.0, 1.0, 1.0, 1.0]
    :hidden => [2.6, 1.2]
    :hatching | :thin | :cutting_plane | :visible | :frame => []
  }
}

pub type Anchor = start | middle | end

pub table Lettering | size: F64 | weight: Str {
  caption           | 3.8       | "bold"
  dimension         | 4.2       | "normal"
  ordinate          | 3.2       | "normal"
  cut               | 3.2       | "normal"
  title             | 6.0       | "bold"
  field             | 3.4       | "normal"
  note              | 3.4       | "bold"
  position          | 3.2       | "normal"
  listed            | 3.2       | "normal"
  tag               | 3.2       | "bold"
  heading           | 2.1       | "normal"
}

// An estimate, since the viewer chooses the font.
pub fn Lettering.width(self, text: Str) -> F64 {
  widest = text.bytes.count(byte => byte is 'M' | 'W' | 'm' | 'w' | '@' | '%')
  (F64(unicode.display_width(text)) * 0.7 + F64(widest) * 0.3) * @size
}

const arrow_length = 3.2

pub type Canvas {
  lines: Map<Pen, List<Html>> = Map(),
  arrows: List<Html> = [],
  labels: List<Html> = [],
}

pub fn Canvas.new() -> Canvas { Canvas {} }

pub fn Canvas.polyline(edit self, pen: Pen, points: [Point]) {
  var length = 0.0
  for i in 1..points.size { length += points[i - 1].distance(points[i]) }
  @path(pen, "M{points.map(spell).join(" L")}", length)
}

pub fn Canvas.line(edit self, pen: Pen, from: Point, to: Point) { @polyline(pen, [from, to]) }

// Runs counterclockwise, through points that are evenly spaced and at most a quarter turn apart.
pub fn Canvas.arc(edit self, pen: Pen, radius: F64, turn: F64, points: [Point]) {
  steps = points[1..].map(point => "A{number(radius)} {number(radius)} 0 0 0 {spell(point)}")
  @path(pen, "M{spell(points[0])} {steps.join(" ")}", radius * turn)
}

pub fn Canvas.circle(edit self, pen: Pen, center: Point, radius: F64) {
  headings = [(1.0, 0.0), (0.0, -1.0), (-1.0, 0.0), (0.0, 1.0), (1.0, 0.0)]
  @arc(pen, radius, tau, headings.map(((u, v)) => center.moved(Point { u, v }, radius)))
}

pub fn Canvas.rect(edit self, pen: Pen, rect: Rect) {
  corner = spell(Point { u: rect.u.low, v: rect.v.low })
  outline = "M{corner} H{number(rect.u.high)} V{number(rect.v.high)} H{number(rect.u.low)} Z"
  @path(pen, outline, 2.0 * (rect.u.length() + rect.v.length()))
}

fn Canvas.path(edit self, pen: Pen, outline: Str, length: F64) {
  dashes = fit_dashes(pen.pattern(), length).map(number).join(" ")
  element: Html = if dashes.is_empty() {
    "<path d='{outline}'/>\n"
  } else {
    "<path d='{outline}' stroke-dasharray='{dashes}'/>\n"
  }

  @lines.get_or_insert(pen, []).push(element)
}

// Even a very short line keeps one gap, so that it can't be taken for a solid one.
fn fit_dashes(pattern: [F64], length: F64) -> List<F64> {
  first = pattern.first() else return []
  period = pattern.sum()
  repeats = max(((length - first) / period).round(), 1.0)
  pattern.map(part => part * length / (repeats * period + first))
}

// `heading` has a length of 1, and points the way that the arrow does.
pub fn Canvas.arrow(edit self, tip: Point, heading: Point) {
  base = tip.moved(heading, -arrow_length)
  side = Point { u: heading.v, v: -heading.u }
  corners = [tip, base.moved(side, 0.6), base.moved(side, -0.6)].map(spell).join(" L")
  @arrows.push("<path d='M{corners} Z'/>\n")
}

// `at` is on the baseline. Vertical lettering reads upward, and lettering that would be wider
// than `room` is made smaller.
pub fn Canvas.label(
  edit self,
  style: Lettering,
  at: Point,
  anchor: Anchor,
  text: Str,
  direction: Direction = :horizontal,
  room: F64 = F64.infinity(),
) {
  size = style.size * min(1.0, room / style.width(text))
  turn = if direction == :vertical { " rotate(-90)" } else { "" }
  @labels.push("""
    <text class="{style.name}" transform="translate({spell(at)}){turn}" font-size="{number(size)}" font-weight="{style.weight}" text-anchor="{anchor.name}">{text}</text>

    """)
}

pub fn Canvas.svg(self, width: Int, height: Int) -> Text {
  var layers = List<Html>()
  for pen in Pen.all {
    paths = @lines.get(pen) else continue
    cap = if pen.pattern().is_empty() { "round" } else { "butt" }
    layers.push("""
      <g class="{pen.name}" fill="none" stroke="black" stroke-width="{number(pen.width)}" stroke-linecap="{cap}">
      {paths}</g>

      """)
  }

  document: Html = """
    <svg xmlns="http://www.w3.org/2000/svg" width="{width}mm" height="{height}mm" viewBox="0 0 {width} {height}">
    <rect width="{width}" height="{height}" fill="white"/>
    {layers}<g class="arrows">
    {@arrows}</g>
    <g font-family="Helvetica, Arial, sans-serif">
    {@labels}</g>
    </svg>

    """
  document.xml()
}

fn number(value: F64) -> Text { value.round_to(3).without_exponent() }

fn spell(point: Point) -> Text { "{number(point.u)} {number(point.v)}" }

test "a dashed line starts and ends with a dash" {
  expect fit_dashes([2.0, 1.0], 16.0).map(number) == ["1.882", "0.941"]
  expect fit_dashes([2.0, 1.0], 1.0).map(number) == ["0.4", "0.2"]
}

test "lettering is escaped" {
  var canvas = Canvas()
  canvas.label(:caption, Point { u: 1.0, v: 2.0 }, :start, "<A & B>")
  expect canvas.svg(10, 10).contains(">&lt;A &amp; B&gt;</text>")
}
