// Reads a sheet's SVG back as a viewer would, by the SVG standard and not by the code that wrote
// it.
import math { pi, tau }
import ./plane { Point, Rect }

// A path as it's inked, in millimeters of paper. An arc has become a run of close points.
pub data Ink { layer: Text, width: F64, points: List<Point>, dashes: List<F64> }

pub data Label { style: Text, size: F64, at: Point, anchor: Text, is_upright: Bool, text: Text }

pub data Printout { width: F64, height: F64, inks: List<Ink>, labels: List<Label> }

pub fn Printout.new(svg: Str) -> Printout {
  lines = svg.lines()
  size = numbers(attribute(lines[0], "viewBox"))
  expect size[..2] == [0.0, 0.0]
  expect attribute(lines[0], "width") == "{size[2]}mm"
  expect attribute(lines[0], "height") == "{size[3]}mm"
  expect attribute(lines[1], "fill") == "white"

  var printout = Printout { width: size[2], height: size[3], inks: [], labels: [] }, group = ""
  for line in lines {
    if line.starts_with("<g ") { group = line }
    if line.starts_with("<path ") { printout.inks.push(read_ink(group, line)) }
    if line.starts_with("<text ") { printout.labels.push(read_label(line)) }
  }

  printout
}

pub fn Printout.layer(self, name: Str) -> List<Ink> { @inks.filter(ink => ink.layer == name) }

pub fn Printout.lettering(self, style: Str) -> List<Label> {
  @labels.filter(label => label.style == style)
}

// The words of each piece of lettering in this style.
pub fn Printout.texts(self, style: Str) -> List<Text> { @lettering(style).map(label => label.text) }

// No other lettering touches the label, and no line runs into the part of it that has to be bare. A
// line is taken to reach this share of its pen's width to each side.
pub fn Printout.expect_legible(self, label: Label, bare: Rect, pen_share: F64) {
  expect @labels.filter(other => other.area().touches(label.area())) == [label]
  expect @inks.filter(ink => runs_into(ink, bare.grown(pen_share * ink.width))) == []
}

pub fn whole(text: Str) -> Int { text.to_int() else panic("'{text}' isn't a whole number") }

// The paper that it may cover, in a font that's wider than Helvetica.
pub fn Label.area(self) -> Rect {
  width = 0.68 * @size * F64(@text.char_count())
  start = if @anchor == "start" { 0.0 } else if @anchor == "middle" { -width / 2.0 } else { -width }
  corners = [(start, 0.2 * @size), (start + width, -0.9 * @size)].map(((along, down)) => {
    if @is_upright {
      Point { u: @at.u + down, v: @at.v - along }
    } else {
      Point { u: @at.u + along, v: @at.v + down }
    }
  })

  Rect.between(corners[0], corners[1])
}

pub fn Ink.length(self) -> F64 {
  List.filled_by(@points.size - 1, i => @points[i].distance(@points[i + 1])).sum()
}

pub fn Ink.distance(self, point: Point) -> F64 {
  var nearest = F64.infinity()
  for i in 1..@points.size {
    nearest = min(nearest, distance_to_segment(point, @points[i - 1], @points[i]))
  }

  nearest
}

fn distance_to_segment(point: Point, from: Point, to: Point) -> F64 {
  if from == to { return point.distance(from) }
  step = Point { u: to.u - from.u, v: to.v - from.v }
  share = ((point.u - from.u) * step.u + (point.v - from.v) * step.v) / from.distance(to).powi(2)
  point.distance(from.moved(step, share.clamp(0.0, 1.0)))
}

fn segments(ink: Ink) -> List<(Point, Point)> {
  List.filled_by(ink.points.size - 1, i => (ink.points[i], ink.points[i + 1]))
}

// How far the point is to the left of the segment's line.
fn offset_from(segment: (Point, Point), point: Point) -> F64 {
  (a, b) = segment
  ((b.u - a.u) * (point.v - a.v) - (b.v - a.v) * (point.u - a.u)) / a.distance(b)
}

// The file rounds each point, so leaders that nearly coincide may seem to cross by that much.
fn straddles(a: (Point, Point), b: (Point, Point)) -> Bool {
  (from, to) = (offset_from(a, b.0), offset_from(a, b.1))
  min(from, to) < -0.002 and max(from, to) > 0.002
}

pub fn crosses(a: Ink, b: Ink) -> Bool {
  segments(a).any(one => segments(b).any(other => straddles(one, other) and straddles(other, one)))
}

pub fn runs_into(ink: Ink, area: Rect) -> Bool {
  segments(ink).any(segment => {
    corners =
      [area.u.low, area.u.high].flat_map(u => [area.v.low, area.v.high].map(v => Point { u, v }))
    sides = corners.map(corner => offset_from(segment, corner))
    Rect.between(segment.0, segment.1).touches(area)
      and sides.any(side => side <= 0.0)
      and sides.any(side => side >= 0.0)
  })
}

// This is empty if the element doesn't have it.
fn attribute(element: Str, name: Str) -> Text {
  rest = element.cut_text(" {name}=").1 else return ""
  rest[1..].cut_text(rest[..1]).0
}

fn numbers(text: Str) -> List<F64> {
  text.words().map(word => word.to_float() else panic("'{word}' isn't a number"))
}

fn read_label(element: Str) -> Label {
  (place, turn) = attribute(element, "transform").trim_prefix("translate(").cut(')')
  expect turn == "" or turn == " rotate(-90)"
  size = numbers(attribute(element, "font-size"))[0]
  expect size > 0.0
  Label {
    style: attribute(element, "class"),
    size,
    at: last_point(numbers(place)),
    anchor: attribute(element, "text-anchor"),
    is_upright: turn != "",
    text: element.trim_suffix("</text>").cut('>').1 else panic("the tag isn't closed"),
  }
}

fn read_ink(group: Str, element: Str) -> Ink {
  layer = attribute(group, "class")
  width = attribute(group, "stroke-width").to_float() else 0.0
  if layer == "arrows" {
    expect attribute(group, "fill") == ""  // It's then black.
  } else {
    expect attribute(group, "stroke") == "black" and attribute(group, "fill") == "none"
    expect 0.1 < width < 1.0
  }

  // A round cap would reach into the gaps between dashes.
  dashes = numbers(attribute(element, "stroke-dasharray"))
  expect dashes.is_empty() or attribute(group, "stroke-linecap") == "butt"
  Ink { layer, width, points: follow(attribute(element, "d")), dashes }
}

fn last_point(values: [F64]) -> Point {
  Point { u: values[values.size - 2], v: values[values.size - 1] }
}

fn follow(outline: Str) -> List<Point> {
  commands = outline.bytes.filter(byte => byte.is_letter())
  arguments = outline.split_in(ascii_set_where(byte => byte.is_letter()))[1..].map(numbers)
  expect commands[0] == 'M'
  var points: List<Point> = [last_point(arguments[0])]
  for i in 1..commands.size {
    (from, values) = (points[points.size - 1], arguments[i])
    match commands[i] {
      'L' => points.push(last_point(values))
      'H' => points.push(Point { ..from, u: values[0] })
      'V' => points.push(Point { ..from, v: values[0] })
      'Z' => points.push(points[0])
      'A' => points.append(follow_arc(from, values))
      else => panic("the path has an unknown command")
    }
  }

  points
}

const arc_steps = 16

// The values are two radii, a rotation, the flags for a large and a clockwise arc, and the end.
fn follow_arc(from: Point, values: [F64]) -> List<Point> {
  expect values.size == 7 and values[0] == values[1]
  (is_large, is_clockwise, to) = (values[3] == 1.0, values[4] == 1.0, last_point(values))
  chord = from.distance(to)
  if chord == 0.0 { return [to] }

  radius = max(values[0], chord / 2.0)
  side = if is_large == is_clockwise { -1.0 } else { 1.0 }
  center = Point { u: (from.u + to.u) / 2.0, v: (from.v + to.v) / 2.0 }.moved(
    Point { u: (from.v - to.v) / chord, v: (to.u - from.u) / chord },
    side * (radius.powi(2) - (chord / 2.0).powi(2)).sqrt(),
  )

  short_turn = 2.0 * (chord / 2.0 / radius).asin()
  turn = if is_large { tau - short_turn } else { short_turn }
  start = (from.v - center.v).atan2(from.u - center.u)
  step = (if is_clockwise { turn } else { -turn }) / F64(arc_steps)
  List.filled_by(arc_steps, i => {
    angle = start + step * F64(i + 1)
    center.moved(Point { u: angle.cos(), v: angle.sin() }, radius)
  })
}

// On paper `v` runs down, so from the right of a circle, clockwise leads to its bottom.
test "an arc's flags choose its center and its way round" {
  (flags, expected) = each(
    ("0 1", Point { u: (pi / 4.0).cos(), v: (pi / 4.0).sin() }),
    ("0 0", Point { u: 1.0 - (pi / 4.0).cos(), v: 1.0 - (pi / 4.0).sin() }),
    ("1 0", Point { u: -(pi / 4.0).cos(), v: -(pi / 4.0).sin() }),
    ("1 1", Point { u: 1.0 + (pi / 4.0).cos(), v: 1.0 + (pi / 4.0).sin() }),
  )

  points = follow("M1 0 A1 1 0 {flags} 0 1")
  expect points[arc_steps / 2].distance(expected) < 1e-9
  expect points[arc_steps].distance(Point { u: 0.0, v: 1.0 }) < 1e-9
}
