// Reads the levels off the SVG file as the shop would, and holds them against the part.
import random
import ./layout { Paper }
import ./part { Axis }
import ./plane { Direction, Point, Rect }
import ./printed_lines { Picture, Sample, enclosure, random_sample }
import ./printout { Ink, Label, Printout }
import ./random_parts { crowded_part, describe, enlarged, part_from }
import ./scale { Scale }
import ./sights { Panel }
import ./trimmed_parts { drawable }

// The figures in the boxes that are headed for this axis, as they're read.
fn listed(printout: Printout, axis: Axis) -> List<Int> {
  heading = ["FACES, X FROM LEFT", "FACES, Y FROM FRONT", "FACES, Z FROM BOTTOM"][Int(axis)]
  boxes = printout.layer("frame").map(ink => Rect.between(ink.points[0], ink.points[2]))
  var found = List<Int>()
  for label in printout.lettering("note").filter(each => each.text.starts_with(heading)) {
    expect label.text == if found.is_empty() { "{heading}" } else { "{heading} (CONT.)" }
    box = boxes.first_where(each => each.surrounds(label.at)) else panic("a list has a box")
    figures = printout.lettering("listed").filter(figure => box.surrounds(figure.at))
    expect not figures.is_empty()
      and figures.all(figure => box.common(figure.area()) == figure.area())
    expect boxes.count(other => other.grown(-0.01).touches(box)) == 2  // Itself and the frame.
    found.append(figures.map(figure => figure.text.to_int() else panic("a figure is whole")))
  }

  found
}

// A figure, the leader that ends at it, and the picture that the leader starts from.
data Reading { label: Label, distance: Int, leader: Ink, panel: Panel, axis: Axis }

fn Sample.picture(self, panel: Panel) -> Picture {
  if panel is :view(view) { @views[Int(view)] } else { @section }
}

// The way that its row runs.
fn Reading.direction(self) -> Direction {
  if @label.is_upright { :horizontal } else { :vertical }
}

fn readings(sample: Sample) -> List<Reading> {
  panels: List<Panel> = [:view(:front), :view(:top), :view(:right), :section]
  tips = sample.printout.layer("arrows").map(arrow => arrow.points[0])
  sample.printout.lettering("ordinate").map(label => {
    // A tag's leader may end as near, but it starts at an arrow.
    [leader] = sample.printout.layer("thin")
        .filter(ink => ink.points[ink.points.size - 1].distance(label.at) < 2.0)
        .filter(ink => not tips.has(ink.points[0]))
      else panic("{label.text} doesn't have one leader")
    [panel] = panels.filter(
      each => sample.picture(each).paper.grown(2.0).surrounds(leader.points[0])
    ) else panic("the leader of {label.text} doesn't start at a view")
    view = sample.picture(panel).view
    distance = label.text.to_int() else panic("a figure is whole")
    Reading {
      label,
      distance,
      leader,
      panel,
      axis: if label.is_upright { view.across } else { view.up },
    }
  })
}

// A ruler from the picture's left or bottom to the leader would agree with the figure.
fn expect_true(sample: Sample, reading: Reading) {
  (picture, direction) = (sample.picture(reading.panel), reading.direction())
  offset = F64(reading.distance) * picture.mm_per_unit
  place = if direction == :horizontal {
    picture.paper.u.low + offset
  } else {
    picture.paper.v.high - offset
  }

  expect reading.leader.points[..2].all(point => point.along(direction).is_near(place, 0.001))
  expect reading.label.size == 3.2
}

fn expect_in_order(row: [Reading]) {
  expect row.size > 1 and row[0].distance == 0
  for i in 1..row.size {
    (a, b) = (row[i - 1], row[i])
    expect a.distance < b.distance
    expect if a.label.is_upright {
      a.label.at.u < b.label.at.u
    } else {
      a.label.at.v > b.label.at.v
    }
  }
}

fn expect_each_level_once(sample: Sample, found: [Reading]) {
  for axis in Axis.all {
    (levels, list) = (sample.drawing.levels[axis], listed(sample.printout, axis))
    figured = found.filter(each => each.axis == axis and each.distance != 0)
    expect list.is_empty() or figured.is_empty()
    expect list + figured.map(each => each.distance).sorted() == levels.map(level => level.distance)
    for reading in figured {
      expect levels.any(
        level => level.distance == reading.distance and level.panels.has(reading.panel)
      )
    }
  }
}

fn segments(ink: Ink) -> List<(Point, Point)> {
  List.filled_by(ink.points.size - 1, i => (ink.points[i], ink.points[i + 1]))
}

// How far the point is to the left of the segment's line.
fn offset_from(segment: (Point, Point), point: Point) -> F64 {
  (a, b) = segment
  ((b.u - a.u) * (point.v - a.v) - (b.v - a.v) * (point.u - a.u)) / a.distance(b)
}

// The file rounds each point, so leaders that nearly coincide may seem to cross by that much.
fn straddles(a: (Point, Point), b: (Point, Point)) -> Bool {
  (from, to) = (offset_from(a, b.0), offset_from(a, b.1))
  min(from, to) < -0.002 and max(from, to) > 0.002
}

fn crosses(a: Ink, b: Ink) -> Bool {
  segments(a).any(one => segments(b).any(other => straddles(one, other) and straddles(other, one)))
}

pub fn runs_into(ink: Ink, area: Rect) -> Bool {
  segments(ink).any(segment => {
    corners =
      [area.u.low, area.u.high].flat_map(u => [area.v.low, area.v.high].map(v => Point { u, v }))
    sides = corners.map(corner => offset_from(segment, corner))
    Rect.between(segment.0, segment.1).touches(area)
      and sides.any(side => side <= 0.0)
      and sides.any(side => side >= 0.0)
  })
}

fn expect_clear(sample: Sample, found: [Reading]) {
  printout = sample.printout
  room = Rect.between(
    Point { u: 11.0, v: 11.0 },
    Point { u: printout.width - 101.0, v: printout.height - 11.0 },
  )
  pictures = sample.views + [sample.section]
  for i, reading in found {
    area = reading.label.area()
    expect room.touches(area) and room.common(area) == area
    expect printout.labels.count(other => other.area().touches(area)) == 1
    expect not printout.inks.any(ink => runs_into(ink, area))
    expect not pictures.any(
      picture => picture.paper.touches(area) or runs_into(reading.leader, picture.paper)
    )
    expect not found[..i].any(other => crosses(other.leader, reading.leader))

    captions = printout.lettering("caption").filter(label => label.text != "A")
    expect not (captions + printout.lettering("cut") + printout.lettering("dimension")).any(
      label => runs_into(reading.leader, label.area())
    )
  }
}

pub fn expect_levels(sample: Sample) {
  found = readings(sample)
  for reading in found { expect_true(sample, reading) }
  for _, row in found.group_by(each => (each.panel, each.axis)) { expect_in_order(row) }
  expect_each_level_once(sample, found)
  expect_clear(sample, found)
}

fn rows_of(sample: Sample) -> List<Text> {
  readings(sample).group_by(each => (each.panel, each.axis)).map(((panel, axis), row) => {
    "{sample.picture(panel).caption} {axis.name}: {row.map(each => each.label.text).join(" ")}"
  })
}

test "the enclosure has its thirteen figures, on solid lines" {
  sample = Sample(enclosure, each(Paper.all))
  expect_levels(sample)
  expect rows_of(sample).sorted() == [
    "FRONT VIEW x: 0 50 64",
    "FRONT VIEW z: 0 10 18",
    "SECTION A–A z: 0 3",
    "TOP VIEW x: 0 3 11 109 117",
    "TOP VIEW y: 0 3 11 69 77",
  ]
}

test "a section mark's letter gets out of a leader's way" {
  // The slice is through the holes, and the step is a little way behind it.
  holes = [20, 40].map(x => "drill 4 from top at {x} 10 through\n").join("")
  step = "cut 20 20 20 at 80 {each(12..28)} 0\n"
  sample = Sample("add 100 60 20 at 0 0 0\n" + step + holes, :a3, Scale { paper: 1, model: 1 })
  expect_levels(sample)
  letters = sample.printout.lettering("caption").filter(label => label.text == "A")
  expect letters.size == 2
  for letter in letters {
    inks = readings(sample).map(each => each.leader) + sample.printout.layer("cutting_plane")
    expect not inks.any(ink => runs_into(ink, letter.area().grown(-0.2)))
    expect sample.printout.layer("arrows").any(arrow => arrow.distance(letter.at) < 7.0)
  }
}

test "a part with no inner level has no figures and no list" {
  sample = Sample("add 60 40 20 at 0 0 0\ndrill 9 from top at 9 9 depth 5", :a3)
  expect readings(sample).is_empty() and sample.printout.lettering("listed").is_empty()
}

test "any drilled part's levels are each given once, truly and clearly" (seed: Int, paper: Paper) {
  expect_levels(random_sample(seed, paper) else return)
}

test "so are a huge part's, even when it's tiny on the paper" (seed: Int, is_tiny: Bool) {
  part = enlarged(drawable(part_from(seed)) else return, 80_000, 0)
  expect_levels(
    Sample(describe(part), :a4, if is_tiny { Scale { paper: 1, model: 400_000 } } else { none })
  )
}

test "crowded figures stay clear of each other and of crowded tags" (seed: Int, paper: Paper) {
  var rng = random.new(seed)
  expect_levels(Sample(crowded_part(edit rng), paper) catch _ { return })
}

// A block with slots across its top, which are one unit wide and one unit apart.
fn heat_sink(slots: Int) -> Text {
  cuts = List.filled_by(slots, i => "cut 1 20 12 at {2 * i + 1} 0 3\n")
  "title Heat sink\nadd {2 * slots + 1} 20 15 at 0 0 0\n" + cuts.join("")
}

test "a direction with no room is listed whole, and the others keep their figures" {
  sample = Sample(heat_sink(50), :a4, Scale { paper: 2, model: 3 })
  expect_levels(sample)
  expect listed(sample.printout, :x) == List.filled_by(100, i => i + 1)
  expect rows_of(sample) == ["FRONT VIEW z: 0 3"] and sample.printout.width == 297.0
}

test "the same levels are figured on paper that has room" {
  sample = Sample(heat_sink(50), :a0)
  expect_levels(sample)
  expect listed(sample.printout, :x).is_empty()
}

test "a long list follows the hole notes, and lengthens the sheet as they do" {
  (holes, width) = each((0, 387.0), (14, 387.0), (19, 477.0), (25, 477.0))
  drills = List.filled_by(holes, i => "drill 1 from bottom at {3 * i + 2} 5 depth 1\n")
  printout = Sample(heat_sink(56) + drills.join(""), Paper.a4).printout
  expect listed(printout, :x) == List.filled_by(112, i => i + 1)
  expect printout.width == width
  expect printout.lettering("field").any(label => label.text == "A4 LONG")
}

test "a row that runs on downward stays clear of the line that says where the cut is" {
  // The slice is across a narrow bar. The sealed steps show only in the section, and the notches
  // only in the top view.
  steps = List.filled_by(6, i => "cut 1 {2 * i + 2} 2 at 100000 {20 - i} {3 * i + 2}\n")
  notches = List.filled_by(5, i => "cut 9 1 40 at 0 {4 * i + 1} 0\n")
  sample = Sample(
    "add 200000 40 40 at 0 0 0\ncut 1 1 1 at 100000 15 36\n" + (steps + notches).join(""),
    :a3,
  )
  expect_levels(sample)
  expect sample.printout.lettering("cut").map(label => label.text)
    == ["CUT BETWEEN 100000 AND 100001 FROM LEFT"]
  for panel in [Panel.section, Panel.view(:top)] {
    expect readings(sample)
      .any(each => each.panel == panel and each.label.at.v > sample.section.paper.v.high + 20.0)
  }
}
