// Checks what the SVG file has besides edges and numbers: hatching, marks, captions and the frame.
import ./example_parts { fitting }
import ./layout { Paper }
import ./material { center, is_material }
import ./part { Axis, Hole }
import ./plane { Point, Range, Rect }
import ./samples { Picture, Sample, random_sample }
import ./scene { View }

fn Sample.is_cut(self, on_paper: Point) -> Bool {
  point = @section.to_model(on_paper)
  [-1e-9, 1e-9].all(
    nudge => is_material(
      @part.blocks,
      @drawing.holes,
      @section.view,
      point,
      @drawing.slice.depth() + nudge,
    )
  )
}

// Whether the point is on one of the diagonals that divide the picture evenly, about 3.2 mm apart.
fn is_evenly_spaced(paper: Rect, point: Point) -> Bool {
  span = paper.u.length() + paper.v.length()
  step = span / max((span / 3.2).round(), 4.0)
  (point.u + point.v - paper.u.low - paper.v.low).floor_mod(step).is_near(step / 2.0, 0.002)
}

fn expect_hatching(sample: Sample) {
  (inks, paper) = (sample.printout.layer("hatching"), sample.section.paper)
  expect not inks.is_empty()
  for ink in inks {
    [from, to] = ink.points else panic("hatching is straight")
    expect sample.section.holds(ink) and ink.dashes.is_empty()
    expect (from.u + from.v).is_near(to.u + to.v, 0.003)

    // Along its whole diagonal, there's ink just where there's cut material. A small face's own
    // line stops at that face.
    reach = if is_evenly_spaced(paper, from) { paper.u } else { Rect.between(from, to).u }
    in_line =
      inks.filter(other => (other.points[0].u + other.points[0].v).is_near(from.u + from.v, 0.01))
    for step in 0..12 {
      u = reach.low + reach.length() * (F64(step) + 0.4142) / 12.0
      point = Point { u, v: from.u + from.v - u }
      is_cut = sample.is_cut(point)

      // The program leaves out what's shorter than 0.005 of a unit, and the file rounds the rest.
      (along, across) = (0.005 * sample.section.mm_per_unit, 0.002)
      nearby = [(along, -along), (-along, along), (across, across), (-across, -across)]
      if nearby.any(
        ((du, dv)) => sample.is_cut(point.moved(Point { u: du, v: dv }, 1.0)) != is_cut
      ) {
        continue
      }

      expect in_line.any(other => other.distance(point) < 0.003) == is_cut
    }
  }
}

test "the hatching is on the section's cut material" { expect_hatching(Sample(fitting, :a4)) }

test "any part's hatching is on the section's cut material" (seed: Int) {
  expect_hatching(random_sample(seed, :a4) else return)
}

test "the hatching covers a solid section, about 3 mm apart at any scale" {
  sample = Sample("add {each("6 4 3", "6000 4000 3000")} at 0 0 0", :a3)
  paper = sample.section.paper
  diagonals = sample.printout.layer("hatching").map(ink => ink.points[0].u + ink.points[0].v)
  corners = [paper.u.low + paper.v.low, paper.u.high + paper.v.high]
  in_order = (diagonals + corners).sorted_by(at => at)
  for i in 1..in_order.size { expect 1.5 < in_order[i] - in_order[i - 1] < 3.5 }
}

// Where a point of the paper is on one of the two axes that the picture shows.
fn Picture.position(self, axis: Axis, on_paper: Point) -> F64 {
  point = @to_model(on_paper)
  if axis == @view.across { point.u } else { point.v }
}

test "the cutting plane's marks are in line with the slice, and look its way" (seed: Int) {
  sample = random_sample(seed, :a3) else return
  slice = sample.drawing.slice
  host = sample.marked_view()
  expect host.view != slice.view
  for mark in sample.printout.layer("cutting_plane") {
    depths = mark.points.map(point => host.position(slice.view.away, point) * F64(slice.view.sign))
    expect depths[..2].all(depth => depth.is_near(slice.depth(), 0.001)) and depths[2] > depths[1]
    expect sample.printout.layer("arrows").any(arrow => {
      arrow.points[0].distance(mark.points[2]) < 4.0
        and host.position(slice.view.away, arrow.points[0]) * F64(slice.view.sign) > depths[2]
        and arrow.points[1].distance(mark.points[2]) < 1.0
    })
  }
}

// A point on the hole's axis, partway along it.
fn axis_point(hole: Hole, axis: Axis) -> F64 {
  if axis == hole.drill.side.axis { return F64(hole.extent.low) + 0.4142 }
  center(hole, axis)
}

test "each hole's axis is marked in each view, by a chain line or an edge" (seed: Int) {
  sample = random_sample(seed, :a3) else return
  chains = sample.printout.layer("center")
  lines = chains
    + sample.printout.layer("visible")
    + sample.printout.layer("hidden")
    + sample.printout.layer("thin")
  expect chains.all(ink => ink.dashes.size == 4)
  for picture in sample.views {
    for hole in sample.drawing.holes {
      (u, v) = (axis_point(hole, picture.view.across), axis_point(hole, picture.view.up))
      point = picture.to_paper(Point { u, v })
      if not picture.paper.grown(8.0).surrounds(point) { continue }
      expect lines.any(ink => ink.distance(point) < 0.002)
    }
  }
}

fn expect_tidy_sheet(sample: Sample) {
  printout = sample.printout
  frame = Rect {
    u: Range { low: 10.0, high: printout.width - 10.0 },
    v: Range { low: 10.0, high: printout.height - 10.0 },
  }

  expect printout.layer("frame").any(ink => Rect.between(ink.points[0], ink.points[2]) == frame)
  expect printout.labels.all(label => frame.surrounds(label.at))
  for ink in printout.inks {
    expect ink.points.all(point => frame.grown(0.001).surrounds(point))
  }

  pictures = sample.views + [sample.section]
  for ink in printout.layer("center") {
    expect pictures.any(
      picture => ink.points.all(point => picture.paper.grown(9.001).surrounds(point))
    )
  }

  for picture in pictures {
    [caption] = printout.lettering("caption").filter(label => label.text == picture.caption)
      else panic("{picture.caption} isn't captioned once")
    expect caption.at.u.is_near(picture.paper.u.middle(), 0.001)
    expect 5.0 < caption.at.v - picture.paper.v.high < 26.0
  }
}

test "each caption is under its view, and all is inside the frame" (seed: Int, paper: Paper) {
  expect_tidy_sheet(random_sample(seed, paper) else return)
}

test "a shallow groove's center lines and tag stay with its view" {
  sample = Sample("add 100 60 20 at 0 0 0\ndrill 400 from top at 50 255 through", :a3)
  expect_tidy_sheet(sample)
  tip = sample.views[Int(View.top)].to_paper(Point { u: 50.0, v: 55.0 })
  expect sample.printout.layer("arrows").any(arrow => arrow.points[0].distance(tip) < 0.001)
}

test "the section marks the axes of just the holes that it cuts" {
  holes = ["20 20", "50 20", "80 50"].map(at => "drill 6 from top at {at} through\n")
  sample = Sample("add 100 60 20 at 0 0 0\n" + holes.join(""), :a3)
  places = sample.printout.layer("center")
    .filter(ink => sample.section.paper.grown(9.0).surrounds(ink.points[0]))
    .map(ink => sample.section.to_model(ink.points[0]).u.round())
  expect places == [20.0, 50.0]
}

// The mirror image of this symbol means first angle, and the shop would make the part backward.
test "the projection symbol has its circles beside the cone's small end" {
  printout = Sample("add 8 8 8 at 0 0 0", :a3).printout
  heading =
    printout.labels.first_where(label => label.text == "THIRD ANGLE") else panic("it's there")
  symbol = printout.layer("thin")
    .filter(ink => ink.points.all(point => point.u > heading.at.u and point.v > heading.at.v))
  circles = symbol.filter(ink => ink.points.size > 5)
  [cone] = symbol.filter(ink => ink.points.size == 5) else panic("there's one cone")
  corners = cone.points[..4].sorted_by(point => point.u)
  expect corners[0].distance(corners[1]) < corners[2].distance(corners[3])
  expect circles.size == 2 and circles.all(ink => ink.points.all(point => point.u < corners[0].u))
}

test "each of the title block's values is under its own heading" {
  details = "title Stop\nmaterial Brass\nauthor Ada\ndate May\nnumber 7\n"
  printout = Sample(details + "add 80 40 20 at 0 0 0", :a3).printout
  pairs = (printout.lettering("title") + printout.lettering("field")).map(value => {
    heading = printout.lettering("heading")
        .filter(label => label.at.u == value.at.u and label.at.v < value.at.v)
        .max_by(label => label.at.v)
      else panic("{value.text} has no heading")
    "{heading.text}: {value.text}"
  })

  expect pairs == [
    "TITLE: Stop", "MATERIAL: Brass", "DRAWN BY: Ada", "DATE: May", "DRAWING NO.: 7", "SHEET: A3",
    "SCALE: 1:1", "UNITS: MILLIMETERS",
  ]
}
