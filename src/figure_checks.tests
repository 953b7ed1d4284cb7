// Reads the levels off the SVG file as the shop would, and holds them against the part.
import ./part { Axis }
import ./plane { Direction, Rect }
import ./printout { Ink, Label, Printout, crosses, runs_into, whole }
import ./samples { Sample }
import ./sights { Panel }

// The figures in the boxes that are headed for this axis, as they're read.
pub fn listed(printout: Printout, axis: Axis) -> List<Int> {
  heading = ["FACES, X FROM LEFT", "FACES, Y FROM FRONT", "FACES, Z FROM BOTTOM"][Int(axis)]
  boxes = printout.layer("frame").map(ink => Rect.between(ink.points[0], ink.points[2]))
  var found = List<Int>()
  for label in printout.lettering("note").filter(each => each.text.starts_with(heading)) {
    expect label.text == if found.is_empty() { "{heading}" } else { "{heading} (CONT.)" }
    box = boxes.first_where(each => each.surrounds(label.at)) else panic("a list has a box")
    figures = printout.lettering("listed").filter(figure => box.surrounds(figure.at))
    expect not figures.is_empty()
      and figures.all(figure => box.common(figure.area()) == figure.area())
    expect boxes.count(other => other.grown(-0.01).touches(box)) == 2  // Itself and the frame.
    found.append(figures.map(figure => whole(figure.text)))
  }

  found
}

// A figure, the leader that ends at it, and the picture that the leader starts from.
pub data Reading { label: Label, distance: Int, leader: Ink, panel: Panel, axis: Axis }

// The way that its row runs.
fn Reading.direction(self) -> Direction {
  if @label.is_upright { :horizontal } else { :vertical }
}

pub fn readings(sample: Sample) -> List<Reading> {
  panels: List<Panel> = [:view(:front), :view(:top), :view(:right), :section]
  tips = sample.printout.layer("arrows").map(arrow => arrow.points[0])
  sample.printout.lettering("ordinate").map(label => {
    // A tag's leader may end as near, but it starts at an arrow.
    [leader] = sample.printout.layer("thin")
        .filter(ink => ink.points[ink.points.size - 1].distance(label.at) < 2.0)
        .filter(ink => not tips.has(ink.points[0]))
      else panic("{label.text} doesn't have one leader")
    [panel] = panels.filter(
      each => sample.picture(each).paper.grown(2.0).surrounds(leader.points[0])
    ) else panic("the leader of {label.text} doesn't start at a view")
    view = sample.picture(panel).view
    Reading {
      label,
      distance: whole(label.text),
      leader,
      panel,
      axis: if label.is_upright { view.across } else { view.up },
    }
  })
}

// A ruler from the picture's left or bottom to the leader would agree with the figure.
fn expect_true(sample: Sample, reading: Reading) {
  (picture, direction) = (sample.picture(reading.panel), reading.direction())
  offset = F64(reading.distance) * picture.mm_per_unit
  place = if direction == :horizontal {
    picture.paper.u.low + offset
  } else {
    picture.paper.v.high - offset
  }

  expect reading.leader.points[..2].all(point => point.along(direction).is_near(place, 0.001))
  expect reading.label.size == 3.2
}

fn expect_in_order(row: [Reading]) {
  expect row.size > 1 and row[0].distance == 0
  for i in 1..row.size {
    (a, b) = (row[i - 1], row[i])
    expect a.distance < b.distance
    expect if a.label.is_upright {
      a.label.at.u < b.label.at.u
    } else {
      a.label.at.v > b.label.at.v
    }
  }
}

fn expect_each_level_once(sample: Sample, found: [Reading]) {
  for axis in Axis.all {
    (levels, list) = (sample.drawing.levels[axis], listed(sample.printout, axis))
    figured = found.filter(each => each.axis == axis and each.distance != 0)
    expect list.is_empty() or figured.is_empty()
    expect list + figured.map(each => each.distance).sorted() == levels.map(level => level.distance)
    for reading in figured {
      expect levels.any(
        level => level.distance == reading.distance and level.panels.has(reading.panel)
      )
    }
  }
}

// A leader may cross a section mark, but no other leader, picture, caption or dimension's number.
fn expect_leaders_clear(sample: Sample, found: [Reading]) {
  printout = sample.printout
  pictures = sample.views + [sample.section]
  for i, reading in found {
    expect not pictures.any(picture => runs_into(reading.leader, picture.paper))
    expect not found[..i].any(other => crosses(other.leader, reading.leader))

    captions = printout.lettering("caption").filter(label => label.text != "A")
    expect not (captions + printout.lettering("cut") + printout.lettering("dimension")).any(
      label => runs_into(reading.leader, label.area())
    )
  }
}

pub fn expect_levels(sample: Sample) {
  found = readings(sample)
  for reading in found { expect_true(sample, reading) }
  for _, row in found.group_by(each => (each.panel, each.axis)) { expect_in_order(row) }
  expect_each_level_once(sample, found)
  for reading in found { sample.expect_clear(reading.label, pen_share: 0.0) }
  expect_leaders_clear(sample, found)
}
