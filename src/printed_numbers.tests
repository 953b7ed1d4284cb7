// Reads the overall dimensions and the hole notes off the SVG file as the shop would, and holds
// them against the part.
import random
import ./example_parts { fitting }
import ./layout { Paper }
import ./material { center }
import ./part { Axis, DrillSide, Hole }
import ./plane { Direction, Point }
import ./printout { Label, Printout, whole }
import ./random_parts { describe, nibbled_part }
import ./samples { Sample, random_sample }
import ./scene { View }
import ./sheet { draw_sheet }

fn expect_dimensions(sample: Sample) {
  numbers = sample.printout.lettering("dimension")
  expect numbers.size == 3
  places: List<(View, Direction, Axis)> = [
    (:front, :horizontal, :x),
    (:front, :vertical, :z),
    (:right, :horizontal, :y),
  ]
  for i, (view, direction, axis) in places {
    (number, picture, size) =
      (numbers[i], sample.views[Int(view)], sample.drawing.bounds.along(axis).length())
    expect number.text == "{size}" and number.is_upright == (direction == :vertical)

    expect number.anchor == "middle"

    // Its arrows are at the two ends of the view, and a ruler would agree with the number.
    position = number.at.along(direction.other()) + 1.3
    ends = picture.paper.along(direction)
    expect ends.length().is_near(F64(size) * picture.mm_per_unit, 1e-9)
    expect ends.grown(25.0).surrounds(number.at.along(direction))
    expect picture.paper.along(direction.other()).grown(16.0).surrounds(position)
    for end in [ends.low, ends.high] {
      tip = direction.point(end, position)
      lines = sample.printout.layer("thin").filter(ink => ink.distance(tip) < 0.002)
      expect sample.printout.layer("arrows").any(arrow => arrow.points[0].distance(tip) < 0.002)
      for way in Direction.all {
        expect lines.any(ink => ink.points[0].along(way) == ink.points[1].along(way))
      }
    }
  }
}

// One row of the hole notes, with the note that it's under.
data Order { tag: Text, diameter: Int, depth: Int?, side: DrillSide, mouth: List<Int> }

fn read_orders(printout: Printout) -> List<Order> {
  cells = printout.lettering("position")
  var orders = List<Order>()
  for tag in cells.filter(cell => cell.text.starts_with("H")) {
    row = cells.filter(cell => cell.at.v == tag.at.v and tag.at.u < cell.at.u < tag.at.u + 85.0)
    note = printout.lettering("note")
        .filter(label => label.at.v < tag.at.v and label.at.u.is_near(tag.at.u, 10.0))
        .max_by(label => label.at.v)
      else panic("a position has no note above it")
    (what, ending) =
      (note.text.cut_text("Ø").1 else panic("a note has a diameter")).cut_text(", FROM ")
    words = what.words().list()
    expect words[1..] == ["THRU"] or words[1] == "DEEP"
    orders.push(Order {
      tag: tag.text,
      diameter: whole(words[0]),
      depth: words.get(2).map(word => whole(word)),
      side: DrillSide.from_name((ending else "").cut(' ').0.lower_ascii())
        else panic("a note has a side"),
      mouth: row.sorted_by(cell => cell.at.u).map(cell => whole(cell.text)),
    })
  }

  orders
}

fn Sample.is_order_for(self, order: Order, hole: Hole) -> Bool {
  entry = if order.side is :left | :front | :bottom { hole.extent.low } else { hole.extent.high }
  (order.diameter, order.side) == (hole.drill.diameter, hole.drill.side)
    and order.depth == (if hole.is_through { none } else { hole.extent.high - hole.extent.low })
    and Axis.all.all(axis => {
      F64(@drawing.bounds.along(axis).low + order.mouth[Int(axis)])
        == if axis == order.side.axis { F64(entry) } else { center(hole, axis) }
    })
}

// Whether a leader runs from the tag to the rim of this hole.
fn Sample.points_at(self, tag: Label, hole: Hole) -> Bool {
  picture = @views[Int(View.looking_along(hole.drill.side.axis))]
  middle = picture.to_paper(Point { u: F64(hole.drill.at.0), v: F64(hole.drill.at.1) })
  radius = F64(hole.drill.diameter) / 2.0 * picture.mm_per_unit
  edges = @printout.layer("visible") + @printout.layer("hidden")
  @printout.layer("thin").any(leader => {
    leader.points[0].distance(middle).is_near(radius, 0.002)
      and leader.points[1].distance(tag.at) < 5.0
      and edges.any(edge => edge.distance(leader.points[0]) < 0.002 * radius + 0.002)
  })
}

fn expect_hole_notes(sample: Sample) {
  (orders, holes) = (read_orders(sample.printout), sample.drawing.holes)
  expect orders.size == holes.size
  for hole in holes {
    expect orders.count(order => sample.is_order_for(order, hole)) == 1
  }

  for tag in sample.printout.lettering("tag") {
    named = holes.filter(hole => {
      orders.any(order => order.tag == tag.text and sample.is_order_for(order, hole))
    })

    expect named.any(hole => sample.points_at(tag, hole))
    expect named.all(hole => {
      hole.drill.at == named[0].drill.at and hole.drill.side.axis == named[0].drill.side.axis
    })
  }
}

test "the numbers are the part's, and each tag points at its hole" {
  sample = Sample(fitting, each(Paper.a4, Paper.a0))
  expect_dimensions(sample)
  expect_hole_notes(sample)
  expect sample.printout.lettering("tag").size == 5
}

test "any drilled part's numbers are its own" (seed: Int, paper: Paper) {
  sample = random_sample(seed, paper) else return
  expect_dimensions(sample)
  expect_hole_notes(sample)
}

test "no sheet has the shop start or stop a drill beyond the printed size" (seed: Int) {
  var rng = random.new(seed)
  for _ in 0..10 {
    svg = draw_sheet(describe(nibbled_part(edit rng)), :a3, none) catch _ { continue }
    printout = Printout(svg)
    [width, height, depth] = printout.texts("dimension").map(text => whole(text))
      else panic("a sheet has three dimensions")
    for order in read_orders(printout) {
      (size, from_side) = match order.side {
        :left => (width, order.mouth[0])
        :right => (width, width - order.mouth[0])
        :front => (depth, order.mouth[1])
        :back => (depth, depth - order.mouth[1])
        :bottom => (height, order.mouth[2])
        :top => (height, height - order.mouth[2])
      }

      expect 0 <= from_side and from_side + (order.depth else 0) <= size
    }
  }
}

test "notes that run to several columns still give each hole" {
  drills =
    List.filled_by(30, i => "drill {2 + i % 2} from top at {5 * i + 3} 5 depth {1 + i % 3}\n")
  sample = Sample("add 160 10 5 at 0 0 0\n" + drills.join(""), :a4)
  expect sample.printout.width > 297.0
  expect sample.printout.lettering("position").all(cell => cell.at.u > 297.0 - 100.0)
  expect_hole_notes(sample)
  expect sample.printout.lettering("note")
    .filter(note => not note.text.contains("CONT"))
    .all(note => note.text.starts_with("5× "))
}

test "the positions are under the headings that name them" {
  printout = Sample("add 50 30 20 at 5 5 5\ndrill 7 from top at 15 16 depth 11", :a3).printout
  for (heading, number) in [
    ("X FROM LEFT", "10"),
    ("Y FROM FRONT", "11"),
    ("Z FROM BOTTOM", "20"),
  ] {
    expect printout.labels.any(
      above => above.text == heading
        and printout.lettering("position")
          .any(below => below.text == number and below.at.u == above.at.u)
    )
  }
}
