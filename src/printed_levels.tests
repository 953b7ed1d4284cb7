// Reads the levels off the SVG file as the shop would, and holds them against the part.
import ./layout { Paper }
import ./part { Axis }
import ./plane { Rect }
import ./printed_lines { Sample }
import ./printout { Printout }

// The figures in the boxes that are headed for this axis, as they're read.
fn listed(printout: Printout, axis: Axis) -> List<Int> {
  heading = ["FACES, X FROM LEFT", "FACES, Y FROM FRONT", "FACES, Z FROM BOTTOM"][Int(axis)]
  boxes = printout.layer("frame").map(ink => Rect.between(ink.points[0], ink.points[2]))
  var found = List<Int>()
  for label in printout.lettering("note").filter(each => each.text.starts_with(heading)) {
    expect label.text == if found.is_empty() { "{heading}" } else { "{heading} (CONT.)" }
    box = boxes.first_where(each => each.surrounds(label.at)) else panic("a list has a box")
    figures = printout.lettering("listed").filter(figure => box.surrounds(figure.at))
    expect not figures.is_empty()
      and figures.all(figure => box.common(figure.area()) == figure.area())
    expect boxes.count(other => other.grown(-0.01).touches(box)) == 2  // Itself and the frame.
    found.append(figures.map(figure => figure.text.to_int() else panic("a figure is whole")))
  }

  found
}

// A block with slots across its top, which are one unit wide and one unit apart.
fn heat_sink(slots: Int) -> Text {
  cuts = List.filled_by(slots, i => "cut 1 20 12 at {2 * i + 1} 0 3\n")
  "title Heat sink\nadd {2 * slots + 1} 20 15 at 0 0 0\n" + cuts.join("")
}

test "a long list follows the hole notes, and lengthens the sheet as they do" {
  (holes, width) = each((0, 387.0), (14, 387.0), (19, 477.0), (25, 477.0))
  drills = List.filled_by(holes, i => "drill 1 from bottom at {3 * i + 2} 5 depth 1\n")
  printout = Sample(heat_sink(56) + drills.join(""), Paper.a4).printout
  expect listed(printout, :x) == List.filled_by(112, i => i + 1)
  expect printout.width == width
  expect printout.lettering("field").any(label => label.text == "A4 LONG")
}
