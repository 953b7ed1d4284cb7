import ./cubes { SmallBlock, blocks_of, without_idle_cuts }
import ./part { Part }
import ./printout { Printout }
import ./random_parts { describe }

test "the dimensions are the same at every scale" {
  part = "add 130 47 9 at -20 5 0\nadd 10 47 60 at 0 5 9\ncut 99 99 99 at 101 0 0"
  scale = Scale.read(each("1:1", "1:3", "2:7", "1:1000"))
  expect Printout(draw_sheet(part, each(Paper.a2, Paper.a0), scale)).texts("dimension")
    == ["121", "69", "47"]
}

test "huge and tiny sizes are printed in full" {
  printout = Printout(draw_sheet("add 1000000 1 999999 at 0 0 0", each(Paper.all), none))
  expect printout.texts("dimension") == ["1000000", "999999", "1"]
}

test "the sheet has three views and a section" {
  printout = Printout(draw_sheet("add 8 8 8 at 0 0 0\ncut 4 4 4 at 2 2 2", :a3, none))
  expect printout.texts("caption")
    == ["FRONT VIEW", "TOP VIEW", "RIGHT VIEW", "SECTION A–A", "A", "A"]
  expect not printout.layer("hatching").is_empty() and not printout.layer("hidden").is_empty()
}

test "the title block states the part's details and the scale" {
  details =
    "title Nuts & <bolts>\nmaterial Brass\nauthor Ada\ndate 2027-01-06\nnumber 7\nunits inch\n"
  printout = Printout(draw_sheet(details + "add 8 4 2 at 0 0 0", :a3, none))
  expect printout.texts("title") == ["Nuts &amp; &lt;bolts&gt;"]
  expect printout.texts("field") == ["Brass", "Ada", "2027-01-06", "7", "A3", "1:2", "INCHES"]
  expect printout.texts("dimension") == ["8", "2", "4"]
}

test "the hole notes are the same at every scale" {
  part = "add 50 30 20 at 5 5 5\ndrill 7 from top at 15 25 depth 11"
  printout = Printout(draw_sheet(part, :a3, Scale.read(each("2:1", "1:1", "3:7", "1:50"))))
  expect printout.texts("note") == ["Ø7 DEEP 11, FROM TOP"]
  expect printout.texts("position") == ["H1", "10", "20", "20"]
}

test "the sheet gets longer if the notes need another column" {
  drills = List.filled_by(25, i => "drill 2 from top at {3 * i + 2} 5 through\n")
  printout = Printout(draw_sheet("add 80 10 5 at 0 0 0\n" + drills.join(""), :a4, none))
  expect printout.width == 387.0 and printout.texts("field").has("A4 LONG")
}

test "any part's sheet prints its measurements" (small: List<SmallBlock>, paper: Paper) {
  solid = small + [SmallBlock { is_cut: false, x: (2, 1), y: (2, 1), z: (2, 1) }]
  part = Part { blocks: without_idle_cuts(blocks_of(solid)) }
  bounds = Drawing(part).bounds
  expect Printout(draw_sheet(describe(part), paper, none)).texts("dimension")
    == ["{bounds.x.length()}", "{bounds.z.length()}", "{bounds.y.length()}"]
}

// The points of each line that's drawn with this pen.
fn spell_lines(printout: Printout, pen: Str) -> List<Text> {
  printout.layer(pen).map(ink => ink.points.map(point => "{point.u} {point.v}").join(" to "))
}

// On paper, the part's bottom is at 201 mm, its left at 86.667 mm and its front at 230.333 mm.
test "the file has the views' lines, in their places and styles" {
  part = "add 20 10 10 at 0 0 0\nadd 20 10 10 at 20 0 0\ncut 10 4 5 at 15 3 5"
  printout = Printout(draw_sheet(part, :a3, Scale { paper: 1, model: 1 }))
  expect spell_lines(printout, "visible")[..4] == [
    "86.667 201 to 126.667 201",
    "86.667 191 to 126.667 191",
    "86.667 201 to 86.667 191",
    "126.667 201 to 126.667 191",
  ]
  expect printout.layer("visible").size == 4 + 8 + 4 + 7  // Front, top, right and section.
  expect spell_lines(printout, "hidden") == [
    "101.667 196 to 111.667 196",
    "101.667 196 to 101.667 191",
    "111.667 196 to 111.667 191",
    "233.333 196 to 237.333 196",
    "233.333 196 to 233.333 191",
    "237.333 196 to 237.333 191",
  ]
}

test "a part that's too fine to draw in one view still has its dimensions" {
  printout = Printout(
    draw_sheet("add 1970 10 1970 at 0 0 0\ndrill 2786 from front at 985 985 through", :a3, none)
  )
  expect printout.texts("dimension") == ["1970", "1970", "10"]
}

test "the joint between two blocks loses no line of hatching" {
  joined = "add 2071 10 5000 at 0 0 0\nadd 2929 10 5000 at 2071 0 0"
  expect Printout(draw_sheet(joined, :a3, none)).layer("hatching").size
    == Printout(draw_sheet("add 5000 10 5000 at 0 0 0", :a3, none)).layer("hatching").size
}
