import ./cubes { SmallBlock, blocks_of, without_idle_cuts }
import ./part { Part }
import ./random_parts { describe }

// The words of each piece of lettering in this style.
fn lettering(svg: Str, style: Str) -> List<Text> {
  svg.lines()
    .filter(line => line.starts_with("<text class=\"{style}\""))
    .map(line => Text(line.trim_suffix("</text>").cut('>').1 else ""))
}

test "the dimensions are the same at every scale" {
  part = "add 130 47 9 at -20 5 0\nadd 10 47 60 at 0 5 9\ncut 99 99 99 at 101 0 0"
  scale = Scale.read(each("1:1", "1:3", "2:7", "1:1000"))
  expect lettering(draw_sheet(part, each(Paper.a2, Paper.a0), scale), "dimension")
    == ["121", "69", "47"]
}

test "huge and tiny sizes are printed in full" {
  svg = draw_sheet("add 1000000 1 999999 at 0 0 0", each(Paper.all), none)
  expect lettering(svg, "dimension") == ["1000000", "999999", "1"]
}

test "the sheet has three views and a section" {
  svg = draw_sheet("add 8 8 8 at 0 0 0\ncut 4 4 4 at 2 2 2", :a3, none)
  expect lettering(svg, "caption")
    == ["FRONT VIEW", "TOP VIEW", "RIGHT VIEW", "SECTION A–A", "A", "A"]
  expect svg.contains("<g class=\"hatching\"") and svg.contains("<g class=\"hidden\"")
}

test "the title block states the part's details and the scale" {
  details =
    "title Nuts & <bolts>\nmaterial Brass\nauthor Ada\ndate 2027-01-06\nnumber 7\nunits inch\n"
  svg = draw_sheet(details + "add 8 4 2 at 0 0 0", :a3, none)
  expect lettering(svg, "title") == ["Nuts &amp; &lt;bolts&gt;"]
  expect lettering(svg, "field") == ["Brass", "Ada", "2027-01-06", "7", "A3", "1:2", "INCHES"]
  expect lettering(svg, "dimension") == ["8", "2", "4"]
}

test "the hole notes are the same at every scale" {
  part = "add 50 30 20 at 5 5 5\ndrill 7 from top at 15 25 depth 11"
  svg = draw_sheet(part, :a3, Scale.read(each("2:1", "1:1", "3:7", "1:50")))
  expect lettering(svg, "note") == ["Ø7 DEEP 11, FROM TOP"]
  expect lettering(svg, "position") == ["H1", "10", "20", "20"]
}

test "the sheet gets longer if the notes need another column" {
  drills = List.filled_by(25, i => "drill 2 from top at {3 * i + 2} 5 through\n")
  svg = draw_sheet("add 80 10 5 at 0 0 0\n" + drills.join(""), :a4, none)
  expect svg.contains("width=\"387mm\"") and lettering(svg, "field").has("A4 LONG")
}

test "any part's sheet prints its measurements" (small: List<SmallBlock>, paper: Paper) {
  solid = small + [SmallBlock { is_cut: false, x: (2, 1), y: (2, 1), z: (2, 1) }]
  part = Part { blocks: without_idle_cuts(blocks_of(solid)) }
  bounds = Drawing(part).bounds
  expect lettering(draw_sheet(describe(part), paper, none), "dimension")
    == ["{bounds.x.length()}", "{bounds.z.length()}", "{bounds.y.length()}"]
}

fn paths(svg: Str, pen: Str) -> List<Text> {
  layer = (svg.cut_text("<g class=\"{pen}\"").1 else return []).cut_text("</g>").0
  layer.lines().filter_map(line => Text((try line.strip_prefix("<path d='")).cut('\'').0))
}

// On paper, the part's bottom is at 201 mm, its left at 86.667 mm and its front at 230.333 mm.
test "the file has the views' lines, in their places and styles" {
  part = "add 20 10 10 at 0 0 0\nadd 20 10 10 at 20 0 0\ncut 10 4 5 at 15 3 5"
  svg = draw_sheet(part, :a3, Scale { paper: 1, model: 1 })
  expect paths(svg, "visible")[..4] == [
    "M86.667 201 L126.667 201",
    "M86.667 191 L126.667 191",
    "M86.667 201 L86.667 191",
    "M126.667 201 L126.667 191",
  ]
  expect paths(svg, "visible").size == 4 + 8 + 4 + 7  // Front, top, right and section.
  expect paths(svg, "hidden") == [
    "M101.667 196 L111.667 196",
    "M101.667 196 L101.667 191",
    "M111.667 196 L111.667 191",
    "M233.333 196 L237.333 196",
    "M233.333 196 L233.333 191",
    "M237.333 196 L237.333 191",
  ]
}

test "a part that's too fine to draw in one view still has its dimensions" {
  svg = draw_sheet("add 1970 10 1970 at 0 0 0\ndrill 2786 from front at 985 985 through", :a3, none)
  expect lettering(svg, "dimension") == ["1970", "1970", "10"]
}

test "the joint between two blocks loses no line of hatching" {
  joined = "add 2071 10 5000 at 0 0 0\nadd 2929 10 5000 at 2071 0 0"
  expect paths(draw_sheet(joined, :a3, none), "hatching").size
    == paths(draw_sheet("add 5000 10 5000 at 0 0 0", :a3, none), "hatching").size
}
