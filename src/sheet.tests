import ./cubes { SmallBlock, blocks_of }
import ./part { Part }

// The words of each piece of lettering in this style.
fn lettering(svg: Str, style: Str) -> List<Text> {
  svg.lines()
    .filter(line => line.starts_with("<text class=\"{style}\""))
    .map(line => Text(line.trim_suffix("</text>").cut('>').1 else ""))
}

test "the dimensions are the same at every scale" {
  part = "add 130 47 9 at -20 5 0\nadd 10 47 60 at 0 5 9\ncut 99 99 99 at 101 0 0"
  scale = Scale.read(each("1:1", "1:3", "2:7", "1:1000"))
  expect lettering(draw_sheet(part, each(Paper.a2, Paper.a0), scale), "dimension")
    == ["121", "69", "47"]
}

test "huge and tiny sizes are printed in full" {
  svg = draw_sheet("add 1000000 1 999999 at 0 0 0", each(Paper.all), none)
  expect lettering(svg, "dimension") == ["1000000", "999999", "1"]
}

test "the sheet has three views and a section" {
  svg = draw_sheet("add 8 8 8 at 0 0 0\ncut 4 4 4 at 2 2 2", :a3, none)
  expect lettering(svg, "caption")
    == ["FRONT VIEW", "TOP VIEW", "RIGHT VIEW", "SECTION A–A", "A", "A"]
  expect svg.contains("<g class=\"hatching\"") and svg.contains("<g class=\"hidden\"")
}

test "the title block states the part's details and the scale" {
  details =
    "title Nuts & <bolts>\nmaterial Brass\nauthor Ada\ndate 2027-01-06\nnumber 7\nunits inch\n"
  svg = draw_sheet(details + "add 8 4 2 at 0 0 0", :a3, none)
  expect lettering(svg, "title") == ["Nuts &amp; &lt;bolts&gt;"]
  expect lettering(svg, "field") == ["Brass", "Ada", "2027-01-06", "7", "A3", "1:2", "INCHES"]
  expect lettering(svg, "dimension") == ["8", "2", "4"]
}

test "the hole notes are the same at every scale" {
  part = "add 50 30 20 at 5 5 5\ndrill 7 from top at 15 25 depth 11"
  svg = draw_sheet(part, :a3, Scale.read(each("2:1", "1:1", "3:7", "1:50")))
  expect lettering(svg, "note") == ["Ø7 DEEP 11, FROM TOP"]
  expect lettering(svg, "position") == ["H1", "10", "20", "20"]
}

test "the sheet gets longer if the notes need another column" {
  drills = List.filled_by(25, i => "drill 2 from top at {3 * i + 2} 5 through\n")
  svg = draw_sheet("add 80 10 5 at 0 0 0\n" + drills.join(""), :a4, none)
  expect svg.contains("width=\"387mm\"") and lettering(svg, "field").has("A4 LONG")
}

fn describe(small: [SmallBlock]) -> Text {
  var text = ""
  for block in blocks_of(small) {
    (x, y, z) = (block.cuboid.x, block.cuboid.y, block.cuboid.z)
    text.add(
      "{block.action.name} {x.length()} {y.length()} {z.length()} at {x.low} {y.low} {z.low}\n"
    )
  }

  text
}

test "any part's sheet prints its measurements" (small: List<SmallBlock>, paper: Paper) {
  solid = small + [SmallBlock { is_cut: false, x: (2, 1), y: (2, 1), z: (2, 1) }]
  bounds = Drawing(Part { blocks: blocks_of(solid) }).bounds
  expect lettering(draw_sheet(describe(solid), paper, none), "dimension")
    == ["{bounds.x.length()}", "{bounds.z.length()}", "{bounds.y.length()}"]
}
