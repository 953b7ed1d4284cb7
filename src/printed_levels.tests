// Checks the levels' figures and lists on the sheets of plain, crowded and huge parts.
import random
import ./example_parts { enclosure }
import ./figure_checks { expect_levels, listed, readings }
import ./layout { Paper }
import ./printout { runs_into }
import ./random_parts { crowded_part, describe, enlarged, part_from }
import ./samples { Sample, random_sample }
import ./scale { Scale }
import ./sights { Panel }
import ./trimmed_parts { drawable }

fn rows_of(sample: Sample) -> List<Text> {
  readings(sample).group_by(each => (each.panel, each.axis)).map(((panel, axis), row) => {
    "{sample.picture(panel).caption} {axis.name}: {row.map(each => each.label.text).join(" ")}"
  })
}

test "the enclosure has its thirteen figures, on solid lines" {
  sample = Sample(enclosure, each(Paper.all))
  expect_levels(sample)
  expect rows_of(sample).sorted() == [
    "FRONT VIEW x: 0 50 64",
    "FRONT VIEW z: 0 10 18",
    "SECTION A–A z: 0 3",
    "TOP VIEW x: 0 3 11 109 117",
    "TOP VIEW y: 0 3 11 69 77",
  ]
}

test "a section mark's letter gets out of a leader's way" {
  // The slice is through the holes, and the step is a little way behind it.
  holes = [20, 40].map(x => "drill 4 from top at {x} 10 through\n").join("")
  step = "cut 20 20 20 at 80 {each(12..28)} 0\n"
  sample = Sample("add 100 60 20 at 0 0 0\n" + step + holes, :a3, Scale { paper: 1, model: 1 })
  expect_levels(sample)
  letters = sample.printout.lettering("caption").filter(label => label.text == "A")
  expect letters.size == 2
  for letter in letters {
    inks = readings(sample).map(each => each.leader) + sample.printout.layer("cutting_plane")
    expect not inks.any(ink => runs_into(ink, letter.area().grown(-0.2)))
    expect sample.printout.layer("arrows").any(arrow => arrow.distance(letter.at) < 7.0)
  }
}

test "a part with no inner level has no figures and no list" {
  sample = Sample("add 60 40 20 at 0 0 0\ndrill 9 from top at 9 9 depth 5", :a3)
  expect readings(sample).is_empty() and sample.printout.lettering("listed").is_empty()
}

test "any drilled part's levels are each given once, truly and clearly" (seed: Int, paper: Paper) {
  expect_levels(random_sample(seed, paper) else return)
}

test "so are a huge part's, even when it's tiny on the paper" (seed: Int, is_tiny: Bool) {
  part = enlarged(drawable(part_from(seed)) else return, 80_000, 0)
  expect_levels(
    Sample(describe(part), :a4, if is_tiny { Scale { paper: 1, model: 400_000 } } else { none })
  )
}

test "crowded figures stay clear of each other and of crowded tags" (seed: Int, paper: Paper) {
  var rng = random.new(seed)
  expect_levels(Sample(crowded_part(edit rng), paper) catch _ { return })
}

// A block with slots across its top, which are one unit wide and one unit apart.
fn heat_sink(slots: Int) -> Text {
  cuts = List.filled_by(slots, i => "cut 1 20 12 at {2 * i + 1} 0 3\n")
  "title Heat sink\nadd {2 * slots + 1} 20 15 at 0 0 0\n" + cuts.join("")
}

test "a direction with no room is listed whole, and the others keep their figures" {
  sample = Sample(heat_sink(50), :a4, Scale { paper: 2, model: 3 })
  expect_levels(sample)
  expect listed(sample.printout, :x) == List.filled_by(100, i => i + 1)
  expect rows_of(sample) == ["FRONT VIEW z: 0 3"] and sample.printout.width == 297.0
}

test "the same levels are figured on paper that has room" {
  sample = Sample(heat_sink(50), :a0)
  expect_levels(sample)
  expect listed(sample.printout, :x).is_empty()
}

test "a long list follows the hole notes, and lengthens the sheet as they do" {
  (holes, width) = each((0, 387.0), (14, 387.0), (19, 477.0), (25, 477.0))
  drills = List.filled_by(holes, i => "drill 1 from bottom at {3 * i + 2} 5 depth 1\n")
  printout = Sample(heat_sink(56) + drills.join(""), Paper.a4).printout
  expect listed(printout, :x) == List.filled_by(112, i => i + 1)
  expect printout.width == width
  expect printout.lettering("field").any(label => label.text == "A4 LONG")
}

test "a row that runs on downward stays clear of the line that says where the cut is" {
  // The slice is across a narrow bar. The sealed steps show only in the section, and the notches
  // only in the top view.
  steps = List.filled_by(6, i => "cut 1 {2 * i + 2} 2 at 100000 {20 - i} {3 * i + 2}\n")
  notches = List.filled_by(5, i => "cut 9 1 40 at 0 {4 * i + 1} 0\n")
  sample = Sample(
    "add 200000 40 40 at 0 0 0\ncut 1 1 1 at 100000 15 36\n" + (steps + notches).join(""),
    :a3,
  )
  expect_levels(sample)
  expect sample.printout.texts("cut") == ["CUT BETWEEN 100000 AND 100001 FROM LEFT"]
  for panel in [Panel.section, Panel.view(:top)] {
    expect readings(sample)
      .any(each => each.panel == panel and each.label.at.v > sample.section.paper.v.high + 20.0)
  }
}
