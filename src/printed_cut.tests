// Reads the line that says where the section is cut off the SVG file, as the shop would.
import ./drilled_parts { describe, enlarged, part_from }
import ./layout { Paper }
import ./part { Axis }
import ./printed_lines { Sample, enclosure, fitting, random_sample }
import ./printout { Label }
import ./scale { Scale }
import ./trimmed_parts { drawable }

// It's there once, centered under the section's caption.
fn read_line(sample: Sample) -> Label {
  labels = sample.printout.labels
  [line] = labels.filter(label => label.text.starts_with("CUT ")) else panic("there's one line")
  [caption] = labels.filter(label => label.text == "SECTION A–A") else panic("there's one caption")
  expect line.anchor == "middle" and caption.anchor == "middle" and line.at.u == caption.at.u
  expect 4.0 < line.at.v - caption.at.v < 7.0 and not line.is_upright
  expect line.size >= 3.2
    and sample.printout.lettering("ordinate").all(each => each.size <= line.size)
  line
}

// A ruler from the side that the line names to the cutting plane's marks would agree with it.
fn expect_true(sample: Sample) {
  line = read_line(sample)
  expect line.text == sample.drawing.cut_line()
  ["CUT", number, "FROM", side] = line.text.words().list() else panic("it has four words")
  axis = Axis.all[["LEFT", "FRONT", "BOTTOM"].find(side) else panic("'{side}' is no datum")]
  distance = number.to_float() else panic("'{number}' isn't a number")
  expect axis == sample.section.view.away
  expect 0.0 < distance < F64(sample.drawing.bounds.along(axis).length())
  expect number.cut('.').1 is not some(decimals)
    or (decimals.size <= 4 and not decimals.ends_with("0"))

  marks = sample.printout.layer("cutting_plane")
  expect marks.size == 2
  [host] = sample.views.filter(picture => {
    marks.all(mark => picture.paper.grown(5.0).surrounds(mark.points[0]))
  }) else panic("the marks aren't beside one view")

  for mark in marks {
    at = mark.points[0]
    mm = if axis == host.view.across { at.u - host.paper.u.low } else { host.paper.v.high - at.v }
    expect mm.is_near(distance * host.mm_per_unit, 0.001 + 0.00005 * host.mm_per_unit)
  }
}

test "the plate's sheet says where it's cut, on any paper and at any scale" {
  holes = "drill 6 from top at 20 14 through\ndrill 6 from top at 60 14 through\n"
  scale = Scale.read(each("", "2:3", "3:7", "1:1000"))
  sample = Sample("add 80 40 10 at 0 0 0\n" + holes, each(Paper.all), scale)
  expect read_line(sample).text == "CUT 14 FROM FRONT"
  expect_true(sample)
}

test "a part has the line whether or not it has a cavity" {
  expect_true(Sample(each("add 9 7 5 at 1 2 3", fitting, enclosure), :a3))
}

test "a cut that's placed by where two rims cross is given to four decimals" {
  part = """
    add 8 8 8 at 0 0 0
    cut 3 4 5 at 4 3 2
    cut 5 4 4 at 0 6 3
    drill 1 from front at 2 5 through
    drill 6 from bottom at 7 5 depth 7
    drill 6 from left at 2 1 through
    drill 2 from left at 6 2 through
    drill 4 from front at 3 3 through
    """
  sample = Sample(part, :a0)
  expect read_line(sample).text == "CUT 2.0343 FROM BOTTOM"
  expect_true(sample)
}

test "any part's line is true of its section" (seed: Int, paper: Paper) {
  expect_true(random_sample(seed, paper) else return)
}

test "so is that of a huge part that's far from the origin" (seed: Int, paper: Paper) {
  expect_true(
    Sample(describe(enlarged(drawable(part_from(seed)) else return, 79_999, -900_001)), paper)
  )
}
