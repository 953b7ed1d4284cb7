// Reads the line that says where the section is cut off the SVG file, as the shop would.
import random
import ./example_parts { enclosure, fitting }
import ./figure_checks { expect_levels }
import ./layout { Paper }
import ./part { Axis }
import ./printout { Label, whole }
import ./random_parts { crowded_part, describe, enlarged, part_from }
import ./samples { Sample, random_sample }
import ./scale { Scale }
import ./trimmed_parts { drawable }

// It's there once, centered under the section's caption.
fn read_line(sample: Sample) -> Label {
  labels = sample.printout.labels
  [line] = labels.filter(label => label.text.starts_with("CUT ")) else panic("there's one line")
  [caption] = labels.filter(label => label.text == "SECTION A–A") else panic("there's one caption")
  expect line.anchor == "middle" and caption.anchor == "middle" and line.at.u == caption.at.u
  expect 4.0 < line.at.v - caption.at.v < 7.0 and not line.is_upright
  expect line.size >= 3.2
    and sample.printout.lettering("ordinate").all(each => each.size <= line.size)
  line
}

// A ruler from the side that the line names to the cutting plane's marks would agree with it.
fn expect_true(sample: Sample) {
  line = read_line(sample)
  expect line.text == sample.drawing.cut_line()
  (low, high, side) = match line.text.words().list() {
    ["CUT", at, "FROM", side] => (whole(at), whole(at), side)
    ["CUT", "BETWEEN", a, "AND", b, "FROM", side] if whole(a) + 1 == whole(b) =>
      (whole(a), whole(b), side)
    else => panic("'{line.text}' isn't one of the two forms")
  }

  axis = Axis.all[["LEFT", "FRONT", "BOTTOM"].find(side) else panic("'{side}' is no datum")]
  (slice, extent) = (sample.drawing.slice, sample.drawing.bounds.along(axis))
  distance = slice.depth() * F64(slice.view.sign) - F64(extent.low)
  expect axis == sample.section.view.away
  expect 0.0 < distance < F64(extent.length())
  expect if low == high { distance == F64(low) } else { F64(low) < distance < F64(high) }

  host = sample.marked_view()
  for mark in sample.printout.layer("cutting_plane") {
    at = mark.points[0]
    mm = if axis == host.view.across { at.u - host.paper.u.low } else { host.paper.v.high - at.v }
    expect mm.is_near(distance * host.mm_per_unit, 0.001)
  }
}

test "the plate's sheet says where it's cut, on any paper and at any scale" {
  holes = "drill 6 from top at 20 14 through\ndrill 6 from top at 60 14 through\n"
  scale = Scale.read(each("", "2:3", "3:7", "1:1000"))
  sample = Sample("add 80 40 10 at 0 0 0\n" + holes, each(Paper.all), scale)
  expect read_line(sample).text == "CUT 14 FROM FRONT"
  expect_true(sample)
}

test "a part has the line whether or not it has a cavity" {
  expect_true(Sample(each("add 9 7 5 at 1 2 3", fitting, enclosure), :a3))
}

test "a cut isn't placed by where two rims cross" {
  part = """
    add 8 8 8 at 0 0 0
    cut 3 4 5 at 4 3 2
    cut 5 4 4 at 0 6 3
    drill 1 from front at 2 5 through
    drill 6 from bottom at 7 5 depth 7
    drill 6 from left at 2 1 through
    drill 2 from left at 6 2 through
    drill 4 from front at 3 3 through
    """
  sample = Sample(part, :a0)
  expect read_line(sample).text == "CUT 2 FROM BOTTOM"
  expect_true(sample)
}

test "any part's line is true of its section" (seed: Int, paper: Paper) {
  expect_true(random_sample(seed, paper) else return)
}

test "no measurement on any sheet has decimals" (seed: Int, paper: Paper) {
  sample = random_sample(seed, paper) else return
  for label in sample.printout.labels {
    expect not label.text.words()
      .any(word => word.contains(".") and word.bytes.any(byte => byte.is_digit()))
  }
}

test "the line of a huge part that's far from the origin is true" (seed: Int, paper: Paper) {
  expect_true(
    Sample(describe(enlarged(drawable(part_from(seed)) else return, 79_999, -900_001)), paper)
  )
}

// The line and its caption are clear, and making room for them hasn't pushed the section into the
// top view.
fn expect_caption_clear(sample: Sample) {
  captions = sample.printout.labels.filter(label => label.text == "SECTION A–A")
  for label in captions + [read_line(sample)] { sample.expect_clear(label, pen_share: 0.5) }
  expect not sample.views.any(picture => picture.paper.grown(8.99).touches(sample.section.paper))
}

fn expect_all(sample: Sample) {
  expect_true(sample)
  expect_caption_clear(sample)
  expect_levels(sample)
}

test "any part's line is clear of all else" (seed: Int, paper: Paper) {
  var rng = random.new(seed)
  if random_sample(seed, paper) is some(sample) { expect_caption_clear(sample) }
  expect_caption_clear(Sample(crowded_part(edit rng), paper) catch _ { return })
}

test "a thin part that fills the sheet still fits, and its line stops short of the notes" {
  // The slice is across the plate, through a column of holes whose notes run past the line.
  holes = List.filled_by(12, i => "drill 1 from front at 100 {2 * i + 1} through\n")
  part = "add 111 2 24 at 0 0 0\n" + holes.join("")
  sample = Sample(part, :a4, Scale { paper: 1, model: 1 })
  expect read_line(sample).text == "CUT 100 FROM LEFT"
  expect_all(sample)
  expect Sample(part, :a4, Scale { paper: 1001, model: 1000 }) fails _
}

test "the line keeps off the tags of holes that crowd the top of the right view" {
  holes = List.filled_by(14, i => "drill 1 from right at {2 * i + 2} 79 depth 3\n")
  expect_all(Sample("add 30 30 80 at 0 0 0\n" + holes.join(""), each(Paper.all), Scale {
    paper: 2,
    model: 3,
  }))
}

test "sixteen crowded holes keep their tags, and none is on the caption or the line" {
  places = [
    "2 59", "5 60", "4 61", "3 59", "6 60", "7 62", "5 59", "6 59", "1 59", "8 61", "3 61", "1 62",
    "9 59", "7 60", "4 62",
  ]

  holes = places.map(at => "drill 1 from right at {at} depth 3\n").join("")
  sample = Sample("add 29 10 63 at 0 0 0\n" + holes + "drill 1 from top at 27 5 depth 1\n", :a4)
  expect read_line(sample).text == "CUT 59 FROM BOTTOM"
  expect sample.printout.texts("tag").sorted() == List.filled_by(16, i => "H{i + 1}").sorted()
  expect_all(sample)
}

// A long bar, with voids that put the slice across it, mostly near its right end. Its holes and
// notches crowd the corners that are nearest to the line.
fn long_bar(edit rng: random.Rng) -> (Text, Int) {
  length = rng.between(3, 9) * 10.pow(rng.between(2, 5))
  (depth, height) = (40 + rng.below(length / 4), 40 + rng.below(length / rng.between(4, 200)))
  x = length - 2 - rng.below(if rng.chance(0.7) { 9 } else { length - 3 })
  var text = "add {length} {depth} {height} at 0 0 0\n"
  for i in 0..rng.between(3, 6) {
    for j in 0..4 { text.add("cut 1 1 1 at {x} {2 * j + 21} {2 * i + 21}\n") }
  }

  for i in 0..rng.below(2) * rng.below(6) { text.add("cut 1 1 {height} at 0 {2 * i + 1} 0\n") }
  for i in 0..rng.below(9) {
    text.add("drill 1 from top at {length - 1 - 2 * i} {rng.between(1, 9)} depth 1\n")
    text.add("drill 1 from right at {11 + i} {height - rng.between(2, 9)} depth 1\n")
  }

  (text, length + depth)
}

test "a long line under a narrow section is clear, even if the views fill the sheet" (seed: Int) {
  var rng = random.new(seed)
  (text, across) = long_bar(edit rng)
  (paper, room) = [(Paper.a4, 113), (Paper.a3, 236)][rng.below(2)]
  scale =
    Scale.read(if rng.chance(0.8) { "{room - rng.below(2) * rng.below(90)}:{across}" } else { "" })
  sample = Sample(text, paper, scale)
  expect read_line(sample).text.ends_with(" FROM LEFT")
  expect_all(sample)
}

test "a line that comes near the top view goes below its marks, and takes the caption with it" {
  // The slice is at the far end of a flat strip, so its marks are beside the section.
  voids = [1, 3, 5].flat_map(y => [1, 3].map(z => "cut 1 1 1 at 999997 {y} {z}\n"))
  sample = Sample("add 1000000 50000 9 at 0 0 0\n" + voids.join(""), :a3, Scale {
    paper: 236,
    model: 1_050_000,
  })

  expect read_line(sample).at.v.is_near(sample.views[1].paper.v.high + 22.1, 0.001)
  expect_all(sample)
}

test "the longest line is clear under the narrowest section, wherever the marks are" {
  (half, paper) = (each(90, 6000, 1_000_000), each(Paper.a4, Paper.a3))
  bar = [-half, 0].map(x => "add {half} 5 5 at {x} 0 0\n")

  // The voids put the slice across the bar, and it fills the sheet.
  x = half - 2 - each(0..8) * half / 20
  voids = [1, 3].map(corner => "cut 1 1 1 at {x} {corner} {corner}\n")
  scale = Scale.read("{paper.width - 184}:{2 * half + 5}")
  sample = Sample((bar + voids).join(""), paper, scale)
  expect read_line(sample).text == "CUT BETWEEN {half + x} AND {half + x + 1} FROM LEFT"
  expect_all(sample)
}

test "a line that's too long to stand between two rows of figures goes below them" {
  // The sealed steps show only in the section, and the notches only in the top view.
  steps = List.filled_by(5, i => "cut 1 1 1 at 900000 {3000 + i % 2 * 2} {1000 + 2 * i}\n")
  notches = List.filled_by(3, i => "cut 9 1 2000 at 0 {4 * i + 3100} 0\n")
  part = "add 1000000 4000 2000 at 0 0 0\n" + (steps + notches).join("")
  sample = Sample(part, :a3, Scale { paper: 1, model: 7000 })
  expect_all(sample)
  expect sample.printout.lettering("listed").is_empty()
  expect read_line(sample).at.v.is_near(sample.section.paper.v.high + 47.5, 0.001)
}
