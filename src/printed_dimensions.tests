// Checks on the SVG file that the overall dimensions' numbers can be read.
import random
import ./figure_checks { expect_levels }
import ./layout { Paper }
import ./plane { Range, Rect }
import ./samples { Sample, random_sample }
import ./scale { Scale }

fn expect_numbers_legible(sample: Sample) {
  printout = sample.printout
  for number in printout.lettering("dimension") {
    area = number.area()

    // Digits don't reach below their baseline, where the number's own arrows are.
    digits = if number.is_upright {
      Rect { ..area, u: Range { ..area.u, high: number.at.u } }
    } else {
      Rect { ..area, v: Range { ..area.v, high: number.at.v } }
    }

    printout.expect_legible(number, digits, pen_share: 0.5)
  }
}

test "twenty tags along a plate's edge leave its width clear" {
  holes = List.filled_by(20, i => "drill 3 from front at {5 * i + 2} 10 through\n")
  sample = Sample("add 100 400 20 at 0 0 0\n" + holes.join(""), each(Paper.all))
  expect_numbers_legible(sample)
  expect_levels(sample)
  expect sample.printout.lettering("tag").size == 20
}

// A block of any proportions, with a row of small holes close to an edge in each of some views.
// Those that lie flat put the section's marks beside the front view.
fn fringed_part(edit rng: random.Rng) -> (Text, Int) {
  sizes = List.filled_by(3, _ => 4 + rng.below(10.pow(rng.between(1, 6)) - 4))
  var text = "add {sizes[0]} {sizes[1]} {sizes[2]} at 0 0 0\n", holes = 0
  if rng.chance(0.3) { text.add("cut 1 1 1 at 0 0 {sizes[2] - 1}\n") }
  for (side, a, b) in [("top", 0, 1), ("front", 0, 2), ("right", 1, 2)] {
    if rng.chance(0.4) { continue }
    is_horizontal = rng.chance(0.6)
    (length, breadth) = if is_horizontal { (sizes[a], sizes[b]) } else { (sizes[b], sizes[a]) }
    count = min(rng.between(1, 24), length / 2 - 1)
    (pitch, across) = (rng.between(2, length / (count + 1)), [2, breadth - 2][rng.below(2)])
    for i in 1..=count {
      place = if is_horizontal { "{i * pitch} {across}" } else { "{across} {i * pitch}" }
      text.add("drill 1 from {side} at {place} depth 1\n")
    }

    holes += count
  }

  (text, holes)
}

test "nothing is printed over any part's dimensions, and no hole loses its tag" (
  seed: Int,
  paper: Paper,
) {
  var rng = random.new(seed)
  (text, holes) = fringed_part(edit rng)
  sample = Sample(text, paper, Scale.read(if rng.chance(0.2) { "1:100000" } else { "" }))
  expect_numbers_legible(sample)
  expect_levels(sample)
  expect sample.printout.lettering("tag").size == holes
  if random_sample(seed, paper) is some(other) { expect_numbers_legible(other) }
}

test "a section mark's letter keeps off a number that's outside its arrows" {
  // The slice is flat, so the marks are at the ends of the front view, and the numbers are long.
  (width, depth) = each((3, 900_000), (900_000, 3), (900_000, 20_000), (20_000, 900_000))
  voids = "cut 1 1 1 at 1 1 1\ncut 1 1 1 at {width - 2} {depth - 2} 1\n"
  walls = "add {width} {depth} 3 at 0 0 0\nadd 5 5 3 at 0 0 0\ncut 1 1 1 at 3 3 1\n"
  sample = Sample(walls + voids, each(Paper.all))
  expect sample.section.view == :top
  expect_numbers_legible(sample)
}
