import random
import ./cross_sections { has_material_at }
import ./cubes { SmallBlock, blocks_of, grid_size, without_idle_cuts }
import ./measure { drawn_extent }
import ./part { Axis, Block, Interval }
import ./random_parts { enlarged, nibbled_part }
import ./reader { read_part }
import ./trimmed_parts { drawable, finished_size, is_outside }

fn size_of(text: Str) -> (Int, Int, Int) {
  bounds = Drawing(read_part(text)).bounds
  (bounds.x.length(), bounds.y.length(), bounds.z.length())
}

test "the size is what's left after the cuts" {
  expect size_of("add 50 30 20 at -5 0 7") == (50, 30, 20)
  expect size_of("add 50 30 20 at 0 0 0\ncut 99 99 99 at 42 -9 -9") == (42, 30, 20)
  expect size_of("add 1 1 1 at -1000000 0 0\nadd 1000000 1 1 at 1000000 0 0") == (3_000_000, 1, 1)
}

test "a part with no material is refused" {
  expect size_of(each("", "add 1 1 1 at 0 0 0\ncut 1 1 1 at 0 0 0")) fails Mistake {
    line: none,
    ..,
  }

  expect size_of("cut 1 1 1 at 0 0 0") fails Mistake { line: 1, .. }
}

test "the first cut that finds no full cube is refused, and no other" (small: List<SmallBlock>) {
  blocks = blocks_of(small)
  var kept = List<Block>()
  for at, block in blocks {
    if cubes.is_idle_cut(kept, block) {
      expect Drawing(Part { blocks: kept + blocks[at..] }) fails Mistake {
        line: block.line,
        message: "this cut removes nothing",
      }
    } else {
      kept.push(block)
    }
  }

  expect Solid(kept).blocks == kept
}

fn covering(cells: [Int]) -> Interval? {
  Interval { low: try cells.min(), high: (try cells.max()) + 1 }
}

test "the bounds are those of the full cubes" (small: List<SmallBlock>) {
  part = Part { blocks: without_idle_cuts(blocks_of(small)) }
  var full = List<(Int, Int, Int)>()
  for x in 0..grid_size {
    for y in 0..grid_size {
      for z in 0..grid_size {
        if cubes.is_full(part.blocks, x, y, z) { full.push((x, y, z)) }
      }
    }
  }

  if full.is_empty() {
    expect Drawing(part) fails Mistake { .. }
    return
  }

  Drawing { bounds, views, .. } = Drawing(part)
  for axis in Axis.all { expect drawn_extent(views, axis) == bounds.along(axis) }
  expect covering(full.map(cube => cube.0)) == bounds.x
  expect covering(full.map(cube => cube.1)) == bounds.y
  expect covering(full.map(cube => cube.2)) == bounds.z
}

test "a hole that takes off an end is measured, and never rounded" {
  bar = "add 40 6 5 at 0 0 0\n"
  expect size_of(bar + "drill 4 from top at 40 3 through") == (40, 6, 5)
  expect size_of(bar + "drill 10 from top at 40 3 through") == (36, 6, 5)
  expect size_of(bar + "drill 8 from top at 40 3 through") fails Mistake {
    message: "drilling leaves the part running from 0 to 37.3542 in X, so it has no whole-number size",
    ..,
  }
}

test "a tip that's too fine for one view is measured in the other" {
  holes = ["4 from bottom at 2 2", "4 from top at 4 4", "4 from back at 0 1"]
  part = read_part("add 3 2 3 at 1 2 1\n" + holes.map(hole => "drill {hole} through\n").join(""))
  views =
    Map.of(View.all, view => (view, find_strokes(Scene(view, part.blocks, drill_holes(part)))))
  expect drawn_extent(views, :z) == Interval { low: 1, high: 4 }
}

test "a whole-number tip is accepted where a line meets a seam just beside it" {
  blocks = "add 4 7 1 at 5 3 9\nadd 1 7 1 at 9 0 9\n"
  holes = "drill 10 from back at 5 6 depth 4\ndrill 7 from right at 5 11 through"
  expect size_of(blocks + holes) == (2, 10, 1)
}

test "a huge part isn't refused for a speck at the end of a seam" {
  part = """
    add 1000000 1000000 1000000 at 0 0 0
    add 400000 900000 10692 at 0 600000 300000
    drill 900000 from left at 500000 1000000 depth 900000
    drill 200000 from back at 0 100000 through
    drill 400000 from back at 500000 600000 through
    drill 600000 from right at 0 400000 through
    drill 600000 from front at 300000 100000 through
    drill 800000 from back at 0 1000000 depth 600000
    drill 300000 from left at 0 600000 depth 500000
    drill 1000000 from bottom at 0 900000 through
    """
  expect size_of(part) == (1_000_000, 1_500_000, 1_000_000)
}

test "a tip that's a thousandth off a whole number isn't rounded" {
  expect size_of("add 40 6 5 at 0 0 0\ndrill 9000 from top at 4536 3 through") fails Mistake {
    message: "drilling leaves the part running from 0 to 36.001 in X, so it has no whole-number size",
    ..,
  }
}

// A tip can thin as the fourth power of the distance from its end, and is then too fine for the
// model to find. So material that starts within 0.05 of a whole number may or may not reach it.
data Sliced { extent: Interval, is_certain: Bool }

// Slices each unit layer near both of its faces and between them. This is none if there's no
// material, or if the outermost slice that has some isn't beside a whole number.
fn sliced_extent(part: Part, holes: [Hole], axis: Axis) -> Sliced? {
  view = View.looking_along(axis)
  var places = List<(Int, F64)>()
  for layer in 0..10 {
    for share in [0.0001, 0.05, 0.3, 0.7, 0.95, 0.9999] { places.push((layer, share)) }
  }

  depths = places.map(((layer, share)) => (F64(layer) + share) * F64(view.sign))
  low = places[try depths.find_where(depth => has_material_at(part.blocks, holes, view, depth))]
  high =
    places[try depths.find_last_where(depth => has_material_at(part.blocks, holes, view, depth))]
  if low.1 > 0.05 or high.1 < 0.95 { return none }
  Sliced {
    extent: Interval { low: low.0, high: high.0 + 1 },
    is_certain: low.1 == 0.0001 and high.1 == 0.9999,
  }
}

test "a drilled part's size is what slices through it find, or else it's refused" (seed: Int) {
  var rng = random.new(seed)
  part = nibbled_part(edit rng)
  holes = drill_holes(part)
  sliced = Axis.all.filter_map(axis => sliced_extent(part, holes, axis))
  if sliced.size < 3 {
    expect Drawing(part) fails Mistake { line: none, .. }
    return
  }

  accepted = drawable(part) else {
    expect not sliced.all(each => each.is_certain)
    return
  }

  // Rounding is coarsest for the largest numbers.
  for (factor, shift) in [(1, 0), (80_000, 0), (1, 999_980)] {
    bounds = finished_size(enlarged(part, factor, shift))
    expect Drawing(enlarged(accepted, factor, shift)).bounds == bounds
    expect Axis.all.map(axis => bounds.along(axis)) == sliced.map(each => Interval {
      low: each.extent.low * factor + shift,
      high: each.extent.high * factor + shift,
    })
  }
}

test "the first hole that's outside the finished part is refused, and no other" (seed: Int) {
  var rng = random.new(seed)
  for _ in 0..10 {
    part = nibbled_part(edit rng)
    bounds = finished_size(part) catch _ { continue }
    if drill_holes(part).first_where(hole => is_outside(hole, bounds)) is some(hole) {
      expect Drawing(part) fails Mistake { line: hole.drill.line, .. }
    } else {
      expect Drawing(part) succeeds
    }
  }
}
