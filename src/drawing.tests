import ./cubes { SmallBlock, blocks_of, grid_size, is_full }
import ./reader { read_part }

fn size_of(text: Str) -> (Int, Int, Int) {
  bounds = Drawing(read_part(text)).bounds
  (bounds.x.length(), bounds.y.length(), bounds.z.length())
}

test "the size is what's left after the cuts" {
  expect size_of("add 50 30 20 at -5 0 7") == (50, 30, 20)
  expect size_of("add 50 30 20 at 0 0 0\ncut 99 99 99 at 42 -9 -9") == (42, 30, 20)
  expect size_of("add 1 1 1 at -1000000 0 0\nadd 1000000 1 1 at 1000000 0 0") == (3_000_000, 1, 1)
}

test "a part with no material is refused" {
  expect size_of(
    each("", "cut 1 1 1 at 0 0 0", "add 1 1 1 at 0 0 0\ncut 1 1 1 at 0 0 0")
  ) fails Mistake { line: none, .. }
}

fn covering(cells: [Int]) -> Interval? {
  Interval { low: try cells.min(), high: (try cells.max()) + 1 }
}

test "the bounds are those of the full cubes" (small: List<SmallBlock>) {
  part = Part { blocks: blocks_of(small) }
  var full = List<(Int, Int, Int)>()
  for x in 0..grid_size {
    for y in 0..grid_size {
      for z in 0..grid_size {
        if is_full(part.blocks, x, y, z) { full.push((x, y, z)) }
      }
    }
  }

  if full.is_empty() {
    expect Drawing(part) fails Mistake { .. }
    return
  }

  bounds = Drawing(part).bounds
  expect covering(full.map(cube => cube.0)) == bounds.x
  expect covering(full.map(cube => cube.1)) == bounds.y
  expect covering(full.map(cube => cube.2)) == bounds.z
}

test "a hole that takes off an end is measured, and never rounded" {
  bar = "add 40 6 5 at 0 0 0\n"
  expect size_of(bar + "drill 4 from top at 40 3 through") == (40, 6, 5)
  expect size_of(bar + "drill 10 from top at 40 3 through") == (36, 6, 5)
  expect size_of(bar + "drill 8 from top at 40 3 through") fails Mistake {
    message: "drilling leaves the part running from 0 to 37.3542 in X, so it has no whole-number size",
    ..,
  }
}

test "a tip that's too fine for one view is measured in the other" {
  holes = ["4 from bottom at 2 2", "4 from top at 4 4", "4 from back at 0 1"]
  part = read_part("add 3 2 3 at 1 2 1\n" + holes.map(hole => "drill {hole} through\n").join(""))
  views =
    Map.of(View.all, view => (view, find_strokes(Scene(view, part.blocks, drill_holes(part)))))
  expect measure(views, :z) == Interval { low: 1, high: 4 }
}
