import random
import ./cubes { SmallBlock, SmallDrill, blocks_of, drill_of, grid_size, without_idle_cuts }
import ./part { DrillSide }
import ./reader { read_part }

// Two ears, at x = 0 to 10 and 30 to 40, on a base that's 10 high.
const clevis = "add 40 20 30 at 0 0 0\ncut 20 20 20 at 10 0 10\n"

fn drilled(line: Str) -> (Int, Int, Bool) {
  hole = drill_holes(read_part(clevis + line))[0]
  (hole.extent.low, hole.extent.high, hole.is_through)
}

test "depth is measured from where the drill first touches" {
  expect drilled("drill 4 from top at 20 10 depth 6") == (4, 10, false)
  expect drilled("drill 4 from top at 12 10 depth 6") == (4, 10, false)
  expect drilled("drill 5 from top at 12 10 depth 6") == (24, 30, false)
  expect drilled("drill 4 from right at 10 20 depth 6") == (34, 40, false)
}

test "a hole is only as deep as the material that it cuts" {
  expect drilled("drill 4 from left at 10 20 depth 15") == (0, 10, false)
  expect drilled("drill 4 from left at 10 20 depth 99") == (0, 40, true)
  expect drilled("drill 4 from bottom at 20 10 through") == (0, 10, true)
}

test "a hole that removes nothing is refused" {
  expect drilled("drill 20 from front at 20 20 through") fails Mistake {
    line: 3,
    message: "this hole misses the part",
  }

  expect drilled(
    "drill 4 from top at 20 10 through\ndrill 4 from bottom at 20 10 through"
  ) fails Mistake { line: 4, .. }
  expect drilled(
    "drill 2 from top at 21 10 depth 1\ndrill 4 from top at 20 10 through"
  ) fails Mistake { line: 3, .. }
  expect drilled("drill 4 from top at 20 10 through\ndrill 8 from top at 20 10 depth 2")
    == (0, 10, true)
}

test "a hole that's wholly inside one that crosses it is refused" {
  groove = "drill 10 from front at 20 10 through\n"
  expect drilled(groove + "drill 2 from top at 20 10 depth 4") fails Mistake {
    line: 4,
    message: "this hole removes nothing, as it's inside the one on line 3",
  }

  // The rim of its bottom now reaches past the groove's wall.
  expect drilled(groove + "drill 2 from top at 20 10 depth 5") == (0, 20, true)
}

// Twice the distance from a position to the nearest point of a cube's side.
fn twice_gap(position: Int, cube: Int) -> Int {
  2 * max(max(cube - position, position - cube - 1), 0)
}

fn cuts_cubes(blocks: [Block], drill: Drill, layer: Int) -> Bool {
  for a in 0..grid_size {
    for b in 0..grid_size {
      is_met =
        twice_gap(drill.at.0, a).pow(2) + twice_gap(drill.at.1, b).pow(2) < drill.diameter.pow(2)
      (x, y, z) = match drill.side {
        :left | :right => (layer, a, b)
        :front | :back => (a, layer, b)
        :top | :bottom => (a, b, layer)
      }

      if is_met and cubes.is_full(blocks, x, y, z) { return true }
    }
  }

  false
}

test "a hole spans the layers of cubes that its drill cuts" (
  small: List<SmallBlock>,
  small_drill: SmallDrill,
) {
  (blocks, drill) = (without_idle_cuts(blocks_of(small)), drill_of(small_drill))
  var layers =
    List.filled_by(grid_size, layer => Int(layer)).filter(layer => cuts_cubes(blocks, drill, layer))
  if drill.side is :right | :back | :top { layers.reverse() }
  if layers.is_empty() {
    expect drill_hole(Solid(blocks), drill) fails Mistake { .. }
    return
  }

  cut = layers.filter(layer => (layer - layers[0]).abs() < (drill.depth else grid_size)).sorted()
  hole = drill_hole(Solid(blocks), drill)
  expect hole.extent == Interval { low: cut[0], high: cut[cut.size - 1] + 1 }
  expect hole.is_through == (cut.size == layers.size)
}

// Splits a point into its two coordinates across the hole, and the one along it.
fn across_and_along(hole: Hole, point: (F64, F64, F64)) -> (F64, F64, F64) {
  (x, y, z) = point
  match hole.drill.side.axis {
    :x => (y, z, x)
    :y => (x, z, y)
    :z => (x, y, z)
  }
}

fn holds_point(hole: Hole, point: (F64, F64, F64)) -> Bool {
  (a, b, along) = across_and_along(hole, point)
  from_axis = (a - F64(hole.drill.at.0)).hypot(b - F64(hole.drill.at.1))
  from_axis < F64(hole.drill.diameter) / 2.0 + 1e-9
    and F64(hole.extent.low) - 1e-9 < along < F64(hole.extent.high) + 1e-9
}

// A hole has no dents, so it holds another if it holds the rims at both ends of that one.
fn holds_rims(outer: Hole, inner: Hole) -> Bool {
  radius = F64(inner.drill.diameter) / 2.0
  List.filled_by(360, degrees => F64(degrees).to_radians()).all(angle => {
    a = F64(inner.drill.at.0) + radius * angle.cos()
    b = F64(inner.drill.at.1) + radius * angle.sin()
    [F64(inner.extent.low), F64(inner.extent.high)].all(end => {
      holds_point(outer, match inner.drill.side.axis {
        :x => (end, a, b)
        :y => (a, end, b)
        :z => (a, b, end)
      })
    })
  })
}

fn random_drill(edit rng: random.Rng, widest: Int) -> Drill {
  Drill {
    line: 1,
    diameter: rng.between(1, widest),
    side: DrillSide.all[rng.below(6)],
    at: (rng.between(0, 6), rng.between(0, 6)),
    depth: rng.between(1, 7),
  }
}

test "two holes are refused just if one is wholly inside the other" (seed: Int) {
  var rng = random.new(seed)
  blocks = read_part("add 6 6 6 at 0 0 0").blocks
  for _ in 0..20 {
    var drills: List<Drill> = [random_drill(edit rng, 4), random_drill(edit rng, 12)]
    rng.shuffle(edit drills)
    (a, b) = (drill_hole(Solid(blocks), drills[0]), drill_hole(Solid(blocks), drills[1]))
    is_refused = drill_holes(Part { blocks, drills }).is_empty() catch _ { true }
    expect is_refused == (holds_rims(a, b) or holds_rims(b, a))
  }
}
