import random
import ./drawing { Drawing }
import ./drilled_parts { is_material, random_part }
import ./plane { Point }
import ./reader { read_part }

fn chosen(text: Str) -> (View, F64, Int) {
  slice = Drawing(read_part(text)).slice
  (slice.view, slice.depth * F64(slice.view.sign), slice.cavities)
}

const plate = "add 100 60 20 at 0 0 0\n"

test "a part with no cavity is cut through its middle" {
  expect chosen(plate) == (:front, 30.0, 0)
  expect chosen(plate + "cut 10 10 10 at 0 0 10") == (:front, 30.0, 0)
}

test "the slice runs along the row with the most holes" {
  holes = ["10 10", "80 10", "80 30", "80 50"].map(at => "drill 6 from top at {at} through\n")
  expect chosen(plate + holes.join("")) == (:right, 80.0, 3)
}

test "a slice leaves the holes' axes if it can cut more of them that way" {
  expect chosen(plate + "drill 10 from top at 20 20 through\ndrill 10 from top at 50 28 through")
    == (:front, 24.0, 2)
}

test "a counterbored hole is one cavity" {
  bored = "drill 6 from top at 20 20 through\ndrill 12 from top at 20 20 depth 5\n"
  expect chosen(plate + bored) == (:front, 20.0, 1)
}

test "sealed voids are found, however the blocks made them" {
  expect chosen(plate + "cut 5 5 5 at 10 10 2\ncut 5 5 5 at 30 30 4") == (:top, 5.5, 2)
  expect chosen(plate + "cut 50 5 8 at 10 10 2\nadd 5 5 8 at 30 10 2") == (:front, 12.5, 2)
  expect chosen(plate + "cut 9 5 8 at 10 10 2\ncut 9 5 8 at 19 10 2") == (:front, 12.5, 1)
}

test "the slice doesn't fall in the gap between two pieces" {
  expect chosen("add 9 2 9 at 0 0 0\nadd 9 2 9 at 0 20 0") == (:right, 4.5, 0)
}

test "the slice doesn't fall where a hole has left nothing to cut" {
  // A slice through the middle of this part would meet both holes, and no material.
  holes = "drill 10 from top at 20 3 through\ndrill 2 from front at 20 9 through"
  drawing = Drawing(read_part("add 40 6 18 at 0 0 0\n" + holes))
  expect not drawing.section.hatching(0.5).is_empty()
}

test "the slice moves toward the holes' sides if they leave nothing at their middles" {
  holes = "drill 6 from front at 5 1 through\ndrill 6 from front at 5 7 through"
  (view, _, cavities) = chosen("add 10 8 8 at 0 0 0\n" + holes)
  expect view == :right and cavities == 2
}

fn flood(edit cells: Set<(Int, Int)>, u: Int, v: Int) {
  if not cells.has((u, v)) { return }
  _ = cells.swap_remove((u, v))
  for (du, dv) in [(1, 0), (-1, 0), (0, 1), (0, -1)] { flood(edit cells, u + du, v + dv) }
}

// A hole counts unless it starts within an earlier one on the same axis.
fn count_joined(holes: [Hole]) -> Int {
  var count = 0
  in_order = holes.sorted_by(hole => hole.extent.low)
  for i, hole in in_order {
    is_joined = in_order[..i].any(other => {
      other.drill.face.axis == hole.drill.face.axis
        and other.drill.at == hole.drill.at
        and other.extent.high >= hole.extent.low
    })

    if not is_joined { count += 1 }
  }

  count
}

// Counts a slice's cavities by looking at the middle of each unit square. A hole that reaches
// into a square covers one of two opposite corners.
fn model_cavities(blocks: [Block], holes: [Hole], view: View, depth: F64) -> Int {
  var hollow = Set<(Int, Int)>(), cut = Set<Int>()
  layers = List.filled_by(10, layer => (F64(layer) + 0.5) * F64(view.sign))
  for u in 0..10 {
    for v in 0..10 {
      middle = Point { u: F64(u) + 0.5, v: F64(v) + 0.5 }
      if not is_material(blocks, [], view, middle, depth) {
        full = layers.filter(layer => is_material(blocks, [], view, middle, layer))
        if full.any(layer => layer < depth) and full.any(layer => layer > depth) {
          hollow.add((u, v))
        }

        continue
      }

      corners = [(-0.499, -0.499), (0.499, 0.499)].map(((du, dv)) => Point {
        u: middle.u + du,
        v: middle.v + dv,
      })

      for i, hole in holes {
        if hole.drill.face.axis == view.away { continue }
        if corners.any(corner => not is_material(blocks, [hole], view, corner, depth)) {
          cut.add(i)
        }
      }
    }
  }

  var count = count_joined(cut.keys().map(i => holes[i]))
  while hollow.keys().first() is some((u, v)) {
    flood(edit hollow, u, v)
    count += 1
  }

  count
}

fn is_worth_cutting(blocks: [Block], holes: [Hole], view: View, depth: F64) -> Bool {
  middles = List.filled_by(10, i => F64(i) + 0.5)
  middles.any(u => middles.any(v => is_material(blocks, holes, view, Point { u, v }, depth)))
}

test "no slice exposes more cavities than the chosen one" (seed: Int) {
  var rng = random.new(seed)
  part = random_part(edit rng)
  drawing = Drawing(part) catch _ { return }  // It was drilled down to a tip, or to nothing.
  best = drawing.slice
  expect model_cavities(part.blocks, drawing.holes, best.view, best.depth + 1e-9) == best.cavities
  var most = 0
  for view in View.all {
    extent = drawing.bounds.along(view.away)
    for half in 2 * extent.low..2 * extent.high {
      for nudge in [0.01, 0.49] {
        depth = (F64(half) / 2.0 + nudge) * F64(view.sign)
        if not is_worth_cutting(part.blocks, drawing.holes, view, depth) { continue }
        most = max(most, model_cavities(part.blocks, drawing.holes, view, depth))
      }
    }
  }

  expect best.cavities >= most
}
