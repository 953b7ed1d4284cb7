import ./cross_sections { crossings }
import ./cubes { SmallBlock, blocks_of, grid_size, is_full_from, without_idle_cuts }
import ./drawing { Drawing }
import ./example_parts { enclosure }
import ./material { cube_at, is_material }
import ./part { Block, Interval, Part }
import ./plane { Point }
import ./random_parts { enlarged, part_from }
import ./reader { read_part }
import ./trimmed_parts { drawable }

fn distances(drawing: Drawing, axis: Axis) -> List<Int> {
  drawing.levels[axis].map(level => level.distance)
}

fn inner(text: Str, axis: Axis) -> List<Int> { distances(Drawing(read_part(text)), axis) }

const slab = "add 40 20 10 at 0 0 0\n"

test "a sealed void has levels, and a joint, a filled cut and an overhang have none" {
  expect inner(slab + "cut 5 5 5 at 7 7 2", :z) == [2, 7]
  expect inner(slab + "add 10 20 10 at 40 0 0", :x).is_empty()
  expect inner(slab + "cut 5 5 5 at 7 7 2\nadd 5 5 5 at 7 7 2", :x).is_empty()
  expect inner(slab + "cut 99 99 99 at 30 -9 6", :y).is_empty()
}

test "a blind hole's bottom is no level, even in line with a joint" {
  expect inner(slab + "add 40 20 5 at 0 0 10\ndrill 6 from top at 9 9 depth 5", :z).is_empty()
}

test "a hole takes a face only if it cuts the material behind it" {
  void = slab + "cut 2 2 2 at 9 9 4\n"
  expect inner(void + "drill 6 from top at 10 10 depth 3", :z) == [4, 6]
  expect inner(void + "drill 6 from top at 10 10 depth 6", :z) == [4]
  expect inner(void + "drill 6 from top at 10 10 depth 7", :z).is_empty()
}

test "a hole that only touches a face leaves it, however large it is" {
  part = "add 1000000 1000000 9 at 0 0 0\ncut 5 1 9 at 0 500000 0\n"
  expect inner(part + "drill 999990 from top at 500000 500000 through", :x) == [5]
}

test "holes that meet exactly leave nothing between them" {
  pocket = slab + "cut 8 6 2 at 6 7 8\n"
  expect inner(pocket + "drill 10 from top at 10 10 through", :z).is_empty()
  expect inner(pocket + "drill 9 from top at 10 10 through", :z) == [8]
  grooves = pocket + "drill 4 from front at 8 8 through\ndrill 4 from front at 12 8 through"
  expect inner(grooves, :z).is_empty()
}

fn is_block(blocks: [Block], view: View, point: Point, depth: F64) -> Bool {
  is_material(blocks, [], view, point, depth)
}

// Points of the plane at this place where the blocks have material on just one side, and the holes
// have left it. Each is beside a border that's at least `shortest` long, and `inset` away from it.
fn face_points(
  part: Part,
  holes: [Hole],
  axis: Axis,
  at: Int,
  shortest: F64,
  inset: F64,
) -> List<Point> {
  view = View.looking_along(axis)
  depth = F64(at * view.sign)
  pairs = crossings(holes, view, depth, inset).filter(pair => pair.length >= shortest)
  pairs.map(pair => pair.from).filter(point => [-1e-12, 1e-12].any(side => {
    is_material(part.blocks, holes, view, point, depth + side)
      and not is_block(part.blocks, view, point, depth - side)
  }))
}

test "the levels are where a slow search finds a face" (seed: Int, axis: Axis) {
  part = drawable(part_from(seed)) else return
  drawing = Drawing(part)
  (whole, found) = (drawing.bounds.along(axis), distances(drawing, axis))
  expect found.is_sorted() and Set.of(found).size == found.size
  expect found.all(distance => 0 < distance < whole.length())
  for at in whole.low + 1..whole.high {
    if found.has(at - whole.low) {
      expect not face_points(part, drawing.holes, axis, at, 0.0, 1e-7).is_empty()
    } else {
      expect face_points(part, drawing.holes, axis, at, 0.005, 0.005).is_empty()
    }
  }
}

test "a part that's huge or far from the origin has the same levels" (seed: Int, is_huge: Bool) {
  part = drawable(part_from(seed)) else return
  (factor, shift) = if is_huge { (80_000, 0) } else { (1, 999_980) }
  (before, after) = (Drawing(part), Drawing(enlarged(part, factor, shift)))
  for axis in Axis.all {
    expect distances(after, axis) == distances(before, axis).map(distance => distance * factor)
  }
}

fn panels(text: Str, axis: Axis) -> List<List<Panel>> {
  Drawing(read_part(text)).levels[axis].map(level => level.panels)
}

test "a level goes where it's solid, then on the section, and only then where it's dashed" {
  (front, top, right) = (Panel.view(:front), Panel.view(:top), Panel.view(:right))
  expect panels(enclosure, :x) == [[top], [top], [front], [front], [top], [top]]
  expect panels(enclosure, :z) == [[:section], [front], [front]]
  expect panels(slab + "cut 5 5 5 at 7 7 2", :y) == [[top, right], [top, right]]
}

test "a hidden face doesn't show by lying behind a hole's solid line" {
  // From the front, the groove's sides are at 7 and 13, as the void's are.
  voids = [7, 17, 27].map(x => "cut 6 5 5 at {x} 7 2\n").join("")
  found = panels(slab + voids + "drill 6 from top at 10 0 through", :x)
  expect found.size == 6 and found.all(each => each == [:section])
}

test "a face shows where a hole lets it be seen" {
  part = slab + "cut 4 9 2 at 8 5 4\ndrill 8 from front at 10 5 depth 7"
  expect panels(part, :x) == [[Panel.view(:front)], [Panel.view(:front)]]
}

// Whether a line of sight beside this plane, from this step on, gets as far as a face in it.
fn is_seen(blocks: [Block], view: View, axis: Axis, at: Int, first_step: Int) -> Bool {
  for along in 0..grid_size {
    var is_blocked = [false, false]
    for step in first_step..grid_size {
      sides = [at - 1, at].map(side => {
        (u, v) = if view.across == axis { (side, along) } else { (along, side) }
        is_full_from(view, blocks, u, v, step)
      })

      if sides[0] != sides[1] and is_blocked != [true, true] { return true }
      is_blocked = [is_blocked[0] or sides[0], is_blocked[1] or sides[1]]
    }
  }

  false
}

test "the panels are those where a grid of cubes shows the face best" (
  small: List<SmallBlock>,
  axis: Axis,
) {
  // The blocks are cut out of a cube and added back, which leaves hidden faces.
  side = Interval { low: 0, high: grid_size }
  cube = Block { line: 0, action: :add, cuboid: Cuboid { x: side, y: side, z: side } }
  blocks = without_idle_cuts([cube] + blocks_of(small))
  drawing = Drawing(Part { blocks }) catch _ { return }
  slice = drawing.slice
  first_step = cube_at(slice.depth()) + (if slice.view.sign < 0 { grid_size } else { 0 })
  views = View.all.filter(view => view.away != axis)
  for level in drawing.levels[axis] {
    at = drawing.bounds.along(axis).low + level.distance
    solid = views.filter(view => is_seen(blocks, view, axis, at, 0))
    expect level.panels
      == if not solid.is_empty() {
        solid.map(view => Panel.view(view))
      } else if slice.view.away != axis and is_seen(blocks, slice.view, axis, at, first_step) {
        [:section]
      } else {
        views.map(view => Panel.view(view))
      }
  }
}
