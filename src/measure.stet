// The finished part's overall size. An end is the blocks' own, in whole numbers, unless holes may
// have taken all of it off. Only then is it read from the views.
import ./edges { Stroke }
import ./part { Axis, Block, Cuboid, Hole, Interval }
import ./plane { Range }
import ./reader { Mistake }
import ./scene { View }
import ./solid { Cube, Solid, contains, covers, is_any_left, is_full, position }
import ./track { tolerance }

pub fn measure(
  solid: Solid,
  holes: [Hole],
  views: Map<View, List<Stroke>>,
  axis: Axis,
) -> Interval {
  claim if succeeds { is_measured(solid.blocks, holes, axis, result) }
  claim if holes.is_empty() {
    succeeds == any cube: Cube { is_full(solid.blocks, cube) }
  }

  undrilled = solid.extent(axis) else fail no_material()
  keeps_low = has_intact_cube(solid, holes, axis, undrilled.low)
  keeps_high = has_intact_cube(solid, holes, axis, undrilled.high - 1)
  if keeps_low and keeps_high { return undrilled }

  drawn = drawn_extent(views, axis)
  Interval {
    low: if keeps_low { undrilled.low } else { drawn.low },
    high: if keeps_high { undrilled.high } else { drawn.high },
  }
}

// If an outermost cube of the blocks is clear of every hole, the extent ends at its outer face.
pub spec fn is_measured(blocks: [Block], holes: [Hole], axis: Axis, extent: Interval) -> Bool {
  every cube: Cube {
    if is_intact(blocks, holes, cube) {
      (if is_lowest(blocks, cube, axis) { extent.low == position(cube, axis) })
        and (if is_highest(blocks, cube, axis) { extent.high == position(cube, axis) + 1 })
    }
  }
}

spec fn is_lowest(blocks: [Block], cube: Cube, axis: Axis) -> Bool {
  every other: Cube {
    if is_full(blocks, other) { position(cube, axis) <= position(other, axis) }
  }
}

spec fn is_highest(blocks: [Block], cube: Cube, axis: Axis) -> Bool {
  every other: Cube {
    if is_full(blocks, other) { position(other, axis) <= position(cube, axis) }
  }
}

spec fn is_intact(blocks: [Block], holes: [Hole], cube: Cube) -> Bool {
  is_full(blocks, cube) and every hole in holes { not is_near(hole, cube) }
}

// Whether the cube reaches into the square bar that the hole just fits in.
spec fn is_near(hole: Hole, cube: Cube) -> Bool {
  (a, b, along) = match hole.drill.side {
    :left | :right => (cube.y, cube.z, cube.x)
    :front | :back => (cube.x, cube.z, cube.y)
    :top | :bottom => (cube.x, cube.y, cube.z)
  }

  reach = hole.drill.diameter + 1
  hole.extent.low <= along < hole.extent.high
    and -reach < 2 * (a - hole.drill.at.0) + 1 < reach
    and -reach < 2 * (b - hole.drill.at.1) + 1 < reach
}

fn has_intact_cube(solid: Solid, holes: [Hole], axis: Axis, layer: Int) -> Bool {
  claim result == any cube: Cube {
    position(cube, axis) == layer and is_intact(solid.blocks, holes, cube)
  }

  is_any_left(solid.layer(axis, layer), holes.map(cuboid_around))
}

fn cuboid_around(hole: Hole) -> Cuboid {
  claim every cube: Cube { contains(result, cube) == is_near(hole, cube) }

  (center, reach) = (hole.drill.at, (hole.drill.diameter + 1) / 2)
  a = Interval { low: center.0 - reach, high: center.0 + reach }
  b = Interval { low: center.1 - reach, high: center.1 + reach }
  match hole.drill.side.axis {
    :x => Cuboid { x: hole.extent, y: a, z: b }
    :y => Cuboid { x: a, y: hole.extent, z: b }
    :z => Cuboid { x: a, y: b, z: hole.extent }
  }
}

// Both views that show the axis are used, since one may see a tip as too fine a point to draw.
pub fn drawn_extent(views: Map<View, List<Stroke>>, axis: Axis) -> Interval {
  var positions = List<F64>()
  for view, strokes in views {
    corners = strokes.flat_map(stroke => stroke.ends())
    if view.across == axis { positions.append(corners.map(corner => corner.u)) }
    if view.up == axis { positions.append(corners.map(corner => corner.v)) }
  }

  (some(low), some(high)) =
    (positions.min_by(at => at), positions.max_by(at => at)) else fail no_material()
  whole(axis, Range { low, high })
}

fn no_material() -> Mistake {
  Mistake { line: none, message: "there's no material to draw" }
}

fn whole(axis: Axis, range: Range) -> Interval {
  if whole_number(range.low) is some(low)
      and whole_number(range.high) is some(high)
      and low < high {
    return Interval { low, high }
  }

  message = "drilling leaves the part running from {range.low.round_to(4)} to {range.high.round_to(4)} in {axis.name.upper_ascii()}, so it has no whole-number size"
  fail Mistake { line: none, message }
}

// A line's position is rounded to a fine grid, which moves its end further where it meets a curve
// at a slant. So a much smaller tolerance would refuse parts whose sizes are whole.
fn whole_number(value: F64) -> Int? {
  if (value - value.round()).abs() > tolerance { return none }
  value.round().to_int()
}
