// Works out where each drill starts and stops, so that a hole's note states what the model has.
import ./part { Axis, Block, Cuboid, Drill, Hole, Interval, Part }
import ./reader { Mistake }
import ./solid { Cube, Solid, contains, has_idle_cut, has_volume, is_full }

pub fn drill_holes(part: Part) -> List<Hole> {
  claim if succeeds { are_drilled(part, result) }
  claim if part.drills.is_empty() { fails == has_idle_cut(part.blocks) }

  solid = Solid(part.blocks)
  var holes = List<Hole>()
  for drill in part.drills { holes.push(drill_hole(solid, drill)) }

  refuse_idle_holes(holes)
  holes
}

// Each drill has made one hole.
pub spec fn are_drilled(part: Part, holes: [Hole]) -> Bool {
  holes.size == part.drills.size and every i in 0..holes.size {
    holes[i].drill == part.drills[i] and is_true_to(part.blocks, holes[i])
  }
}

// The hole runs from the first layer of cubes that its drill cuts to the last one within the depth
// that was asked for, and it goes through just if the drill would cut nothing more.
spec fn is_true_to(blocks: [Block], hole: Hole) -> Bool {
  is_forward = hole.drill.side.heading > 0
  first = if is_forward { hole.extent.low } else { -hole.extent.high }
  end = first + hole.extent.high - hole.extent.low
  cuts_layer(blocks, hole.drill, first)
    and cuts_layer(blocks, hole.drill, end - 1)
    and every layer: Int {
      if cuts_layer(blocks, hole.drill, layer) {
        first <= layer
          and (layer < end)
            == (hole.drill.depth is none or layer - first < (hole.drill.depth else 0))
      }
    }
    and hole.is_through == every layer: Int {
      if cuts_layer(blocks, hole.drill, layer) { layer < end }
    }
}

// Layers are numbered in the direction that the drill travels.
spec fn cuts_layer(blocks: [Block], drill: Drill, layer: Int) -> Bool {
  any cube: Cube { is_full(blocks, cube) and meets(drill, cube, layer) }
}

spec fn meets(drill: Drill, cube: Cube, layer: Int) -> Bool {
  (a, b, along) = match drill.side {
    :left | :right => (cube.y, cube.z, cube.x)
    :front | :back => (cube.x, cube.z, cube.y)
    :top | :bottom => (cube.x, cube.y, cube.z)
  }

  layer == (if drill.side is :left | :front | :bottom { along } else { -along - 1 })
    and is_within(cube_gap(drill.at.0, a), cube_gap(drill.at.1, b), drill.diameter)
}

spec fn cube_gap(center: Int, side: Int) -> Int {
  if center <= side { side - center } else { center - side - 1 }
}

spec fn is_within(a: Int, b: Int, diameter: Int) -> Bool {
  4 * (a * a + b * b) < diameter * diameter
}

// Along its own direction, the hole's mouth is within the bounds, and so is a blind hole's bottom.
pub spec fn stays_within(hole: Hole, bounds: Cuboid) -> Bool {
  (side, mouth, bottom) = match hole.drill.side {
    :left => (bounds.x, hole.extent.low, hole.extent.high)
    :right => (bounds.x, hole.extent.high, hole.extent.low)
    :front => (bounds.y, hole.extent.low, hole.extent.high)
    :back => (bounds.y, hole.extent.high, hole.extent.low)
    :bottom => (bounds.z, hole.extent.low, hole.extent.high)
    :top => (bounds.z, hole.extent.high, hole.extent.low)
  }

  side.low <= mouth <= side.high and (hole.is_through or side.low <= bottom <= side.high)
}

// A hole is measured against the blocks, whose end another hole, or this one, may have taken off.
pub fn refuse_outside_holes(holes: [Hole], bounds: Cuboid) {
  claim succeeds == every hole in holes { stays_within(hole, bounds) }
  claim every at, hole in holes {
    if not stays_within(hole, bounds) and every i in 0..at { stays_within(holes[i], bounds) } {
      fails Mistake { line: some(line), .. } and line == hole.drill.line
    }
  }

  for hole in holes {
    (axis, heading) = (hole.drill.side.axis, hole.drill.side.heading)
    whole = bounds.along(axis)
    (travel, room) = (hole.extent.signed(heading), whole.signed(heading))
    starts_inside = room.low <= travel.low <= room.high
    if starts_inside and (hole.is_through or room.low <= travel.high <= room.high) { continue }

    verb = if starts_inside { "ends" } else { "starts" }
    message = "this hole {verb} outside the finished part, which runs from {whole.low} to {whole.high} in {axis.name.upper_ascii()}, so the blocks should be trimmed to the finished size"
    fail Mistake { line: hole.drill.line, message }
  }
}

fn refuse_idle_holes(holes: [Hole]) {
  for i, hole in holes {
    // Of two that are the same, the later is the mistake.
    for j, other in holes {
      if i != j and is_inside(hole, other) and (j < i or not is_inside(other, hole)) {
        message = "this hole removes nothing, as it's inside the one on line {other.drill.line}"
        fail Mistake { line: hole.drill.line, message }
      }
    }
  }
}

fn drill_hole(solid: Solid, drill: Drill) -> Hole {
  claim if succeeds { result.drill == drill and is_true_to(solid.blocks, result) }
  claim succeeds == any layer: Int { cuts_layer(solid.blocks, drill, layer) }

  // Everything here is a distance in the direction that the drill travels.
  material = material_in_path(solid, drill)
  first = material.map(stretch => stretch.low).min()
    else fail Mistake { line: drill.line, message: "this hole misses the part" }
  exit = material.map(stretch => stretch.high).max() else panic("there's a stretch")
  reach = if drill.depth is some(depth) { first + depth } else { exit }

  // A drill that stops in open air has only gone as deep as the last material that it cut.
  last_cut = material.filter(stretch => stretch.low < reach).map(stretch => stretch.high).max()
    else panic("it cuts the first")
  travel = Interval { low: first, high: min(reach, last_cut) }

  // The hole's two ends, and the last material in its path, are all real layers.
  prove cuts_layer(solid.blocks, drill, first)
  prove cuts_layer(solid.blocks, drill, travel.high - 1)
  prove cuts_layer(solid.blocks, drill, exit - 1)
  Hole { drill, extent: travel.signed(drill.side.heading), is_through: travel.high == exit }
}

// The stretches where any part of the drill would be cutting. They may overlap.
fn material_in_path(solid: Solid, drill: Drill) -> List<Interval> {
  claim every stretch in result { stretch.low < stretch.high }
  claim every layer: Int {
    cuts_layer(solid.blocks, drill, layer)
      == any stretch in result { stretch.low <= layer < stretch.high }
  }

  solid.pieces.filter_map(piece => stretch_in(piece, drill))
}

fn stretch_in(piece: Cuboid, drill: Drill) -> Interval? {
  require has_volume(piece)
  claim if result is some(stretch) { stretch.low < stretch.high }
  claim every layer: Int {
    (result is some(stretch) and stretch.low <= layer < stretch.high)
      == any cube: Cube { contains(piece, cube) and meets(drill, cube, layer) }
  }

  if not is_in_path(piece, drill) { return none }
  stretch = piece.along(drill.side.axis).signed(drill.side.heading)
  prove every layer in stretch.low..stretch.high {
    any cube: Cube { contains(piece, cube) and meets(drill, cube, layer) }
  } by {
    nearest_cube_is_met(piece, drill, layer)
  }

  stretch
}

// In each layer, the drill meets the piece's cube that's nearest to its axis.
proof fn nearest_cube_is_met(piece: Cuboid, drill: Drill, layer: Int) {
  require has_volume(piece), is_in_path(piece, drill)

  spec stretch = piece.along(drill.side.axis).signed(drill.side.heading)

  require stretch.low <= layer < stretch.high

  claim any cube: Cube { contains(piece, cube) and meets(drill, cube, layer) }

  (first, second) = drill.side.axis.others()
  a = max(piece.along(first).low, min(drill.at.0, piece.along(first).high - 1))
  b = max(piece.along(second).low, min(drill.at.1, piece.along(second).high - 1))
  along = if drill.side.heading > 0 { layer } else { -layer - 1 }
  cube = match drill.side.axis {
    :x => Cube { x: along, y: a, z: b }
    :y => Cube { x: a, y: along, z: b }
    :z => Cube { x: a, y: b, z: along }
  }

  prove contains(piece, cube) and meets(drill, cube, layer)
}

// A piece that only touches the drill's side isn't cut.
fn is_in_path(piece: Cuboid, drill: Drill) -> Bool {
  (first, second) = drill.side.axis.others()
  (a, b) = (gap(drill.at.0, piece.along(first)), gap(drill.at.1, piece.along(second)))
  4 * (a * a + b * b) < drill.diameter * drill.diameter
}

fn gap(center: Int, side: Interval) -> Int { max(max(side.low - center, center - side.high), 0) }

fn is_inside(inner: Hole, outer: Hole) -> Bool {
  if inner.drill.side.axis == outer.drill.side.axis {
    is_inside_parallel(inner, outer)
  } else {
    is_inside_crossing(inner, outer)
  }
}

fn is_inside_parallel(inner: Hole, outer: Hole) -> Bool {
  if inner.extent.low < outer.extent.low or inner.extent.high > outer.extent.high { return false }

  (a, b) = (inner.drill.at, outer.drill.at)
  slack = outer.drill.diameter - inner.drill.diameter
  slack >= 0 and 4 * ((a.0 - b.0).pow(2) + (a.1 - b.1).pow(2)) <= slack.pow(2)
}

// Seen from the outer hole's end, the inner one is a rectangle, whose farthest corner has to be
// within the rim. Distances are doubled, so that a radius is whole.
fn is_inside_crossing(inner: Hole, outer: Hole) -> Bool {
  (axis, width) = (inner.drill.side.axis, inner.drill.diameter)
  place = center(inner.drill, outer.drill.side.axis)
  if 2 * min(place - outer.extent.low, outer.extent.high - place) < width { return false }

  (first, second) = outer.drill.side.axis.others()
  sideways = if first == axis { second } else { first }
  middle = center(outer.drill, axis)
  a = 2 * max(middle - inner.extent.low, inner.extent.high - middle)
  b = 2 * (center(inner.drill, sideways) - center(outer.drill, sideways)).abs() + width
  a * a + b * b <= outer.drill.diameter.pow(2)
}

// Where the drill's axis is, on one of the other two.
fn center(drill: Drill, axis: Axis) -> Int {
  if axis == drill.side.axis.others().0 { drill.at.0 } else { drill.at.1 }
}
