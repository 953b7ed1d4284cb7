// Makes the random parts that many tests share, and enlarges and describes them.
import random
import ./cubes { without_idle_cuts }
import ./holes { drill_holes }
import ./part { Axis, Block, Cuboid, Drill, DrillSide, Interval, Part }
import ./plane { Point }

// The blocks of a small part lie between 0 and this on each axis.
pub const part_size = 10

fn random_interval(edit rng: random.Rng) -> Interval {
  low = rng.below(part_size)
  Interval { low, high: rng.between(low + 1, part_size) }
}

pub fn plain_cube(length: Int) -> Part {
  side = Interval { low: 0, high: length }
  Part { blocks: [Block { line: 0, action: :add, cuboid: Cuboid { x: side, y: side, z: side } }] }
}

// A cube with some cuts and additions, and with holes that the program accepts.
pub fn random_part(edit rng: random.Rng) -> Part {
  var part = plain_cube(part_size - 2)
  for line in 0..rng.below(4) {
    cuboid = Cuboid {
      x: random_interval(edit rng),
      y: random_interval(edit rng),
      z: random_interval(edit rng),
    }

    part.blocks.push(Block { line, action: if rng.chance(0.6) { :cut } else { :add }, cuboid })
  }

  part.blocks = without_idle_cuts(part.blocks)
  for line in 0..rng.between(1, 6) {
    add_if_accepted(edit part, Drill {
      line,
      diameter: rng.between(1, 6),
      side: DrillSide.all[rng.below(6)],
      at: (rng.between(1, 7), rng.between(1, 7)),
      depth: if rng.chance(0.5) { none } else { rng.between(1, 7) },
    })
  }

  part
}

// A few small blocks, with holes that are wide enough to take off their corners and ends.
pub fn nibbled_part(edit rng: random.Rng) -> Part {
  var part = Part {}
  for line in 0..rng.between(1, 3) {
    cuboid = Cuboid {
      x: random_interval(edit rng),
      y: random_interval(edit rng),
      z: random_interval(edit rng),
    }

    part.blocks.push(Block { line, action: if line == 2 { :cut } else { :add }, cuboid })
  }

  part.blocks = without_idle_cuts(part.blocks)
  for line in 0..rng.between(1, 6) {
    add_if_accepted(edit part, Drill {
      line,
      diameter: rng.between(1, 12),
      side: DrillSide.all[rng.below(6)],
      at: (rng.between(-1, part_size + 1), rng.between(-1, part_size + 1)),
      depth: if rng.chance(0.5) { none } else { rng.between(1, 7) },
    })
  }

  part
}

// Either kind of part.
pub fn part_from(seed: Int) -> Part {
  var rng = random.new(seed)
  if rng.chance(0.5) { random_part(edit rng) } else { nibbled_part(edit rng) }
}

pub type Gap = Int where 1 <= it <= 2000

pub fn places_with(gaps: [Gap]) -> List<Int> {
  var places: List<Int> = [0]
  for i, gap in gaps { places.push(places[i] + 1 + gap) }
  places
}

// Bars that are one unit thick, on a lattice. `places` has the five places for them on each axis.
pub fn random_frame(seed: Int, places: [Int]) -> Part {
  var rng = random.new(seed), part = Part {}
  for line in 0..rng.between(3, 20) {
    along = rng.below(3)
    sides = List.filled_by(3, axis => {
      first = rng.below(3) * 2
      last = if axis == along { rng.between(first, 4) } else { first }
      Interval { low: places[first], high: places[last] + 1 }
    })

    part.blocks.push(Block {
      line,
      action: :add,
      cuboid: Cuboid { x: sides[0], y: sides[1], z: sides[2] },
    })
  }

  part
}

pub fn add_if_accepted(edit part: Part, drill: Drill) {
  part.drills.push(drill)
  is_accepted = (drill_holes(part).size > 0) catch _ { false }
  if not is_accepted { _ = part.drills.pop() }
}

pub fn enlarged(part: Part, factor: Int, shift: Int) -> Part {
  blocks = part.blocks.map(block => {
    [x, y, z] = Axis.all.map(axis => {
      side = block.cuboid.along(axis)
      Interval { low: side.low * factor + shift, high: side.high * factor + shift }
    }) else panic("there are three axes")

    Block { ..block, cuboid: Cuboid { x, y, z } }
  })

  drills = part.drills.map(drill => Drill {
    ..drill,
    diameter: drill.diameter * factor,
    at: (drill.at.0 * factor + shift, drill.at.1 * factor + shift),
    depth: if drill.depth is some(depth) { depth * factor } else { none },
  })

  Part { blocks, drills }
}

// The part as its inventor would write it.
pub fn describe(part: Part) -> Text {
  var text = ""
  for block in part.blocks {
    (x, y, z) = (block.cuboid.x, block.cuboid.y, block.cuboid.z)
    text.add(
      "{block.action.name} {x.length()} {y.length()} {z.length()} at {x.low} {y.low} {z.low}\n"
    )
  }

  for drill in part.drills {
    depth = if drill.depth is some(given) { "depth {given}" } else { "through" }
    text.add("drill {drill.diameter} from {drill.side.name} at {drill.at.0} {drill.at.1} {depth}\n")
  }

  text
}

pub fn random_point(edit rng: random.Rng) -> Point {
  Point { u: rng.float() * F64(part_size), v: rng.float() * F64(part_size) }
}

// A block of any proportions, with small cuts and holes that crowd toward its far corner.
pub fn crowded_part(edit rng: random.Rng) -> Text {
  sizes = List.filled_by(3, _ => 30 + rng.below(10.pow(rng.between(1, 5))))
  var text = "add {sizes[0]} {sizes[1]} {sizes[2]} at 0 0 0\n"
  for _ in 0..rng.between(1, 12) {
    [x, y, z] = sizes.map(size => size - rng.between(1, 20)) else panic("there are three")
    text.add("cut {rng.between(1, 12)} {rng.between(1, 12)} {rng.between(1, 12)} at {x} {y} {z}\n")
  }

  for i in 0..rng.below(9) {
    (side, a, b) = [("top", 0, 1), ("front", 0, 2), ("right", 1, 2)][rng.below(3)]
    text.add("drill 1 from {side} at {sizes[a] - 1 - i} {sizes[b] - rng.between(1, 29)} through\n")
  }

  text
}
