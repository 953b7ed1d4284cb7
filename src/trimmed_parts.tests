// Makes random parts fit to draw, by trimming the blocks of any whose holes overshoot its ends.
import ./cubes { without_idle_cuts }
import ./edges { find_strokes }
import ./holes { drill_holes }
import ./measure { measure }
import ./part { Block, Cuboid, Drill, Hole, Interval, Part }
import ./scene { Scene, View }
import ./solid { Solid, has_volume }

// The same finished part. This is none if it was drilled down to a tip, or to nothing.
pub fn drawable(part: Part) -> Part? {
  bounds = finished_size(part) catch _ { return none }
  if drill_holes(part).any(hole => is_outside(hole, bounds)) { trimmed(part, bounds) } else { part }
}

pub fn finished_size(part: Part) -> Cuboid {
  (solid, holes) = (Solid(part.blocks), drill_holes(part))
  views = Map.of(View.all, view => (view, find_strokes(Scene(view, part.blocks, holes))))
  Cuboid {
    x: measure(solid, holes, views, :x),
    y: measure(solid, holes, views, :y),
    z: measure(solid, holes, views, :z),
  }
}

// A note gives both ends of a blind hole, and only the mouth of one that goes through.
pub fn is_outside(hole: Hole, bounds: Cuboid) -> Bool {
  var ends: List<Int> = [hole.extent.low, hole.extent.high]
  if hole.drill.side is :right | :back | :top { ends.reverse() }
  if hole.is_through { ends.truncate(1) }
  side = bounds.along(hole.drill.side.axis)
  ends.any(end => end < side.low or end > side.high)
}

fn trimmed(part: Part, bounds: Cuboid) -> Part {
  blocks = without_idle_cuts(part.blocks.filter_map(block => clipped(block, bounds)))
  var smaller = Part {
    blocks,
    drills: drill_holes(part).filter_map(hole => redrilled(hole, blocks)),
  }

  // What's left of a hole may now be inside another.
  loop {
    _ = drill_holes(smaller) catch mistake {
      smaller.drills.retain(drill => mistake.line != drill.line)
      continue
    }

    return smaller
  }
}

fn clipped(block: Block, bounds: Cuboid) -> Block? {
  box = block.cuboid
  cuboid = Cuboid {
    x: within(box.x, bounds.x),
    y: within(box.y, bounds.y),
    z: within(box.z, bounds.z),
  }

  if has_volume(cuboid) { Block { ..block, cuboid } } else { none }
}

fn within(side: Interval, limit: Interval) -> Interval {
  Interval { low: max(side.low, limit.low), high: min(side.high, limit.high) }
}

// The drill that stops where this hole does. This is none if it no longer cuts the blocks.
fn redrilled(hole: Hole, blocks: [Block]) -> Drill? {
  drill = Drill { ..hole.drill, depth: none }
  through = drill_holes(Part { blocks, drills: [drill] })[0] catch _ { return none }
  heading = drill.side.heading
  depth = hole.extent.signed(heading).high - through.extent.signed(heading).low
  if depth > 0 { Drill { ..drill, depth } } else { none }
}
