// A slow model of a part made of blocks: a small grid of unit cubes, each of them full or empty.
import ./part { Block, Cuboid, Drill, DrillSide, Interval }
import ./scene { View }

pub const grid_size = 6

// Blocks are drawn from so few places that they often touch, overlap and share faces.
pub type Start = Int where 0 <= it <= 3
pub type Side = Int where 1 <= it <= 3
pub data SmallBlock { is_cut: Bool, x: (Start, Side), y: (Start, Side), z: (Start, Side) }

fn interval(start_and_side: (Start, Side)) -> Interval {
  Interval { low: start_and_side.0, high: start_and_side.0 + start_and_side.1 }
}

pub fn blocks_of(small: [SmallBlock]) -> List<Block> {
  List.filled_by(small.size, i => Block {
    line: i + 1,
    action: if small[i].is_cut { :cut } else { :add },
    cuboid: Cuboid { x: interval(small[i].x), y: interval(small[i].y), z: interval(small[i].z) },
  })
}

pub fn is_full(blocks: [Block], x: Int, y: Int, z: Int) -> Bool {
  last = blocks.last_where(block => {
    box = block.cuboid
    box.x.low <= x < box.x.high and box.y.low <= y < box.y.high and box.z.low <= z < box.z.high
  })

  last is some(block) and block.action == :add
}

// Whether the block is a cut that finds no full cube, after the earlier ones.
pub fn is_idle_cut(earlier: [Block], block: Block) -> Bool {
  box = block.cuboid
  for x in box.x.low..box.x.high {
    for y in box.y.low..box.y.high {
      for z in box.z.low..box.z.high {
        if is_full(earlier, x, y, z) { return false }
      }
    }
  }

  block.action == :cut
}

// These leave the same material.
pub fn without_idle_cuts(blocks: [Block]) -> List<Block> {
  var kept = List<Block>()
  for block in blocks {
    if not is_idle_cut(kept, block) { kept.push(block) }
  }

  kept
}

// The cube that's `step` cubes away from someone who looks at the grid from this side.
pub fn is_full_from(view: View, blocks: [Block], u: Int, v: Int, step: Int) -> Bool {
  match view {
    :front => is_full(blocks, u, step, v)
    :top => is_full(blocks, u, v, grid_size - 1 - step)
    :right => is_full(blocks, grid_size - 1 - step, u, v)
  }
}

pub type Place = Int where 0 <= it <= grid_size
pub type Bore = Int where 1 <= it <= 5
pub data SmallDrill { diameter: Bore, side: DrillSide, at: (Place, Place), depth: Bore? }

pub fn drill_of(small: SmallDrill) -> Drill {
  Drill {
    line: 1,
    diameter: small.diameter,
    side: small.side,
    at: (small.at.0, small.at.1),
    depth: small.depth,
  }
}
