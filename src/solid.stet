// What the blocks leave, before any drilling. It's all in whole numbers, so it's exact.
import ./part { Axis, Block, Cuboid, Interval }

// The unit cube that has this lowest corner.
pub data Cube { x: Int, y: Int, z: Int }

pub spec fn position(cube: Cube, axis: Axis) -> Int {
  match axis {
    :x => cube.x
    :y => cube.y
    :z => cube.z
  }
}

pub spec fn contains(cuboid: Cuboid, cube: Cube) -> Bool {
  cuboid.x.low <= cube.x < cuboid.x.high
    and cuboid.y.low <= cube.y < cuboid.y.high
    and cuboid.z.low <= cube.z < cuboid.z.high
}

// What a description means: the last block that contains a cube decides it.
pub spec fn is_full(blocks: [Block], cube: Cube) -> Bool {
  last = blocks.last() else return false
  if contains(last.cuboid, cube) { return last.action == :add }
  is_full(blocks[..blocks.size - 1], cube)
}

pub spec fn covers(pieces: [Cuboid], cube: Cube) -> Bool {
  any piece in pieces { contains(piece, cube) }
}

// The pieces may overlap.
pub type Solid { pub readonly blocks: List<Block>, pub readonly pieces: List<Cuboid> }
  claim every piece in @pieces { has_volume(piece) }
  claim every cube: Cube { covers(@pieces, cube) == is_full(@blocks, cube) }

pub fn Solid.new(blocks: [Block]) -> Solid {
  claim result.blocks == blocks

  var pieces = List<Cuboid>()
  for at, block in blocks {
    invariant every piece in pieces { has_volume(piece) }
    invariant every cube: Cube { covers(pieces, cube) == is_full(blocks[..at], cube) }

    match block.action {
      :add => add(edit pieces, block.cuboid)
      :cut => pieces = without(pieces, block.cuboid)
    }
  }

  Solid { blocks, pieces }
}

fn add(edit pieces: List<Cuboid>, added: Cuboid) {
  claim if (old pieces).all(has_volume) { pieces.all(has_volume) }
  claim every cube: Cube {
    covers(pieces, cube) == (covers(old pieces, cube) or contains(added, cube))
  }

  if has_volume(added) { pieces.push(added) }
}

pub fn without(pieces: [Cuboid], removed: Cuboid) -> List<Cuboid> {
  claim result.all(has_volume)
  claim every cube: Cube {
    covers(result, cube) == (covers(pieces, cube) and not contains(removed, cube))
  }

  var kept = List<Cuboid>()
  for at, piece in pieces {
    invariant every cube: Cube {
      covers(kept, cube) == (covers(pieces[..at], cube) and not contains(removed, cube))
    }

    add_outside(edit kept, piece, removed)
  }

  kept
}

// Adds what's beside, in front of, behind, below and above the removed part of the piece.
fn add_outside(edit pieces: List<Cuboid>, piece: Cuboid, removed: Cuboid) {
  claim if (old pieces).all(has_volume) { pieces.all(has_volume) }
  claim every cube: Cube {
    covers(pieces, cube)
      == (covers(old pieces, cube) or (contains(piece, cube) and not contains(removed, cube)))
  }

  lost = common(piece, removed)
  if not has_volume(lost) {
    add(edit pieces, piece)
    return
  }

  add(edit pieces, Cuboid { ..piece, x: Interval { low: piece.x.low, high: lost.x.low } })
  add(edit pieces, Cuboid { ..piece, x: Interval { low: lost.x.high, high: piece.x.high } })
  add(edit pieces, Cuboid {
    ..lost,
    y: Interval { low: piece.y.low, high: lost.y.low },
    z: piece.z,
  })

  add(edit pieces, Cuboid {
    ..lost,
    y: Interval { low: lost.y.high, high: piece.y.high },
    z: piece.z,
  })

  add(edit pieces, Cuboid { ..lost, z: Interval { low: piece.z.low, high: lost.z.low } })
  add(edit pieces, Cuboid { ..lost, z: Interval { low: lost.z.high, high: piece.z.high } })
}

pub fn has_volume(cuboid: Cuboid) -> Bool {
  cuboid.x.low < cuboid.x.high and cuboid.y.low < cuboid.y.high and cuboid.z.low < cuboid.z.high
}

fn common(a: Cuboid, b: Cuboid) -> Cuboid {
  Cuboid { x: shared(a.x, b.x), y: shared(a.y, b.y), z: shared(a.z, b.z) }
}

fn shared(a: Interval, b: Interval) -> Interval {
  Interval { low: max(a.low, b.low), high: min(a.high, b.high) }
}
