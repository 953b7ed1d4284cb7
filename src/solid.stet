// What the blocks leave, before any drilling. It's all in whole numbers, so it's exact.
import ./part { Axis, Block, Cuboid, Interval }
import ./reader { Mistake }

// The unit cube that has this lowest corner.
pub data Cube { x: Int, y: Int, z: Int }

pub spec fn position(cube: Cube, axis: Axis) -> Int {
  match axis {
    :x => cube.x
    :y => cube.y
    :z => cube.z
  }
}

pub spec fn contains(cuboid: Cuboid, cube: Cube) -> Bool {
  cuboid.x.low <= cube.x < cuboid.x.high
    and cuboid.y.low <= cube.y < cuboid.y.high
    and cuboid.z.low <= cube.z < cuboid.z.high
}

// What a description means: the last block that contains a cube decides it.
pub spec fn is_full(blocks: [Block], cube: Cube) -> Bool {
  last = blocks.last() else return false
  if contains(last.cuboid, cube) { return last.action == :add }
  is_full(blocks[..blocks.size - 1], cube)
}

// A cut is idle if the blocks above it have left no material in its place.
pub spec fn is_idle_cut(blocks: [Block], at: Int) -> Bool {
  0 <= at < blocks.size and blocks[at].action == :cut and not any cube: Cube {
    is_full(blocks[..at], cube) and contains(blocks[at].cuboid, cube)
  }
}

pub spec fn has_idle_cut(blocks: [Block]) -> Bool {
  any at in 0..blocks.size { is_idle_cut(blocks, at) }
}

pub spec fn is_first_idle_cut(blocks: [Block], at: Int) -> Bool {
  is_idle_cut(blocks, at) and every earlier in 0..at { not is_idle_cut(blocks, earlier) }
}

pub spec fn covers(pieces: [Cuboid], cube: Cube) -> Bool {
  any piece in pieces { contains(piece, cube) }
}

// The pieces may overlap.
pub type Solid { pub readonly blocks: List<Block>, pub readonly pieces: List<Cuboid> }
  claim every piece in @pieces { has_volume(piece) }
  claim every cube: Cube { covers(@pieces, cube) == is_full(@blocks, cube) }

pub fn Solid.new(blocks: [Block]) -> Solid {
  claim if succeeds { result.blocks == blocks }
  claim fails == has_idle_cut(blocks)
  claim every at, block in blocks {
    if is_first_idle_cut(blocks, at) {
      fails Mistake { line: some(line), .. } and line == block.line
    }
  }

  var pieces = List<Cuboid>()
  for at, block in blocks {
    invariant every cube: Cube { covers(pieces, cube) == is_full(blocks[..at], cube) }
    invariant every earlier in 0..at { not is_idle_cut(blocks, earlier) }

    match block.action {
      :add => add(edit pieces, block.cuboid)
      :cut => {
        if not overlaps(pieces, block.cuboid) {
          fail Mistake { line: block.line, message: "this cut removes nothing" }
        }

        pieces = without(pieces, block.cuboid)
      }
    }
  }

  Solid { blocks, pieces }
}

// From the lowest layer of full cubes to the highest.
pub fn Solid.extent(self, axis: Axis) -> Interval? {
  claim every cube: Cube {
    if is_full(@blocks, cube) {
      result is some(extent) and extent.low <= position(cube, axis) < extent.high
    }
  }

  claim if result is some(extent) {
    has_layer(@blocks, axis, extent.low) and has_layer(@blocks, axis, extent.high - 1)
  }

  lowest = try @pieces.min_by(piece => piece.along(axis).low)
  highest = try @pieces.max_by(piece => piece.along(axis).high)

  // A corner of each is a cube at that end.
  prove is_full(@blocks, Cube { x: lowest.x.low, y: lowest.y.low, z: lowest.z.low })
  prove is_full(@blocks, Cube {
    x: highest.x.high - 1,
    y: highest.y.high - 1,
    z: highest.z.high - 1,
  })

  Interval { low: lowest.along(axis).low, high: highest.along(axis).high }
}

pub spec fn has_layer(blocks: [Block], axis: Axis, layer: Int) -> Bool {
  any cube: Cube { is_full(blocks, cube) and position(cube, axis) == layer }
}

pub fn Solid.layer(self, axis: Axis, layer: Int) -> List<Cuboid> {
  claim result.all(has_volume)
  claim every cube: Cube {
    covers(result, cube) == (is_full(@blocks, cube) and position(cube, axis) == layer)
  }

  thin = Interval { low: layer, high: layer + 1 }
  var parts = List<Cuboid>()
  for at, piece in @pieces {
    invariant every cube: Cube {
      covers(parts, cube) == (covers(@pieces[..at], cube) and position(cube, axis) == layer)
    }

    add(edit parts, match axis {
      :x => Cuboid { ..piece, x: shared(piece.x, thin) }
      :y => Cuboid { ..piece, y: shared(piece.y, thin) }
      :z => Cuboid { ..piece, z: shared(piece.z, thin) }
    })
  }

  parts
}

// The full cubes of one layer that would be in the air if they were moved to the other. So if the
// layers adjoin, these are the cubes that have a face between them.
pub fn Solid.exposed(self, axis: Axis, layer: Int, other: Int) -> List<Cuboid> {
  claim result.all(has_volume)
  claim every cube: Cube {
    covers(result, cube)
      == (is_full(@blocks, cube)
        and position(cube, axis) == layer
        and not is_full(@blocks, moved_to(cube, axis, other)))
  }

  thin = Interval { low: layer, high: layer + 1 }
  var parts = List<Cuboid>()
  for at, piece in @pieces {
    invariant every cube: Cube {
      if covers(parts, cube) { covers(@pieces, cube) and position(cube, axis) == layer }
    }

    invariant every cube: Cube {
      if covers(@pieces[..at], cube) and position(cube, axis) == layer {
        covers(parts, cube) or covers(@pieces, moved_to(cube, axis, other))
      }
    }

    if reaches(piece, axis, layer) and not reaches(piece, axis, other) {
      add(edit parts, piece.with_side(axis, thin))
    }
  }

  spec ending = parts
  for at, piece in @pieces {
    invariant every cube: Cube {
      covers(parts, cube)
        == (covers(ending, cube) and not covers(@pieces[..at], moved_to(cube, axis, other)))
    }

    if not reaches(piece, axis, other) { continue }
    shadow = piece.with_side(axis, thin)
    if overlaps(parts, shadow) { parts = without(parts, shadow) }
  }

  parts
}

pub spec fn moved_to(cube: Cube, axis: Axis, layer: Int) -> Cube {
  match axis {
    :x => Cube { ..cube, x: layer }
    :y => Cube { ..cube, y: layer }
    :z => Cube { ..cube, z: layer }
  }
}

fn reaches(piece: Cuboid, axis: Axis, layer: Int) -> Bool {
  piece.along(axis).low <= layer < piece.along(axis).high
}

// This stops at the first piece that's clear, which is far sooner than cutting them all.
pub fn is_any_left(pieces: [Cuboid], removed: [Cuboid]) -> Bool {
  require pieces.all(has_volume)
  claim result == any cube: Cube { covers(pieces, cube) and not covers(removed, cube) }

  var pending = copy pieces
  loop {
    invariant pending.all(has_volume)
    invariant every cube: Cube {
      if not covers(removed, cube) { covers(pending, cube) == covers(pieces, cube) }
    }

    piece = pending.last() else return false
    spec corner = Cube { x: piece.x.low, y: piece.y.low, z: piece.z.low }
    prove covers(pending, corner)
    cut = removed.first_where(each => has_volume(common(piece, each))) else return true
    _ = pending.pop()
    add_outside(edit pending, piece, cut)
  }
}

fn add(edit pieces: List<Cuboid>, added: Cuboid) {
  claim if (old pieces).all(has_volume) { pieces.all(has_volume) }
  claim every cube: Cube {
    covers(pieces, cube) == (covers(old pieces, cube) or contains(added, cube))
  }

  if has_volume(added) { pieces.push(added) }
}

fn overlaps(pieces: [Cuboid], cuboid: Cuboid) -> Bool {
  claim result == any cube: Cube { covers(pieces, cube) and contains(cuboid, cube) }

  piece = pieces.first_where(each => has_volume(common(each, cuboid))) else return false
  spec both = common(piece, cuboid)
  spec corner = Cube { x: both.x.low, y: both.y.low, z: both.z.low }
  prove covers(pieces, corner) and contains(cuboid, corner)
  true
}

fn without(pieces: [Cuboid], removed: Cuboid) -> List<Cuboid> {
  claim result.all(has_volume)
  claim every cube: Cube {
    covers(result, cube) == (covers(pieces, cube) and not contains(removed, cube))
  }

  var kept = List<Cuboid>()
  for piece in pieces { add_outside(edit kept, piece, removed) }

  kept
}

// Adds what's beside, in front of, behind, below and above the removed part of the piece.
fn add_outside(edit pieces: List<Cuboid>, piece: Cuboid, removed: Cuboid) {
  claim if (old pieces).all(has_volume) { pieces.all(has_volume) }
  claim every cube: Cube {
    covers(pieces, cube)
      == (covers(old pieces, cube) or (contains(piece, cube) and not contains(removed, cube)))
  }

  lost = common(piece, removed)
  if not has_volume(lost) {
    add(edit pieces, piece)
    return
  }

  add(edit pieces, Cuboid { ..piece, x: Interval { low: piece.x.low, high: lost.x.low } })
  add(edit pieces, Cuboid { ..piece, x: Interval { low: lost.x.high, high: piece.x.high } })
  add(edit pieces, Cuboid {
    ..lost,
    y: Interval { low: piece.y.low, high: lost.y.low },
    z: piece.z,
  })

  add(edit pieces, Cuboid {
    ..lost,
    y: Interval { low: lost.y.high, high: piece.y.high },
    z: piece.z,
  })

  add(edit pieces, Cuboid { ..lost, z: Interval { low: piece.z.low, high: lost.z.low } })
  add(edit pieces, Cuboid { ..lost, z: Interval { low: lost.z.high, high: piece.z.high } })
}

pub fn has_volume(cuboid: Cuboid) -> Bool {
  cuboid.x.low < cuboid.x.high and cuboid.y.low < cuboid.y.high and cuboid.z.low < cuboid.z.high
}

fn common(a: Cuboid, b: Cuboid) -> Cuboid {
  Cuboid { x: shared(a.x, b.x), y: shared(a.y, b.y), z: shared(a.z, b.z) }
}

fn shared(a: Interval, b: Interval) -> Interval {
  Interval { low: max(a.low, b.low), high: min(a.high, b.high) }
}
