// The flat faces that the blocks made, and what the holes have left of them.
import ./part { Axis, Block }
import ./plane { Circle, Direction, Range, Rect, ranges_between }
import ./scene { Shape, View }
import ./solid { Cube, Solid, covers, is_full, moved_to }
import ./track { tolerance }

// A rectangle of a face, as it's seen along the axis that it's square to, less what was drilled.
pub data Patch {
  area: Rect,
  discs: List<Circle>,  // Holes that go through it.
  grooves: List<Rect>,  // Holes that lie along it.
}

// The faces at this place on the axis. `holes` are as they're seen along it. Patches may overlap.
pub fn patches_at(solid: Solid, holes: [Shape], axis: Axis, at: Int) -> List<Patch> {
  claim if not result.is_empty() { has_face(solid.blocks, axis, at) }

  view = View.looking_along(axis)
  var patches = List<Patch>()
  for (layer, air) in [(at - 1, at), (at, at - 1)] {
    invariant if not patches.is_empty() { has_face(solid.blocks, axis, at) }

    // A hole that only reaches the face from its open side leaves it whole.
    inside = (F64(layer) + 0.5) * F64(view.sign)
    exposed = solid.exposed(axis, layer, air)
    for cuboid in exposed {
      invariant if not patches.is_empty() { has_face(solid.blocks, axis, at) }

      // Its corner is a cube with such a face.
      spec corner = Cube { x: cuboid.x.low, y: cuboid.y.low, z: cuboid.z.low }
      prove covers(exposed, corner) and moved_to(corner, axis, layer) == corner
      prove is_full(solid.blocks, moved_to(corner, axis, at - 1))
        != is_full(solid.blocks, moved_to(corner, axis, at))
      area = view.outline(cuboid)
      near = holes.filter(hole => hole.outline.touches(area))
      patches.push(Patch {
        area,
        discs: near
          .filter(hole => hole.form == :facing_hole and hole.depths.surrounds(inside))
          .map(hole => hole.facing_circle()),
        grooves: near.filter_map(hole => hole.groove(F64(at * view.sign) - hole.depths.middle())),
      })
    }
  }

  patches
}

// Whether the blocks have material on just one side of this plane, anywhere on it.
pub spec fn has_face(blocks: [Block], axis: Axis, at: Int) -> Bool {
  any cube: Cube {
    is_full(blocks, moved_to(cube, axis, at - 1)) != is_full(blocks, moved_to(cube, axis, at))
  }
}

pub fn Patch.is_left(self) -> Bool {
  @probes(:vertical).any(at => not @stretches(:vertical, at).is_empty())
}

// The part of it that's in this area.
pub fn Patch.within(self, area: Rect) -> Patch? {
  if @area.touches(area) { Patch { ..self, area: @area.common(area) } } else { none }
}

// A line of sight between each break and the next, counting some others that the caller has. Breaks
// that should coincide may differ by rounding.
pub fn Patch.probes(self, sight: Direction, others: [F64] = []) -> List<F64> {
  extent = @area.along(sight.other())
  inner = (@breaks(sight) + others).filter(at => extent.surrounds(at))
  ranges_between(inner + [extent.low, extent.high])
    .filter(piece => piece.length() > tolerance)
    .map(piece => piece.middle())
}

// What's left along the line that runs in this direction, in order.
pub fn Patch.stretches(self, sight: Direction, at: F64) -> List<Range> {
  chords = @discs.filter_map(disc => {
    Range.around(
      disc.center.along(sight),
      try disc.half_chord(at - disc.center.along(sight.other())),
    )
  })

  crossed = @grooves.filter(each => each.along(sight.other()).surrounds(at))
  @area.along(sight).without(chords + crossed.map(each => each.along(sight)))
}

// The places across the line of sight at which a stretch could appear or vanish.
fn Patch.breaks(self, sight: Direction) -> List<F64> {
  across = sight.other()
  sides = (@grooves + [@area]).flat_map(rect => [rect.along(sight).low, rect.along(sight).high])
  spans = (@grooves + @discs.map(disc => disc.bounds())).map(rect => rect.along(across))
  var places = spans.flat_map(span => [span.low, span.high])
  for i, disc in @discs {
    for side in sides {
      places.append(disc.meet_line(across, side).map(point => point.along(across)))
    }

    for other in @discs[..i] {
      places.append(disc.meet_circle(other).map(point => point.along(across)))
    }
  }

  places
}
