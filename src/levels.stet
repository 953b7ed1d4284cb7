// A level is a place along an axis where the finished part has a flat face that its blocks made.
import ./faces { Patch, has_face, patches_at }
import ./part { Axis, Block, Cuboid, Hole }
import ./scene { View }
import ./sights { Panel, Sight }
import ./solid { Solid }

// Its distance is from the finished part's left, front or bottom. Its figure may go on any of the
// panels, which show it equally well.
pub data Level { distance: Int, panels: List<Panel> }

// Those between the two ends of the overall size, rising.
pub fn inner_levels(
  solid: Solid,
  holes: [Hole],
  bounds: Cuboid,
  sights: [Sight],
  axis: Axis,
) -> List<Level> {
  claim are_levels(solid.blocks, bounds, axis, result)

  whole = bounds.along(axis)
  shapes = holes.map(hole => View.looking_along(axis).hole_shape(hole))
  var places =
    solid.pieces.flat_map(piece => [piece.along(axis).low, piece.along(axis).high]).sorted()
  places.dedup()

  var levels = List<Level>()
  for i, at in places {
    invariant every level in levels { i > 0 and whole.low + level.distance <= places[i - 1] }

    if at <= whole.low or at >= whole.high { continue }
    patches = patches_at(solid, shapes, axis, at)
    if patches.any(patch => patch.is_left()) {
      levels.push(Level {
        distance: at - whole.low,
        panels: best_panels(sights, patches, axis, at),
      })
    }
  }

  levels
}

// Each is a different place inside the overall size, at which the blocks have a face.
pub spec fn are_levels(blocks: [Block], bounds: Cuboid, axis: Axis, levels: [Level]) -> Bool {
  whole = bounds.along(axis)
  (every i in 1..levels.size { levels[i - 1].distance < levels[i].distance })
    and every level in levels {
      0 < level.distance < whole.high - whole.low
        and has_face(blocks, axis, whole.low + level.distance)
    }
}

// The views where a face shows as a solid line, or else the section, or else those with a dashed
// one.
fn best_panels(sights: [Sight], patches: [Patch], axis: Axis, at: Int) -> List<Panel> {
  var views = List<Panel>(), solid = List<Panel>(), dashed = List<Panel>()
  for sight in sights {
    if sight.view.away == axis or sight.panel == :section { continue }
    views.push(sight.panel)
    if sight.shows(patches, axis, at) { solid.push(sight.panel) }
    if not sight.lines_at(axis, at).is_empty() { dashed.push(sight.panel) }
  }

  if not solid.is_empty() { return solid }
  if sights.any(sight => sight.panel == :section and sight.shows(patches, axis, at)) {
    return [:section]
  }

  // What's left of a face may be too fine to draw at all.
  if dashed.is_empty() { views } else { dashed }
}
