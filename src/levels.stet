// A level is a place along an axis where the finished part has a flat face that its blocks made.
import ./faces { patches_at }
import ./part { Axis, Cuboid, Hole }
import ./scene { View }
import ./solid { Solid }

// Its distance is from the finished part's left, front or bottom.
pub data Level { distance: Int }

// Those between the two ends of the overall size, rising.
pub fn inner_levels(solid: Solid, holes: [Hole], bounds: Cuboid, axis: Axis) -> List<Level> {
  whole = bounds.along(axis)
  shapes = holes.map(hole => View.looking_along(axis).hole_shape(hole))
  var places =
    solid.pieces.flat_map(piece => [piece.along(axis).low, piece.along(axis).high]).sorted()
  places.dedup()

  var levels = List<Level>()
  for at in places {
    if at <= whole.low or at >= whole.high { continue }
    patches = patches_at(solid, shapes, axis, at)
    if patches.any(patch => patch.is_left()) { levels.push(Level { distance: at - whole.low }) }
  }

  levels
}
