// A slow model of a drilled part, which says point by point where it has material.
import ./cubes { is_full }
import ./part { Axis, Block, Hole }
import ./plane { Point }
import ./scene { View }

// Whether there's material at a point of the paper, this far away from the viewer.
pub fn is_material(blocks: [Block], holes: [Hole], view: View, point: Point, depth: F64) -> Bool {
  (x, y, z) = match view {
    :front => (point.u, depth, point.v)
    :top => (point.u, point.v, -depth)
    :right => (-depth, point.u, point.v)
  }

  is_drilled = holes.any(hole => {
    (a, b, along) = match hole.drill.side {
      :left | :right => (y, z, x)
      :front | :back => (x, z, y)
      :top | :bottom => (x, y, z)
    }

    F64(hole.extent.low) < along < F64(hole.extent.high)
      and 2.0 * (a - F64(hole.drill.at.0)).hypot(b - F64(hole.drill.at.1))
        < F64(hole.drill.diameter)
  })

  not is_drilled and is_full(blocks, cube_at(x), cube_at(y), cube_at(z))
}

pub fn cube_at(position: F64) -> Int {
  position.floor().to_int() else panic("it's near the origin")
}

// Where the hole's axis is, on one of the other two.
pub fn center(hole: Hole, axis: Axis) -> F64 {
  is_first = Axis.all.first_where(other => other != hole.drill.side.axis) == axis
  F64(if is_first { hole.drill.at.0 } else { hole.drill.at.1 })
}
