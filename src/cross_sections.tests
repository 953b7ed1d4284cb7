// A slow model of a slice through a random part: points on both sides of all that could border it.
import ./material { center, is_material }
import ./part { Block, Hole }
import ./plane { Circle, Direction, Point, Range, Rect }
import ./scene { View }

fn rims(holes: [Hole], view: View) -> List<Circle> {
  holes.filter(hole => hole.drill.face.axis == view.away).map(hole => Circle {
    center: Point { u: center(hole, view.across), v: center(hole, view.up) },
    radius: F64(hole.drill.diameter) / 2.0,
  })
}

// The places on this axis where a block or a hole's straight side could be, or where rims cross.
fn sides(holes: [Hole], view: View, depth: F64, direction: Direction) -> List<F64> {
  axis = if direction == :horizontal { view.across } else { view.up }
  var found = List.filled_by(11, i => F64(i))
  for hole in holes {
    if hole.drill.face.axis == view.away or hole.drill.face.axis == axis { continue }
    offset = depth * F64(view.sign) - center(hole, view.away)
    squared = (F64(hole.drill.diameter) / 2.0).powi(2) - offset.powi(2)
    if squared > 0.0 {
      found.extend([center(hole, axis) - squared.sqrt(), center(hole, axis) + squared.sqrt()])
    }
  }

  circles = rims(holes, view)
  for i, a in circles {
    for b in circles[..i] {
      found.append(a.meet_circle(b).map(point => point.along(direction)))
    }
  }

  found.filter(at => 0.0 <= at <= 10.0)
}

// Two points that lie side by side, across a piece of a straight line.
pub data Crossing { from: Point, to: Point, length: F64 }

// Every region of the slice has one of these points in it. Each pair is listed both ways round.
pub fn crossings(holes: [Hole], view: View, depth: F64, offset: F64) -> List<Crossing> {
  circles = rims(holes, view)
  var found = List<Crossing>()
  for direction in Direction.all {
    straight = sides(holes, view, depth, direction)
    for at in sides(holes, view, depth, direction.other()) {
      round = circles.flat_map(circle => circle.meet_line(direction, at))
      breaks = (straight + round.map(point => point.along(direction))).sorted_by(each => each)
      for i in 1..breaks.size {
        length = breaks[i] - breaks[i - 1]
        if length < 1e-10 { continue }
        along = breaks[i - 1] + 0.4142 * length
        (from, to) = (direction.point(along, at - offset), direction.point(along, at + offset))
        found.extend([Crossing { from, to, length }, Crossing { from: to, to: from, length }])
      }
    }
  }

  found
}

pub fn has_material_at(blocks: [Block], holes: [Hole], view: View, depth: F64) -> Bool {
  crossings(holes, view, depth, 1e-11)
    .any(pair => is_material(blocks, holes, view, pair.from, depth))
}

// A square that's half a unit wide, a point on one of its sides, and the thinnest strip behind that
// side that could be hatched. Both are a hair smaller, so that what only touches them is outside.
pub data Square { area: Rect, side: Point, backing: Rect }

// A square that has room beside a line can slide along it until it's one of these.
pub fn squares(holes: [Hole], view: View, depth: F64) -> List<Square> {
  circles = rims(holes, view)
  var found = List<Square>()
  for direction in Direction.all {
    stops = sides(holes, view, depth, direction)
      + circles.map(circle => circle.center.along(direction) + circle.radius)
    for at in sides(holes, view, depth, direction.other()) {
      for (inner, outer) in [(at - 0.5, at + 0.005), (at + 0.5, at - 0.005)] {
        round = circles.flat_map(
          circle => circle.meet_line(direction, inner) + circle.meet_line(direction, outer)
        )
        for start in stops + round.map(point => point.along(direction)) {
          corner = direction.point(start, at)
          found.push(Square {
            area: Rect.between(corner, direction.point(start + 0.5, inner)).grown(-1e-9),
            side: direction.point(start + 0.2, at),
            backing: Rect.between(corner, direction.point(start + 0.5, outer)).grown(-1e-9),
          })
        }
      }
    }
  }

  found
}

// Whether the hole takes any of this area of the slice. Its flat bottom does, if it lies there.
pub fn reaches(hole: Hole, view: View, depth: F64, area: Rect) -> Bool {
  var squared = 0.0
  for (axis, side) in [
    (view.across, area.u),
    (view.up, area.v),
    (view.away, Range.around(depth * F64(view.sign), 0.0)),
  ] {
    if axis != hole.drill.face.axis {
      squared += (center(hole, axis).clamp(side.low, side.high) - center(hole, axis)).powi(2)
    } else if side.high < F64(hole.extent.low) or side.low > F64(hole.extent.high) {
      return false
    }
  }

  4.0 * squared < F64(hole.drill.diameter).powi(2)
}
