// A slow model of a slice through a random part: points on both sides of all that could border it.
import ./material { center, is_material }
import ./part { Block, Hole }
import ./plane { Circle, Direction, Point }
import ./scene { View }

// The holes that the slice cuts across.
pub fn rims(holes: [Hole], view: View) -> List<Circle> {
  holes.filter(hole => hole.drill.side.axis == view.away).map(hole => Circle {
    center: Point { u: center(hole, view.across), v: center(hole, view.up) },
    radius: F64(hole.drill.diameter) / 2.0,
  })
}

// The places on this axis where a block or a hole's straight side could be, or where rims cross.
pub fn sides(holes: [Hole], view: View, depth: F64, direction: Direction) -> List<F64> {
  axis = if direction == :horizontal { view.across } else { view.up }
  var found = List.filled_by(11, i => F64(i))
  for hole in holes {
    if hole.drill.side.axis == view.away or hole.drill.side.axis == axis { continue }
    offset = depth * F64(view.sign) - center(hole, view.away)
    squared = (F64(hole.drill.diameter) / 2.0).powi(2) - offset.powi(2)
    if squared > 0.0 {
      found.extend([center(hole, axis) - squared.sqrt(), center(hole, axis) + squared.sqrt()])
    }
  }

  circles = rims(holes, view)
  for i, a in circles {
    for b in circles[..i] {
      found.append(a.meet_circle(b).map(point => point.along(direction)))
    }
  }

  found.filter(at => 0.0 <= at <= 10.0)
}

// Two points that lie side by side, across a piece of a straight line.
pub data Crossing { from: Point, to: Point, length: F64 }

// Every region of the slice has one of these points in it. Each pair is listed both ways round.
pub fn crossings(holes: [Hole], view: View, depth: F64, offset: F64) -> List<Crossing> {
  circles = rims(holes, view)
  var found = List<Crossing>()
  for direction in Direction.all {
    straight = sides(holes, view, depth, direction)
    for at in sides(holes, view, depth, direction.other()) {
      round = circles.flat_map(circle => circle.meet_line(direction, at))
      breaks = (straight + round.map(point => point.along(direction))).sorted_by(each => each)
      for i in 1..breaks.size {
        length = breaks[i] - breaks[i - 1]
        if length < 1e-10 { continue }
        along = breaks[i - 1] + 0.4142 * length
        (from, to) = (direction.point(along, at - offset), direction.point(along, at + offset))
        found.extend([Crossing { from, to, length }, Crossing { from: to, to: from, length }])
      }
    }
  }

  found
}

pub fn has_material_at(blocks: [Block], holes: [Hole], view: View, depth: F64) -> Bool {
  crossings(holes, view, depth, 1e-11)
    .any(pair => is_material(blocks, holes, view, pair.from, depth))
}
