// A slow model of the cavities that a slice through a small part shows. It shares only flat
// geometry with the count that it checks.
import ./cross_sections { rims, sides }
import ./material { center, cube_at, is_material }
import ./part { Block, Hole }
import ./plane { Direction, Point, Range, Rect }
import ./scene { View }

pub type Cavity = bore(Int) | opening(Int)

// Tries a square beside every line of the slice. If it has cut material behind it, and is in just
// one cavity, that cavity shows, and a place on the line is kept.
pub fn model_cavities(
  blocks: [Block],
  holes: [Hole],
  view: View,
  depth: F64,
) -> Map<Cavity, Point> {
  (bores, openings) = (bores_of(holes), openings_of(blocks, view, depth))
  cut = cut_squares(blocks, view, depth)
  var shown = Map<Cavity, Point>()
  for Square { area, side, backing } in squares(holes, view, depth) {
    if not squares_under(backing).all(at => cut.has(at)) { continue }
    if holes.any(hole => reaches(hole, view, depth, backing)) { continue }

    under = squares_under(area)
    inside =
      List.filled_by(holes.size, i => Int(i)).filter(i => reaches(holes[i], view, depth, area))
    if inside.is_empty() {
      if under.all(at => openings.has(at)) and openings[under[0]] is some(number) {
        shown[:opening(number)] = side
      }
    } else if under.all(at => cut.has(at))
        and inside.all(i => bores[i] == bores[inside[0]] and holes[i].drill.side.axis != view.away)
        and corners(area).all(corner => inside.any(i => reaches(holes[i], view, depth, corner))) {
      shown[:bore(bores[inside[0]])] = side
    }
  }

  shown
}

// Gives each hole the lowest number of any that it's joined to along its axis.
fn bores_of(holes: [Hole]) -> List<Int> {
  var bores = List.filled_by(holes.size, i => Int(i))
  for _ in holes {
    for i, a in holes {
      for j, b in holes {
        is_in_line = a.drill.side.axis == b.drill.side.axis and a.drill.at == b.drill.at
        if is_in_line and a.extent.low <= b.extent.high and b.extent.low <= a.extent.high {
          bores[i] = min(bores[i], bores[j])
        }
      }
    }
  }

  bores
}

// The unit squares where the slice cuts the blocks. A flat face that lies in it isn't cut.
fn cut_squares(blocks: [Block], view: View, depth: F64) -> Set<(Int, Int)> {
  var cut = Set<(Int, Int)>()
  for u in 0..10 {
    for v in 0..10 {
      middle = Point { u: F64(u) + 0.5, v: F64(v) + 0.5 }
      if [-1e-9, 1e-9].all(nudge => is_material(blocks, [], view, middle, depth + nudge)) {
        cut.add((u, v))
      }
    }
  }

  cut
}

// Numbers the unit squares that are empty, but have blocks in front of them and behind them.
fn openings_of(blocks: [Block], view: View, depth: F64) -> Map<(Int, Int), Int?> {
  var openings = Map<(Int, Int), Int?>()
  layers = List.filled_by(10, layer => (F64(layer) + 0.5) * F64(view.sign))
  for u in 0..10 {
    for v in 0..10 {
      middle = Point { u: F64(u) + 0.5, v: F64(v) + 0.5 }
      if is_material(blocks, [], view, middle, depth + 1e-9) { continue }
      full = layers.filter(layer => is_material(blocks, [], view, middle, layer))
      if full.any(layer => layer < depth) and full.any(layer => layer > depth) {
        openings[(u, v)] = none
      }
    }
  }

  cut = cut_squares(blocks, view, depth)
  for number, at in openings.keys() { flood(edit openings, cut, at, number) }
  openings
}

fn flood(edit openings: Map<(Int, Int), Int?>, cut: Set<(Int, Int)>, at: (Int, Int), number: Int) {
  some(none) = openings.get(at) else return
  openings[at] = number
  for i in 0..10 {
    for other in [(i, at.1), (at.0, i)] {
      some(none) = openings.get(other) else continue
      is_next = (other.0 - at.0 + other.1 - at.1).abs() == 1
      if is_next or share_an_edge(cut, at, other) { flood(edit openings, cut, other, number) }
    }
  }
}

// Whether one straight edge of the cut squares runs along both squares, and all between them.
fn share_an_edge(cut: Set<(Int, Int)>, a: (Int, Int), b: (Int, Int)) -> Bool {
  (du, dv) = ((b.0 - a.0).sign(), (b.1 - a.1).sign())
  if du != 0 and dv != 0 { return false }
  path = List.filled_by((b.0 - a.0 + b.1 - a.1).abs() + 1, i => (a.0 + i * du, a.1 + i * dv))
  [1, -1].any(
    side => path.all(((u, v)) => not cut.has((u, v)) and cut.has((u + side * dv, v + side * du)))
  )
}

// The unit squares that a smaller area is in.
fn squares_under(area: Rect) -> [(Int, Int); 4] {
  (left, right) = (cube_at(area.u.low), cube_at(area.u.high))
  (bottom, top) = (cube_at(area.v.low), cube_at(area.v.high))
  [(left, bottom), (right, bottom), (left, top), (right, top)]
}

fn corners(area: Rect) -> List<Rect> {
  [area.u.low, area.u.high].flat_map(u => [area.v.low, area.v.high].map(v => {
    Rect { u: Range.around(u, 0.0), v: Range.around(v, 0.0) }
  }))
}

// A square that's half a unit wide, a point on one of its sides, and the thinnest strip behind that
// side that could be hatched. Both are a hair smaller, so that what only touches them is outside.
data Square { area: Rect, side: Point, backing: Rect }

// A square that has room beside a line can slide along it until it's one of these.
fn squares(holes: [Hole], view: View, depth: F64) -> List<Square> {
  circles = rims(holes, view)
  var found = List<Square>()
  for direction in Direction.all {
    stops = sides(holes, view, depth, direction)
      + circles.map(circle => circle.center.along(direction) + circle.radius)
    for at in sides(holes, view, depth, direction.other()) {
      for (inner, outer) in [(at - 0.5, at + 0.005), (at + 0.5, at - 0.005)] {
        round = circles.flat_map(
          circle => circle.meet_line(direction, inner) + circle.meet_line(direction, outer)
        )
        for start in stops + round.map(point => point.along(direction)) {
          corner = direction.point(start, at)
          found.push(Square {
            area: Rect.between(corner, direction.point(start + 0.5, inner)).grown(-1e-9),
            side: direction.point(start + 0.2, at),
            backing: Rect.between(corner, direction.point(start + 0.5, outer)).grown(-1e-9),
          })
        }
      }
    }
  }

  found
}

// Whether the hole takes any of this area of the slice. Its flat bottom does, if it lies there.
fn reaches(hole: Hole, view: View, depth: F64, area: Rect) -> Bool {
  var squared = 0.0
  for (axis, side) in [
    (view.across, area.u),
    (view.up, area.v),
    (view.away, Range.around(depth * F64(view.sign), 0.0)),
  ] {
    if axis != hole.drill.side.axis {
      squared += (center(hole, axis).clamp(side.low, side.high) - center(hole, axis)).powi(2)
    } else if side.high < F64(hole.extent.low) or side.low > F64(hole.extent.high) {
      return false
    }
  }

  4.0 * squared < F64(hole.drill.diameter).powi(2)
}
