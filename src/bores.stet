// What the holes take out of a slice, or out of the slices in a range of depths.
import ./plane { Circle, Direction, Range, Rect, merge_ranges }
import ./scene { Shape, ticks }
import ./sides { Side, side_of }

// A view's holes. Those that lie on one axis and run into each other, as a counterbore does, are
// one bore, even in a slice that misses the narrower one.
pub data Drilling { bores: List<List<Shape>>, facing: List<Shape> }

pub fn Drilling.new(holes: [Shape]) -> Drilling {
  var bores = List<List<Shape>>()
  for direction in Direction.all {
    lying = holes.filter(hole => hole.form == :lying_hole(direction))
    axes = lying.group_by(hole => {
      center = hole.lying_circle(direction).center
      (ticks(center.u), ticks(center.v))
    })

    for _, in_line in axes {
      for length in merge_ranges(in_line.map(hole => hole.outline.along(direction))) {
        bores.push(in_line.filter(hole => hole.outline.along(direction).touches(length)))
      }
    }
  }

  Drilling { bores, facing: holes.filter(hole => hole.form == :facing_hole) }
}

// What one hole takes out of a slice. A groove has the number of its bore.
pub type Bite = disc(Circle) | groove(area: Rect, bore: Int)

// What the holes take out of every slice in the range.
pub fn Drilling.bites(self, depths: Range) -> List<Bite> {
  var bites = @facing
    .filter(hole => hole.depths.low <= depths.low and depths.high <= hole.depths.high)
    .map(hole => Bite.disc(hole.facing_circle()))
  for bore, holes in @bores {
    for hole in holes {
      if narrowest_groove(hole, depths) is some(area) { bites.push(:groove(area, bore)) }
    }
  }

  bites
}

fn narrowest_groove(hole: Shape, depths: Range) -> Rect? {
  open_groove(hole, (depths.middle() - hole.depths.middle()).abs() + depths.length() / 2.0)
}

pub fn widest_groove(hole: Shape, depths: Range) -> Rect? {
  open_groove(hole, depths.distance(hole.depths.middle()))
}

// A slice that only touches a hole's wall opens nothing.
fn open_groove(hole: Shape, offset: F64) -> Rect? {
  if offset < hole.depths.length() / 2.0 { hole.groove(offset) } else { none }
}

fn direction_of(hole: Shape) -> Direction {
  :lying_hole(direction) = hole.form else panic("a bore's holes lie across the view")
  direction
}

// The two ends and two walls of a hole's groove, unless it's always narrower than this.
pub fn groove_sides(hole: Shape, depths: Range, least_width: F64) -> List<Side> {
  (direction, widest) = (direction_of(hole), widest_groove(hole, depths) else return [])
  if widest.along(direction.other()).length() < least_width { return [] }

  narrowest = narrowest_groove(hole, depths) else Rect.between(widest.middle(), widest.middle())
  [1.0, -1.0].flat_map(outward => {
    wall = side_of(widest, direction, outward)
    places = wall.places.joined(side_of(narrowest, direction, outward).places)
    [Side { ..wall, places }, side_of(widest, direction.other(), outward)]
  })
}
