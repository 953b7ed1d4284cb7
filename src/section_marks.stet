// The section's hatching, and the marks beside another view that show where it was cut.
import ./canvas { Canvas, Lettering }
import ./layout { Layout, Placement }
import ./plane { Direction, Point, Rect }
import ./scene { View }
import ./section { Section }
import ./slice { Slice }

const hatch_spacing = 3.2

pub fn draw_hatching(edit canvas: Canvas, placement: Placement, section: Section) {
  for (from, to) in section.hatching(hatch_spacing / placement.mm_per_unit) {
    canvas.line(:hatching, placement.place(from), placement.place(to))
  }
}

// How far outside its view the line at each end of the cutting plane starts and stops.
const inner_gap = 4.0
const outer_gap = 11.0

const letter_distance = 10.0  // From the line to the middle of its letter, past the arrow.
const letter_reach = 2.0      // The room that's kept to each side of that middle.

// How far a mark and its letter stick out of their view.
pub const marks_reach = outer_gap + letter_reach

// One end of the cutting plane's line, and the way that the section looks from there, on paper.
pub data PlaneEnd { inner: Point, outer: Point, heading: Point }

pub fn marked_view(slice: Slice) -> View {
  if slice.view == :top { :front } else { :top }
}

// Only the ends are drawn, since a line across the view could be taken for an edge.
pub fn plane_ends(layout: Layout, slice: Slice) -> List<PlaneEnd> {
  (direction, heading) = match slice.view {
    :front => (Direction.horizontal, Point { u: 0.0, v: -1.0 })
    :right => (Direction.vertical, Point { u: -1.0, v: 0.0 })
    :top => (Direction.horizontal, Point { u: 0.0, v: 1.0 })
  }

  placement = layout.views[marked_view(slice)]
  across = placement.place(direction.point(0.0, slice.position())).along(direction.other())
  sides = placement.paper.along(direction)
  (near, far) = (sides.grown(inner_gap), sides.grown(outer_gap))
  [(near.low, far.low), (near.high, far.high)].map(((inner, outer)) => {
    PlaneEnd {
      inner: direction.point(inner, across),
      outer: direction.point(outer, across),
      heading,
    }
  })
}

// The paper that it takes, with its arrow and its letter.
pub fn PlaneEnd.area(self) -> Rect {
  Rect.between(@inner, @outer.moved(@heading, letter_distance + letter_reach)).grown(letter_reach)
}

// The letter goes at the arrow's tip, or beside the arrow if that gets it off a figure's leader or
// a dimension's number. It may have to stay on a leader, but never on a number.
fn PlaneEnd.letter(self, leaders: [Rect], numbers: [Rect]) -> Point {
  tip = @outer.moved(@heading, letter_distance)
  beside = Rect.between(@inner, @outer).middle()
  places = ([tip] + List.filled_by(19, i => beside.moved(@heading, 3.0 + 0.5 * F64(i)))).filter(
    at => is_letter_clear(at, numbers)
  )
  first = places.first() else panic("the nearest place is nearer to the view than any number")
  places.first_where(at => is_letter_clear(at, leaders)) else first
}

fn is_letter_clear(at: Point, areas: [Rect]) -> Bool {
  not areas.any(area => area.grown(Lettering.caption.size / 2.0).surrounds(at))
}

pub fn draw_plane_end(edit canvas: Canvas, end: PlaneEnd, leaders: [Rect], numbers: [Rect]) {
  canvas.polyline(:cutting_plane, [end.inner, end.outer, end.outer.moved(end.heading, 4.0)])
  canvas.arrow(end.outer.moved(end.heading, 7.0), end.heading)
  letter = end.letter(leaders, numbers)
  canvas.label(:caption, Point { ..letter, v: letter.v + 1.4 }, :middle, "A")
}
