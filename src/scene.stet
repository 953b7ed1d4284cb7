// The part as one view sees it: shapes with an outline on the paper and a depth behind it.
import ./part { Axis, Block, Cuboid, Drill, Hole, Interval }
import ./plane { Circle, Direction, Point, Range, Rect, ranges_between }
import ./ray { Hit, Ray, Span, Wall, is_all_flat, is_solid, ticks_per_unit }

// `sign` is 1 if depth grows along the `away` axis, and -1 if it grows against it.
pub table View | across: Axis | up: Axis | away: Axis | sign: Int {
  front        | :x           | :z       | :y         | 1
  top          | :x           | :y       | :z         | -1
  right        | :y           | :z       | :x         | -1
}

pub fn range_of(interval: Interval) -> Range {
  Range { low: F64(interval.low), high: F64(interval.high) }
}

pub fn View.outline(self, cuboid: Cuboid) -> Rect {
  Rect { u: range_of(cuboid.along(@across)), v: range_of(cuboid.along(@up)) }
}

pub fn View.looking_along(axis: Axis) -> View {
  match axis {
    :x => :right
    :y => :front
    :z => :top
  }
}

// How an axis runs on the paper. It can't be the one that the view looks along.
pub fn View.direction_of(self, axis: Axis) -> Direction {
  if axis == @across { :horizontal } else { :vertical }
}

pub fn View.depths(self, interval: Interval) -> Range { range_of(interval.signed(@sign)) }

// How far to each side of a possible edge its two rays are cast, in the model's units.
pub const probe_offset = 0.000001

// Along its middle, or crest, a lying hole's wall is square to the view, and runs into a flat face
// at that depth with no edge. So it counts as flat this far to each side.
const crest_reach = 2.0 * probe_offset

// The hole as it's seen from its end.
pub fn circle_of(drill: Drill) -> Circle {
  Circle {
    center: Point { u: F64(drill.at.0), v: F64(drill.at.1) },
    radius: F64(drill.diameter) / 2.0,
  }
}

pub type Form =
  | added
  | removed
  | sliced_off   // What a section takes away.
  | facing_hole  // It's seen from its end.
  | lying_hole(Direction)

// A hole is the cylinder that just fits in its outline and depths.
pub data Shape { form: Form, outline: Rect, depths: Range }

pub fn Shape.facing_circle(self) -> Circle { Circle.inside(@outline) }

// The cross section of a hole that lies in this direction, with `u` across it and `v` in depth.
pub fn Shape.lying_circle(self, direction: Direction) -> Circle {
  center = Point { u: @outline.along(direction.other()).middle(), v: @depths.middle() }
  Circle { center, radius: @depths.length() / 2.0 }
}

// The rectangle that a lying hole takes out of a plane that's this far in depth from its axis. It
// has no width if the plane only touches the hole.
pub fn Shape.groove(self, offset: F64) -> Rect? {
  :lying_hole(direction) = @form else return none
  circle = @lying_circle(direction)
  width = Range.around(circle.center.u, try circle.half_chord(offset))
  length = @outline.along(direction)
  Rect.between(direction.point(length.low, width.low), direction.point(length.high, width.high))
}

pub fn View.block_shape(self, block: Block) -> Shape {
  Shape {
    form: if block.action == :add { :added } else { :removed },
    outline: @outline(block.cuboid),
    depths: @depths(block.cuboid.along(@away)),
  }
}

pub fn View.hole_shape(self, hole: Hole) -> Shape {
  axis = hole.drill.side.axis
  form: Form = if axis == @away {
    :facing_hole
  } else if axis == @across {
    :lying_hole(:horizontal)
  } else {
    :lying_hole(:vertical)
  }

  outline = Rect { u: hole_range(hole, @across), v: hole_range(hole, @up) }
  away = hole_range(hole, @away)
  Shape { form, outline, depths: Range.around(away.middle() * F64(@sign), away.length() / 2.0) }
}

fn hole_range(hole: Hole, axis: Axis) -> Range {
  end_view = View.looking_along(hole.drill.side.axis)
  if axis == end_view.away { return range_of(hole.extent) }
  circle_of(hole.drill)
    .bounds()
    .along(if axis == end_view.across { :horizontal } else { :vertical })
}

pub data Scene { shapes: List<Shape> }

pub fn Scene.new(view: View, blocks: [Block], holes: [Hole] = []) -> Scene {
  claim if holes.is_empty() {
    every shape in result.shapes { shape.form is :added | :removed }
  }

  Scene {
    shapes: blocks.map(block => view.block_shape(block)) + holes.map(hole => view.hole_shape(hole)),
  }
}

// Leaves out the shapes that no ray inside the area could meet.
pub fn Scene.within(self, area: Rect) -> Scene {
  Scene { shapes: @shapes.filter(shape => shape.outline.touches(area)) }
}

// The ranges from each side of a shape to the next, which divide the view into a grid.
pub fn Scene.bands(self, direction: Direction) -> List<Range> {
  sides = @shapes.map(shape => shape.outline.along(direction))
  ranges_between(sides.map(range => range.low) + sides.map(range => range.high))
}

// Only a straight track can run along a crest, so the rays beside a curve don't flatten them.
pub fn Scene.cast(self, point: Point, flattens_crests: Bool = true) -> Ray {
  claim if meets_only_flats(@shapes, point) { is_all_flat(result.spans) }
  claim if meets_only_flats(@shapes, point) {
    every depth: Int {
      is_solid(result.spans, depth) == has_material(@shapes, point, depth)
    }
  }

  var ray = Ray()
  for shape in @shapes {
    if not shape.outline.holds(point) { continue }
    match shape.form {
      :added => ray.add(shape.flat_span())
      :removed => ray.cut(shape.flat_span())
      :sliced_off => ray.cut(Span {
        ..shape.flat_span(),
        far: Hit { depth: ticks(shape.depths.high), surface: :sliced },
      })
      :facing_hole => if shape.facing_circle().surrounds(point) { ray.cut(shape.flat_span()) }
      :lying_hole(direction) => if shape.round_span(direction, point, flattens_crests)
          is some(span) {
        ray.cut(span)
      }
    }
  }

  ray
}

// Whether the line of sight stays clear of the slice and of the holes that lie across it.
pub spec fn meets_only_flats(shapes: [Shape], point: Point) -> Bool {
  every shape in shapes {
    shape.form is :added | :removed | :facing_hole or not is_over(shape.outline, point)
  }
}

// A joint belongs to the shape above it or to its right, so shapes that touch leave no crack.
spec fn is_over(outline: Rect, point: Point) -> Bool {
  outline.u.low <= point.u < outline.u.high and outline.v.low <= point.v < outline.v.high
}

// The last shape that reaches a place decides it. This leaves out lying holes.
pub spec fn has_material(shapes: [Shape], point: Point, depth: Int) -> Bool {
  last = shapes.last() else return false
  is_reached = is_over(last.outline, point)
    and (last.form != :facing_hole or last.facing_circle().surrounds(point))
    and ticks(last.depths.low) <= depth < ticks(last.depths.high)
  if is_reached {
    last.form == :added
  } else {
    has_material(shapes[..shapes.size - 1], point, depth)
  }
}

fn Shape.flat_span(self) -> Span {
  Span { near: Hit.flat(ticks(@depths.low)), far: Hit.flat(ticks(@depths.high)) }
}

// A lying hole is taken to be smaller by a little more than any rounding error, so that the sliver
// of material between it and a face or a hole that it just touches is always there.
const sliver_ticks = 16

// Where the ray at this point crosses a lying hole, unless it only grazes it.
fn Shape.round_span(self, direction: Direction, point: Point, flattens_crest: Bool) -> Span? {
  circle = @lying_circle(direction)
  offset = point.along(direction.other()) - circle.center.u

  sag = ticks(offset * offset / (circle.radius + try circle.half_chord(offset))) + sliver_ticks
  var span = @flat_span()
  span.near.depth += sag
  span.far.depth -= sag
  if span.near.depth >= span.far.depth { return none }

  if flattens_crest and offset.abs() < crest_reach { return span }

  wall = Wall {
    is_upright: direction == :vertical,
    middle: ticks(circle.center.u),
    depth: ticks(circle.center.v),
    radius: ticks(circle.radius),
    is_far: false,
  }

  span.near.surface = :wall(wall)
  span.far.surface = :wall(Wall { ..wall, is_far: true })
  span
}

pub fn ticks(depth: F64) -> Int {
  (depth * F64(ticks_per_unit)).to_int() else panic("the reader bounds every coordinate")
}
