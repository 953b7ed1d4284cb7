// The part as one view sees it: shapes with an outline on the paper and a depth behind it.
import ./part { Axis, Block, Cuboid, Interval }
import ./plane { Direction, Point, Range, Rect, ranges_between }
import ./ray { Hit, Ray, Span, ticks_per_unit }

// `sign` is 1 if depth grows along the `away` axis, and -1 if it grows against it.
pub table View | across: Axis | up: Axis | away: Axis | sign: Int {
  front        | :x           | :z       | :y         | 1
  top          | :x           | :y       | :z         | -1
  right        | :y           | :z       | :x         | -1
}

pub fn range_of(interval: Interval) -> Range {
  Range { low: F64(interval.low), high: F64(interval.high) }
}

pub fn View.outline(self, cuboid: Cuboid) -> Rect {
  Rect { u: range_of(cuboid.along(@across)), v: range_of(cuboid.along(@up)) }
}

pub fn View.looking_along(axis: Axis) -> View {
  match axis {
    :x => :right
    :y => :front
    :z => :top
  }
}

fn View.depths(self, interval: Interval) -> Range { range_of(interval.signed(@sign)) }

pub type Form = added | removed

pub data Shape { form: Form, outline: Rect, depths: Range }

pub data Scene { shapes: List<Shape> }

pub fn Scene.new(view: View, blocks: [Block]) -> Scene {
  shapes = blocks.map(block => Shape {
    form: if block.action == :add { :added } else { :removed },
    outline: view.outline(block.cuboid),
    depths: view.depths(block.cuboid.along(view.away)),
  })

  Scene { shapes }
}

// Leaves out the shapes that no ray inside the area could meet.
pub fn Scene.within(self, area: Rect) -> Scene {
  Scene { shapes: @shapes.filter(shape => shape.outline.touches(area)) }
}

// The ranges from each side of a shape to the next, which divide the view into a grid.
pub fn Scene.bands(self, direction: Direction) -> List<Range> {
  sides = @shapes.map(shape => shape.outline.along(direction))
  ranges_between(sides.map(range => range.low) + sides.map(range => range.high))
}

pub fn Scene.cast(self, point: Point) -> Ray {
  var ray = Ray()
  for shape in @shapes {
    if not shape.outline.surrounds(point) { continue }
    match shape.form {
      :added => ray.add(shape.flat_span())
      :removed => ray.cut(shape.flat_span())
    }
  }

  ray
}

fn Shape.flat_span(self) -> Span {
  Span { near: Hit { depth: ticks(@depths.low) }, far: Hit { depth: ticks(@depths.high) } }
}

pub fn ticks(depth: F64) -> Int {
  (depth * F64(ticks_per_unit)).to_int() else panic("the reader bounds every coordinate")
}
