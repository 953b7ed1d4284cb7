// Flat geometry. In a view, `u` runs to the right and `v` runs up, in the model's units.

pub type Direction = horizontal | vertical

pub fn Direction.other(self) -> Direction {
  if self == :horizontal { :vertical } else { :horizontal }
}

pub data Point { u: F64, v: F64 }

// The point that's `along` in this direction, and `across` in the other.
pub fn Direction.point(self, along: F64, across: F64) -> Point {
  if self == :horizontal { Point { u: along, v: across } } else { Point { u: across, v: along } }
}

pub fn Point.along(self, direction: Direction) -> F64 {
  if direction == :horizontal { @u } else { @v }
}

pub fn Point.moved(self, heading: Point, distance: F64) -> Point {
  Point { u: @u + heading.u * distance, v: @v + heading.v * distance }
}

pub fn Point.distance(self, other: Point) -> F64 { (@u - other.u).hypot(@v - other.v) }

pub data Range { low: F64, high: F64 }

pub fn Range.around(middle: F64, reach: F64) -> Range {
  Range { low: middle - reach, high: middle + reach }
}

pub fn Range.middle(self) -> F64 { (@low + @high) / 2.0 }
pub fn Range.length(self) -> F64 { @high - @low }
pub fn Range.surrounds(self, value: F64) -> Bool { @low < value < @high }
pub fn Range.touches(self, other: Range) -> Bool { @low <= other.high and other.low <= @high }

pub fn Range.overlaps(self, other: Range) -> Bool { @low < other.high and other.low < @high }

// How far the value is outside it.
pub fn Range.distance(self, value: F64) -> F64 { max(max(@low - value, value - @high), 0.0) }

// The ranges have to touch.
pub fn Range.common(self, other: Range) -> Range {
  Range { low: max(@low, other.low), high: min(@high, other.high) }
}

// The shortest range that takes in both.
pub fn Range.joined(self, other: Range) -> Range {
  Range { low: min(@low, other.low), high: max(@high, other.high) }
}

pub fn Range.grown(self, margin: F64) -> Range {
  Range { low: @low - margin, high: @high + margin }
}

// The fewest ranges that cover the same values, in order.
pub fn merge_ranges(ranges: [Range]) -> List<Range> {
  var merged = List<Range>()
  for range in ranges.sorted_by(each => each.low) {
    if merged.last() is some(last) and last.touches(range) {
      merged[merged.size - 1].high = max(last.high, range.high)
    } else {
      merged.push(range)
    }
  }

  merged
}

// What's left of it once these are taken away, in order.
pub fn Range.without(self, lost: [Range]) -> List<Range> {
  var left = List<Range>(), low = @low
  for range in merge_ranges(lost) {
    high = min(range.low, @high)
    if low < high { left.push(Range { low, high }) }
    low = max(low, range.high)
  }

  if low < @high { left.push(Range { low, high: @high }) }
  left
}

// The ranges from each of these values to the next larger one.
pub fn ranges_between(values: [F64]) -> List<Range> {
  in_order = values.sorted_by(value => value)
  var ranges = List<Range>()
  for i in 1..in_order.size {
    if in_order[i - 1] < in_order[i] {
      ranges.push(Range { low: in_order[i - 1], high: in_order[i] })
    }
  }

  ranges
}

pub data Rect { u: Range, v: Range }

pub fn Rect.between(a: Point, b: Point) -> Rect {
  Rect {
    u: Range { low: min(a.u, b.u), high: max(a.u, b.u) },
    v: Range { low: min(a.v, b.v), high: max(a.v, b.v) },
  }
}

pub fn Rect.along(self, direction: Direction) -> Range {
  if direction == :horizontal { @u } else { @v }
}

pub fn Rect.surrounds(self, point: Point) -> Bool {
  @u.surrounds(point.u) and @v.surrounds(point.v)
}

// This takes in the left and bottom sides, so just one of two rectangles that adjoin holds a point.
pub fn Rect.holds(self, point: Point) -> Bool {
  @u.low <= point.u < @u.high and @v.low <= point.v < @v.high
}

pub fn Rect.touches(self, other: Rect) -> Bool { @u.touches(other.u) and @v.touches(other.v) }

// The rectangles have to touch.
pub fn Rect.common(self, other: Rect) -> Rect {
  Rect { u: @u.common(other.u), v: @v.common(other.v) }
}

pub fn Rect.grown(self, margin: F64) -> Rect { Rect { u: @u.grown(margin), v: @v.grown(margin) } }

pub fn Rect.middle(self) -> Point { Point { u: @u.middle(), v: @v.middle() } }

pub data Circle { center: Point, radius: F64 }

pub fn Circle.inside(square: Rect) -> Circle {
  Circle { center: square.middle(), radius: square.u.length() / 2.0 }
}

pub fn Circle.bounds(self) -> Rect { Rect.between(@center, @center).grown(@radius) }

pub fn Circle.surrounds(self, point: Point) -> Bool { @center.distance(point) < @radius }

// Half the length of the chord that's this far from the center.
pub fn Circle.half_chord(self, offset: F64) -> F64? {
  if offset.abs() > @radius { return none }
  ((@radius - offset) * (@radius + offset)).sqrt()
}

// Where the rim meets the line that runs in this direction.
pub fn Circle.meet_line(self, direction: Direction, at: F64) -> List<Point> {
  reach = @half_chord(at - @center.along(direction.other())) else return []
  middle = @center.along(direction)
  [direction.point(middle - reach, at), direction.point(middle + reach, at)]
}

// Where the rims meet. If they only touch, the two points are the same.
pub fn Circle.meet_circle(self, other: Circle) -> List<Point> {
  gap = Point { u: other.center.u - @center.u, v: other.center.v - @center.v }
  squared = gap.u * gap.u + gap.v * gap.v
  (sum, difference) = (@radius + other.radius, @radius - other.radius)
  if squared == 0.0 or squared > sum * sum or squared < difference * difference { return [] }

  foot = @center.moved(gap, (squared + sum * difference) / (2.0 * squared))
  reach = ((sum * sum - squared) * (squared - difference * difference)).sqrt() / (2.0 * squared)
  side = Point { u: -gap.v, v: gap.u }
  [foot.moved(side, reach), foot.moved(side, -reach)]
}

test "ranges that touch or nest are merged" {
  ranges = [
    Range.around(9.0, 1.0),
    Range.around(2.0, 2.0),
    Range.around(2.0, 1.0),
    Range.around(5.0, 1.0),
  ]
  expect merge_ranges(ranges) == [Range { low: 0.0, high: 6.0 }, Range { low: 8.0, high: 10.0 }]
}

test "taking ranges away leaves what's between them, and nothing that's empty" {
  whole = Range { low: 0.0, high: 10.0 }
  lost = [Range.around(12.0, 1.0), Range.around(5.0, 1.0), Range.around(0.0, 2.0)]
  expect whole.without(lost) == [Range { low: 2.0, high: 4.0 }, Range { low: 6.0, high: 10.0 }]
  expect whole.without([]) == [whole] and whole.without([whole]).is_empty()
}
