// The curve where a horizontal hole and a vertical hole cut into each other, seen square to both.
import math { pi }
import ./plane { Circle, Point, Range, Rect, ranges_between }

// One quarter of that curve. Its parameter is the depth from the vertical hole's axis.
pub data Seam {
  center: Point,  // Where the two axes seem to cross.
  vertical_radius: F64,
  horizontal_radius: F64,
  offset: F64,     // The depth between the axes. Its sign makes no difference to what's seen.
  quarter: Point,  // Each coordinate is 1 or -1.
}

// If the axes meet, the far half of the curve is just behind the near half, and is left out.
pub fn Seam.extent(self) -> Range {
  both = Range.around(0.0, @vertical_radius).common(Range.around(@offset, @horizontal_radius))
  if @offset == 0.0 { Range { ..both, low: 0.0 } } else { both }
}

// The squares of how far each hole's wall is from its axis on the paper, at this depth.
fn Seam.squared_reach(self, depth: F64) -> Point {
  horizontal_depth = depth - @offset
  Point {
    u: (@vertical_radius - depth) * (@vertical_radius + depth),
    v: (@horizontal_radius - horizontal_depth) * (@horizontal_radius + horizontal_depth),
  }
}

pub fn Seam.point(self, depth: F64) -> Point {
  squared = @squared_reach(depth)
  Point {
    u: @center.u + @quarter.u * squared.u.sqrt(),
    v: @center.v + @quarter.v * squared.v.sqrt(),
  }
}

pub fn Seam.normal(self, depth: F64) -> Point {
  squared = @squared_reach(depth)
  u = @quarter.u * squared.u.sqrt() * (depth - @offset)
  v = -@quarter.v * squared.v.sqrt() * depth
  Point { u: u / u.hypot(v), v: v / u.hypot(v) }
}

pub fn Seam.bounds(self) -> Rect {
  corner = Point {
    u: @center.u + @quarter.u * @vertical_radius,
    v: @center.v + @quarter.v * @horizontal_radius,
  }

  Rect.between(@center, corner)
}

// Holes of different sizes can have seams that lie on one curve, if their axes meet.
fn Seam.covers(self, other: Seam) -> Bool {
  if @center != other.center or @quarter != other.quarter or @offset != other.offset {
    return false
  }

  if @offset != 0.0 { return self == other }
  (own, others) = (@squared_reach(0.0), other.squared_reach(0.0))
  own.u - own.v == others.u - others.v and own.u >= others.u
}

// One seam that runs along both, if they share a stretch.
pub fn Seam.joined(self, other: Seam) -> Seam? {
  if @covers(other) { return self }
  if other.covers(self) { return other }
  if not (@is_straight() and other.is_straight()) { return none }

  slope = @quarter.u * @quarter.v
  is_in_line = other.quarter.u * other.quarter.v == slope
    and other.center.v - @center.v == slope * (other.center.u - @center.u)
  (a, b) = (@bounds().u, other.bounds().u)
  if not is_in_line or a.high <= b.low or b.high <= a.low { return none }

  (low, high) = (min(a.low, b.low), max(a.high, b.high))
  Seam {
    center: Point { u: low, v: @center.v + slope * (low - @center.u) },
    vertical_radius: high - low,
    horizontal_radius: high - low,
    offset: 0.0,
    quarter: Point { u: 1.0, v: slope },
  }
}

// Equal holes whose axes meet have a seam that's a diagonal from its center.
fn Seam.is_straight(self) -> Bool { @offset == 0.0 and @vertical_radius == @horizontal_radius }

// This is zero where the point is on the curve, and changes sign across it.
pub fn Seam.side(self, point: Point) -> F64 {
  vertical = @vertical_radius.powi(2) - (point.u - @center.u).powi(2)
  horizontal = @horizontal_radius.powi(2) - (point.v - @center.v).powi(2)
  if @offset == 0.0 { return vertical - horizontal }
  (vertical + horizontal - @offset.powi(2)).powi(2) - 4.0 * vertical * horizontal
}

// Depths that crowd toward the ends of the range, where the point moves fastest.
pub fn spread_depths(range: Range, steps: Int) -> List<F64> {
  inner = List.filled_by(
    steps - 1,
    i => range.middle() - range.length() / 2.0 * (pi * F64(i + 1) / F64(steps)).cos(),
  )
  [range.low] + inner + [range.high]
}

fn Seam.turns(self) -> List<F64> { [0.0, @offset].filter(depth => @extent().surrounds(depth)) }

// Depths in order, which are close together wherever the curve is in the area, however small it is.
fn Seam.samples(self, area: Rect) -> List<F64> {
  extent = @extent()
  vertical = Circle { center: Point { u: @center.u, v: 0.0 }, radius: @vertical_radius }
  horizontal = Circle { center: Point { u: @center.v, v: @offset }, radius: @horizontal_radius }
  borders = [area.u.low, area.u.high].flat_map(u => vertical.meet_line(:vertical, u))
    + [area.v.low, area.v.high].flat_map(v => horizontal.meet_line(:vertical, v))
  cuts = borders.map(point => point.v).filter(depth => extent.surrounds(depth))

  var depths: List<F64> = [extent.low]
  for stretch in ranges_between(cuts + @turns() + [extent.low, extent.high]) {
    steps = if area.surrounds(@point(stretch.middle())) { 16 } else { 1 }
    depths.extend(spread_depths(stretch, steps)[1..])
  }

  depths
}

// The curve may touch a track between two samples, or cross it and come back. One of them is then
// nearer to it than its neighbors, and this finds the bottom of each such dip.
fn Seam.dips(self, samples: [F64], side: fn(Point) -> F64) -> List<F64> {
  values = samples.map(depth => side(@point(depth)))
  var dips = List<F64>()
  for i, value in values {
    (before, after, sign) = (max(i - 1, 0), min(i + 1, values.size - 1), 1.0.copysign(value))
    if sign * values[before] < value.abs() or sign * values[after] < value.abs() { continue }
    var range = Range { low: samples[before], high: samples[after] }
    for _ in 0..24 {
      inner = Range.around(range.middle(), range.length() / 20.0)
      if sign * side(@point(inner.low)) < sign * side(@point(inner.high)) {
        range.high = inner.high
      } else {
        range.low = inner.low
      }
    }

    dips.push(range.middle())
  }

  dips
}

// The depths at which `side` changes sign, for a track that lies in this area. Those at which the
// curve ends, turns back or dips are included, since it can touch the track without crossing it.
pub fn Seam.meetings(self, area: Rect, side: fn(Point) -> F64) -> List<F64> {
  (extent, coarse) = (@extent(), @samples(area))
  dips = @dips(coarse, side)
  samples = (coarse + dips).sorted_by(depth => depth)
  is_below = samples.map(depth => side(@point(depth)) < 0.0)

  // A dip at an end or a turn is only found roughly, and would leave a speck beside it.
  exact = @turns() + [extent.low, extent.high]
  var found =
    exact + dips.filter(dip => exact.all(at => (dip - at).abs() > extent.length() / 1000.0))

  // Near an end, the least change of depth moves the point too far for a piece to be examined.
  blur = 64.0 * F64.epsilon() * (@offset + @vertical_radius + @horizontal_radius)
  for i in 1..samples.size {
    if is_below[i - 1] == is_below[i] { continue }
    var range = Range { low: samples[i - 1], high: samples[i] }
    for _ in 0..50 {
      middle = range.middle()
      if (side(@point(middle)) < 0.0) == is_below[i] {
        range.high = middle
      } else {
        range.low = middle
      }
    }

    if exact.all(at => (range.middle() - at).abs() > blur) { found.push(range.middle()) }
  }

  found
}
