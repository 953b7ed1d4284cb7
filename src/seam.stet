// The curve where a level hole and an upright hole cut into each other, seen square to both.
import math { pi }
import ./plane { Point, Range, Rect }

// One quarter of that curve. Its parameter is the depth from the upright hole's axis.
pub data Seam {
  center: Point,  // Where the two axes seem to cross.
  upright_radius: F64,
  level_radius: F64,
  offset: F64,     // The depth between the axes. Its sign makes no difference to what's seen.
  quarter: Point,  // Each coordinate is 1 or -1.
}

// If the axes meet, the far half of the curve is just behind the near half, and is left out.
pub fn Seam.extent(self) -> Range {
  both = Range.around(0.0, @upright_radius).common(Range.around(@offset, @level_radius))
  if @offset == 0.0 { Range { ..both, low: 0.0 } } else { both }
}

// The squares of how far each hole's wall is from its axis on the paper, at this depth.
fn Seam.squared_reach(self, depth: F64) -> Point {
  level_depth = depth - @offset
  Point {
    u: (@upright_radius - depth) * (@upright_radius + depth),
    v: (@level_radius - level_depth) * (@level_radius + level_depth),
  }
}

pub fn Seam.point(self, depth: F64) -> Point {
  squared = @squared_reach(depth)
  Point {
    u: @center.u + @quarter.u * squared.u.sqrt(),
    v: @center.v + @quarter.v * squared.v.sqrt(),
  }
}

pub fn Seam.normal(self, depth: F64) -> Point {
  squared = @squared_reach(depth)
  u = @quarter.u * squared.u.sqrt() * (depth - @offset)
  v = -@quarter.v * squared.v.sqrt() * depth
  Point { u: u / u.hypot(v), v: v / u.hypot(v) }
}

pub fn Seam.bounds(self) -> Rect {
  corner = Point {
    u: @center.u + @quarter.u * @upright_radius,
    v: @center.v + @quarter.v * @level_radius,
  }

  Rect.between(@center, corner)
}

// Holes of different sizes can have seams that lie on one curve, if their axes meet.
pub fn Seam.covers(self, other: Seam) -> Bool {
  if @center != other.center or @quarter != other.quarter or @offset != other.offset {
    return false
  }

  if @offset != 0.0 { return self == other }
  (own, others) = (@squared_reach(0.0), other.squared_reach(0.0))
  own.u - own.v == others.u - others.v and own.u >= others.u
}

// This is zero where the point is on the curve, and changes sign across it.
pub fn Seam.side(self, point: Point) -> F64 {
  upright = @upright_radius.powi(2) - (point.u - @center.u).powi(2)
  level = @level_radius.powi(2) - (point.v - @center.v).powi(2)
  if @offset == 0.0 { return upright - level }
  (upright + level - @offset.powi(2)).powi(2) - 4.0 * upright * level
}

// Depths that crowd toward the ends of the range, where the point moves fastest.
pub fn spread_depths(range: Range, steps: Int) -> List<F64> {
  inner = List.filled_by(
    steps - 1,
    i => range.middle() - range.length() / 2.0 * (pi * F64(i + 1) / F64(steps)).cos(),
  )
  [range.low] + inner + [range.high]
}

// The depths at which `side` changes sign, and those at which the curve ends or turns back, since
// it can touch another track there without crossing it.
pub fn Seam.meetings(self, side: fn(Point) -> F64) -> List<F64> {
  extent = @extent()
  turns = [0.0, @offset].filter(depth => extent.surrounds(depth))
  samples = (spread_depths(extent, 48) + turns).sorted_by(depth => depth)
  is_below = samples.map(depth => side(@point(depth)) < 0.0)
  var found = turns + [extent.low, extent.high]
  for i in 1..samples.size {
    if is_below[i - 1] == is_below[i] { continue }
    var range = Range { low: samples[i - 1], high: samples[i] }
    for _ in 0..50 {
      middle = range.middle()
      if (side(@point(middle)) < 0.0) == is_below[i] {
        range.high = middle
      } else {
        range.low = middle
      }
    }

    found.push(range.middle())
  }

  found
}
