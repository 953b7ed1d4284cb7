// A part as its inventor describes it. X runs to the right, Y to the back and Z up.

// Curved edges are worked out in floating point, which needs a bound to stay precise.
pub const max_number = 1_000_000

pub type Coordinate = Int where -max_number <= it <= max_number
pub type Length = Int where 1 <= it <= max_number

pub const nanometers_per_mm = 1_000_000

pub table Unit | nanometers: Int | title: Str {
  mm           | 1_000_000       | "MILLIMETERS"
  inch         | 25_400_000      | "INCHES"
  thou         | 25_400          | "0.001 INCH"
}

pub type Axis = x | y | z

pub data Interval { low: Int, high: Int }

pub fn Interval.length(self) -> Int { @high - @low }

pub data Cuboid { x: Interval, y: Interval, z: Interval }

pub fn Cuboid.along(self, axis: Axis) -> Interval {
  match axis {
    :x => @x
    :y => @y
    :z => @z
  }
}

pub type Action = add | cut

pub data Block { action: Action, cuboid: Cuboid }

pub data Part {
  blocks: List<Block> = [],  // A later block overrides an earlier one where they overlap.
}
