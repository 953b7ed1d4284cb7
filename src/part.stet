// A part as its inventor describes it. X runs to the right, Y to the back and Z up.

// Curved edges are worked out in floating point, which needs a bound to stay precise.
pub const max_number = 1_000_000

pub type Coordinate = Int where -max_number <= it <= max_number
pub type Length = Int where 1 <= it <= max_number

pub const nanometers_per_mm = 1_000_000

pub table Unit | nanometers: Int | title: Str {
  mm           | 1_000_000       | "MILLIMETERS"
  inch         | 25_400_000      | "INCHES"
  thou         | 25_400          | "0.001 INCH"
}

// Positions along an axis are measured from its datum, which is that side of the finished part.
pub table Axis | datum: Str {
  x            | "LEFT"
  y            | "FRONT"
  z            | "BOTTOM"
}

pub fn Axis.measured_from(self) -> Text { "{@name.upper_ascii()} FROM {@datum}" }

// In the order X, Y, Z.
pub fn Axis.others(self) -> (Axis, Axis) {
  match self {
    :x => (:y, :z)
    :y => (:x, :z)
    :z => (:x, :y)
  }
}

pub data Interval { low: Int, high: Int }

pub fn Interval.length(self) -> Int { @high - @low }

// The same interval on an axis that's reversed if the sign is negative.
pub fn Interval.signed(self, sign: Int) -> Interval {
  if sign < 0 { Interval { low: -@high, high: -@low } } else { self }
}

pub data Cuboid { x: Interval, y: Interval, z: Interval }

pub fn Cuboid.along(self, axis: Axis) -> Interval {
  match axis {
    :x => @x
    :y => @y
    :z => @z
  }
}

pub fn Cuboid.with_side(self, axis: Axis, side: Interval) -> Cuboid {
  match axis {
    :x => Cuboid { ..self, x: side }
    :y => Cuboid { ..self, y: side }
    :z => Cuboid { ..self, z: side }
  }
}

pub type Action = add | cut

pub data Block { line: Int, action: Action, cuboid: Cuboid }

// The side that a drill comes from. `heading` is 1 if it then travels up its axis, and -1 if down.
pub table DrillSide | axis: Axis | heading: Int {
  top               | :z         | -1
  bottom            | :z         | 1
  front             | :y         | 1
  back              | :y         | -1
  right             | :x         | -1
  left              | :x         | 1
}

pub data Drill {
  line: Int,
  diameter: Length,
  side: DrillSide,
  at: (Coordinate, Coordinate),  // The center on the other two axes, in the order X, Y, Z.
  depth: Length?,                // This is none for a hole that goes all the way through.
}

// What a drill really cuts. `extent` is on the drill's axis.
pub data Hole { drill: Drill, extent: Interval, is_through: Bool }

// What the title block can be told.
pub type Field = title | material | author | date | number

pub data Part {
  fields: Map<Field, Text> = Map(),
  unit: Unit = :mm,
  blocks: List<Block> = [],  // A later block overrides an earlier one where they overlap.
  drills: List<Drill> = [],  // These come after all the blocks.
}
