// The straight sides of a cavity in a slice.
import ./plane { Direction, Range, Rect, merge_ranges }

// `outward` is 1 if the cavity is below it or to its left, or else -1. A hole's wall moves with the
// depth, so it may be anywhere in `places`.
pub data Side { direction: Direction, places: Range, extent: Range, outward: F64 }

pub fn side_of(area: Rect, direction: Direction, outward: F64) -> Side {
  across = area.along(direction.other())
  at = if outward > 0.0 { across.high } else { across.low }
  Side { direction, places: Range.around(at, 0.0), extent: area.along(direction), outward }
}

// Joins those that run on from one another, since a square may lie across the joint.
pub fn merge_sides(sides: [Side]) -> List<Side> {
  in_order = sides.sorted_by(Side.line)
  var merged = List<Side>()
  for group in in_order.chunks_by(Side.line) {
    for extent in merge_ranges(group.map(side => side.extent)) {
      merged.push(Side { ..group[0], extent })
    }
  }

  merged
}

fn Side.line(self) -> (Int, F64, F64, F64) {
  (Int(@direction), @outward, @places.low, @places.high)
}
