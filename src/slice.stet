// Where the part is cut for its section. A slice is parallel to one of the views, and is at a whole
// number of quarters of a unit.
import ./plane { Range }
import ./scene { View }

// `quarters` is its depth, which grows away from the viewer.
pub data Slice { view: View, quarters: Int }

pub fn Slice.depth(self) -> F64 { from_quarters(@quarters) }

// Where it is on the axis that its view looks along, in the description's coordinates.
pub fn Slice.position(self) -> F64 { from_quarters(@position_in_quarters()) }

pub fn Slice.position_in_quarters(self) -> Int { @quarters * @view.sign }

// The part of a range on that axis that lies behind the slice, and so is left in the section.
pub fn Slice.behind(self, range: Range) -> Range {
  if @view.sign > 0 {
    Range { ..range, low: @position() }
  } else {
    Range { ..range, high: @position() }
  }
}

pub fn from_quarters(quarters: Int) -> F64 { F64(quarters) / 4.0 }

test "a slice's position runs along its axis, and what's behind it is away from the viewer" {
  whole = Range { low: 0.0, high: 10.0 }
  (front, top) = (Slice { view: :front, quarters: 9 }, Slice { view: :top, quarters: -9 })
  expect front.position() == 2.25 and front.behind(whole) == Range { low: 2.25, high: 10.0 }
  expect top.position() == 2.25 and top.behind(whole) == Range { low: 0.0, high: 2.25 }
}
