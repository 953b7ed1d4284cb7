// Where each view goes on the sheet. Paper is measured in millimeters, with `v` running down.
//
// The views are in third-angle projection: the top view is above the front, and the right view is
// beside it. The section takes the corner between them, and a strip down the right of the sheet is
// kept for text.
import ./part { Cuboid, Unit }
import ./plane { Point, Range, Rect }
import ./reader { Mistake }
import ./scale { Demand, Scale, largest_scale }
import ./scene { View }

pub table Paper | width: Int | height: Int {
  a4            | 297        | 210
  a3            | 420        | 297
  a2            | 594        | 420
  a1            | 841        | 594
  a0            | 1189       | 841
}

pub const border = 10
pub const strip_width = 90

// The room that's kept around the views for dimensions, marks and captions.
data Margins { before: Int, between: Int, after: Int }

const margins_across = Margins { before: 28, between: 30, after: 16 }
const margins_down = Margins { before: 16, between: 32, after: 30 }

fn Margins.total(self) -> Int { @before + @between + @after }

// Maps one view's points onto the paper.
pub data Placement { model: Rect, paper: Rect, mm_per_unit: F64 }

pub fn Placement.place(self, point: Point) -> Point {
  Point {
    u: @paper.u.low + (point.u - @model.u.low) * @mm_per_unit,
    v: @paper.v.high - (point.v - @model.v.low) * @mm_per_unit,
  }
}

// How far outside a view its own marks may go. The dimensions' figures begin beyond this.
pub const reach_outside_view = 9.0

pub data Layout { paper: Paper, scale: Scale, views: Map<View, Placement>, section: Placement }

// Uses the largest standard scale that fits, unless one is asked for.
pub fn Layout.new(
  bounds: Cuboid,
  section_view: View,
  unit: Unit,
  paper: Paper,
  asked: Scale?,
) -> Layout {
  (width, depth, height) = (bounds.x.length(), bounds.y.length(), bounds.z.length())
  columns = (width, max(depth, bounds.along(section_view.across).length()))
  rows = (max(depth, bounds.along(section_view.up).length()), height)
  room_across = paper.width - 2 * border - strip_width - margins_across.total()
  room_down = paper.height - 2 * border - margins_down.total()
  demands = [
    Demand { length: columns.0 + columns.1, unit, room_mm: room_across },
    Demand { length: rows.0 + rows.1, unit, room_mm: room_down },
  ]

  largest = largest_scale(demands)
  scale = asked else largest
  if not scale.fits(demands) {
    message = "the views don't fit on {paper.name.upper_ascii()} at {scale}, but do at {largest}"
    fail Mistake { line: none, message }
  }

  mm_per_unit = scale.mm_per_unit(unit)
  (left, right) = spread(margins_across, room_across, columns, mm_per_unit)
  (upper, lower) = spread(margins_down, room_down, rows, mm_per_unit)
  views = Map.of_pairs([
    (View.front, centered(View.front.outline(bounds), left, lower, mm_per_unit)),
    (View.top, centered(View.top.outline(bounds), left, upper, mm_per_unit)),
    (View.right, centered(View.right.outline(bounds), right, lower, mm_per_unit)),
  ])

  section = centered(section_view.outline(bounds), right, upper, mm_per_unit)
  Layout { paper, scale, views, section }
}

// The middles of two columns or rows, with the spare room shared evenly among the margins.
fn spread(margins: Margins, room: Int, lengths: (Int, Int), mm_per_unit: F64) -> (F64, F64) {
  (first, second) = (F64(lengths.0) * mm_per_unit, F64(lengths.1) * mm_per_unit)
  spare = (F64(room) - first - second) / 3.0
  start = F64(border + margins.before) + spare
  (start + first / 2.0, start + first + F64(margins.between) + spare + second / 2.0)
}

fn centered(model: Rect, u: F64, v: F64, mm_per_unit: F64) -> Placement {
  paper = Rect {
    u: Range.around(u, model.u.length() * mm_per_unit / 2.0),
    v: Range.around(v, model.v.length() * mm_per_unit / 2.0),
  }

  Placement { model, paper, mm_per_unit }
}
