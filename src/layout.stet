// Where each view goes on the sheet. Paper is measured in millimeters, with `v` running down.
//
// The views are in third-angle projection: the top view is above the front, and the right view is
// beside it. The section takes the corner between them, and a strip down the right of the sheet is
// kept for text.
import ./part { Cuboid, Unit }
import ./plane { Point, Range, Rect }
import ./reader { Mistake }
import ./scale { Demand, Scale, largest_scale }
import ./scene { View }
import ./sights { Panel }

pub table Paper | width: Int | height: Int {
  a4            | 297        | 210
  a3            | 420        | 297
  a2            | 594        | 420
  a1            | 841        | 594
  a0            | 1189       | 841
}

pub const border = 10
pub const strip_width = 90

// The room that's kept around the views for dimensions, marks and captions.
pub data Margins { before: Int, between: Int, after: Int }

const margins_across = Margins { before: 28, between: 30, after: 16 }
pub const margins_down = Margins { before: 16, between: 32, after: 30 }

fn Margins.total(self) -> Int { @before + @between + @after }

pub data Spacing { across: Margins = margins_across, down: Margins = margins_down }

// Maps one view's points onto the paper.
pub data Placement { model: Rect, paper: Rect, mm_per_unit: F64 }

pub fn Placement.place(self, point: Point) -> Point {
  Point {
    u: @paper.u.low + (point.u - @model.u.low) * @mm_per_unit,
    v: @paper.v.high - (point.v - @model.v.low) * @mm_per_unit,
  }
}

// How far outside a view its own marks may go. The dimensions' numbers begin beyond this.
pub const reach_outside_view = 9.0

pub data Layout { paper: Paper, scale: Scale, views: Map<View, Placement>, section: Placement }

// Uses the largest standard scale that fits, unless one is asked for.
pub fn Layout.new(
  bounds: Cuboid,
  section_view: View,
  unit: Unit,
  paper: Paper,
  asked: Scale?,
) -> Layout {
  page = Page { bounds, section_view, unit, paper }
  demands = page.demands()
  largest = largest_scale(demands)
  scale = asked else largest
  if not scale.fits(demands) {
    message = "the views don't fit on {paper.name.upper_ascii()} at {scale}, but do at {largest}"
    fail Mistake { line: none, message }
  }

  page.layout(scale)
}

// Where the strip for text begins.
pub fn Layout.strip_left(self) -> F64 { F64(@paper.width - border - strip_width) }

// The right side of each column of views.
pub fn Layout.column_ends(self) -> [F64; 2] {
  [@views[:top].paper.u.high, max(@views[:right].paper.u.high, @section.paper.u.high)]
}

// What a layout is made from, besides its scale and its spacing.
pub data Page { bounds: Cuboid, section_view: View, unit: Unit, paper: Paper }

// The widths of the two columns of views, in the model's units.
fn Page.columns(self) -> (Int, Int) {
  (@bounds.x.length(), max(@bounds.y.length(), @bounds.along(@section_view.across).length()))
}

fn Page.rows(self) -> (Int, Int) {
  (max(@bounds.y.length(), @bounds.along(@section_view.up).length()), @bounds.z.length())
}

pub fn Page.demands(self, spacing: Spacing = Spacing {}) -> List<Demand> {
  (columns, rows) = (@columns(), @rows())
  room_across = @paper.width - 2 * border - strip_width - spacing.across.total()
  room_down = @paper.height - 2 * border - spacing.down.total()
  [
    Demand { length: columns.0 + columns.1, unit: @unit, room_mm: room_across },
    Demand { length: rows.0 + rows.1, unit: @unit, room_mm: room_down },
  ]
}

// The scale has to fit the demands.
pub fn Page.layout(self, scale: Scale, spacing: Spacing = Spacing {}) -> Layout {
  (bounds, demands, mm_per_unit) = (@bounds, @demands(spacing), scale.mm_per_unit(@unit))
  (left, right) = middles_along(spacing.across, demands[0].room_mm, @columns(), mm_per_unit)
  (upper, lower) = middles_along(spacing.down, demands[1].room_mm, @rows(), mm_per_unit)
  views = Map.of_pairs([
    (View.front, centered(View.front.outline(bounds), left, lower, mm_per_unit)),
    (View.top, centered(View.top.outline(bounds), left, upper, mm_per_unit)),
    (View.right, centered(View.right.outline(bounds), right, lower, mm_per_unit)),
  ])

  section = centered(@section_view.outline(bounds), right, upper, mm_per_unit)
  Layout { paper: @paper, scale, views, section }
}

// How far marks and figures stick out of the left and right columns of views, and out of the upper
// and lower rows.
pub data Overhangs { right: [F64; 2], above: [F64; 2], below: [F64; 2] }

// The areas are above or to the right of their panels.
pub fn Layout.overhangs(self, areas: [(Panel, Rect)]) -> Overhangs {
  column_ends = @column_ends()
  rows = [@views[:top].paper.v.joined(@section.paper.v), @views[:front].paper.v]

  // The lower row's own marks may rise toward the upper one, even if it has no figures.
  var right = [0.0, 0.0], above = [0.0, reach_outside_view], below = [0.0, 0.0]
  for (panel, area) in areas {
    (column, row) = match panel {
      :view(:top) => (0, 0)
      :section => (1, 0)
      :view(:front) => (0, 1)
      :view(:right) => (1, 1)
    }

    right[column] = max(right[column], area.u.high - column_ends[column])
    above[row] = max(above[row], rows[row].low - area.v.low)
    below[row] = max(below[row], area.v.high - rows[row].high)
  }

  Overhangs { right, above, below }
}

// The usual spacing, widened to hold them. `leftward` is how far the right view's dimension and
// tags may stick out to its left.
pub fn Overhangs.spacing(self, leftward: F64) -> Spacing {
  Spacing {
    across: margins_across.widened(0.0, @right[0] + leftward, @right[1]),
    down: margins_down.widened(@above[0], @below[0] + @above[1], @below[1]),
  }
}

fn Margins.widened(self, before: F64, between: F64, after: F64) -> Margins {
  Margins {
    before: max(@before, room_for(before)),
    between: max(@between, room_for(between)),
    after: max(@after, room_for(after)),
  }
}

// The same margins, with room for this much between the views.
pub fn Margins.parted(self, between: F64) -> Margins { @widened(0.0, between, 0.0) }

const figure_clearance = 2.0

fn room_for(mm: F64) -> Int {
  (mm + figure_clearance).ceil().to_int() else panic("a row has a length")
}

// The middles of two columns or rows, with the spare room shared evenly among the margins.
fn middles_along(margins: Margins, room: Int, lengths: (Int, Int), mm_per_unit: F64) -> (F64, F64) {
  (first, second) = (F64(lengths.0) * mm_per_unit, F64(lengths.1) * mm_per_unit)
  spare = (F64(room) - first - second) / 3.0
  start = F64(border + margins.before) + spare
  (start + first / 2.0, start + first + F64(margins.between) + spare + second / 2.0)
}

fn centered(model: Rect, u: F64, v: F64, mm_per_unit: F64) -> Placement {
  paper = Rect {
    u: Range.around(u, model.u.length() * mm_per_unit / 2.0),
    v: Range.around(v, model.v.length() * mm_per_unit / 2.0),
  }

  Placement { model, paper, mm_per_unit }
}
