// Where each view goes on the sheet. Paper is measured in millimeters, with `v` running down.
//
// The views are in third-angle projection: the top view is above the front, and the right view is
// beside it. The section takes the corner between them, and a strip down the right of the sheet is
// kept for text.
import ./part { Cuboid, Unit }
import ./plane { Point, Range, Rect }
import ./reader { Mistake }
import ./scale { Demand, Scale, largest_scale }
import ./scene { View }
import ./sights { Panel }
import ./view_captions { caption_reach, top_caption_drop }

pub table Paper | width: Int | height: Int {
  a4            | 297        | 210
  a3            | 420        | 297
  a2            | 594        | 420
  a1            | 841        | 594
  a0            | 1189       | 841
}

pub const border = 10
pub const strip_width = 90

// The room that's kept around the views for dimensions, marks and captions.
pub data Margins { before: Int, between: Int, after: Int }

const margins_across = Margins { before: 28, between: 30, after: 16 }
pub const margins_down = Margins { before: 16, between: 32, after: 30 }

fn Margins.total(self) -> Int { @before + @between + @after }

pub data Spacing { across: Margins = margins_across, down: Margins = margins_down }

// Maps one view's points onto the paper.
pub data Placement { model: Rect, paper: Rect, mm_per_unit: F64 }

pub fn Placement.place(self, point: Point) -> Point {
  Point {
    u: @paper.u.low + (point.u - @model.u.low) * @mm_per_unit,
    v: @paper.v.high - (point.v - @model.v.low) * @mm_per_unit,
  }
}

// How far outside a view its own marks may go. The dimensions' figures begin beyond this.
pub const reach_outside_view = 9.0

pub data Layout {
  paper: Paper,
  scale: Scale,
  views: Map<View, Placement>,
  section: Placement,
  lowering: F64 = 0.0,  // How much further down than usual the section's caption and line go.
}

// Uses the largest standard scale that fits, unless one is asked for.
pub fn Layout.new(
  bounds: Cuboid,
  section_view: View,
  unit: Unit,
  paper: Paper,
  asked: Scale?,
) -> Layout {
  page = Page { bounds, section_view, unit, paper }
  demands = page.demands()
  largest = largest_scale(demands)
  scale = asked else largest
  if not scale.fits(demands) {
    message = "the views don't fit on {paper.name.upper_ascii()} at {scale}, but do at {largest}"
    fail Mistake { line: none, message }
  }

  page.layout(scale)
}

// Moves a narrow section to the left, if the line under it would reach the strip for text. It stops
// short of the top view, and the line then has to go on without it.
pub fn Layout.keep_off_strip(edit self, cut_line: Rect) {
  room = @section.paper.u.low - @views[:top].paper.u.high - reach_outside_view
  shift = min(@reach_into_strip(cut_line.u), room)
  @section.paper.u.low -= shift
  @section.paper.u.high -= shift
}

pub fn Layout.reach_into_strip(self, across: Range) -> F64 {
  max(across.high - F64(@paper.width - border - strip_width), 0.0)
}

// What a layout is made from, besides its scale and its spacing.
pub data Page { bounds: Cuboid, section_view: View, unit: Unit, paper: Paper }

// The widths of the two columns of views, in the model's units.
fn Page.columns(self) -> (Int, Int) {
  (@bounds.x.length(), max(@bounds.y.length(), @bounds.along(@section_view.across).length()))
}

fn Page.rows(self) -> (Int, Int) {
  (max(@bounds.y.length(), @bounds.along(@section_view.up).length()), @bounds.z.length())
}

pub fn Page.demands(self, spacing: Spacing = Spacing {}) -> List<Demand> {
  (columns, rows) = (@columns(), @rows())
  room_across = @paper.width - 2 * border - strip_width - spacing.across.total()
  room_down = @paper.height - 2 * border - spacing.down.total()
  [
    Demand { length: columns.0 + columns.1, unit: @unit, room_mm: room_across },
    Demand { length: rows.0 + rows.1, unit: @unit, room_mm: room_down },
  ]
}

// The scale has to fit the demands.
pub fn Page.layout(self, scale: Scale, spacing: Spacing = Spacing {}) -> Layout {
  (bounds, demands, mm_per_unit) = (@bounds, @demands(spacing), scale.mm_per_unit(@unit))
  (left, right) = spread(spacing.across, demands[0].room_mm, @columns(), mm_per_unit)
  (upper, lower) = spread(spacing.down, demands[1].room_mm, @rows(), mm_per_unit)
  views = Map.of_pairs([
    (View.front, centered(View.front.outline(bounds), left, lower, mm_per_unit)),
    (View.top, centered(View.top.outline(bounds), left, upper, mm_per_unit)),
    (View.right, centered(View.right.outline(bounds), right, lower, mm_per_unit)),
  ])

  section = centered(@section_view.outline(bounds), right, upper, mm_per_unit)
  Layout { paper: @paper, scale, views, section }
}

// What the top view's caption needs below it, where a row of figures comes toward it.
const caption_depth = top_caption_drop + 1.0
const figure_clearance = 2.0

// The usual spacing, widened to hold these areas, which are above or to the right of their panels.
// `overhang` is how far the right view's dimension and tags may stick out to its left, and
// `cut_line` is the area of the line under the section.
pub fn Layout.spacing_for(self, areas: [(Panel, Rect)], overhang: F64, cut_line: Rect) -> Spacing {
  if areas.is_empty() { return Spacing {} }

  (front, top, right) = (@views[:front].paper, @views[:top].paper, @views[:right].paper)
  right_sides = [top.u.high, max(right.u.high, @section.paper.u.high)]
  rows = [
    Range {
      low: min(top.v.low, @section.paper.v.low),
      high: max(top.v.high, @section.paper.v.high),
    },
    front.v,
  ]

  // How far the areas stick out of each column and each row.
  var beside = [0.0, 0.0], above = [0.0, 0.0], below = [0.0, 0.0]

  // And how far the top view's lettering sticks out where it's level with that line.
  var beside_line = caption_reach - top.u.length() / 2.0
  for (panel, area) in areas {
    (column, row) = match panel {
      :view(:top) => (0, 0)
      :section => (1, 0)
      :view(:front) => (0, 1)
      :view(:right) => (1, 1)
    }

    beside[column] = max(beside[column], area.u.high - right_sides[column])
    above[row] = max(above[row], rows[row].low - area.v.low)
    below[row] = max(below[row], area.v.high - rows[row].high)
    if panel == :view(:top) and area.v.high > cut_line.v.low {
      beside_line = max(beside_line, area.u.high - right_sides[0])
    }
  }

  // The line may be wider than its column, and may `shift` the section toward the top view.
  line_overhang = cut_line.u.high - right_sides[1]
  shift = max(line_overhang - F64(max(margins_across.after, room_for(beside[1]))), 0.0)
  between =
    max(beside[0] + max(overhang, caption_reach + shift), beside_line + line_overhang + shift)

  Spacing {
    across: margins_across.widened(0.0, between, beside[1]),
    down: margins_down.widened(
      above[0],
      max(below[0], caption_depth + @lowering) + max(above[1], reach_outside_view),
      below[1],
    ),
  }
}

fn Margins.widened(self, before: F64, between: F64, after: F64) -> Margins {
  Margins {
    before: max(@before, room_for(before)),
    between: max(@between, room_for(between)),
    after: max(@after, room_for(after)),
  }
}

fn room_for(mm: F64) -> Int {
  (mm + figure_clearance).ceil().to_int() else panic("a row has a length")
}

// The middles of two columns or rows, with the spare room shared evenly among the margins.
fn spread(margins: Margins, room: Int, lengths: (Int, Int), mm_per_unit: F64) -> (F64, F64) {
  (first, second) = (F64(lengths.0) * mm_per_unit, F64(lengths.1) * mm_per_unit)
  spare = (F64(room) - first - second) / 3.0
  start = F64(border + margins.before) + spare
  (start + first / 2.0, start + first + F64(margins.between) + spare + second / 2.0)
}

fn centered(model: Rect, u: F64, v: F64, mm_per_unit: F64) -> Placement {
  paper = Rect {
    u: Range.around(u, model.u.length() * mm_per_unit / 2.0),
    v: Range.around(v, model.v.length() * mm_per_unit / 2.0),
  }

  Placement { model, paper, mm_per_unit }
}
