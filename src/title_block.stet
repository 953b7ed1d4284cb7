// The frame, and the title block in its bottom right corner.
import ./canvas { Canvas, Lettering }
import ./layout { Layout, border, strip_width }
import ./part { Field, Part }
import ./plane { Point, Range, Rect }

const row_height = 10.0
const title_height = 16.0
pub const title_block_height = title_height + 4.0 * row_height

pub fn draw_frame(edit canvas: Canvas, width: Int, height: Int) {
  sheet = Rect.between(Point { u: 0.0, v: 0.0 }, Point { u: F64(width), v: F64(height) })
  canvas.rect(:frame, sheet.grown(-F64(border)))
}

// A field that the description doesn't give is left blank, to be filled in by hand.
pub fn draw_title_block(edit canvas: Canvas, part: Part, layout: Layout, sheet_width: Int) {
  corner = Point { u: F64(sheet_width - border), v: F64(layout.paper.height - border) }
  block =
    Rect.between(corner, Point { u: corner.u - F64(strip_width), v: corner.v - title_block_height })
  canvas.rect(:frame, block)

  sheet =
    layout.paper.name.upper_ascii() + (if sheet_width > layout.paper.width { " LONG" } else { "" })
  title = Rect { ..block, v: Range { ..block.v, high: block.v.low + title_height } }
  draw_cell(edit canvas, title, "TITLE", given(part, :title), :title)
  draw_cell(edit canvas, cell(block, 0, 0, 3), "MATERIAL", given(part, :material), :field)
  draw_cell(edit canvas, cell(block, 1, 0, 2), "DRAWN BY", given(part, :author), :field)
  draw_cell(edit canvas, cell(block, 1, 2, 1), "DATE", given(part, :date), :field)
  draw_cell(edit canvas, cell(block, 2, 0, 2), "DRAWING NO.", given(part, :number), :field)
  draw_cell(edit canvas, cell(block, 2, 2, 1), "SHEET", sheet, :field)
  draw_cell(edit canvas, cell(block, 3, 0, 1), "SCALE", "{layout.scale}", :field)
  draw_cell(edit canvas, cell(block, 3, 1, 1), "UNITS", part.unit.title, :field)

  projection = cell(block, 3, 2, 1)
  draw_cell(edit canvas, projection, "THIRD ANGLE", "", :field)
  draw_third_angle_symbol(edit canvas, Point {
    u: projection.u.middle(),
    v: projection.v.high - 3.6,
  })
}

fn given(part: Part, field: Field) -> Text { part.fields.get(field) else "" }

// Below the title, the block has four rows of three columns.
fn cell(block: Rect, row: Int, column: Int, columns: Int) -> Rect {
  width = block.u.length() / 3.0
  (left, top) =
    (block.u.low + F64(column) * width, block.v.low + title_height + F64(row) * row_height)
  Rect.between(
    Point { u: left, v: top },
    Point { u: left + F64(columns) * width, v: top + row_height },
  )
}

fn draw_cell(edit canvas: Canvas, area: Rect, heading: Str, value: Str, style: Lettering) {
  canvas.rect(:thin, area)
  left = area.u.low + 1.5
  canvas.label(:heading, Point { u: left, v: area.v.low + 2.9 }, :start, heading)
  if not value.is_empty() {
    baseline = Point { u: left, v: area.v.high - style.size * 0.6 }
    canvas.label(style, baseline, :start, value, room: area.u.length() - 3.0)
  }
}

// A cone with its tip cut off, and the view of its small end beside that end.
fn draw_third_angle_symbol(edit canvas: Canvas, middle: Point) {
  center = Point { ..middle, u: middle.u - 4.0 }
  canvas.circle(:thin, center, 1.3)
  canvas.circle(:thin, center, 2.6)
  corners = [(1.0, -1.3), (6.6, -2.6), (6.6, 2.6), (1.0, 1.3), (1.0, -1.3)]
  canvas.polyline(:thin, corners.map(((u, v)) => Point { u: middle.u + u, v: middle.v + v }))
  canvas.line(:thin, Point { ..middle, u: middle.u - 7.6 }, Point { ..middle, u: middle.u + 7.6 })
}
