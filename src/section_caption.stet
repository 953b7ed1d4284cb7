// The section's caption, and the line under it that says where the cut is.
import ./canvas { Canvas, Lettering }
import ./plane { Point, Range, Rect }

// From the bottom of the section to each baseline.
const caption_drop = 12.0
const line_drop = 17.5

const clearance = 1.0

// The paper that the two need under this outline. The line is always the wider.
pub fn caption_area(section: Rect, line: Str) -> Rect {
  Rect {
    u: Range.around(section.u.middle(), Lettering.cut.width(line) / 2.0 + clearance),
    v: Range {
      low: section.v.high + caption_drop - Lettering.caption.size,
      high: section.v.high + line_drop + clearance,
    },
  }
}

pub fn draw_section_caption(edit canvas: Canvas, area: Rect, line: Str) {
  u = area.u.middle()
  canvas.label(
    :caption,
    Point { u, v: area.v.low + Lettering.caption.size },
    :middle,
    "SECTION A–A",
  )
  canvas.label(:cut, Point { u, v: area.v.high - clearance }, :middle, line)
}
