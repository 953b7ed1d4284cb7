// The section's caption, and the line under it that says where the cut is.
import ./canvas { Canvas, Lettering }
import ./drawing { Drawing }
import ./hole_tags { shortest_reach }
import ./layout { Layout }
import ./plane { Point, Range, Rect }

// From the bottom of the section to each baseline.
const caption_drop = 12.0
const line_drop = 17.5

const clearance = 1.0
const marks_reach = 13.0  // How far a section mark and its letter stick out of their view.

// The paper that the two need under this outline. The line is always the wider.
pub fn caption_area(section: Rect, line: Str) -> Rect {
  Rect {
    u: Range.around(section.u.middle(), Lettering.cut.width(line) / 2.0 + clearance),
    v: Range {
      low: section.v.high + caption_drop - Lettering.caption.size,
      high: section.v.high + line_drop + clearance,
    },
  }
}

// If the line would come among the top view's marks and tags, the two go below that view as well.
pub fn place_caption(drawing: Drawing, layout: Layout) -> Rect {
  (section, top, line) = (layout.section.paper, layout.views[:top].paper, drawing.cut_line())
  area = caption_area(section, line)
  if area.u.low > top.u.high + max(shortest_reach(drawing.holes), marks_reach) { return area }

  caption_area(
    Rect { ..section, v: Range { ..section.v, high: max(section.v.high, top.v.high) } },
    line,
  )
}

pub fn draw_section_caption(edit canvas: Canvas, drawing: Drawing, layout: Layout) {
  area = place_caption(drawing, layout)
  u = area.u.middle()
  canvas.label(
    :caption,
    Point { u, v: area.v.low + Lettering.caption.size },
    :middle,
    "SECTION A–A",
  )
  canvas.label(:cut, Point { u, v: area.v.high - clearance }, :middle, drawing.cut_line())
}
