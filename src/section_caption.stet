// The section's caption, and the line under it that says where the cut is.
import ./canvas { Canvas, Lettering }
import ./drawing { Drawing }
import ./hole_tags { shortest_reach }
import ./layout { Layout }
import ./plane { Point, Range, Rect }
import ./section_marks { marks_reach }
import ./view_captions { caption_reach }

// From the bottom of the section to each baseline.
const caption_drop = 12.0
const line_drop = 17.5

// A caption that reaches under the top view has to be this much lower to clear its section marks.
// That takes the line below the view's own caption, and still keeps it off the front view's marks.
// There's under a millimeter to spare, so a test holds it against all three.
const drop_past_marks = 4.6

const clearance = 1.0

// The paper that the line needs under the section's outline. It's wider than the caption.
pub fn cut_line_area(drawing: Drawing, layout: Layout) -> Rect {
  section = layout.section.paper
  baseline = section.v.high + layout.lowering + line_drop
  Rect {
    u: Range.around(section.u.middle(), Lettering.cut.width(drawing.cut_line()) / 2.0),
    v: Range { low: baseline - Lettering.cut.size, high: baseline },
  }.grown(clearance)
}

// The paper that both take. If they'd come among the top view's marks and tags, they go below that
// view as well.
pub fn caption_area(drawing: Drawing, layout: Layout) -> Rect {
  (section, top) = (layout.section.paper, layout.views[:top].paper)
  centered = cut_line_area(drawing, layout).u
  across =
    Range.around(centered.middle() - layout.reach_into_strip(centered), centered.length() / 2.0)
  is_near_top = across.low <= top.u.high + max(shortest_reach(drawing.holes), marks_reach)
  is_under_top = across.middle() - caption_reach < top.u.high + clearance
  below_top = top.v.high + (if is_under_top { drop_past_marks } else { 0.0 })
  bottom =
    layout.lowering + (if is_near_top { max(section.v.high, below_top) } else { section.v.high })
  Rect {
    u: across,
    v: Range {
      low: bottom + caption_drop - Lettering.caption.size,
      high: bottom + line_drop + clearance,
    },
  }
}

pub fn draw_section_caption(edit canvas: Canvas, drawing: Drawing, layout: Layout) {
  // After the caption comes the line that `--section` gives, whatever the layout.
  claim Canvas.label.calls.size == 2
  claim before Canvas.label(text: lettered) {
    if Canvas.label.calls.size == 1 { lettered == drawing.cut_line() }
  }

  area = caption_area(drawing, layout)
  at = Point { u: area.u.middle(), v: area.v.low + Lettering.caption.size }
  canvas.label(:caption, at, :middle, "SECTION A–A")
  canvas.label(:cut, Point { ..at, v: area.v.high - clearance }, :middle, drawing.cut_line())
}
