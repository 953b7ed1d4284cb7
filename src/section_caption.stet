// Where the section's caption goes, with the line under it that says where the cut is.
//
// The two are centered under the section. But the line can be far wider than a narrow section, and
// it mustn't decide whether a scale fits. So it makes way in these steps:
// 1. While the figures are arranged, their leaders run past the line (`run_past_line`), and the
//    views move apart to leave room for it (`make_room`).
// 2. If the figures then don't fit, a long line is tried lower down (`caption_plans`).
// 3. Once the views are placed, a line that would reach the notes moves left. It takes the section
//    with it as far as the top view allows (`settle`).
// 4. If that leaves it near the top view, it drops below that view as well (`area`).
//
// The last two only move it left and down, which is away from the section's own figures. So those
// can be arranged before its place is known.
import ./canvas { Canvas, Lettering }
import ./drawing { Drawing }
import ./hole_tags { shortest_reach }
import ./layout { Layout, Overhangs, Spacing, reach_outside_view }
import ./plane { Point, Range, Rect }
import ./section_marks { marks_reach }
import ./view_captions { caption_reach, top_caption_drop }

// From the bottom of the section to each baseline.
const caption_drop = 12.0
const line_drop = 17.5

const clearance = 1.0

// How far the upper row's lettering reaches below it, under the top view or the section.
const caption_depth = max(top_caption_drop, line_drop) + clearance

// This takes the line below a row of ten figures that runs on downward.
const drop_past_figures = 30.0

// A caption that reaches under the top view has to be this much lower to clear its section marks.
// That takes the line below the view's own caption, and still keeps it off the front view's marks.
// There's under a millimeter to spare, so a test holds it against all three.
const drop_past_marks = 4.6

// What's known of the caption and its line before the views have their places.
pub type CaptionPlan {
  line_width: F64,  // The caption is narrower.
  lowering: F64,    // How much further down than usual they both go.
}

// The plans to try, starting with the usual one. A line that gives two numbers may be too long to
// stand between two rows of figures.
pub fn caption_plans(drawing: Drawing) -> List<CaptionPlan> {
  usual = CaptionPlan { line_width: Lettering.cut.width(drawing.cut_line()), lowering: 0.0 }
  match drawing.cut_place() {
    :at(_) => [usual]
    :between(_, _) => [usual, CaptionPlan { ..usual, lowering: drop_past_figures }]
  }
}

// What the line needs from left to right, as long as it's centered under the section.
fn CaptionPlan.centered_span(self, section: Rect) -> Range {
  Range.around(section.u.middle(), @line_width / 2.0).grown(clearance)
}

// Whether something that reaches this far down the paper could be beside the line.
fn CaptionPlan.is_reached_by(self, bottom: F64, section: Rect) -> Bool {
  bottom > section.v.high + @lowering + line_drop - Lettering.cut.size - clearance
}

// How far the leaders on the section's right have to run before they jog, if their row ends here.
pub fn CaptionPlan.run_past_line(self, section: Rect, row_bottom: F64) -> F64 {
  if not @is_reached_by(row_bottom, section) { return 0.0 }
  @centered_span(section).high - section.u.high
}

// Widens the spacing that the figures need by themselves, so that the caption and its line fit
// among them. `top_figures` are the areas of the top view's.
pub fn CaptionPlan.make_room(
  self,
  spacing: Spacing,
  layout: Layout,
  overhangs: Overhangs,
  top_figures: [Rect],
) -> Spacing {
  (section, top) = (layout.section.paper, layout.views[:top].paper)

  // The line may be wider than its column. If the margin on its right can't hold the rest, it will
  // be shifted toward the top view.
  line_overhang = @centered_span(section).high - layout.column_ends()[1]
  shift = max(line_overhang - F64(spacing.across.after), 0.0)

  // How far the top view's caption and figures stick out to its right, where the line is.
  var beside_line = caption_reach - top.u.length() / 2.0
  for area in top_figures {
    if @is_reached_by(area.v.high, section) {
      beside_line = max(beside_line, area.u.high - top.u.high)
    }
  }

  for_caption = overhangs.right[0] + (caption_reach + shift)
  for_line = beside_line + line_overhang + shift
  Spacing {
    across: spacing.across.parted(max(for_caption, for_line)),
    down: spacing.down.parted(caption_depth + @lowering + overhangs.above[1]),
  }
}

// Moves the section left if its line would reach the notes, though never into the top view's marks.
// Returns the paper that the caption and the line take.
pub fn CaptionPlan.settle(self, drawing: Drawing, edit layout: Layout) -> Rect {
  room = layout.section.paper.u.low - layout.views[:top].paper.u.high - reach_outside_view
  shift = min(@reach_into_notes(layout), room)
  layout.section.paper.u.low -= shift
  layout.section.paper.u.high -= shift
  @area(drawing, layout)
}

fn CaptionPlan.reach_into_notes(self, layout: Layout) -> F64 {
  max(@centered_span(layout.section.paper).high - layout.strip_left(), 0.0)
}

// If the line still reaches the notes, the two go on to the left without the section. If they then
// come among the top view's marks and tags, they go below that view as well.
fn CaptionPlan.area(self, drawing: Drawing, layout: Layout) -> Rect {
  (section, top) = (layout.section.paper, layout.views[:top].paper)
  centered = @centered_span(section)
  across = Range.around(centered.middle() - @reach_into_notes(layout), centered.length() / 2.0)
  is_near_top = across.low <= top.u.high + max(shortest_reach(drawing.holes), marks_reach)
  is_under_top = across.middle() - caption_reach < top.u.high + clearance
  below_top = top.v.high + (if is_under_top { drop_past_marks } else { 0.0 })
  bottom = @lowering + (if is_near_top { max(section.v.high, below_top) } else { section.v.high })
  Rect {
    u: across,
    v: Range {
      low: bottom + caption_drop - Lettering.caption.size,
      high: bottom + line_drop + clearance,
    },
  }
}

// The area is the one that `settle` gave.
pub fn draw_section_caption(edit canvas: Canvas, drawing: Drawing, area: Rect) {
  // After the caption comes the line that `--section` gives, whatever the layout.
  claim Canvas.label.calls.size == 2
  claim before Canvas.label(text: lettered) {
    if Canvas.label.calls.size == 1 { lettered == drawing.cut_line() }
  }

  at = Point { u: area.u.middle(), v: area.v.low + Lettering.caption.size }
  canvas.label(:caption, at, :middle, "SECTION A–A")
  canvas.label(:cut, Point { ..at, v: area.v.high - clearance }, :middle, drawing.cut_line())
}
