// The overall width, height and depth. Each number is the model's own, and the scale only decides
// where it's put.
import ./canvas { Canvas, Lettering }
import ./drawing { Drawing }
import ./layout { Layout }
import ./plane { Direction, Range, Rect }
import ./scene { View }
import ./track { tolerance }

const line_offset = 15.0  // From the view to the dimension line.
const extension_gap = 1.2
const extension_overshoot = 2.0
const room_for_arrows = 9.0
const outside_arrow = 6.0
const number_lift = 1.3  // From the dimension line to its number's baseline.

pub fn draw_dimensions(edit canvas: Canvas, drawing: Drawing, layout: Layout) {
  // The numbers are the width, the height and the depth, whatever the layout.
  claim Canvas.label.calls.size == 3
  claim before Canvas.label(text: number) {
    number == match Canvas.label.calls.size {
      0 => "{drawing.bounds.x.high - drawing.bounds.x.low}"
      1 => "{drawing.bounds.z.high - drawing.bounds.z.low}"
      else => "{drawing.bounds.y.high - drawing.bounds.y.low}"
    }
  }

  draw_dimension(edit canvas, drawing, layout, :front, :horizontal)
  draw_dimension(edit canvas, drawing, layout, :front, :vertical)
  draw_dimension(edit canvas, drawing, layout, :right, :horizontal)
}

// The paper that the three numbers take, which nothing else may be printed on.
pub fn dimension_areas(drawing: Drawing, layout: Layout) -> List<Rect> {
  (front, right, bounds) = (layout.views[:front].paper, layout.views[:right].paper, drawing.bounds)
  [
    number_area(front, :horizontal, "{bounds.x.length()}"),
    number_area(front, :vertical, "{bounds.z.length()}"),
    number_area(right, :horizontal, "{bounds.y.length()}"),
  ]
}

fn number_area(view: Rect, direction: Direction, number: Str) -> Rect {
  (position, width) = (line_position(view, direction), Lettering.dimension.width(number))
  along = Range.around(number_middle(view.along(direction), width), width / 2.0)
  Rect.between(
    direction.point(along.low, position - number_lift - Lettering.dimension.size),
    direction.point(along.high, position),
  )
}

// A horizontal dimension goes below its view, and a vertical one to the left.
fn line_position(view: Rect, direction: Direction) -> F64 {
  if direction == :horizontal { view.v.high + line_offset } else { view.u.low - line_offset }
}

fn draw_dimension(
  edit canvas: Canvas,
  drawing: Drawing,
  layout: Layout,
  view: View,
  direction: Direction,
) {
  placement = layout.views[view]
  (axis, outward) = if direction == :horizontal { (view.across, 1.0) } else { (view.up, -1.0) }
  position = line_position(placement.paper, direction)
  corners = drawing.views[view].flat_map(stroke => stroke.ends())
  measured = placement.model.along(direction)
  for end in [measured.low, measured.high] {
    // Of the corners at this end, it starts from the one that's nearest to the dimension line.
    corner = corners.min_by(
      point => (
        ((point.along(direction) - end).abs() / tolerance).floor(),
        point.along(direction.other()),
      )
    ) else placement.model.middle()  // All that's left may be too fine to draw in this view.
    start = placement.place(direction.point(end, corner.along(direction.other())))
    canvas.line(
      :thin,
      start.moved(direction.point(0.0, outward), extension_gap),
      direction.point(start.along(direction), position + outward * extension_overshoot),
    )
  }

  number = "{drawing.bounds.along(axis).length()}"
  draw_dimension_line(edit canvas, direction, placement.paper.along(direction), position, number)
}

// How far a dimension of this size may reach beyond its view's end.
pub fn longest_overhang(size: Int) -> F64 { outside_arrow + Lettering.dimension.width("{size}") }

// Where the ends are too close together, the arrows and the number go outside them.
fn is_cramped(ends: Range, number_width: F64) -> Bool {
  ends.length() < max(room_for_arrows, number_width + 2.0)
}

fn number_middle(ends: Range, width: F64) -> F64 {
  if is_cramped(ends, width) { ends.low - outside_arrow - width / 2.0 + 1.0 } else { ends.middle() }
}

fn draw_dimension_line(
  edit canvas: Canvas,
  direction: Direction,
  ends: Range,
  position: F64,
  number: Str,
) {
  width = Lettering.dimension.width(number)
  inward = if is_cramped(ends, width) { -1.0 } else { 1.0 }
  canvas.arrow(direction.point(ends.low, position), direction.point(-inward, 0.0))
  canvas.arrow(direction.point(ends.high, position), direction.point(inward, 0.0))

  line = if is_cramped(ends, width) {
    Range { low: ends.low - outside_arrow - width, high: ends.high + outside_arrow }
  } else {
    ends
  }

  canvas.line(:thin, direction.point(line.low, position), direction.point(line.high, position))
  at = direction.point(number_middle(ends, width), position - number_lift)
  canvas.label(:dimension, at, :middle, number, direction)
}
