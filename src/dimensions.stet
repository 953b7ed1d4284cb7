// The overall width, height and depth. Each figure is the model's whole number, and the scale only
// decides where it's put.
import ./canvas { Canvas, Lettering }
import ./drawing { Drawing }
import ./layout { Layout }
import ./plane { Direction, Range }
import ./scene { View }
import ./track { tolerance }

const line_offset = 15.0  // From the view to the dimension line.
const extension_gap = 1.2
const extension_overshoot = 2.0
const room_for_arrows = 9.0
const outside_arrow = 6.0

pub fn draw_dimensions(edit canvas: Canvas, drawing: Drawing, layout: Layout) {
  // The figures are the width, the height and the depth, whatever the layout.
  claim Canvas.label.calls.size == 3
  claim before Canvas.label(text: figure) {
    figure == match Canvas.label.calls.size {
      0 => "{drawing.bounds.x.high - drawing.bounds.x.low}"
      1 => "{drawing.bounds.z.high - drawing.bounds.z.low}"
      else => "{drawing.bounds.y.high - drawing.bounds.y.low}"
    }
  }

  draw_dimension(edit canvas, drawing, layout, :front, :horizontal)
  draw_dimension(edit canvas, drawing, layout, :front, :vertical)
  draw_dimension(edit canvas, drawing, layout, :right, :horizontal)
}

// A horizontal dimension goes below its view, and a vertical one to the left.
fn draw_dimension(
  edit canvas: Canvas,
  drawing: Drawing,
  layout: Layout,
  view: View,
  direction: Direction,
) {
  placement = layout.views[view]
  (axis, outward, side) = match direction {
    :horizontal => (view.across, 1.0, placement.paper.v.high)
    :vertical => (view.up, -1.0, placement.paper.u.low)
  }

  level = side + outward * line_offset
  corners = drawing.views[view].flat_map(stroke => stroke.ends())
  measured = placement.model.along(direction)
  for end in [measured.low, measured.high] {
    // Of the corners at this end, it starts from the one that's nearest to the dimension line.
    corner = corners.min_by(
      point => (
        ((point.along(direction) - end).abs() / tolerance).floor(),
        point.along(direction.other()),
      )
    ) else placement.model.middle()  // All that's left may be too fine to draw in this view.
    start = placement.place(direction.point(end, corner.along(direction.other())))
    canvas.line(
      :thin,
      start.moved(direction.point(0.0, outward), extension_gap),
      direction.point(start.along(direction), level + outward * extension_overshoot),
    )
  }

  figure = "{drawing.bounds.along(axis).length()}"
  draw_dimension_line(edit canvas, direction, placement.paper.along(direction), level, figure)
}

// How far a dimension of this size may reach beyond its view's end.
pub fn longest_overhang(size: Int) -> F64 { outside_arrow + Lettering.dimension.width("{size}") }

// Where the ends are too close together, the arrows and the figure go outside them.
fn draw_dimension_line(
  edit canvas: Canvas,
  direction: Direction,
  ends: Range,
  level: F64,
  figure: Str,
) {
  width = Lettering.dimension.width(figure)
  is_cramped = ends.length() < max(room_for_arrows, width + 2.0)
  inward = if is_cramped { -1.0 } else { 1.0 }
  canvas.arrow(direction.point(ends.low, level), direction.point(-inward, 0.0))
  canvas.arrow(direction.point(ends.high, level), direction.point(inward, 0.0))

  line = if is_cramped {
    Range { low: ends.low - outside_arrow - width, high: ends.high + outside_arrow }
  } else {
    ends
  }

  canvas.line(:thin, direction.point(line.low, level), direction.point(line.high, level))
  middle = if is_cramped { line.low + width / 2.0 + 1.0 } else { ends.middle() }
  canvas.label(:dimension, direction.point(middle, level - 1.3), :middle, figure, direction)
}
