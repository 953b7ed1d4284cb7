// The chain lines that mark each hole's axis.
import ./candidates { center_line, merge_lines }
import ./canvas { Canvas }
import ./edges { Stroke }
import ./layout { Placement, reach_outside_view }
import ./plane { Direction, Range, Rect }
import ./scene { Shape }
import ./track { Line, runs }

const overshoot_mm = 2.0
const shortest_chain_mm = 7.0

pub fn draw_center_lines(
  edit canvas: Canvas,
  placement: Placement,
  holes: [Shape],
  strokes: [Stroke],
) {
  room = placement.model.grown(reach_outside_view / placement.mm_per_unit)
  for whole in center_lines(holes, strokes, overshoot_mm / placement.mm_per_unit) {
    line = clipped(whole, room) else continue
    from = placement.place(line.direction.point(line.extent.low, line.at))
    to = placement.place(line.direction.point(line.extent.high, line.at))
    canvas.line(if from.distance(to) < shortest_chain_mm { :thin } else { :center }, from, to)
  }
}

// A hole that breaks out of a side may reach across another view, or off the sheet.
fn clipped(line: Line, room: Rect) -> Line? {
  if not room.touches(line.bounds()) { return none }
  Line { ..line, extent: line.extent.common(room.along(line.direction)) }
}

// A center line gives way to an edge, since it would fill the gaps of a dashed one.
fn center_lines(holes: [Shape], strokes: [Stroke], overshoot: F64) -> List<Line> {
  axes = holes.flat_map(axes_of).map(line => Line { ..line, extent: line.extent.grown(overshoot) })
  merge_lines(axes).flat_map(line => {
    taken = strokes.filter(stroke => runs_along(stroke, line)).map(stroke => stroke.extent)
    breaks = taken.map(range => range.low) + taken.map(range => range.high)
    free = runs(
      line.extent,
      breaks,
      at => line.direction.point(at, line.at),
      at => if is_free(taken, at) { true } else { none },
    )
    free.map(((extent, _)) => Line { ..line, extent })
  })
}

fn axes_of(hole: Shape) -> List<Line> {
  if hole.form is :lying_hole(direction) { return [center_line(hole, direction)] }
  Direction.all.map(direction => center_line(hole, direction))
}

fn runs_along(stroke: Stroke, line: Line) -> Bool {
  stroke.track is :line(edge) and edge.direction == line.direction and edge.at == line.at
}

fn is_free(taken: [Range], at: F64) -> Bool { not taken.any(range => range.surrounds(at)) }
