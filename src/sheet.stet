// Puts a drawing on paper.
import ./arrangement { Arrangement }
import ./canvas { Canvas, Pen }
import ./center_lines { draw_center_lines }
import ./dimensions { dimension_areas, draw_dimensions }
import ./drawing { Drawing, is_drawing_of }
import ./edges { Stroke }
import ./hole_notes { draw_note_column, note_columns }
import ./hole_tags { draw_tag, place_tags }
import ./layout { Paper, Placement, border, strip_width }
import ./level_notes { draw_level_note, level_notes }
import ./ordinates { draw_figure }
import ./reader { read_part }
import ./scale { Scale }
import ./section_caption { draw_section_caption }
import ./section_marks { draw_hatching, draw_plane_end, plane_ends }
import ./title_block { draw_frame, draw_title_block }
import ./view_captions { draw_view_caption }

// Turns a part's description into an SVG file.
pub fn draw_sheet(description: Str, paper: Paper, scale: Scale?) -> Text {
  // The dimensions and the notes are made from the described part's own measurements.
  claim if succeeds { draw_dimensions.calls.size == 1 }
  claim before draw_dimensions(drawing: drawn) {
    any read_part(text) returned described {
      text == description and is_drawing_of(described, drawn)
    }
  }

  // Every sheet says once where its section is cut.
  claim if succeeds { draw_section_caption.calls.size == 1 }

  claim before note_columns(holes, bounds, _) {
    any draw_dimensions(drawing: drawn) returned _ {
      holes == drawn.holes and bounds == drawn.bounds
    }
  }

  part = read_part(description)
  drawing = Drawing(part)
  arrangement = Arrangement(drawing, part.unit, paper, scale)
  (layout, figures) = (arrangement.layout, arrangement.figures())
  var canvas = Canvas()
  for view, placement in layout.views {
    draw_strokes(edit canvas, placement, drawing.views[view])
    holes = drawing.holes.map(hole => view.hole_shape(hole))
    draw_center_lines(edit canvas, placement, holes, drawing.views[view])
    tags = place_tags(drawing, layout, view, figures, arrangement.caption)
    for tag in tags { draw_tag(edit canvas, tag) }
    draw_view_caption(edit canvas, view, placement.paper)
  }

  draw_section(edit canvas, drawing, arrangement)
  draw_dimensions(edit canvas, drawing, layout)
  for figure in figures { draw_figure(edit canvas, figure) }

  // Rather than lose a note or shrink the views, the sheet gets longer for each extra column.
  columns = note_columns(drawing.holes, drawing.bounds, paper)
  for i, rows in columns { draw_note_column(edit canvas, rows, column_left(paper, i)) }

  lists = level_notes(drawing.levels, arrangement.listed, columns, paper)
  for note in lists {
    draw_level_note(edit canvas, note, column_left(paper, note.column))
  }

  extra_columns = lists.last()?.column else max(columns.size - 1, 0)
  width = paper.width + extra_columns * strip_width
  draw_title_block(edit canvas, part, layout, width)
  draw_frame(edit canvas, width, paper.height)
  canvas.svg(width, paper.height)
}

fn column_left(paper: Paper, column: Int) -> F64 {
  F64(paper.width - border + (column - 1) * strip_width)
}

fn draw_section(edit canvas: Canvas, drawing: Drawing, arrangement: Arrangement) {
  (slice, section, layout) = (drawing.slice, drawing.section, arrangement.layout)
  draw_strokes(edit canvas, layout.section, section.strokes)
  draw_hatching(edit canvas, layout.section, section)
  holes = drawing.holes
    .map(hole => slice.view.hole_shape(hole))
    .filter(hole => hole.depths.surrounds(slice.depth()))
  draw_center_lines(edit canvas, layout.section, holes, section.strokes)
  draw_section_caption(edit canvas, drawing, arrangement.caption)
  leaders = arrangement.figures().flat_map(figure => figure.leader_pieces())
  numbers = dimension_areas(drawing, layout)
  for end in plane_ends(layout, slice) { draw_plane_end(edit canvas, end, leaders, numbers) }
}

fn draw_strokes(edit canvas: Canvas, placement: Placement, strokes: [Stroke]) {
  for stroke in strokes {
    pen: Pen = if stroke.visibility == :visible { :visible } else { :hidden }
    match stroke.track {
      :line(_) => canvas.line(pen, placement.place(stroke.start()), placement.place(stroke.end()))
      :circle(circle) => {
        points = stroke.points(4).map(point => placement.place(point))
        canvas.arc(pen, circle.radius * placement.mm_per_unit, stroke.extent.length(), points)
      }
      :seam(_) => canvas.polyline(pen, stroke.points(24).map(point => placement.place(point)))
    }
  }
}
