// Lists the inner levels of a direction whose figures have no room beside the views.
import ./canvas { Canvas }
import ./hole_notes { NoteRow, column_bottom, lowest_note, row_height }
import ./layout { Paper, border, strip_width }
import ./levels { Level }
import ./part { Axis }
import ./plane { Point, Rect }

const figures_per_row = 5

// A box in one of the columns of notes, with a heading and rows of figures.
pub data LevelNote { column: Int, top: F64, heading: Text, distances: List<Int> }

fn LevelNote.bottom(self) -> F64 {
  @top + row_height * F64(1 + @distances.size.ceil_div(figures_per_row))
}

// These follow the hole notes, and run on into further columns as those do.
pub fn level_notes(
  levels: Map<Axis, List<Level>>,
  listed: [Axis],
  hole_columns: [List<NoteRow>],
  paper: Paper,
) -> List<LevelNote> {
  var notes = List<LevelNote>(), column = max(hole_columns.size - 1, 0)
  var top = if hole_columns.last() is some(rows) { column_bottom(rows) } else { F64(border) }
  for axis in listed {
    distances = levels[axis].map(level => level.distance)
    var done = 0
    while done < distances.size {
      rows =
        ((lowest_note(paper) - top) / row_height).floor().to_int() else panic("paper has a size")
      if rows < 2 {
        column += 1
        top = F64(border)
        continue
      }

      heading = "FACES, {axis.measured_from()}{if done > 0 { " (CONT.)" } else { "" }}"
      note = LevelNote {
        column,
        top,
        heading,
        distances: distances[done..].first_items((rows - 1) * figures_per_row),
      }

      done += note.distances.size
      top = note.bottom()
      notes.push(note)
    }
  }

  notes
}

pub fn draw_level_note(edit canvas: Canvas, note: LevelNote, left: F64) {
  corner = Point { u: left, v: note.top }
  canvas.rect(:frame, Rect.between(corner, Point { u: left + F64(strip_width), v: note.bottom() }))
  canvas.label(:note, Point { u: left + 2.0, v: note.top + 4.1 }, :start, note.heading)
  for i, distance in note.distances {
    at = Point {
      u: left + 19.0 + 17.0 * F64(i % figures_per_row),
      v: note.top + 4.1 + row_height * F64(1 + i / figures_per_row),
    }

    canvas.label(:listed, at, :end, "{distance}")
  }
}
