// The list that tells the shop what to drill and where.
import ./canvas { Canvas }
import ./layout { Paper, border, strip_width }
import ./part { Axis, Cuboid, Drill, Hole }
import ./plane { Point, Rect }
import ./title_block { title_block_height }

// Holes on one axis look like one place from its end, so they share a tag.
pub data Site { axis: Axis, at: (Int, Int) }

pub fn site_of(drill: Drill) -> Site {
  Site { axis: drill.side.axis, at: (drill.at.0, drill.at.1) }
}

pub fn tag_sites(holes: [Hole]) -> Map<Site, Text> {
  var tags = Map<Site, Text>()
  for hole in holes {
    _ = tags.get_or_insert(site_of(hole.drill), "H{tags.size + 1}")
  }

  tags
}

// The center of the hole's mouth, from the left, the front and the bottom of the finished part.
fn mouth(hole: Hole, bounds: Cuboid) -> (Int, Int, Int) {
  claim is_mouth(hole, bounds, result)

  (a, b) = hole.drill.at
  entry = if hole.drill.side.heading > 0 { hole.extent.low } else { hole.extent.high }
  (x, y, z): (Int, Int, Int) = match hole.drill.side.axis {
    :x => (entry, a, b)
    :y => (a, entry, b)
    :z => (a, b, entry)
  }

  (x - bounds.x.low, y - bounds.y.low, z - bounds.z.low)
}

// Measuring these from the part's corner leads to the end of the hole where the drill went in.
spec fn is_mouth(hole: Hole, bounds: Cuboid, coordinates: (Int, Int, Int)) -> Bool {
  (x, y, z) =
    (bounds.x.low + coordinates.0, bounds.y.low + coordinates.1, bounds.z.low + coordinates.2)
  (a, b) = hole.drill.at
  match hole.drill.side {
    :top => x == a and y == b and z == hole.extent.high
    :bottom => x == a and y == b and z == hole.extent.low
    :front => x == a and z == b and y == hole.extent.low
    :back => x == a and z == b and y == hole.extent.high
    :left => y == a and z == b and x == hole.extent.low
    :right => y == a and z == b and x == hole.extent.high
  }
}

fn instruction(hole: Hole) -> Text {
  claim result.starts_with(
    if hole.is_through {
      "Ø{hole.drill.diameter} THRU,"
    } else {
      "Ø{hole.drill.diameter} DEEP {hole.extent.high - hole.extent.low},"
    }
  )

  depth = if hole.is_through { "THRU" } else { "DEEP {hole.extent.length()}" }
  "Ø{hole.drill.diameter} {depth}, FROM {hole.drill.side.name.upper_ascii()}"
}

pub type NoteRow = note(Text) | position(tag: Text, mouth: (Int, Int, Int))

pub const row_height = 5.6
const header_height = 20.0

// No column reaches below this, so that any of them can have the title block under it.
pub fn lowest_note(paper: Paper) -> F64 { F64(paper.height - border) - title_block_height - 2.0 }

pub fn column_bottom(rows: [NoteRow]) -> F64 {
  F64(border) + header_height + row_height * F64(rows.size)
}

// One note for each kind of hole, with the positions below it. A long list has several columns.
pub fn note_columns(holes: [Hole], bounds: Cuboid, paper: Paper) -> List<List<NoteRow>> {
  claim every column in result { are_mouths(holes, bounds, column) }

  room = lowest_note(paper) - column_bottom([])
  capacity = (room / row_height).floor().to_int() else panic("paper has a size")
  tags = tag_sites(holes)
  var columns = List<List<NoteRow>>(), column = List<NoteRow>()
  for text, group in holes.group_by(instruction) {
    invariant are_mouths(holes, bounds, column)

    note = if group.size > 1 { "{group.size}× {text}" } else { text }
    for i, hole in group {
      // A note is never left at the foot of a column without a position.
      if column.size + (if i == 0 { 2 } else { 1 }) > capacity {
        columns.push(replace(edit column, []))
      }

      if i == 0 {
        column.push(:note(note))
      } else if column.is_empty() {
        column.push(:note("{note} (CONT.)"))
      }

      column.push(:position(tags[site_of(hole.drill)], mouth(hole, bounds)))
    }
  }

  if not column.is_empty() { columns.push(column) }
  columns
}

spec fn are_mouths(holes: [Hole], bounds: Cuboid, rows: [NoteRow]) -> Bool {
  every row in rows {
    if row is :position(_, coordinates) {
      any hole in holes { is_mouth(hole, bounds, coordinates) }
    }
  }
}

pub fn draw_note_column(edit canvas: Canvas, rows: [NoteRow], left: F64) {
  (top, width) = (F64(border), F64(strip_width))
  bottom = column_bottom(rows)
  canvas.rect(:frame, Rect.between(Point { u: left, v: top }, Point { u: left + width, v: bottom }))
  canvas.label(:caption, Point { u: left + 2.0, v: top + 6.0 }, :start, "HOLE NOTES")
  canvas.label(
    :heading,
    Point { u: left + 2.0, v: top + 10.0 },
    :start,
    "POSITIONS ARE TO THE CENTER OF EACH HOLE'S MOUTH.",
  )
  canvas.label(
    :heading,
    Point { u: left + 2.0, v: top + 13.0 },
    :start,
    "DEPTHS ARE FROM THE MOUTH TO A FLAT BOTTOM.",
  )
  for i, axis in Axis.all {
    canvas.label(
      :heading,
      Point { u: left + coordinate_end(i), v: top + header_height - 1.6 },
      :end,
      axis.measured_from(),
    )
  }

  for i, row in rows {
    draw_row(edit canvas, row, Point { u: left, v: top + header_height + row_height * F64(i) })
  }
}

fn draw_row(edit canvas: Canvas, row: NoteRow, corner: Point) {
  // A position is lettered as its tag, and then X, Y and Z.
  claim if row is :position(_, _) { Canvas.label.calls.size == 4 }
  claim before Canvas.label(text: lettered) {
    match row {
      :note(text) => lettered == text
      :position(tag, (x, y, z)) => lettered == match Canvas.label.calls.size {
        0 => tag
        1 => "{x}"
        2 => "{y}"
        else => "{z}"
      }
    }
  }

  (width, baseline) = (F64(strip_width), corner.v + 4.1)
  match row {
    :note(text) => {
      canvas.line(:thin, corner, Point { ..corner, u: corner.u + width })
      canvas.label(:note, Point { u: corner.u + 2.0, v: baseline }, :start, text, room: width - 4.0)
    }
    :position(tag, (x, y, z)) => {
      canvas.label(:position, Point { u: corner.u + 5.0, v: baseline }, :start, tag)
      for i, coordinate in [x, y, z] {
        canvas.label(
          :position,
          Point { u: corner.u + coordinate_end(i), v: baseline },
          :end,
          "{coordinate}",
        )
      }
    }
  }
}

fn coordinate_end(column: Int) -> F64 { 41.0 + 23.0 * F64(column) }
