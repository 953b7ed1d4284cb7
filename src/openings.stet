// Finds the separate openings that a slice shows between the blocks.
import ./grid { Cells }
import ./plane { Rect }
import ./sides { Side, merge_sides, side_of }

// A group of cavity cells that are joined side to side or along one straight edge, and its sides
// that cut cells lie behind.
pub data Opening { area: F64, sides: List<Side> }

// Each cavity cell is marked in place as it's taken, since a grid may have a million cells.
pub fn take_openings(edit cells: Cells) -> List<Opening> {
  var openings = List<Opening>()
  for start in 0..cells.kinds.size {
    if cells.kinds[start] == :cavity { openings.push(take_opening(edit cells, start)) }
  }

  openings
}

fn take_opening(edit cells: Cells, start: Int) -> Opening {
  var opening = Opening { area: 0.0, sides: [] }, pending: List<Int> = [start]
  width = cells.columns.size
  while pending.pop() is some(at) {
    if cells.kinds[at] != :cavity { continue }
    cells.kinds[at] = :taken
    (column, row) = (at % width, at / width)
    area = Rect { u: cells.columns[column], v: cells.rows[row] }
    opening.area += area.u.length() * area.v.length()
    for (right, up) in [(1, 0), (-1, 0), (0, 1), (0, -1)] {
      next = cells.kind(column + right, row + up)
      if next == :cavity { pending.push(at + up * width + right) }
      if next != :cut { continue }
      opening.sides.push(
        side_of(area, if up == 0 { :vertical } else { :horizontal }, F64(right + up))
      )

      // A window in front of the slice or behind it leaves open cells, but the edge runs on past
      // it.
      for way in [1, -1] {
        var u = column + way * up, v = row + way * right
        while cells.kind(u + right, v + up) == :cut {
          if cells.kind(u, v) == :cavity { pending.push(v * width + u) }
          if cells.kind(u, v) != :open { break }
          u += way * up
          v += way * right
        }
      }
    }
  }

  Opening { ..opening, sides: merge_sides(opening.sides) }
}
