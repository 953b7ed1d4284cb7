// The blocks, before any drilling, as one view's columns and rows of cells.
import ./plane { Direction, Range, Rect }
import ./ray { Ray }
import ./scene { Scene, ticks }

// A row's cells are adjacent, and most have the same ray as the one before, so each ray is kept
// with the number of cells that it stands for.
pub type Grid { columns: List<Range>, rows: List<Range>, rays: List<(Ray, Int)> }

pub fn Grid.new(scene: Scene) -> Grid {
  (columns, rows) = (scene.bands(:horizontal), scene.bands(:vertical))
  var rays = List<(Ray, Int)>()
  for v in rows {
    row = scene.within(Rect { u: Range.around(0.0, F64.infinity()), v })
    for u in columns {
      ray = row.cast(Rect { u, v }.middle())
      if rays.last() is some((last, _)) and last.spans == ray.spans {
        rays[rays.size - 1].1 += 1
      } else {
        rays.push((ray, 1))
      }
    }
  }

  Grid { columns, rows, rays }
}

// What a slice finds in a cell. A cavity has the blocks' material both in front of the slice and
// behind it, and its cells are `taken` once they belong to an opening.
pub type Cell = cut | cavity | taken | open

fn cell_at(ray: Ray, depth: Int) -> Cell {
  next = ray.spans.find_where(span => span.far.depth > depth) else return :open
  near = ray.spans[next].near.depth
  if near < depth { :cut } else if near > depth and next > 0 { :cavity } else { :open }
}

// The grid at one depth. `kinds` runs along each row in turn.
pub data Cells { columns: List<Range>, rows: List<Range>, kinds: List<Cell> }

pub fn Grid.cells_at(self, depth: F64) -> Cells {
  depth_in_ticks = ticks(depth)
  var kinds = List<Cell>()
  for (ray, count) in @rays { kinds.grow_by(count, cell_at(ray, depth_in_ticks)) }
  Cells { columns: @columns, rows: @rows, kinds }
}

// All that's outside the grid is open.
pub fn Cells.kind(self, column: Int, row: Int) -> Cell {
  if 0 <= column < @columns.size and 0 <= row < @rows.size {
    @kinds[row * @columns.size + column]
  } else {
    :open
  }
}

pub fn Cells.bands(self, direction: Direction) -> [Range] {
  if direction == :horizontal { @columns[..] } else { @rows[..] }
}

// Tests the cells of one of this direction's bands that overlap a range of the other direction.
pub fn Cells.any_across(
  self,
  direction: Direction,
  band: Int,
  range: Range,
  is_wanted: fn(Cell) -> Bool,
) -> Bool {
  across = @bands(direction.other())
  for i in across.partition_point(each => each.high <= range.low)..across.size {
    if across[i].low >= range.high { break }
    if is_wanted(if direction == :horizontal { @kind(band, i) } else { @kind(i, band) }) {
      return true
    }
  }

  false
}
