// Counts the cavities that a slice shows. One counts only if its own side has cut material right
// behind it, so that the section has a hatched edge along it.
import ./plane { Circle, Direction, Range, Rect, merge_ranges }
import ./ray { Ray }
import ./scene { Scene, Shape, probe_offset, ticks }
import ./track { Line, shortest_run }

// The blocks as columns and rows of cells, with one ray for each. A row's cells are adjacent.
pub type Grid { columns: List<Range>, rows: List<Range>, rays: List<Ray> }

pub fn Grid.new(scene: Scene) -> Grid {
  (columns, rows) = (scene.bands(:horizontal), scene.bands(:vertical))
  var rays = List<Ray>()
  for v in rows {
    row = scene.within(Rect { u: Range.around(0.0, F64.infinity()), v })
    for u in columns { rays.push(row.cast(Rect { u, v }.middle())) }
  }

  Grid { columns, rows, rays }
}

// A cavity has the blocks' material both in front of the slice and behind it. Its cells are
// `taken` once they belong to an opening.
type Cell = cut | cavity | taken | open

fn cell_at(ray: Ray, depth: Int) -> Cell {
  next = ray.spans.find_where(span => span.far.depth > depth) else return :open
  near = ray.spans[next].near.depth
  if near < depth { :cut } else if near > depth and next > 0 { :cavity } else { :open }
}

// One straight side of a cavity. `outward` is 1 if the cavity is below it or to its left, or
// else -1.
data Side { line: Line, outward: F64 }

fn Side.inside(self) -> F64 { @line.at - @outward * probe_offset }
fn Side.outside(self) -> F64 { @line.at + @outward * probe_offset }

fn side_of(area: Rect, direction: Direction, outward: F64) -> Side {
  across = area.along(direction.other())
  at = if outward > 0.0 { across.high } else { across.low }
  Side { line: Line { direction, at, extent: area.along(direction) }, outward }
}

// A group of cavity cells that are joined side to side or along one straight edge, and its sides
// that cut cells lie behind.
data Opening { area: F64, sides: List<Side> }

// The blocks at one depth, before any drilling.
pub type Layer {
  columns: List<Range>,
  rows: List<Range>,
  cells: List<Cell>,
  openings: List<Opening>,
}

// This is none if it would cut no block.
pub fn Grid.layer(self, depth: F64) -> Layer? {
  level = ticks(depth)
  cells = @rays.map(ray => cell_at(ray, level))
  if not cells.has(:cut) { return none }

  var layer = Layer { columns: @columns, rows: @rows, cells, openings: [] }
  for start in 0..layer.cells.size {
    if layer.cells[start] != :cavity { continue }
    opening = layer.take_opening(start)
    layer.openings.push(opening)
  }

  layer
}

fn Layer.take_opening(edit self, start: Int) -> Opening {
  var opening = Opening { area: 0.0, sides: [] }, pending: List<Int> = [start]
  width = @columns.size
  while pending.pop() is some(at) {
    if @cells[at] != :cavity { continue }
    @cells[at] = :taken
    (column, row) = (at % width, at / width)
    area = Rect { u: @columns[column], v: @rows[row] }
    opening.area += area.u.length() * area.v.length()
    for (right, up) in [(1, 0), (-1, 0), (0, 1), (0, -1)] {
      next = @cell(column + right, row + up)
      if next == :cavity { pending.push(at + up * width + right) }
      if next != :cut { continue }
      opening.sides.push(
        side_of(area, if up == 0 { :vertical } else { :horizontal }, F64(right + up))
      )

      // A window in front of the slice or behind it leaves open cells, but the edge runs on past
      // it.
      for way in [1, -1] {
        var u = column + way * up, v = row + way * right
        while @cell(u + right, v + up) == :cut {
          if @cell(u, v) == :cavity { pending.push(v * width + u) }
          if @cell(u, v) != :open { break }
          u += way * up
          v += way * right
        }
      }
    }
  }

  opening
}

fn Layer.cell(self, column: Int, row: Int) -> Cell {
  if 0 <= column < @columns.size and 0 <= row < @rows.size {
    @cells[row * @columns.size + column]
  } else {
    :open
  }
}

// A view's holes. Those that lie on one axis and run into each other, as a counterbore does, are
// one bore, even in a slice that misses the narrower one.
pub data Drilling { bores: List<List<Shape>>, facing: List<Shape> }

pub fn Drilling.new(holes: [Shape]) -> Drilling {
  var bores = List<List<Shape>>()
  for direction in Direction.all {
    lying = holes.filter(hole => hole.form == :lying_hole(direction))
    axes = lying.group_by(hole => {
      center = hole.lying_circle(direction).center
      (ticks(center.u), ticks(center.v))
    })

    for _, in_line in axes {
      for length in merge_ranges(in_line.map(hole => hole.outline.along(direction))) {
        bores.push(in_line.filter(hole => hole.outline.along(direction).touches(length)))
      }
    }
  }

  Drilling { bores, facing: holes.filter(hole => hole.form == :facing_hole) }
}

// What one hole takes out of a slice: a rectangle if it belongs to a bore, and otherwise a circle.
data Bite { area: Rect, bore: Int? }

fn Drilling.bites(self, depth: F64) -> List<Bite> {
  var bites = @facing
    .filter(hole => hole.depths.low <= depth <= hole.depths.high)
    .map(hole => Bite { area: hole.outline, bore: none })
  for bore, holes in @bores {
    for hole in holes {
      if trench_at(hole, depth) is some(area) { bites.push(Bite { area, bore }) }
    }
  }

  bites
}

// The rectangle that a slice opens in a lying hole.
fn trench_at(hole: Shape, depth: F64) -> Rect? {
  if not hole.depths.surrounds(depth) { return none }

  :lying_hole(direction) = hole.form else panic("a bore's holes lie across the view")
  circle = hole.lying_circle(direction)
  width = Range.around(circle.center.u, try circle.half_chord(depth - circle.center.v))
  length = hole.outline.along(direction)
  Rect.between(direction.point(length.low, width.low), direction.point(length.high, width.high))
}

// What it takes out of the line that runs in this direction.
fn Bite.chord(self, direction: Direction, at: F64) -> Range? {
  (along, across) = (@area.along(direction), @area.along(direction.other()))
  if not across.surrounds(at) { return none }
  if @bore is not none { return along }

  circle = Circle { center: @area.middle(), radius: along.length() / 2.0 }
  Range.around(along.middle(), try circle.half_chord(at - across.middle()))
}

// The stretches of a side that have no hole behind them, and none but their own bore in front.
fn Side.bare_stretches(self, bites: [Bite], own: Int?) -> List<Range> {
  var lost = List<Range>()
  for bite in bites {
    if bite.chord(@line.direction, @outside()) is some(range) { lost.push(range) }
    if own is not none and bite.bore == own { continue }
    if bite.chord(@line.direction, @inside()) is some(range) { lost.push(range) }
  }

  var bare = List<Range>(), low = @line.extent.low
  for range in merge_ranges(lost) + [Range { low: @line.extent.high, high: @line.extent.high }] {
    stretch = Range { low, high: min(range.low, @line.extent.high) }
    if stretch.length() >= shortest_run { bare.push(stretch) }
    low = max(low, range.high)
  }

  bare
}

// Whether the hole made some of this side, by cutting through the blocks' material there.
fn Layer.shows_wall(self, side: Side, bites: [Bite], own: Int) -> Bool {
  is_level = side.line.direction == :horizontal
  (along, across) = if is_level { (@columns[..], @rows[..]) } else { (@rows[..], @columns[..]) }
  (some(inner), some(outer)) =
    (band_at(across, side.inside()), band_at(across, side.outside())) else return false
  for stretch in side.bare_stretches(bites, own) {
    for i in along.partition_point(band => band.high <= stretch.low)..along.size {
      if along[i].low >= stretch.high { break }
      is_cut = [inner, outer].all(j => {
        @cells[if is_level { j * @columns.size + i } else { i * @columns.size + j }] == :cut
      })

      if is_cut and along[i].common(stretch).length() >= shortest_run { return true }
    }
  }

  false
}

fn band_at(bands: [Range], at: F64) -> Int? {
  index = bands.partition_point(band => band.high <= at)
  if bands.get(index) is some(band) and band.low <= at { index } else { none }
}

pub data Exposure {
  cavities: Int = 0,
  centered_holes: Int = 0,  // It runs along these holes' axes, and so shows their true diameters.
  area: F64 = 0.0,
}

// The depth has to be in this layer.
pub fn Layer.exposure(self, drilling: Drilling, depth: F64) -> Exposure {
  bites = drilling.bites(depth)
  var exposure = Exposure {}
  for opening in @openings {
    if opening.sides.all(side => side.bare_stretches(bites, none).is_empty()) { continue }
    exposure.cavities += 1
    exposure.area += opening.area
  }

  for trenches in bites.chunks_by(bite => bite.bore) {
    bore = trenches[0].bore else continue
    is_shown = trenches.any(
      trench => Direction.all.any(
        direction => [1.0, -1.0].any(
          outward => @shows_wall(side_of(trench.area, direction, outward), bites, bore)
        )
      )
    )

    if not is_shown { continue }
    exposure.cavities += 1
    exposure.area += trenches.map(trench => trench.area.u.length() * trench.area.v.length()).sum()
    if drilling.bores[bore][0].depths.middle() == depth { exposure.centered_holes += 1 }
  }

  exposure
}
