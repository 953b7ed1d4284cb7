// Chooses where to cut the part for its section. A slice is parallel to one of the views.
//
// It exposes a cavity for each hole that it cuts along its length, and for each separate opening
// into space that has the blocks' material both in front of the slice and behind it. Holes on one
// axis that run into each other, as a counterbore does, are one hole.
import ./candidates { center_line, merge_lines }
import ./part { Block, Cuboid, Hole }
import ./plane { Direction, Range, Rect, ranges_between }
import ./ray { Ray }
import ./scene { Scene, Shape, View, ticks }
import ./section { Section }
import ./track { Line }

pub data Slice {
  view: View,
  depth: F64,
  cavities: Int,
  centered_holes: Int,  // It runs along these holes' axes, and so shows their true diameters.
  open_area: Int,
  quarters_from_middle: Int,
}

pub fn choose_section(blocks: [Block], holes: [Hole], bounds: Cuboid) -> (Slice, Section) {
  // The first of equals wins, and an upright section is the more usual.
  views: List<View> = [:front, :right, :top]
  var slices = views.flat_map(view => slices_for(view, blocks, holes, bounds))

  // Wide holes may have left nothing to cut where the blocks had material.
  loop {
    best = best_slice(slices)
    section = Section(Scene(best.view, blocks, holes), best.view.outline(bounds), best.depth)
    if slices.size == 1 or section.cuts_material() { return (best, section) }
    slices.retain(slice => slice != best)
  }
}

fn best_slice(slices: [Slice]) -> Slice {
  require not slices.is_empty()
  claim any slice in slices { identical(slice, result) }
  claim every slice in slices { slice.cavities <= result.cavities }

  var best = slices[0]
  for slice in slices {
    if slice.merit() > best.merit() { best = slice }
  }

  best
}

fn Slice.merit(self) -> (Int, Int, Int, Int) {
  (@cavities, @centered_holes, @open_area, -@quarters_from_middle)
}

// Lists slices in each stretch of depth in which nothing starts or ends, and through the middle of
// each hole and of the part. Those that would cut no block are left out.
fn slices_for(view: View, blocks: [Block], holes: [Hole], bounds: Cuboid) -> List<Slice> {
  scene = Scene(view, blocks)
  grid = Grid(scene)
  lying = holes.map(hole => view.hole_shape(hole)).filter(shape => shape.form is :lying_hole(_))
  whole = view.depths(bounds.along(view.away))
  stretches = (scene.shapes + lying).map(shape => shape.depths) + [whole]
  faces = stretches.map(range => range.low) + stretches.map(range => range.high)
  var depths = (lying.map(hole => hole.depths) + [whole]).map(range => range.middle())
  for stretch in ranges_between(faces) {
    depths.push(stretch.middle())

    // A hole's width changes through a stretch, and with it what the hole meets and what it leaves.
    if lying.any(hole => hole.depths.surrounds(stretch.middle())) {
      for share in [0.001, 0.25, 0.75, 0.999] {
        depths.push(stretch.low + share * stretch.length())
      }
    }
  }

  depths.retain(depth => whole.surrounds(depth))
  depths.sort_by(depth => depth)
  depths.dedup()
  depths.filter_map(depth => grid.slice(view, lying, depth, whole.middle()))
}

// The blocks as columns and rows of cells, with one ray for each. A row's cells are adjacent.
type Grid { columns: List<Range>, rows: List<Range>, rays: List<Ray> }

type Cell = solid | cavity | open

fn Grid.new(scene: Scene) -> Grid {
  (columns, rows) = (scene.bands(:horizontal), scene.bands(:vertical))
  var rays = List<Ray>()
  for v in rows {
    row = scene.within(Rect { u: Range.around(0.0, F64.infinity()), v })
    for u in columns { rays.push(row.cast(Rect { u, v }.middle())) }
  }

  Grid { columns, rows, rays }
}

// What lies just behind this depth.
fn cell_at(ray: Ray, depth: Int) -> Cell {
  next = ray.spans.find_where(span => span.far.depth > depth) else return :open
  if ray.spans[next].near.depth <= depth { :solid } else if next > 0 { :cavity } else { :open }
}

fn Grid.slice(self, view: View, lying_holes: [Shape], depth: F64, middle: F64) -> Slice? {
  level = ticks(depth)
  cells = @rays.map(ray => cell_at(ray, level))
  if not cells.has(:solid) { return none }

  var cavities = count_openings(cells, @columns.size), centered_holes = 0, area = 0.0
  for i, cell in cells {
    if cell == :cavity {
      area += @columns[i % @columns.size].length() * @rows[i / @columns.size].length()
    }
  }

  var axes = Map<Int, List<Line>>()  // The holes that are cut, by the depth of their axes.
  for hole in lying_holes {
    :lying_hole(direction) = hole.form else continue
    trench = trench_at(hole, direction, depth) else continue
    if not @has_solid(cells, trench) { continue }
    area += trench.u.length() * trench.v.length()
    axes.get_or_insert(ticks(hole.depths.middle()), []).push(center_line(hole, direction))
  }

  for axis_depth, lines in axes {
    count = merge_lines(lines).size
    cavities += count
    if axis_depth == level { centered_holes = count }
  }

  Slice {
    view,
    depth,
    cavities,
    centered_holes,
    open_area: rounded(area),
    quarters_from_middle: rounded(4.0 * (depth - middle).abs()),
  }
}

fn rounded(value: F64) -> Int {
  value.round().to_int() else panic("the reader bounds every size")
}

// The rectangle that a slice opens in a lying hole.
fn trench_at(hole: Shape, direction: Direction, depth: F64) -> Rect? {
  if not hole.depths.surrounds(depth) { return none }

  circle = hole.lying_circle(direction)
  width = Range.around(circle.center.u, try circle.half_chord(depth - circle.center.v))
  length = hole.outline.along(direction)
  Rect.between(direction.point(length.low, width.low), direction.point(length.high, width.high))
}

fn Grid.has_solid(self, cells: [Cell], area: Rect) -> Bool {
  (first_column, end_column) = bands_in(@columns, area.u)
  (first_row, end_row) = bands_in(@rows, area.v)
  for row in first_row..end_row {
    start = row * @columns.size
    if cells[start + first_column..start + end_column].has(:solid) { return true }
  }

  false
}

fn bands_in(bands: [Range], range: Range) -> (Int, Int) {
  (
    bands.partition_point(band => band.high <= range.low),
    bands.partition_point(band => band.low < range.high),
  )
}

// Counts the groups of cavity cells that are joined side to side.
fn count_openings(take cells: List<Cell>, width: Int) -> Int {
  var count = 0, pending = List<Int>()
  for start in 0..cells.size {
    if cells[start] != :cavity { continue }
    count += 1
    pending.push(start)
    while pending.pop() is some(at) {
      if cells[at] != :cavity { continue }
      cells[at] = :open
      if at % width > 0 { pending.push(at - 1) }
      if at % width < width - 1 { pending.push(at + 1) }
      if at >= width { pending.push(at - width) }
      if at + width < cells.size { pending.push(at + width) }
    }
  }

  count
}
