// Counts the cavities that a slice shows. One counts only if it has room for a square that's beside
// hatching and in no other hole.
//
// A part may have millions of slices, so this also works on a range of depths. It then gives the
// most that any slice in the range could show, which is exact if the range is a single depth.
import ./faces { Patch }
import ./plane { Circle, Direction, Range, Rect, merge_ranges }
import ./ray { Ray }
import ./scene { Scene, Shape, ticks }
import ./track { shortest_run }

const square_width = 0.5

// The blocks as columns and rows of cells. A row's cells are adjacent, and most have the same ray
// as the one before, so each ray is kept with the number of cells that it stands for.
pub type Grid { columns: List<Range>, rows: List<Range>, rays: List<(Ray, Int)> }

pub fn Grid.new(scene: Scene) -> Grid {
  (columns, rows) = (scene.bands(:horizontal), scene.bands(:vertical))
  var rays = List<(Ray, Int)>()
  for v in rows {
    row = scene.within(Rect { u: Range.around(0.0, F64.infinity()), v })
    for u in columns {
      ray = row.cast(Rect { u, v }.middle())
      if rays.last() is some((last, _)) and last.spans == ray.spans {
        rays[rays.size - 1].1 += 1
      } else {
        rays.push((ray, 1))
      }
    }
  }

  Grid { columns, rows, rays }
}

// A cavity has the blocks' material both in front of the slice and behind it. Its cells are
// `taken` once they belong to an opening.
type Cell = cut | cavity | taken | open

fn cell_at(ray: Ray, depth: Int) -> Cell {
  next = ray.spans.find_where(span => span.far.depth > depth) else return :open
  near = ray.spans[next].near.depth
  if near < depth { :cut } else if near > depth and next > 0 { :cavity } else { :open }
}

// One straight side of a cavity. `outward` is 1 if the cavity is below it or to its left, or
// else -1. A hole's wall moves with the depth, so it may be anywhere in `places`.
data Side { direction: Direction, places: Range, extent: Range, outward: F64 }

fn side_of(area: Rect, direction: Direction, outward: F64) -> Side {
  across = area.along(direction.other())
  at = if outward > 0.0 { across.high } else { across.low }
  Side { direction, places: Range.around(at, 0.0), extent: area.along(direction), outward }
}

// Joins those that run on from one another, since a square may lie across the joint.
fn merge_sides(sides: [Side]) -> List<Side> {
  in_order = sides.sorted_by(Side.line)
  var merged = List<Side>()
  for group in in_order.chunks_by(Side.line) {
    for extent in merge_ranges(group.map(side => side.extent)) {
      merged.push(Side { ..group[0], extent })
    }
  }

  merged
}

fn Side.line(self) -> (Int, F64, F64, F64) {
  (Int(@direction), @outward, @places.low, @places.high)
}

// The strip from this far inside the side to the back of the thinnest material that's hatched.
// Whatever overlaps it does so wherever the side is. If the side moves further than the strip is
// wide, its ends come in reverse order, and only what spans them both overlaps it.
fn Side.strip(self, inside: F64) -> Range {
  (below, above) = if @outward > 0.0 { (inside, shortest_run) } else { (shortest_run, inside) }
  Range { low: @places.high - below, high: @places.low + above }
}

// A group of cavity cells that are joined side to side or along one straight edge, and its sides
// that cut cells lie behind.
data Opening { area: F64, sides: List<Side> }

// The blocks at one depth, before any drilling.
pub type Layer {
  columns: List<Range>,
  rows: List<Range>,
  cells: List<Cell>,
  openings: List<Opening>,
}

// This is none if it would cut no block.
pub fn Grid.layer(self, depth: F64) -> Layer? {
  level = ticks(depth)
  var cells = List<Cell>()
  for (ray, count) in @rays { cells.grow_by(count, cell_at(ray, level)) }
  if not cells.has(:cut) { return none }

  var layer = Layer { columns: @columns, rows: @rows, cells, openings: [] }
  for start in 0..layer.cells.size {
    if layer.cells[start] != :cavity { continue }
    opening = layer.take_opening(start)
    layer.openings.push(opening)
  }

  layer
}

fn Layer.take_opening(edit self, start: Int) -> Opening {
  var opening = Opening { area: 0.0, sides: [] }, pending: List<Int> = [start]
  width = @columns.size
  while pending.pop() is some(at) {
    if @cells[at] != :cavity { continue }
    @cells[at] = :taken
    (column, row) = (at % width, at / width)
    area = Rect { u: @columns[column], v: @rows[row] }
    opening.area += area.u.length() * area.v.length()
    for (right, up) in [(1, 0), (-1, 0), (0, 1), (0, -1)] {
      next = @cell(column + right, row + up)
      if next == :cavity { pending.push(at + up * width + right) }
      if next != :cut { continue }
      opening.sides.push(
        side_of(area, if up == 0 { :vertical } else { :horizontal }, F64(right + up))
      )

      // A window in front of the slice or behind it leaves open cells, but the edge runs on past
      // it.
      for way in [1, -1] {
        var u = column + way * up, v = row + way * right
        while @cell(u + right, v + up) == :cut {
          if @cell(u, v) == :cavity { pending.push(v * width + u) }
          if @cell(u, v) != :open { break }
          u += way * up
          v += way * right
        }
      }
    }
  }

  Opening { ..opening, sides: merge_sides(opening.sides) }
}

fn Layer.cell(self, column: Int, row: Int) -> Cell {
  if 0 <= column < @columns.size and 0 <= row < @rows.size {
    @cells[row * @columns.size + column]
  } else {
    :open
  }
}

// A view's holes. Those that lie on one axis and run into each other, as a counterbore does, are
// one bore, even in a slice that misses the narrower one.
pub data Drilling { bores: List<List<Shape>>, facing: List<Shape> }

pub fn Drilling.new(holes: [Shape]) -> Drilling {
  var bores = List<List<Shape>>()
  for direction in Direction.all {
    lying = holes.filter(hole => hole.form == :lying_hole(direction))
    axes = lying.group_by(hole => {
      center = hole.lying_circle(direction).center
      (ticks(center.u), ticks(center.v))
    })

    for _, in_line in axes {
      for length in merge_ranges(in_line.map(hole => hole.outline.along(direction))) {
        bores.push(in_line.filter(hole => hole.outline.along(direction).touches(length)))
      }
    }
  }

  Drilling { bores, facing: holes.filter(hole => hole.form == :facing_hole) }
}

// What one hole takes out of a slice: a rectangle if it belongs to a bore, and otherwise a circle.
data Bite { area: Rect, bore: Int? }

// What the holes take out of every slice in the range.
fn Drilling.bites(self, depths: Range) -> List<Bite> {
  var bites = @facing
    .filter(hole => hole.depths.low <= depths.low and depths.high <= hole.depths.high)
    .map(hole => Bite { area: hole.outline, bore: none })
  for bore, holes in @bores {
    for hole in holes {
      if narrowest_groove(hole, depths) is some(area) { bites.push(Bite { area, bore }) }
    }
  }

  bites
}

fn narrowest_groove(hole: Shape, depths: Range) -> Rect? {
  open_groove(hole, (depths.middle() - hole.depths.middle()).abs() + depths.length() / 2.0)
}

fn widest_groove(hole: Shape, depths: Range) -> Rect? {
  open_groove(hole, depths.distance(hole.depths.middle()))
}

// A slice that only touches a hole's wall opens nothing.
fn open_groove(hole: Shape, offset: F64) -> Rect? {
  if offset < hole.depths.length() / 2.0 { hole.groove(offset) } else { none }
}

fn direction_of(hole: Shape) -> Direction {
  :lying_hole(direction) = hole.form else panic("a bore's holes lie across the view")
  direction
}

// The two ends and two walls of a hole's groove, if it's ever wide enough for a square.
fn groove_sides(hole: Shape, depths: Range) -> List<Side> {
  (direction, widest) = (direction_of(hole), widest_groove(hole, depths) else return [])
  if widest.along(direction.other()).length() < square_width { return [] }

  narrowest = narrowest_groove(hole, depths) else Rect.between(widest.middle(), widest.middle())
  [1.0, -1.0].flat_map(outward => {
    wall = side_of(widest, direction, outward)
    places = wall.places.joined(side_of(narrowest, direction, outward).places)
    [Side { ..wall, places }, side_of(widest, direction.other(), outward)]
  })
}

fn Bite.circle(self) -> Circle {
  Circle { center: @area.middle(), radius: @area.u.length() / 2.0 }
}

// The stretch of a strip that it reaches into. The strip runs in this direction.
fn Bite.chord(self, direction: Direction, strip: Range) -> Range? {
  (along, across) = (@area.along(direction), @area.along(direction.other()))
  if not across.overlaps(strip) { return none }
  if @bore is not none { return along }
  Range.around(along.middle(), try @circle().half_chord(strip.distance(across.middle())))
}

// The stretches of a side that are as long as a square, and have no hole behind them, and none but
// their own bore within a square's width in front.
fn Side.bare_stretches(self, bites: [Bite], own: Int?) -> List<Range> {
  (behind, around) = (@strip(0.0), @strip(square_width))
  lost = bites.filter_map(bite => {
    bite.chord(@direction, if own is not none and bite.bore == own { behind } else { around })
  })

  var bare = @extent.without(lost)
  bare.retain(stretch => stretch.length() >= square_width)
  bare
}

// Whether the hole made room for a square beside this side, by cutting the blocks' material there.
fn Layer.shows_wall(self, side: Side, bites: [Bite], own: Int) -> Bool {
  along = @bands(side.direction)
  for stretch in side.bare_stretches(bites, own) {
    var room = 0.0
    for i in along.partition_point(band => band.high <= stretch.low)..along.size {
      if along[i].low >= stretch.high { break }
      is_cut = @is_cut_across(side.direction, i, side.strip(square_width))
      room = if is_cut { room + along[i].common(stretch).length() } else { 0.0 }
      if room >= square_width { return true }
    }
  }

  false
}

fn Layer.bands(self, direction: Direction) -> [Range] {
  if direction == :horizontal { @columns[..] } else { @rows[..] }
}

// Whether a strip that runs in this direction has only cut cells in one column or row. If its ends
// are in reverse order, it's enough that there's a cut cell between them.
fn Layer.is_cut_across(self, direction: Direction, band: Int, strip: Range) -> Bool {
  across = @bands(direction.other())
  if strip.low < across[0].low or strip.high > across[across.size - 1].high { return false }

  is_reversed = strip.low >= strip.high
  reach = if is_reversed {
    Range { low: strip.high, high: strip.low }.grown(shortest_run)
  } else {
    strip
  }

  for i in across.partition_point(each => each.high <= reach.low)..across.size {
    if across[i].low >= reach.high { break }
    is_cut = (if direction == :horizontal { @cell(band, i) } else { @cell(i, band) }) == :cut
    if is_cut == is_reversed { return is_cut }
  }

  not is_reversed
}

// Whether the holes leave anything of the cut cells that's thick enough to hatch.
fn Layer.has_material(self, bites: [Bite]) -> Bool {
  wider = bites.map(bite => Bite { ..bite, area: bite.area.grown(shortest_run) })
  for at, cell in @cells {
    if cell != :cut { continue }
    area = Rect { u: @columns[at % @columns.size], v: @rows[at / @columns.size] }
    near = wider.filter(bite => bite.area.touches(area))
    patch = Patch {
      area,
      discs: near.filter(bite => bite.bore is none).map(bite => bite.circle()),
      grooves: near.filter(bite => bite.bore is not none).map(bite => bite.area),
    }

    if patch.is_left() { return true }
  }

  false
}

pub data Exposure {
  cavities: Int = 0,
  cuts_material: Bool = true,
  centered_holes: Int = 0,  // It runs along these holes' axes, and so shows their true diameters.
  area: F64 = 0.0,
}

// The depths have to be in this layer.
pub fn Layer.exposure(self, drilling: Drilling, depths: Range) -> Exposure {
  bites = drilling.bites(depths)
  var exposure = Exposure {}
  for opening in @openings {
    if opening.sides.all(side => side.bare_stretches(bites, none).is_empty()) { continue }
    exposure.cavities += 1
    exposure.area += opening.area
  }

  for bore, holes in drilling.bores {
    if not holes.any(hole => hole.depths.overlaps(depths)) { continue }
    sides = merge_sides(holes.flat_map(hole => groove_sides(hole, depths)))
    if not sides.any(side => @shows_wall(side, bites, bore)) { continue }

    grooves = holes.filter_map(hole => widest_groove(hole, depths))
    exposure.cavities += 1
    exposure.area += grooves.map(area => area.u.length() * area.v.length()).sum()
    if depths.distance(holes[0].depths.middle()) == 0.0 { exposure.centered_holes += 1 }
  }

  Exposure { ..exposure, cuts_material: exposure.cavities > 0 or @has_material(bites) }
}
