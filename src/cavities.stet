// Counts the cavities that a slice shows. One counts only if it has room for a square that's beside
// hatching and in no other hole.
//
// A part may have millions of slices, so this also works on a range of depths. It then gives the
// most that any slice in the range could show, which is exact if the range is a single depth.
import ./faces { Patch }
import ./plane { Circle, Direction, Range, Rect, merge_ranges }
import ./ray { Ray }
import ./scene { Scene, Shape, ticks }
import ./track { shortest_run }

const square_width = 0.5

// The blocks as columns and rows of cells. A row's cells are adjacent, and most have the same ray
// as the one before, so each ray is kept with the number of cells that it stands for.
pub type Grid { columns: List<Range>, rows: List<Range>, rays: List<(Ray, Int)> }

pub fn Grid.new(scene: Scene) -> Grid {
  (columns, rows) = (scene.bands(:horizontal), scene.bands(:vertical))
  var rays = List<(Ray, Int)>()
  for v in rows {
    row = scene.within(Rect { u: Range.around(0.0, F64.infinity()), v })
    for u in columns {
      ray = row.cast(Rect { u, v }.middle())
      if rays.last() is some((last, _)) and last.spans == ray.spans {
        rays[rays.size - 1].1 += 1
      } else {
        rays.push((ray, 1))
      }
    }
  }

  Grid { columns, rows, rays }
}

// A cavity has the blocks' material both in front of the slice and behind it. Its cells are
// `taken` once they belong to an opening.
type Cell = cut | cavity | taken | open

fn cell_at(ray: Ray, depth: Int) -> Cell {
  next = ray.spans.find_where(span => span.far.depth > depth) else return :open
  near = ray.spans[next].near.depth
  if near < depth { :cut } else if near > depth and next > 0 { :cavity } else { :open }
}

// One straight side of a cavity. `outward` is 1 if the cavity is below it or to its left, or
// else -1. A hole's wall moves with the depth, so it may be anywhere in `places`.
data Side { direction: Direction, places: Range, extent: Range, outward: F64 }

fn side_of(area: Rect, direction: Direction, outward: F64) -> Side {
  across = area.along(direction.other())
  at = if outward > 0.0 { across.high } else { across.low }
  Side { direction, places: Range.around(at, 0.0), extent: area.along(direction), outward }
}

// Joins those that run on from one another, since a square may lie across the joint.
fn merge_sides(sides: [Side]) -> List<Side> {
  in_order = sides.sorted_by(Side.line)
  var merged = List<Side>()
  for group in in_order.chunks_by(Side.line) {
    for extent in merge_ranges(group.map(side => side.extent)) {
      merged.push(Side { ..group[0], extent })
    }
  }

  merged
}

fn Side.line(self) -> (Int, F64, F64, F64) {
  (Int(@direction), @outward, @places.low, @places.high)
}

// A strip along a side, when the side is at its lowest place and at its highest. The two are the
// same unless it moves.
data Sweep { lowest: Range, highest: Range }

// The strip runs from this far inside the side to the back of the thinnest material that's hatched.
fn Side.sweep(self, inside: F64) -> Sweep {
  (below, above) = if @outward > 0.0 { (inside, shortest_run) } else { (shortest_run, inside) }
  Sweep {
    lowest: Range { low: @places.low - below, high: @places.low + above },
    highest: Range { low: @places.high - below, high: @places.high + above },
  }
}

fn Sweep.always_overlaps(self, range: Range) -> Bool {
  @lowest.overlaps(range) and @highest.overlaps(range)
}

// The farthest that the strip gets from this place.
fn Sweep.farthest(self, place: F64) -> F64 {
  max(@lowest.distance(place), @highest.distance(place))
}

// A group of cavity cells that are joined side to side or along one straight edge, and its sides
// that cut cells lie behind.
data Opening { area: F64, sides: List<Side> }

// The blocks at one depth, before any drilling.
pub type Layer {
  columns: List<Range>,
  rows: List<Range>,
  cells: List<Cell>,
  openings: List<Opening>,
}

// This is none if it would cut no block.
pub fn Grid.layer(self, depth: F64) -> Layer? {
  level = ticks(depth)
  var cells = List<Cell>()
  for (ray, count) in @rays { cells.grow_by(count, cell_at(ray, level)) }
  if not cells.has(:cut) { return none }

  var layer = Layer { columns: @columns, rows: @rows, cells, openings: [] }
  for start in 0..layer.cells.size {
    if layer.cells[start] != :cavity { continue }
    opening = layer.take_opening(start)
    layer.openings.push(opening)
  }

  layer
}

fn Layer.take_opening(edit self, start: Int) -> Opening {
  var opening = Opening { area: 0.0, sides: [] }, pending: List<Int> = [start]
  width = @columns.size
  while pending.pop() is some(at) {
    if @cells[at] != :cavity { continue }
    @cells[at] = :taken
    (column, row) = (at % width, at / width)
    area = Rect { u: @columns[column], v: @rows[row] }
    opening.area += area.u.length() * area.v.length()
    for (right, up) in [(1, 0), (-1, 0), (0, 1), (0, -1)] {
      next = @cell(column + right, row + up)
      if next == :cavity { pending.push(at + up * width + right) }
      if next != :cut { continue }
      opening.sides.push(
        side_of(area, if up == 0 { :vertical } else { :horizontal }, F64(right + up))
      )

      // A window in front of the slice or behind it leaves open cells, but the edge runs on past
      // it.
      for way in [1, -1] {
        var u = column + way * up, v = row + way * right
        while @cell(u + right, v + up) == :cut {
          if @cell(u, v) == :cavity { pending.push(v * width + u) }
          if @cell(u, v) != :open { break }
          u += way * up
          v += way * right
        }
      }
    }
  }

  Opening { ..opening, sides: merge_sides(opening.sides) }
}

fn Layer.cell(self, column: Int, row: Int) -> Cell {
  if 0 <= column < @columns.size and 0 <= row < @rows.size {
    @cells[row * @columns.size + column]
  } else {
    :open
  }
}

// A view's holes. Those that lie on one axis and run into each other, as a counterbore does, are
// one bore, even in a slice that misses the narrower one.
pub data Drilling { bores: List<List<Shape>>, facing: List<Shape> }

pub fn Drilling.new(holes: [Shape]) -> Drilling {
  var bores = List<List<Shape>>()
  for direction in Direction.all {
    lying = holes.filter(hole => hole.form == :lying_hole(direction))
    axes = lying.group_by(hole => {
      center = hole.lying_circle(direction).center
      (ticks(center.u), ticks(center.v))
    })

    for _, in_line in axes {
      for length in merge_ranges(in_line.map(hole => hole.outline.along(direction))) {
        bores.push(in_line.filter(hole => hole.outline.along(direction).touches(length)))
      }
    }
  }

  Drilling { bores, facing: holes.filter(hole => hole.form == :facing_hole) }
}

// What one hole takes out of a slice. A groove has the number of its bore.
type Bite = disc(Circle) | groove(area: Rect, bore: Int)

// What the holes take out of every slice in the range.
fn Drilling.bites(self, depths: Range) -> List<Bite> {
  var bites = @facing
    .filter(hole => hole.depths.low <= depths.low and depths.high <= hole.depths.high)
    .map(hole => Bite.disc(hole.facing_circle()))
  for bore, holes in @bores {
    for hole in holes {
      if narrowest_groove(hole, depths) is some(area) { bites.push(:groove(area, bore)) }
    }
  }

  bites
}

fn narrowest_groove(hole: Shape, depths: Range) -> Rect? {
  open_groove(hole, (depths.middle() - hole.depths.middle()).abs() + depths.length() / 2.0)
}

fn widest_groove(hole: Shape, depths: Range) -> Rect? {
  open_groove(hole, depths.distance(hole.depths.middle()))
}

// A slice that only touches a hole's wall opens nothing.
fn open_groove(hole: Shape, offset: F64) -> Rect? {
  if offset < hole.depths.length() / 2.0 { hole.groove(offset) } else { none }
}

fn direction_of(hole: Shape) -> Direction {
  :lying_hole(direction) = hole.form else panic("a bore's holes lie across the view")
  direction
}

// The two ends and two walls of a hole's groove, if it's ever wide enough for a square.
fn groove_sides(hole: Shape, depths: Range) -> List<Side> {
  (direction, widest) = (direction_of(hole), widest_groove(hole, depths) else return [])
  if widest.along(direction.other()).length() < square_width { return [] }

  narrowest = narrowest_groove(hole, depths) else Rect.between(widest.middle(), widest.middle())
  [1.0, -1.0].flat_map(outward => {
    wall = side_of(widest, direction, outward)
    places = wall.places.joined(side_of(narrowest, direction, outward).places)
    [Side { ..wall, places }, side_of(widest, direction.other(), outward)]
  })
}

// The stretch along which it reaches into the strip, wherever that is. The strip runs in this
// direction.
fn Bite.chord(self, direction: Direction, strip: Sweep) -> Range? {
  match self {
    :groove(area, _) => {
      if not strip.always_overlaps(area.along(direction.other())) { return none }
      area.along(direction)
    }
    :disc(circle) => {
      across = circle.center.along(direction.other())
      if not strip.always_overlaps(Range.around(across, circle.radius)) { return none }
      Range.around(circle.center.along(direction), try circle.half_chord(strip.farthest(across)))
    }
  }
}

// The stretches of a side that are as long as a square, and have no hole behind them, and none but
// their own bore within a square's width in front.
fn Side.bare_stretches(self, bites: [Bite], own: Int?) -> List<Range> {
  (behind, around) = (@sweep(0.0), @sweep(square_width))
  lost = bites.filter_map(bite => {
    bite.chord(@direction, if bite is :groove(_, bore) and own == bore { behind } else { around })
  })

  var bare = @extent.without(lost)
  bare.retain(stretch => stretch.length() >= square_width)
  bare
}

// Whether the hole made room for a square beside this side, by cutting the blocks' material there.
fn Layer.shows_wall(self, side: Side, bites: [Bite], own: Int) -> Bool {
  along = @bands(side.direction)
  for stretch in side.bare_stretches(bites, own) {
    var room = 0.0
    for i in along.partition_point(band => band.high <= stretch.low)..along.size {
      if along[i].low >= stretch.high { break }
      is_cut = @could_be_cut(side.direction, i, side.sweep(square_width))
      room = if is_cut { room + along[i].common(stretch).length() } else { 0.0 }
      if room >= square_width { return true }
    }
  }

  false
}

fn Layer.bands(self, direction: Direction) -> [Range] {
  if direction == :horizontal { @columns[..] } else { @rows[..] }
}

// Whether the strip could have only cut cells in one column or row, at some place in its sweep.
// It's exact for a strip that doesn't move, and is never false if there is such a place.
fn Layer.could_be_cut(self, direction: Direction, band: Int, strip: Sweep) -> Bool {
  (lowest, highest, across) = (strip.lowest, strip.highest, @bands(direction.other()))
  if highest.low < across[0].low or lowest.high > across[across.size - 1].high { return false }

  // What it covers at both ends of its sweep, it covers all the way.
  if lowest.overlaps(highest) {
    return not @any_across(direction, band, lowest.common(highest), cell => cell != :cut)
  }

  // Otherwise it always touches the gap between them.
  gap = Range { low: lowest.high, high: highest.low }
  @any_across(direction, band, gap.grown(shortest_run), cell => cell == :cut)
}

// Tests the cells of one of this direction's bands that overlap a range of the other direction.
fn Layer.any_across(
  self,
  direction: Direction,
  band: Int,
  range: Range,
  is_wanted: fn(Cell) -> Bool,
) -> Bool {
  across = @bands(direction.other())
  for i in across.partition_point(each => each.high <= range.low)..across.size {
    if across[i].low >= range.high { break }
    if is_wanted(if direction == :horizontal { @cell(band, i) } else { @cell(i, band) }) {
      return true
    }
  }

  false
}

// Whether the holes leave anything of the cut cells that's thick enough to hatch.
fn Layer.has_material(self, bites: [Bite]) -> Bool {
  var disc_bounds = List<Rect>(), grooves = List<Rect>()
  for bite in bites {
    match bite {
      :disc(circle) => disc_bounds.push(circle.bounds().grown(shortest_run))
      :groove(area, _) => grooves.push(area.grown(shortest_run))
    }
  }

  for at, cell in @cells {
    if cell != :cut { continue }
    area = Rect { u: @columns[at % @columns.size], v: @rows[at / @columns.size] }
    patch = Patch {
      area,
      discs: disc_bounds.filter(bounds => bounds.touches(area)).map(Circle.inside),
      grooves: grooves.filter(groove => groove.touches(area)),
    }

    if patch.is_left() { return true }
  }

  false
}

pub data Exposure {
  cavities: Int = 0,
  cuts_material: Bool = true,
  centered_holes: Int = 0,  // It runs along these holes' axes, and so shows their true diameters.
  area: F64 = 0.0,
}

// The depths have to be in this layer.
pub fn Layer.exposure(self, drilling: Drilling, depths: Range) -> Exposure {
  bites = drilling.bites(depths)
  var exposure = Exposure {}
  for opening in @openings {
    if opening.sides.all(side => side.bare_stretches(bites, none).is_empty()) { continue }
    exposure.cavities += 1
    exposure.area += opening.area
  }

  for bore, holes in drilling.bores {
    if not holes.any(hole => hole.depths.overlaps(depths)) { continue }
    sides = merge_sides(holes.flat_map(hole => groove_sides(hole, depths)))
    if not sides.any(side => @shows_wall(side, bites, bore)) { continue }

    grooves = holes.filter_map(hole => widest_groove(hole, depths))
    exposure.cavities += 1
    exposure.area += grooves.map(area => area.u.length() * area.v.length()).sum()
    if depths.distance(holes[0].depths.middle()) == 0.0 { exposure.centered_holes += 1 }
  }

  Exposure { ..exposure, cuts_material: exposure.cavities > 0 or @has_material(bites) }
}
