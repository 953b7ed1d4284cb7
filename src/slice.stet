// Chooses where to cut the part for its section. A slice is parallel to one of the views, and is at
// a whole number of quarters of a unit.
import ./bores { Drilling }
import ./cavities { Layer }
import ./faces { patches_at }
import ./grid { Grid }
import ./part { Cuboid, Hole, Interval }
import ./plane { Range, ranges_between }
import ./scene { Scene, Shape, View }
import ./section { Section }
import ./solid { Solid }

pub data Slice {
  view: View,
  quarters: Int,  // Its depth.
  cavities: Int,
  cuts_material: Bool,
  centered_holes: Int,
  is_whole: Bool,  // It's at a whole number that isn't a level.
  open_area: Int,
  is_midway: Bool,
  quarters_from_middle: Int,
}

pub fn Slice.depth(self) -> F64 { depth_of(@quarters) }

fn depth_of(quarters: Int) -> F64 { F64(quarters) / 4.0 }

fn Slice.merit(self) -> (Int, Bool, Int, Bool, Int, Bool, Int) {
  (
    @cavities,
    @cuts_material,
    @centered_holes,
    @is_whole,
    @open_area,
    @is_midway,
    -@quarters_from_middle,
  )
}

pub fn choose_section(solid: Solid, holes: [Hole], bounds: Cuboid) -> (Slice, Section) {
  // The first of equals wins, and an upright section is the more usual.
  views: List<View> = [:front, :right, :top]
  var slices = List<Slice>()
  for view in views {
    survey = Survey(view, solid, holes, bounds)
    for depths in survey.layers {
      layer = Layer.at(survey.grid, depth_of(depths.low)) else continue
      if survey.best_in(layer, depths, slices.last()) is some(slice) { slices.push(slice) }
    }
  }

  best = best_slice(slices)
  (best, Section(Scene(best.view, solid.blocks, holes), best.view.outline(bounds), best.depth()))
}

fn best_slice(slices: [Slice]) -> Slice {
  require not slices.is_empty()
  claim any slice in slices { identical(slice, result) }
  claim every slice in slices { slice.cavities <= result.cavities }

  var best = slices[0]
  for slice in slices {
    if slice.merit() > best.merit() { best = slice }
  }

  best
}

// What it takes to judge one view's slices. Depths are in quarters, and an interval of them takes
// in its low end but not its high one.
data Survey {
  view: View,
  grid: Grid,
  drilling: Drilling,
  layers: List<Interval>,  // The blocks are the same at all the depths in each.
  levels: Set<Int>,
  middle: Int,
  midways: List<Int>,  // These rise.
}

fn Survey.new(view: View, solid: Solid, holes: [Hole], bounds: Cuboid) -> Survey {
  scene = Scene(view, solid.blocks)
  shapes = holes.map(hole => view.hole_shape(hole))
  whole = view.depths(bounds.along(view.away))
  faces = ends_of(scene.shapes).filter(at => whole.surrounds(at)) + [whole.low, whole.high]

  // A slice that lies in a face is like none beside it.
  var layers = List<Interval>(), levels = Set<Int>()
  for stretch in ranges_between(faces) {
    (low, high) = (quarters_in(stretch.low), quarters_in(stretch.high))
    if stretch.low > whole.low { layers.push(Interval { low, high: low + 1 }) }
    layers.push(Interval { low: low + 1, high })
    patches = patches_at(solid, shapes, view.away, low / 4 * view.sign)
    if patches.any(patch => patch.is_left()) { levels.add(low) }
  }

  // A middle that's between whole numbers passes its place to those on each side.
  middles = middles_of(scene.shapes, shapes, whole)
  beside = middles.flat_map(at => [4 * at.floor_div(4), 4 * at.ceil_div(4)])

  Survey {
    view,
    grid: Grid(scene),
    drilling: Drilling(shapes),
    layers,
    levels,
    middle: quarters_in(whole.middle()),
    midways: (middles + beside.filter(at => not levels.has(at))).sorted(),
  }
}

// The middle of the part, of each lying hole, and of each stretch in which nothing starts or ends,
// with and without the ends of the holes that face us.
fn middles_of(blocks: [Shape], holes: [Shape], whole: Range) -> List<Int> {
  lying = holes.filter(hole => hole.form is :lying_hole(_))
  faces = ends_of(blocks) + ends_of(lying) + [whole.low, whole.high]
  stretches = [whole]
    + lying.map(hole => hole.depths)
    + ranges_between(faces)
    + ranges_between(faces + ends_of(holes))
  stretches.map(stretch => quarters_in(stretch.middle()))
}

fn ends_of(shapes: [Shape]) -> List<F64> {
  shapes.flat_map(shape => [shape.depths.low, shape.depths.high])
}

// No slice at these depths is better than this in any way. If there's only one, it's that slice.
fn Survey.best_possible(self, layer: Layer, depths: Interval) -> Slice {
  (first, last) = (depths.low, depths.high - 1)
  exposure = layer.exposure(@drilling, Range { low: depth_of(first), high: depth_of(last) })
  next_midway = @midways.get(@midways.partition_point(at => at < first))
  Slice {
    view: @view,
    quarters: first,
    cavities: exposure.cavities,
    cuts_material: exposure.cuts_material,
    centered_holes: exposure.centered_holes,
    is_whole: 4 * first.ceil_div(4) <= last and not @levels.has(first),
    open_area: rounded(exposure.area),
    is_midway: next_midway is some(at) and at <= last,
    quarters_from_middle: (@middle.clamp(first, last) - @middle).abs(),
  }
}

data Prospect { depths: Interval, hope: Slice }

fn is_likelier(a: Prospect, b: Prospect) -> Bool {
  (a.hope.merit(), -a.depths.low) > (b.hope.merit(), -b.depths.low)
}

// The first of the layer's best slices, unless it's no better than the rival. This halves whichever
// interval promises the most, until that's a single slice, which none of the others can then beat.
fn Survey.best_in(self, layer: Layer, depths: Interval, rival: Slice?) -> Slice? {
  var prospects = Heap.of([Prospect { depths, hope: @best_possible(layer, depths) }], is_likelier)
  loop {
    best = prospects.pop(is_likelier) else panic("an interval that's taken is put back in halves")
    if rival is some(known) and best.hope.merit() <= known.merit() { return none }
    if best.depths.length() == 1 { return best.hope }

    split = best.depths.low + best.depths.length() / 2
    for half in [Interval { ..best.depths, high: split }, Interval { ..best.depths, low: split }] {
      prospects.push(Prospect { depths: half, hope: @best_possible(layer, half) }, is_likelier)
    }
  }
}

fn quarters_in(depth: F64) -> Int { rounded(4.0 * depth) }

fn rounded(value: F64) -> Int {
  value.round().to_int() else panic("the reader bounds every size")
}
