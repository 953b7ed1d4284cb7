// Searches for the slice that makes the best section.
import ./bores { Drilling }
import ./cavities { Exposure, Layer }
import ./faces { patches_at }
import ./grid { Grid }
import ./part { Cuboid, Hole, Interval }
import ./plane { Range, ranges_between }
import ./scene { Scene, Shape, View }
import ./slice { Slice, from_quarters }
import ./solid { Solid }

// All that counts for or against a slice.
pub data Merit {
  exposure: Exposure,
  is_whole: Bool,  // It's at a whole number.
  is_at_level: Bool,
  is_midway: Bool,
  quarters_from_middle: Int,
}

// The higher rank is the better, and an earlier item outweighs all the later ones.
fn Merit.rank(self) -> (Int, Bool, Int, Bool, Int, Bool, Int) {
  (
    @exposure.cavities,
    @exposure.cuts_material,
    @exposure.centered_holes,
    @is_whole and not @is_at_level,
    @exposure.area,
    @is_midway,
    -@quarters_from_middle,
  )
}

pub data RatedSlice { slice: Slice, merit: Merit }

pub fn choose_slice(solid: Solid, holes: [Hole], bounds: Cuboid) -> RatedSlice {
  // The first of equals wins, and an upright section is the more usual.
  views: List<View> = [:front, :right, :top]
  var slices = List<RatedSlice>()
  for view in views {
    survey = Survey(view, solid, holes, bounds)
    for depths in survey.layers {
      layer = Layer.at(survey.grid, from_quarters(depths.low)) else continue
      if survey.best_in(layer, depths, slices.last()?.merit) is some(rated) { slices.push(rated) }
    }
  }

  best_slice(slices)
}

fn best_slice(slices: [RatedSlice]) -> RatedSlice {
  require not slices.is_empty()
  claim any rated in slices { identical(rated, result) }
  claim every rated in slices {
    rated.merit.exposure.cavities <= result.merit.exposure.cavities
  }

  var best = slices[0]
  for rated in slices {
    if rated.merit.rank() > best.merit.rank() { best = rated }
  }

  best
}

// What it takes to judge one view's slices. Depths are in quarters, and an interval of them takes
// in its low end but not its high one.
data Survey {
  view: View,
  grid: Grid,
  drilling: Drilling,
  layers: List<Interval>,  // The blocks are the same at all the depths in each.
  levels: Set<Int>,
  middle: Int,
  midways: List<Int>,  // These rise.
}

fn Survey.new(view: View, solid: Solid, holes: [Hole], bounds: Cuboid) -> Survey {
  scene = Scene(view, solid.blocks)
  shapes = holes.map(hole => view.hole_shape(hole))
  whole = view.depths(bounds.along(view.away))
  faces = ends_of(scene.shapes).filter(at => whole.surrounds(at)) + [whole.low, whole.high]

  // A slice that lies in a face is like none beside it.
  var layers = List<Interval>(), levels = Set<Int>()
  for stretch in ranges_between(faces) {
    (low, high) = (quarters_in(stretch.low), quarters_in(stretch.high))
    if stretch.low > whole.low { layers.push(Interval { low, high: low + 1 }) }
    layers.push(Interval { low: low + 1, high })
    patches = patches_at(solid, shapes, view.away, low / 4 * view.sign)
    if patches.any(patch => patch.is_left()) { levels.add(low) }
  }

  // A middle that's between whole numbers passes its place to those on each side.
  middles = middles_of(scene.shapes, shapes, whole)
  beside = middles.flat_map(at => [4 * at.floor_div(4), 4 * at.ceil_div(4)])

  Survey {
    view,
    grid: Grid(scene),
    drilling: Drilling(shapes),
    layers,
    levels,
    middle: quarters_in(whole.middle()),
    midways: (middles + beside.filter(at => not levels.has(at))).sorted(),
  }
}

// The middle of the part, of each lying hole, and of each stretch in which nothing starts or ends,
// with and without the ends of the holes that face us.
fn middles_of(blocks: [Shape], holes: [Shape], whole: Range) -> List<Int> {
  lying = holes.filter(hole => hole.form is :lying_hole(_))
  ends = ends_of(blocks) + ends_of(lying) + [whole.low, whole.high]
  stretches = [whole]
    + lying.map(hole => hole.depths)
    + ranges_between(ends)
    + ranges_between(ends + ends_of(holes))
  stretches.map(stretch => quarters_in(stretch.middle()))
}

fn ends_of(shapes: [Shape]) -> List<F64> {
  shapes.flat_map(shape => [shape.depths.low, shape.depths.high])
}

// Depths that are still to be searched. No slice among them ranks above the ceiling, and if there's
// only one, that's its own merit.
data Prospect { depths: Interval, ceiling: Merit }

fn Survey.prospect(self, layer: Layer, depths: Interval) -> Prospect {
  (first, last) = (depths.low, depths.high - 1)
  next_midway = @midways.get(@midways.partition_point(at => at < first))
  ceiling = Merit {
    exposure: layer.exposure(@drilling, Range {
      low: from_quarters(first),
      high: from_quarters(last),
    }),
    is_whole: 4 * first.ceil_div(4) <= last,
    is_at_level: @levels.has(first),  // A level is alone in its layer.
    is_midway: next_midway is some(at) and at <= last,
    quarters_from_middle: (@middle.clamp(first, last) - @middle).abs(),
  }

  Prospect { depths, ceiling }
}

fn is_likelier(a: Prospect, b: Prospect) -> Bool {
  (a.ceiling.rank(), -a.depths.low) > (b.ceiling.rank(), -b.depths.low)
}

// The first of the layer's best slices, unless it's no better than the rival. This halves whichever
// interval promises the most, until that's a single slice, which none of the others can then beat.
fn Survey.best_in(self, layer: Layer, depths: Interval, rival: Merit?) -> RatedSlice? {
  var prospects = Heap.of([@prospect(layer, depths)], is_likelier)
  loop {
    best = prospects.pop(is_likelier) else panic("an interval that's taken is put back in halves")
    if rival is some(known) and best.ceiling.rank() <= known.rank() { return none }
    if best.depths.length() == 1 {
      return RatedSlice {
        slice: Slice { view: @view, quarters: best.depths.low },
        merit: best.ceiling,
      }
    }

    split = best.depths.low + best.depths.length() / 2
    for half in [Interval { ..best.depths, high: split }, Interval { ..best.depths, low: split }] {
      prospects.push(@prospect(layer, half), is_likelier)
    }
  }
}

fn quarters_in(depth: F64) -> Int {
  (4.0 * depth).round().to_int() else panic("the reader bounds every size")
}
