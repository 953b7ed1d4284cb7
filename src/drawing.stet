// All that the drawing says about a part, in the model's units. Nothing here knows the page scale,
// so the scale can't change a measurement.
import ./edges { Stroke, find_strokes }
import ./holes { are_drilled, drill_holes, refuse_outside_holes, stays_within }
import ./levels { Level, are_levels, inner_levels }
import ./measure { is_measured, measure }
import ./part { Axis, Cuboid, Hole, Part }
import ./reader { Mistake }
import ./scene { Scene, View }
import ./section { Section }
import ./sights { sights_of }
import ./slice { Slice }
import ./slice_search { choose_slice }
import ./solid { Cube, Solid, has_idle_cut, is_first_idle_cut, is_full }

pub data Drawing {
  bounds: Cuboid,  // The finished part's, which a cut may have made smaller than its blocks'.
  holes: List<Hole>,
  views: Map<View, List<Stroke>>,
  slice: Slice,
  section: Section,
  levels: Map<Axis, List<Level>>,  // The inner ones, rising.
}

pub fn Drawing.new(part: Part) -> Drawing {
  claim if succeeds { is_drawing_of(part, result) }
  claim if succeeds {
    every axis, levels in result.levels { are_levels(part.blocks, result.bounds, axis, levels) }
  }

  claim if part.drills.is_empty() and not has_idle_cut(part.blocks) {
    succeeds == any cube: Cube { is_full(part.blocks, cube) }
  }

  // No cut is silently lost, whatever else is wrong with the part.
  claim if has_idle_cut(part.blocks) { fails }
  claim every at, block in part.blocks {
    if is_first_idle_cut(part.blocks, at) {
      fails Mistake { line: some(line), .. } and line == block.line
    }
  }

  solid = Solid(part.blocks)
  holes = drill_holes(part)
  views = Map.of(View.all, view => (view, find_strokes(Scene(view, part.blocks, holes))))
  bounds = Cuboid {
    x: measure(solid, holes, views, :x),
    y: measure(solid, holes, views, :y),
    z: measure(solid, holes, views, :z),
  }

  refuse_outside_holes(holes, bounds)
  slice = choose_slice(solid, holes, bounds).slice
  section =
    Section(Scene(slice.view, part.blocks, holes), slice.view.outline(bounds), slice.depth())
  sights = sights_of(part.blocks, holes, bounds, views, slice, section)
  levels = Map.of(Axis.all, axis => (axis, inner_levels(solid, holes, bounds, sights, axis)))
  Drawing { bounds, holes, views, slice, section, levels }
}

// A line for each axis, with all of its levels.
pub fn Drawing.list_levels(self) -> Text {
  var text = ""
  for axis in Axis.all {
    inner = @levels[axis].map(level => " {level.distance}").join("")
    text.add("{axis.name.upper_ascii()}: 0{inner} {@bounds.along(axis).length()}\n")
  }

  text
}

// How far the section is from the part's left, front or bottom, in whole numbers.
pub type CutPlace = at(Int) | between(Int, Int)

pub fn Drawing.cut_place(self) -> CutPlace {
  quarters = @slice.position_in_quarters() - 4 * @bounds.along(@slice.view.away).low
  below = quarters.floor_div(4)
  if quarters == 4 * below { :at(below) } else { :between(below, below + 1) }
}

// Says where the section is cut, as in "CUT 14 FROM FRONT" or "CUT BETWEEN 18 AND 19 FROM FRONT".
pub fn Drawing.cut_line(self) -> Text {
  // The cut's direction settles the side, whichever way the section looks.
  spec side = match @slice.view {
    :right => "LEFT"
    :front => "FRONT"
    :top => "BOTTOM"
  }

  spec quarters_from_side = match @slice.view {
    :right => -@slice.quarters - 4 * @bounds.x.low
    :front => @slice.quarters - 4 * @bounds.y.low
    :top => -@slice.quarters - 4 * @bounds.z.low
  }

  // It gives the whole number that the slice is at, or else the two that it's between.
  claim every n: Int {
    if quarters_from_side == 4 * n { result == "CUT {n} FROM {side}" }
  }

  claim every n: Int {
    if 4 * n < quarters_from_side < 4 * (n + 1) {
      result == "CUT BETWEEN {n} AND {n + 1} FROM {side}"
    }
  }

  datum = @slice.view.away.datum
  match @cut_place() {
    :at(distance) => "CUT {distance} FROM {datum}"
    :between(below, above) => "CUT BETWEEN {below} AND {above} FROM {datum}"
  }
}

// Its holes and its overall size are those of the described part, and agree with each other.
pub spec fn is_drawing_of(part: Part, drawing: Drawing) -> Bool {
  are_drilled(part, drawing.holes)
    and is_measured(part.blocks, drawing.holes, :x, drawing.bounds.x)
    and is_measured(part.blocks, drawing.holes, :y, drawing.bounds.y)
    and is_measured(part.blocks, drawing.holes, :z, drawing.bounds.z)
    and every hole in drawing.holes { stays_within(hole, drawing.bounds) }
}
