// All that the drawing says about a part, in the model's units. Nothing here knows the page scale,
// so the scale can't change a measurement.
import ./edges { Stroke, find_strokes }
import ./holes { drill_holes }
import ./part { Axis, Cuboid, Hole, Interval, Part }
import ./plane { Range }
import ./reader { Mistake }
import ./scene { Scene, View }
import ./section { Section }
import ./slice { Slice, choose_section }
import ./track { tolerance }

pub data Drawing {
  bounds: Cuboid,  // The finished part's, which a cut may have made smaller than its blocks'.
  holes: List<Hole>,
  views: Map<View, List<Stroke>>,
  slice: Slice,
  section: Section,
}

pub fn Drawing.new(part: Part) -> Drawing {
  holes = drill_holes(part)
  views = Map.of(View.all, view => (view, find_strokes(Scene(view, part.blocks, holes))))
  bounds = Cuboid { x: measure(views, :x), y: measure(views, :y), z: measure(views, :z) }
  (slice, section) = choose_section(part.blocks, holes, bounds)
  Drawing { bounds, holes, views, slice, section }
}

// Both views that show the axis are used, since one may see a tip as too fine a point to draw.
fn measure(views: Map<View, List<Stroke>>, axis: Axis) -> Interval {
  var positions = List<F64>()
  for view, strokes in views {
    corners = strokes.flat_map(stroke => stroke.ends())
    if view.across == axis { positions.append(corners.map(corner => corner.u)) }
    if view.up == axis { positions.append(corners.map(corner => corner.v)) }
  }

  (some(low), some(high)) = (positions.min_by(at => at), positions.max_by(at => at))
    else fail Mistake { line: none, message: "there's no material to draw" }
  whole(axis, Range { low, high })
}

fn whole(axis: Axis, range: Range) -> Interval {
  if whole_number(range.low) is some(low)
      and whole_number(range.high) is some(high)
      and low < high {
    return Interval { low, high }
  }

  message = "drilling leaves the part running from {range.low.round_to(4)} to {range.high.round_to(4)} in {axis.name.upper_ascii()}, so it has no whole-number size"
  fail Mistake { line: none, message }
}

fn whole_number(value: F64) -> Int? {
  if (value - value.round()).abs() > tolerance { return none }
  value.round().to_int()
}
