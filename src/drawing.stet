// All that the drawing says about a part, in the model's units. Nothing here knows the page scale,
// so the scale can't change a measurement.
import ./edges { Stroke, find_strokes }
import ./holes { drill_holes }
import ./part { Axis, Cuboid, Hole, Interval, Part }
import ./plane { Range, Rect }
import ./reader { Mistake }
import ./scene { Scene, View }
import ./track { tolerance }

pub data Drawing {
  bounds: Cuboid,  // The finished part's, which a cut may have made smaller than its blocks'.
  holes: List<Hole>,
  views: Map<View, List<Stroke>>,
}

pub fn Drawing.new(part: Part) -> Drawing {
  holes = drill_holes(part)
  views = Map.of(View.all, view => (view, find_strokes(Scene(view, part.blocks, holes))))
  front = outline(views[:front])
  top = outline(views[:top])
  bounds = Cuboid { x: whole(:x, front.u), y: whole(:y, top.v), z: whole(:z, front.v) }
  Drawing { bounds, holes, views }
}

fn outline(strokes: [Stroke]) -> Rect {
  Rect.enclosing(strokes.flat_map(stroke => stroke.ends()))
    else fail Mistake { line: none, message: "there's no material to draw" }
}

fn whole(axis: Axis, range: Range) -> Interval {
  if whole_number(range.low) is some(low)
      and whole_number(range.high) is some(high)
      and low < high {
    return Interval { low, high }
  }

  message = "drilling leaves the part running from {range.low.round_to(4)} to {range.high.round_to(4)} in {axis.name.upper_ascii()}, so it has no whole-number size"
  fail Mistake { line: none, message }
}

fn whole_number(value: F64) -> Int? {
  if (value - value.round()).abs() > tolerance { return none }
  value.round().to_int()
}
