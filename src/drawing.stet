// All that the drawing says about a part, in the model's units. Nothing here knows the page scale,
// so the scale can't change a measurement.
import ./edges { Stroke, find_strokes }
import ./part { Cuboid, Interval, Part }
import ./plane { Range, Rect }
import ./reader { Mistake }
import ./scene { Scene, View }
import ./track { tolerance }

pub data Drawing {
  bounds: Cuboid,  // The finished part's, which a cut may have made smaller than its blocks'.
  views: Map<View, List<Stroke>>,
}

pub fn Drawing.new(part: Part) -> Drawing {
  views = Map.of(View.all, view => (view, find_strokes(Scene(view, part.blocks))))
  front = outline(views[:front])
  top = outline(views[:top])
  Drawing { bounds: Cuboid { x: whole(front.u), y: whole(top.v), z: whole(front.v) }, views }
}

fn outline(strokes: [Stroke]) -> Rect {
  Rect.enclosing(strokes.flat_map(stroke => stroke.ends()))
    else fail Mistake { line: none, message: "there's no material to draw" }
}

fn whole(range: Range) -> Interval {
  low = whole_number(range.low) else panic("blocks end at whole numbers")
  high = whole_number(range.high) else panic("blocks end at whole numbers")
  Interval { low, high }
}

fn whole_number(value: F64) -> Int? {
  if (value - value.round()).abs() > tolerance { return none }
  value.round().to_int()
}
