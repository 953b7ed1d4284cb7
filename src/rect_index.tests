import random
import ./plane { Point }

// The corners come from so few places that rectangles often just touch, coincide or have no width.
fn some_rect(edit rng: random.Rng) -> Rect {
  corner = Point { u: F64(rng.below(30)), v: F64(rng.below(30)) }
  (width, height) = (rng.below(1 << rng.below(6)), rng.below(1 << rng.below(6)))
  Rect.between(corner, Point { u: corner.u + F64(width), v: corner.v + F64(height) })
}

test "it finds just what trying every rectangle would" (seed: Int) {
  var rng = random.new(seed)
  rects = List.filled_by(rng.below(200), _ => some_rect(edit rng))
  index = RectIndex(rects)
  for _ in 0..20 {
    area = some_rect(edit rng)
    expect index.touching(area)
      == List.filled_by(rects.size, i => Int(i)).filter(i => rects[i].touches(area))
  }
}
