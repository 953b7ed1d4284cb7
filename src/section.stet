// The part with everything in front of a slice taken away.
import ./edges { Stroke, find_strokes }
import ./plane { Point, Range, Rect }
import ./scene { Scene, Shape }
import ./track { Track, runs }

// As is usual, a section has no hidden lines.
pub data Section { scene: Scene, outline: Rect, strokes: List<Stroke> }

pub fn Section.new(whole: Scene, outline: Rect, depth: F64) -> Section {
  nearest =
    whole.shapes.map(shape => shape.depths.low).min_by(low => low) else panic("there's a block")
  front = Shape {
    form: :sliced_off,
    outline: outline.grown(1.0),
    depths: Range { low: nearest - 1.0, high: depth },
  }

  scene = Scene { shapes: whole.shapes + [front] }
  Section {
    scene,
    outline,
    strokes: find_strokes(scene).filter(stroke => stroke.visibility == :visible),
  }
}

// Lines at 45 degrees across the cut material, about `spacing` above one another.
pub fn Section.hatching(self, spacing: F64) -> List<(Point, Point)> {
  (first, last) = (@outline.v.low - @outline.u.high, @outline.v.high - @outline.u.low)

  // A part that's tiny on the paper still gets a few.
  count = max(((last - first) / spacing).round().to_int() else panic("the part fits the paper"), 4)
  var lines = List<(Point, Point)>()
  for i in 0..count {
    rise = first + (last - first) * (F64(i) + 0.5) / F64(count)

    // A cut face is always outlined, so hatching can only start or stop at a stroke.
    breaks = @strokes.flat_map(stroke => diagonal_crossings(stroke.track, rise))
    cut = runs(
      @outline.u,
      breaks,
      u => on_diagonal(u, rise),
      u => if @is_cut(on_diagonal(u, rise)) { true } else { none },
    )
    for (run, _) in cut {
      lines.push((on_diagonal(run.low, rise), on_diagonal(run.high, rise)))
    }
  }

  lines
}

// Whether the slice meets enough material for fine hatching to find.
pub fn Section.cuts_material(self) -> Bool {
  not @hatching((@outline.u.length() + @outline.v.length()) / 100.0).is_empty()
}

fn on_diagonal(u: F64, rise: F64) -> Point { Point { u, v: u + rise } }

fn Section.is_cut(self, point: Point) -> Bool {
  @scene.cast(point).spans.first() is some(span) and span.near.surface == :sliced
}

// The values of `u` at which the track meets the line v = u + rise.
fn diagonal_crossings(track: Track, rise: F64) -> List<F64> {
  match track {
    :line(line) => if line.direction == :vertical { [line.at] } else { [line.at - rise] }
    :circle(circle) => {
      gap = circle.center.v - circle.center.u - rise
      reach = (circle.half_chord(gap / 2.0.sqrt()) else return []) / 2.0.sqrt()
      middle = circle.center.u + gap / 2.0
      [middle - reach, middle + reach]
    }
    :seam(_) => []  // It lies behind the slice.
  }
}
