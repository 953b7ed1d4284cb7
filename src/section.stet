// The part with everything in front of a slice taken away.
import ./edges { Stroke, find_strokes }
import ./plane { Point, Range, Rect }
import ./scene { Scene, Shape }
import ./track { Track, runs, shortest_run, tolerance }

// As is usual, a section has no hidden lines.
pub data Section { scene: Scene, outline: Rect, strokes: List<Stroke> }

pub fn Section.new(whole: Scene, outline: Rect, depth: F64) -> Section {
  nearest =
    whole.shapes.map(shape => shape.depths.low).min_by(low => low) else panic("there's a block")
  front = Shape {
    form: :sliced_off,
    outline: outline.grown(1.0),
    depths: Range { low: nearest - 1.0, high: depth },
  }

  scene = Scene { shapes: whole.shapes + [front] }
  Section {
    scene,
    outline,
    strokes: find_strokes(scene).filter(stroke => stroke.visibility == :visible),
  }
}

// Lines at 45 degrees across the cut material, about `spacing` above one another. A face that's
// small enough to slip between them gets one of its own.
pub fn Section.hatching(self, spacing: F64) -> List<(Point, Point)> {
  (first, last) = (@outline.v.low - @outline.u.high, @outline.v.high - @outline.u.low)

  // A part that's tiny on the paper still gets a few.
  count = max(((last - first) / spacing).round().to_int() else panic("the part fits the paper"), 4)
  var lines = List<(Point, Point)>()
  for i in 0..count {
    lines.append(@hatch(first + (last - first) * (F64(i) + 0.5) / F64(count), @outline.u))
  }

  for corners in join_sides(@cut_sides()) {
    rises = range_over(corners, rise_of)
    if rises.length() > 2.0 * (last - first) / F64(count) { continue }

    // A line that only clips a corner would be lost under the face's outline.
    central = Range.around(rises.middle(), rises.length() / 4.0)
    area = Rect { u: range_over(corners, each => each.u), v: range_over(corners, each => each.v) }
    if lines.any(line => is_within(area, line) and central.surrounds(rise_of(line.0))) { continue }

    // It's off the middle, where two faces may meet at a point.
    added = @hatch(rises.low + 0.45 * rises.length(), area.u.grown(1.0))
    lines.append(added.filter(line => is_within(area, line)))
  }

  lines
}

// The stretches of the line v = u + rise that are on cut material, within this range of `u`.
fn Section.hatch(self, rise: F64, extent: Range) -> List<(Point, Point)> {
  area = Rect.between(on_diagonal(extent.low, rise), on_diagonal(extent.high, rise))
  nearby = @scene.within(area)

  // A cut face is always outlined, so hatching can only start or stop at a stroke.
  breaks = @strokes
    .filter(stroke => stroke.track.bounds().touches(area))
    .flat_map(stroke => diagonal_crossings(stroke.track, rise))
  cut = runs(
    extent,
    breaks,
    u => on_diagonal(u, rise),
    u => if is_cut(nearby, on_diagonal(u, rise)) { true } else { none },
  )
  cut.map(((run, _)) => (on_diagonal(run.low, rise), on_diagonal(run.high, rise)))
}

// The two ends of each stretch of line that has cut material on just one side.
fn Section.cut_sides(self) -> List<(Point, Point)> {
  strokes = @strokes.filter(stroke => stroke.track is not :seam(_))
  bounds = strokes.map(stroke => stroke.track.bounds())
  var sides = List<(Point, Point)>()
  for i, stroke in strokes {
    (track, nearby) = (stroke.track, @scene.within(bounds[i]))
    var breaks = List<F64>()
    for j, other in bounds {
      if other.touches(bounds[i]) { breaks.append(track.crossings(strokes[j].track)) }
    }

    found = runs(
      stroke.extent,
      breaks,
      at => track.point(at),
      at => {
        (left, right) = track.flanks(at)
        is_left = is_cut(nearby, left)
        if is_left == is_cut(nearby, right) { none } else { is_left }
      },
    )

    for (run, _) in found { sides.push((track.point(run.low), track.point(run.high))) }
  }

  sides
}

// The corners of each group of sides that meet end to end, around a face or a gap in one.
fn join_sides(take sides: List<(Point, Point)>) -> List<List<Point>> {
  var groups = List<List<Point>>(), loose = sides
  while loose.pop() is some((from, to)) {
    var corners: List<Point> = [from, to], next = 0
    while next < corners.size {
      near = Rect.between(corners[next], corners[next]).grown(2.0 * shortest_run)
      while loose.find_where(((a, b)) => near.surrounds(a) or near.surrounds(b)) is some(at) {
        (a, b) = loose.swap_remove(at)
        corners.push(if near.surrounds(a) { b } else { a })
      }

      next += 1
    }

    groups.push(corners)
  }

  groups
}

fn range_over(points: [Point], measure: fn(Point) -> F64) -> Range {
  values = points.map(measure).sorted_by(value => value)
  Range { low: values[0], high: values[values.size - 1] }
}

fn is_within(area: Rect, line: (Point, Point)) -> Bool {
  area.grown(tolerance).surrounds(line.0) and area.grown(tolerance).surrounds(line.1)
}

// Whether the slice cuts a face that's thick enough to hatch.
pub fn Section.cuts_material(self) -> Bool {
  not @hatching((@outline.u.length() + @outline.v.length()) / 100.0).is_empty()
}

fn on_diagonal(u: F64, rise: F64) -> Point { Point { u, v: u + rise } }

fn rise_of(point: Point) -> F64 { point.v - point.u }

fn is_cut(scene: Scene, point: Point) -> Bool {
  scene.cast(point).spans.first() is some(span) and span.near.surface == :sliced
}

// The values of `u` at which the track meets the line v = u + rise.
fn diagonal_crossings(track: Track, rise: F64) -> List<F64> {
  match track {
    :line(line) => if line.direction == :vertical { [line.at] } else { [line.at - rise] }
    :circle(circle) => {
      gap = circle.center.v - circle.center.u - rise
      reach = (circle.half_chord(gap / 2.0.sqrt()) else return []) / 2.0.sqrt()
      middle = circle.center.u + gap / 2.0
      [middle - reach, middle + reach]
    }
    :seam(_) => []  // It lies behind the slice.
  }
}
