// The part with everything in front of a slice taken away.
import ./edges { Stroke, breaks_in, find_strokes }
import ./plane { Point, Range, Rect }
import ./rect_index { RectIndex }
import ./scene { Scene, Shape }
import ./track { Line, Track, runs, shortest_run, tolerance }

// As is usual, a section has no hidden lines.
pub data Section { scene: Scene, outline: Rect, strokes: List<Stroke> }

pub fn Section.new(whole: Scene, outline: Rect, depth: F64) -> Section {
  nearest =
    whole.shapes.map(shape => shape.depths.low).min_by(low => low) else panic("there's a block")
  front = Shape {
    form: :sliced_off,
    outline: outline.grown(1.0),
    depths: Range { low: nearest - 1.0, high: depth },
  }

  scene = Scene { shapes: whole.shapes + [front] }
  Section {
    scene,
    outline,
    strokes: find_strokes(scene).filter(stroke => stroke.visibility == :visible),
  }
}

// Lines at 45 degrees across the cut material, about `spacing` above one another. A region that's
// small enough to slip between them gets one of its own.
pub fn Section.hatching(self, spacing: F64) -> List<(Point, Point)> {
  (first, last) = (@outline.v.low - @outline.u.high, @outline.v.high - @outline.u.low)

  // A part that's tiny on the paper still gets a few.
  count = max(((last - first) / spacing).round().to_int() else panic("the part fits the paper"), 4)
  index = RectIndex(@strokes.map(stroke => trimmed_track(stroke).bounds()))
  var lines = List<(Point, Point)>()
  for i in 0..count {
    lines.append(@hatch(index, first + (last - first) * (F64(i) + 0.5) / F64(count), @outline.u))
  }

  regions = join_sides(@cut_sides())
    .map(region_around)
    .filter(region => region.rises.length() <= 2.0 * (last - first) / F64(count))
  region_index = RectIndex(regions.map(region => region.area))
  var hatched = Set.of(lines.flat_map(line => regions_hatched_by(line, regions, region_index)))
  for i, region in regions {
    if hatched.has(i) { continue }

    // It's off the middle, where two regions may meet at a point.
    added = @hatch(index, region.rises.low + 0.45 * region.rises.length(), region.area.u.grown(1.0))
    for line in added.filter(each => is_within(region.area, each)) {
      hatched.extend(regions_hatched_by(line, regions, region_index))
      lines.push(line)
    }
  }

  lines
}

// A separate piece of cut material, or a gap in one, and the diagonals that cross it.
data CutRegion { area: Rect, rises: Range }

fn region_around(corners: [Point]) -> CutRegion {
  CutRegion {
    area: Rect { u: range_over(corners, each => each.u), v: range_over(corners, each => each.v) },
    rises: range_over(corners, rise_of),
  }
}

// A line that only clips a corner would be lost under the region's outline.
fn regions_hatched_by(line: (Point, Point), regions: [CutRegion], index: RectIndex) -> List<Int> {
  index.touching(Rect.between(line.0, line.0).grown(tolerance)).filter(i => {
    central = Range.around(regions[i].rises.middle(), regions[i].rises.length() / 4.0)
    is_within(regions[i].area, line) and central.surrounds(rise_of(line.0))
  })
}

// The stretches of the line v = u + rise that are on cut material, within this range of `u`. The
// index has the strokes' bounds.
fn Section.hatch(self, index: RectIndex, rise: F64, extent: Range) -> List<(Point, Point)> {
  area = Rect.between(on_diagonal(extent.low, rise), on_diagonal(extent.high, rise))
  nearby = @scene.within(area)

  // Cut material is always outlined, so hatching can only start or stop at a stroke.
  breaks = index.touching(area).flat_map(i => diagonal_crossings(@strokes[i].track, rise))
  cut = runs(
    extent,
    breaks,
    u => on_diagonal(u, rise),
    u => if is_cut(nearby, on_diagonal(u, rise)) { true } else { none },
  )
  cut.map(((run, _)) => (on_diagonal(run.low, rise), on_diagonal(run.high, rise)))
}

// One line may carry hundreds of strokes, each of which is near only a few others. A stroke may
// stop short of a corner by a speck that was left out.
fn trimmed_track(stroke: Stroke) -> Track {
  :line(line) = stroke.track else return stroke.track
  :line(Line { ..line, extent: stroke.extent.grown(2.0 * shortest_run) })
}

// The two ends of each stretch of line that has cut material on just one side.
fn Section.cut_sides(self) -> List<(Point, Point)> {
  strokes = @strokes.filter(stroke => stroke.track is not :seam(_))
  tracks = strokes.map(trimmed_track)
  index = RectIndex(tracks.map(track => track.bounds()))
  var sides = List<(Point, Point)>()
  for i, stroke in strokes {
    (track, nearby) = (stroke.track, @scene.within(tracks[i].bounds()))
    found = runs(
      stroke.extent,
      breaks_in(tracks, index, i),
      at => track.point(at),
      at => {
        (left, right) = track.flanks(at)
        is_left = is_cut(nearby, left)
        if is_left == is_cut(nearby, right) { none } else { is_left }
      },
    )

    for (run, _) in found { sides.push((track.point(run.low), track.point(run.high))) }
  }

  sides
}

// The corners of each group of sides that meet end to end, around a region or a gap in one.
fn join_sides(sides: [(Point, Point)]) -> List<List<Point>> {
  index = RectIndex(sides.map(((from, to)) => Rect.between(from, to)))
  var groups = List<List<Point>>(), is_loose = List.filled(sides.size, true)
  for first, (from, to) in reverse sides {
    if not replace(edit is_loose[first], false) { continue }
    var corners: List<Point> = [from, to], next = 0
    while next < corners.size {
      near = Rect.between(corners[next], corners[next]).grown(2.0 * shortest_run)
      for at in index.touching(near) {
        (a, b) = sides[at]
        if not (is_loose[at] and (near.surrounds(a) or near.surrounds(b))) { continue }
        is_loose[at] = false
        corners.push(if near.surrounds(a) { b } else { a })
      }

      next += 1
    }

    groups.push(corners)
  }

  groups
}

fn range_over(points: [Point], measure: fn(Point) -> F64) -> Range {
  values = points.map(measure).sorted_by(value => value)
  Range { low: values[0], high: values[values.size - 1] }
}

fn is_within(area: Rect, line: (Point, Point)) -> Bool {
  area.grown(tolerance).surrounds(line.0) and area.grown(tolerance).surrounds(line.1)
}

fn on_diagonal(u: F64, rise: F64) -> Point { Point { u, v: u + rise } }

fn rise_of(point: Point) -> F64 { point.v - point.u }

fn is_cut(scene: Scene, point: Point) -> Bool {
  scene.cast(point).spans.first() is some(span) and span.near.surface == :sliced
}

// The values of `u` at which the track meets the line v = u + rise.
fn diagonal_crossings(track: Track, rise: F64) -> List<F64> {
  match track {
    :line(line) => if line.direction == :vertical { [line.at] } else { [line.at - rise] }
    :circle(circle) => {
      gap = circle.center.v - circle.center.u - rise
      reach = (circle.half_chord(gap / 2.0.sqrt()) else return []) / 2.0.sqrt()
      middle = circle.center.u + gap / 2.0
      [middle - reach, middle + reach]
    }
    :seam(_) => []  // It lies behind the slice.
  }
}
