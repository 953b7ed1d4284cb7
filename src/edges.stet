// Finds the lines of one view. It lists every track that an edge could follow, and cuts each where
// others meet it. Nothing changes within a piece, so a ray on each side of it decides it.
import parallel
import ./candidates { candidate_tracks }
import ./plane { Point, Range, Rect }
import ./ray { Visibility, edge_between, merged_blocks_leave_no_line, first_span_is_solid }
import ./rect_index { RectIndex }
import ./scene { Scene, has_material, meets_only_flats, probe_offset }
import ./seam { spread_depths }
import ./track { Track, runs }

// The stretch of a track that's drawn in one style. No two strokes of a view share a stretch.
pub data Stroke { visibility: Visibility, track: Track, extent: Range }

pub fn Stroke.start(self) -> Point { @track.point(@extent.low) }
pub fn Stroke.end(self) -> Point { @track.point(@extent.high) }
pub fn Stroke.ends(self) -> List<Point> { [@start(), @end()] }

// Points from the start to the end, which are evenly spaced on a line or a circle.
pub fn Stroke.points(self, steps: Int) -> List<Point> {
  if @track is :seam(seam) {
    return spread_depths(@extent, steps).map(depth => seam.point(depth))
  }

  List.filled_by(steps + 1, i => @track.point(@extent.low + @extent.length() * F64(i) / F64(steps)))
}

pub fn find_strokes(scene: Scene) -> List<Stroke> {
  tracks = candidate_tracks(scene.shapes)
  index = RectIndex(tracks.map(track => track.bounds()))
  straight = parallel
    .filled_by(tracks.size, i => {
      if tracks[i] is not :line(_) { return List<Stroke>() }
      strokes_on(scene, tracks[i], breaks_in(tracks, index, i), [])
    })
    .join([])

  strips = straight.map(strip_of)
  strip_index = RectIndex(strips.map(strip => strip.area))
  curved = parallel
    .filled_by(tracks.size, i => {
      if tracks[i] is :line(_) { return List<Stroke>() }
      lines = strip_index.touching(tracks[i].bounds()).map(j => strips[j])
      strokes_on(scene, tracks[i], breaks_in(tracks, index, i), lines)
    })
    .join([])

  straight + curved
}

// Where the other tracks meet the one at this position. The index has their bounds.
pub fn breaks_in(tracks: [Track], index: RectIndex, position: Int) -> List<F64> {
  track = tracks[position]
  others = index.touching(track.bounds()).filter(other => other != position)
  others.flat_map(other => track.crossings(tracks[other]))
}

fn strokes_on(scene: Scene, track: Track, breaks: [F64], lines: [Strip]) -> List<Stroke> {
  nearby = scene.within(track.bounds())
  found = runs(
    track.extent(),
    breaks,
    at => track.point(at),
    at => {
      visibility = try edge_at(nearby, track, at)
      if lines.any(line => line.shows(visibility, track.point(at))) { none } else { visibility }
    },
  )

  found.map(((extent, visibility)) => Stroke { visibility, track, extent })
}

// The paper that a straight stroke's rays enclose.
data Strip { visibility: Visibility, area: Rect }

// Where a curve grazes a line, its rays pass both, and may only have found the line again.
fn Strip.shows(self, visibility: Visibility, point: Point) -> Bool {
  @visibility == visibility and @area.surrounds(point)
}

fn strip_of(line: Stroke) -> Strip {
  area = Rect.between(line.start(), line.end()).grown(2.0 * probe_offset)
  Strip { visibility: line.visibility, area }
}

fn edge_at(scene: Scene, track: Track, parameter: F64) -> Visibility? {
  (left, right) = track.flanks(parameter)
  edge_across(scene, left, right, track is :line(_))
}

// The line to draw between two points of the paper that lie side by side.
fn edge_across(scene: Scene, left: Point, right: Point, is_straight: Bool) -> Visibility? {
  // However the blocks were put together, there's a line just where the material changes.
  claim if meets_only_flats(scene.shapes, left) and meets_only_flats(scene.shapes, right) {
    (result is none) == every depth: Int {
      has_material(scene.shapes, left, depth) == has_material(scene.shapes, right, depth)
    }
  }

  // A flat face has no solid line on it, whatever lies behind it, and a step always has one.
  claim if meets_only_flats(scene.shapes, left) and meets_only_flats(scene.shapes, right) {
    every a: Int {
      every b: Int {
        if is_nearest(scene, left, a) and is_nearest(scene, right, b) {
          (result == :visible) == (a != b)
        }
      }
    }
  }

  (left_ray, right_ray) = (scene.cast(left, is_straight), scene.cast(right, is_straight))
  proof merged_blocks_leave_no_line(left_ray, right_ray)
  proof first_span_is_solid(left_ray)
  proof first_span_is_solid(right_ray)
  edge_between(left_ray, right_ray)
}

spec fn is_nearest(scene: Scene, point: Point, first: Int) -> Bool {
  has_material(scene.shapes, point, first) and every depth: Int {
    if depth < first { not has_material(scene.shapes, point, depth) }
  }
}
