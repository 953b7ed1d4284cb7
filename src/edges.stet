// Finds the lines of one view. It lists every track that an edge could follow, and cuts each where
// others meet it. Nothing changes within a piece, so a ray on each side of it decides it.
import ./candidates { candidate_tracks }
import ./plane { Point, Range, Rect }
import ./ray { Visibility, edge_between }
import ./scene { Scene, probe_offset }
import ./seam { spread_depths }
import ./track { Track, runs }

// The stretch of a track that's drawn in one style. No two strokes of a view share a stretch.
pub data Stroke { visibility: Visibility, track: Track, extent: Range }

pub fn Stroke.start(self) -> Point { @track.point(@extent.low) }
pub fn Stroke.end(self) -> Point { @track.point(@extent.high) }
pub fn Stroke.ends(self) -> List<Point> { [@start(), @end()] }

// Points from the start to the end, which are evenly spaced on a line or a circle.
pub fn Stroke.points(self, steps: Int) -> List<Point> {
  if @track is :seam(seam) {
    return spread_depths(@extent, steps).map(depth => seam.point(depth))
  }

  List.filled_by(steps + 1, i => @track.point(@extent.low + @extent.length() * F64(i) / F64(steps)))
}

pub fn find_strokes(scene: Scene) -> List<Stroke> {
  tracks = candidate_tracks(scene.shapes)
  bounds = tracks.map(track => track.bounds())
  var strokes = List<Stroke>()
  for i, track in tracks {
    var breaks = List<F64>()
    for j, other in bounds {
      if i != j and other.touches(bounds[i]) { breaks.append(track.crossings(tracks[j])) }
    }

    nearby = scene.within(bounds[i])
    lines = if track is :line(_) { List<Strip>() } else { strips_in(bounds[i], strokes) }
    found = runs(
      track.extent(),
      breaks,
      at => track.point(at),
      at => {
        visibility = try edge_at(nearby, track, at)
        if lines.any(line => line.shows(visibility, track.point(at))) { none } else { visibility }
      },
    )

    for (extent, visibility) in found { strokes.push(Stroke { visibility, track, extent }) }
  }

  strokes
}

// The paper that a straight stroke's rays enclose.
data Strip { visibility: Visibility, area: Rect }

// Where a curve grazes a line, its rays pass both, and may only have found the line again.
fn Strip.shows(self, visibility: Visibility, point: Point) -> Bool {
  @visibility == visibility and @area.surrounds(point)
}

fn strips_in(area: Rect, strokes: [Stroke]) -> List<Strip> {
  strokes.filter_map(stroke => {
    if stroke.track is not :line(_) { return none }
    strip = Rect.between(stroke.start(), stroke.end()).grown(2.0 * probe_offset)
    if strip.touches(area) { Strip { visibility: stroke.visibility, area: strip } } else { none }
  })
}

fn edge_at(scene: Scene, track: Track, parameter: F64) -> Visibility? {
  point = track.point(parameter)
  normal = track.normal(parameter)
  is_straight = track is :line(_)
  edge_between(
    scene.cast(point.moved(normal, -probe_offset), is_straight),
    scene.cast(point.moved(normal, probe_offset), is_straight),
  )
}
