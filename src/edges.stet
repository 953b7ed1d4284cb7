// Finds the lines of one view. It lists every track that an edge could follow, and cuts each where
// others meet it. Nothing changes within a piece, so a ray on each side of its middle decides it.
import ./candidates { candidate_tracks }
import ./plane { Point, Range }
import ./ray { Visibility, edge_between }
import ./scene { Scene, probe_offset }
import ./track { Track, runs }

// The stretch of a track that's drawn in one style. No two strokes of a view share a stretch.
pub data Stroke { visibility: Visibility, track: Track, extent: Range }

pub fn Stroke.start(self) -> Point { @track.point(@extent.low) }
pub fn Stroke.end(self) -> Point { @track.point(@extent.high) }
pub fn Stroke.ends(self) -> List<Point> { [@start(), @end()] }

// Evenly spaced points from the start to the end.
pub fn Stroke.points(self, steps: Int) -> List<Point> {
  List.filled_by(steps + 1, i => @track.point(@extent.low + @extent.length() * F64(i) / F64(steps)))
}

pub fn find_strokes(scene: Scene) -> List<Stroke> {
  tracks = candidate_tracks(scene.shapes)
  bounds = tracks.map(track => track.bounds())
  var strokes = List<Stroke>()
  for i, track in tracks {
    var breaks = List<F64>()
    for j, other in bounds {
      if i != j and other.touches(bounds[i]) { breaks.append(track.crossings(tracks[j])) }
    }

    nearby = scene.within(bounds[i])
    found = runs(track.extent(), breaks, at => track.point(at), at => edge_at(nearby, track, at))
    for (extent, visibility) in found { strokes.push(Stroke { visibility, track, extent }) }
  }

  strokes
}

fn edge_at(scene: Scene, track: Track, parameter: F64) -> Visibility? {
  point = track.point(parameter)
  normal = track.normal(parameter)
  edge_between(
    scene.cast(point.moved(normal, -probe_offset)),
    scene.cast(point.moved(normal, probe_offset)),
  )
}
