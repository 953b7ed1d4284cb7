// Finds the lines of one view. It lists every track that an edge could follow, and cuts each where
// others meet it. Nothing changes within a piece, so a ray on each side of its middle decides it.
import ./plane { Direction, Point, Range, merge_ranges }
import ./ray { Visibility, edge_between }
import ./scene { Scene, Shape }
import ./track { Line, Track, runs }

// How far to each side of a track the rays are cast, in the model's units.
const probe_offset = 0.000001

// The stretch of a track that's drawn in one style. No two strokes of a view share a stretch.
pub data Stroke { visibility: Visibility, track: Track, extent: Range }

pub fn Stroke.start(self) -> Point { @track.point(@extent.low) }
pub fn Stroke.end(self) -> Point { @track.point(@extent.high) }
pub fn Stroke.ends(self) -> List<Point> { [@start(), @end()] }

pub fn find_strokes(scene: Scene) -> List<Stroke> {
  tracks = candidate_tracks(scene.shapes)
  bounds = tracks.map(track => track.bounds())
  var strokes = List<Stroke>()
  for i, track in tracks {
    var breaks = List<F64>()
    for j, other in bounds {
      if i != j and other.touches(bounds[i]) { breaks.append(track.crossings(tracks[j])) }
    }

    nearby = scene.within(bounds[i])
    found = runs(track.extent(), breaks, at => track.point(at), at => edge_at(nearby, track, at))
    for (extent, visibility) in found { strokes.push(Stroke { visibility, track, extent }) }
  }

  strokes
}

fn edge_at(scene: Scene, track: Track, parameter: F64) -> Visibility? {
  point = track.point(parameter)
  normal = track.normal(parameter)
  edge_between(
    scene.cast(point.moved(normal, -probe_offset)),
    scene.cast(point.moved(normal, probe_offset)),
  )
}

fn candidate_tracks(shapes: [Shape]) -> List<Track> {
  merge_lines(shapes.flat_map(outline_lines)).map(line => Track.line(line))
}

fn outline_lines(shape: Shape) -> List<Line> {
  var lines = List<Line>()
  for direction in Direction.all {
    sides = shape.outline.along(direction.other())
    for at in [sides.low, sides.high] {
      lines.push(Line { direction, at, extent: shape.outline.along(direction) })
    }
  }

  lines
}

// Joins lines that overlap, so that no stretch is on two tracks.
pub fn merge_lines(lines: [Line]) -> List<Line> {
  var merged = List<Line>()
  in_order = lines.sorted_by(line => (Int(line.direction), line.at))
  for group in in_order.chunks_by(line => (line.direction, line.at)) {
    for extent in merge_ranges(group.map(line => line.extent)) {
      merged.push(Line { ..group[0], extent })
    }
  }

  merged
}
