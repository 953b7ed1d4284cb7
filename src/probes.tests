// Ways to hold a view's strokes against its rays, without the code that finds edges.
import ./edges { Stroke }
import ./plane { Point, Range }
import ./ray { Visibility, edge_between }
import ./scene { Scene, probe_offset }

pub fn passes_within(stroke: Stroke, point: Point, distance: F64) -> Bool {
  if not stroke.track.bounds().grown(distance).surrounds(point) { return false }

  // Each half is searched by itself, since a whole circle is near its start at both ends.
  middle = stroke.extent.middle()
  [Range { ..stroke.extent, high: middle }, Range { ..stroke.extent, low: middle }].any(
    half => closes_in(Stroke { ..stroke, extent: half }, point, distance)
  )
}

// Looks for a point that's near enough, by keeping only what's beside the nearest sample.
fn closes_in(stroke: Stroke, point: Point, distance: F64) -> Bool {
  var range = stroke.extent
  for _ in 0..14 {
    step = range.length() / 16.0
    nearest = List
        .filled_by(17, i => min(range.low + step * F64(i), range.high))
        .min_by(at => stroke.track.point(at).distance(point))
      else panic("there are samples")
    if stroke.track.point(nearest).distance(point) < distance { return true }
    range = Range.around(nearest, step).common(stroke.extent)
  }

  false
}

// Narrows down a place between two points where rays start to meet other surfaces.
pub fn find_change(scene: Scene, from: Point, to: Point) -> (Point, Visibility)? {
  var near = from, far = to
  _ = try edge_between(scene.cast(near), scene.cast(far))
  while near.distance(far) > probe_offset {
    middle = Point { u: (near.u + far.u) / 2.0, v: (near.v + far.v) / 2.0 }
    if edge_between(scene.cast(near), scene.cast(middle)) is none {
      near = middle
    } else {
      far = middle
    }
  }

  (near, try edge_between(scene.cast(near), scene.cast(far)))
}

// A hole's wall counts as flat along its middle, which is a change of surface but not an edge.
pub fn is_on_crest(scene: Scene, point: Point, reach: F64 = 3.0 * probe_offset) -> Bool {
  scene.shapes.any(shape => {
    :lying_hole(direction) = shape.form else return false
    (point.along(direction.other()) - shape.lying_circle(direction).center.u).abs() < reach
  })
}
