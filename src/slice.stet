// Chooses where to cut the part for its section. A slice is parallel to one of the views.
import ./candidates { candidate_tracks }
import ./cavities { Drilling, Grid }
import ./part { Block, Cuboid, Hole }
import ./plane { Point, ranges_between }
import ./scene { Scene, View }
import ./section { Section }
import ./track { tolerance }

pub data Slice {
  view: View,
  depth: F64,
  cavities: Int,
  centered_holes: Int,
  open_area: Int,
  quarters_from_middle: Int,
}

pub fn choose_section(blocks: [Block], holes: [Hole], bounds: Cuboid) -> (Slice, Section) {
  // The first of equals wins, and an upright section is the more usual.
  views: List<View> = [:front, :right, :top]
  meetings = Map.of(views, view => (view, rim_meetings(Scene(view, blocks, holes))))
  var slices =
    views.flat_map(view => slices_for(view, blocks, holes, bounds, depths_of(meetings, view)))

  // Wide holes may have left nothing to cut where the blocks had material.
  loop {
    best = best_slice(slices)
    section = Section(Scene(best.view, blocks, holes), best.view.outline(bounds), best.depth)
    if slices.size == 1 or section.cuts_material() { return (best, section) }
    slices.retain(slice => slice != best)
  }
}

// A hole's wall can only start or stop bordering material where, seen from the hole's end, another
// track meets its rim.
fn rim_meetings(scene: Scene) -> List<Point> {
  if not scene.shapes.any(shape => shape.form == :facing_hole) { return [] }

  tracks = candidate_tracks(scene.shapes)
  bounds = tracks.map(track => track.bounds())
  var points = List<Point>()
  for i, rim in tracks {
    if rim is not :circle(_) { continue }
    for j, other in bounds {
      if i == j or not other.touches(bounds[i]) { continue }
      points.append(
        rim.crossings(tracks[j])
          .map(angle => rim.point(angle))
          .filter(point => other.surrounds(point))
      )
    }
  }

  points
}

// How deep in this view the points of the other two lie.
fn depths_of(points: Map<View, List<Point>>, view: View) -> List<F64> {
  var positions = List<F64>()
  for other, seen in points {
    if other.across == view.away { positions.append(seen.map(point => point.u)) }
    if other.up == view.away { positions.append(seen.map(point => point.v)) }
  }

  positions.map(position => position * F64(view.sign))
}

fn best_slice(slices: [Slice]) -> Slice {
  require not slices.is_empty()
  claim any slice in slices { identical(slice, result) }
  claim every slice in slices { slice.cavities <= result.cavities }

  var best = slices[0]
  for slice in slices {
    if slice.merit() > best.merit() { best = slice }
  }

  best
}

fn Slice.merit(self) -> (Int, Int, Int, Int) {
  (@cavities, @centered_holes, @open_area, -@quarters_from_middle)
}

// Lists slices in each stretch of depth in which nothing starts, ends or meets, and through the
// middle of each hole and of the part. Those that would cut no block are left out.
fn slices_for(
  view: View,
  blocks: [Block],
  holes: [Hole],
  bounds: Cuboid,
  events: [F64],
) -> List<Slice> {
  scene = Scene(view, blocks)
  shapes = holes.map(hole => view.hole_shape(hole))
  lying = shapes.filter(shape => shape.form is :lying_hole(_))
  whole = view.depths(bounds.along(view.away))
  stretches = (scene.shapes + lying).map(shape => shape.depths) + [whole]
  faces = stretches.map(range => range.low) + stretches.map(range => range.high)
  var depths = (lying.map(hole => hole.depths) + [whole]).map(range => range.middle())
  for stretch in ranges_between(faces) {
    depths.push(stretch.middle())

    // A hole's width changes through a stretch, and with it the area that's opened.
    if lying.any(hole => hole.depths.surrounds(stretch.middle())) {
      for share in [0.001, 0.25, 0.75, 0.999] {
        depths.push(stretch.low + share * stretch.length())
      }
    }
  }

  ends = shapes.flat_map(hole => [hole.depths.low, hole.depths.high])
  for stretch in ranges_between(faces + ends + events) {
    if stretch.length() > tolerance { depths.push(stretch.middle()) }
  }

  depths.retain(depth => whole.surrounds(depth))
  depths.sort_by(depth => depth)
  depths.dedup()

  // The blocks are the same at all depths between two of their faces.
  (grid, drilling) = (Grid(scene), Drilling(shapes))
  levels = scene.shapes.flat_map(shape => [shape.depths.low, shape.depths.high]).sorted_by(at => at)
  var slices = List<Slice>()
  for alike in depths.chunks_by(
    depth => (levels.partition_point(at => at < depth), levels.partition_point(at => at <= depth))
  ) {
    layer = grid.layer(alike[0]) else continue
    for depth in alike {
      exposure = layer.exposure(drilling, depth)
      slices.push(Slice {
        view,
        depth,
        cavities: exposure.cavities,
        centered_holes: exposure.centered_holes,
        open_area: rounded(exposure.area),
        quarters_from_middle: rounded(4.0 * (depth - whole.middle()).abs()),
      })
    }
  }

  slices
}

fn rounded(value: F64) -> Int {
  value.round().to_int() else panic("the reader bounds every size")
}
