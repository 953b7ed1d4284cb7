// Checks the edges of random parts, whose holes are crowded enough to cross, touch and break out.
import random
import ./candidates { candidate_tracks }
import ./edges { Stroke, find_strokes }
import ./holes { drill_holes }
import ./material { cube_at, is_material }
import ./part { Drill, DrillSide, Part }
import ./plane { Point }
import ./probes { find_change, is_on_crest, passes_within }
import ./random_parts {
  add_if_accepted, enlarged, part_from, part_size, plain_cube, random_part, random_point,
}
import ./ray { edge_between }
import ./scene { Scene, View, probe_offset, ticks }

test "a ray has material just where the part has" (seed: Int, view: View) {
  var rng = random.new(seed)
  part = random_part(edit rng)
  holes = drill_holes(part)
  scene = Scene(view, part.blocks, holes)
  for _ in 0..300 {
    (point, depth) = (random_point(edit rng), rng.float() * F64(part_size * view.sign))
    expect scene.cast(point).spans.any(span => span.near.depth <= ticks(depth) < span.far.depth)
      == is_material(part.blocks, holes, view, point, depth)
  }
}

test "wherever the surfaces change, there's a line in the right style" (seed: Int, view: View) {
  var rng = random.new(seed)
  part = random_part(edit rng)
  scene = Scene(view, part.blocks, drill_holes(part))
  strokes = find_strokes(scene)
  for _ in 0..200 {
    (place, visibility) =
      find_change(scene, random_point(edit rng), random_point(edit rng)) else continue
    if is_on_crest(scene, place) { continue }

    // A hidden edge isn't drawn where it runs under a solid line.
    if strokes.any(
      stroke => stroke.visibility == :visible and passes_within(stroke, place, 3.0 * probe_offset)
    ) {
      continue
    }

    expect strokes.any(
      stroke => stroke.visibility == visibility and passes_within(stroke, place, 0.001)
    )
  }
}

// The stroke's place on its track, for a point that's partway along it.
fn partway(stroke: Stroke, share: F64) -> F64 { stroke.extent.low + share * stroke.extent.length() }

test "each line is right all along its length, and is drawn once" (seed: Int, view: View) {
  var rng = random.new(seed)
  part = random_part(edit rng)
  scene = Scene(view, part.blocks, drill_holes(part))
  strokes = find_strokes(scene)
  tracks = candidate_tracks(scene.shapes)
    .map(track => Stroke { visibility: :visible, track, extent: track.extent() })
  for i, stroke in strokes {
    samples = [0.0731, 0.2719, 0.4637, 0.6913, 0.9241].map(share => partway(stroke, share))
    for at in samples {
      (point, normal) = (stroke.track.point(at), stroke.track.normal(at))

      // Where another track grazes the place that's examined, a piece is drawn for both. They part
      // at worst as the fourth power of the distance, so they're up to 35 times as far apart.
      if tracks.any(
        other => other.track != stroke.track and passes_within(other, point, 35.0 * probe_offset)
      ) {
        continue
      }

      left = scene.cast(point.moved(normal, -probe_offset), stroke.track is :line(_))
      right = scene.cast(point.moved(normal, probe_offset), stroke.track is :line(_))
      expect edge_between(left, right) == stroke.visibility
    }

    for j, other in strokes {
      // A visible curve that runs into a hidden line at a tangent is another edge, however close.
      is_visible_curve = stroke.track is not :line(_) and stroke.visibility == :visible
      if is_visible_curve and other.track is :line(_) and other.visibility == :hidden { continue }
      expect i == j
        or not samples.all(at => passes_within(other, stroke.track.point(at), probe_offset))
    }
  }
}

// Pairs of holes whose axes meet. They come in two sizes, so that their seams often line up.
fn cross_drilled_part(edit rng: random.Rng) -> Part {
  var part = plain_cube(30)
  for line in 0..3 {
    (x, y, z) = (rng.between(12, 16), 10 * line + 5, rng.between(12, 16))
    drills: List<(DrillSide, (Int, Int))> = [(:top, (x, y)), (:left, (y, z))]
    for (side, (a, b)) in drills {
      diameter = if rng.chance(0.7) { 6 } else { 4 }
      part.drills.push(Drill { line, diameter, side, at: (a, b), depth: none })
    }
  }

  part
}

test "no two lines share a stretch, and no seam is lost by that" (seed: Int) {
  var rng = random.new(seed)
  part = cross_drilled_part(edit rng)
  strokes = find_strokes(Scene(:front, part.blocks, drill_holes(part)))
  for i, stroke in strokes {
    points = stroke.points(16)
    for j, other in strokes {
      if i == j { continue }

      // Lines may cross or touch at a few points, but never at three in a row.
      is_on = points.map(point => passes_within(other, point, probe_offset / 100.0))
      expect not List.filled_by(15, k => is_on[k] and is_on[k + 1] and is_on[k + 2]).has(true)
    }
  }

  for drills in part.drills.chunks(2) {
    holes = drill_holes(Part { ..part, drills })
    alone = find_strokes(Scene(:front, part.blocks, holes)).filter(each => each.track is :seam(_))
    expect is_covered(alone, at => at, strokes, 0.001)
  }
}

// Two wide bores that cross, and small holes in every direction that are aimed at their seam.
fn bored_part(edit rng: random.Rng) -> Part {
  var part = plain_cube(400)
  (vertical, horizontal) = (rng.between(100, 300), rng.between(100, 300))
  offset = if rng.chance(0.3) { 0 } else { rng.between(-60, 60) }
  part.drills = [
    Drill { line: 0, diameter: vertical, side: :top, at: (200, 200), depth: none },
    Drill { line: 0, diameter: horizontal, side: :left, at: (200 + offset, 200), depth: none },
  ]

  seams = candidate_tracks(Scene(:front, part.blocks, drill_holes(part)).shapes)
    .filter(track => track is :seam(_))
  for line in 0..3 {
    seam = seams[rng.below(seams.size)]
    aim = seam.point(seam.extent().low + rng.float() * seam.extent().length())
    (x, y, z) = (cube_at(aim.u), rng.between(10, 390), cube_at(aim.v))
    diameter = rng.between(1, 6)
    drills: List<(DrillSide, (Int, Int))> = if rng.chance(0.6) {
      [(:front, (x, z))]
    } else {
      [(:top, (x, y)), (:left, (y + rng.below(2), z))]
    }

    for (side, (a, b)) in drills {
      depth = if rng.chance(0.5) { none } else { rng.between(100, 300) }
      add_if_accepted(edit part, Drill { line, diameter, side, at: (a, b), depth })
    }
  }

  part
}

test "a curve is drawn just where it's an edge, however its neighbors differ in size" (seed: Int) {
  var rng = random.new(seed)
  part = bored_part(edit rng)
  scene = Scene(:front, part.blocks, drill_holes(part))
  strokes = find_strokes(scene)
  tracks = candidate_tracks(scene.shapes)
    .map(track => Stroke { visibility: :visible, track, extent: track.extent() })
  for whole in tracks.filter(each => each.track is not :line(_)) {
    own = strokes.filter(stroke => stroke.track == whole.track)
    for step in 0..200 {
      at = partway(whole, (F64(step) + rng.float()) / 200.0)
      (left, right) = whole.track.flanks(at)
      edge = edge_between(scene.cast(left, false), scene.cast(right, false))
      drawn =
        own.first_where(stroke => stroke.extent.surrounds(at)).map(stroke => stroke.visibility)

      // As above, rays can't tell tracks apart where they graze.
      expect drawn == edge
        or tracks.any(
          other => other.track != whole.track and passes_within(other, left, 35.0 * probe_offset)
        )
    }
  }
}

// Whether each of `strokes`, once it's moved, lies along others that are at least as solid.
fn is_covered(strokes: [Stroke], move: fn(F64) -> F64, others: [Stroke], distance: F64) -> Bool {
  strokes.all(stroke => [0.1, 0.5, 0.9].all(share => {
    point = stroke.track.point(partway(stroke, share))
    moved = Point { u: move(point.u), v: move(point.v) }
    others.any(
      other => (other.visibility == :visible or stroke.visibility == :hidden)
        and passes_within(other, moved, distance)
    )
  }))
}

// Rounding is coarsest for the largest numbers.
test "a part that's huge or far from the origin has the same lines" (
  seed: Int,
  view: View,
  is_huge: Bool,
) {
  var rng = random.new(seed)
  part = random_part(edit rng)
  (factor, shift) = if is_huge { (100_000, 0) } else { (1, 999_990) }
  moved = enlarged(part, factor, shift)
  before = find_strokes(Scene(view, part.blocks, drill_holes(part)))
  after = find_strokes(Scene(view, moved.blocks, drill_holes(moved)))
  expect is_covered(before, at => at * F64(factor) + F64(shift), after, 0.005 * F64(factor))
  expect is_covered(after, at => (at - F64(shift)) / F64(factor), before, 0.005)
}

test "no line of a huge part strays outside its blocks" (seed: Int, view: View) {
  part = enlarged(part_from(seed), 80_000, 0)
  outlines = part.blocks.map(block => view.outline(block.cuboid).grown(0.0001))
  for stroke in find_strokes(Scene(view, part.blocks, drill_holes(part))) {
    expect stroke.ends().all(end => outlines.any(outline => outline.surrounds(end)))
  }
}
