// Checks the edges of random parts, whose holes are crowded enough to cross, touch and break out.
import random
import ./candidates { candidate_tracks }
import ./cubes { is_full, without_idle_cuts }
import ./edges { Stroke, find_strokes }
import ./holes { drill_holes }
import ./part { Axis, Block, Cuboid, Drill, Face, Hole, Interval, Part }
import ./plane { Point, Range }
import ./ray { Visibility, edge_between }
import ./scene { Scene, View, probe_offset, ticks }

const size = 10

fn random_interval(edit rng: random.Rng) -> Interval {
  low = rng.below(size)
  Interval { low, high: rng.between(low + 1, size) }
}

fn plain_cube(length: Int) -> Part {
  side = Interval { low: 0, high: length }
  Part { blocks: [Block { line: 0, action: :add, cuboid: Cuboid { x: side, y: side, z: side } }] }
}

// A cube with some cuts and additions, and with holes that the program accepts.
pub fn random_part(edit rng: random.Rng) -> Part {
  var part = plain_cube(size - 2)
  for line in 0..rng.below(4) {
    cuboid = Cuboid {
      x: random_interval(edit rng),
      y: random_interval(edit rng),
      z: random_interval(edit rng),
    }

    part.blocks.push(Block { line, action: if rng.chance(0.6) { :cut } else { :add }, cuboid })
  }

  part.blocks = without_idle_cuts(part.blocks)
  for line in 0..rng.between(1, 6) {
    add_if_accepted(edit part, Drill {
      line,
      diameter: rng.between(1, 6),
      face: Face.all[rng.below(6)],
      at: (rng.between(1, 7), rng.between(1, 7)),
      depth: if rng.chance(0.5) { none } else { rng.between(1, 7) },
    })
  }

  part
}

// A few small blocks, with holes that are wide enough to take off their corners and ends.
pub fn nibbled_part(edit rng: random.Rng) -> Part {
  var part = Part {}
  for line in 0..rng.between(1, 3) {
    cuboid = Cuboid {
      x: random_interval(edit rng),
      y: random_interval(edit rng),
      z: random_interval(edit rng),
    }

    part.blocks.push(Block { line, action: if line == 2 { :cut } else { :add }, cuboid })
  }

  part.blocks = without_idle_cuts(part.blocks)
  for line in 0..rng.between(1, 6) {
    add_if_accepted(edit part, Drill {
      line,
      diameter: rng.between(1, 12),
      face: Face.all[rng.below(6)],
      at: (rng.between(-1, size + 1), rng.between(-1, size + 1)),
      depth: if rng.chance(0.5) { none } else { rng.between(1, 7) },
    })
  }

  part
}

// Either kind of part.
pub fn part_from(seed: Int) -> Part {
  var rng = random.new(seed)
  if rng.chance(0.5) { random_part(edit rng) } else { nibbled_part(edit rng) }
}

// Bars that are one unit thick, on a lattice. `places` has the five places for them on each axis.
pub fn random_frame(seed: Int, places: [Int]) -> Part {
  var rng = random.new(seed), part = Part {}
  for line in 0..rng.between(3, 20) {
    along = rng.below(3)
    sides = List.filled_by(3, axis => {
      first = rng.below(3) * 2
      last = if axis == along { rng.between(first, 4) } else { first }
      Interval { low: places[first], high: places[last] + 1 }
    })

    part.blocks.push(Block {
      line,
      action: :add,
      cuboid: Cuboid { x: sides[0], y: sides[1], z: sides[2] },
    })
  }

  part
}

pub type Gap = Int where 1 <= it <= 2000

pub fn places_with(gaps: [Gap]) -> List<Int> {
  var places: List<Int> = [0]
  for i, gap in gaps { places.push(places[i] + 1 + gap) }
  places
}

fn add_if_accepted(edit part: Part, drill: Drill) {
  part.drills.push(drill)
  is_accepted = (drill_holes(part).size > 0) catch _ { false }
  if not is_accepted { _ = part.drills.pop() }
}

// The part as its inventor would write it.
pub fn describe(part: Part) -> Text {
  var text = ""
  for block in part.blocks {
    (x, y, z) = (block.cuboid.x, block.cuboid.y, block.cuboid.z)
    text.add(
      "{block.action.name} {x.length()} {y.length()} {z.length()} at {x.low} {y.low} {z.low}\n"
    )
  }

  for drill in part.drills {
    depth = if drill.depth is some(given) { "depth {given}" } else { "through" }
    text.add("drill {drill.diameter} from {drill.face.name} at {drill.at.0} {drill.at.1} {depth}\n")
  }

  text
}

// Whether there's material at a point of the paper, this far away from the viewer.
pub fn is_material(blocks: [Block], holes: [Hole], view: View, point: Point, depth: F64) -> Bool {
  (x, y, z) = match view {
    :front => (point.u, depth, point.v)
    :top => (point.u, point.v, -depth)
    :right => (-depth, point.u, point.v)
  }

  is_drilled = holes.any(hole => {
    (a, b, along) = match hole.drill.face {
      :left | :right => (y, z, x)
      :front | :back => (x, z, y)
      :top | :bottom => (x, y, z)
    }

    F64(hole.extent.low) < along < F64(hole.extent.high)
      and 2.0 * (a - F64(hole.drill.at.0)).hypot(b - F64(hole.drill.at.1))
        < F64(hole.drill.diameter)
  })

  not is_drilled and is_full(blocks, cube_at(x), cube_at(y), cube_at(z))
}

pub fn cube_at(position: F64) -> Int {
  position.floor().to_int() else panic("it's near the origin")
}

pub fn random_point(edit rng: random.Rng) -> Point {
  Point { u: rng.float() * F64(size), v: rng.float() * F64(size) }
}

test "a ray has material just where the part has" (seed: Int, view: View) {
  var rng = random.new(seed)
  part = random_part(edit rng)
  holes = drill_holes(part)
  scene = Scene(view, part.blocks, holes)
  for _ in 0..300 {
    (point, depth) = (random_point(edit rng), rng.float() * F64(size * view.sign))
    expect scene.cast(point).spans.any(span => span.near.depth <= ticks(depth) < span.far.depth)
      == is_material(part.blocks, holes, view, point, depth)
  }
}

pub fn passes_within(stroke: Stroke, point: Point, distance: F64) -> Bool {
  if not stroke.track.bounds().grown(distance).surrounds(point) { return false }

  // Each half is searched by itself, since a whole circle is near its start at both ends.
  middle = stroke.extent.middle()
  [Range { ..stroke.extent, high: middle }, Range { ..stroke.extent, low: middle }].any(
    half => closes_in(Stroke { ..stroke, extent: half }, point, distance)
  )
}

// Looks for a point that's near enough, by keeping only what's beside the nearest sample.
fn closes_in(stroke: Stroke, point: Point, distance: F64) -> Bool {
  var range = stroke.extent
  for _ in 0..14 {
    step = range.length() / 16.0
    nearest = List
        .filled_by(17, i => min(range.low + step * F64(i), range.high))
        .min_by(at => stroke.track.point(at).distance(point))
      else panic("there are samples")
    if stroke.track.point(nearest).distance(point) < distance { return true }
    range = Range.around(nearest, step).common(stroke.extent)
  }

  false
}

// Narrows down a place between two points where rays start to meet other surfaces.
pub fn find_change(scene: Scene, from: Point, to: Point) -> (Point, Visibility)? {
  var near = from, far = to
  _ = try edge_between(scene.cast(near), scene.cast(far))
  while near.distance(far) > probe_offset {
    middle = Point { u: (near.u + far.u) / 2.0, v: (near.v + far.v) / 2.0 }
    if edge_between(scene.cast(near), scene.cast(middle)) is none {
      near = middle
    } else {
      far = middle
    }
  }

  (near, try edge_between(scene.cast(near), scene.cast(far)))
}

// A hole's wall counts as flat along its middle, which is a change of surface but not an edge.
pub fn is_on_crest(scene: Scene, point: Point, reach: F64 = 3.0 * probe_offset) -> Bool {
  scene.shapes.any(shape => {
    :lying_hole(direction) = shape.form else return false
    (point.along(direction.other()) - shape.lying_circle(direction).center.u).abs() < reach
  })
}

test "wherever the surfaces change, there's a line in the right style" (seed: Int, view: View) {
  var rng = random.new(seed)
  part = random_part(edit rng)
  scene = Scene(view, part.blocks, drill_holes(part))
  strokes = find_strokes(scene)
  for _ in 0..200 {
    (place, visibility) =
      find_change(scene, random_point(edit rng), random_point(edit rng)) else continue
    if is_on_crest(scene, place) { continue }

    // A hidden edge isn't drawn where it runs under a solid line.
    if strokes.any(
      stroke => stroke.visibility == :visible and passes_within(stroke, place, 3.0 * probe_offset)
    ) {
      continue
    }

    expect strokes.any(
      stroke => stroke.visibility == visibility and passes_within(stroke, place, 0.001)
    )
  }
}

// The stroke's place on its track, for a point that's partway along it.
fn partway(stroke: Stroke, share: F64) -> F64 { stroke.extent.low + share * stroke.extent.length() }

test "each line is right all along its length, and is drawn once" (seed: Int, view: View) {
  var rng = random.new(seed)
  part = random_part(edit rng)
  scene = Scene(view, part.blocks, drill_holes(part))
  strokes = find_strokes(scene)
  tracks = candidate_tracks(scene.shapes)
    .map(track => Stroke { visibility: :visible, track, extent: track.extent() })
  for i, stroke in strokes {
    samples = [0.0731, 0.2719, 0.4637, 0.6913, 0.9241].map(share => partway(stroke, share))
    for at in samples {
      (point, normal) = (stroke.track.point(at), stroke.track.normal(at))

      // Where another track grazes the place that's examined, a piece is drawn for both. They part
      // at worst as the fourth power of the distance, so they're up to 35 times as far apart.
      if tracks.any(
        other => other.track != stroke.track and passes_within(other, point, 35.0 * probe_offset)
      ) {
        continue
      }

      left = scene.cast(point.moved(normal, -probe_offset), stroke.track is :line(_))
      right = scene.cast(point.moved(normal, probe_offset), stroke.track is :line(_))
      expect edge_between(left, right) == stroke.visibility
    }

    for j, other in strokes {
      // A visible curve that runs into a hidden line at a tangent is another edge, however close.
      is_visible_curve = stroke.track is not :line(_) and stroke.visibility == :visible
      if is_visible_curve and other.track is :line(_) and other.visibility == :hidden { continue }
      expect i == j
        or not samples.all(at => passes_within(other, stroke.track.point(at), probe_offset))
    }
  }
}

// Pairs of holes whose axes meet. They come in two sizes, so that their seams often line up.
fn cross_drilled_part(edit rng: random.Rng) -> Part {
  var part = plain_cube(30)
  for line in 0..3 {
    (x, y, z) = (rng.between(12, 16), 10 * line + 5, rng.between(12, 16))
    drills: List<(Face, (Int, Int))> = [(:top, (x, y)), (:left, (y, z))]
    for (face, (a, b)) in drills {
      diameter = if rng.chance(0.7) { 6 } else { 4 }
      part.drills.push(Drill { line, diameter, face, at: (a, b), depth: none })
    }
  }

  part
}

test "no two lines share a stretch, and no seam is lost by that" (seed: Int) {
  var rng = random.new(seed)
  part = cross_drilled_part(edit rng)
  strokes = find_strokes(Scene(:front, part.blocks, drill_holes(part)))
  for i, stroke in strokes {
    points = stroke.points(16)
    for j, other in strokes {
      if i == j { continue }

      // Lines may cross or touch at a few points, but never at three in a row.
      is_on = points.map(point => passes_within(other, point, probe_offset / 100.0))
      expect not List.filled_by(15, k => is_on[k] and is_on[k + 1] and is_on[k + 2]).has(true)
    }
  }

  for drills in part.drills.chunks(2) {
    holes = drill_holes(Part { ..part, drills })
    alone = find_strokes(Scene(:front, part.blocks, holes)).filter(each => each.track is :seam(_))
    expect is_covered(alone, at => at, strokes, 0.001)
  }
}

// Two wide bores that cross, and small holes in every direction that are aimed at their seam.
fn bored_part(edit rng: random.Rng) -> Part {
  var part = plain_cube(400)
  (upright, level) = (rng.between(100, 300), rng.between(100, 300))
  offset = if rng.chance(0.3) { 0 } else { rng.between(-60, 60) }
  part.drills = [
    Drill { line: 0, diameter: upright, face: :top, at: (200, 200), depth: none },
    Drill { line: 0, diameter: level, face: :left, at: (200 + offset, 200), depth: none },
  ]

  seams = candidate_tracks(Scene(:front, part.blocks, drill_holes(part)).shapes)
    .filter(track => track is :seam(_))
  for line in 0..3 {
    seam = seams[rng.below(seams.size)]
    aim = seam.point(seam.extent().low + rng.float() * seam.extent().length())
    (x, y, z) = (cube_at(aim.u), rng.between(10, 390), cube_at(aim.v))
    diameter = rng.between(1, 6)
    drills: List<(Face, (Int, Int))> = if rng.chance(0.6) {
      [(:front, (x, z))]
    } else {
      [(:top, (x, y)), (:left, (y + rng.below(2), z))]
    }

    for (face, (a, b)) in drills {
      depth = if rng.chance(0.5) { none } else { rng.between(100, 300) }
      add_if_accepted(edit part, Drill { line, diameter, face, at: (a, b), depth })
    }
  }

  part
}

test "a curve is drawn just where it's an edge, however its neighbors differ in size" (seed: Int) {
  var rng = random.new(seed)
  part = bored_part(edit rng)
  scene = Scene(:front, part.blocks, drill_holes(part))
  strokes = find_strokes(scene)
  tracks = candidate_tracks(scene.shapes)
    .map(track => Stroke { visibility: :visible, track, extent: track.extent() })
  for whole in tracks.filter(each => each.track is not :line(_)) {
    own = strokes.filter(stroke => stroke.track == whole.track)
    for step in 0..200 {
      at = partway(whole, (F64(step) + rng.float()) / 200.0)
      (left, right) = whole.track.flanks(at)
      edge = edge_between(scene.cast(left, false), scene.cast(right, false))
      drawn =
        own.first_where(stroke => stroke.extent.surrounds(at)).map(stroke => stroke.visibility)

      // As above, rays can't tell tracks apart where they graze.
      expect drawn == edge
        or tracks.any(
          other => other.track != whole.track and passes_within(other, left, 35.0 * probe_offset)
        )
    }
  }
}

pub fn enlarged(part: Part, factor: Int, shift: Int) -> Part {
  blocks = part.blocks.map(block => {
    [x, y, z] = Axis.all.map(axis => {
      side = block.cuboid.along(axis)
      Interval { low: side.low * factor + shift, high: side.high * factor + shift }
    }) else panic("there are three axes")

    Block { ..block, cuboid: Cuboid { x, y, z } }
  })

  drills = part.drills.map(drill => Drill {
    ..drill,
    diameter: drill.diameter * factor,
    at: (drill.at.0 * factor + shift, drill.at.1 * factor + shift),
    depth: if drill.depth is some(depth) { depth * factor } else { none },
  })

  Part { blocks, drills }
}

// Whether each of `strokes`, once it's moved, lies along others that are at least as solid.
fn is_covered(strokes: [Stroke], move: fn(F64) -> F64, others: [Stroke], distance: F64) -> Bool {
  strokes.all(stroke => [0.1, 0.5, 0.9].all(share => {
    point = stroke.track.point(partway(stroke, share))
    moved = Point { u: move(point.u), v: move(point.v) }
    others.any(
      other => (other.visibility == :visible or stroke.visibility == :hidden)
        and passes_within(other, moved, distance)
    )
  }))
}

// Rounding is coarsest for the largest numbers.
test "a part that's huge or far from the origin has the same lines" (
  seed: Int,
  view: View,
  is_huge: Bool,
) {
  var rng = random.new(seed)
  part = random_part(edit rng)
  (factor, shift) = if is_huge { (100_000, 0) } else { (1, 999_990) }
  moved = enlarged(part, factor, shift)
  before = find_strokes(Scene(view, part.blocks, drill_holes(part)))
  after = find_strokes(Scene(view, moved.blocks, drill_holes(moved)))
  expect is_covered(before, at => at * F64(factor) + F64(shift), after, 0.005 * F64(factor))
  expect is_covered(after, at => (at - F64(shift)) / F64(factor), before, 0.005)
}

test "no line of a huge part strays outside its blocks" (seed: Int, view: View) {
  part = enlarged(part_from(seed), 80_000, 0)
  outlines = part.blocks.map(block => view.outline(block.cuboid).grown(0.0001))
  for stroke in find_strokes(Scene(view, part.blocks, drill_holes(part))) {
    expect stroke.ends().all(end => outlines.any(outline => outline.surrounds(end)))
  }
}
