import random
import ./drawing { Drawing }
import ./material { is_material }
import ./plane { ranges_between }
import ./probes { find_change, is_on_crest, passes_within }
import ./random_parts { Gap, places_with, random_frame, random_part, random_point }
import ./reader { read_part }
import ./trimmed_parts { drawable }

test "a section shows a void in solid lines, and leaves it unhatched" {
  section = Drawing(read_part("add 8 8 8 at 0 0 0\ncut 4 4 4 at 2 2 2")).section
  expect section.strokes.size == 8
  expect section.hatching(4.0).map(((from, to)) => "{from.u},{from.v} {to.u},{to.v}")
    == ["6,0 8,2", "2,0 4,2", "6,4 8,6", "0,2 2,4", "4,6 6,8", "0,6 2,8"]
}

test "a face that lies in the slice is outlined, and isn't hatched" {
  part = read_part("add 8 8 4 at 0 0 0\nadd 8 4 4 at 0 4 4")
  outline = Rect { u: Range.around(4.0, 4.0), v: Range.around(4.0, 4.0) }
  section = Section(Scene(:front, part.blocks), outline, 4.0)
  expect section.strokes.size == 5
  expect section.hatching(1.0).all(((_, to)) => to.v <= 4.0)
}

test "a cut face that lies between two lines of hatching gets one of its own" {
  posts = [100, 310, 520].map(x => "add 10 10 10 at {x} 0 0\n").join("")
  part = read_part("add 1000 5 10 at 0 10 0\n" + posts)
  outline = Rect { u: Range.around(500.0, 500.0), v: Range.around(5.0, 5.0) }
  lines = Section(Scene(:front, part.blocks), outline, 5.0).hatching(250.0)
  expect lines.map(((from, _)) => (from.u / 10.0).floor()).sorted_by(at => at) == [10.0, 31.0, 52.0]
}

test "hatching covers the cut material, and nothing else" (seed: Int) {
  var rng = random.new(seed)
  part = drawable(random_part(edit rng)) else return
  drawing = Drawing(part)
  (view, depth, outline) = (drawing.slice.view, drawing.slice.depth(), drawing.section.outline)
  span = outline.u.length() + outline.v.length()
  lines = drawing.section.hatching(span / 20.0)
  for _ in 0..200 {
    rise = outline.v.low - outline.u.high + span * (F64(rng.below(20)) + 0.5) / 20.0
    u = outline.u.low + rng.float() * outline.u.length()
    is_hatched =
      lines.any(((from, to)) => (from.v - from.u).is_near(rise, 1e-9) and from.u <= u <= to.u)
    point = Point { u, v: u + rise }
    expect is_hatched == [-1e-9, 1e-9].all(
      nudge => is_material(part.blocks, drawing.holes, view, point, depth + nudge)
    )
  }
}

test "a section has every edge that's seen beyond the slice, and no hidden ones" (seed: Int) {
  var rng = random.new(seed)
  part = drawable(random_part(edit rng)) else return
  section = Drawing(part).section
  expect section.strokes.all(stroke => stroke.visibility == :visible)
  for _ in 0..200 {
    (place, visibility) =
      find_change(section.scene, random_point(edit rng), random_point(edit rng)) else continue

    // Two walls that touch along their crests are less than a tick apart for this far to each side.
    if visibility == :hidden or is_on_crest(section.scene, place, 0.00003) { continue }
    expect section.strokes.any(stroke => passes_within(stroke, place, 0.001))
  }
}

test "each separate face that's cut has some hatching, however small it is" (
  seed: Int,
  gaps: [Gap; 4],
) {
  places = places_with(gaps)
  part = random_frame(seed, places)
  Drawing { slice, section, .. } = Drawing(part)
  bands = ranges_between(places.flat_map(at => [F64(at), F64(at + 1)]))
  var cells = bands.flat_map(u => bands.map(v => Rect { u, v }))
  cells.retain(
    cell => [-0.1, 0.1].all(
      nudge => is_material(part.blocks, [], slice.view, cell.middle(), slice.depth() + nudge)
    )
  )

  // A cell is done if a line starts in it, or if it's on the same face as one that's done.
  lines = section.hatching((section.outline.u.length() + section.outline.v.length()) / 40.0)
  var done = lines.map(((from, _)) => Rect.between(from, from).grown(1e-6))
  while cells.find_where(cell => done.any(other => other.touches(cell))) is some(at) {
    done.push(cells.remove(at))
  }

  expect not lines.is_empty() and cells.is_empty()
}
