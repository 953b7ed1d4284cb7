// Lists every track that an edge could follow in a view: the outline of each shape, and wherever
// the wall of a hole meets another surface. Most turn out to have no edge on them.
import ./plane { Direction, Point, merge_ranges }
import ./scene { Shape, probe_offset, ticks }
import ./seam { Seam }
import ./track { Line, Track }

// No two of the tracks share a stretch.
pub fn candidate_tracks(shapes: [Shape]) -> List<Track> {
  var lines = List<Line>(), circles = List<Track>(), seams = Seams {}
  for shape in shapes {
    match shape.form {
      :added | :removed | :sliced_off => lines.append(outline_lines(shape))
      :facing_hole => circles.push_unique(:circle(shape.facing_circle()))
      :lying_hole(direction) => {
        lines.append(outline_lines(shape))
        lines.push(center_line(shape, direction))  // The wall turns back here.
        for other in shapes {
          if not (other.outline.touches(shape.outline) and other.depths.touches(shape.depths)) {
            continue
          }

          lines.append(breakout_lines(shape, direction, other))
          if direction == :vertical and other.form == :lying_hole(:horizontal) {
            seams.add(shape, other)
          }
        }
      }
    }
  }

  merge_lines(lines).map(line => Track.line(line)) + circles + seams.tracks()
}

pub fn center_line(hole: Shape, direction: Direction) -> Line {
  Line {
    direction,
    at: hole.outline.along(direction.other()).middle(),
    extent: hole.outline.along(direction),
  }
}

// Where a lying hole breaks through the other shape's near or far face, or into a parallel hole.
fn breakout_lines(hole: Shape, direction: Direction, other: Shape) -> List<Line> {
  circle = hole.lying_circle(direction)
  points = match other.form {
    :lying_hole(other_direction) if other_direction == direction =>
      circle.meet_circle(other.lying_circle(direction))
    :lying_hole(_) => []
    :added | :removed | :sliced_off | :facing_hole => circle.meet_line(
      :horizontal, other.depths.low,
    ) + circle.meet_line(:horizontal, other.depths.high)
  }

  extent = hole.outline.along(direction).common(other.outline.along(direction))
  points.map(point => Line { direction, at: snap(point.u), extent })
}

// Seams can only share a stretch if their quarters lie on one diagonal, so they're kept by its
// slope and its height. Each has its turn, so that they can be listed as they were found.
type Seams { by_diagonal: Map<(Int, Int), List<(Int, Seam)>> = Map(), turns: Int = 0 }

fn Seams.tracks(self) -> List<Track> {
  @by_diagonal.values().join([]).sorted_by(known => known.0).map(known => Track.seam(known.1))
}

fn Seams.add(edit self, vertical: Shape, horizontal: Shape) {
  for (u, v) in [(1.0, 1.0), (-1.0, 1.0), (-1.0, -1.0), (1.0, -1.0)] {
    var seam = Seam {
      center: Point { u: vertical.outline.u.middle(), v: horizontal.outline.v.middle() },
      vertical_radius: vertical.depths.length() / 2.0,
      horizontal_radius: horizontal.depths.length() / 2.0,
      offset: (horizontal.depths.middle() - vertical.depths.middle()).abs(),
      quarter: Point { u, v },
    }

    if seam.extent().length() == 0.0 { continue }
    diagonal = (ticks(u * v), ticks(seam.center.v - u * v * seam.center.u))
    edit seams = @by_diagonal.get_or_insert(diagonal, [])
    while seams.find_where(known => known.1.joined(seam) is not none) is some(at) {
      seam = seams.remove(at).1.joined(seam) else panic("they share a stretch")
    }

    seams.push((@turns, seam))
    @turns += 1
  }
}

// Two ways of working out one line may round differently. This grid is fine enough that a line's
// rays still pass on both sides of its edge, and halves and whole numbers lie on it.
fn snap(position: F64) -> F64 {
  grid = 2.0.pow((probe_offset / 2.0).log2().floor())
  (position / grid).round() * grid
}

fn outline_lines(shape: Shape) -> List<Line> {
  var lines = List<Line>()
  for direction in Direction.all {
    sides = shape.outline.along(direction.other())
    for at in [sides.low, sides.high] {
      lines.push(Line { direction, at, extent: shape.outline.along(direction) })
    }
  }

  lines
}

// Joins lines that overlap, so that no stretch is on two tracks.
pub fn merge_lines(lines: [Line]) -> List<Line> {
  var merged = List<Line>()
  in_order = lines.sorted_by(line => (Int(line.direction), line.at))
  for group in in_order.chunks_by(line => (line.direction, line.at)) {
    for extent in merge_ranges(group.map(line => line.extent)) {
      merged.push(Line { ..group[0], extent })
    }
  }

  merged
}
