// A track is a path on the paper along which an edge might run. One number, its parameter, says
// where a point is on it.
import math { tau }
import ./plane { Circle, Direction, Point, Range, Rect }
import ./scene { probe_offset }
import ./seam { Seam }

// Places that are closer than this, in the model's units, count as one.
pub const tolerance = 0.0001

// A piece has to be long enough for its rays to be clear of the tracks at its ends.
const shortest_piece = 10.0 * probe_offset

// How far along a piece it's examined. In a symmetrical part, two curves may touch at its middle.
const probe_share = 0.4142

// Where two tracks graze, rays can't tell them apart, and find specks of an edge that's not there.
pub const shortest_run = 0.005

// A horizontal line is at v = `at`, and a vertical one at u = `at`.
pub data Line { direction: Direction, at: F64, extent: Range }

pub fn Line.bounds(self) -> Rect {
  Rect.between(@direction.point(@extent.low, @at), @direction.point(@extent.high, @at))
}

// A line's parameter is its other coordinate, and a circle's is the counterclockwise angle.
pub type Track = line(Line) | circle(Circle) | seam(Seam)

pub fn Track.extent(self) -> Range {
  match self {
    :line(line) => line.extent
    :circle(_) => Range { low: 0.0, high: tau }
    :seam(seam) => seam.extent()
  }
}

pub fn Track.point(self, parameter: F64) -> Point {
  match self {
    :line(line) => line.direction.point(parameter, line.at)
    :circle(circle) => circle.center.moved(@normal(parameter), circle.radius)
    :seam(seam) => seam.point(parameter)
  }
}

// A vector of length 1 that points to one side.
pub fn Track.normal(self, parameter: F64) -> Point {
  match self {
    :line(line) => line.direction.point(0.0, 1.0)
    :circle(_) => Point { u: parameter.cos(), v: parameter.sin() }
    :seam(seam) => seam.normal(parameter)
  }
}

// The points just to each side, where rays are cast.
pub fn Track.flanks(self, parameter: F64) -> (Point, Point) {
  (point, normal) = (@point(parameter), @normal(parameter))
  (point.moved(normal, -probe_offset), point.moved(normal, probe_offset))
}

pub fn Track.bounds(self) -> Rect {
  exact = match self {
    :line(line) => line.bounds()
    :circle(circle) => circle.bounds()
    :seam(seam) => seam.bounds()
  }

  exact.grown(tolerance)
}

// The parameters at which the other track meets this one. Spare ones do no harm.
pub fn Track.crossings(self, other: Track) -> List<F64> {
  match (self, other) {
    (:line(a), :line(b)) => if a.direction == b.direction { [] } else { [b.at] }
    (:line(a), :circle(b)) => b.meet_line(a.direction, a.at).map(point => point.along(a.direction))
    (:circle(a), :line(b)) => a.meet_line(b.direction, b.at).map(point => angle(a, point))
    (:circle(a), :circle(b)) => a.meet_circle(b).map(point => angle(a, point))
    (:line(a), :seam(b)) => @meet_seam(b).map(point => point.along(a.direction))
    (:circle(a), :seam(b)) => @meet_seam(b).map(point => angle(a, point))
    (:seam(a), _) => a.meetings(other.bounds(), point => other.side(point))
  }
}

fn Track.meet_seam(self, seam: Seam) -> List<Point> {
  seam.meetings(@bounds(), point => @side(point)).map(depth => seam.point(depth))
}

// This changes sign across the track.
fn Track.side(self, point: Point) -> F64 {
  match self {
    :line(line) => point.along(line.direction.other()) - line.at
    :circle(circle) => point.distance(circle.center) - circle.radius
    :seam(seam) => seam.side(point)
  }
}

fn angle(circle: Circle, point: Point) -> F64 {
  (point.v - circle.center.v).atan2(point.u - circle.center.u).floor_mod(tau)
}

// Cuts the extent at the breaks, and asks what lies partway along each piece. Returns the runs
// of neighboring pieces that had the same answer, apart from those where it was none.
pub fn runs<T: Equal + Copy>(
  extent: Range,
  breaks: [F64],
  point: fn(F64) -> Point,
  classify: fn(F64) -> T?,
) -> List<(Range, T)> {
  var found = List<(Range, T)>(), low = extent.low
  for high in breaks.filter(at => extent.surrounds(at)).sorted_by(at => at) + [extent.high] {
    piece = Range { low, high }
    if rough_length(piece, point) < shortest_piece { continue }

    low = high
    kind = classify(piece.low + probe_share * piece.length()) else continue
    if found.last() is some((last, last_kind)) and last.high == piece.low and last_kind == kind {
      found[found.size - 1].0.high = high
    } else {
      found.push((piece, kind))
    }
  }

  found.filter(((run, _)) => rough_length(run, point) >= shortest_run)
}

fn rough_length(range: Range, point: fn(F64) -> Point) -> F64 {
  middle = point(range.middle())
  point(range.low).distance(middle) + middle.distance(point(range.high))
}
