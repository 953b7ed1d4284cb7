// A row of ordinate dimensions. A horizontal row is above its view, and a vertical one to the
// right, since the overall dimensions and the captions have the other two sides.
import ./canvas { Canvas, Lettering }
import ./layout { Placement }
import ./part { Interval }
import ./plane { Direction, Point, Range, Rect }
import ./section_marks { marks_reach }
import ./view_captions { caption_reach }

// On paper. The leader starts beside the view, and the lettering reads along its other end.
pub data Figure { distance: Int, direction: Direction, leader: List<Point>, area: Rect }

// A rectangle around each straight piece of the leader.
pub fn Figure.leader_pieces(self) -> List<Rect> {
  List.filled_by(@leader.size - 1, i => Rect.between(@leader[i], @leader[i + 1]))
}

// Places along a row are in whole microns, so that their spacing is exact.
const microns_per_mm = 1000.0
const pitch = 4000

const leader_gap = 1.2
const shortest_jog = 3.0
const landing = 1.5  // The straight end of a leader.
const figure_gap = 1.0

// How far a leader runs before it jogs. The longer run takes it past a section mark or a caption.
const short_run = 6.0
pub const long_run = max(marks_reach, caption_reach)

// How far a row of this many figures runs on past the side of its view.
fn excess_of(count: Int, side: Range) -> Int {
  max((count - 1) * pitch - microns(side.length()), 0)
}

// How far down the paper a vertical row of this many figures may reach.
pub fn row_bottom(view: Rect, count: Int) -> F64 {
  view.v.high + F64(excess_of(count, view.v) + pitch / 2) / microns_per_mm
}

// The distances rise from the view's left or bottom. No leader jogs nearer to the view than
// `least_run`, and no figure is nearer than `clearance`.
pub fn place_row(
  placement: Placement,
  direction: Direction,
  distances: [Int],
  least_run: F64,
  clearance: F64,
) -> List<Figure> {
  claim result.size == distances.size
  claim every i, figure in result { figure.distance == distances[i] }

  exact = distances.map(distance => F64(distance) * placement.mm_per_unit)
  places = exact.map(microns)
  side = microns(placement.paper.along(direction).length())

  // A row that's too long runs on to the right or downward, so two rows never share a corner.
  excess = excess_of(distances.size, placement.paper.along(direction))
  slots = space_apart(places, match direction {
    :horizontal => Interval { low: 0, high: side + excess }
    :vertical => Interval { low: -excess, high: side }
  })

  // All the leaders jog between the same two lines, so none can cross another.
  widest = List.filled_by(slots.size, i => (slots[i] - places[i]).abs()).max() else 0
  bend = max(if excess > 0 { long_run } else { short_run }, least_run)
  straight = bend + max(F64(widest) / microns_per_mm / 3.0, shortest_jog)
  end = max(straight + landing, clearance)
  List.filled_by(distances.size, i => {
    slot = exact[i] + F64(slots[i] - places[i]) / microns_per_mm
    corners: List<(F64, F64)> = if slots[i] == places[i] {
      [(slot, leader_gap), (slot, end)]
    } else {
      [(exact[i], leader_gap), (exact[i], bend), (slot, straight), (slot, end)]
    }

    breadth = Range.around(slot, Lettering.ordinate.size / 2.0)
    width = Lettering.ordinate.width("{distances[i]}")
    Figure {
      distance: distances[i],
      direction,
      leader: corners.map(((along, out)) => beside(placement.paper, direction, along, out)),
      area: Rect.between(
        beside(placement.paper, direction, breadth.low, end + figure_gap),
        beside(placement.paper, direction, breadth.high, end + figure_gap + width),
      ),
    }
  })
}

fn microns(mm: F64) -> Int {
  (mm * microns_per_mm).round().to_int() else panic("the view fits the paper")
}

// The point that's this far along a row from its 0, and this far out from the view.
fn beside(view: Rect, direction: Direction, along: F64, out: F64) -> Point {
  match direction {
    :horizontal => Point { u: view.u.low + along, v: view.v.low - out }
    :vertical => Point { u: view.u.high + out, v: view.v.high - along }
  }
}

// Moves places apart where they're crowded, evenly to both sides as far as the room allows.
fn space_apart(places: [Int], room: Interval) -> List<Int> {
  claim result.size == places.size
  claim every i in 1..result.size { result[i - 1] + pitch <= result[i] }
  claim if (places.size - 1) * pitch <= room.high - room.low {
    every slot in result { room.low <= slot <= room.high }
  }

  var pushed_up = copy places, pushed_down = copy places
  for i in 1..places.size {
    invariant every j in 1..i { pushed_up[j - 1] + pitch <= pushed_up[j] }

    pushed_up[i] = max(pushed_up[i], pushed_up[i - 1] + pitch)
  }

  for i in reverse 1..places.size {
    invariant every j in i..places.size { pushed_down[j - 1] + pitch <= pushed_down[j] }

    pushed_down[i - 1] = min(pushed_down[i - 1], pushed_down[i] - pitch)
  }

  List.filled_by(places.size, i => {
    (lowest, highest) = (room.low + i * pitch, room.high - (places.size - 1 - i) * pitch)
    max(lowest, min((pushed_up[i] + pushed_down[i]).floor_div(2), highest))
  })
}

pub fn draw_figure(edit canvas: Canvas, figure: Figure) {
  claim Canvas.label.calls.size == 1
  claim before Canvas.label(text: lettered) { lettered == "{figure.distance}" }

  canvas.polyline(:thin, figure.leader)

  // The baseline is to one side of the leader, by half the height of a digit.
  (middle, drop) = (figure.area.middle(), 0.35 * Lettering.ordinate.size)
  at = match figure.direction {
    :horizontal => Point { u: middle.u + drop, v: figure.area.v.high }
    :vertical => Point { u: figure.area.u.low, v: middle.v + drop }
  }

  canvas.label(:ordinate, at, :start, "{figure.distance}", figure.direction.other())
}
