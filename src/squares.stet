// Whether a cavity has room for a square that's beside hatching and in no other hole. For a range
// of depths, the answer is only false if no slice in the range has room.
import ./bores { Bite, groove_sides }
import ./grid { Cells }
import ./openings { Opening }
import ./plane { Direction, Range }
import ./scene { Shape }
import ./sides { Side, merge_sides }
import ./track { shortest_run }

const square_width = 0.5

pub fn opening_has_square(opening: Opening, bites: [Bite]) -> Bool {
  opening.sides.any(side => not bare_stretches(side, bites, none).is_empty())
}

// `holes` are those of the bore that has this number among the bites.
pub fn bore_has_square(
  cells: Cells,
  bites: [Bite],
  bore: Int,
  holes: [Shape],
  depths: Range,
) -> Bool {
  sides = merge_sides(holes.flat_map(hole => groove_sides(hole, depths, square_width)))
  sides.any(side => has_drilled_square(cells, side, bites, bore))
}

// A strip along a side, when the side is at its lowest place and at its highest. The two are the
// same unless it moves.
data Sweep { lowest: Range, highest: Range }

// The strip runs from this far inside the side to the back of the thinnest material that's hatched.
fn Sweep.new(side: Side, inside: F64) -> Sweep {
  (below, above) = if side.outward > 0.0 { (inside, shortest_run) } else { (shortest_run, inside) }
  Sweep {
    lowest: Range { low: side.places.low - below, high: side.places.low + above },
    highest: Range { low: side.places.high - below, high: side.places.high + above },
  }
}

fn Sweep.always_overlaps(self, range: Range) -> Bool {
  @lowest.overlaps(range) and @highest.overlaps(range)
}

// The farthest that the strip gets from this place.
fn Sweep.farthest(self, place: F64) -> F64 {
  max(@lowest.distance(place), @highest.distance(place))
}

// The stretch along which the bite reaches into the strip, wherever that is. The strip runs in this
// direction.
fn chord(bite: Bite, direction: Direction, strip: Sweep) -> Range? {
  match bite {
    :groove(area, _) => {
      if not strip.always_overlaps(area.along(direction.other())) { return none }
      area.along(direction)
    }
    :disc(circle) => {
      across = circle.center.along(direction.other())
      if not strip.always_overlaps(Range.around(across, circle.radius)) { return none }
      Range.around(circle.center.along(direction), try circle.half_chord(strip.farthest(across)))
    }
  }
}

// The stretches of a side that are as long as a square, and have no hole behind them, and none but
// their own bore within a square's width in front.
fn bare_stretches(side: Side, bites: [Bite], own: Int?) -> List<Range> {
  (behind, around) = (Sweep(side, 0.0), Sweep(side, square_width))
  lost = bites.filter_map(bite => {
    is_own = bite is :groove(_, bore) and own == bore
    chord(bite, side.direction, if is_own { behind } else { around })
  })

  var bare = side.extent.without(lost)
  bare.retain(stretch => stretch.length() >= square_width)
  bare
}

// Whether the hole made room for a square beside this side, by cutting the blocks' material there.
fn has_drilled_square(cells: Cells, side: Side, bites: [Bite], own: Int) -> Bool {
  along = cells.bands(side.direction)
  for stretch in bare_stretches(side, bites, own) {
    var room = 0.0
    for i in along.partition_point(band => band.high <= stretch.low)..along.size {
      if along[i].low >= stretch.high { break }
      is_cut = could_be_cut(cells, side.direction, i, Sweep(side, square_width))
      room = if is_cut { room + along[i].common(stretch).length() } else { 0.0 }
      if room >= square_width { return true }
    }
  }

  false
}

// Whether the strip could have only cut cells in one column or row, at some place in its sweep.
// It's exact for a strip that doesn't move, and is never false if there is such a place.
fn could_be_cut(cells: Cells, direction: Direction, band: Int, strip: Sweep) -> Bool {
  (lowest, highest, across) = (strip.lowest, strip.highest, cells.bands(direction.other()))
  if highest.low < across[0].low or lowest.high > across[across.size - 1].high { return false }

  // What it covers at both ends of its sweep, it covers all the way.
  if lowest.overlaps(highest) {
    return not cells.any_across(direction, band, lowest.common(highest), cell => cell != :cut)
  }

  // Otherwise it always touches the gap between them.
  gap = Range { low: lowest.high, high: highest.low }
  cells.any_across(direction, band, gap.grown(shortest_run), cell => cell == :cut)
}
