// Finds the rectangles that touch an area, without trying them all. Holes that cross can give a
// view 100,000 tracks, and each has only a few neighbors.
import ./plane { Range, Rect }

pub type RectIndex = leaf(List<Entry>) | branch(List<(Rect, RectIndex)>)

pub data Entry { position: Int, rect: Rect }

const most_in_leaf = 8

pub fn RectIndex.new(rects: [Rect]) -> RectIndex {
  index_of(List.filled_by(rects.size, position => Entry { position, rect: rects[position] }))
}

fn index_of(take entries: List<Entry>) -> RectIndex {
  if entries.size <= most_in_leaf { return :leaf(entries) }

  // Dividing them by a side, and not by their middles, also parts the long ones from the short.
  side = [0, 1, 2, 3].max_by(each => range_of_values(entries, rect => sides(rect)[each]).length())
    else panic("there are four")
  var lower = entries
  lower.sort_by(entry => sides(entry.rect)[side])
  upper = lower.split_off(lower.size / 2)
  :branch([(bounds(lower), index_of(lower)), (bounds(upper), index_of(upper))])
}

fn sides(rect: Rect) -> [F64; 4] { [rect.u.low, rect.u.high, rect.v.low, rect.v.high] }

fn range_of_values(entries: [Entry], measure: fn(Rect) -> F64) -> Range {
  var range = Range.around(measure(entries[0].rect), 0.0)
  for entry in entries { range = range.joined(Range.around(measure(entry.rect), 0.0)) }
  range
}

fn bounds(entries: [Entry]) -> Rect {
  var all = entries[0].rect
  for entry in entries {
    all = Rect { u: all.u.joined(entry.rect.u), v: all.v.joined(entry.rect.v) }
  }

  all
}

// Their positions in the list that it was made from, rising.
pub fn RectIndex.touching(self, area: Rect) -> List<Int> {
  var found = List<Int>()
  @collect(area, edit found)
  found.sort()
  found
}

fn RectIndex.collect(self, area: Rect, edit found: List<Int>) {
  match self {
    :leaf(entries) => for entry in entries {
      if entry.rect.touches(area) { found.push(entry.position) }
    }
    :branch(halves) => for (around, half) in halves {
      if around.touches(area) { half.collect(area, edit found) }
    }
  }
}
