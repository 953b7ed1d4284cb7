// Works out where each drill starts and stops, so that a hole's note states what the model has.
import ./part { Block, Drill, Hole, Interval, Part }
import ./plane { Range, Rect, merge_ranges }
import ./ray { ticks_per_unit }
import ./reader { Mistake }
import ./scene { Scene, View, circle_of }

pub fn drill_holes(part: Part) -> List<Hole> {
  holes = part.drills.map(drill => drill_hole(part.blocks, drill))
  for i, hole in holes {
    // Of two that are the same, the later is the mistake.
    for j, other in holes {
      if i != j and is_inside(hole, other) and (j < i or not is_inside(other, hole)) {
        message = "this hole removes nothing, as it's inside the one on line {other.drill.line}"
        fail Mistake { line: hole.drill.line, message }
      }
    }
  }

  holes
}

fn drill_hole(blocks: [Block], drill: Drill) -> Hole {
  // Everything here is a distance in the direction that the drill travels.
  material = material_in_path(blocks, drill)
  first = material.first()
    else fail Mistake { line: drill.line, message: "this hole misses the part" }
  exit = material[material.size - 1].high
  reach = if drill.depth is some(depth) { first.low + depth } else { exit }

  // A drill that stops in open air has only gone as deep as the last material that it cut.
  last_cut = material.last_where(stretch => stretch.low < reach) else panic("it cuts the first")
  travel = Interval { low: first.low, high: min(reach, last_cut.high) }
  Hole { drill, extent: travel.signed(drill.face.heading), is_through: travel.high == exit }
}

// The stretches where any part of the drill would be cutting, in the order that it meets them.
fn material_in_path(blocks: [Block], drill: Drill) -> List<Interval> {
  view = View.looking_along(drill.face.axis)
  circle = circle_of(drill)
  scene = Scene(view, blocks).within(circle.bounds())
  rows = scene.bands(:vertical)
  var depths = List<Range>()
  for u in scene.bands(:horizontal) {
    for v in rows {
      cell = Rect { u, v }
      if not circle.overlaps(cell) { continue }
      for span in scene.cast(cell.middle()).spans {
        depths.push(Range {
          low: F64(span.near.depth / ticks_per_unit),
          high: F64(span.far.depth / ticks_per_unit),
        })
      }
    }
  }

  merge_ranges(depths)
    .map(
      range => Interval { low: whole(range.low), high: whole(range.high) }.signed(
        view.sign * drill.face.heading
      )
    )
    .sorted_by(stretch => stretch.low)
}

fn whole(depth: F64) -> Int { depth.to_int() else panic("blocks end at whole numbers") }

fn is_inside(inner: Hole, outer: Hole) -> Bool {
  if inner.drill.face.axis != outer.drill.face.axis { return false }
  if inner.extent.low < outer.extent.low or inner.extent.high > outer.extent.high { return false }

  (a, b) = (inner.drill.at, outer.drill.at)
  slack = outer.drill.diameter - inner.drill.diameter
  slack >= 0 and 4 * ((a.0 - b.0).pow(2) + (a.1 - b.1).pow(2)) <= slack.pow(2)
}
