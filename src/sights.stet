// Whether a face that's edge on to a view, or to the section, can be seen there.
import ./edges { Stroke }
import ./faces { Patch }
import ./part { Axis, Block, Cuboid, Hole }
import ./plane { Direction, Range, Rect }
import ./scene { Scene, View, range_of, ticks }
import ./section { Section }
import ./slice { Slice }
import ./track { shortest_run }

// One of the four pictures on the sheet.
pub type Panel = view(View) | section

// `kept` is the range of the axis that it looks along, less what a section takes away.
pub data Sight { panel: Panel, view: View, scene: Scene, strokes: List<Stroke>, kept: Range }

pub fn sights_of(
  blocks: [Block],
  holes: [Hole],
  bounds: Cuboid,
  views: Map<View, List<Stroke>>,
  slice: Slice,
  section: Section,
) -> List<Sight> {
  whole = View.all.map(view => Sight {
    panel: :view(view),
    view,
    scene: Scene(view, blocks, holes),
    strokes: views[view],
    kept: range_of(bounds.along(view.away)),
  })

  whole + [
    Sight {
      panel: :section,
      view: slice.view,
      scene: section.scene,
      strokes: section.strokes,
      kept: slice.behind(range_of(bounds.along(slice.view.away))),
    },
  ]
}

// The straight strokes at this place on the axis, square to it.
pub fn Sight.lines_at(self, axis: Axis, at: Int) -> List<Stroke> {
  if @view.away == axis { return [] }
  direction = @view.direction_of(axis).other()
  @strokes.filter(
    stroke => stroke.track is :line(line) and line.direction == direction and line.at == F64(at)
  )
}

// Whether one of the patches, which are at this place on the axis, is drawn as a solid line. A hole
// may have put a solid line there too, with the patch hidden behind it.
pub fn Sight.shows(self, patches: [Patch], axis: Axis, at: Int) -> Bool {
  sight = View.looking_along(axis).direction_of(@view.away)
  for line in @lines_at(axis, at) {
    if line.visibility == :hidden { continue }
    area = Rect.between(
      sight.point(@kept.low, line.extent.low),
      sight.point(@kept.high, line.extent.high),
    )
    behind = patches.filter_map(patch => patch.within(area))
    if not behind.is_empty() and @sees_any(line, behind, sight) { return true }
  }

  false
}

// Whether a ray beside the line gets as far as one of the patches.
fn Sight.sees_any(self, line: Stroke, patches: [Patch], sight: Direction) -> Bool {
  area = line.track.bounds()
  nearby = @scene.within(area)

  // What a ray meets first can only change at another solid line.
  breaks = @strokes
    .filter(other => other.visibility == :visible and other.track.bounds().touches(area))
    .flat_map(other => line.track.crossings(other.track))
  patches.any(patch => patch.probes(sight, breaks).any(at => {
    left = patch.stretches(sight, at)
    if left.is_empty() { return false }
    nearest = if @view.sign > 0 { left[0].low } else { -left[left.size - 1].high }
    (a, b) = line.track.flanks(at)
    [a, b].any(
      point => nearby.cast(point).spans.all(span => span.near.depth > ticks(nearest - shortest_run))
    )
  }))
}
