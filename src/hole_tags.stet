// Labels each hole, in the view that looks along it, with the tag that its notes use.
import ./canvas { Canvas, Lettering }
import ./dimensions { dimension_areas }
import ./drawing { Drawing }
import ./edges { Stroke }
import ./hole_notes { site_of, tag_sites }
import ./layout { Layout, Placement, reach_outside_view }
import ./ordinates { Figure }
import ./part { Hole }
import ./plane { Circle, Point, Range, Rect }
import ./scene { View, circle_of }
import ./section_marks { plane_ends }

// On paper. The leader points at the hole's center, and stops at its rim.
pub data Tag { text: Text, tip: Point, heading: Point, tail: Point, area: Rect }

// Diagonal, so that a leader isn't taken for an edge. Earlier ones are preferred.
const leader_degrees = [
  45.0, 135.0, 315.0, 225.0, 25.0, 155.0, 335.0, 205.0, 65.0, 115.0, 295.0, 245.0,
]

const leader_lengths = [5.0, 8.0, 12.0, 17.0]

// How far to the side of its view a tag may reach, even on the shortest leader.
pub fn shortest_reach(holes: [Hole]) -> F64 {
  if holes.is_empty() { return 0.0 }
  leader_lengths[0] + 2.0 * half_width("H{holes.size}")
}

fn half_width(text: Str) -> F64 { Lettering.tag.width(text) / 2.0 + 0.4 }

// `caption` is the paper that the section's caption and its line take.
pub fn place_tags(
  drawing: Drawing,
  layout: Layout,
  view: View,
  figures: [Figure],
  caption: Rect,
) -> List<Tag> {
  placement = layout.views[view]
  texts = tag_sites(drawing.holes)
  edges = drawing.views[view].flat_map(stroke => footprint(stroke, placement))
    + figures.flat_map(figure => figure.leader_pieces())
  rims = drawing.views[view].filter(stroke => stroke.track is :circle(_))
  var taken = plane_ends(layout, drawing.slice).map(end => end.area())
  taken.push(layout.section.paper)
  reserved = figures.map(figure => figure.area) + dimension_areas(drawing, layout) + [caption]
  var tags = List<Tag>()
  for site, holes in drawing.holes.group_by(hole => site_of(hole.drill)) {
    if site.axis != view.away { continue }

    // A hole that has left no rim, as when it took off a whole piece, has nothing to point at.
    drawn = holes
      .map(hole => circle_of(hole.drill))
      .filter(each => rims.any(stroke => stroke.track == :circle(each)))
    circle = drawn.max_by(each => each.radius) else continue
    on_paper = Circle {
      center: placement.place(circle.center),
      radius: circle.radius * placement.mm_per_unit,
    }

    vicinity = on_paper.bounds().grown(40.0)
    surroundings = Surroundings {
      room: placement.paper.grown(reach_outside_view),
      edges: edges.filter(edge => edge.touches(vicinity)),
      taken: taken.filter(area => area.touches(vicinity)),
      reserved: reserved.filter(area => area.touches(vicinity)),
      rim: rims.filter(stroke => stroke.track == :circle(circle)).map(stroke => stroke.extent),
    }

    tag = best_tag(texts[site], on_paper, surroundings)
    taken.push(tag.area)
    tags.push(tag)
  }

  tags
}

// Small rectangles that cover a stroke on the paper.
fn footprint(stroke: Stroke, placement: Placement) -> List<Rect> {
  steps = if stroke.track is :line(_) { 1 } else { 12 }
  points = stroke.points(steps).map(point => placement.place(point))
  List.filled_by(steps, i => Rect.between(points[i], points[i + 1]))
}

data Surroundings {
  room: Rect,
  edges: List<Rect>,
  taken: List<Rect>,     // Other lettering and marks.
  reserved: List<Rect>,  // The figures, the dimensions and the section's caption.
  rim: List<Range>,      // The angles at which the hole's rim is drawn.
}

fn best_tag(text: Str, hole: Circle, around: Surroundings) -> Tag {
  var choices = List<(F64, Tag)>()
  for length in leader_lengths {
    for angle in leader_angles(around.rim) {
      tag = tag_at(text, hole, angle, length)
      if not around.is_on_reserved(tag) { choices.push((length + around.clutter(tag), tag)) }
    }
  }

  if choices.min_by(choice => choice.0) is some((_, best)) { return best }

  // On the shortest leader, only a long tag can reach anything reserved, and only sideways.
  tag_at(text, hole, leader_angles(around.rim)[0], leader_lengths[0]).drawn_in()
}

// The same tag, with its text above or below the leader's end, and on the hole's side of it.
fn Tag.drawn_in(self) -> Tag {
  corner = Point {
    u: @tail.u + @area.u.length().copysign(@heading.u),
    v: @tail.v - @area.v.length().copysign(@heading.v),
  }

  Tag { ..self, area: Rect.between(@tail, corner) }
}

// The rest of a rim is in the air, and for a shallow groove, it may be far off the sheet.
fn leader_angles(rim: [Range]) -> List<F64> {
  usual = leader_degrees.map(degrees => degrees.to_radians())
  on_rim = usual.filter(angle => rim.any(range => range.surrounds(angle)))
  if on_rim.is_empty() { rim.map(range => range.middle()) } else { on_rim }
}

fn tag_at(text: Str, hole: Circle, angle: F64, length: F64) -> Tag {
  outward = Point { u: angle.cos(), v: -angle.sin() }
  tail = hole.center.moved(outward, hole.radius + length)
  reach = half_width(text)
  area = Rect {
    u: Range.around(tail.u + reach.copysign(outward.u), reach),
    v: Range.around(tail.v, 2.0),
  }

  Tag {
    text,
    tip: hole.center.moved(outward, hole.radius),
    heading: Point { u: -outward.u, v: -outward.v },
    tail,
    area,
  }
}

fn Surroundings.is_on_reserved(self, tag: Tag) -> Bool {
  @reserved.any(area => area.touches(tag.area) or area.touches(Rect.between(tag.tip, tag.tail)))
}

// How bad a place is, as the millimeters of leader that it would be worth to avoid it.
fn Surroundings.clutter(self, tag: Tag) -> F64 {
  leader = Rect.between(tag.tip.moved(tag.heading, -1.5), tag.tail)
  is_inside = @room.touches(tag.area) and @room.common(tag.area) == tag.area
  100.0 * F64(@taken.count(area => area.touches(tag.area)))
    + 20.0 * F64(@taken.count(area => area.touches(leader)))
    + 15.0 * F64(@edges.count(edge => edge.touches(tag.area)))
    + 1.0 * F64(@edges.count(edge => edge.touches(leader)))
    + (if is_inside { 0.0 } else { 60.0 })
}

pub fn draw_tag(edit canvas: Canvas, tag: Tag) {
  canvas.line(:thin, tag.tip, tag.tail)
  canvas.arrow(tag.tip, tag.heading)
  canvas.label(
    :tag,
    Point { u: tag.area.u.middle(), v: tag.area.v.middle() + 1.1 },
    :middle,
    tag.text,
  )
}
