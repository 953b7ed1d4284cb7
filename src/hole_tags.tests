import ./arrangement { Arrangement }
import ./reader { read_part }

fn tags_of(text: Str, view: View) -> (List<Tag>, Placement) {
  drawing = Drawing(read_part("add 100 60 20 at 0 0 0\n" + text))
  Arrangement { layout, caption, .. } = Arrangement(drawing, :mm, :a3, none)
  (place_tags(drawing, layout, view, [], caption), layout.views[view])
}

test "a hole is tagged where it's round, and a counterbore only once" {
  holes = "drill 4 from top at 20 20 through\ndrill 8 from top at 20 20 depth 3\ndrill 4 from left at 40 10 depth 9"
  expect tags_of(holes, :front).0.is_empty()
  expect tags_of(holes, :right).0.map(tag => tag.text) == ["H2"]
  (tags, top) = tags_of(holes, :top)
  expect tags.map(tag => tag.text) == ["H1"]
  expect tags[0].tip.distance(top.place(Point { u: 20.0, v: 20.0 }))
    .is_near(4.0 * top.mm_per_unit, 1e-9)
}

test "the tags of holes in a tight row keep clear of each other" {
  tags = tags_of(
    List.filled_by(12, i => "drill 3 from top at {20 + 5 * i} 30 through\n").join(""),
    :top,
  ).0
  for i, tag in tags {
    expect not tags[..i].any(other => other.area.touches(tag.area))
  }
}

test "a leader points at the part of a rim that's there" {
  (tags, top) = tags_of("drill 20 from top at 100 60 through", :top)
  expect top.paper.surrounds(tags[0].tip)
}

test "a hole that took off a whole piece has no rim to tag" {
  expect tags_of("add 2 2 2 at 900 0 0\ndrill 9 from top at 901 1 through", :top).0.is_empty()
}

test "a long tag that can only point at a dimension is drawn in from it" {
  // All that's left of the rim is at the view's left, in line with the height's number.
  number = Rect { u: Range { low: -20.5, high: -15.0 }, v: Range.around(0.0, 30.0) }
  around = Surroundings {
    room: number.grown(99.0),
    edges: [],
    taken: [],
    reserved: [number],
    rim: [Range.around(each(170.0, 180.0, 190.0).to_radians(), 0.1)],
  }

  hole = Circle { center: Point { u: 20.0, v: 0.0 }, radius: 19.9 }
  tag = best_tag(each("H1000", "H1000000"), hole, around)
  expect not around.is_on_reserved(tag)
  expect not tag.area.grown(-0.01).touches(Rect.between(tag.tip, tag.tail))
}
