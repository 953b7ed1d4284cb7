import ./part { Cuboid, Interval }
import ./scale { Scale }

test "the marks are in line with the slice, and point the way that it's seen" {
  side = Interval { low: 10, high: 50 }
  view = each(View.all)
  layout =
    Layout(Cuboid { x: side, y: side, z: side }, view, :mm, :a3, Scale { paper: 1, model: 1 })
  slice = Slice { view, quarters: 80 * view.sign }
  (top, front) = (layout.views[:top].paper, layout.views[:front].paper)
  for end in plane_ends(layout, slice) {
    expect match view {
      :front => end.inner.v.is_near(top.v.high - 10.0, 1e-9) and end.heading.v < 0.0
      :right => end.inner.u.is_near(top.u.low + 10.0, 1e-9) and end.heading.u < 0.0
      :top => end.inner.v.is_near(front.v.high - 10.0, 1e-9) and end.heading.v > 0.0
    }
  }
}
