import ./part { Interval }

type Side = Int where 1 <= it <= 3_000_000

fn box(width: Int, depth: Int, height: Int) -> Cuboid {
  Cuboid {
    x: Interval { low: -7, high: width - 7 },
    y: Interval { low: 3, high: depth + 3 },
    z: Interval { low: 0, high: height },
  }
}

test "the views line up, stay apart and fit, at the stated scale" (
  width: Side,
  depth: Side,
  height: Side,
  section_view: View,
  unit: Unit,
  paper: Paper,
) {
  layout = Layout(box(width, depth, height), section_view, unit, paper, none)
  (front, top, right) =
    (layout.views[:front].paper, layout.views[:top].paper, layout.views[:right].paper)
  expect top.u == front.u and right.v == front.v
  expect top.v.high + 25.0 < front.v.low and front.u.high + 25.0 < right.u.low
  expect front.u.low > 35.0 and right.u.high < F64(paper.width - 110)
  expect top.v.low > 20.0 and front.v.high < F64(paper.height - 35)

  section = layout.section.paper
  expect section.u.low > top.u.high + 25.0 and section.u.high < F64(paper.width - 110)
  expect section.v.low > 20.0 and section.v.high + 25.0 < right.v.low
  expect layout.section.mm_per_unit == layout.views[:front].mm_per_unit

  mm = match unit {
    :mm => 1.0
    :inch => 25.4
    :thou => 0.0254
  }

  ratio = mm * F64(layout.scale.paper) / F64(layout.scale.model)
  expect front.u.length().is_near(F64(width) * ratio, 1e-9)
  expect front.v.length().is_near(F64(height) * ratio, 1e-9)
  expect top.v.length().is_near(F64(depth) * ratio, 1e-9)
  expect right.u.length().is_near(F64(depth) * ratio, 1e-9)
}

test "the largest part has a scale on the smallest paper" {
  expect Layout(box(3_000_000, 3_000_000, 3_000_000), :front, :inch, :a4, none).scale.paper == 1
}

test "a scale that's asked for is used if it fits" {
  half = Scale { paper: 1, model: 2 }
  expect Layout(box(100, 100, 20), :right, :mm, :a3, half).scale == half
  expect Layout(box(100, 100, 20), :right, :mm, :a3, Scale { paper: 5, model: 1 }) fails Mistake {
    message: "the views don't fit on A3 at 5:1, but do at 1:1",
    ..,
  }
}
