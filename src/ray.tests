fn flat(near: Int, far: Int) -> Span { Span { near: Hit.flat(near), far: Hit.flat(far) } }

fn through(blocks: [(Int, Int)]) -> Ray {
  var ray = Ray()
  for (near, far) in blocks { ray.add(flat(near, far)) }
  ray
}

test "blocks that touch become one span" {
  expect through([(0, 2), (4, 6), (8, 9), (2, 4)]).spans == [flat(0, 6), flat(8, 9)]
}

test "a cut splits, shortens or removes spans" {
  var ray = through([(0, 6), (8, 9), (10, 14)])
  ray.cut(flat(2, 3))
  ray.cut(flat(8, 11))
  expect ray.spans == [flat(0, 2), flat(3, 6), flat(11, 14)]
}

test "an edge is visible only if the nearest face changes" {
  plate = through([(0, 6)])
  expect edge_between(plate, through([(0, 3), (3, 6)])) is none
  expect edge_between(Ray(), Ray()) is none
  expect edge_between(plate, Ray()) == :visible
  expect edge_between(plate, through([(1, 5)])) == :visible
  expect edge_between(plate, through([(0, 5)])) == :hidden
  expect edge_between(plate, through([(0, 6), (7, 8)])) == :hidden
}
