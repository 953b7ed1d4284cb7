test "only crowded places move, and they stay in their room" {
  room = Interval { low: 0, high: 50_000 }
  expect space_apart([0, 9000, 20_000], room) == [0, 9000, 20_000]
  expect space_apart([0, 20_000, 21_000, 40_000], room) == [0, 18_500, 22_500, 40_000]
  expect space_apart([0, 1000, 49_000, 49_500], room) == [0, 4000, 46_000, 50_000]
}

// A view of 20 by 10 units at 2:1.
fn row(direction: Direction, distances: [Int]) -> List<Figure> {
  origin = Point { u: 0.0, v: 0.0 }
  placement = Placement {
    model: Rect.between(origin, Point { u: 20.0, v: 10.0 }),
    paper: Rect.between(Point { u: 100.0, v: 100.0 }, Point { u: 140.0, v: 120.0 }),
    mm_per_unit: 2.0,
  }

  place_row(placement, direction, distances, 0.0, 0.0)
}

test "a leader starts in line with its level, and jogs only if it has to" {
  above = row(:horizontal, [0, 1, 15])
  expect above.map(figure => figure.leader[0].u) == [100.0, 102.0, 130.0]
  expect above.map(figure => figure.area.u.middle().round()) == [100.0, 104.0, 130.0]
  expect above.map(figure => figure.leader.size) == [2, 4, 2]
  expect above.all(figure => figure.area.v.high < 90.0)

  right = row(:vertical, [0, 3])
  expect right.map(figure => figure.leader[0].v) == [120.0, 114.0]
  expect right.all(figure => figure.area.u.low > 150.0)
}

test "two long rows of one view keep out of each other's way" {
  distances = List.filled_by(20, i => i / 2)
  for above in row(:horizontal, distances) {
    expect above.area.v.high < 90.0 and above.area.u.low > 98.0
  }

  expect row(:vertical, distances).all(right => right.area.v.low > 98.0)
}
