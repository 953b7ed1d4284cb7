import random
import ./part { Cuboid, Interval }
import ./reader { read_part }
import ./scale { standard_scales }
import ./scene { View }
import ./slice { Slice }

fn some_size(edit rng: random.Rng) -> Int { rng.between(2, 3 * 10.pow(rng.between(0, 6))) }

// They're often crowded together at one end, and are shown by any of the panels that could.
fn some_levels(edit rng: random.Rng, size: Int, most: Int, panels: [Panel]) -> List<Level> {
  low = [1, max(size - most, 1), rng.between(1, size - 1)][rng.below(3)]
  high = if rng.chance(0.7) { min(low + most, size) } else { size }
  (usual, stray) = (panels[rng.below(panels.size)], rng.float() * 0.6)
  var levels = List<Level>()
  for distance in low..min(low + most, high) {
    panel = if rng.chance(stray) { panels[rng.below(panels.size)] } else { usual }
    levels.push(Level {
      distance: low + (distance - low) * max((high - low) / most, 1),
      panels: [panel],
    })
  }

  levels
}

// Only its size, its levels and its section's place are made up, which is all that matters
// here.
fn some_drawing(edit rng: random.Rng, box: Drawing) -> Drawing {
  [x, y, z] =
    Axis.all.map(_ => Interval { low: 0, high: some_size(edit rng) }) else panic("there are three")
  (bounds, cut) = (Cuboid { x, y, z }, View.all[rng.below(3)])
  quarters = cut.sign * rng.between(1, 4 * bounds.along(cut.away).length() - 1)
  slice = Slice { view: cut, quarters }
  levels = Map.of(Axis.all, axis => {
    var panels = View.all.filter(view => view.away != axis).map(view => Panel.view(view))
    if slice.view.away != axis { panels.push(:section) }
    most = if rng.chance(0.8) { 10 } else { rng.between(1, 60) }
    (axis, some_levels(edit rng, bounds.along(axis).length(), most, panels))
  })

  Drawing { ..box, bounds, slice, levels }
}

test "on A3, ten levels always have room, within two steps of the usual scale" (
  seed: Int,
  unit: Unit,
) {
  var rng = random.new(seed)
  box = Drawing(read_part("add 9 9 9 at 0 0 0\ndrill 1 from top at 4 4 through"))
  for _ in 0..200 {
    drawing = some_drawing(edit rng, box)
    arrangement = Arrangement(drawing, unit, :a3, none)
    expect arrangement.listed.all(axis => drawing.levels[axis].size > 10)

    usual = Layout(drawing.bounds, drawing.slice.view, unit, :a3, none).scale
    steps = [arrangement.layout.scale, usual].map(
      each => standard_scales.find(each) else panic("it's standard")
    )
    expect 0 <= steps[1] - steps[0] <= 2
  }
}

test "a scale that's asked for is kept, and what has no room at it is listed" {
  drawing = Drawing(read_part("add 118 118 81 at 0 0 0\ncut 50 118 40 at 0 0 0"))
  full = Scale { paper: 1, model: 1 }
  tight = Arrangement(drawing, :mm, :a3, full)
  expect tight.layout.scale == full and tight.listed == [:x, :z] and tight.rows.is_empty()

  automatic = Arrangement(drawing, :mm, :a3, none)
  expect "{automatic.layout.scale}" == "2:3" and automatic.listed.is_empty()
}

test "the views stay where they were if there are no figures" (paper: Paper) {
  drawing = Drawing(read_part("add 1000000 2 7 at 0 0 0"))
  expect Arrangement(drawing, :mm, paper, none).layout
    == Layout(drawing.bounds, drawing.slice.view, :mm, paper, none)
}

test "a level that two views show joins the row that's needed anyway" {
  (front, top) = (Panel.view(:front), Panel.view(:top))
  levels = [Level { distance: 1, panels: [front, top] }, Level { distance: 2, panels: [top] }]
  expect share_out(levels).keys() == [top] and share_out(levels)[top] == [1, 2]
}
