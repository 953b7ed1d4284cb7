import random
import ./cavity_model { model_cavities }
import ./cubes { without_idle_cuts }
import ./drawing { Drawing }
import ./holes { drill_holes }
import ./part { Part }
import ./plane { Range }
import ./probes { passes_within }
import ./random_parts { Gap, enlarged, part_from, places_with, random_frame }
import ./reader { read_part }
import ./trimmed_parts { drawable, finished_size }

// What the search made of the slice that's drawn.
fn exposure_of(part: Part, drawing: Drawing) -> Exposure {
  best = choose_slice(Solid(part.blocks), drawing.holes, drawing.bounds)
  expect best.slice == drawing.slice
  best.merit.exposure
}

fn chosen(text: Str) -> (View, F64, Int) {
  part = read_part(text)
  drawing = Drawing(part)
  (drawing.slice.view, drawing.slice.position(), exposure_of(part, drawing).cavities)
}

const plate = "add 100 60 20 at 0 0 0\n"

test "a part with no cavity is cut through its middle" {
  expect chosen(plate) == (:front, 30.0, 0)
  expect chosen(plate + "cut 10 10 10 at 0 0 10") == (:front, 30.0, 0)
}

test "the slice runs along the row with the most holes" {
  holes = ["10 10", "80 10", "80 30", "80 50"].map(at => "drill 6 from top at {at} through\n")
  expect chosen(plate + holes.join("")) == (:right, 80.0, 3)
}

test "a slice leaves the holes' axes if it can cut more of them that way" {
  expect chosen(plate + "drill 10 from top at 20 20 through\ndrill 10 from top at 50 28 through")
    == (:front, 24.0, 2)
}

test "a counterbored hole is one cavity" {
  bored = "drill 6 from top at 20 20 through\ndrill 12 from top at 20 20 depth 5\n"
  expect chosen(plate + bored) == (:front, 20.0, 1)
}

test "sealed voids are found, however the blocks made them" {
  expect chosen(plate + "cut 5 5 5 at 10 10 2\ncut 5 5 5 at 30 30 4") == (:top, 6.0, 2)
  expect chosen(plate + "cut 50 5 8 at 10 10 2\nadd 5 5 8 at 30 10 2") == (:front, 13.0, 2)
  expect chosen(plate + "cut 9 5 8 at 10 10 2\ncut 9 5 8 at 19 10 2") == (:front, 13.0, 1)
}

test "the slice doesn't fall in the gap between two pieces" {
  expect chosen("add 9 2 9 at 0 0 0\nadd 9 2 9 at 0 20 0") == (:right, 5.0, 0)
}

test "the slice doesn't fall where a hole has left nothing to cut" {
  // A slice through the middle of this part would meet both holes, and no material.
  holes = "drill 10 from top at 20 3 through\ndrill 9 from front at 20 9 through"
  drawing = Drawing(read_part("add 40 6 18 at 0 0 0\n" + holes))
  expect not drawing.section.hatching(0.5).is_empty()
}

test "the slice moves toward the holes' sides if they leave nothing at their middles" {
  holes = "drill 6 from front at 5 1 through\ndrill 6 from front at 5 7 through"
  (view, _, cavities) = chosen("add 10 8 8 at 0 0 0\n" + holes)
  expect view == :right and cavities == 2
}

test "a hole that's counterbored at both ends is one cavity, and is cut along its axis" {
  bores = ["top", "bottom"].map(side => "drill 12 from {side} at 20 20 depth 5\n").join("")
  expect chosen(plate + bores + "drill 6 from top at 20 20 through") == (:front, 20.0, 1)
}

fn cavities_at(text: Str, view: View, position: F64) -> Int {
  part = read_part(text)
  depth = position * F64(view.sign)
  layer = Layer.at(Grid(Scene(view, part.blocks)), depth) else panic("it cuts a block")
  drilling = Drilling(drill_holes(part).map(hole => view.hole_shape(hole)))
  layer.exposure(drilling, Range.around(depth, 0.0)).cavities
}

test "a hole isn't counted where another has taken all that it would cut" {
  wide = plate + "drill 20 from top at 50 30 through\n"
  expect cavities_at(wide + "drill 4 from top at 50 40 through", :front, 38.5) == 1
  expect cavities_at(wide + "drill 4 from top at 50 40 through", :right, 50.0) == 2
  expect cavities_at(wide + "drill 2 from back at 50 10 depth 35", :right, 50.0) == 2
  expect cavities_at(
    plate + "drill 2 from top at 50 30 depth 3\ndrill 10 from front at 50 20 depth 30",
    :front,
    29.5,
  ) == 0
}

test "a void that was drilled away isn't counted, so the slice goes to one that's there" {
  voids = "cut 2 2 2 at 20 10 9\ncut 2 2 2 at 24 10 9\ncut 4 4 4 at 70 40 2\n"
  part = plate + voids + "drill 12 from top at 23 11 through"
  expect cavities_at(part, :front, 11.0) == 1
  expect cavities_at(part, :top, 10.0) == 0
  expect chosen(part).2 == 1
}

test "a hole isn't counted for a bottom that it shares with a wider one" {
  holes = "drill 20 from top at 50 30 depth 8\ndrill 4 from top at 50 40 depth 8"
  expect cavities_at(plate + holes, :front, 38.5) == 1
}

// Judges each quarter by itself.
fn every_slice(part: Part, view: View) -> List<RatedSlice> {
  bounds = finished_size(part)
  survey = Survey(view, Solid(part.blocks), drill_holes(part), bounds)
  whole = bounds.along(view.away).signed(view.sign)
  List.filled_by(4 * whole.length() - 1, i => 4 * whole.low + 1 + i).filter_map(quarters => {
    layer = try Layer.at(survey.grid, from_quarters(quarters))
    merit = survey.prospect(layer, Interval { low: quarters, high: quarters + 1 }).ceiling
    RatedSlice { slice: Slice { view, quarters }, merit }
  })
}

test "a void is found beyond the end of a hole that swallows most of it" {
  part = read_part(plate + "cut 2 10 2 at 49 10 9\ndrill 8 from front at 50 10 depth 19")
  slices = every_slice(part, :front).filter(rated => rated.merit.exposure.cavities == 1)
  expect slices.map(rated => rated.slice.depth()) == [19.25, 19.5, 19.75]
  expect slices.filter(rated => rated.merit.is_midway).map(rated => rated.slice.depth()) == [19.5]
}

test "of slices with as many cavities, one along a hole's axis beats one that opens more" {
  void = "cut 30 9 9 at 60 40 5\n"
  expect chosen(plate + void + "drill 2 from top at 10 10 through") == (:front, 10.0, 1)
}

test "the slice passes over a piece that was drilled away" {
  pieces = "add 2 2 2 at 0 0 0\nadd 2 2 2 at 10 10 10\nadd 2 2 2 at 20 20 20\n"
  drawing = Drawing(read_part(pieces + "drill 6 from top at 11 11 through"))
  expect not drawing.section.hatching(0.5).is_empty()
}

test "a slice that shows more only between two quarters isn't taken" {
  part = """
    add 8 8 8 at 0 0 0
    cut 3 4 5 at 4 3 2
    cut 5 4 4 at 0 6 3
    drill 1 from front at 2 5 through
    drill 6 from bottom at 7 5 depth 7
    drill 6 from left at 2 1 through
    drill 2 from left at 6 2 through
    drill 4 from front at 3 3 through
    """

  // One at 2.0343 from the bottom would graze four.
  expect chosen(part).2 == 3
}

// Two rails that run along X, and rungs of the same square bar that start at these places.
fn ladder(length: Int, bar: Int, rungs: [Int]) -> Text {
  "add {length} {bar} {bar} at 0 0 0\nadd {length} {bar} {bar} at 0 300 0\n"
    + rungs.map(x => "add {bar} 300 {bar} at {x} 0 0\n").join("")
}

test "a slice isn't passed over because what it cuts is thin" {
  expect chosen(ladder(600, 2, [100, 232, 365, 498])) == (:front, 151.0, 5)
}

test "each cavity that's counted has a square beside a line and cut material in the section" (
  seed: Int,
) {
  part = drawable(part_from(seed)) else return
  drawing = Drawing(part)
  shown = model_cavities(part.blocks, drawing.holes, drawing.slice.view, drawing.slice.depth())
  expect shown.size == exposure_of(part, drawing).cavities
  for _, place in shown {
    expect drawing.section.strokes.any(stroke => passes_within(stroke, place, 0.00001))
  }
}

test "the slice is at a quarter, and no other quarter shows more cavities" (seed: Int) {
  part = drawable(part_from(seed)) else return
  drawing = Drawing(part)
  expect 4.0 * drawing.slice.depth() == (4.0 * drawing.slice.depth()).round()
  most = exposure_of(part, drawing).cavities
  for view in View.all {
    extent = drawing.bounds.along(view.away)
    for quarter in 4 * extent.low..=4 * extent.high {
      depth = F64(quarter * view.sign) / 4.0
      expect model_cavities(part.blocks, drawing.holes, view, depth).size <= most
    }
  }
}

test "every slice's count is the model's" (seed: Int, view: View) {
  part = drawable(part_from(seed)) else return
  holes = drill_holes(part)
  for RatedSlice { slice, merit } in every_slice(part, view) {
    expect merit.exposure.cavities == model_cavities(part.blocks, holes, view, slice.depth()).size
  }
}

test "the cut is at a whole number that's no level, unless each of those shows less" (seed: Int) {
  part = drawable(part_from(seed)) else return
  drawing = Drawing(part)
  if is_between_levels(drawing, drawing.slice) { return }
  best = exposure_of(part, drawing)
  for RatedSlice { slice, merit } in View.all.flat_map(view => every_slice(part, view)) {
    shown = merit.exposure
    if not (shown.cuts_material and is_between_levels(drawing, slice)) { continue }
    expect (shown.cavities, shown.centered_holes) < (best.cavities, best.centered_holes)
  }
}

// Whether it's at a whole number that `--levels` doesn't list.
fn is_between_levels(drawing: Drawing, slice: Slice) -> Bool {
  axis = slice.view.away
  distance = slice.depth() * F64(slice.view.sign) - F64(drawing.bounds.along(axis).low)
  distance == distance.round()
    and drawing.levels[axis].all(level => F64(level.distance) != distance)
}

type Factor = Int where 1 <= it <= 12

test "the search finds the slice that judging every quarter would" (seed: Int, factor: Factor) {
  part = drawable(enlarged(part_from(seed), factor, -17)) else return
  slices = [View.front, View.right, View.top].flat_map(view => every_slice(part, view))
  (best, drawing) = (best_slice(slices), Drawing(part))
  expect drawing.slice == best.slice
  expect choose_slice(Solid(part.blocks), drawing.holes, drawing.bounds) == best
}

test "no slice is better than what's hoped of the depths around it" (
  seed: Int,
  view: View,
  factor: Factor,
) {
  var rng = random.new(seed)
  part = drawable(enlarged(part_from(seed), factor, 0)) else return
  survey = Survey(view, Solid(part.blocks), drill_holes(part), finished_size(part))
  for whole in survey.layers {
    layer = Layer.at(survey.grid, from_quarters(whole.low)) else continue
    for at in whole.low..whole.high {
      reach = 1 << rng.below(7)
      around = Interval {
        low: max(at - rng.below(reach), whole.low),
        high: min(at + 1 + rng.below(reach), whole.high),
      }

      expect survey.prospect(layer, Interval { low: at, high: at + 1 }).ceiling.rank()
        <= survey.prospect(layer, around).ceiling.rank()
    }
  }
}

// A cube with pockets and voids, and narrow windows that may look into them from any side.
fn windowed_part(edit rng: random.Rng) -> Part {
  var text = "add 10 10 10 at 0 0 0\n"
  for _ in 0..rng.between(1, 3) {
    sizes = List.filled_by(3, _ => rng.between(2, 8))
    corner = sizes.map(size => "{rng.between(1, 10 - size)}")
    text.add("cut {sizes[0]} {sizes[1]} {sizes[2]} at {corner.join(" ")}\n")
  }

  for _ in 0..rng.between(1, 6) {
    sizes = List.filled_by(3, axis => if axis == rng.below(3) { 1 } else { rng.between(1, 10) })
    corner = sizes.map(size => "{rng.between(0, 10 - size)}")
    text.add("cut {sizes[0]} {sizes[1]} {sizes[2]} at {corner.join(" ")}\n")
  }

  Part { blocks: without_idle_cuts(read_part(text).blocks) }
}

test "an opening is counted once in every slice, whatever windows look into it" (
  seed: Int,
  view: View,
) {
  var rng = random.new(seed)
  blocks = windowed_part(edit rng).blocks
  for half in 1..20 {
    depth = F64(half * view.sign) / 2.0
    layer = Layer.at(Grid(Scene(view, blocks)), depth)
    counted = layer?.exposure(Drilling([]), Range.around(depth, 0.0)).cavities else 0
    expect counted == model_cavities(blocks, [], view, depth).size
  }
}

test "a frame's slice shows as many cavities, however far apart its bars are" (
  seed: Int,
  gaps: [Gap; 4],
) {
  (wide, tight) =
    (random_frame(seed, places_with(gaps)), random_frame(seed, places_with([1, 1, 1, 1])))
  expect exposure_of(wide, Drawing(wide)).cavities == exposure_of(tight, Drawing(tight)).cavities
}

test "two pockets in the floor of an open channel are two cavities" {
  channel = "add 100 60 30 at 0 0 0\ncut 80 60 15 at 10 0 15\n"
  expect chosen(channel + "cut 20 20 8 at 20 10 7\ncut 20 20 8 at 60 10 7") == (:front, 20.0, 2)
}

test "a slot that ends at a hole of its own width is cut where it can be seen" {
  holes = "drill 10 from top at 70 40 through\ndrill 10 from top at 20 40 through"
  expect chosen(plate + "cut 10 30 8 at 65 10 12\n" + holes) == (:front, 37.0, 3)
}

test "a hole isn't grazed so that it looks like a crack" {
  holes = "drill 12 from top at 30 28 through\ndrill 3 from top at 70 21 depth 8"
  expect chosen(plate + holes) == (:front, 22.25, 2)
}

test "a tie goes to a pocket's middle, or to the part's if the pocket takes that in" {
  expect chosen(plate + "cut 40 10 5 at 10 6 15") == (:front, 11.0, 1)
  expect chosen(plate + "cut 40 10 5 at 10 22 15") == (:front, 30.0, 1)
}

test "a counterbore opens the area of its hole as well as its own" {
  bored = "drill 6 from top at 30 15 through\ndrill 11 from top at 30 15 depth 4\n"
  expect chosen("add 100 60 10 at 0 0 0\n" + bored + "drill 9 from top at 70 45 through")
    == (:front, 15.0, 1)
}

test "a whole number doesn't win if it's a level, unless holes took that face away" {
  // Only a slice at 5 is whole and cuts both voids. The notch has a face there.
  voids = plate + "cut 2 2 2 at 10 4 2\ncut 2 2 2 at 30 4 9\ncut 1 55 1 at 99 5 19\n"
  expect chosen(voids) == (:front, 5.5, 2)
  expect chosen(voids + "drill 2 from back at 99 19 through") == (:front, 5.5, 2)
  expect chosen(voids + "drill 4 from back at 99 19 through") == (:front, 5.0, 2)
}
