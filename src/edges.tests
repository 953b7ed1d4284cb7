import ./cubes { SmallBlock, blocks_of, grid_size, is_full_from }
import ./holes { drill_holes }
import ./plane { Rect }
import ./probes { passes_within }
import ./reader { read_part }
import ./scene { View }

fn scene_of(text: Str, view: View) -> Scene {
  part = read_part(text)
  Scene(view, part.blocks, drill_holes(part))
}

fn strokes_of(text: Str, view: View) -> List<Stroke> { find_strokes(scene_of(text, view)) }

fn spell(point: Point) -> Text { "{point.u.round_to(3) + 0.0},{point.v.round_to(3) + 0.0}" }

fn drawn(text: Str, view: View, visibility: Visibility) -> List<Text> {
  strokes_of(text, view)
    .filter(stroke => stroke.visibility == visibility)
    .map(stroke => "{spell(stroke.start())} {spell(stroke.end())}")
}

test "two blocks that make one flat face are drawn as one block" {
  view = each(View.all)
  expect strokes_of("add 2 4 6 at 0 0 0\nadd 3 4 6 at 2 0 0", view).size == 4
  expect drawn("add 2 4 6 at 0 0 0\nadd 4 4 6 at 1 0 0", view, :visible)
    == drawn("add 5 4 6 at 0 0 0", view, :visible)
}

test "a pocket is dashed from the front and solid from the top" {
  part = "add 9 9 4 at 0 0 0\ncut 3 3 2 at 3 3 2"
  expect drawn(part, :front, :hidden) == ["3,2 6,2", "3,2 3,4", "6,2 6,4"]
  expect drawn(part, :top, :hidden) == []
  expect drawn(part, :top, :visible).size == 8
}

test "dashes stop where a visible edge covers them" {
  notches = "add 9 9 4 at 0 0 0\ncut 3 1 2 at 0 0 2\ncut 6 1 2 at 0 8 2"
  expect drawn(notches, :front, :hidden) == ["3,2 6,2", "6,2 6,4"]
  expect drawn(notches, :front, :visible).has("0,2 3,2")
}

const cube = "add 10 10 10 at 0 0 0\n"

test "a blind hole is a circle from its end, and dashed from the side" {
  part = cube + "drill 3 from top at 5 5 depth 4"
  expect drawn(part, :top, :visible)[4..] == ["6.5,5 6.5,5"]
  expect drawn(part, :front, :hidden) == ["3.5,6 6.5,6", "3.5,6 3.5,10", "6.5,6 6.5,10"]
  expect drawn(cube + "drill 3 from bottom at 5 5 depth 4", :top, :hidden) == ["6.5,5 6.5,5"]
}

test "a hole that breaks out of a side leaves a groove" {
  part = cube + "drill 4 from top at 5 1 through"
  expect drawn(part, :front, :visible)[2..]
    == ["0,0 0,10", "3.268,0 3.268,10", "6.732,0 6.732,10", "10,0 10,10"]
  expect drawn(part, :front, :hidden) == ["3,0 3,10", "7,0 7,10"]
  expect drawn(part, :top, :visible)[..2] == ["0,0 3.268,0", "6.732,0 10,0"]
}

test "a slot's round ends run into its sides with no line" {
  part =
    cube + "cut 4 2 10 at 3 4 0\ndrill 2 from top at 3 5 through\ndrill 2 from top at 7 5 through"
  expect drawn(part, :front, :hidden) == ["2,0 2,10", "8,0 8,10"]
  expect drawn(part, :right, :hidden) == ["4,0 4,10", "6,0 6,10"]
  expect drawn(part, :top, :visible)[6..] == ["3,6 3,4", "8,5 7,6", "7,4 8,5"]
}

test "holes that overlap side by side leave a ridge" {
  part = cube + "drill 4 from top at 4 5 through\ndrill 4 from top at 6 5 through"
  expect drawn(part, :front, :hidden) == ["2,0 2,10", "5,0 5,10", "8,0 8,10"]
}

fn seams(text: Str) -> List<Text> {
  strokes_of(text, :front)
    .filter(stroke => stroke.track is :seam(_))
    .map(stroke => "{spell(stroke.start())} {spell(stroke.end())}")
}

test "equal holes that cross meet in an X, and their walls stop there" {
  part = cube + "drill 4 from top at 5 5 through\ndrill 4 from left at 5 5 through"
  expect seams(part) == ["7,7 5,5", "3,7 5,5", "3,3 5,5", "7,3 5,5"]
  expect drawn(part, :front, :hidden)[..2] == ["0,3 3,3", "7,3 10,3"]
}

test "a small hole that enters a large one dips into it" {
  part = cube + "drill 6 from top at 5 5 depth 5\ndrill 8 from left at 5 4 through"
  expect seams(part) == ["8,8 5,6.646", "2,8 5,6.646"]
}

test "a seam that's behind another is drawn once" {
  front = "drill 2 from top at 5 2 through\ndrill 2 from left at 2 5 through\n"
  back = "drill 4 from top at 5 7 through\ndrill 4 from left at 7 5 through\n"
  expect seams(cube + front + back) == seams(cube + back)
}

test "straight seams that overlap along one diagonal are drawn once" {
  front = "drill 4 from top at 4 2 through\ndrill 4 from left at 2 4 through\n"
  back = "drill 4 from top at 5 8 through\ndrill 4 from left at 8 5 through\n"
  middle = Point { u: 4.5, v: 4.5 }
  strokes = strokes_of(cube + front + back, :front).filter(stroke => stroke.track is :seam(_))
  expect strokes.count(stroke => passes_within(stroke, middle, 0.001)) == 1
}

test "a seam stops at a small hole that's drilled through it" {
  bores = "drill 120 from top at 100 100 through\ndrill 120 from left at 100 100 through\n"
  part = "add 200 200 200 at 0 0 0\n" + bores + "drill 3 from front at 115 115 through"
  expect seams(part)[..2] == ["160,160 116.061,116.061", "113.939,113.939 100,100"]
}

test "a seam stays solid where it grazes a hidden line" {
  part =
    "add 10 8 8 at 0 0 0\ndrill 6 from left at 7 6 through\ndrill 5 from front at 5 3 through\n"
  strokes =
    strokes_of(part + "drill 3 from top at 3 7 through\ndrill 1 from bottom at 7 5 depth 1", :top)
  expect strokes.any(stroke => {
    stroke.track is :seam(_)
      and stroke.visibility == :visible
      and stroke.ends().any(end => spell(end) == "7.5,7")
  })
}

test "the web between two holes that just touch has an edge where it's cut off" {
  part = """
    add 800000 800000 800000 at 0 0 0
    drill 500000 from top at 600000 500000 through
    drill 500000 from top at 200000 200000 depth 300000
    drill 200000 from right at 400000 700000 depth 400000
    """
  expect drawn(part, :front, :hidden).has("400000,613397.46 400000,786602.54")
}

test "a seam that only touches a hole's rim isn't drawn" {
  part = """
    add 8 8 8 at 0 0 0
    drill 4 from top at 7 4 depth 7
    drill 3 from front at 7 5 through
    drill 3 from left at 4 4 through
    """
  expect strokes_of(part, :top)
    .all(stroke => stroke.track is not :seam(_) or stroke.visibility == :hidden)
}

// Looks along the border between two columns of cubes. Four cubes meet at each step. They make an
// edge unless they're all alike or form a flat face, and it's hidden once both columns are blocked.
fn model_edge(left: fn(Int) -> Bool, right: fn(Int) -> Bool) -> Visibility? {
  var is_blocked = false
  for step in 0..=grid_size {
    (a, b, c, d) = (left(step - 1), right(step - 1), left(step), right(step))
    is_flat = (a == b and c == d) or (a == c and b == d)
    if not is_flat {
      return if is_blocked { :hidden } else { :visible }
    }

    if c and d { is_blocked = true }
  }

  none
}

fn styles_at(strokes: [Stroke], point: Point) -> List<Visibility> {
  strokes
    .filter(stroke => Rect.between(stroke.start(), stroke.end()).grown(0.1).surrounds(point))
    .map(stroke => stroke.visibility)
}

fn as_list(edge: Visibility?) -> List<Visibility> {
  if edge is some(style) { [style] } else { [] }
}

test "each unit of line is drawn once, just as a grid of cubes shows it" (
  small: List<SmallBlock>,
  view: View,
) {
  blocks = blocks_of(small)
  strokes = find_strokes(Scene(view, blocks))
  var length = 0
  for u in 0..=grid_size {
    for v in 0..=grid_size {
      vertical = as_list(
        model_edge(
          step => is_full_from(view, blocks, u - 1, v, step),
          step => is_full_from(view, blocks, u, v, step),
        )
      )
      horizontal = as_list(
        model_edge(
          step => is_full_from(view, blocks, u, v - 1, step),
          step => is_full_from(view, blocks, u, v, step),
        )
      )

      expect styles_at(strokes, Point { u: F64(u), v: F64(v) + 0.5 }) == vertical
      expect styles_at(strokes, Point { u: F64(u) + 0.5, v: F64(v) }) == horizontal
      length += vertical.size + horizontal.size
    }
  }

  expect strokes.map(stroke => stroke.extent.length()).sum() == F64(length)
}
