import ./cubes { SmallBlock, blocks_of, grid_size, is_full_from }
import ./reader { read_part }
import ./plane { Rect }
import ./scene { View }

fn strokes_of(text: Str, view: View) -> List<Stroke> {
  find_strokes(Scene(view, read_part(text).blocks))
}

fn spell(point: Point) -> Text { "{point.u.round_to(3) + 0.0},{point.v.round_to(3) + 0.0}" }

fn drawn(text: Str, view: View, visibility: Visibility) -> List<Text> {
  strokes_of(text, view)
    .filter(stroke => stroke.visibility == visibility)
    .map(stroke => "{spell(stroke.start())} {spell(stroke.end())}")
}

test "two blocks that make one flat face are drawn as one block" {
  view = each(View.all)
  expect strokes_of("add 2 4 6 at 0 0 0\nadd 3 4 6 at 2 0 0", view).size == 4
  expect drawn("add 2 4 6 at 0 0 0\nadd 4 4 6 at 1 0 0", view, :visible)
    == drawn("add 5 4 6 at 0 0 0", view, :visible)
}

test "a pocket is dashed from the front and solid from the top" {
  part = "add 9 9 4 at 0 0 0\ncut 3 3 2 at 3 3 2"
  expect drawn(part, :front, :hidden) == ["3,2 6,2", "3,2 3,4", "6,2 6,4"]
  expect drawn(part, :top, :hidden) == []
  expect drawn(part, :top, :visible).size == 8
}

test "dashes stop where a visible edge covers them" {
  notches = "add 9 9 4 at 0 0 0\ncut 3 1 2 at 0 0 2\ncut 6 1 2 at 0 8 2"
  expect drawn(notches, :front, :hidden) == ["3,2 6,2", "6,2 6,4"]
  expect drawn(notches, :front, :visible).has("0,2 3,2")
}

// Looks along the border between two columns of cubes. Four cubes meet at each step. They make an
// edge unless they're all alike or form a flat face, and it's hidden once both columns are blocked.
fn model_edge(left: fn(Int) -> Bool, right: fn(Int) -> Bool) -> Visibility? {
  var is_blocked = false
  for step in 0..=grid_size {
    (a, b, c, d) = (left(step - 1), right(step - 1), left(step), right(step))
    is_flat = (a == b and c == d) or (a == c and b == d)
    if not is_flat {
      return if is_blocked { :hidden } else { :visible }
    }

    if c and d { is_blocked = true }
  }

  none
}

fn styles_at(strokes: [Stroke], point: Point) -> List<Visibility> {
  strokes
    .filter(stroke => Rect.between(stroke.start(), stroke.end()).grown(0.1).surrounds(point))
    .map(stroke => stroke.visibility)
}

fn as_list(edge: Visibility?) -> List<Visibility> {
  if edge is some(style) { [style] } else { [] }
}

test "each unit of line is drawn once, just as a grid of cubes shows it" (
  small: List<SmallBlock>,
  view: View,
) {
  blocks = blocks_of(small)
  strokes = find_strokes(Scene(view, blocks))
  var length = 0
  for u in 0..=grid_size {
    for v in 0..=grid_size {
      upright = as_list(
        model_edge(
          step => is_full_from(view, blocks, u - 1, v, step),
          step => is_full_from(view, blocks, u, v, step),
        )
      )
      level = as_list(
        model_edge(
          step => is_full_from(view, blocks, u, v - 1, step),
          step => is_full_from(view, blocks, u, v, step),
        )
      )

      expect styles_at(strokes, Point { u: F64(u), v: F64(v) + 0.5 }) == upright
      expect styles_at(strokes, Point { u: F64(u) + 0.5, v: F64(v) }) == level
      length += upright.size + level.size
    }
  }

  expect strokes.map(stroke => stroke.extent.length()).sum() == F64(length)
}
