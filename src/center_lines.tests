import ./drawing { Drawing }
import ./reader { read_part }
import ./scene { View }

fn marked(text: Str, view: View) -> List<Text> {
  drawing = Drawing(read_part("add 20 20 10 at 0 0 0\n" + text))
  center_lines(drawing.holes.map(hole => view.hole_shape(hole)), drawing.views[view], 1.0)
    .map(line => "{line.direction} {line.at}: {line.extent.low} to {line.extent.high}")
}

test "holes in a row share one center line, and each has a cross at its end" {
  holes = "drill 4 from top at 5 5 through\ndrill 4 from top at 5 15 depth 3"
  expect marked(holes, :front) == ["vertical 5: -1 to 11"]
  expect marked(holes, :top) == [
    "horizontal 5: 2 to 8",
    "horizontal 15: 2 to 8",
    "vertical 5: 2 to 8",
    "vertical 5: 12 to 18",
  ]
}

test "a center line stops where an edge runs along it" {
  expect marked("drill 4 from top at 5 5 through\ncut 5 2 3 at 5 18 7", :front)
    == ["vertical 5: -1 to 7", "vertical 5: 10 to 11"]
}
