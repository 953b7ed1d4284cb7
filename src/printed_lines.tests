// Checks the lines of the SVG file itself, which is all that the shop gets.
import ./example_parts { fitting }
import ./layout { Paper }
import ./printout { Ink, Printout }
import ./probes { passes_within }
import ./ray { Visibility }
import ./samples { Picture, Sample, random_sample }

// A curve is drawn as chords, which may stray this far from it, as a share of the picture's size.
const chord_error = 0.001

fn expect_lines(printout: Printout, picture: Picture, visibility: Visibility) {
  inks = printout.layer(visibility.name).filter(ink => picture.holds(ink))
  strokes = picture.strokes.filter(stroke => stroke.visibility == visibility)
  slack = chord_error * max(picture.paper.u.length(), picture.paper.v.length())
  expect inks.size == strokes.size
  for stroke in strokes {
    points = stroke.points(7).map(point => picture.to_paper(point))
    expect inks.any(ink => {
      points.all(point => ink.distance(point) < slack)
        and ink.points.all(
          point => passes_within(stroke, picture.to_model(point), 0.002 / picture.mm_per_unit)
        )
    })
  }
}

// Whether a viewer would leave a gap in it, and end it with a whole dash. The file rounds each
// point, dash and gap to 0.001 mm, and that adds up along a path.
fn is_dashed(ink: Ink) -> Bool {
  [dash, gap] = ink.dashes else return false
  gaps = ((ink.length() - dash) / (dash + gap)).round()
  0.0 < gap < dash < 4.0
    and gaps >= 1.0
    and ink.length().is_near(gaps * (dash + gap) + dash, 0.01 + 0.001 * ink.length())
}

fn expect_edges(sample: Sample) {
  (printout, pictures) = (sample.printout, sample.views + [sample.section])
  for picture in pictures {
    for visibility in Visibility.all { expect_lines(printout, picture, visibility) }
  }

  (solid, dashed) = (printout.layer("visible"), printout.layer("hidden"))
  expect solid.size + dashed.size == pictures.sum(picture => picture.strokes.size)
  expect solid.all(ink => ink.dashes.is_empty())
  for ink in dashed { expect is_dashed(ink) and 0.1 < ink.width < solid[0].width }
}

test "the file has each edge once, in its place and its style" {
  sample = Sample(fitting, each(Paper.a4, Paper.a0))
  strokes = sample.views.flat_map(picture => picture.strokes)
  for visibility in Visibility.all {
    expect strokes.any(stroke => stroke.visibility == visibility and stroke.track is :seam(_))
    expect strokes.any(stroke => stroke.visibility == visibility and stroke.track is :circle(_))
  }

  expect_edges(sample)
}

test "any part's file has its edges, and no others" (seed: Int, paper: Paper) {
  expect_edges(random_sample(seed, paper) else return)
}
