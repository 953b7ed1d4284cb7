// Checks the lines of the SVG file itself, which is all that the shop gets.
import ./arrangement { Arrangement }
import ./drawing { Drawing }
import ./edges { Stroke }
import ./layout { Paper }
import ./part { Part }
import ./plane { Point, Rect }
import ./printout { Ink, Printout }
import ./probes { passes_within }
import ./random_parts { describe, part_from }
import ./ray { Visibility }
import ./reader { read_part }
import ./scale { Scale }
import ./scene { View }
import ./sheet { draw_sheet }
import ./trimmed_parts { drawable }

// One picture on the sheet. It maps points by the scale that the title block states.
pub data Picture {
  caption: Text,
  view: View,
  paper: Rect,
  corner: Point,  // The bottom left, in the model.
  mm_per_unit: F64,
  strokes: List<Stroke>,
}

pub fn Picture.to_paper(self, point: Point) -> Point {
  Point {
    u: @paper.u.low + (point.u - @corner.u) * @mm_per_unit,
    v: @paper.v.high - (point.v - @corner.v) * @mm_per_unit,
  }
}

pub fn Picture.to_model(self, point: Point) -> Point {
  Point {
    u: @corner.u + (point.u - @paper.u.low) / @mm_per_unit,
    v: @corner.v + (@paper.v.high - point.v) / @mm_per_unit,
  }
}

pub fn Picture.holds(self, ink: Ink) -> Bool {
  ink.points.all(point => @paper.grown(0.01).surrounds(point))
}

pub data Sample {
  part: Part,
  drawing: Drawing,
  printout: Printout,
  views: List<Picture>,
  section: Picture,
}

// The part has to be in millimeters.
pub fn Sample.new(description: Str, paper: Paper, scale: Scale? = none) -> Sample {
  part = read_part(description)
  drawing = Drawing(part)
  printout = Printout(draw_sheet(description, paper, scale))
  layout = Arrangement(drawing, :mm, paper, scale).layout
  views = View.all.map(view => Picture {
    caption: "{view.name.upper_ascii()} VIEW",
    view,
    paper: layout.views[view].paper,
    corner: corner_of(drawing, view),
    mm_per_unit: stated_scale(printout),
    strokes: drawing.views[view],
  })

  section = Picture {
    caption: "SECTION A–A",
    view: drawing.slice.view,
    paper: layout.section.paper,
    corner: corner_of(drawing, drawing.slice.view),
    mm_per_unit: stated_scale(printout),
    strokes: drawing.section.strokes,
  }

  Sample { part, drawing, printout, views, section }
}

fn corner_of(drawing: Drawing, view: View) -> Point {
  Point { u: F64(drawing.bounds.along(view.across).low), v: F64(drawing.bounds.along(view.up).low) }
}

fn stated_scale(printout: Printout) -> F64 {
  [scale] = printout.lettering("field").filter(label => label.text.contains(":"))
    else panic("the title block has one scale")
  terms = scale.text.split(':').map(term => term.to_float() else panic("a scale is a ratio"))
  terms[0] / terms[1]
}

// This is none if the part was drilled down to a tip, or to nothing.
pub fn random_sample(seed: Int, paper: Paper) -> Sample? {
  Sample(describe(try drawable(part_from(seed))), paper)
}

// It has hidden lines, whole and partial circles, and seams both solid and dashed.
pub const fitting = """
  add 60 40 30 at -5 10 3
  cut 20 10 8 at 30 25 25
  drill 20 from top at 15 30 through
  drill 14 from left at 26 18 depth 40
  drill 12 from top at 48 12 through
  drill 10 from left at 11 10 through
  drill 6 from bottom at 45 42 depth 9
  """

// It has walls, a floor, bosses and a window.
pub const enclosure = """
  title Enclosure
  add 120 80 40 at 0 0 0
  cut 114 74 37 at 3 3 3
  add 8 8 37 at 3 3 3
  add 8 8 37 at 109 3 3
  add 8 8 37 at 3 69 3
  add 8 8 37 at 109 69 3
  drill 3 from top at 6 6 depth 10
  drill 3 from top at 114 6 depth 10
  drill 3 from top at 6 74 depth 10
  drill 3 from top at 114 74 depth 10
  drill 12 from left at 40 20 depth 3
  cut 14 3 8 at 50 0 10
  """

// A curve is drawn as chords, which may stray this far from it, as a share of the picture's size.
const chord_error = 0.001

fn expect_lines(printout: Printout, picture: Picture, visibility: Visibility) {
  inks = printout.layer(visibility.name).filter(ink => picture.holds(ink))
  strokes = picture.strokes.filter(stroke => stroke.visibility == visibility)
  slack = chord_error * max(picture.paper.u.length(), picture.paper.v.length())
  expect inks.size == strokes.size
  for stroke in strokes {
    points = stroke.points(7).map(point => picture.to_paper(point))
    expect inks.any(ink => {
      points.all(point => ink.distance(point) < slack)
        and ink.points.all(
          point => passes_within(stroke, picture.to_model(point), 0.002 / picture.mm_per_unit)
        )
    })
  }
}

// Whether a viewer would leave a gap in it, and end it with a whole dash. The file rounds each
// point, dash and gap to 0.001 mm, and that adds up along a path.
fn is_dashed(ink: Ink) -> Bool {
  [dash, gap] = ink.dashes else return false
  gaps = ((ink.length() - dash) / (dash + gap)).round()
  0.0 < gap < dash < 4.0
    and gaps >= 1.0
    and ink.length().is_near(gaps * (dash + gap) + dash, 0.01 + 0.001 * ink.length())
}

fn expect_edges(sample: Sample) {
  (printout, pictures) = (sample.printout, sample.views + [sample.section])
  for picture in pictures {
    for visibility in Visibility.all { expect_lines(printout, picture, visibility) }
  }

  (solid, dashed) = (printout.layer("visible"), printout.layer("hidden"))
  expect solid.size + dashed.size == pictures.sum(picture => picture.strokes.size)
  expect solid.all(ink => ink.dashes.is_empty())
  for ink in dashed { expect is_dashed(ink) and 0.1 < ink.width < solid[0].width }
}

test "the file has each edge once, in its place and its style" {
  sample = Sample(fitting, each(Paper.a4, Paper.a0))
  strokes = sample.views.flat_map(picture => picture.strokes)
  for visibility in Visibility.all {
    expect strokes.any(stroke => stroke.visibility == visibility and stroke.track is :seam(_))
    expect strokes.any(stroke => stroke.visibility == visibility and stroke.track is :circle(_))
  }

  expect_edges(sample)
}

test "any part's file has its edges, and no others" (seed: Int, paper: Paper) {
  expect_edges(random_sample(seed, paper) else return)
}
