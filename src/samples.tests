// A part's sheet as it's read back from the SVG file, beside the drawing that it was made from.
import ./arrangement { Arrangement }
import ./drawing { Drawing }
import ./edges { Stroke }
import ./layout { Paper }
import ./part { Part }
import ./plane { Point, Rect }
import ./printout { Ink, Label, Printout }
import ./random_parts { describe, part_from }
import ./reader { read_part }
import ./scale { Scale }
import ./scene { View }
import ./sheet { draw_sheet }
import ./sights { Panel }
import ./trimmed_parts { drawable }

// One picture on the sheet. It maps points by the scale that the title block states.
pub data Picture {
  caption: Text,
  view: View,
  paper: Rect,
  corner: Point,  // The bottom left, in the model.
  mm_per_unit: F64,
  strokes: List<Stroke>,
}

pub fn Picture.to_paper(self, point: Point) -> Point {
  Point {
    u: @paper.u.low + (point.u - @corner.u) * @mm_per_unit,
    v: @paper.v.high - (point.v - @corner.v) * @mm_per_unit,
  }
}

pub fn Picture.to_model(self, point: Point) -> Point {
  Point {
    u: @corner.u + (point.u - @paper.u.low) / @mm_per_unit,
    v: @corner.v + (@paper.v.high - point.v) / @mm_per_unit,
  }
}

pub fn Picture.holds(self, ink: Ink) -> Bool {
  ink.points.all(point => @paper.grown(0.01).surrounds(point))
}

pub data Sample {
  part: Part,
  drawing: Drawing,
  printout: Printout,
  views: List<Picture>,
  section: Picture,
}

// The part has to be in millimeters.
pub fn Sample.new(description: Str, paper: Paper, scale: Scale? = none) -> Sample {
  part = read_part(description)
  drawing = Drawing(part)
  printout = Printout(draw_sheet(description, paper, scale))
  layout = Arrangement(drawing, :mm, paper, scale).layout
  views = View.all.map(view => Picture {
    caption: "{view.name.upper_ascii()} VIEW",
    view,
    paper: layout.views[view].paper,
    corner: corner_of(drawing, view),
    mm_per_unit: stated_scale(printout),
    strokes: drawing.views[view],
  })

  section = Picture {
    caption: "SECTION A–A",
    view: drawing.slice.view,
    paper: layout.section.paper,
    corner: corner_of(drawing, drawing.slice.view),
    mm_per_unit: stated_scale(printout),
    strokes: drawing.section.strokes,
  }

  Sample { part, drawing, printout, views, section }
}

fn corner_of(drawing: Drawing, view: View) -> Point {
  Point { u: F64(drawing.bounds.along(view.across).low), v: F64(drawing.bounds.along(view.up).low) }
}

fn stated_scale(printout: Printout) -> F64 {
  [scale] = printout.lettering("field").filter(label => label.text.contains(":"))
    else panic("the title block has one scale")
  terms = scale.text.split(':').map(term => term.to_float() else panic("a scale is a ratio"))
  terms[0] / terms[1]
}

// This is none if the part was drilled down to a tip, or to nothing.
pub fn random_sample(seed: Int, paper: Paper) -> Sample? {
  Sample(describe(try drawable(part_from(seed))), paper)
}

pub fn Sample.picture(self, panel: Panel) -> Picture {
  if panel is :view(view) { @views[Int(view)] } else { @section }
}

// The one view that has the cutting plane's two marks beside it.
pub fn Sample.marked_view(self) -> Picture {
  marks = @printout.layer("cutting_plane")
  expect marks.size == 2
  [host] = @views.filter(picture => {
    marks.all(mark => picture.paper.grown(5.0).surrounds(mark.points[0]))
  }) else panic("the marks aren't beside one view")

  host
}

// The label is legible, and is inside the frame, to the left of the notes and off every picture.
pub fn Sample.expect_clear(self, label: Label, pen_share: F64) {
  [title] = @printout.labels.filter(each => each.text == "TITLE") else panic("it has one title")
  room = Rect.between(
    Point { u: 11.0, v: 11.0 },
    Point { u: min(@printout.width - 101.0, title.at.u - 2.0), v: @printout.height - 11.0 },
  )

  area = label.area()
  expect room.touches(area) and room.common(area) == area
  expect not (@views + [@section]).any(picture => picture.paper.touches(area))
  @printout.expect_legible(label, area, pen_share)
}
