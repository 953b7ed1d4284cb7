// Decides where each inner level's figure goes, and makes room for it.
import ./dimensions { longest_overhang }
import ./drawing { Drawing }
import ./hole_tags { shortest_reach }
import ./layout { Layout, Page, Paper }
import ./levels { Level }
import ./ordinates { Figure, place_row }
import ./part { Axis, Unit }
import ./plane { Direction }
import ./scale { Scale }
import ./section_caption { cut_line_area }
import ./section_marks { marked_view }
import ./sights { Panel }

const most_scale_steps = 2

// This takes the line under a section below a row of ten figures that runs on downward.
const below_rows = 30.0

// The levels of one axis that are figured beside one panel, after its 0.
pub data Row { axis: Axis, panel: Panel, figures: List<Figure> }

// An axis that's listed has its levels in the notes, and no rows.
pub data Arrangement { layout: Layout, rows: List<Row>, listed: List<Axis> }

pub fn Arrangement.new(drawing: Drawing, unit: Unit, paper: Paper, asked: Scale?) -> Arrangement {
  page = Page { bounds: drawing.bounds, section_view: drawing.slice.view, unit, paper }
  plain = Layout(drawing.bounds, drawing.slice.view, unit, paper, asked)
  scales = plain.scale.and_smaller(if asked is none { most_scale_steps } else { 0 })

  // A crowded axis comes last, so that it can't take the room of one with a few levels.
  var layout = plain, figured = List<Axis>()
  for axis in Axis.all.sorted_by(each => drawing.levels[each].size) {
    figured.push(axis)
    if roomy_layout(drawing, page, scales, figured) is some(roomy) {
      layout = roomy
    } else {
      _ = figured.pop()
    }
  }

  layout.keep_off_strip(cut_line_area(drawing, layout))
  listed = Axis.all.filter(axis => not figured.has(axis))
  Arrangement { layout, rows: place_rows(drawing, layout, figured), listed }
}

pub fn Arrangement.figures(self) -> List<Figure> { @rows.flat_map(row => row.figures) }

// Uses the first of the scales that leaves room for these axes' figures.
fn roomy_layout(drawing: Drawing, page: Page, scales: [Scale], axes: [Axis]) -> Layout? {
  overhang = max(shortest_reach(drawing.holes), longest_overhang(drawing.bounds.y.length()))

  // A line that gives two numbers may be too long to stand between two rows.
  lowerings: List<F64> = if drawing.slice.quarters % 4 == 0 { [0.0] } else { [0.0, below_rows] }
  for lowering in lowerings {
    for scale in scales {
      plain = Layout { ..page.layout(scale), lowering }
      areas = place_rows(drawing, plain, axes)
        .flat_map(row => row.figures.map(figure => (row.panel, figure.area)))
      spacing = plain.spacing_for(areas, overhang, cut_line_area(drawing, plain))
      if scale.fits(page.demands(spacing)) {
        return Layout { ..page.layout(scale, spacing), lowering }
      }
    }
  }

  none
}

fn place_rows(drawing: Drawing, layout: Layout, axes: [Axis]) -> List<Row> {
  var rows = List<Row>()
  for axis in axes {
    for panel, distances in share_out(drawing.levels[axis]) {
      rows.push(Row {
        axis,
        panel,
        figures: figures_beside(drawing, layout, panel, axis, [0] + distances),
      })
    }
  }

  rows
}

// Where a level has a choice, it joins the panel that can take the most, which saves rows.
fn share_out(levels: [Level]) -> Map<Panel, List<Int>> {
  // No level is lost or given twice, and each is on a panel that suits it.
  claim result.values().sum(share => share.size) == levels.size
  claim every level in levels {
    any panel in level.panels {
      result.get(panel) is some(share) and share.has(level.distance)
    }
  }

  var takers = Map<Panel, Int>(), shares = Map<Panel, List<Int>>()
  for level in levels {
    for panel in level.panels { takers.increment(panel) }
  }

  for level in levels {
    panel = level.panels.min_by(each => -takers[each]) else panic("each level has a panel")
    shares.get_or_insert(panel, []).push(level.distance)
  }

  shares
}

fn figures_beside(
  drawing: Drawing,
  layout: Layout,
  panel: Panel,
  axis: Axis,
  distances: [Int],
) -> List<Figure> {
  (view, placement) = match panel {
    :view(view) => (view, layout.views[view])
    :section => (drawing.slice.view, layout.section)
  }

  cut_line = if panel == :section { cut_line_area(drawing, layout) } else { none }
  direction = view.direction_of(axis)
  has_marks = panel == :view(marked_view(drawing.slice))

  // A tag lies on its side, so only a vertical row could leave it no room.
  clearance = if direction == Direction.vertical { shortest_reach(drawing.holes) } else { 0.0 }
  place_row(placement, direction, distances, has_marks, clearance, cut_line)
}
