// Decides where each inner level's figure goes, and makes room for it.
import ./dimensions { longest_overhang }
import ./drawing { Drawing }
import ./hole_tags { shortest_reach }
import ./layout { Layout, Page, Paper, Spacing }
import ./levels { Level }
import ./ordinates { Figure, long_run, place_row, row_bottom }
import ./part { Axis, Unit }
import ./plane { Direction, Rect }
import ./scale { Scale }
import ./section_caption { CaptionPlan, caption_plans }
import ./section_marks { marked_view }
import ./sights { Panel }

const most_scale_steps = 2

// The levels of one axis that are figured beside one panel, after its 0.
pub data FigureRow { axis: Axis, panel: Panel, figures: List<Figure> }

pub data Arrangement {
  layout: Layout,
  caption: Rect,  // The paper that the section's caption and its line take.
  rows: List<FigureRow>,
  listed: List<Axis>,  // These have their levels in the notes, and no rows.
}

pub fn Arrangement.new(drawing: Drawing, unit: Unit, paper: Paper, asked: Scale?) -> Arrangement {
  page = Page { bounds: drawing.bounds, section_view: drawing.slice.view, unit, paper }
  plain = Layout(drawing.bounds, drawing.slice.view, unit, paper, asked)
  scales = plain.scale.and_smaller(if asked is none { most_scale_steps } else { 0 })

  // A crowded axis comes last, so that it can't take the room of one with a few levels.
  var layout = plain, plan = caption_plans(drawing)[0], figured = List<Axis>()
  for axis in Axis.all.sorted_by(each => drawing.levels[each].size) {
    figured.push(axis)
    if roomy_layout(drawing, page, scales, figured) is some(roomy) {
      layout = roomy.0
      plan = roomy.1
    } else {
      _ = figured.pop()
    }
  }

  caption = plan.settle(drawing, edit layout)
  listed = Axis.all.filter(axis => not figured.has(axis))
  Arrangement { layout, caption, rows: place_rows(drawing, layout, plan, figured), listed }
}

pub fn Arrangement.figures(self) -> List<Figure> { @rows.flat_map(row => row.figures) }

// Uses the first plan for the caption, and then the first of the scales, that leaves room for these
// axes' figures.
fn roomy_layout(
  drawing: Drawing,
  page: Page,
  scales: [Scale],
  axes: [Axis],
) -> (Layout, CaptionPlan)? {
  for plan in caption_plans(drawing) {
    for scale in scales {
      spacing = spacing_for(drawing, page.layout(scale), plan, axes)
      if scale.fits(page.demands(spacing)) { return (page.layout(scale, spacing), plan) }
    }
  }

  none
}

// The usual spacing, widened to hold these axes' figures if they have any.
fn spacing_for(drawing: Drawing, layout: Layout, plan: CaptionPlan, axes: [Axis]) -> Spacing {
  areas = place_rows(drawing, layout, plan, axes)
    .flat_map(row => row.figures.map(figure => (row.panel, figure.area)))
  if areas.is_empty() { return Spacing {} }

  overhangs = layout.overhangs(areas)
  leftward = max(shortest_reach(drawing.holes), longest_overhang(drawing.bounds.y.length()))
  top_figures = areas.filter(((panel, _)) => panel == :view(:top)).map(((_, area)) => area)
  plan.make_room(overhangs.spacing(leftward), layout, overhangs, top_figures)
}

fn place_rows(
  drawing: Drawing,
  layout: Layout,
  plan: CaptionPlan,
  axes: [Axis],
) -> List<FigureRow> {
  var rows = List<FigureRow>()
  for axis in axes {
    for panel, distances in share_out(drawing.levels[axis]) {
      rows.push(FigureRow {
        axis,
        panel,
        figures: figures_beside(drawing, layout, plan, panel, axis, [0] + distances),
      })
    }
  }

  rows
}

// Where a level has a choice, it joins the panel that can take the most, which saves rows.
fn share_out(levels: [Level]) -> Map<Panel, List<Int>> {
  // No level is lost or given twice, and each is on a panel that suits it.
  claim result.values().sum(share => share.size) == levels.size
  claim every level in levels {
    any panel in level.panels {
      result.get(panel) is some(share) and share.has(level.distance)
    }
  }

  var takers = Map<Panel, Int>(), shares = Map<Panel, List<Int>>()
  for level in levels {
    for panel in level.panels { takers.increment(panel) }
  }

  for level in levels {
    panel = level.panels.min_by(each => -takers[each]) else panic("each level has a panel")
    shares.get_or_insert(panel, []).push(level.distance)
  }

  shares
}

fn figures_beside(
  drawing: Drawing,
  layout: Layout,
  plan: CaptionPlan,
  panel: Panel,
  axis: Axis,
  distances: [Int],
) -> List<Figure> {
  (view, placement) = match panel {
    :view(view) => (view, layout.views[view])
    :section => (drawing.slice.view, layout.section)
  }

  direction = view.direction_of(axis)
  least_run = if panel == :view(marked_view(drawing.slice)) {
    long_run
  } else if panel == :section and direction == :vertical {
    plan.run_past_line(placement.paper, row_bottom(placement.paper, distances.size))
  } else {
    0.0
  }

  // A tag lies on its side, so only a vertical row could leave it no room.
  clearance = if direction == Direction.vertical { shortest_reach(drawing.holes) } else { 0.0 }
  place_row(placement, direction, distances, least_run, clearance)
}
