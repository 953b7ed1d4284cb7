// Counts the cavities that a slice shows: the openings between the blocks and the bores that it
// cuts along, if they have room for a square.
//
// A part may have millions of slices, so this also works on a range of depths. It then gives the
// most that any slice in the range could show, which is exact if the range is a single depth.
import ./bores { Bite, Drilling, widest_groove }
import ./faces { Patch }
import ./grid { Cells, Grid }
import ./openings { Opening, take_openings }
import ./plane { Circle, Range, Rect }
import ./squares { bore_has_square, opening_has_square }
import ./track { shortest_run }

// The blocks at one depth, before any drilling.
pub type Layer { cells: Cells, openings: List<Opening> }

// This is none if it would cut no block.
pub fn Layer.at(grid: Grid, depth: F64) -> Layer? {
  var cells = grid.cells_at(depth)
  if not cells.kinds.has(:cut) { return none }

  openings = take_openings(edit cells)
  Layer { cells, openings }
}

pub data Exposure {
  cavities: Int,
  cuts_material: Bool,
  centered_holes: Int,  // It runs along these holes' axes, and so shows their true diameters.
  area: Int,            // What the cavities open, to the nearest square unit.
}

// The depths have to be in this layer.
pub fn Layer.exposure(self, drilling: Drilling, depths: Range) -> Exposure {
  bites = drilling.bites(depths)
  var cavities = 0, centered_holes = 0, area = 0.0
  for opening in @openings {
    if not opening_has_square(opening, bites) { continue }
    cavities += 1
    area += opening.area
  }

  for bore, holes in drilling.bores {
    if not holes.any(hole => hole.depths.overlaps(depths)) { continue }
    if not bore_has_square(@cells, bites, bore, holes, depths) { continue }

    grooves = holes.filter_map(hole => widest_groove(hole, depths))
    cavities += 1
    area += grooves.map(groove => groove.u.length() * groove.v.length()).sum()
    if depths.distance(holes[0].depths.middle()) == 0.0 { centered_holes += 1 }
  }

  Exposure {
    cavities,
    cuts_material: cavities > 0 or leaves_material(@cells, bites),
    centered_holes,
    area: area.round().to_int() else panic("the reader bounds every size"),
  }
}

// Whether the holes leave anything of the cut cells that's thick enough to hatch.
fn leaves_material(cells: Cells, bites: [Bite]) -> Bool {
  var disc_bounds = List<Rect>(), grooves = List<Rect>()
  for bite in bites {
    match bite {
      :disc(circle) => disc_bounds.push(circle.bounds().grown(shortest_run))
      :groove(area, _) => grooves.push(area.grown(shortest_run))
    }
  }

  width = cells.columns.size
  for at, kind in cells.kinds {
    if kind != :cut { continue }
    area = Rect { u: cells.columns[at % width], v: cells.rows[at / width] }
    patch = Patch {
      area,
      discs: disc_bounds.filter(bounds => bounds.touches(area)).map(Circle.inside),
      grooves: grooves.filter(groove => groove.touches(area)),
    }

    if patch.is_left() { return true }
  }

  false
}
