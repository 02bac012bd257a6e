// What it means for a layer to pass the checks, in words that name no gap and no corner.

import regions { Region }
import ./model { Cells, Stroke, draw, grow }

// Whether a path gets from one cell to another with no detour, and no step into or out of the
// layer.
fn is_joined_directly(layer: Region, from: (Int, Int), to: (Int, Int)) -> Bool {
  (x, y) = from
  (dx, dy) = ((to.0 - x).sign(), (to.1 - y).sign())
  if layer.has(x, y) != layer.has(to.0, to.1) { return false }
  from == to
    or (dx != 0 and is_joined_directly(layer, (x + dx, y), to))
    or (dy != 0 and is_joined_directly(layer, (x, y + dy), to))
}

fn has_no_near_miss(layer: Region, cells: Cells, reach: Int) -> Bool {
  cells.all(from => {
    grow(Set.of([from]), reach, reach)
      .all(to => not cells.has(to) or is_joined_directly(layer, from, to))
  })
}

type Reach = Int where 1 <= it <= 3

test "if a layer passes, no clear space parts nearby metal, and no metal parts nearby clear space" (
  strokes: List<Stroke>,
  reach: Reach,
) {
  (layer, metal) = draw(strokes)
  clear = grow(metal, 1, 1).difference(metal)
  too_close = layer.narrow_gaps(reach, reach).union(layer.close_corners(reach, reach))
  too_thin = layer.narrow_parts(reach, reach).union(layer.thin_joints(reach, reach))
  if too_close.is_empty() { expect has_no_near_miss(layer, metal, reach) }
  if too_thin.is_empty() { expect has_no_near_miss(layer, clear, reach) }
}
