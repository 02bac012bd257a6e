// Generated shapes that are stretched over the whole grid, so that their widths don't fit in 32
// bits and their areas don't fit in an Int. Each of the model's cells stands for a block of the
// grid's.

import regions { Rect, Region, max_coordinate, min_coordinate }
import ./model { Cells, Patch, Stroke, bounds, canonical_rects, draw_cells, draw_region, placement }
import ./shapes { whole_grid }

// Where the model's edges from -reach to reach lie on the grid. Thin blocks come between huge ones.
const reach = 3
const edges = [min_coordinate, min_coordinate + 1, -1, 0, 2, max_coordinate - 1, max_coordinate]

fn stretched(rect: Rect) -> Rect {
  Rect {
    left: edges[rect.left + reach],
    top: edges[rect.top + reach],
    right: edges[rect.right + reach],
    bottom: edges[rect.bottom + reach],
  }
}

fn block_at(x: Int, y: Int) -> Rect {
  stretched(Rect { left: x, top: y, right: x + 1, bottom: y + 1 })
}

fn stretched_rects(cells: Cells) -> List<Rect> { canonical_rects(cells).map(stretched) }

fn draw_stretched(strokes: [Stroke]) -> (Region, Cells) {
  region = draw_region(strokes, patch => stretched(patch.clipped(reach)))
  (region, draw_cells(strokes, patch => patch.clipped(reach)))
}

test "huge shapes combine block by block" (first: List<Stroke>, second: List<Stroke>) {
  (a, cells_a) = draw_stretched(first)
  (b, cells_b) = draw_stretched(second)
  expect a.union(b).rects() == stretched_rects(cells_a.union(cells_b))
  expect a.intersection(b).rects() == stretched_rects(cells_a.intersection(cells_b))
  expect a.difference(b).rects() == stretched_rects(cells_a.difference(cells_b))

  long = (a.rects() + b.rects()).flat_map(rect => List.filled(40, rect))
  expect Region.of_all(long).rects() == stretched_rects(cells_a.union(cells_b))
}

test "a huge shape and the rest of the grid are measured by their blocks" (strokes: List<Stroke>) {
  (region, cells) = draw_stretched(strokes)
  var area_in: u64 = 0, area_out: u64 = 0
  for y in -reach..reach {
    for x in -reach..reach {
      block = block_at(x, y)
      area = u64(block.right - block.left) * u64(block.bottom - block.top)
      if cells.has((x, y)) { area_in += area } else { area_out += area }
    }
  }

  expect region.area() == area_in
  expect whole_grid().difference(region).area() == area_out
  expect region.bounds() == bounds(cells).map(stretched)
}

test "a huge shape is searched by its blocks" (strokes: List<Stroke>, probes: List<Patch>) {
  (region, cells) = draw_stretched(strokes)
  for rect in probes.map(probe => probe.clipped(reach)) {
    expect region.locate(stretched(rect)) == placement(cells, rect)
  }

  for y in -reach..reach {
    for x in -reach..reach {
      block = block_at(x, y)
      expect region.has(block.left, block.top) == cells.has((x, y))
      expect region.has(block.right - 1, block.bottom - 1) == cells.has((x, y))
    }
  }
}
