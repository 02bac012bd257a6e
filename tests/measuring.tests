import ./model { Stroke, bounds, draw }
import ./shapes { grid, whole_grid }

test "the area counts the cells, and the bounds just fit them" (strokes: List<Stroke>) {
  (region, cells) = draw(strokes)
  expect region.area() == u64(cells.size)
  expect region.rect_count() == region.rects().size
  expect region.bounds() == bounds(cells)
}

test "the whole grid can be measured" {
  expect whole_grid().bounds() == grid
  expect whole_grid().area() == 18_446_744_065_119_617_025
}
