import regions { Rect, Region, max_coordinate, min_coordinate }
import ./model { Stroke, bounds, draw }

test "the area counts the cells, and the bounds just fit them" (strokes: List<Stroke>) {
  (region, cells) = draw(strokes)
  expect region.area() == u64(cells.size)
  expect region.rect_count() == region.rects().size
  expect region.bounds() == bounds(cells)
}

test "the whole grid can be measured" {
  grid = Rect(min_coordinate, min_coordinate, max_coordinate, max_coordinate)
  expect Region.of(grid).bounds() == grid
  expect Region.of(grid).area() == 18_446_744_065_119_617_025
}
