import regions { Rect, Region, max_coordinate, min_coordinate }
import ./model { Length, Stroke, canonical_rects, draw, grow }
import ./shapes { grid }

test "growing adds every cell within the margins" (
  strokes: List<Stroke>,
  horizontal: Length,
  vertical: Length,
) {
  (region, cells) = draw(strokes)
  expected = canonical_rects(grow(cells, horizontal, vertical))
  expect region.grown(horizontal, vertical).rects() == expected
}

// Where many grown bands overlap, they're united in another way.
test "growing a shape with many thin bands adds every cell within the margins" (
  strokes: List<Stroke>,
  horizontal: Length,
  vertical: Length,
) {
  (shape, shape_cells) = draw(strokes)
  stairs = List.filled_by(12, i => Rect.sized(12 + i, i - 5, 1, 1))
  region = shape.union(Region.of_all(stairs))
  cells = shape_cells.union(Set.of(stairs.map(stair => (stair.left, stair.top))))
  expected = canonical_rects(grow(cells, horizontal, vertical + 4))
  expect region.grown(horizontal, vertical + 4).rects() == expected
}

test "growing closes a hole of up to twice the margin" {
  frame = Region.of(Rect(0, 0, 10, 10)).difference(Region.of(Rect(3, 3, 7, 7)))
  expect not frame.grown(1, 1).has(5, 5)
  expect frame.grown(2, 0).rects() == [Rect(-2, 0, 12, 10)]
  expect frame.grown(0, 2).rects() == [Rect(0, -2, 10, 12)]
  expect frame.grown(0, 0) == frame
}

test "a region can grow up to each edge of the grid, and no further" {
  (low, high) = (min_coordinate, max_coordinate)
  near_low = Region.of(Rect.sized(low + 2, low + 2, 1, 1))
  near_high = Region.of(Rect.sized(high - 3, high - 3, 1, 1))
  expect near_low.grown(2, 2).rects() == [Rect.sized(low, low, 5, 5)]
  expect near_high.grown(2, 2).rects() == [Rect.sized(high - 5, high - 5, 5, 5)]

  region = if each(true, false) { near_low } else { near_high }
  too_wide = each(3, 1 << 32, Int.max_value())
  expect region.grown(too_wide, 0) fails :overflow
  expect region.grown(0, too_wide) fails :overflow
}

test "one cell can grow to fill the grid" {
  expect Region.of(Rect(-1, -1, 0, 0)).grown(max_coordinate, max_coordinate).rects() == [grid]
}

test "a negative margin is refused, even for an empty region" {
  region = Region.of(each(Rect(0, 0, 9, 9), Rect(0, 0, 0, 0)))
  margin = each(-1, Int.min_value())
  expect region.grown(margin, 0) fails :negative_margin
  expect region.grown(0, margin) fails :negative_margin
}

expect Region.empty().grown(Int.max_value(), Int.max_value()) == Region.empty()
