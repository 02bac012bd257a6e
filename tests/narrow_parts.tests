import regions { Rect, Region, max_coordinate, min_coordinate }
import ./model { Length, Stroke, canonical_rects, draw, narrow_parts, speckles }
import ./shapes { letter_l, whole_grid }

test "narrow parts are the cells that no rectangle inside the region has" (
  strokes: List<Stroke>,
  seed: u64,
  width: Length,
  height: Length,
) {
  for shape in [strokes, speckles(seed)] {
    (region, cells) = draw(shape)
    expected = canonical_rects(narrow_parts(cells, width, height))
    expect region.narrow_parts(width, height).rects() == expected
  }
}

test "the neck between two pads is narrow, and exactly the size passes" {
  neck = Rect(4, 1, 8, 3)
  region = Region.of_all([Rect(0, 0, 4, 4), neck, Rect(8, 0, 12, 4)])
  expect region.narrow_parts(2, 2).is_empty()
  expect region.narrow_parts(3, 3).rects() == [neck]
  expect region.narrow_parts(4, 4).rects() == [neck]
  expect region.narrow_parts(0, 3).rects() == [neck]
  expect region.narrow_parts(5, 5) == region
}

test "the whole grid is narrow just when the size is larger" {
  grid = whole_grid()
  side = max_coordinate - min_coordinate
  expect grid.narrow_parts(side, side).is_empty()

  too_wide = each(side + 1, Int.max_value())
  expect grid.narrow_parts(too_wide, 0) == grid
  expect grid.narrow_parts(0, too_wide) == grid
}

test "narrow parts of a negative size are refused, even for an empty region" {
  region = each(letter_l(), Region.empty())
  size = each(-1, Int.min_value())
  expect region.narrow_parts(size, 3) fails :inverted
  expect region.narrow_parts(3, size) fails :inverted
}

expect Region.empty().narrow_parts(3, Int.max_value()) == Region.empty()
