import regions { Rect, Region, max_coordinate }
import ./model { Stroke, canonical_rects, draw, shrink }
import ./shapes { letter_l, whole_grid }

test "shrinking keeps the cells whose margins are all in the region" (strokes: List<Stroke>) {
  (region, cells) = draw(strokes)
  for horizontal in 0..=2 {
    for vertical in 0..=2 {
      expected = canonical_rects(shrink(cells, horizontal, vertical))
      expect region.shrunk(horizontal, vertical).rects() == expected
    }
  }
}

test "an L shrinks to a thinner L, to one arm, or to nothing" {
  expect letter_l().shrunk(1, 1).rects() == [Rect(1, 1, 9, 3), Rect(1, 3, 3, 9)]
  expect letter_l().shrunk(2, 0).rects() == [Rect(2, 0, 8, 4)]
  expect letter_l().shrunk(2, 2).is_empty()
  expect letter_l().shrunk(0, 0) == letter_l()
}

test "the whole grid shrinks to its middle cell, and then to nothing" {
  grid = whole_grid()
  expect grid.shrunk(1, 1).rects() == [Rect(-2147483647, -2147483647, 2147483646, 2147483646)]
  expect grid.shrunk(max_coordinate, max_coordinate).rects() == [Rect(-1, -1, 0, 0)]

  too_wide = each(max_coordinate + 1, 1 << 32, Int.max_value())
  expect grid.shrunk(too_wide, 0).is_empty()
  expect grid.shrunk(0, too_wide).is_empty()
}

test "shrinking by a negative margin is refused, even for an empty region" {
  region = each(letter_l(), Region.empty())
  margin = each(-1, Int.min_value())
  expect region.shrunk(margin, 0) fails :negative_margin
  expect region.shrunk(0, margin) fails :negative_margin
}

expect Region.empty().shrunk(0, Int.max_value()) == Region.empty()
