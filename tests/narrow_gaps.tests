import regions { Rect, Region, max_coordinate, min_coordinate }
import ./model { Length, Stroke, canonical_rects, draw, narrow_gaps, speckles }
import ./shapes { letter_l, letter_u, whole_grid }

test "narrow gaps are the cells that no clear rectangle has" (
  strokes: List<Stroke>,
  seed: u64,
  width: Length,
  height: Length,
) {
  for shape in [strokes, speckles(seed)] {
    (region, cells) = draw(shape)
    expected = canonical_rects(narrow_gaps(cells, width, height))
    expect region.narrow_gaps(width, height).rects() == expected
  }
}

test "the notch of a U is a narrow gap, and exactly the size passes" {
  region = letter_u()
  expect region.narrow_gaps(3, 3).rects() == [Rect(3, 0, 5, 6)]
  expect region.narrow_gaps(2, 2).is_empty()
}

test "there's no narrow gap between two corners" {
  expect Region.of_all([Rect(0, 0, 4, 4), Rect(5, 5, 9, 9)]).narrow_gaps(2, 2).is_empty()
}

test "a clear rectangle of any size can reach beyond the grid" {
  m = min_coordinate
  region = Region.of_all([Rect(m + 1, 0, m + 4, 5), Rect(m + 5, 0, m + 9, 5)])
  size = each(3, Int.max_value())
  expect region.narrow_gaps(size, size).rects() == [Rect(m + 4, 0, m + 5, 5)]
}

test "a cross that spans the grid leaves room in all four corners" {
  (low, high) = (min_coordinate, max_coordinate)
  cross = Region.of_all([Rect(low + 1, low, high - 1, high), Rect(low, low + 1, high, high - 1)])
  size = each(2, 1 << 32, Int.max_value())
  expect cross.narrow_gaps(size, size).is_empty()
}

test "the largest hole is narrow just when the size is larger" {
  (low, high) = (min_coordinate, max_coordinate)
  hole = Rect(low + 1, low + 1, high - 1, high - 1)
  frame = whole_grid().difference(Region.of(hole))
  expect frame.narrow_gaps(hole.width(), hole.height()).is_empty()
  expect frame.narrow_gaps(hole.width() + 1, 0).rects() == [hole]
  expect frame.narrow_gaps(0, hole.height() + 1).rects() == [hole]
}

test "narrow gaps of a negative size are refused, even for an empty region" {
  region = each(letter_l(), Region.empty())
  size = each(-1, Int.min_value())
  expect region.narrow_gaps(size, 3) fails :inverted
  expect region.narrow_gaps(3, size) fails :inverted
}

expect Region.empty().narrow_gaps(3, Int.max_value()) == Region.empty()
