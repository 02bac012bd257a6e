import regions { Rect, Region, max_coordinate, min_coordinate }
import ./model { Length, Stroke, canonical_rects, crowded_cells, draw, speckles }
import ./shapes { letter_l, letter_u }

test "crowded cells are those within the margins of another piece" (
  strokes: List<Stroke>,
  seed: u64,
  horizontal: Length,
  vertical: Length,
) {
  for shape in [strokes, speckles(seed)] {
    (region, cells) = draw(shape)
    expected = canonical_rects(crowded_cells(cells, horizontal, vertical))
    expect region.crowded_cells(horizontal, vertical).rects() == expected
  }
}

test "a piece doesn't crowd itself" { expect letter_u().crowded_cells(3, 3).is_empty() }

test "corners are crowded if they're within both margins" {
  region = Region.of_all([Rect(0, 0, 4, 4), Rect(5, 5, 9, 9)])
  expect region.crowded_cells(2, 2).rects() == [Rect(3, 3, 4, 4), Rect(5, 5, 6, 6)]
  expect region.crowded_cells(1, 1).is_empty()
  expect region.crowded_cells(2, 1).is_empty()
}

test "margins of any size can reach beyond the grid" {
  m = min_coordinate
  region = Region.of_all([Rect(m + 1, 0, m + 4, 5), Rect(m + 5, 0, m + 9, 5)])
  expect region.crowded_cells(2, 2).rects() == [Rect(m + 3, 0, m + 4, 5), Rect(m + 5, 0, m + 6, 5)]

  huge = Int.max_value()
  expect region.crowded_cells(huge, huge) == region
  expect region.narrow_parts(huge, huge) == region
  expect region.shrunk(huge, huge).is_empty()
}

test "opposite corners of the grid are crowded just when the margins reach" {
  (first, last) = (min_coordinate, max_coordinate - 1)
  corners = Region.of_all([Rect.sized(first, first, 1, 1), Rect.sized(last, last, 1, 1)])
  apart = last - first
  expect corners.crowded_cells(apart, apart) == corners
  expect corners.crowded_cells(apart - 1, apart).is_empty()
  expect corners.crowded_cells(apart, apart - 1).is_empty()
}

test "crowded cells at a negative margin are refused, even for an empty region" {
  region = each(letter_l(), Region.empty())
  margin = each(-1, Int.min_value())
  expect region.crowded_cells(margin, 0) fails :negative_margin
  expect region.crowded_cells(0, margin) fails :negative_margin
}

expect Region.empty().crowded_cells(3, Int.max_value()) == Region.empty()
