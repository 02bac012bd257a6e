import regions { Rect, Region }
import ./model { Length, Stroke, canonical_rects, close_corners, draw, speckles, thin_joints }
import ./shapes { cells_at, letter_u, whole_grid }

test "close corners and thin joints are the corners that face another" (
  strokes: List<Stroke>,
  seed: u64,
  horizontal: Length,
  vertical: Length,
) {
  for shape in [strokes, speckles(seed)] {
    (region, drawn) = draw(shape)
    for (h, v) in [
      (horizontal, vertical),
      (Int.max_value(), vertical),
      (horizontal, Int.max_value()),
    ] {
      expect region.close_corners(h, v).rects() == canonical_rects(close_corners(drawn, h, v))
      expect region.thin_joints(h, v).rects() == canonical_rects(thin_joints(drawn, h, v))
    }
  }
}

test "pads that share one cell have a thin joint" {
  pads = Region.of_all([Rect(0, 0, 10, 10), Rect(9, 9, 19, 19)])
  expect pads.thin_joints(5, 5) == cells_at([(10, 8), (8, 10)])
  expect pads.thin_joints(2, 2) == cells_at([(10, 8), (8, 10)])
  expect pads.thin_joints(1, 5).is_empty()
  for (h, v) in [(5, 5), (2, 2), (1, 5)] { expect pads.close_corners(h, v).is_empty() }
}

test "a joint is found along the other diagonal, and where pads share only a side" {
  rising = Region.of_all([Rect(9, 0, 19, 10), Rect(0, 9, 10, 19)])
  expect rising.thin_joints(5, 5) == cells_at([(8, 8), (10, 10)])

  abutting = Region.of_all([Rect(0, 0, 10, 10), Rect(10, 9, 20, 19)])
  expect abutting.thin_joints(5, 5) == cells_at([(10, 8), (9, 10)])
}

test "an overlap of exactly either margin passes" {
  pads = Region.of_all([Rect(0, 0, 10, 10), Rect(5, 5, 15, 15)])
  expect pads.thin_joints(5, 5).is_empty()
  expect pads.thin_joints(6, 5).is_empty()
  expect pads.thin_joints(6, 6) == cells_at([(10, 4), (4, 10)])
}

test "the corners of a U don't face each other" {
  u = letter_u()
  expect u.close_corners(50, 50).is_empty()
  expect u.thin_joints(50, 50).is_empty()
}

test "corners are close even if a wire joins them the long way round" {
  piece = Region.of_all([
    Rect(0, 0, 10, 10),
    Rect(11, 11, 21, 21),
    Rect(0, 0, 40, 4),
    Rect(36, 0, 40, 21),
    Rect(11, 17, 40, 21),
  ])
  expect piece.close_corners(3, 3) == cells_at([(9, 9), (11, 11)])
  expect piece.close_corners(2, 2) == cells_at([(9, 9), (11, 11)])
  expect piece.close_corners(1, 3).is_empty()
  expect piece.close_corners(3, 1).is_empty()
  for (h, v) in [(3, 3), (2, 2), (1, 3), (3, 1)] { expect piece.thin_joints(h, v).is_empty() }
}

test "pads that touch at a point fail both checks, unless a margin is 0" {
  pads = Region.of_all([Rect(0, 0, 4, 4), Rect(4, 4, 8, 8)])
  expect pads.close_corners(1, 1) == cells_at([(3, 3), (4, 4)])
  expect pads.thin_joints(1, 1) == cells_at([(4, 3), (3, 4)])

  (h, v) = each((0, 3), (3, 0))
  expect pads.close_corners(h, v).is_empty()
  expect pads.thin_joints(h, v).is_empty()
}

test "a dot is a close corner just when both margins reach another on a diagonal" {
  near = cells_at([(0, 0), (4, 0), (2, 2)])
  dots = near.union(cells_at([(9, 9)]))
  expect dots.close_corners(2, 2) == near
  expect dots.close_corners(7, 6) == near
  expect dots.close_corners(7, 7) == dots
  expect dots.close_corners(1, 9).is_empty()
  for (h, v) in [(2, 2), (7, 6), (7, 7), (1, 9)] { expect dots.thin_joints(h, v).is_empty() }
}

test "a plate has a thin joint between two holes" {
  holes = Region.of_all([Rect(2, 2, 5, 5), Rect(7, 6, 10, 9)])
  plate = Region.of(Rect(0, 0, 12, 12)).difference(holes)
  expect plate.thin_joints(3, 2) == cells_at([(4, 4), (7, 6)])
  expect plate.thin_joints(2, 2).is_empty()
  expect plate.thin_joints(3, 1).is_empty()
  for (h, v) in [(3, 2), (2, 2), (3, 1)] { expect plate.close_corners(h, v).is_empty() }
}

test "both checks refuse a negative margin, even for an empty region" {
  region = each(Region.of_all([Rect(0, 0, 4, 4), Rect(4, 4, 8, 8)]), Region.empty())
  margin = each(-1, Int.min_value())
  (h, v) = each((margin, 0), (0, margin))
  expect region.close_corners(h, v) fails :negative_margin
  expect region.thin_joints(h, v) fails :negative_margin
}

test "the grid's first and last cells are close just when the margins reach" {
  ends = cells_at([(-2_147_483_648, -2_147_483_648), (2_147_483_646, 2_147_483_646)])
  (apart, huge) = (4_294_967_294, Int.max_value())
  expect ends.close_corners(apart, apart) == ends
  expect ends.close_corners(huge, huge) == ends
  expect ends.close_corners(apart - 1, apart).is_empty()
  expect ends.close_corners(apart, apart - 1).is_empty()
  for (h, v) in [(apart, apart), (huge, huge), (apart - 1, apart)] {
    expect ends.thin_joints(h, v).is_empty()
  }
}

test "the whole grid has no corners that face each other" {
  grid = whole_grid()
  expect grid.close_corners(Int.max_value(), Int.max_value()).is_empty()
  expect grid.thin_joints(Int.max_value(), Int.max_value()).is_empty()
}
