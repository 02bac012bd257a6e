// Small examples that each use several calls together, with answers that were worked out by hand.

import regions { Rect, Region }
import ./shapes { cells_at, letter_u }

test "empty rectangles add no cells, join no pieces and widen no bounds" {
  pads = [Rect(0, 0, 4, 4), Rect(5, 0, 9, 4)]
  empty = [Rect(4, 0, 4, 4), Rect(100, 100, 100, 200), Rect(-50, -50, 50, -50)]
  region = Region.of_all(pads[..] + empty)
  expect region.rects() == pads
  expect region.pieces() == pads.map(pad => Region.of(pad))
  expect region.area() == 32
  expect region.bounds() == Rect(0, 0, 9, 4)
}

test "damage is rounded out to tiles, and then clipped to the screen" {
  damage =
    Region.of_all([Rect(10, 10, 30, 20), Rect(1900, 1070, 1930, 1090), Rect(-5, 500, 5, 510)])
  repaint = damage.rounded_out(16, 16).intersection(Region.of(Rect(0, 0, 1920, 1080)))
  expect repaint.rects()
    == [Rect(0, 0, 32, 32), Rect(0, 496, 16, 512), Rect(1888, 1056, 1920, 1080)]
  expect repaint.area() == 2048
}

test "growing a U and then shrinking it fills its notch, and the other order restores it" {
  expect letter_u().grown(1, 1).shrunk(1, 1).rects() == [Rect(0, 0, 8, 9)]

  thin = letter_u().shrunk(1, 1)
  expect thin.rects() == [Rect(1, 1, 2, 7), Rect(6, 1, 7, 7), Rect(1, 7, 7, 8)]
  expect thin.grown(1, 1) == letter_u()
}

fn ring(outside: Rect, hole: Rect) -> Region { Region.of(outside).difference(Region.of(hole)) }

test "rings inside each other are separate pieces, and crowd each other as the margins grow" {
  outer = ring(Rect(0, 0, 11, 11), Rect(1, 1, 10, 10))
  inner = ring(Rect(2, 2, 9, 9), Rect(3, 3, 8, 8))
  center = cells_at([(5, 5)])
  layer = outer.union(inner).union(center)
  expect layer.pieces() == [outer, inner, center]
  expect layer.crowded_cells(1, 1).is_empty()
  expect layer.crowded_cells(2, 2) == outer.union(inner)
  expect layer.crowded_cells(3, 3) == layer

  gaps = layer.narrow_gaps(2, 2)
  expect gaps == ring(Rect(1, 1, 10, 10), Rect(2, 2, 9, 9))
  expect gaps.area() == 32
}

test "the five cells of an X are five pieces, with thin joints between them" {
  places = [(0, 0), (2, 0), (1, 1), (0, 2), (2, 2)]
  layer = cells_at(places)
  expect layer.pieces() == places.map(place => cells_at([place]))
  expect layer.crowded_cells(1, 1) == layer
  expect layer.close_corners(1, 1) == layer
  expect layer.crowded_cells(2, 0) == cells_at([(0, 0), (2, 0), (0, 2), (2, 2)])

  between = cells_at([(1, 0), (0, 1), (2, 1), (1, 2)])
  expect layer.thin_joints(1, 1) == between
  expect layer.narrow_gaps(2, 2) == between
}

test "a net is combined with a layer, however many rungs lie between its pads" {
  k = each(1..=18)
  layer = Region.of_all(List.filled_by(20, j => Rect(0, 4 * j, 10, 4 * j + 2)))
  net = Region.of_all([Rect(2, 1, 4, 3), Rect(2, 4 * k + 3, 4, 4 * k + 5)])
  shared = [Rect(2, 1, 4, 2), Rect(2, 4 * k + 4, 4, 4 * k + 5)]
  expect net.intersection(layer).rects() == shared
  expect layer.intersection(net).rects() == shared
  expect net.difference(layer).rects() == [Rect(2, 2, 4, 3), Rect(2, 4 * k + 3, 4, 4 * k + 4)]
}

test "a wire that its neighbors cut into slivers is checked, shrunk and rounded out as a whole" {
  dots = cells_at([(5, 10), (5, 50)])
  layer = Region.of(Rect(0, 0, 2, 100)).union(dots)
  expect layer.rect_count() == 7
  expect layer.narrow_parts(2, 100) == dots
  expect layer.narrow_parts(2, 101) == layer
  expect layer.shrunk(0, 49).rects() == [Rect(0, 49, 2, 51)]
  expect layer.rounded_out(4, 25).rects()
    == [Rect(0, 0, 8, 25), Rect(0, 25, 4, 50), Rect(0, 50, 8, 75), Rect(0, 75, 4, 100)]
}
