import regions { Rect, Region, max_coordinate, min_coordinate }
import ./model { Length, Stroke, canonical_rects, draw, round_out, speckles }

test "rounding out gives the tiles that have a cell, and doing it again changes nothing" (
  strokes: List<Stroke>,
  seed: u64,
  width: Length,
  height: Length,
) {
  for shape in [strokes, speckles(seed)] {
    (region, cells) = draw(shape)
    rounded = region.rounded_out(width, height)
    expect rounded.rects() == canonical_rects(round_out(cells, width, height))
    expect rounded.rounded_out(width, height) == rounded
  }
}

test "a tile's width and height may differ, and needn't be powers of two" {
  region = Region.of(Rect(3, 5, 20, 9))
  expect region.rounded_out(16, 16).rects() == [Rect(0, 0, 32, 16)]
  expect region.rounded_out(8, 4).rects() == [Rect(0, 4, 24, 12)]
  expect region.rounded_out(10, 3).rects() == [Rect(0, 3, 20, 9)]
}

test "a tile that only touches the region is left out" {
  expect Region.of(Rect(16, 32, 48, 48)).rounded_out(16, 16).rects() == [Rect(16, 32, 48, 48)]
  expect Region.of(Rect(16, 32, 49, 48)).rounded_out(16, 16).rects() == [Rect(16, 32, 64, 48)]
}

test "negative coordinates have tiles too" {
  expect Region.of(Rect(-1, -1, 1, 1)).rounded_out(16, 16).rects() == [Rect(-16, -16, 16, 16)]
  expect Region.of(Rect(-17, -16, -16, -15)).rounded_out(16, 16).rects() == [Rect(-32, -16, -16, 0)]
}

test "separate cells each get their own tile" {
  dots = Region.of_all([Rect(1, 1, 2, 2), Rect(40, 3, 41, 4), Rect(5, 20, 6, 21)])
  expect dots.rounded_out(16, 16).rects()
    == [Rect(0, 0, 16, 16), Rect(32, 0, 48, 16), Rect(0, 16, 16, 32)]
}

test "a hole is kept just where it has a whole tile" {
  square = Region.of(Rect(0, 0, 48, 48))
  expect square.difference(Region.of(Rect(10, 10, 38, 38))).rounded_out(16, 16).rects()
    == [Rect(0, 0, 48, 16), Rect(0, 16, 16, 32), Rect(32, 16, 48, 32), Rect(0, 32, 48, 48)]
  expect square.difference(Region.of(Rect(17, 10, 38, 38))).rounded_out(16, 16) == square
}

test "a tile's width or height of 0 acts as 1" {
  region = Region.of(Rect(3, 5, 20, 9))
  expect region.rounded_out(1, 1) == region
  expect region.rounded_out(0, 0) == region
  expect region.rounded_out(0, 16).rects() == [Rect(3, 0, 20, 16)]
}

test "an empty region rounds out to an empty one, at any size" {
  size = each(0, 16, Int.max_value())
  expect Region.empty().rounded_out(size, size) == Region.empty()
}

test "a negative tile size is refused, even for an empty region or beside a size that overflows" {
  region = each(Region.of(Rect(3, 5, 20, 9)), Region.empty())
  (size, other) = (each(-1, Int.min_value()), each(16, Int.max_value()))
  expect region.rounded_out(size, other) fails :inverted
  expect region.rounded_out(other, size) fails :inverted
}

test "a rectangle of countless tiles is rounded out at once" {
  region = Region.of(Rect(1, 1, 999_999_999, 999_999_999))
  expect region.rounded_out(2, 2).rects() == [Rect(0, 0, 1_000_000_000, 1_000_000_000)]
}

test "the grid's last 15 columns and lines are in no tile of 16 that fits" {
  (low, high) = (min_coordinate, max_coordinate - 15)
  region = Region.of(Rect(low + 1, low + 1, high, high))
  expect region.rounded_out(16, 16).rects() == [Rect(low, low, high, high)]
  expect region.moved(1, 0).rounded_out(16, 16) fails :overflow
  expect region.moved(0, 1).rounded_out(16, 16) fails :overflow
}

test "a tile can reach from the origin to the grid's edge, and no further" {
  (low, high) = (min_coordinate, max_coordinate)
  (before, after) = (Region.of(Rect(-1, -1, 0, 0)), Region.of(Rect(0, 0, 1, 1)))
  expect before.rounded_out(-low, -low).rects() == [Rect(low, low, 0, 0)]
  expect after.rounded_out(high, high).rects() == [Rect(0, 0, high, high)]

  (region, fitting) = each((before, -low), (after, high))
  too_large = each(fitting + 1, 1 << 32, Int.max_value())
  expect region.rounded_out(too_large, 1) fails :overflow
  expect region.rounded_out(1, too_large) fails :overflow
}
