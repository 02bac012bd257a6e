import regions { Rect, Region }
import ./model { Stroke, draw, placement }
import ./shapes { grid, plus_sign, whole_grid }

test "a rectangle is located by its cells" (strokes: List<Stroke>, width: u8, height: u8) {
  (region, cells) = draw(strokes)
  for y in -7..12 {
    for x in -7..12 {
      rect = Rect.sized(x, y, width % 5, height % 5)
      expect region.locate(rect) == placement(cells, rect)
    }
  }
}

test "a rectangle can be inside several bands at once" {
  cross = plus_sign()
  expect cross.locate(Rect(3, 0, 6, 9)) == :inside
  expect cross.locate(Rect(3, 0, 6, 10)) == :across
  expect cross.locate(Rect(0, 0, 3, 3)) == :outside
}

test "a rectangle whose corners are all inside can still be across a hole or a gap" {
  missing = each(Rect(4, 4, 5, 5), Rect(0, 4, 9, 5), Rect(4, 0, 5, 9))
  region = Region.of(Rect(0, 0, 9, 9)).difference(Region.of(missing))
  expect region.locate(Rect(1, 1, 8, 8)) == :across
  expect region.locate(missing) == :outside
}

expect Region.of(Rect(0, 0, 9, 9)).locate(Rect(4, 4, 4, 6)) == :outside

test "the whole grid can be located" {
  expect whole_grid().locate(grid) == :inside
  expect Region.of(Rect(0, 0, 1, 1)).locate(grid) == :across
  expect Region.empty().locate(grid) == :outside
}
