import regions { Rect, Region, max_coordinate, min_coordinate }
import ./model { Stroke, canonical_rects, draw }
import ./shapes { plus_sign }

test "every cell moves by the same amount, and can move back" (
  strokes: List<Stroke>,
  dx: i16,
  dy: i16,
) {
  (region, cells) = draw(strokes)
  moved = region.moved(dx, dy)
  expect moved.rects() == canonical_rects(Set.of(cells.map(((x, y)) => (x + dx, y + dy))))
  expect moved.moved(-Int(dx), -Int(dy)) == region
}

test "a region can move up to each edge of the grid, and no further" {
  cross = plus_sign()
  (low, high) = (min_coordinate, max_coordinate)
  expect cross.moved(low, low).bounds() == Rect.sized(low, low, 9, 9)
  expect cross.moved(high - 9, high - 9).bounds() == Rect(high - 9, high - 9, high, high)

  too_far = each(low - 1, high - 8, 1 << 32, Int.min_value(), Int.max_value())
  expect cross.moved(too_far, 0) fails :overflow
  expect cross.moved(0, too_far) fails :overflow
}

test "an offset needn't fit in 32 bits" {
  corner = Region.of(Rect.sized(min_coordinate, min_coordinate, 1, 1))
  far = (1 << 32) - 2
  expect corner.moved(far, far).has(max_coordinate - 1, max_coordinate - 1)
  expect corner.moved(far, far).moved(-far, -far) == corner
}

expect Region.empty().moved(Int.max_value(), Int.min_value()) == Region.empty()
