// What `narrow_parts` and `narrow_gaps` cost.

import regions { Rect, Region }
import ./large_shapes { Texture, flipped, n, rows_of_wires, side, square }
import ./limits { cheaply }

// README.md names the shape for which a large height is quadratic. No width should be.
test "narrow parts and gaps are cheap at a small height, whatever the width" {
  set_time_limit(120s)
  region = Region.of_all(each(Texture.all).rects().map(flipped))
  width = each(side, Int.max_value())

  // Each piece is one line high, and two lines from the next.
  expect cheaply(() => region.narrow_parts(width, 2)) == region
  expect cheaply(() => region.narrow_gaps(width, 1)).is_empty()
}

test "narrow parts and gaps are cheap on a diagonal, however many of its dots are within reach" {
  set_time_limit(120s)
  dots = Region.of_all(Texture.diagonal.rects())
  plate = Region.of(square).grown(side, side).difference(dots)
  reach = each(2, n, side)
  expect cheaply(() => plate.narrow_parts(reach, reach)).is_empty()
  expect cheaply(() => dots.narrow_gaps(reach, reach)).is_empty()
}

test "a layer of 100,000 wires is checked cheaply, and each narrow gap is one piece" {
  layer = Region.of_all(rows_of_wires())
  expect cheaply(() => layer.narrow_parts(2, 2)).is_empty()

  gaps = cheaply(() => layer.narrow_gaps(3, 3)).pieces()
  expect gaps.size == 99_000 and gaps[0].rects() == [Rect(18, 0, 20, 2)]
}
