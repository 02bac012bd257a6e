// What `Region.of_all` costs. The answers are small, though parts of the lists cross each other
// millions of times.

import random
import regions { Rect, Region }
import ./large_shapes {
  Orientation, Texture, flipped, many, n, scatter, side, square, tall_ladder, wide_comb,
}
import ./limits { cheaply }

// Any half of these columns makes a ragged comb.
test "a ramp is built from shuffled columns" {
  columns = List.filled_by(n, i => Rect.sized(scatter(i), 0, 1, scatter(i) + 1))
  ramp = cheaply(() => Region.of_all(columns))
  expect ramp.rects() == List.filled_by(n, y => Rect(y, y, n, y + 1))
}

// Ways to cut up the whole square.
type Tiling = whole | strips | split_strips | nested_corners

fn Tiling.rects(self) -> List<Rect> {
  match self {
    :whole => [square]
    :strips => List.filled_by(n, i => Rect.sized(2 * i, 0, 2, side))
    :split_strips => List.filled_by(n, i => Rect(2 * i, 0, 2 * i + 2, 2 * scatter(i)))
      + List.filled_by(n, i => Rect(2 * i, 2 * scatter(i), 2 * i + 2, side))
    :nested_corners => List.filled_by(n, i => Rect(2 * i, 2 * i, 2 * i + 2, side))
      + List.filled_by(n, i => Rect(2 * i + 2, 2 * i, side, 2 * i + 2))
  }
}

type Order = listed | reversed | shuffled | by_left | by_top

fn Order.arrange(self, edit rects: List<Rect>) {
  var rng = random.new(1)
  match self {
    :listed => {}
    :reversed => rects.reverse()
    :shuffled => rng.shuffle(edit rects)
    :by_left => rects.sort_by_int(rect => rect.left)
    :by_top => rects.sort_by_int(rect => rect.top)
  }
}

test "a square is built cheaply, however it's cut up and whatever it hides" (
  upright: Texture,
  sideways: Texture,
  tiling: Tiling,
  orientation: Orientation,
  order: Order,
) {
  var rects = upright.rects() + sideways.rects().map(flipped) + orientation.turn(tiling.rects())
  order.arrange(edit rects)
  expect cheaply(() => Region.of_all(rects)).rects() == [square]
}

test "a tall ladder and a wide comb are built cheaply from shuffled parts" {
  expect cheaply(() => tall_ladder().rect_count()) == many
  expect cheaply(() => wide_comb().rect_count()) == many
}
