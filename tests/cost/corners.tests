// What `close_corners` and `thin_joints` cost.

import regions { Rect, Region }
import ./large_shapes { Texture, flipped, n, rows_of_wires, side, square }
import ./limits { cheaply }

// A margin of 1 keeps the corners' views from merging, and a large one has them cross.
test "corners are checked cheaply on any texture, at any margins" {
  set_time_limit(120s)
  region = Region.of_all(each(Texture.all).rects().map(flipped))
  holes = Region.of(square).grown(side, side).difference(region)
  (horizontal, vertical) = each((1, n), (n, 1), (n, n), (Int.max_value(), Int.max_value()))

  // The pieces are two lines apart and have no joints, and each of their corners is one of a hole.
  close = cheaply(() => region.close_corners(horizontal, vertical))
  expect cheaply(() => holes.thin_joints(horizontal, vertical)) == close
  expect cheaply(() => region.thin_joints(horizontal, vertical)).is_empty()
  if vertical == 1 { expect close.is_empty() }
}

test "corners are checked cheaply on a diagonal, whether all pairs of its dots are in view or none" {
  dots = Region.of_all(List.filled_by(n, i => Rect.sized(30_000 * i, i, 1, 1)))
  expect cheaply(() => dots.close_corners(29_999, n)).is_empty()
  expect cheaply(() => dots.close_corners(30_000, n)) == dots
  expect cheaply(() => dots.close_corners(Int.max_value(), n)) == dots
}

// That is ten times n, so halving their columns takes up to 5s of steps.
test "corners are checked cheaply on a diagonal of 200,000 dots" {
  set_time_limit(120s)
  dots = Region.of_all(List.filled_by(200_000, i => Rect.sized(2 * i, 2 * i, 1, 1)))
  expect cheaply(() => dots.close_corners(2, 2), cpu: 10s) == dots
  expect cheaply(() => dots.close_corners(Int.max_value(), Int.max_value()), cpu: 10s) == dots
  expect cheaply(() => dots.close_corners(1, Int.max_value()), cpu: 10s).is_empty()
  expect cheaply(() => dots.thin_joints(2, 2)).is_empty()
}

test "corners are checked cheaply on 200,000 dots in just two columns" {
  set_time_limit(120s)
  dots = Region.of_all(List.filled_by(200_000, i => Rect.sized(2 * (i % 2), 2 * i, 1, 1)))
  expect cheaply(() => dots.close_corners(2, 2)) == dots
  expect cheaply(() => dots.close_corners(Int.max_value(), Int.max_value())) == dots
  expect cheaply(() => dots.close_corners(2, 1)).is_empty()
}

test "a layer of 100,000 wires has close corners just when the margins reach the next row" {
  layer = Region.of_all(rows_of_wires())
  expect cheaply(() => layer.close_corners(3, 3)).is_empty()
  expect cheaply(() => layer.thin_joints(3, 4)).is_empty()

  close = cheaply(() => layer.close_corners(3, 4))
  expect close.area() == 395_604
  expect close.rects()[..2] == [Rect.sized(17, 1, 1, 1), Rect.sized(20, 1, 1, 1)]
}
