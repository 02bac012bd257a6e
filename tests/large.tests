// Generated shapes are small, so these have many bands or long rows, and answers that can be worked
// out by hand.

import regions { Rect, Region }

test "crossing stripes give a rectangle for each crossing" {
  n = 300
  across = Region.of_all(List.filled_by(n, i => Rect.sized(0, 2 * i, 2 * n, 1)))
  down = Region.of_all(List.filled_by(n, i => Rect.sized(2 * i, 0, 1, 2 * n)))
  dots = across.intersection(down)
  expect dots.rects() == List.filled_by(n * n, i => Rect.sized(2 * (i % n), 2 * (i / n), 1, 1))
  expect across.union(down).area() == u64(3 * n * n)
  expect across.difference(down) == dots.moved(1, 0)
  expect dots.grown(1, 1).rects() == [Rect(-1, -1, 2 * n, 2 * n)]
}

// Work that's quadratic in the number of bands would run out of time here.
test "a tall ladder is built from shuffled rungs, searched and grown" {
  n = 50_000
  ladder = Region.of_all(List.filled_by(n, i => Rect.sized(0, 2 * (i * 7919 % n), 9, 1)))
  expect ladder.rect_count() == n
  for y in 0..2 * n {
    line = Rect.sized(0, y, 9, 1)
    expect ladder.locate(line) == if y % 2 == 0 { :inside } else { :outside }
    expect Region.of(line).intersection(ladder).is_empty() == (y % 2 == 1)
  }

  expect ladder.grown(0, n).rects() == [Rect(0, -n, 9, 3 * n - 1)]
}
