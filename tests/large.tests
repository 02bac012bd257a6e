// Generated shapes are small, so these have many bands or long rows, and answers that can be worked
// out by hand.

import regions { Rect, Region }
import ./shapes { rows_of_wires }

test "crossing stripes give a rectangle for each crossing" {
  n = 300
  across = Region.of_all(List.filled_by(n, i => Rect.sized(0, 2 * i, 2 * n, 1)))
  down = Region.of_all(List.filled_by(n, i => Rect.sized(2 * i, 0, 1, 2 * n)))
  dots = across.intersection(down)
  expect dots.rects() == List.filled_by(n * n, i => Rect.sized(2 * (i % n), 2 * (i / n), 1, 1))
  expect across.union(down).area() == u64(3 * n * n)
  expect across.difference(down) == dots.moved(1, 0)
  expect dots.grown(1, 1).rects() == [Rect(-1, -1, 2 * n, 2 * n)]
}

// Work that's quadratic in the number of bands would run out of time here. With 50,000 of them, a
// plain scan in place of a search still finished.
test "a tall ladder is built from shuffled rungs, searched and grown" {
  n = 250_000
  ladder = Region.of_all(List.filled_by(n, i => Rect.sized(0, 2 * (i * 7919 % n), 9, 1)))
  expect ladder.rect_count() == n
  for y in 0..2 * n {
    expect ladder.has(4, y) == (y % 2 == 0)
    line = Rect.sized(0, y, 9, 1)
    expect ladder.locate(line) == if y % 2 == 0 { :inside } else { :outside }
    expect Region.of(line).intersection(ladder).is_empty() == (y % 2 == 1)
    expect Region.of(line).difference(ladder).is_empty() == (y % 2 == 0)
  }

  expect ladder.grown(0, n).rects() == [Rect(0, -n, 9, 3 * n - 1)]
}

// The same goes for work that's quadratic in the length of a row.
test "a wide comb is built from shuffled teeth, searched, combined and grown" {
  n = 250_000
  comb = Region.of_all(List.filled_by(n, i => Rect.sized(2 * (i * 7919 % n), 0, 1, 9)))
  expect comb.rect_count() == n
  for x in 0..2 * n {
    expect comb.has(x, 4) == (x % 2 == 0)
    column = Rect.sized(x, 0, 1, 9)
    expect comb.locate(column) == if x % 2 == 0 { :inside } else { :outside }
    expect Region.of(column).intersection(comb).is_empty() == (x % 2 == 1)
    expect Region.of(column).difference(comb).is_empty() == (x % 2 == 0)
  }

  expect comb.union(comb.moved(1, 0)).rects() == [Rect(0, 0, 2 * n, 9)]
  expect comb.grown(n, 0).rects() == [Rect(-n, 0, 3 * n - 1, 9)]
}

test "a layer of 100,000 wires is checked, and each violation is one piece" {
  wires = rows_of_wires()
  layer = Region.of_all(wires)
  expect layer.pieces() == wires.map(wire => Region.of(wire))
  expect layer.narrow_parts(2, 2).is_empty()

  gaps = layer.narrow_gaps(3, 3).pieces()
  expect gaps.size == 99_000 and gaps[0].rects() == [Rect(18, 0, 20, 2)]

  crowded = layer.crowded_cells(3, 3).pieces()
  expect crowded.size == 198_000 and crowded[0].rects() == [Rect(17, 0, 18, 2)]
}

test "a layer of 100,000 wires has close corners just when the margins reach the next row" {
  wires = rows_of_wires()
  layer = Region.of_all(wires)
  expect layer.close_corners(3, 3).is_empty()
  expect layer.thin_joints(3, 4).is_empty()

  close = layer.close_corners(3, 4)
  expect close.area() == 395_604
  expect close.rects()[..2] == [Rect.sized(17, 1, 1, 1), Rect.sized(20, 1, 1, 1)]
}
