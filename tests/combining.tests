import regions { Rect, Region, max_coordinate, min_coordinate }
import ./model { Cells, Patch, Stroke, canonical_rects, cells_of, draw }
import ./shapes { whole_grid }

test "a hole splits a rectangle into three bands" {
  frame = Region.of(Rect(0, 0, 9, 9)).difference(Region.of(Rect(3, 3, 6, 6)))
  expect frame.rects() == [Rect(0, 0, 9, 3), Rect(0, 3, 3, 6), Rect(6, 3, 9, 6), Rect(0, 6, 9, 9)]
  expect frame.union(Region.of(Rect(3, 3, 6, 6))).rects() == [Rect(0, 0, 9, 9)]
}

test "rectangles that only touch have no cell in common" {
  square = Region.of(Rect(0, 0, 2, 2))
  other = Region.of(each(Rect(2, 0, 4, 2), Rect(0, 2, 2, 4), Rect(2, 2, 4, 4)))
  expect square.intersection(other).is_empty()
  expect square.difference(other) == square
}

expect Region.of(Rect(3, 0, 3, 9)) == Region.empty()

test "a region can reach every edge of the grid" {
  (low, high) = (min_coordinate, max_coordinate)
  grid = whole_grid()
  corners =
    Region.of(Rect.sized(low, low, 1, 1)).union(Region.of(Rect.sized(high - 1, high - 1, 1, 1)))
  expect grid.intersection(corners) == corners
  expect grid.difference(corners).rects() == [
    Rect(low + 1, low, high, low + 1),
    Rect(low, low + 1, high, high - 1),
    Rect(low, high - 1, high - 1, high),
  ]

  expect grid.has(low, low) and grid.has(high - 1, high - 1)
  outside = each(low - 1, high, 1 << 32, Int.min_value(), Int.max_value())
  expect not grid.has(outside, 0) and not grid.has(0, outside)
}

test "a region has the cells that were drawn, in canonical rectangles" (strokes: List<Stroke>) {
  (region, cells) = draw(strokes)
  expect region.rects() == canonical_rects(cells)
  expect region.is_empty() == cells.is_empty()
  for y in -6..12 {
    for x in -6..12 { expect region.has(x, y) == cells.has((x, y)) }
  }
}

test "each operation agrees with working cell by cell" (first: List<Stroke>, second: List<Stroke>) {
  (a, cells_a) = draw(first)
  (b, cells_b) = draw(second)
  expect a.union(b).rects() == canonical_rects(cells_a.union(cells_b))
  expect a.intersection(b).rects() == canonical_rects(cells_a.intersection(cells_b))
  expect a.difference(b).rects() == canonical_rects(cells_a.difference(cells_b))
  expect (a == b) == (cells_a == cells_b)
}

// A long row isn't swept again for changes that it hides, and these stripes hide many.
test "combining with stripes agrees with working cell by cell" (strokes: List<Stroke>) {
  (a, cells_a) = draw(strokes)
  (stripes, cells_b) = draw(List.filled_by(12, i => {
    Stroke.paint(Patch { x: 2 * (i / 2) - 5, y: 6 * (i % 2) - 5, width: 1, height: 6 })
  }))

  expect a.union(stripes).rects() == canonical_rects(cells_a.union(cells_b))
  expect stripes.intersection(a).rects() == canonical_rects(cells_a.intersection(cells_b))
  expect a.difference(stripes).rects() == canonical_rects(cells_a.difference(cells_b))
  expect stripes.difference(a).rects() == canonical_rects(cells_b.difference(cells_a))
}

test "the laws of set algebra hold" (
  first: List<Stroke>,
  second: List<Stroke>,
  third: List<Stroke>,
) {
  (a, b, c) = (draw(first).0, draw(second).0, draw(third).0)
  expect a.union(b) == b.union(a)
  expect a.union(b).union(c) == a.union(b.union(c))
  expect a.intersection(b.union(c)) == a.intersection(b).union(a.intersection(c))
  expect a.difference(b.union(c)) == a.difference(b).intersection(a.difference(c))
  expect a.difference(b).union(a.intersection(b)) == a
}

test "a list of rectangles gives all their cells" (patches: List<Patch>) {
  rects = patches.map(patch => patch.rect())
  var cells = Cells()
  for rect in rects { cells.add_all(cells_of(rect)) }
  expect Region.of_all(rects).rects() == canonical_rects(cells)

  // A long list is united in another way.
  long = rects.flat_map(rect => List.filled(40, rect))
  expect Region.of_all(long).rects() == canonical_rects(cells)
}

test "a region can be made again from its rectangles, in any order" (strokes: List<Stroke>) {
  (region, _) = draw(strokes)
  expect Region.of_all(region.rects()) == region
  expect Region.of_all(region.rects().reversed()) == region
}

test "crossing stripes give a rectangle for each crossing" {
  n = 300
  across = Region.of_all(List.filled_by(n, i => Rect.sized(0, 2 * i, 2 * n, 1)))
  down = Region.of_all(List.filled_by(n, i => Rect.sized(2 * i, 0, 1, 2 * n)))
  dots = across.intersection(down)
  expect dots.rects() == List.filled_by(n * n, i => Rect.sized(2 * (i % n), 2 * (i / n), 1, 1))
  expect across.union(down).area() == u64(3 * n * n)
  expect across.difference(down) == dots.moved(1, 0)
  expect dots.grown(1, 1).rects() == [Rect(-1, -1, 2 * n, 2 * n)]
}
