import regions { Rect, Region, max_coordinate, min_coordinate }
import ./model { Stroke, canonical_rects, draw, pieces, speckles }

test "the pieces are those that flooding finds, in order" (seed: u64, strokes: List<Stroke>) {
  for shape in [strokes, speckles(seed)] {
    (region, cells) = draw(shape)
    expect region.pieces().map(piece => piece.rects()) == pieces(cells).map(canonical_rects)
  }
}

test "an island and a cell at a corner are pieces of their own" {
  ring = Region.of(Rect(0, 0, 5, 5)).difference(Region.of(Rect(1, 1, 4, 4)))
  (island, corner) = (Rect(2, 2, 3, 3), Rect(5, 5, 6, 6))
  region = ring.union(Region.of_all([island, corner, Rect(7, 0, 8, 8), Rect(-3, 7, 8, 8)]))

  // The hook reaches further left than the ring does, but not on its top line.
  hook = Region.of_all([Rect(7, 0, 8, 7), Rect(-3, 7, 8, 8)])
  expect region.pieces() == [ring, hook, Region.of(island), Region.of(corner)]
}

test "a piece isn't left in the slivers that its neighbor cut it into" {
  (wire, via) = (Rect(0, 0, 1, 9), Rect(3, 4, 4, 5))
  expect Region.of_all([wire, via]).pieces().flat_map(piece => piece.rects()) == [wire, via]
}

test "opposite edges of the grid aren't connected" {
  ends = [min_coordinate, max_coordinate - 1]
  corners = ends.flat_map(y => ends.map(x => Rect.sized(x, y, 1, 1)))
  expect Region.of_all(corners).pieces() == corners.map(corner => Region.of(corner))
}

expect Region.empty().pieces().is_empty()
