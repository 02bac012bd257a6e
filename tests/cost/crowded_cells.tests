// What `crowded_cells` costs. test/peak_memory.stet also limits its memory, on a much larger layer.

import regions { Rect, Region }
import ./large_shapes { Texture, WireCount, WireLength, Wiring, flipped, n, rows_of_wires, side }
import ./limits { cheaply, within_memory_of }

// README.md names the shape for which a large vertical margin is quadratic. No horizontal one
// should be.
test "crowded cells are cheap at a small vertical margin, whatever the horizontal one" {
  set_time_limit(120s)
  region = Region.of_all(each(Texture.all).rects().map(flipped))
  horizontal = each(side, Int.max_value())

  // Each piece is one line high, and two lines from the next.
  expect cheaply(() => region.crowded_cells(horizontal, 2)) == region
  expect cheaply(() => region.crowded_cells(horizontal, 1)).is_empty()
}

test "crowded cells are cheap on a diagonal, however many of its dots are within reach" {
  set_time_limit(120s)
  dots = Region.of_all(Texture.diagonal.rects())
  reach = each(2, n, side)
  expect cheaply(() => dots.crowded_cells(reach, reach)) == dots
}

// The limit also counts the spare room in lists, so it's higher than README.md's figure.
test "finding crowded cells takes a few times the layer's memory" (
  wiring: Wiring,
  count: WireCount,
  length: WireLength,
) {
  set_time_limit(120s)
  layer = wiring.layer(count, 10 * length)
  expect within_memory_of(8, layer, () => layer.crowded_cells(3, 3)).is_empty()
}

test "a layer of 100,000 wires is checked cheaply, and each crowded end is one piece" {
  layer = Region.of_all(rows_of_wires())
  crowded = cheaply(() => layer.crowded_cells(3, 3)).pieces()
  expect crowded.size == 198_000 and crowded[0].rects() == [Rect(17, 0, 18, 2)]
}
