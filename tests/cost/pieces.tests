// What `pieces` costs. test/peak_memory.stet also limits its memory, on a much larger layer.

import regions { Rect, Region }
import ./large_shapes {
  Orientation, Texture, WireCount, WireLength, Wiring, flipped, n, rows_of_wires, side,
}
import ./limits { cheaply, within_memory_of }

test "any texture is split into its pieces cheaply" {
  rects = each(Texture.all).rects().map(flipped)
  region = Region.of_all(rects)
  expect cheaply(() => region.pieces()) == rects.map(rect => Region.of(rect))
}

// The teeth are only found to be one piece at the spine, which may come first or last.
test "a comb is found to be one piece cheaply" {
  spine = Rect.sized(0, each(-1, n, side), side, 1)
  comb = Region.of_all(each(Orientation.all).turn(Texture.stripes.rects() + [spine]))
  expect cheaply(() => comb.pieces()) == [comb]
}

// The bar touches the wires whose tops are at most 10 lines below its own.
fn Wiring.piece_count(self, count: Int, length: WireLength) -> Int {
  match self {
    :separate => count
    :beside_a_rail => count + 1
    :joined => 1 + max(count - (length + 2), 0)
  }
}

// The limit also counts the spare room in lists, so it's higher than README.md's figure.
test "splitting takes a few times the layer's memory" (
  wiring: Wiring,
  count: WireCount,
  length: WireLength,
) {
  set_time_limit(120s)
  layer = wiring.layer(count, 10 * length)
  pieces = within_memory_of(4, layer, () => layer.pieces().size)
  expect pieces == wiring.piece_count(count, length)
}

test "a layer of 100,000 wires is split into those wires cheaply" {
  wires = rows_of_wires()
  layer = Region.of_all(wires)
  expect cheaply(() => layer.pieces()) == wires.map(wire => Region.of(wire))
}
