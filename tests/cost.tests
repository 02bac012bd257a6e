// The work of a call should follow the sizes of its input and its answer. These shapes are small
// both ways, but some of their parts cross each other many millions of times.

import regions { Rect, Region }
import tasks

const n = 20_000

// Both limits are at least ten times what any call here needs, and well below n * n.
fn cheaply<E: Copy>(work: concurrent fn() -> Region fails E) -> Region {
  tasks.isolated(limits: tasks.Limits { cpu: :total(4s), memory: 128 << 20 }, work)
}

// Visits each of 0..n once, in a scattered order.
fn scatter(i: Int) -> Int { i * 7919 % n }

// Any half of these columns makes a ragged comb.
test "a ramp is built from shuffled columns" {
  columns = List.filled_by(n, i => Rect.sized(scatter(i), 0, 1, scatter(i) + 1))
  ramp = cheaply(() => Region.of_all(columns))
  expect ramp.rects() == List.filled_by(n, y => Rect(y, y, n, y + 1))
}
