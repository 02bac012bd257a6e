// Builds a layer of 10 million rectangles, splits it and checks it, and fails if that took 400 MB.
// It's a script because a test's limit on memory also counts the spare room in lists, which a real
// program never touches.

import regions { Rect, Region }
import unix { Process }

const limit = 400_000_000

fn check(holds: Bool, expected: Str) {
  if not holds { panic("expected {expected}") }
}

fn check_peak(work: Str) {
  :ok(_, _, peak) = Process.resource_usage() else panic("the peak can't be read")
  check(peak < limit, "under {limit.with_commas()} bytes after {work}, not {peak.with_commas()}")
}

fn main() {
  // Each wire's top and bottom cut all the wires beside it into slivers.
  wires = List.filled_by(20_000, i => Rect.sized(20 * i, 10 * (i * 7919 % 20_000), 10, 5000))
  layer = Region.of_all(wires)
  check(layer.rect_count() == 10_000_000, "10,000,000 rectangles")

  pieces = layer.pieces()
  check(
    pieces.size == 20_000 and pieces[0].rects() == [Rect(0, 0, 10, 5000)],
    "a piece for each wire",
  )
  check_peak("splitting")

  check(layer.crowded_cells(3, 3).is_empty(), "no crowded cells")
  check_peak("finding crowded cells")
}
