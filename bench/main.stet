// Times each operation on a chip-sized layout, and on the shapes that are hardest for it.

import random
import regions { Rect, Region }

// Wires of up to 200 by 200 cells, scattered over a square.
fn scattered(count: Int, side: Int, seed: u64) -> List<Rect> {
  var rng = random.new(seed), rects = List<Rect>()
  for _ in 0..count {
    rects.push(Rect.sized(rng.below(side), rng.below(side), 1 + rng.below(200), 1 + rng.below(200)))
  }

  rects
}

// Prints the work's answer too, so that the compiler can't drop the work.
fn time<E>(name: Str, work: fn() -> Int fails E) fails E {
  start = Clock.monotonic()
  answer = work()
  Console.print(
    "{name.pad_end(44)}{"{(Clock.monotonic() - start).ms()} ms".pad_start(9)}  ({answer})"
  )
}

fn time_layout() {
  wires = scattered(100_000, 100_000, 1)
  time("unite 100,000 wires", () => Region.of_all(wires).rect_count())
  (a, b) = (Region.of_all(wires), Region.of_all(scattered(100_000, 100_000, 2)))
  time("union of two such layouts", () => a.union(b).rect_count())
  time("intersection", () => a.intersection(b).rect_count())
  time("difference", () => a.difference(b).rect_count())
  time("move", () => a.moved(5, 7).rect_count())
  time("grow by 10", () => a.grown(10, 10).rect_count())
  time("grow by 10,000 lines", () => a.grown(0, 10_000).rect_count())
  time("round out to 16 by 16", () => a.rounded_out(16, 16).rect_count())
  time("round out to 2 by 2", () => a.rounded_out(2, 2).rect_count())
  time("round out to 1 by 10,000", () => a.rounded_out(1, 10_000).rect_count())

  probes = scattered(1_000_000, 100_000, 3)
  time("test 1,000,000 points", () => probes.count(probe => a.has(probe.left, probe.top)))
  time("locate 1,000,000 rectangles", () => probes.count(probe => a.locate(probe) == :across))
  time("clip 1,000 rectangles to the layout", () => {
    probes[..1000].sum(probe => Region.of(probe).intersection(a).rect_count())
  })

  time("clip them two at a time", () => {
    probes[..1000].chunks(2).list().sum(net => Region.of_all(net).intersection(a).rect_count())
  })
}

fn time_checks() {
  layer = Region.of_all(scattered(100_000, 100_000, 1))
  time("shrink the layout by 3", () => layer.shrunk(3, 3).rect_count())
  time("split it into pieces", () => layer.pieces().size)
  time("find its narrow parts at 3 by 3", () => layer.narrow_parts(3, 3).rect_count())
  time("find its narrow gaps", () => layer.narrow_gaps(3, 3).rect_count())
  time("find its crowded cells", () => layer.crowded_cells(3, 3).rect_count())
  time("find its close corners", () => layer.close_corners(3, 3).rect_count())
  time("find its thin joints", () => layer.thin_joints(3, 3).rect_count())

  // These are quadratic, as README.md warns, though their answers are empty.
  dots = Region.of_all(List.filled_by(10_000, i => Rect.sized(2 * i, 2 * i, 1, 1)))
  plate = Region.of(Rect(0, -20_000, 20_000, 40_000)).difference(dots)
  time("tall narrow parts, 10,000 diagonal holes", () => plate.narrow_parts(0, 10_000).rect_count())
  time("tall narrow gaps, 10,000 diagonal dots", () => dots.narrow_gaps(0, 10_000).rect_count())
  time("tall crowded cells, 10,000 diagonal dots", () => dots.crowded_cells(0, 10_000).rect_count())
  far = Region.of_all(List.filled_by(10_000, i => Rect.sized(30_000 * i, i, 1, 1)))
  time("square narrow gaps, 10,000 far dots", () => far.narrow_gaps(10_000, 10_000).rect_count())
}

fn time_repainting() {
  changes = scattered(1_000_000, 1000, 4)
  time("50,000 frames of 20 changes", () => {
    var total = 0
    for frame in changes.chunks(20) {
      var damage = Region.empty()
      for change in frame { damage = damage.union(Region.of(change)) }
      total += damage.rect_count()
    }

    total
  })
}

fn time_hard_shapes() {
  across = Region.of_all(List.filled_by(3000, i => Rect.sized(0, 2 * i, 6000, 1)))
  down = Region.of_all(List.filled_by(3000, i => Rect.sized(2 * i, 0, 1, 6000)))
  time("cross 3,000 stripes with 3,000", () => across.intersection(down).rect_count())

  dots = Region.of_all(List.filled_by(20_000, i => Rect.sized(2 * i, 2 * i, 1, 1)))
  bars = Region.of_all([Rect.sized(0, -1, 40_000, 1), Rect.sized(0, 40_000, 40_000, 1)])
  time("grow bars over 20,000 diagonal dots", () => dots.union(bars).grown(0, 40_000).rect_count())

  var columns = List.filled_by(100_000, i => Rect(i, 0, i + 1, i + 1)), rng = random.new(5)
  rng.shuffle(edit columns)
  time("unite 100,000 shuffled columns of a ramp", () => Region.of_all(columns).rect_count())

  wires = Region.of_all(List.filled_by(100_000, i => Rect.sized(2 * i, 0, 1, 200_000)))
  vias =
    Region.of_all(List.filled_by(100_000, i => Rect.sized(2 * rng.below(100_000), 2 * i, 1, 1)))
  time("unite 100,000 wires with their vias", () => wires.union(vias).rect_count())
}

fn main() {
  time_layout()
  time_checks()
  time_repainting()
  time_hard_shapes()
}
