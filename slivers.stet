// Bands cut a tall shape into slivers, one for each band that it passes through. Joining those up
// again leaves far fewer rectangles to work on.

part of regions

// Rectangles that have just the region's cells. Unlike those of `rects`, one can span many bands.
fn Region.joined_rects(self) -> List<Rect> {
  claim none_empty(result)
  claim every x: Int, y: Int { any_has(result, x, y) == @covers(x, y) }

  var finished = List<Rect>(), above = List<Rect>()
  for at, band in @bands {
    invariant every x: Int, y: Int {
      (any_has(finished, x, y) or any_has(above, x, y)) == (y < @gap_start(at) and @covers(x, y))
    }

    var level = @row(band).map(span => rect_of(band, span))
    join_levels(above, edit level, edit finished)
    above = level
  }

  finished.append(above)
  finished
}

// Joins each rectangle of `above` to the one in `below` that continues it, or else adds it to
// `finished`. Both levels go from left to right.
fn join_levels(above: [Rect], edit below: List<Rect>, edit finished: List<Rect>) {
  claim if none_empty(above) and none_empty(old below) and none_empty(old finished) {
    none_empty(below) and none_empty(finished)
  }

  claim every x: Int, y: Int {
    (any_has(finished, x, y) or any_has(below, x, y))
      == (any_has(old finished, x, y) or any_has(old below, x, y) or any_has(above, x, y))
  }

  var at = 0
  for upper in above {
    while at < below.size and below[at].left < upper.left { at += 1 }
    if at < below.size and continues(upper, below[at]) {
      below[at].top = upper.top
    } else {
      finished.push(upper)
    }
  }
}

fn continues(upper: Rect, lower: Rect) -> Bool {
  upper.left == lower.left
    and upper.right == lower.right
    and upper.top <= lower.top <= upper.bottom <= lower.bottom
}
