// Grows a region, in whichever of two ways suits how much its grown bands overlap.

part of regions

// Adds every cell that's at most `horizontal` columns and `vertical` lines from one of the
// region's, so corners stay square. It's refused if any of those is off the grid.
pub fn Region.grown(self, horizontal: Int, vertical: Int) -> Region fails Refusal {
  claim (fails :negative_margin) == (horizontal < 0 or vertical < 0)
  claim if horizontal >= 0 and vertical >= 0 {
    succeeds == every x: Int, y: Int {
      if @covers(x, y) {
        is_on_grid(x - horizontal, y - vertical) and is_on_grid(x + horizontal, y + vertical)
      }
    }
  }

  claim never (fails :inverted)
  claim if succeeds {
    every x: Int, y: Int { result.covers(x, y) == @is_near(x, y, horizontal, vertical) }
  }

  if horizontal < 0 or vertical < 0 { fail :negative_margin }
  bounds = @bounds() else return Region.empty()
  if not (bounds.can_move(-horizontal, -vertical) and bounds.can_move(horizontal, vertical)) {
    fail :overflow
  }

  prove every x: Int, y: Int {
    @is_near(x, y, horizontal, vertical)
      == any at in 0..@bands.size { @band_reaches(at, x, y, horizontal, vertical) }
  } by {
    near_cells_are_reached(self, x, y, horizontal, vertical)
  }

  proof storage_lies_within(self, bounds, @bands.size)
  if @grows_shallowly(vertical) {
    @grown_bands(0, @bands.size, horizontal, vertical)
  } else {
    Region.of_all(@grown_rects(horizontal, vertical))
  }
}

const shallow_depth = 8

// Whether no line would have more than a few grown bands on it. Uniting those by halves is fastest,
// but where many overlap, one half can be vast and then be covered by the other.
fn Region.grows_shallowly(self, vertical: Int) -> Bool {
  for at in shallow_depth..@bands.size {
    gap = Int(@bands[at].top) - @bands[at - shallow_depth].bottom
    if gap / 2 < vertical { return false }
  }

  true
}

// Grows @bands[from..to]. Grown bands overlap each other, so they're united by halves.
fn Region.grown_bands(self, from: Size, to: Size, horizontal: Int, vertical: Int) -> Region {
  proved require from < to <= @bands.size and horizontal >= 0 and vertical >= 0
  proved require every band in @bands {
    min_coordinate <= band.top - vertical and band.bottom + vertical <= max_coordinate
  }

  proved require every span in @spans {
    min_coordinate <= span.left - horizontal and span.right + horizontal <= max_coordinate
  }

  claim every x: Int, y: Int {
    result.covers(x, y) == any at in from..to { @band_reaches(at, x, y, horizontal, vertical) }
  }

  decreases to - from

  if to - from > 1 {
    middle = (from + to) / 2
    upper = @grown_bands(from, middle, horizontal, vertical)
    return upper.union(@grown_bands(middle, to, horizontal, vertical))
  }

  band = @bands[from]
  var out = Region.empty()
  out.add_band(
    i32(band.top - vertical),
    i32(band.bottom + vertical),
    rows.grown(@row(band), horizontal),
  )
  out
}

// Overlapping rectangles that have just the grown region's cells. Slivers are joined after they're
// grown, since more of them line up by then.
fn Region.grown_rects(self, horizontal: Int, vertical: Int) -> List<Rect> {
  proved require horizontal >= 0 and vertical >= 0
  proved require every band in @bands {
    min_coordinate <= band.top - vertical and band.bottom + vertical <= max_coordinate
  }

  proved require every span in @spans {
    min_coordinate <= span.left - horizontal and span.right + horizontal <= max_coordinate
  }

  claim none_empty(result)
  claim every x: Int, y: Int {
    any_has(result, x, y)
      == any at in 0..@bands.size { @band_reaches(at, x, y, horizontal, vertical) }
  }

  var finished = List<Rect>(), above = List<Rect>()
  for count, band in @bands {
    invariant every x: Int, y: Int {
      (any_has(finished, x, y) or any_has(above, x, y))
        == any at in 0..count { @band_reaches(at, x, y, horizontal, vertical) }
    }

    (top, bottom) = (band.top - vertical, band.bottom + vertical)
    var level = rows.grown(@row(band), horizontal)
      .map(span => Rect { left: span.left, top, right: span.right, bottom })
    join_levels(above, edit level, edit finished)
    above = level
  }

  finished.append(above)
  finished
}

// The claims above are written in terms of these definitions, which are never compiled.

spec fn Region.band_reaches(self, at: Int, x: Int, y: Int, horizontal: Int, vertical: Int) -> Bool {
  require 0 <= at < @bands.size

  band = @bands[at]
  band.top - vertical <= y < band.bottom + vertical
    and any span in @row(band) { span.left - horizontal <= x < span.right + horizontal }
}
