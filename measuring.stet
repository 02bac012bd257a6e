// Lists a region's rectangles, and gives its bounds and its area.

part of regions

pub fn Region.is_empty(self) -> Bool {
  claim result == every x: Int, y: Int { not @covers(x, y) }

  prove if @bands.first() is some(band) { @covers(@row(band)[0].left, band.top) }
  @bands.is_empty()
}

// The region's disjoint rectangles, from top to bottom and then from left to right.
pub fn Region.rects(self) -> List<Rect> {
  claim is_banded(result)
  claim result.size == @rect_count()
  claim every x: Int, y: Int {
    @covers(x, y) == any rect in result { rect.has(x, y) }
  }

  claim every band in @bands {
    every i in band.start..band.end { result[i] == rect_of(band, @spans[i]) }
  }

  var rects = List<Rect>()
  rects.reserve(@spans.size)
  for at, band in @bands {
    invariant rects.size == if at == 0 { 0 } else { @bands[at - 1].end }
    invariant every done in @bands[..at] {
      done.end <= rects.size
        and every i in done.start..done.end { rects[i] == rect_of(done, @spans[i]) }
    }

    invariant every x: Int, y: Int {
      (any rect in rects { rect.has(x, y) })
        == (@covers(x, y) and at > 0 and y < @bands[at - 1].bottom)
    }

    invariant every rect in rects { at > 0 and rect.bottom <= @bands[at - 1].bottom }

    spec above = rects
    row = @row(band)
    for count, span in row {
      invariant rects == above + row[..count].map(done => rect_of(band, done))

      rects.push(rect_of(band, span))
    }
  }

  rects
}

// The size of `rects()`, without making the list.
pub fn Region.rect_count(self) -> Size { @spans.size }

// The smallest rectangle that has all of the region's cells, or none if the region is empty.
pub fn Region.bounds(self) -> Rect? {
  claim (result is none) == @is_empty()
  claim if result is some(bounds) { @lies_within(bounds) and @touches_each_edge(bounds) }

  first = try @bands.first()
  var left = @spans[first.start].left, right = @spans[first.end - 1].right
  proof band_ends_are_covered(self, 0)
  proof band_ends_are_covered(self, @bands.size - 1)
  for at, band in @bands {
    invariant left < right
    invariant every done in @bands[..at] {
      left <= @spans[done.start].left and @spans[done.end - 1].right <= right
    }

    invariant (any y: Int { @covers(left, y) }) and (any y: Int { @covers(right - 1, y) })

    proof band_ends_are_covered(self, at)
    left = min(left, @spans[band.start].left)
    right = max(right, @spans[band.end - 1].right)
  }

  Rect { left, top: first.top, right, bottom: @bands[@bands.size - 1].bottom }
}

// The number of cells. The whole grid has too many for an Int.
pub fn Region.area(self) -> u64 {
  claim result == @cells_above(max_coordinate)

  var area: u64 = 0
  for at, band in @bands {
    // The bands so far have all the cells above the next gap.
    invariant area == @cells_above(@gap_start(at))

    // No line has more cells than a u32 can count, which is why the sum fits.
    invariant area <= (@gap_start(at) - min_coordinate) * u32.max_value()

    proof count_gap(self, @gap_start(at), band.top)
    proof count_band(self, at)
    area += u64(rows.column_count(@row(band))) * u64(Int(band.bottom) - band.top)
  }

  proof count_gap(self, @gap_start(@bands.size), max_coordinate)
  area
}

// The claims above are written in terms of these definitions, which are never compiled.

// No rectangle is empty, and each is either below an earlier one, or level with it and after a gap.
spec fn is_banded(rects: [Rect]) -> Bool {
  every j, later in rects {
    not later.is_empty() and every earlier in rects[..j] {
      earlier.bottom <= later.top
        or (earlier.top == later.top
          and earlier.bottom == later.bottom
          and earlier.right < later.left)
    }
  }
}

pub spec fn Region.lies_within(self, rect: Rect) -> Bool {
  every x: Int, y: Int {
    if @covers(x, y) { rect.has(x, y) }
  }
}

pub spec fn Region.touches_each_edge(self, rect: Rect) -> Bool {
  (any y: Int { @covers(rect.left, y) })
    and (any y: Int { @covers(rect.right - 1, y) })
    and (any x: Int { @covers(x, rect.top) })
    and (any x: Int { @covers(x, rect.bottom - 1) })
}

// The number of cells above a line, counted one at a time across the whole grid.
pub spec fn Region.cells_above(self, line: Int) -> Int {
  range_list(min_coordinate, line).sum(y => @cells_on(y))
}

pub spec fn Region.cells_on(self, y: Int) -> Int {
  range_list(min_coordinate, max_coordinate).count(x => @covers(x, y))
}
