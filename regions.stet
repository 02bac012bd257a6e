// Sets of grid cells that are made of rectangles.
//
// A region is stored as horizontal bands from top to bottom, each with a row of spans. There's only
// one way to store any set of cells, so `==` says whether two regions have the same ones.

pub module

part brushes
part checking
part combining
part corners
part growing
part moving
part pieces
part tiles
part uniting
part proofs/area
part proofs/checking
part proofs/corners
part proofs/growing
part proofs/moving
part proofs/pieces
part proofs/regions
part proofs/tiles

must not panic
must terminate

import ./groups { Groups, counts_up }
import ./rectangle
import ./rows { Operation, Span }

pub const min_coordinate = rectangle.min_coordinate
pub const max_coordinate = rectangle.max_coordinate

pub type Coordinate = rectangle.Coordinate
pub type Placement = rectangle.Placement
pub type Rect = rectangle.Rect
pub type Refusal = rectangle.Refusal

// The lines with top <= y < bottom, which all have the row spans[start..end] of their region.
data Band { top: i32, bottom: i32, start: Size, end: Size } where top < bottom and start < end

fn rect_of(band: Band, span: Span) -> Rect {
  Rect { left: span.left, top: band.top, right: span.right, bottom: band.bottom }
}

// All the rows share one list, so a region takes two allocations however many bands it has.
pub type Region { bands: List<Band>, spans: List<Span> }
  // The rows fill the list of spans, in order.
  claim every band in @bands { band.end <= @spans.size }
  claim @spans.size == (@bands.last()?.end else 0)
  claim every i in 0..@bands.size {
    @bands[i].start == if i == 0 { 0 } else { @bands[i - 1].end }
  }
  // Bands are sorted and disjoint, and so are the spans of each, which never touch.
  claim every j in 0..@bands.size {
    every i in 0..j { @bands[i].bottom <= @bands[j].top }
  }
  claim every band in @bands { rows.is_canonical(@spans[band.start..band.end]) }
  // Bands that touch have different rows.
  claim every i in 1..@bands.size { not can_merge(@spans, @bands[i - 1], @bands[i]) }

pub Region is Equal

pub fn Region.empty() -> Region {
  claim every x: Int, y: Int { not result.covers(x, y) }

  Region { bands: [], spans: [] }
}

pub fn Region.of(rect: Rect) -> Region {
  claim every x: Int, y: Int { result.covers(x, y) == rect.has(x, y) }

  var region = Region.empty()
  if not rect.is_empty() {
    span = Span { left: i32(rect.left), right: i32(rect.right) }
    region.add_band(i32(rect.top), i32(rect.bottom), [span])
  }

  region
}

// The cells that any of the rectangles has. They can overlap, and be in any order.
pub fn Region.of_all(rects: [Rect]) -> Region {
  claim every x: Int, y: Int {
    result.covers(x, y) == any rect in rects { rect.has(x, y) }
  }

  unite_slice(rects, min_coordinate, max_coordinate, [])
}

pub fn Region.is_empty(self) -> Bool {
  claim result == every x: Int, y: Int { not @covers(x, y) }

  prove if @bands.first() is some(band) { @covers(@row(band)[0].left, band.top) }
  @bands.is_empty()
}

// Whether the region has the cell at (x, y).
pub fn Region.has(self, x: Int, y: Int) -> Bool {
  claim result == @covers(x, y)

  @bands.get(@seek(y)) is some(band) and band.top <= y and rows.has(@row(band), x)
}

// Whether a rectangle lies inside the region, outside it or across its edge. One that has no cells
// is outside.
pub fn Region.locate(self, rect: Rect) -> Placement {
  claim (result == :outside) == every x: Int, y: Int {
    if rect.has(x, y) { not @covers(x, y) }
  }

  claim (result == :inside)
    == (not rect.is_empty() and every x: Int, y: Int {
      if rect.has(x, y) { @covers(x, y) }
    })

  if rect.is_empty() { return :outside }
  columns = Span { left: i32(rect.left), right: i32(rect.right) }
  var y = i32(rect.top), at = @seek(y), is_partly_in = false, is_partly_out = false
  while y < rect.bottom {
    // The sweep has reached line y, and the lines above it were all inside or all outside.
    invariant rect.top <= y and @is_position(at, y)
    invariant (y > rect.top) == (is_partly_in or is_partly_out)
    invariant every x: Int, line: Int {
      if rect.has(x, line) and line < y { @covers(x, line) == is_partly_in }
    }

    decreases max_coordinate - y

    (row, end) = @run_from(at, y)
    placement = rows.locate(row, columns)
    prove every x in rect.left..rect.right {
      rect.has(x, y) and @covers(x, y) == rows.covers(row, x)
    }

    if placement != :outside { is_partly_in = true }
    if placement != :inside { is_partly_out = true }
    if is_partly_in and is_partly_out { return :across }
    if not row.is_empty() { at += 1 }
    y = end
  }

  if is_partly_in { :inside } else { :outside }
}

// The region's disjoint rectangles, from top to bottom and then from left to right.
pub fn Region.rects(self) -> List<Rect> {
  claim is_banded(result)
  claim result.size == @rect_count()
  claim every x: Int, y: Int {
    @covers(x, y) == any rect in result { rect.has(x, y) }
  }

  claim every band in @bands {
    every i in band.start..band.end { result[i] == rect_of(band, @spans[i]) }
  }

  var rects = List<Rect>()
  rects.reserve(@spans.size)
  for at, band in @bands {
    invariant rects.size == if at == 0 { 0 } else { @bands[at - 1].end }
    invariant every done in @bands[..at] {
      done.end <= rects.size
        and every i in done.start..done.end { rects[i] == rect_of(done, @spans[i]) }
    }

    invariant every x: Int, y: Int {
      (any rect in rects { rect.has(x, y) })
        == (@covers(x, y) and at > 0 and y < @bands[at - 1].bottom)
    }

    invariant every rect in rects { at > 0 and rect.bottom <= @bands[at - 1].bottom }

    spec above = rects
    row = @row(band)
    for count, span in row {
      invariant rects == above + row[..count].map(done => rect_of(band, done))

      rects.push(rect_of(band, span))
    }
  }

  rects
}

// The size of `rects()`, without making the list.
pub fn Region.rect_count(self) -> Size { @spans.size }

// The smallest rectangle that has all of the region's cells, or none if the region is empty.
pub fn Region.bounds(self) -> Rect? {
  claim (result is none) == @is_empty()
  claim if result is some(bounds) { @lies_within(bounds) and @touches_each_edge(bounds) }

  first = try @bands.first()
  var left = @spans[first.start].left, right = @spans[first.end - 1].right
  proof band_ends_are_covered(self, 0)
  proof band_ends_are_covered(self, @bands.size - 1)
  for at, band in @bands {
    invariant left < right
    invariant every done in @bands[..at] {
      left <= @spans[done.start].left and @spans[done.end - 1].right <= right
    }

    invariant (any y: Int { @covers(left, y) }) and (any y: Int { @covers(right - 1, y) })

    proof band_ends_are_covered(self, at)
    left = min(left, @spans[band.start].left)
    right = max(right, @spans[band.end - 1].right)
  }

  Rect { left, top: first.top, right, bottom: @bands[@bands.size - 1].bottom }
}

// The number of cells. The whole grid has too many for an Int.
pub fn Region.area(self) -> u64 {
  claim result == @cells_above(max_coordinate)

  var area: u64 = 0
  for at, band in @bands {
    // The bands so far have all the cells above the next gap.
    invariant area == @cells_above(@gap_start(at))

    // No line has more cells than a u32 can count, which is why the sum fits.
    invariant area <= (@gap_start(at) - min_coordinate) * u32.max_value()

    proof count_gap(self, @gap_start(at), band.top)
    proof count_band(self, at)
    area += u64(rows.column_count(@row(band))) * u64(Int(band.bottom) - band.top)
  }

  proof count_gap(self, @gap_start(@bands.size), max_coordinate)
  area
}

fn Region.row(self, band: Band) -> [Span] {
  require band.end <= @spans.size

  @spans[band.start..band.end]
}

fn Region.start(self) -> i32 { @bands.first()?.top else max_coordinate }

// The index of the band that has line y, or else of the first one below it.
fn Region.seek(self, y: Int) -> Size {
  claim @is_position(result, y)

  @bands.partition_point(band => band.bottom <= y)
}

// The same, found by stepping down from a band that isn't below it.
fn Region.seek_from(self, from: Size, y: Int) -> Size {
  proved require from <= @bands.size and every band in @bands[..from] { band.bottom <= y }
  claim @is_position(result, y)

  var at = from
  while at < @bands.size and @bands[at].bottom <= y { at += 1 }
  at
}

// Whether so many bands from `at` on end by line y that a search is faster than sweeping them.
fn Region.is_far(self, at: Size, y: i32) -> Bool {
  @bands.get(at + 2) is some(band) and band.bottom <= y
}

// The row at line y, and the line down to which it stays the same. `at` is @seek(y).
fn Region.run_from(self, at: Size, y: i32) -> ([Span], i32) {
  proved require @is_position(at, y)
  spec row = result.0
  spec end = result.1
  claim rows.is_canonical(row)
  claim every x: Int, line: Int {
    if y <= line < end { @covers(x, line) == rows.covers(row, x) }
  }

  claim y < end or (at == @bands.size and y == max_coordinate)
  claim every next in y..=end {
    @is_position(if not row.is_empty() and next == end { at + 1 } else { at }, next)
  }

  band = @bands.get(at) else return ([], max_coordinate)
  if band.top <= y { (@row(band), band.bottom) } else { ([], band.top) }
}

// Adds a band below all the others. To keep the region canonical, it drops an empty row, and merges
// the band into the last one if they touch and have the same row.
fn Region.add_band(edit self, top: i32, bottom: i32, row: [Span]) {
  proved require top < bottom and rows.is_canonical(row)
  proved require if @bands.last() is some(last) { last.bottom <= top }
  claim if @bands.last() is some(last) { last.bottom <= bottom }
  claim every x: Int, y: Int {
    @covers(x, y) == ((old self).covers(x, y) or (top <= y < bottom and rows.covers(row, x)))
  }

  if row.is_empty() { return }
  if @bands.last() is some(last) and last.bottom == top and @row(last) == row {
    @bands[@bands.size - 1].bottom = bottom
  } else {
    @bands.push(Band { top, bottom, start: @spans.size, end: @spans.size + row.size })
    @spans.extend(row)
  }
}

// The claims above are written in terms of these definitions, which are never compiled.

// What a region means. Every claim about its cells comes down to this.
pub spec fn Region.covers(self, x: Int, y: Int) -> Bool {
  any band in @bands { band.top <= y < band.bottom and rows.covers(@row(band), x) }
}

// The number of cells above a line, counted one at a time across the whole grid.
pub spec fn Region.cells_above(self, line: Int) -> Int {
  range_list(min_coordinate, line).sum(y => @cells_on(y))
}

pub spec fn Region.cells_on(self, y: Int) -> Int {
  range_list(min_coordinate, max_coordinate).count(x => @covers(x, y))
}

// Whether the region has a cell within these margins of (x, y).
pub spec fn Region.is_near(self, x: Int, y: Int, horizontal: Int, vertical: Int) -> Bool {
  any cell_x: Int, cell_y: Int {
    @covers(cell_x, cell_y)
      and -horizontal <= x - cell_x <= horizontal
      and -vertical <= y - cell_y <= vertical
  }
}

pub spec fn Region.lies_within(self, rect: Rect) -> Bool {
  every x: Int, y: Int {
    if @covers(x, y) { rect.has(x, y) }
  }
}

pub spec fn Region.touches_each_edge(self, rect: Rect) -> Bool {
  (any y: Int { @covers(rect.left, y) })
    and (any y: Int { @covers(rect.right - 1, y) })
    and (any x: Int { @covers(x, rect.top) })
    and (any x: Int { @covers(x, rect.bottom - 1) })
}

// Whether some Rect can have the cell at (x, y).
pub spec fn is_on_grid(x: Int, y: Int) -> Bool {
  min_coordinate <= x < max_coordinate and min_coordinate <= y < max_coordinate
}

spec fn none_empty(rects: [Rect]) -> Bool {
  every rect in rects { not rect.is_empty() }
}

// No rectangle is empty, and each is either below an earlier one, or level with it and after a gap.
spec fn is_banded(rects: [Rect]) -> Bool {
  every j, later in rects {
    not later.is_empty() and every earlier in rects[..j] {
      earlier.bottom <= later.top
        or (earlier.top == later.top
          and earlier.bottom == later.bottom
          and earlier.right < later.left)
    }
  }
}

// Whether the bands before `at` are just those that end by line y.
spec fn Region.is_position(self, at: Int, y: Int) -> Bool {
  0 <= at <= @bands.size and every i in 0..@bands.size { (i < at) == (@bands[i].bottom <= y) }
}

spec fn can_merge(spans: [Span], upper: Band, lower: Band) -> Bool {
  require upper.end <= spans.size and lower.end <= spans.size

  upper.bottom == lower.top and spans[upper.start..upper.end] == spans[lower.start..lower.end]
}
