// Sets of grid cells that are made of rectangles.
//
// A region is stored as horizontal bands from top to bottom, each with a row of spans. There's only
// one way to store any set of cells, so `==` says whether two regions have the same ones.

pub module

part brushes
part checking
part combining
part corners
part growing
part locating
part measuring
part moving
part pieces
part tiles
part uniting
part proofs/area
part proofs/checking
part proofs/corners
part proofs/growing
part proofs/moving
part proofs/pieces
part proofs/regions
part proofs/tiles

must not panic
must terminate

import ./groups { Groups, counts_up }
import ./rectangle
import ./rows { Operation, Span }

pub const min_coordinate = rectangle.min_coordinate
pub const max_coordinate = rectangle.max_coordinate

pub type Coordinate = rectangle.Coordinate
pub type Placement = rectangle.Placement
pub type Rect = rectangle.Rect
pub type Refusal = rectangle.Refusal

// The lines with top <= y < bottom, which all have the row spans[start..end] of their region.
data Band { top: i32, bottom: i32, start: Size, end: Size } where top < bottom and start < end

fn rect_of(band: Band, span: Span) -> Rect {
  Rect { left: span.left, top: band.top, right: span.right, bottom: band.bottom }
}

// All the rows share one list, so a region takes two allocations however many bands it has.
pub type Region { bands: List<Band>, spans: List<Span> }
  // The rows fill the list of spans, in order.
  claim every band in @bands { band.end <= @spans.size }
  claim @spans.size == (@bands.last()?.end else 0)
  claim every i in 0..@bands.size {
    @bands[i].start == if i == 0 { 0 } else { @bands[i - 1].end }
  }
  // Bands are sorted and disjoint, and so are the spans of each, which never touch.
  claim every j in 0..@bands.size {
    every i in 0..j { @bands[i].bottom <= @bands[j].top }
  }
  claim every band in @bands { rows.is_canonical(@spans[band.start..band.end]) }
  // Bands that touch have different rows.
  claim every i in 1..@bands.size { not can_merge(@spans, @bands[i - 1], @bands[i]) }

pub Region is Equal

pub fn Region.empty() -> Region {
  claim every x: Int, y: Int { not result.covers(x, y) }

  Region { bands: [], spans: [] }
}

pub fn Region.of(rect: Rect) -> Region {
  claim every x: Int, y: Int { result.covers(x, y) == rect.has(x, y) }

  var region = Region.empty()
  if not rect.is_empty() {
    span = Span { left: i32(rect.left), right: i32(rect.right) }
    region.add_band(i32(rect.top), i32(rect.bottom), [span])
  }

  region
}

// The cells that any of the rectangles has. They can overlap, and be in any order.
pub fn Region.of_all(rects: [Rect]) -> Region {
  claim every x: Int, y: Int {
    result.covers(x, y) == any rect in rects { rect.has(x, y) }
  }

  unite_slice(rects, min_coordinate, max_coordinate, [])
}

fn Region.row(self, band: Band) -> [Span] {
  require band.end <= @spans.size

  @spans[band.start..band.end]
}

fn Region.start(self) -> i32 { @bands.first()?.top else max_coordinate }

// The index of the band that has line y, or else of the first one below it.
fn Region.seek(self, y: Int) -> Size {
  claim @is_position(result, y)

  @bands.partition_point(band => band.bottom <= y)
}

// The same, found by stepping down from a band that isn't below it.
fn Region.seek_from(self, from: Size, y: Int) -> Size {
  proved require from <= @bands.size and every band in @bands[..from] { band.bottom <= y }
  claim @is_position(result, y)

  var at = from
  while at < @bands.size and @bands[at].bottom <= y { at += 1 }
  at
}

// Whether so many bands from `at` on end by line y that a search is faster than sweeping them.
fn Region.is_far(self, at: Size, y: i32) -> Bool {
  @bands.get(at + 2) is some(band) and band.bottom <= y
}

// The row at line y, and the line down to which it stays the same. `at` is @seek(y).
fn Region.run_from(self, at: Size, y: i32) -> ([Span], i32) {
  proved require @is_position(at, y)
  spec row = result.0
  spec end = result.1
  claim rows.is_canonical(row)
  claim every x: Int, line: Int {
    if y <= line < end { @covers(x, line) == rows.covers(row, x) }
  }

  claim y < end or (at == @bands.size and y == max_coordinate)
  claim every next in y..=end {
    @is_position(if not row.is_empty() and next == end { at + 1 } else { at }, next)
  }

  band = @bands.get(at) else return ([], max_coordinate)
  if band.top <= y { (@row(band), band.bottom) } else { ([], band.top) }
}

// Adds a band below all the others. To keep the region canonical, it drops an empty row, and merges
// the band into the last one if they touch and have the same row.
fn Region.add_band(edit self, top: i32, bottom: i32, row: [Span]) {
  proved require top < bottom and rows.is_canonical(row)
  proved require if @bands.last() is some(last) { last.bottom <= top }
  claim if @bands.last() is some(last) { last.bottom <= bottom }
  claim every x: Int, y: Int {
    @covers(x, y) == ((old self).covers(x, y) or (top <= y < bottom and rows.covers(row, x)))
  }

  if row.is_empty() { return }
  if @bands.last() is some(last) and last.bottom == top and @row(last) == row {
    @bands[@bands.size - 1].bottom = bottom
  } else {
    @bands.push(Band { top, bottom, start: @spans.size, end: @spans.size + row.size })
    @spans.extend(row)
  }
}

// The claims above are written in terms of these definitions, which are never compiled.

// What a region means. Every claim about its cells comes down to this.
pub spec fn Region.covers(self, x: Int, y: Int) -> Bool {
  any band in @bands { band.top <= y < band.bottom and rows.covers(@row(band), x) }
}

// Whether the region has a cell within these margins of (x, y).
pub spec fn Region.is_near(self, x: Int, y: Int, horizontal: Int, vertical: Int) -> Bool {
  any cell_x: Int, cell_y: Int {
    @covers(cell_x, cell_y)
      and -horizontal <= x - cell_x <= horizontal
      and -vertical <= y - cell_y <= vertical
  }
}

// Whether some Rect can have the cell at (x, y).
pub spec fn is_on_grid(x: Int, y: Int) -> Bool {
  min_coordinate <= x < max_coordinate and min_coordinate <= y < max_coordinate
}

spec fn none_empty(rects: [Rect]) -> Bool {
  every rect in rects { not rect.is_empty() }
}

// Whether the bands before `at` are just those that end by line y.
spec fn Region.is_position(self, at: Int, y: Int) -> Bool {
  0 <= at <= @bands.size and every i in 0..@bands.size { (i < at) == (@bands[i].bottom <= y) }
}

spec fn can_merge(spans: [Span], upper: Band, lower: Band) -> Bool {
  require upper.end <= spans.size and lower.end <= spans.size

  upper.bottom == lower.top and spans[upper.start..upper.end] == spans[lower.start..lower.end]
}
