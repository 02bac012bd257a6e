// Finds, reads and adds a region's bands. The public calls are built on these.

part of regions

fn rect_of(band: Band, span: Span) -> Rect {
  Rect { left: span.left, top: band.top, right: span.right, bottom: band.bottom }
}

fn Region.row(self, band: Band) -> [Span] {
  require band.end <= @spans.size

  @spans[band.start..band.end]
}

fn Region.start(self) -> i32 { @bands.first()?.top else max_coordinate }

// The index of the band that has line y, or else of the first one below it.
fn Region.seek(self, y: Int) -> Size {
  claim @is_position(result, y)

  @bands.partition_point(band => band.bottom <= y)
}

// How many bands it's worth stepping over to save a search. That's more than `rows.nearby_spans`,
// because stepping over a band is one comparison, while a span costs a whole step of the sweep.
const nearby_bands = 16

// The same as `seek`, given a band that isn't below the answer. A nearby one needs no search.
fn Region.seek_from(self, from: Size, y: Int) -> Size {
  proved require @has_passed(from, y)
  claim @is_position(result, y)

  for at in from..from + nearby_bands {
    if at == @bands.size or y < @bands[at].bottom { return at }
  }

  @seek(y)
}

// The row at line y, which is empty if no band has that line.
fn Region.row_at(self, y: Int) -> [Span] {
  claim rows.is_canonical(result)
  claim every x: Int { rows.covers(result, x) == @covers(x, y) }

  if @bands.get(@seek(y)) is some(band) and band.top <= y { @row(band) } else { [] }
}

// The row at line y, and the line down to which it stays the same. `at` is @seek(y).
fn Region.run_from(self, at: Size, y: i32) -> ([Span], i32) {
  proved require @is_position(at, y)
  spec row = result.0
  spec end = result.1
  claim rows.is_canonical(row)
  claim every x: Int, line: Int {
    if y <= line < end { @covers(x, line) == rows.covers(row, x) }
  }

  claim y < end or (at == @bands.size and y == max_coordinate)
  claim every next in y..=end {
    @is_position(if not row.is_empty() and next == end { at + 1 } else { at }, next)
  }

  band = @bands.get(at) else return ([], max_coordinate)
  if band.top <= y { (@row(band), band.bottom) } else { ([], band.top) }
}

// Adds a band below all the others. To keep the region canonical, it drops an empty row, and merges
// the band into the last one if they touch and have the same row.
fn Region.add_band(edit self, top: i32, bottom: i32, row: [Span]) {
  proved require top < bottom and rows.is_canonical(row)
  proved require if @bands.last() is some(last) { last.bottom <= top }
  claim if @bands.last() is some(last) { last.bottom <= bottom }
  claim every x: Int, y: Int {
    @covers(x, y) == ((old self).covers(x, y) or (top <= y < bottom and rows.covers(row, x)))
  }

  if row.is_empty() { return }
  if @bands.last() is some(last) and last.bottom == top and @row(last) == row {
    @bands[@bands.size - 1].bottom = bottom
  } else {
    @bands.push(Band { top, bottom, start: @spans.size, end: @spans.size + row.size })
    @spans.extend(row)
  }
}

// Claims about bands are written in terms of these definitions, which are never compiled.

// Whether the bands before `at` are just those that end by line y.
spec fn Region.is_position(self, at: Int, y: Int) -> Bool {
  0 <= at <= @bands.size and every i in 0..@bands.size { (i < at) == (@bands[i].bottom <= y) }
}

// Whether the bands before `at` all end by line y, though later ones may too.
spec fn Region.has_passed(self, at: Int, y: Int) -> Bool {
  0 <= at <= @bands.size and every band in @bands[..at] { band.bottom <= y }
}

// Where the gap above @bands[at] begins.
spec fn Region.gap_start(self, at: Int) -> Int {
  require 0 <= at <= @bands.size

  if at == 0 { min_coordinate } else { @bands[at - 1].bottom }
}

// How many spans the bands before `at` have.
spec fn Region.spans_above(self, at: Int) -> Int {
  require 0 <= at <= @bands.size

  if at == 0 { 0 } else { @bands[at - 1].end }
}

spec fn Region.ends_by(self, line: Int) -> Bool {
  if @bands.last() is some(last) { last.bottom <= line }
}
