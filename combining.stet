// Unites, intersects and subtracts two regions, by one sweep down both.

part of regions

// The cells that are in either region.
pub fn Region.union(self, other: Region) -> Region {
  claim every x: Int, y: Int { result.covers(x, y) == (@covers(x, y) or other.covers(x, y)) }

  combine(:union, self, other)
}

// The cells that are in both regions.
pub fn Region.intersection(self, other: Region) -> Region {
  claim every x: Int, y: Int {
    result.covers(x, y) == (@covers(x, y) and other.covers(x, y))
  }

  combine(:intersection, self, other)
}

// The cells that are in this region and not in the other.
pub fn Region.difference(self, other: Region) -> Region {
  claim every x: Int, y: Int {
    result.covers(x, y) == (@covers(x, y) and not other.covers(x, y))
  }

  combine(:difference, self, other)
}

// Sweeps two regions from top to bottom, stopping wherever the result's row may change.
fn combine(operation: Operation, a: Region, b: Region) -> Region {
  claim every x: Int, line: Int {
    result.covers(x, line) == operation.keeps(a.covers(x, line), b.covers(x, line))
  }

  var out = Region.empty(), row = List<Span>()
  var y = operation.start(a.start(), b.start()), at_a = a.seek(y), at_b = b.seek(y)
  while operation.may_keep_more(at_a < a.bands.size, at_b < b.bands.size) {
    // Both operands have been read up to line y, and `out` is finished above it.
    invariant a.is_position(at_a, y) and b.is_position(at_b, y)
    invariant every x: Int, line: Int {
      out.covers(x, line) == (line < y and operation.keeps(a.covers(x, line), b.covers(x, line)))
    }

    decreases max_coordinate - y

    (row_a, end_a) = a.run_from(at_a, y)
    (row_b, end_b) = b.run_from(at_b, y)
    var end = if end_a < end_b {
      a.next_change(at_a, y, end_b, row_b, operation.settling_b)
    } else {
      b.next_change(at_b, y, end_a, row_a, operation.settling_a)
    }

    // A row that has nothing beside it is copied whole or dropped, with no sweep. If it's dropped,
    // so is every band beside the same gap, and those needn't be read.
    if row_b.is_empty() {
      if operation.keeps(true, false) {
        out.add_band(y, end, row_a)
      } else if a.is_far(at_a, end_b) {
        (end, at_a) = (end_b, a.seek(end_b))
      }
    } else if row_a.is_empty() {
      if operation.keeps(false, true) {
        out.add_band(y, end, row_b)
      } else if b.is_far(at_b, end_a) {
        (end, at_b) = (end_a, b.seek(end_a))
      }
    } else {
      rows.combine(operation, row_a, row_b, edit row)
      out.add_band(y, end, row)
    }

    at_a = a.seek_from(at_a, end)
    at_b = b.seek_from(at_b, end)
    y = end
  }

  out
}

// How far down from line y, and at most to `limit`, the row changes only in columns that the other
// operand's row settles. Without this, that row would be swept again for each of these bands.
fn Region.next_change(self, at: Size, y: i32, limit: i32, other: [Span], settling: Bool) -> i32 {
  proved require @is_position(at, y) and y < limit and rows.is_canonical(other)
  claim y < result <= limit
  claim every x: Int, line: Int {
    if y <= line < result and rows.covers(other, x) != settling {
      @covers(x, line) == @covers(x, y)
    }
  }

  var (row, end) = @run_from(at, y)
  if other.is_empty() { return min(end, limit) }  // There's no sweep to save.

  var at_row = at
  while end < limit {
    invariant every x: Int, line: Int {
      if y <= line < end and rows.covers(other, x) != settling {
        @covers(x, line) == rows.covers(row, x)
      }
    }

    decreases max_coordinate - end

    at_row = @seek_from(at_row, end)
    (next_row, next_end) = @run_from(at_row, end)

    // If the other row is short, sweeping it again costs less than finding out whether to.
    if other.size <= row.size + next_row.size { return end }
    if not rows.differ_only_at(row, next_row, other, settling) { return end }
    (row, end) = (next_row, next_end)
  }

  limit
}
