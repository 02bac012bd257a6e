// Unites, intersects and subtracts two regions, by one sweep down both.

part of regions

// The cells that are in either region.
pub fn Region.union(self, other: Region) -> Region {
  claim every x: Int, y: Int { result.covers(x, y) == (@covers(x, y) or other.covers(x, y)) }

  combine(:union, self, other)
}

// The cells that are in both regions.
pub fn Region.intersection(self, other: Region) -> Region {
  claim every x: Int, y: Int {
    result.covers(x, y) == (@covers(x, y) and other.covers(x, y))
  }

  combine(:intersection, self, other)
}

// The cells that are in this region and not in the other.
pub fn Region.difference(self, other: Region) -> Region {
  claim every x: Int, y: Int {
    result.covers(x, y) == (@covers(x, y) and not other.covers(x, y))
  }

  combine(:difference, self, other)
}

// Sweeps two regions from top to bottom, stopping wherever the result's row may change.
fn combine(operation: Operation, a: Region, b: Region) -> Region {
  claim every x: Int, line: Int {
    result.covers(x, line) == operation.keeps(a.covers(x, line), b.covers(x, line))
  }

  var out = Region.empty(), row = List<Span>()
  var y = operation.start(a.start(), b.start()), at_a = a.seek(y), at_b = b.seek(y)
  while operation.may_keep_more(at_a < a.bands.size, at_b < b.bands.size) {
    // Both operands have been read up to line y, and `out` is finished above it.
    invariant a.is_position(at_a, y) and b.is_position(at_b, y)
    invariant every x: Int, line: Int {
      out.covers(x, line) == (line < y and operation.keeps(a.covers(x, line), b.covers(x, line)))
    }

    decreases max_coordinate - y

    (row_a, end_a) = a.run_from(at_a, y)
    (row_b, end_b) = b.run_from(at_b, y)

    // Of the two rows, the one that lasts longer may settle what happens to the other.
    end = if end_a < end_b {
      a.next_change(at_a, row_a, end_a, end_b, row_b, operation.settling_b)
    } else {
      b.next_change(at_b, row_b, end_b, end_a, row_a, operation.settling_a)
    }

    // A row that has nothing beside it is copied whole or dropped, with no sweep.
    match (row_a, row_b) {
      ([], []) => {}
      (_, []) => if operation.keeps(true, false) { out.add_band(y, end, row_a) }
      ([], _) => if operation.keeps(false, true) { out.add_band(y, end, row_b) }
      else => {
        rows.combine(operation, row_a, row_b, edit row)
        out.add_band(y, end, row)
      }
    }

    at_a = a.seek_from(at_a, end)
    at_b = b.seek_from(at_b, end)
    y = end
  }

  out
}

// The region has `row` down to line `from`. This goes on from there, at most to `limit`, for as
// long as it changes only in columns that the other operand's row settles. Without this, that row
// would be swept again for each of these bands.
fn Region.next_change(
  self,
  at: Size,
  row: [Span],
  from: i32,
  limit: i32,
  other: [Span],
  settling: Bool,
) -> i32 {
  proved require @has_passed(at, from) and from <= limit
  proved require rows.is_canonical(row) and rows.is_canonical(other)
  claim from <= result <= limit
  claim every x: Int, line: Int {
    if from <= line < result and rows.covers(other, x) != settling {
      @covers(x, line) == rows.covers(row, x)
    }
  }

  // A gap lacks every column, so it settles either none of them or all.
  if other.is_empty() {
    return if settling { from } else { limit }
  }

  var last_row = row, end = from, at_row = at
  while end < limit {
    // The lines so far match `row` wherever it matters, and so does the last row that was read.
    invariant every x: Int, line: Int {
      if from <= line < end and rows.covers(other, x) != settling {
        @covers(x, line) == rows.covers(row, x)
      }
    }

    invariant every x: Int {
      if rows.covers(other, x) != settling { rows.covers(last_row, x) == rows.covers(row, x) }
    }

    decreases max_coordinate - end

    at_row = @seek_from(at_row, end)
    (next_row, next_end) = @run_from(at_row, end)

    // If the other row is short, sweeping it again costs less than finding out whether to.
    if other.size <= last_row.size + next_row.size { return end }
    if not rows.differ_only_at(last_row, next_row, other, settling) { return end }
    (last_row, end) = (next_row, next_end)
  }

  limit
}
