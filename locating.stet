// Says whether a region has a cell, or the cells of a rectangle.

part of regions

// Whether the region has the cell at (x, y).
pub fn Region.has(self, x: Int, y: Int) -> Bool {
  claim result == @covers(x, y)

  rows.has(@row_at(y), x)
}

// Whether a rectangle lies inside the region, outside it or across its edge. One that has no cells
// is outside.
pub fn Region.locate(self, rect: Rect) -> Placement {
  claim (result == :outside) == every x: Int, y: Int {
    if rect.has(x, y) { not @covers(x, y) }
  }

  claim (result == :inside)
    == (not rect.is_empty() and every x: Int, y: Int {
      if rect.has(x, y) { @covers(x, y) }
    })

  if rect.is_empty() { return :outside }
  columns = Span { left: i32(rect.left), right: i32(rect.right) }
  var y = i32(rect.top), at = @seek(y), is_partly_in = false, is_partly_out = false
  while y < rect.bottom {
    // The sweep has reached line y, and the lines above it were all inside or all outside.
    invariant rect.top <= y and @is_position(at, y)
    invariant (y > rect.top) == (is_partly_in or is_partly_out)
    invariant every x: Int, line: Int {
      if rect.has(x, line) and line < y { @covers(x, line) == is_partly_in }
    }

    decreases max_coordinate - y

    (row, end) = @run_from(at, y)
    placement = rows.locate(row, columns)
    prove every x in rect.left..rect.right {
      rect.has(x, y) and @covers(x, y) == rows.covers(row, x)
    }

    if placement != :outside { is_partly_in = true }
    if placement != :inside { is_partly_out = true }
    if is_partly_in and is_partly_out { return :across }
    if not row.is_empty() { at += 1 }
    y = end
  }

  if is_partly_in { :inside } else { :outside }
}
