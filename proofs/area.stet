// Lemmas about counting a region's cells. None of this is compiled.

part of regions

// Lines that no band reaches add nothing to the count of cells.
proof fn count_gap(region: Region, top: Int, bottom: Int) {
  require min_coordinate <= top <= bottom
  require every band in region.bands { band.bottom <= top or bottom <= band.top }
  claim region.cells_above(bottom) == region.cells_above(top)

  count_lines(region, top, bottom, 0)
}

// A band adds its row's columns to the count, once for each of its lines.
proof fn count_band(region: Region, at: Int) {
  require 0 <= at < region.bands.size

  spec band = region.bands[at]
  spec columns = rows.columns_before(region.row(band), max_coordinate)
  claim region.cells_above(band.bottom)
    == region.cells_above(band.top) + columns * (band.bottom - band.top)

  // No other band reaches these lines, so each has just the row's columns.
  prove every y in band.top..band.bottom { region.cells_on(y) == columns }

  count_lines(region, band.top, band.bottom, columns)
}

proof fn count_lines(region: Region, top: Int, bottom: Int, columns: Int) {
  require min_coordinate <= top <= bottom
  require every y in top..bottom { region.cells_on(y) == columns }
  claim region.cells_above(bottom) == region.cells_above(top) + columns * (bottom - top)

  decreases bottom - top

  if top < bottom { count_lines(region, top, bottom - 1, columns) }
}

internal proof fn count_rectangle(region: Region, rect: Rect) {
  require every x: Int, y: Int { region.covers(x, y) == rect.has(x, y) }
  claim region.cells_above(max_coordinate) == rect.width() * rect.height()

  prove every y in rect.top..rect.bottom { region.cells_on(y) == rect.width() } by {
    count_interval(x => region.covers(x, y), rect.left, rect.right, max_coordinate)
  }

  count_lines(region, min_coordinate, rect.top, 0)
  count_lines(region, rect.top, rect.bottom, rect.width())
  count_lines(region, rect.bottom, max_coordinate, 0)
}

proof fn count_interval(
  has: fn(Int) -> Bool,
  left: Coordinate,
  right: Coordinate,
  end: Coordinate,
) {
  require left <= right and every x: Int { has(x) == (left <= x < right) }
  claim range_list(min_coordinate, end).count(has) == max(min(end, right) - left, 0)

  decreases end - min_coordinate

  if min_coordinate < end { count_interval(has, left, right, end - 1) }
}

// Each of the whole's cells is counted in just one of a and b.
internal proof fn count_disjoint_union(whole: Region, a: Region, b: Region, line: Coordinate) {
  require every x: Int, y: Int {
    Int(whole.covers(x, y)) == Int(a.covers(x, y)) + Int(b.covers(x, y))
  }

  claim whole.cells_above(line) == a.cells_above(line) + b.cells_above(line)

  decreases line - min_coordinate

  if min_coordinate < line {
    y = line - 1
    count_disjoint_union(whole, a, b, y)
    counts_add_up(
      range_list(min_coordinate, max_coordinate),
      x => whole.covers(x, y),
      x => a.covers(x, y),
      x => b.covers(x, y),
    )
  }
}

proof fn counts_add_up(xs: [Int], whole: fn(Int) -> Bool, a: fn(Int) -> Bool, b: fn(Int) -> Bool) {
  require every x in xs { Int(whole(x)) == Int(a(x)) + Int(b(x)) }
  claim xs.count(whole) == xs.count(a) + xs.count(b)
}
