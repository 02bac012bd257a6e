// The checks that find corners which face each other. No rectangle is squeezed between those, so
// narrow parts and narrow gaps miss them.
//
// A *corner* is a cell whose neighbor to the left or right, and whose neighbor above or below, are
// both outside its space. It points diagonally between those two, in a Direction.

part of regions

// The region's corners that face another of its corners, at least 1 column and 1 line away and at
// most the margins. What lies between them doesn't matter, nor which pieces they're in.
pub fn Region.close_corners(self, horizontal: Int, vertical: Int) -> Region fails Refusal {
  claim if horizontal < 0 or vertical < 0 { fails :negative_margin } else { succeeds }
  claim if succeeds {
    every x: Int, y: Int {
      result.covers(x, y) == (@covers(x, y) and @faces_a_corner(x, y, horizontal, vertical))
    }
  }

  if horizontal < 0 or vertical < 0 { fail :negative_margin }
  @facing_corners(:filled, horizontal, vertical)
}

// The same for the clear space, which gives the clear cells on each side of a joint. Everything
// beyond the grid is clear.
pub fn Region.thin_joints(self, horizontal: Int, vertical: Int) -> Region fails Refusal {
  claim if horizontal < 0 or vertical < 0 { fails :negative_margin } else { succeeds }
  claim if succeeds {
    every x: Int, y: Int {
      result.covers(x, y) == (not @covers(x, y) and @faces_a_corner(x, y, horizontal, vertical))
    }
  }

  if horizontal < 0 or vertical < 0 { fail :negative_margin }
  @facing_corners(:clear, horizontal, vertical)
}

// Whose corners a check looks at: the region's own, or those of the space around it.
table Space | is_filled: Bool {
  filled    | true
  clear     | false
}

// The way that a corner points, which is dx to the right and dy down.
table Direction | dx: Int | dy: Int {
  up_left       | -1      | -1
  up_right      | 1       | -1
  down_left     | -1      | 1
  down_right    | 1       | 1
}

fn Direction.opposite(self) -> Direction {
  match self {
    :up_left => :down_right
    :up_right => :down_left
    :down_left => :up_right
    :down_right => :up_left
  }
}

fn Region.facing_corners(self, space: Space, horizontal: Int, vertical: Int) -> Region {
  proved require horizontal >= 0 and vertical >= 0
  claim every x: Int, y: Int {
    result.covers(x, y)
      == (@covers(x, y) == space.is_filled and @faces_a_corner(x, y, horizontal, vertical))
  }

  @facing_along(:up_left, space, horizontal, vertical)
    .union(@facing_along(:up_right, space, horizontal, vertical))
}

// The corners that face each other along one diagonal, by pointing this way and the opposite way.
fn Region.facing_along(
  self,
  way: Direction,
  space: Space,
  horizontal: Int,
  vertical: Int,
) -> Region {
  proved require horizontal >= 0 and vertical >= 0
  claim every x: Int, y: Int {
    result.covers(x, y)
      == (@covers(x, y) == space.is_filled
        and (@faces(way, x, y, horizontal, vertical)
          or @faces(way.opposite(), x, y, horizontal, vertical)))
  }

  back = way.opposite()
  (these, those) = (@corners(way, space), @corners(back, space))
  prove every x: Int, y: Int {
    (@covers(x, y) == space.is_filled and @faces(way, x, y, horizontal, vertical))
      == (any_has(these, x, y) and any corner in those {
        back.sees(corner.left, corner.top, x, y, horizontal, vertical)
      })
  } by {
    facing_corners_are_seen(self, space, way, those, x, y, horizontal, vertical)
  }

  prove every x: Int, y: Int {
    (@covers(x, y) == space.is_filled and @faces(back, x, y, horizontal, vertical))
      == (any_has(those, x, y) and any corner in these {
        way.sees(corner.left, corner.top, x, y, horizontal, vertical)
      })
  } by {
    facing_corners_are_seen(self, space, back, these, x, y, horizontal, vertical)
  }

  seen_from(those, back, these, horizontal, vertical)
    .union(seen_from(these, way, those, horizontal, vertical))
}

// The corners that point one way, each as a rectangle of one cell. A corner is on the first or last
// line of a band, and just inside or just outside the end of one of its spans.
fn Region.corners(self, way: Direction, space: Space) -> List<Rect> {
  claim are_cells(result)
  claim every x: Int, y: Int { any_has(result, x, y) == @has_corner(space, way, x, y) }

  var cells = List<Rect>()
  for at, band in @bands {
    invariant every x: Int, y: Int {
      any_has(cells, x, y) == (y < @gap_start(at) and @has_corner(space, way, x, y))
    }

    line = if way.dy > 0 { Int(band.bottom) - 1 } else { band.top }
    add_corners(@row(band), line, @row_at(line + way.dy), way, space, edit cells)
  }

  cells
}

// Adds the corners on one line, given its row and that of the next line in the way that they point.
fn add_corners(
  row: [Span],
  line: Int,
  beyond: [Span],
  way: Direction,
  space: Space,
  edit cells: List<Rect>,
) {
  proved require rows.is_canonical(row) and rows.is_canonical(beyond) and are_cells(cells)
  proved require min_coordinate <= line < max_coordinate
  claim are_cells(cells)
  claim every x: Int, y: Int {
    any_has(cells, x, y)
      == (any_has(old cells, x, y)
        or (y == line
          and rows.covers(row, x) == space.is_filled
          and rows.covers(row, x + way.dx) != space.is_filled
          and rows.covers(beyond, x) != space.is_filled))
  }

  for span in row {
    column = corner_column(span, way, space)
    if rows.has(beyond, column) != space.is_filled {
      cells.push(Rect { left: column, top: line, right: column + 1, bottom: line + 1 })
    }
  }
}

// A filled corner points out of its span, and a clear one points into it from beside it.
fn corner_column(span: Span, way: Direction, space: Space) -> Int {
  match space {
    :filled => if way.dx > 0 { Int(span.right) - 1 } else { span.left }
    :clear => if way.dx > 0 { Int(span.left) - 1 } else { span.right }
  }
}

// The cells that are in view of one of the corners, which all point the same way.
fn seen_from(
  corners: [Rect],
  way: Direction,
  cells: [Rect],
  horizontal: Int,
  vertical: Int,
) -> Region {
  proved require are_cells(corners) and are_cells(cells) and horizontal >= 0 and vertical >= 0
  claim every x: Int, y: Int {
    result.covers(x, y)
      == (any_has(cells, x, y) and any corner in corners {
        way.sees(corner.left, corner.top, x, y, horizontal, vertical)
      })
  }

  views = corners.map(corner => way.view(corner, horizontal, vertical))
  var by_column = copy cells
  by_column.sort_by_int(cell => cell.left)
  Region.of_all(cells_in_view(by_column, views))
}

// The part of the grid that lies on the side that a corner points to, and within the margins.
fn Direction.view(self, cell: Rect, horizontal: Int, vertical: Int) -> Rect {
  proved require cell.width() == 1 and cell.height() == 1 and horizontal >= 0 and vertical >= 0
  claim every x: Int, y: Int {
    result.has(x, y)
      == (is_on_grid(x, y) and @sees(cell.left, cell.top, x, y, horizontal, vertical))
  }

  x = if @dx > 0 { cell.right } else { cell.left }
  y = if @dy > 0 { cell.bottom } else { cell.top }
  far_x = moved_within(x, @dx * horizontal, min_coordinate, max_coordinate)
  far_y = moved_within(y, @dy * vertical, min_coordinate, max_coordinate)
  Rect { left: min(x, far_x), top: min(y, far_y), right: max(x, far_x), bottom: max(y, far_y) }
}

// The cells that are in one of the views. Uniting the views could be quadratic, and so could trying
// every pair, so this halves the cells. If they're sorted by column, a view has its ends in at most
// two of the slices of each size, and it goes no further in any other.
fn cells_in_view(cells: [Rect], views: [Rect]) -> List<Rect> {
  proved require are_cells(cells)
  claim every x: Int, y: Int {
    any_has(result, x, y) == (any_has(cells, x, y) and any_has(views, x, y))
  }

  decreases cells.size

  if cells.is_empty() { return [] }

  // A bar is a view that reaches across all these columns, so it has every cell on its lines.
  columns = extent(cells)
  var parts = slice(views, columns.left, columns.right, [])
  var (seen, unseen) = split_by_lines(cells, barred_lines(parts, columns))
  if cells.size == 1 or parts.all(part => is_bar(part, columns)) { return seen }

  parts.retain(part => not is_bar(part, columns))
  half = unseen.size / 2
  seen.append(cells_in_view(unseen[..half], parts))
  seen.append(cells_in_view(unseen[half..], parts))
  seen
}

// The cells that are on these lines, and those that aren't.
fn split_by_lines(cells: [Rect], lines: [Span]) -> (List<Rect>, List<Rect>) {
  proved require are_cells(cells) and rows.is_canonical(lines)

  // This limits the depth of `cells_in_view`. A user's program only sees that if it's a claim by
  // itself, and not joined to the next.
  claim result.1.size <= cells.size
  claim are_cells(result.1)
  claim every x: Int, y: Int {
    any_has(result.0, x, y) == (any_has(cells, x, y) and rows.covers(lines, y))
      and any_has(result.1, x, y) == (any_has(cells, x, y) and not rows.covers(lines, y))
  }

  var on = List<Rect>(), off = List<Rect>()
  for cell in cells {
    if rows.has(lines, cell.top) { on.push(cell) } else { off.push(cell) }
  }

  (on, off)
}

// The claims above are written in terms of these definitions, which are never compiled.

// Whether (x, y) is a corner of the region or of the clear space, and points between its neighbors
// at x + dx and y + dy. Each of dx and dy is 1 or -1.
pub spec fn Region.is_corner(self, x: Int, y: Int, dx: Int, dy: Int) -> Bool {
  @covers(x + dx, y) != @covers(x, y) and @covers(x, y + dy) != @covers(x, y)
}

// Whether two cells are corners of the same space that point at each other, within the margins.
pub spec fn Region.are_facing(
  self,
  x: Int,
  y: Int,
  other_x: Int,
  other_y: Int,
  horizontal: Int,
  vertical: Int,
) -> Bool {
  (dx, dy) = (if x < other_x { 1 } else { -1 }, if y < other_y { 1 } else { -1 })
  @covers(x, y) == @covers(other_x, other_y)
    and @is_corner(x, y, dx, dy)
    and @is_corner(other_x, other_y, -dx, -dy)
    and 1 <= max(x - other_x, other_x - x) <= horizontal
    and 1 <= max(y - other_y, other_y - y) <= vertical
}

pub spec fn Region.faces_a_corner(self, x: Int, y: Int, horizontal: Int, vertical: Int) -> Bool {
  any other_x: Int, other_y: Int { @are_facing(x, y, other_x, other_y, horizontal, vertical) }
}

// Whether a path with no detour joins two cells, and is all in the region or all clear. It can be
// walked from either end.
pub spec fn Region.joins_directly(self, x: Int, y: Int, to_x: Int, to_y: Int) -> Bool {
  decreases max(x - to_x, to_x - x) + max(y - to_y, to_y - y)

  (dx, dy) = (if x < to_x { 1 } else { -1 }, if y < to_y { 1 } else { -1 })
  @covers(x, y) == @covers(to_x, to_y)
    and ((x == to_x and y == to_y)
      or (x != to_x
        and (@joins_directly(x + dx, y, to_x, to_y) or @joins_directly(x, y, to_x - dx, to_y)))
      or (y != to_y
        and (@joins_directly(x, y + dy, to_x, to_y) or @joins_directly(x, y, to_x, to_y - dy))))
}

spec fn Region.has_corner(self, space: Space, way: Direction, x: Int, y: Int) -> Bool {
  @covers(x, y) == space.is_filled and @is_corner(x, y, way.dx, way.dy)
}

// Whether (x, y) is on the side that a corner points to, and within the margins.
spec fn Direction.sees(
  self,
  corner_x: Int,
  corner_y: Int,
  x: Int,
  y: Int,
  horizontal: Int,
  vertical: Int,
) -> Bool {
  1 <= (if @dx > 0 { x - corner_x } else { corner_x - x }) <= horizontal
    and 1 <= (if @dy > 0 { y - corner_y } else { corner_y - y }) <= vertical
}

// Whether (x, y) is a corner that points this way, and faces another.
spec fn Region.faces(self, way: Direction, x: Int, y: Int, horizontal: Int, vertical: Int) -> Bool {
  any other_x: Int, other_y: Int {
    (x < other_x) == (way.dx > 0)
      and (y < other_y) == (way.dy > 0)
      and @are_facing(x, y, other_x, other_y, horizontal, vertical)
  }
}

spec fn are_cells(rects: [Rect]) -> Bool {
  every rect in rects { rect.right == rect.left + 1 and rect.bottom == rect.top + 1 }
}
