// Lemmas about corners. None of this is compiled.

part of regions

// A corner differs from a neighbor on its own line, so it's in a band. It also differs from one on
// the next line, so that isn't in the same band.
proof fn corner_is_on_outer_line(
  region: Region,
  at: Int,
  space: Space,
  way: Corner,
  x: Int,
  y: Int,
) {
  require 0 <= at < region.bands.size

  spec band = region.bands[at]

  require region.gap_start(at) <= y < band.bottom and region.has_corner(space, way, x, y)

  claim y == if way.is_bottom { band.bottom - 1 } else { band.top }

  prove band.top <= y
  prove every line in band.top..band.bottom {
    region.covers(x, line) == rows.covers(region.row(band), x)
  }
}

proof fn row_changes_at_span_ends(row: [Span], way: Corner, space: Space, x: Int) {
  require rows.is_canonical(row)
  claim (any span in row { x == corner_column(span, way, space) })
    == (rows.covers(row, x) == space.is_filled and rows.covers(row, x + way.dx) != space.is_filled)

  prove every span in row {
    rows.covers(row, span.left)
      and rows.covers(row, span.right - 1)
      and not rows.covers(row, span.left - 1)
      and not rows.covers(row, span.right)
  }
}

// `others` are the corners that point the opposite way.
proof fn facing_corners_are_seen(
  region: Region,
  space: Space,
  way: Corner,
  others: [Rect],
  x: Int,
  y: Int,
  horizontal: Int,
  vertical: Int,
) {
  spec back = way.opposite()

  require are_cells(others)
  require every other_x: Int, other_y: Int {
    any_has(others, other_x, other_y) == region.has_corner(space, back, other_x, other_y)
  }

  spec is_seen = any other in others {
    back.sees(other.left, other.top, x, y, horizontal, vertical)
  }

  claim (region.covers(x, y) == space.is_filled and region.faces(way, x, y, horizontal, vertical))
    == (region.has_corner(space, way, x, y) and is_seen)

  if region.covers(x, y) != space.is_filled { return }
  prove every other_x: Int, other_y: Int {
    ((x < other_x) == way.is_right
        and (y < other_y) == way.is_bottom
        and region.are_facing(x, y, other_x, other_y, horizontal, vertical))
      == (region.has_corner(space, way, x, y)
        and region.has_corner(space, back, other_x, other_y)
        and back.sees(other_x, other_y, x, y, horizontal, vertical))
  } by {
    cases way
  }

  if others.first_where(other => back.sees(other.left, other.top, x, y, horizontal, vertical))
      is some(found) {
    prove found.has(found.left, found.top) and any_has(others, found.left, found.top)
    prove region.has_corner(space, back, found.left, found.top)
    prove if region.has_corner(space, way, x, y) {
      region.are_facing(x, y, found.left, found.top, horizontal, vertical)
    }
  }
}
