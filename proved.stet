// Laws about several calls. This file is only here for its proofs, and users can't import it.

import ./regions {
  Rect, Region, Window, are_apart, is_on_grid, max_coordinate, count_disjoint_union,
  count_rectangle, cells_share_their_tile, same_cells_same_region, nearby_cells_are_joined,
  passing_cell_is_not_crowded, is_crowded,
}

pub proof fn same_cells_have_identical_rects(a: Region, b: Region) {
  require every x: Int, y: Int { a.covers(x, y) == b.covers(x, y) }
  claim a == b and a.rects() == b.rects()

  same_cells_same_region(a, b)
}

// If a move is allowed, so is the move back, and it restores the region.
pub fn move_and_return(region: Region, dx: Int, dy: Int) -> Region {
  claim succeeds and result == region

  // Without this, the claim above would say nothing of an offset that can't be negated.
  claim never panics

  moved = region.moved(dx, dy) catch _ { return region }

  // No Int undoes the lowest offset, but only an empty region can move that far.
  back = if min(dx, dy) == Int.min_value() { moved } else { moved.moved(-dx, -dy) }
  proof same_cells_same_region(back, region)
  back
}

// Growing never loses a cell, and never reaches further past the bounds than the margins.
pub fn grow_within_bounds(region: Region, horizontal: Int, vertical: Int) -> Region {
  claim if succeeds {
    every x: Int, y: Int {
      if region.covers(x, y) { result.covers(x, y) }
    }
  }

  claim if succeeds and region.bounds() is some(bounds) {
    every x: Int, y: Int {
      if result.covers(x, y) {
        bounds.left - horizontal <= x < bounds.right + horizontal
          and bounds.top - vertical <= y < bounds.bottom + vertical
      }
    }
  }

  region.grown(horizontal, vertical)
}

// The laws of set algebra hold of the rectangles, and not just of the cells. Any other law follows
// in the same way as these.
pub fn obeys_set_algebra(a: Region, b: Region, c: Region) -> Bool {
  claim result

  are_equal(a.union(b), b.union(a))
    and are_equal(a.union(b).union(c), a.union(b.union(c)))
    and are_equal(a.intersection(b.union(c)), a.intersection(b).union(a.intersection(c)))
    and are_equal(a.difference(b.union(c)), a.difference(b).intersection(a.difference(c)))
}

fn are_equal(a: Region, b: Region) -> Bool {
  proved require every x: Int, y: Int { a.covers(x, y) == b.covers(x, y) }
  claim result

  proof same_cells_same_region(a, b)
  a == b
}

// `area` counts the cells on the grid, and there are no others for it to miss.
pub proof fn no_cell_is_off_the_grid(region: Region, x: Int, y: Int) {
  claim if region.has(x, y) { is_on_grid(x, y) }
}

// Every region is made of disjoint rectangles, so these two laws decide its area, with no need to
// trust how the claim on `area` counts.
pub proof fn rectangle_has_its_area(rect: Rect) {
  claim Region.of(rect).area() == rect.width() * rect.height()

  count_rectangle(Region.of(rect), rect)
}

pub proof fn disjoint_areas_add_up(a: Region, b: Region) {
  require every x: Int, y: Int { not (a.covers(x, y) and b.covers(x, y)) }
  claim a.union(b).area() == a.area() + b.area()

  count_disjoint_union(a.union(b), a, b, max_coordinate)
}

// What's been shrunk can always be grown back, and that never spills out of the region.
pub fn shrink_and_regrow(region: Region, horizontal: Int, vertical: Int) -> Region {
  claim succeeds == (horizontal >= 0 and vertical >= 0)
  claim if succeeds {
    every x: Int, y: Int {
      if result.covers(x, y) { region.covers(x, y) }
    }
  }

  region.shrunk(horizontal, vertical).grown(horizontal, vertical)
}

// A wire that's large enough is never reported, whatever else is on its layer.
pub fn check_with_wide_wire(others: Region, wire: Rect) -> Region {
  claim succeeds and every x: Int, y: Int {
    if wire.has(x, y) { not result.covers(x, y) }
  }

  layer = others.union(Region.of(wire))
  spec window = Window { left: wire.left, top: wire.top, right: wire.right, bottom: wire.bottom }
  prove if not wire.is_empty() {
    window.is_sized(wire.width(), wire.height()) and layer.fills(window)
  }

  layer.narrow_parts(wire.width(), wire.height())
}

// Two nets that are apart are never taken for one piece, which would hide that they crowd each
// other.
pub fn split_two_nets(a: Region, b: Region) -> List<Region> {
  claim if are_apart(a, b) {
    every piece in result {
      piece.intersection(a).is_empty() or piece.intersection(b).is_empty()
    }
  }

  pieces = a.union(b).pieces()
  prove if are_apart(a, b) {
    every piece in pieces {
      piece.divides_into(piece.intersection(a), piece.intersection(b))
    }
  }

  pieces
}

// If a layer passes, any two of its cells that are within the margins are joined by metal with no
// detour, so it has no near miss anywhere.
pub fn passes_spacing(layer: Region, horizontal: Int, vertical: Int) -> Bool {
  claim succeeds == (horizontal >= 0 and vertical >= 0)
  claim every x: Int, y: Int, to_x: Int, to_y: Int {
    if succeeds
        and result
        and layer.covers(x, y)
        and layer.covers(to_x, to_y)
        and Window.around(x, y, horizontal, vertical).has(to_x, to_y) {
      layer.joins_directly(x, y, to_x, to_y)
    }
  } by {
    nearby_cells_are_joined(layer, x, y, to_x, to_y, horizontal, vertical)
  }

  layer.narrow_gaps(horizontal, vertical).is_empty()
    and layer.close_corners(horizontal, vertical).is_empty()
}

// The same goes for the clear space, so metal is never pinched between two clear cells.
pub fn passes_width(layer: Region, horizontal: Int, vertical: Int) -> Bool {
  claim succeeds == (horizontal >= 0 and vertical >= 0)
  claim every x: Int, y: Int, to_x: Int, to_y: Int {
    if succeeds
        and result
        and not layer.covers(x, y)
        and not layer.covers(to_x, to_y)
        and Window.around(x, y, horizontal, vertical).has(to_x, to_y) {
      layer.joins_directly(x, y, to_x, to_y)
    }
  } by {
    nearby_cells_are_joined(layer, x, y, to_x, to_y, horizontal, vertical)
  }

  layer.narrow_parts(horizontal, vertical).is_empty()
    and layer.thin_joints(horizontal, vertical).is_empty()
}

// A layer that has no narrow gaps and no close corners has no crowded cells either.
pub fn passing_layer_is_not_crowded(layer: Region, horizontal: Int, vertical: Int) -> Bool {
  claim if horizontal >= 0 and vertical >= 0 { succeeds and result }

  if not (layer.narrow_gaps(horizontal, vertical).is_empty()
      and layer.close_corners(horizontal, vertical).is_empty()) {
    return true
  }

  prove every x: Int, y: Int { not is_crowded(layer.pieces(), x, y, horizontal, vertical) } by {
    passing_cell_is_not_crowded(layer, layer.pieces(), x, y, horizontal, vertical)
  }

  layer.crowded_cells(horizontal, vertical).is_empty()
}

// Rounding out never loses a cell, which would leave stale pixels on the screen.
pub fn round_out_damage(damage: Region, width: Int, height: Int) -> Region {
  claim if succeeds {
    every x: Int, y: Int {
      if damage.covers(x, y) { result.covers(x, y) }
    }
  }

  damage.rounded_out(width, height)
}

// No tile is sent in part, or for nothing. This finds a tile by its number, with no need to trust
// how the claims on `rounded_out` divide.
pub fn round_out_tile(damage: Region, width: Int, height: Int, column: Int, row: Int) -> Region {
  spec columns = max(width, 1)
  spec lines = max(height, 1)
  spec tile = Window {
    left: column * columns,
    top: row * lines,
    right: (column + 1) * columns,
    bottom: (row + 1) * lines,
  }

  claim if succeeds {
    if damage.avoids(tile) { result.avoids(tile) } else { result.fills(tile) }
  }

  prove every x: Int, y: Int {
    if tile.has(x, y) { Window.tile_at(x, y, width, height) == tile }
  }

  damage.rounded_out(width, height)
}

// What's been rounded out can always be rounded out again to the same size, and that changes
// nothing.
pub fn round_out_twice(region: Region, width: Int, height: Int) -> Bool {
  claim succeeds and result

  once = region.rounded_out(width, height) catch _ { return true }
  prove every x: Int, y: Int {
    if once.covers(x, y) { Window.tile_at(x, y, width, height).fits_grid() }
  } by {
    cells_share_their_tile(x, y, width, height)
  }

  twice = once.rounded_out(width, height)
  are_equal(twice, once)
}
