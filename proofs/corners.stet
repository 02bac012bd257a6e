// Lemmas about corners. None of this is compiled.

part of regions

// `others` are the corners that point the opposite way.
proof fn facing_corners_are_seen(
  region: Region,
  space: Space,
  way: Direction,
  others: [Rect],
  x: Int,
  y: Int,
  horizontal: Int,
  vertical: Int,
) {
  spec back = way.opposite()

  require are_cells(others)
  require every other_x: Int, other_y: Int {
    any_has(others, other_x, other_y) == region.has_corner(space, back, other_x, other_y)
  }

  spec is_seen = any other in others {
    back.sees(other.left, other.top, x, y, horizontal, vertical)
  }

  claim (region.covers(x, y) == space.is_filled and region.faces(way, x, y, horizontal, vertical))
    == (region.has_corner(space, way, x, y) and is_seen)

  if region.covers(x, y) != space.is_filled { return }
  prove every other_x: Int, other_y: Int {
    ((x < other_x) == (way.dx > 0)
        and (y < other_y) == (way.dy > 0)
        and region.are_facing(x, y, other_x, other_y, horizontal, vertical))
      == (region.has_corner(space, way, x, y)
        and region.has_corner(space, back, other_x, other_y)
        and back.sees(other_x, other_y, x, y, horizontal, vertical))
  }

  if others.first_where(other => back.sees(other.left, other.top, x, y, horizontal, vertical))
      is some(found) {
    prove found.has(found.left, found.top) and any_has(others, found.left, found.top)
  }
}

// Whether the region, or the clear space, has no corners that face each other, and leaves room
// everywhere in the other.
pub spec fn Region.passes(self, is_filled: Bool, horizontal: Int, vertical: Int) -> Bool {
  every x: Int, y: Int {
    if @covers(x, y) == is_filled {
      not @faces_a_corner(x, y, horizontal, vertical)
    } else if is_filled {
      @has_room_outside(x, y, horizontal, vertical)
    } else {
      @has_room_inside(x, y, horizontal, vertical)
    }
  }
}

// The induction steps one cell toward the other. If neither can take a step, they're corners that
// face each other, or else they're in line and what's between them is narrow.
internal proof fn nearby_cells_are_joined(
  region: Region,
  x: Int,
  y: Int,
  to_x: Int,
  to_y: Int,
  horizontal: Int,
  vertical: Int,
) {
  spec is_filled = region.covers(x, y)

  require fits_int(x) and fits_int(y) and fits_int(to_x) and fits_int(to_y)
  require region.passes(is_filled, horizontal, vertical) and region.covers(to_x, to_y) == is_filled
  require Window.around(x, y, horizontal, vertical).has(to_x, to_y)

  claim region.joins_directly(x, y, to_x, to_y)

  decreases max(x - to_x, to_x - x) + max(y - to_y, to_y - y)

  (dx, dy) = (if x < to_x { 1 } else { -1 }, if y < to_y { 1 } else { -1 })
  if x != to_x and region.covers(x + dx, y) == is_filled {
    nearby_cells_are_joined(region, x + dx, y, to_x, to_y, horizontal, vertical)
  } else if y != to_y and region.covers(x, y + dy) == is_filled {
    nearby_cells_are_joined(region, x, y + dy, to_x, to_y, horizontal, vertical)
  } else if x != to_x and region.covers(to_x - dx, to_y) == is_filled {
    nearby_cells_are_joined(region, x, y, to_x - dx, to_y, horizontal, vertical)
  } else if y != to_y and region.covers(to_x, to_y - dy) == is_filled {
    nearby_cells_are_joined(region, x, y, to_x, to_y - dy, horizontal, vertical)
  } else if x != to_x and y != to_y {
    prove region.faces_a_corner(x, y, horizontal, vertical)
  } else if x != to_x or y != to_y {
    (next_x, next_y) = if x != to_x { (x + dx, y) } else { (x, y + dy) }
    prove if is_filled {
      not region.has_room_outside(next_x, next_y, horizontal, vertical)
    } else {
      not region.has_room_inside(next_x, next_y, horizontal, vertical)
    }
  }
}

spec fn fits_int(n: Int) -> Bool { Int.min_value() <= n <= Int.max_value() }

// What `pieces` claims of its answer, apart from its order and that each is connected.
pub spec fn Region.is_split_into(self, pieces: [Region]) -> Bool {
  (every x: Int, y: Int {
    @covers(x, y) == any piece in pieces { piece.covers(x, y) }
  })
    and every j in 0..pieces.size {
      every i in 0..j { are_apart(pieces[i], pieces[j]) }
    }
}

proof fn neighbor_shares_piece(
  region: Region,
  pieces: [Region],
  k: Int,
  x: Int,
  y: Int,
  to_x: Int,
  to_y: Int,
) {
  require region.is_split_into(pieces) and 0 <= k < pieces.size
  require region.covers(x, y) and region.covers(to_x, to_y)
  require max(x - to_x, to_x - x) + max(y - to_y, to_y - y) <= 1
  claim pieces[k].covers(x, y) == pieces[k].covers(to_x, to_y)
}

proof fn joined_cells_share_piece(
  region: Region,
  pieces: [Region],
  k: Int,
  x: Int,
  y: Int,
  to_x: Int,
  to_y: Int,
) {
  require region.is_split_into(pieces) and 0 <= k < pieces.size
  require region.covers(x, y) and region.joins_directly(x, y, to_x, to_y)
  claim pieces[k].covers(x, y) == pieces[k].covers(to_x, to_y)

  decreases max(x - to_x, to_x - x) + max(y - to_y, to_y - y)

  (dx, dy) = (if x < to_x { 1 } else { -1 }, if y < to_y { 1 } else { -1 })
  if x != to_x and region.joins_directly(x + dx, y, to_x, to_y) {
    neighbor_shares_piece(region, pieces, k, x, y, x + dx, y)
    joined_cells_share_piece(region, pieces, k, x + dx, y, to_x, to_y)
  } else if y != to_y and region.joins_directly(x, y + dy, to_x, to_y) {
    neighbor_shares_piece(region, pieces, k, x, y, x, y + dy)
    joined_cells_share_piece(region, pieces, k, x, y + dy, to_x, to_y)
  } else if x != to_x and region.joins_directly(x, y, to_x - dx, to_y) {
    neighbor_shares_piece(region, pieces, k, to_x, to_y, to_x - dx, to_y)
    joined_cells_share_piece(region, pieces, k, x, y, to_x - dx, to_y)
  } else if y != to_y {
    neighbor_shares_piece(region, pieces, k, to_x, to_y, to_x, to_y - dy)
    joined_cells_share_piece(region, pieces, k, x, y, to_x, to_y - dy)
  }
}

internal proof fn passing_cell_is_not_crowded(
  region: Region,
  pieces: [Region],
  x: Int,
  y: Int,
  horizontal: Int,
  vertical: Int,
) {
  require region.is_split_into(pieces) and region.passes(true, horizontal, vertical)
  claim not is_crowded(pieces, x, y, horizontal, vertical)

  prove every k in 0..pieces.size {
    every to_x: Int, to_y: Int {
      if region.covers(x, y)
          and pieces[k].covers(to_x, to_y)
          and Window.around(x, y, horizontal, vertical).has(to_x, to_y) {
        pieces[k].covers(x, y)
      }
    }
  } by {
    nearby_cells_are_joined(region, x, y, to_x, to_y, horizontal, vertical)
    joined_cells_share_piece(region, pieces, k, x, y, to_x, to_y)
  }
}
