// Shrinking, and the checks that find where one layer is too thin or too close to itself.

part of regions

// Keeps just the cells for which every cell within the margins is in the region. Everything beyond
// the grid is clear, so this eats in from the grid's edge too.
pub fn Region.shrunk(self, horizontal: Int, vertical: Int) -> Region fails Refusal {
  claim if horizontal < 0 or vertical < 0 { fails :negative_margin } else { succeeds }
  claim if succeeds {
    every x: Int, y: Int {
      result.covers(x, y) == @fills(Window.around(x, y, horizontal, vertical))
    }
  }

  if horizontal < 0 or vertical < 0 { fail :negative_margin }
  @anchors_inside(Brush.centered(horizontal, vertical))
}

// The region's cells that lie in no rectangle of this size that's wholly inside the region. A width
// or height of 0 acts as 1, which sets no limit in that direction.
pub fn Region.narrow_parts(self, width: Int, height: Int) -> Region fails Refusal {
  claim if width < 0 or height < 0 { fails :inverted } else { succeeds }
  claim if succeeds {
    every x: Int, y: Int {
      result.covers(x, y) == (@covers(x, y) and not @has_room_inside(x, y, width, height))
    }
  }

  if width < 0 or height < 0 { fail :inverted }
  bounds = @bounds() else return Region.empty()
  brush = Brush.sized(width, height, :top_left)
  anchors = @anchors_inside(brush)
  prove every x: Int, y: Int {
    anchors.paints(brush, x, y) == @has_room_inside(x, y, width, height)
  } by {
    room_inside_is_painted(self, anchors, brush, x, y, width, height)
  }

  @difference(anchors.painted(brush, bounds))
}

// The cells outside the region that lie in no rectangle of this size that's wholly clear of it,
// which includes notches and small holes. A clear rectangle may reach beyond the grid. A width or
// height of 0 acts as 1.
pub fn Region.narrow_gaps(self, width: Int, height: Int) -> Region fails Refusal {
  claim if width < 0 or height < 0 { fails :inverted } else { succeeds }
  claim if succeeds {
    every x: Int, y: Int {
      result.covers(x, y) == (not @covers(x, y) and not @has_room_outside(x, y, width, height))
    }
  }

  if width < 0 or height < 0 { fail :inverted }

  // There's always room for a cell beyond the bounds, and for any cell if the region is empty.
  prove every x: Int, y: Int {
    if @is_empty() { @has_room_outside(x, y, width, height) }
  } by {
    corners_find_all_room(self, Rect { left: 0, top: 0, right: 0, bottom: 0 }, x, y, width, height)
  }

  bounds = @bounds() else return Region.empty()
  var gaps = Region.of(bounds).difference(self)
  for at, corner in Corner.all {
    invariant every x: Int, y: Int {
      gaps.covers(x, y)
        == (bounds.has(x, y) and not @covers(x, y) and every done in Corner.all[..at] {
          not @has_room_by(done, bounds, x, y, width, height)
        })
    }

    brush = Brush.sized(width, height, corner)
    anchors = @anchors_outside(brush, corner.anchors_to_try(brush, bounds))
    prove every x: Int, y: Int {
      anchors.paints(brush, x, y) == @has_room_by(corner, bounds, x, y, width, height)
    } by {
      room_outside_is_painted(self, anchors, corner, bounds, x, y, width, height)
    }

    gaps = gaps.difference(anchors.painted(brush, bounds))
  }

  prove every x: Int, y: Int {
    gaps.covers(x, y) == (not @covers(x, y) and not @has_room_outside(x, y, width, height))
  } by {
    corners_find_all_room(self, bounds, x, y, width, height)
  }

  gaps
}

// An anchor has to be on the grid. So a brush that hangs over the left of the bounds is held by a
// right corner, and one that hangs over the top by a bottom corner. Only a strip needs trying for
// those.
fn Corner.anchors_to_try(self, brush: Brush, bounds: Rect) -> Rect {
  var anchors = bounds
  if @is_right {
    anchors.right = moved_within(bounds.left, brush.left, bounds.left, bounds.right)
  }

  if @is_bottom {
    anchors.bottom = moved_within(bounds.top, brush.up, bounds.top, bounds.bottom)
  }

  anchors
}

// The region's cells that are within the margins of a cell of a different piece, with square
// corners as in `grown`. This finds pieces that are too close corner to corner, which `narrow_gaps`
// can miss.
pub fn Region.crowded_cells(self, horizontal: Int, vertical: Int) -> Region fails Refusal {
  claim if horizontal < 0 or vertical < 0 { fails :negative_margin } else { succeeds }
  claim if succeeds {
    every x: Int, y: Int {
      result.covers(x, y) == is_crowded(@pieces(), x, y, horizontal, vertical)
    }
  }

  if horizontal < 0 or vertical < 0 { fail :negative_margin }
  pieces = @pieces()
  bounds = @bounds() else return Region.empty()

  // A cell is always near its own piece, so it's crowded just if it's near two.
  brush = Brush.centered(horizontal, vertical)
  prove every x: Int, y: Int {
    is_crowded(pieces, x, y, horizontal, vertical)
      == (@covers(x, y) and two_paint(pieces, brush, x, y))
  } by {
    crowded_cells_are_painted_twice(pieces, brush, x, y, horizontal, vertical)
  }

  // Uniting the last two halves' coats would make the largest region of all, and nothing needs it.
  half = pieces.size / 2
  (a, b) = (coats(pieces[..half], brush, bounds), coats(pieces[half..], brush, bounds))
  @intersection(a.twice_with(b))
}

// The cells that were painted at least once, and at least twice.
type Coats { once: Region, twice: Region }

// The cells that are painted at least twice, counting the coats of both.
fn Coats.twice_with(self, other: Coats) -> Region {
  @twice.union(other.twice).union(@once.intersection(other.once))
}

// Paints over each piece, and adds up the coats by halves, rather than trying every pair.
fn coats(pieces: [Region], brush: Brush, clip: Rect) -> Coats {
  claim every x: Int, y: Int {
    result.once.covers(x, y)
      == (clip.has(x, y) and any piece in pieces { piece.paints(brush, x, y) })
  }

  claim every x: Int, y: Int {
    result.twice.covers(x, y) == (clip.has(x, y) and two_paint(pieces, brush, x, y))
  }

  decreases pieces.size

  match pieces {
    [] => Coats { once: Region.empty(), twice: Region.empty() }
    [piece] => Coats { once: piece.painted(brush, clip), twice: Region.empty() }
    else => {
      half = pieces.size / 2
      (a, b) = (coats(pieces[..half], brush, clip), coats(pieces[half..], brush, clip))
      twice = a.twice_with(b)
      Coats { once: a.once.union(b.once), twice }
    }
  }
}

// The claims above are written in terms of these definitions, which are never compiled.

// Whether (x, y) is in a rectangle of this size that's wholly inside the region.
pub spec fn Region.has_room_inside(self, x: Int, y: Int, width: Int, height: Int) -> Bool {
  any window: Window {
    window.is_sized(width, height) and window.has(x, y) and @fills(window)
  }
}

// Whether (x, y) is in a rectangle of this size that's wholly clear of the region.
pub spec fn Region.has_room_outside(self, x: Int, y: Int, width: Int, height: Int) -> Bool {
  any window: Window {
    window.is_sized(width, height) and window.has(x, y) and @avoids(window)
  }
}

// Whether one of the pieces has (x, y), and a different one has a cell within these margins of it.
pub spec fn is_crowded(pieces: [Region], x: Int, y: Int, horizontal: Int, vertical: Int) -> Bool {
  any own in 0..pieces.size {
    pieces[own].covers(x, y) and any other in 0..pieces.size {
      other != own and pieces[other].is_near(x, y, horizontal, vertical)
    }
  }
}

spec fn two_paint(pieces: [Region], brush: Brush, x: Int, y: Int) -> Bool {
  any j in 0..pieces.size {
    pieces[j].paints(brush, x, y) and any i in 0..j { pieces[i].paints(brush, x, y) }
  }
}
