// The checks that find narrow parts and narrow gaps, where a rectangle has no room between two
// sides.

part of regions

// The region's cells that lie in no rectangle of this size that's wholly inside the region. A width
// or height of 0 acts as 1, which sets no limit in that direction.
pub fn Region.narrow_parts(self, width: Int, height: Int) -> Region fails Refusal {
  claim if width < 0 or height < 0 { fails :inverted } else { succeeds }
  claim if succeeds {
    every x: Int, y: Int {
      result.covers(x, y) == (@covers(x, y) and not @has_room_inside(x, y, width, height))
    }
  }

  if width < 0 or height < 0 { fail :inverted }
  bounds = @bounds() else return Region.empty()
  brush = Brush.sized(width, height, :top_left)
  anchors = @anchors_inside(brush)
  prove every x: Int, y: Int {
    anchors.paints(brush, x, y) == @has_room_inside(x, y, width, height)
  } by {
    room_inside_is_painted(self, anchors, brush, x, y, width, height)
  }

  @difference(anchors.painted(brush, bounds))
}

// The cells outside the region that lie in no rectangle of this size that's wholly clear of it,
// which includes notches and small holes. A clear rectangle may reach beyond the grid. A width or
// height of 0 acts as 1.
pub fn Region.narrow_gaps(self, width: Int, height: Int) -> Region fails Refusal {
  claim if width < 0 or height < 0 { fails :inverted } else { succeeds }
  claim if succeeds {
    every x: Int, y: Int {
      result.covers(x, y) == (not @covers(x, y) and not @has_room_outside(x, y, width, height))
    }
  }

  if width < 0 or height < 0 { fail :inverted }

  // There's always room for a cell beyond the bounds, and for any cell if the region is empty.
  prove every x: Int, y: Int {
    if @is_empty() { @has_room_outside(x, y, width, height) }
  } by {
    grips_find_all_room(self, Rect { left: 0, top: 0, right: 0, bottom: 0 }, x, y, width, height)
  }

  bounds = @bounds() else return Region.empty()
  var gaps = Region.of(bounds).difference(self)
  for at, grip in Grip.all {
    invariant every x: Int, y: Int {
      gaps.covers(x, y)
        == (bounds.has(x, y)
          and not @covers(x, y)
          and every done in Grip.all[..at] { not @has_room_by(done, bounds, x, y, width, height) })
    }

    brush = Brush.sized(width, height, grip)
    anchors = @anchors_outside(brush, grip.anchors_to_try(brush, bounds))
    prove every x: Int, y: Int {
      anchors.paints(brush, x, y) == @has_room_by(grip, bounds, x, y, width, height)
    } by {
      room_outside_is_painted(self, anchors, grip, bounds, x, y, width, height)
    }

    gaps = gaps.difference(anchors.painted(brush, bounds))
  }

  prove every x: Int, y: Int {
    gaps.covers(x, y) == (not @covers(x, y) and not @has_room_outside(x, y, width, height))
  } by {
    grips_find_all_room(self, bounds, x, y, width, height)
  }

  gaps
}

// An anchor has to be on the grid. So a brush that hangs over the left of the bounds is held by a
// right corner, and one that hangs over the top by a bottom corner. Only a strip needs trying for
// those.
fn Grip.anchors_to_try(self, brush: Brush, bounds: Rect) -> Rect {
  var anchors = bounds
  if @is_right {
    anchors.right = moved_within(bounds.left, brush.left, bounds.left, bounds.right)
  }

  if @is_bottom {
    anchors.bottom = moved_within(bounds.top, brush.up, bounds.top, bounds.bottom)
  }

  anchors
}

// The claims above are written in terms of these definitions, which are never compiled.

// Whether (x, y) is in a rectangle of this size that's wholly inside the region.
pub spec fn Region.has_room_inside(self, x: Int, y: Int, width: Int, height: Int) -> Bool {
  any window: Window {
    window.is_sized(width, height) and window.has(x, y) and @fills(window)
  }
}

// Whether (x, y) is in a rectangle of this size that's wholly clear of the region.
pub spec fn Region.has_room_outside(self, x: Int, y: Int, width: Int, height: Int) -> Bool {
  any window: Window {
    window.is_sized(width, height) and window.has(x, y) and @avoids(window)
  }
}
