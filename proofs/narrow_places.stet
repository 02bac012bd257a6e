// Lemmas about narrow parts and narrow gaps. None of this is compiled.

part of regions

proof fn room_inside_is_painted(
  region: Region,
  anchors: Region,
  brush: Brush,
  x: Int,
  y: Int,
  width: Int,
  height: Int,
) {
  require brush.left == 0 and brush.up == 0 and brush.at(0, 0).is_sized(width, height)
  require every left: Int, top: Int {
    anchors.covers(left, top) == region.fills(brush.at(left, top))
  }

  claim anchors.paints(brush, x, y) == region.has_room_inside(x, y, width, height)

  prove every window: Window {
    if window.is_sized(width, height) and window.has(x, y) and region.fills(window) {
      anchors.paints(brush, x, y)
    }
  } by {
    prove brush.at(window.left, window.top) == window
  }
}

// Whether `narrow_gaps` tries a window when it holds the brush with this grip.
spec fn Grip.tries(self, window: Window, bounds: Rect) -> Bool {
  holds_end(@is_right, window.left, window.right, bounds.left, bounds.right)
    and holds_end(@is_bottom, window.top, window.bottom, bounds.top, bounds.bottom)
}

spec fn holds_end(is_far_end: Bool, from: Int, to: Int, low: Int, high: Int) -> Bool {
  if is_far_end { from < low < to <= high } else { low <= from < high }
}

spec fn Region.has_room_by(
  self,
  grip: Grip,
  bounds: Rect,
  x: Int,
  y: Int,
  width: Int,
  height: Int,
) -> Bool {
  any window: Window {
    window.is_sized(width, height)
      and window.has(x, y)
      and @avoids(window)
      and grip.tries(window, bounds)
  }
}

proof fn room_outside_is_painted(
  region: Region,
  anchors: Region,
  grip: Grip,
  bounds: Rect,
  x: Int,
  y: Int,
  width: Int,
  height: Int,
) {
  require 0 <= width <= Int.max_value() and 0 <= height <= Int.max_value()

  spec brush = Brush.sized(width, height, grip)

  require every anchor_x: Int, anchor_y: Int {
    anchors.covers(anchor_x, anchor_y)
      == (grip.anchors_to_try(brush, bounds).has(anchor_x, anchor_y)
        and region.avoids(brush.at(anchor_x, anchor_y)))
  }

  claim anchors.paints(brush, x, y) == region.has_room_by(grip, bounds, x, y, width, height)

  prove every window: Window {
    if window.is_sized(width, height)
        and window.has(x, y)
        and region.avoids(window)
        and grip.tries(window, bounds) {
      anchors.paints(brush, x, y)
    }
  } by {
    prove brush.at(window.left + brush.left, window.top + brush.up) == window
  }
}

proof fn grips_find_all_room(
  region: Region,
  bounds: Rect,
  x: Int,
  y: Int,
  width: Int,
  height: Int,
) {
  require region.lies_within(bounds)

  spec is_found = any grip in Grip.all { region.has_room_by(grip, bounds, x, y, width, height) }

  claim region.has_room_outside(x, y, width, height) == (not bounds.has(x, y) or is_found)

  if bounds.has(x, y) {
    prove every window: Window {
      if window.is_sized(width, height) and window.has(x, y) and region.avoids(window) { is_found }
    } by {
      some_grip_finds_room(region, bounds, window, x, y, width, height)
    }
  } else {
    // The witness stretches away from the bounds.
    left = if x < bounds.left { x + 1 - max(width, 1) } else { x }
    top = if y < bounds.top { y + 1 - max(height, 1) } else { y }
    away = Window.sized(left, top, width, height)
    prove away.is_sized(width, height) and away.has(x, y) and region.avoids(away)
  }
}

proof fn some_grip_finds_room(
  region: Region,
  bounds: Rect,
  window: Window,
  x: Int,
  y: Int,
  width: Int,
  height: Int,
) {
  require region.lies_within(bounds) and bounds.has(x, y)
  require window.is_sized(width, height) and window.has(x, y) and region.avoids(window)
  claim any grip in Grip.all { region.has_room_by(grip, bounds, x, y, width, height) }

  // A window that hangs over two opposite sides can slide up to one, and cover the same part of the
  // bounds.
  left = if window.right > bounds.right { max(window.left, bounds.left) } else { window.left }
  top = if window.bottom > bounds.bottom { max(window.top, bounds.top) } else { window.top }
  slid = Window.sized(left, top, width, height)
  grip: Grip = match (left < bounds.left, top < bounds.top) {
    (false, false) => :top_left
    (true, false) => :top_right
    (false, true) => :bottom_left
    (true, true) => :bottom_right
  }

  prove slid.is_sized(width, height)
    and slid.has(x, y)
    and region.avoids(slid)
    and grip.tries(slid, bounds)
}
