// Windows, in which the claims on shrinking, the checks and rounding out are written. None of this
// is compiled.

part of regions

// A rectangle whose edges have no limits, so it can reach any distance beyond the grid.
pub spec data Window { left: Int, top: Int, right: Int, bottom: Int }

// The cells that are within these margins of (x, y).
pub spec fn Window.around(x: Int, y: Int, horizontal: Int, vertical: Int) -> Window {
  Window {
    left: x - horizontal,
    top: y - vertical,
    right: x + horizontal + 1,
    bottom: y + vertical + 1,
  }
}

// A width or height of 0 acts as 1.
spec fn Window.sized(left: Int, top: Int, width: Int, height: Int) -> Window {
  Window { left, top, right: left + max(width, 1), bottom: top + max(height, 1) }
}

// The tile of this size that has the cell at (x, y). It may reach beyond the grid.
pub spec fn Window.tile_at(x: Int, y: Int, width: Int, height: Int) -> Window {
  (columns, lines) = (max(width, 1), max(height, 1))
  (left, top) = (tile_start(x, columns), tile_start(y, lines))
  Window { left, top, right: left + columns, bottom: top + lines }
}

// The last multiple of the size that isn't past a column or a line.
spec fn tile_start(position: Int, size: Int) -> Int {
  opaque

  require size > 0
  claim result <= position < result + size

  position.floor_div(size) * size
}

pub spec fn Window.has(self, x: Int, y: Int) -> Bool { @left <= x < @right and @top <= y < @bottom }

pub spec fn Window.is_sized(self, width: Int, height: Int) -> Bool {
  @right - @left == max(width, 1) and @bottom - @top == max(height, 1)
}

pub spec fn Window.fits_grid(self) -> Bool {
  is_on_grid(@left, @top) and is_on_grid(@right - 1, @bottom - 1)
}

spec fn Window.lies_within(self, rect: Rect) -> Bool {
  rect.left <= @left and @right <= rect.right and rect.top <= @top and @bottom <= rect.bottom
}

spec fn Window.overlaps(self, rect: Rect) -> Bool {
  rect.left < @right and @left < rect.right and rect.top < @bottom and @top < rect.bottom
}

// Whether the region has all of a window's cells. `every` only goes as far as an Int does, so this
// says itself that the window is on the grid.
pub spec fn Region.fills(self, window: Window) -> Bool {
  is_on_grid(window.left, window.top)
    and is_on_grid(window.right - 1, window.bottom - 1)
    and every x: Int, y: Int {
      if window.has(x, y) { @covers(x, y) }
    }
}

// Whether the region has none of a window's cells.
pub spec fn Region.avoids(self, window: Window) -> Bool {
  every x: Int, y: Int {
    if window.has(x, y) { not @covers(x, y) }
  }
}
