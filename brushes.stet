// Finds where a rectangle fits, and what it covers there. Shrinking, narrow parts, narrow gaps and
// crowded cells are made of these.

part of regions

// A rectangle that's held by one of its cells, the anchor, and reaches this far from it each way.
// It can be larger than the grid.
data Brush { left: Int, up: Int, right: Int, down: Int }
  where left >= 0 and up >= 0 and right >= 0 and down >= 0

fn Brush.centered(horizontal: Int, vertical: Int) -> Brush {
  proved require horizontal >= 0 and vertical >= 0

  Brush { left: horizontal, up: vertical, right: horizontal, down: vertical }
}

// Which of a brush's four corner cells is its anchor.
table Grip     | is_right: Bool | is_bottom: Bool {
  top_left     | false          | false
  top_right    | true           | false
  bottom_left  | false          | true
  bottom_right | true           | true
}

// A brush that's held by the cell in one corner. It always has that cell, so a size of 0 acts as 1.
fn Brush.sized(width: Int, height: Int, grip: Grip) -> Brush {
  (columns, lines) = (max(width, 1) - 1, max(height, 1) - 1)
  (left, right) = if grip.is_right { (columns, 0) } else { (0, columns) }
  (up, down) = if grip.is_bottom { (lines, 0) } else { (0, lines) }
  Brush { left, up, right, down }
}

fn Brush.reversed(self) -> Brush { Brush { left: @right, up: @down, right: @left, down: @up } }

// What the brush covers within `clip`, as its anchor goes over a rectangle.
fn Brush.stroke(self, anchors: Rect, clip: Rect) -> Rect {
  claim every x: Int, y: Int {
    result.has(x, y) == (clip.has(x, y) and @reaches(anchors, x, y))
  }

  Rect {
    left: moved_within(anchors.left, -@left, clip.left, clip.right),
    top: moved_within(anchors.top, -@up, clip.top, clip.bottom),
    right: moved_within(anchors.right, @right, clip.left, clip.right),
    bottom: moved_within(anchors.bottom, @down, clip.top, clip.bottom),
  }
}

// What the brush covers within `clip`, as its anchor goes over the region.
fn Region.painted(self, brush: Brush, clip: Rect) -> Region {
  claim every x: Int, y: Int {
    result.covers(x, y) == (clip.has(x, y) and @paints(brush, x, y))
  }

  rects = @joined_rects()
  strokes = rects.map(anchors => brush.stroke(anchors, clip))
  prove every x: Int, y: Int {
    any_has(strokes, x, y) == (clip.has(x, y) and @paints(brush, x, y))
  } by {
    strokes_paint(self, rects, strokes, brush, clip, x, y)
  }

  Region.of_all(strokes)
}

// The anchors within `clip` at which the brush is wholly clear of the region.
fn Region.anchors_outside(self, brush: Brush, clip: Rect) -> Region {
  claim every x: Int, y: Int {
    result.covers(x, y) == (clip.has(x, y) and @avoids(brush.at(x, y)))
  }

  Region.of(clip).difference(@painted(brush.reversed(), clip))
}

// The anchors at which the brush is wholly inside the region.
fn Region.anchors_inside(self, brush: Brush) -> Region {
  claim every x: Int, y: Int { result.covers(x, y) == @fills(brush.at(x, y)) }

  bounds = @bounds() else return Region.empty()
  prove every x: Int, y: Int {
    if @fills(brush.at(x, y)) { brush.at(x, y).lies_within(bounds) }
  } by {
    filled_window_is_in_bounds(self, bounds, brush.at(x, y))
  }

  if brush.left >= bounds.width() - brush.right or brush.up >= bounds.height() - brush.down {
    return Region.empty()
  }

  // From these anchors the brush stays within the bounds, so it only has to miss the gaps.
  inner = Rect {
    left: bounds.left + brush.left,
    top: bounds.top + brush.up,
    right: bounds.right - brush.right,
    bottom: bounds.bottom - brush.down,
  }

  Region.of(bounds).difference(self).anchors_outside(brush, inner)
}

// The cells that the brush covers when its anchor is at (x, y).
spec fn Brush.at(self, x: Int, y: Int) -> Window {
  Window { left: x - @left, top: y - @up, right: x + @right + 1, bottom: y + @down + 1 }
}

spec fn Brush.reaches(self, anchors: Rect, x: Int, y: Int) -> Bool {
  anchors.left - @left <= x < anchors.right + @right
    and anchors.top - @up <= y < anchors.bottom + @down
}

// Whether the brush covers (x, y) when its anchor is at some cell of the region.
spec fn Region.paints(self, brush: Brush, x: Int, y: Int) -> Bool {
  any anchor_x: Int, anchor_y: Int {
    @covers(anchor_x, anchor_y) and brush.at(anchor_x, anchor_y).has(x, y)
  }
}
