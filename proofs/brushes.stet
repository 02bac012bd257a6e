// Lemmas about brushes. None of this is compiled.

part of regions

proof fn strokes_paint(
  region: Region,
  rects: [Rect],
  strokes: [Rect],
  brush: Brush,
  clip: Rect,
  x: Int,
  y: Int,
) {
  require none_empty(rects) and strokes.size == rects.size
  require every cell_x: Int, cell_y: Int {
    any_has(rects, cell_x, cell_y) == region.covers(cell_x, cell_y)
  }

  require every i, rect in rects {
    strokes[i].has(x, y) == (clip.has(x, y) and brush.reaches(rect, x, y))
  }

  claim any_has(strokes, x, y) == (clip.has(x, y) and region.paints(brush, x, y))

  // The witness is the rectangle's cell that's nearest to (x, y).
  if rects.first_where(rect => brush.reaches(rect, x, y)) is some(found) {
    anchor_x = max(found.left, min(x, found.right - 1))
    anchor_y = max(found.top, min(y, found.bottom - 1))
    prove found.has(anchor_x, anchor_y) and any_has(rects, anchor_x, anchor_y)
    prove region.covers(anchor_x, anchor_y) and brush.at(anchor_x, anchor_y).has(x, y)
  }
}

proof fn filled_window_is_in_bounds(region: Region, bounds: Rect, window: Window) {
  require region.lies_within(bounds) and window.left < window.right and window.top < window.bottom
  require region.fills(window)
  claim window.lies_within(bounds)

  prove region.covers(window.left, window.top)
    and region.covers(window.right - 1, window.bottom - 1)
}
