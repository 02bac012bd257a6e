// Rounds a region out to whole tiles, which lie side by side with a corner at (0, 0).

part of regions

// Every tile of this size that has at least one of the region's cells. A width or height of 0 acts
// as 1, which leaves that direction as it is. It's refused if any of those tiles leaves the grid.
pub fn Region.rounded_out(self, width: Int, height: Int) -> Region fails Refusal {
  if width < 0 or height < 0 { fail :inverted }

  // Growing by nothing joins up the slivers that the bands cut a tall shape into.
  rects = @grown_rects(0, 0)
  Region.of_all(rects.map(rect => tiles_under(rect, max(width, 1), max(height, 1))))
}

// The block of tiles that have a rectangle's cells.
fn tiles_under(rect: Rect, width: Int, height: Int) -> Rect fails Refusal {
  proved require not rect.is_empty() and width > 0 and height > 0

  Rect(
    rect.left - rect.left.floor_mod(width),
    rect.top - rect.top.floor_mod(height),
    rect.right.round_up(width),
    rect.bottom.round_up(height),
  )
}
