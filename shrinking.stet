// Shrinks a region, by finding where a brush fits inside it.

part of regions

// Keeps just the cells for which every cell within the margins is in the region. Everything beyond
// the grid is clear, so this eats in from the grid's edge too.
pub fn Region.shrunk(self, horizontal: Int, vertical: Int) -> Region fails Refusal {
  claim if horizontal < 0 or vertical < 0 { fails :negative_margin } else { succeeds }
  claim if succeeds {
    every x: Int, y: Int {
      result.covers(x, y) == @fills(Window.around(x, y, horizontal, vertical))
    }
  }

  if horizontal < 0 or vertical < 0 { fail :negative_margin }
  @anchors_inside(Brush.centered(horizontal, vertical))
}
