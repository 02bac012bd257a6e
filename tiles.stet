// Rounds a region out to whole tiles, which lie side by side with a corner at (0, 0).

part of regions

// Every tile of this size that has at least one of the region's cells. A width or height of 0 acts
// as 1, which leaves that direction as it is. It's refused if any of those tiles leaves the grid.
pub fn Region.rounded_out(self, width: Int, height: Int) -> Region fails Refusal {
  claim (fails :inverted) == (width < 0 or height < 0)
  claim if width >= 0 and height >= 0 {
    succeeds == every x: Int, y: Int {
      if @covers(x, y) { Window.tile_at(x, y, width, height).fits_grid() }
    }
  }

  claim never (fails :negative_margin)
  claim if succeeds {
    every x: Int, y: Int {
      result.covers(x, y) == not @avoids(Window.tile_at(x, y, width, height))
    }
  }

  if width < 0 or height < 0 { fail :inverted }
  rects = @joined_rects()
  (columns, lines) = (max(width, 1), max(height, 1))
  proof corner_tiles_decide_fit(self, rects, columns, lines)
  blocks = rects.map(rect => tiles_under(rect, columns, lines))
  prove every x: Int, y: Int {
    any_has(blocks, x, y) == not @avoids(Window.tile_at(x, y, width, height))
  } by {
    blocks_have_the_tiles(self, rects, blocks, x, y, columns, lines)
  }

  Region.of_all(blocks)
}

// The block of tiles that have a rectangle's cells.
fn tiles_under(rect: Rect, width: Int, height: Int) -> Rect fails Refusal {
  proved require not rect.is_empty() and width > 0 and height > 0
  claim if corner_tiles_fit(rect, width, height) { succeeds } else { fails :overflow }
  claim if succeeds { is_block_under(result, rect, width, height) }

  proof edges_round_to_tiles(rect.left, rect.right, width)
  proof edges_round_to_tiles(rect.top, rect.bottom, height)
  Rect(
    rect.left - rect.left.floor_mod(width),
    rect.top - rect.top.floor_mod(height),
    rect.right.round_up(width),
    rect.bottom.round_up(height),
  )
}

// The claims above are written in terms of these definitions, which are never compiled.

spec fn corner_tiles_fit(rect: Rect, width: Int, height: Int) -> Bool {
  Window.tile_at(rect.left, rect.top, width, height).fits_grid()
    and Window.tile_at(rect.right - 1, rect.bottom - 1, width, height).fits_grid()
}

// Whether a block reaches from the tile of a rectangle's first cell to the tile of its last.
spec fn is_block_under(block: Rect, rect: Rect, width: Int, height: Int) -> Bool {
  first = Window.tile_at(rect.left, rect.top, width, height)
  last = Window.tile_at(rect.right - 1, rect.bottom - 1, width, height)
  block.left == first.left
    and block.top == first.top
    and block.right == last.right
    and block.bottom == last.bottom
}
