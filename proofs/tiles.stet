// Lemmas about tiles. None of this is compiled.

part of regions

proof fn edges_round_to_tiles(low: Coordinate, high: Coordinate, size: Int) {
  require 0 < size <= Int.max_value()
  claim low - low.floor_mod(size) == tile_start(low, size)
  claim high.round_up(size) == tile_start(high - 1, size) + size
}

// Tiles never overlap. So a cell is between the tiles of a rectangle's corners just if its own tile
// overlaps the rectangle.
proof fn tile_lines_up_with_corners(rect: Rect, x: Int, y: Int, width: Int, height: Int) {
  require width > 0 and height > 0 and not rect.is_empty()

  spec tile = Window.tile_at(x, y, width, height)
  spec first = Window.tile_at(rect.left, rect.top, width, height)
  spec last = Window.tile_at(rect.right - 1, rect.bottom - 1, width, height)
  claim (first.left <= x < last.right) == (rect.left < tile.right and tile.left < rect.right)
  claim (first.top <= y < last.bottom) == (rect.top < tile.bottom and tile.top < rect.bottom)
  claim if rect.has(x, y) and corner_tiles_fit(rect, width, height) { tile.fits_grid() }
}

proof fn corner_tiles_decide_fit(region: Region, rects: [Rect], width: Int, height: Int) {
  require width > 0 and height > 0 and none_empty(rects)
  require every x: Int, y: Int { any_has(rects, x, y) == region.covers(x, y) }
  claim (every rect in rects { corner_tiles_fit(rect, width, height) }) == every x: Int, y: Int {
    if region.covers(x, y) { Window.tile_at(x, y, width, height).fits_grid() }
  }

  // A corner is one of the region's cells, so only the other direction needs help.
  if rects.all(rect => corner_tiles_fit(rect, width, height)) {
    prove every x: Int, y: Int {
      if region.covers(x, y) { Window.tile_at(x, y, width, height).fits_grid() }
    } by {
      if rects.first_where(rect => rect.has(x, y)) is some(found) {
        tile_lines_up_with_corners(found, x, y, width, height)
      }
    }
  }
}

proof fn blocks_have_the_tiles(
  region: Region,
  rects: [Rect],
  blocks: [Rect],
  x: Int,
  y: Int,
  width: Int,
  height: Int,
) {
  require width > 0 and height > 0 and none_empty(rects) and blocks.size == rects.size
  require every cell_x: Int, cell_y: Int {
    any_has(rects, cell_x, cell_y) == region.covers(cell_x, cell_y)
  }

  require every i, rect in rects { is_block_under(blocks[i], rect, width, height) }

  spec tile = Window.tile_at(x, y, width, height)
  claim any_has(blocks, x, y) == not region.avoids(tile)

  prove every i in 0..rects.size { blocks[i].has(x, y) == tile.overlaps(rects[i]) }

  // The witness is the first cell that the rectangle and the tile share.
  if rects.first_where(rect => tile.overlaps(rect)) is some(found) {
    cell_x = max(found.left, tile.left)
    cell_y = max(found.top, tile.top)
    prove found.has(cell_x, cell_y) and any_has(rects, cell_x, cell_y)
    prove region.covers(cell_x, cell_y) and tile.has(cell_x, cell_y)
  }
}

pub proof fn cells_share_their_tile(x: Int, y: Int, width: Int, height: Int) {
  spec tile = Window.tile_at(x, y, width, height)
  claim tile.has(x, y)
  claim every cell_x: Int, cell_y: Int {
    if tile.has(cell_x, cell_y) { Window.tile_at(cell_x, cell_y, width, height) == tile }
  }
}
