// A plain version of a region, as a set of cells. It's written from SPEC.md and the tickets, and
// uses nothing of the package's but the fields of a Rect.

import random
import regions { Placement, Rect, Region }

pub type Cells = Set<(Int, Int)>

// Generated rectangles are kept on a small grid, so that they often touch and overlap.
pub type Position = Int where -5 <= it <= 5
pub type Length = Int where 0 <= it <= 6
pub data Patch { x: Position, y: Position, width: Length, height: Length }

pub fn Patch.rect(self) -> Rect {
  Rect { left: @x, top: @y, right: @x + @width, bottom: @y + @height }
}

// The part of the patch whose edges are at most `limit` from the origin.
pub fn Patch.clipped(self, limit: Int) -> Rect {
  Rect {
    left: @x.clamp(-limit, limit),
    top: @y.clamp(-limit, limit),
    right: (@x + @width).clamp(-limit, limit),
    bottom: (@y + @height).clamp(-limit, limit),
  }
}

// Painting patches and erasing others makes shapes with holes and separate pieces.
pub type Stroke = paint(Patch) | erase(Patch)

// Paints an 8 by 8 square at random, a cell at a time. That makes many more pieces, notches and
// corners that touch than generated strokes do.
pub fn speckles(seed: u64) -> List<Stroke> {
  var rng = random.new(seed), strokes = List<Stroke>()
  density = 1 + rng.below(9)
  for y in -4..4 {
    for x in -4..4 {
      if rng.below(10) < density { strokes.push(:paint(Patch { x, y, width: 1, height: 1 })) }
    }
  }

  strokes
}

pub fn cells_of(rect: Rect) -> Cells {
  var cells = Cells()
  for y in rect.top..rect.bottom {
    for x in rect.left..rect.right { cells.add((x, y)) }
  }

  cells
}

// Draws the same shape with the package and with the model.
pub fn draw(strokes: [Stroke]) -> (Region, Cells) {
  (draw_region(strokes, patch => patch.rect()), draw_cells(strokes, patch => patch.rect()))
}

// `place` says where on the grid each patch goes.
pub fn draw_region(strokes: [Stroke], place: fn(Patch) -> Rect) -> Region {
  var region = Region.empty()
  for stroke in strokes {
    region = match stroke {
      :paint(patch) => region.union(Region.of(place(patch)))
      :erase(patch) => region.difference(Region.of(place(patch)))
    }
  }

  region
}

pub fn draw_cells(strokes: [Stroke], place: fn(Patch) -> Rect) -> Cells {
  var cells = Cells()
  for stroke in strokes {
    cells = match stroke {
      :paint(patch) => cells.union(cells_of(place(patch)))
      :erase(patch) => cells.difference(cells_of(place(patch)))
    }
  }

  cells
}

// The runs of cells on one line, as pairs of left and right edges.
fn runs(cells: Cells, y: Int) -> List<(Int, Int)> {
  lefts = cells.filter(((x, line)) => line == y and not cells.has((x - 1, y))).map(cell => cell.0)
  rights = cells.filter(((x, line)) => line == y and not cells.has((x + 1, y))).map(cell => cell.0)
  ends = rights.sorted()
  var found = List<(Int, Int)>()
  for at, left in lefts.sorted() { found.push((left, ends[at] + 1)) }
  found
}

// The rectangles that SPEC.md asks for: a band lasts for as long as its lines have the same runs.
pub fn canonical_rects(cells: Cells) -> List<Rect> {
  var rects = List<Rect>()
  for top in Set.of(cells.map(cell => cell.1)).keys().sorted() {
    row = runs(cells, top)
    if row == runs(cells, top - 1) { continue }
    var bottom = top + 1
    while runs(cells, bottom) == row { bottom += 1 }
    for (left, right) in row { rects.push(Rect { left, top, right, bottom }) }
  }

  rects
}

pub fn grow(cells: Cells, horizontal: Int, vertical: Int) -> Cells {
  var grown = Cells()
  for (x, y) in cells {
    for dy in -vertical..=vertical {
      for dx in -horizontal..=horizontal { grown.add((x + dx, y + dy)) }
    }
  }

  grown
}

pub fn placement(cells: Cells, rect: Rect) -> Placement {
  wanted = cells_of(rect)
  if not cells.has_any(wanted) {
    :outside
  } else if cells.has_all(wanted) {
    :inside
  } else {
    :across
  }
}

pub fn bounds(cells: Cells) -> Rect? {
  (xs, ys) = (cells.map(cell => cell.0), cells.map(cell => cell.1))
  Rect {
    left: try xs.min(),
    top: try ys.min(),
    right: (try xs.max()) + 1,
    bottom: (try ys.max()) + 1,
  }
}

pub fn shrink(cells: Cells, horizontal: Int, vertical: Int) -> Cells {
  cells.filter(cell => cells.has_all(grow(Set.of([cell]), horizontal, vertical)))
}

// Whether a cell is in some rectangle of this size whose cells all pass a test.
fn has_room(cell: (Int, Int), width: Int, height: Int, passes: fn((Int, Int)) -> Bool) -> Bool {
  offsets = cells_of(Rect { left: 0, top: 0, right: max(width, 1), bottom: max(height, 1) })
  offsets.any(((back, up)) => {
    offsets.all(((dx, dy)) => passes((cell.0 - back + dx, cell.1 - up + dy)))
  })
}

pub fn narrow_parts(cells: Cells, width: Int, height: Int) -> Cells {
  cells.filter(cell => not has_room(cell, width, height, other => cells.has(other)))
}

// This knows nothing of the grid, and tries every cell that's close enough to have no room.
pub fn narrow_gaps(cells: Cells, width: Int, height: Int) -> Cells {
  grow(cells, width, height)
    .difference(cells)
    .filter(cell => not has_room(cell, width, height, other => not cells.has(other)))
}

// Floods out from each cell that no piece has yet, in reading order.
pub fn pieces(cells: Cells) -> List<Cells> {
  var found = List<Cells>()
  for first in cells.keys().sorted_by(((x, y)) => (y, x)) {
    if found.any(piece => piece.has(first)) { continue }
    var piece = Cells(), waiting: List<(Int, Int)> = [first]
    while waiting.pop() is some((x, y)) {
      if not cells.has((x, y)) or piece.has((x, y)) { continue }
      piece.add((x, y))
      waiting.extend([(x - 1, y), (x + 1, y), (x, y - 1), (x, y + 1)])
    }

    found.push(piece)
  }

  found
}

pub fn crowded_cells(cells: Cells, horizontal: Int, vertical: Int) -> Cells {
  var crowded = Cells()
  for piece in pieces(cells) {
    crowded.add_all(grow(piece, horizontal, vertical).intersection(cells).difference(piece))
  }

  crowded
}

// Steps back from a column or a line to the multiple of the size at which its tile starts.
fn tile_start(position: Int, size: Int) -> Int {
  var start = position
  while start % size != 0 { start -= 1 }
  start
}

// This knows nothing of the grid, and adds the whole tile of each cell.
pub fn round_out(cells: Cells, width: Int, height: Int) -> Cells {
  (columns, lines) = (max(width, 1), max(height, 1))
  var rounded = Cells()
  for (x, y) in cells {
    (left, top) = (tile_start(x, columns), tile_start(y, lines))
    for dy in 0..lines {
      for dx in 0..columns { rounded.add((left + dx, top + dy)) }
    }
  }

  rounded
}

// The candidates that are corners of a space, and face another. It tries every pair of corners.
fn facing_corners(
  candidates: Cells,
  horizontal: Int,
  vertical: Int,
  is_in: fn((Int, Int)) -> Bool,
) -> Cells {
  var facing = Cells()
  for (dx, dy) in [(1, 1), (1, -1), (-1, 1), (-1, -1)] {
    these = candidates.filter(
      ((x, y)) => is_in((x, y)) and not is_in((x + dx, y)) and not is_in((x, y + dy))
    )
    those = candidates.filter(
      ((x, y)) => is_in((x, y)) and not is_in((x - dx, y)) and not is_in((x, y - dy))
    )
    facing.add_all(these.filter(((x, y)) => {
      those.any(
        other => 1 <= (other.0 - x) * dx <= horizontal and 1 <= (other.1 - y) * dy <= vertical
      )
    }))
  }

  facing
}

pub fn close_corners(cells: Cells, horizontal: Int, vertical: Int) -> Cells {
  facing_corners(cells, horizontal, vertical, cell => cells.has(cell))
}

// This knows nothing of the grid, and tries every cell that's next to one of the region's.
pub fn thin_joints(cells: Cells, horizontal: Int, vertical: Int) -> Cells {
  facing_corners(grow(cells, 1, 1), horizontal, vertical, cell => not cells.has(cell))
}
