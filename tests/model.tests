// A plain version of a region, as a set of cells. It's written from SPEC.md, and uses nothing of
// the package's but the fields of a Rect.

import regions { Rect, Region }

pub type Cells = Set<(Int, Int)>

// Generated rectangles are kept on a small grid, so that they often touch and overlap.
pub type Position = Int where -5 <= it <= 5
pub type Length = Int where 0 <= it <= 6
pub data Patch { x: Position, y: Position, width: Length, height: Length }

pub fn Patch.rect(self) -> Rect {
  Rect { left: @x, top: @y, right: @x + @width, bottom: @y + @height }
}

// Painting patches and erasing others makes shapes with holes and separate pieces.
pub type Stroke = paint(Patch) | erase(Patch)

pub fn cells_of(rect: Rect) -> Cells {
  var cells = Cells()
  for y in rect.top..rect.bottom {
    for x in rect.left..rect.right { cells.add((x, y)) }
  }

  cells
}

// Draws the same shape with the package and with the model.
pub fn draw(strokes: [Stroke]) -> (Region, Cells) {
  var region = Region.empty(), cells = Cells()
  for stroke in strokes {
    match stroke {
      :paint(patch) => {
        region = region.union(Region.of(patch.rect()))
        cells = cells.union(cells_of(patch.rect()))
      }
      :erase(patch) => {
        region = region.difference(Region.of(patch.rect()))
        cells = cells.difference(cells_of(patch.rect()))
      }
    }
  }

  (region, cells)
}

// The runs of cells on one line, as pairs of left and right edges.
fn runs(cells: Cells, y: Int) -> List<(Int, Int)> {
  lefts = cells.filter(((x, line)) => line == y and not cells.has((x - 1, y))).map(cell => cell.0)
  rights = cells.filter(((x, line)) => line == y and not cells.has((x + 1, y))).map(cell => cell.0)
  ends = rights.sorted()
  var found = List<(Int, Int)>()
  for at, left in lefts.sorted() { found.push((left, ends[at] + 1)) }
  found
}

// The rectangles that SPEC.md asks for: a band lasts for as long as its lines have the same runs.
pub fn canonical_rects(cells: Cells) -> List<Rect> {
  var rects = List<Rect>()
  for top in Set.of(cells.map(cell => cell.1)).keys().sorted() {
    row = runs(cells, top)
    if row == runs(cells, top - 1) { continue }
    var bottom = top + 1
    while runs(cells, bottom) == row { bottom += 1 }
    for (left, right) in row { rects.push(Rect { left, top, right, bottom }) }
  }

  rects
}

pub fn grow(cells: Cells, horizontal: Int, vertical: Int) -> Cells {
  var grown = Cells()
  for (x, y) in cells {
    for dy in -vertical..=vertical {
      for dx in -horizontal..=horizontal { grown.add((x + dx, y + dy)) }
    }
  }

  grown
}
