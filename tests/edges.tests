// Generated shapes that lie against the grid's edges and in its corners, compared with the model.

import regions { Rect, Region }
import ./model {
  Cells, Length, Patch, Stroke, bounds, canonical_rects, close_corners, crowded_cells, draw_cells,
  draw_region, grow, narrow_gaps, narrow_parts, pieces, placement, round_out, shrink, speckles,
  thin_joints,
}

// The limits that README.md gives. They're written out so that they don't come from the package.
const lowest = -(1 << 31)
const highest = (1 << 31) - 1

fn fits(cells: Cells) -> Bool {
  cells.all(((x, y)) => lowest <= x < highest and lowest <= y < highest)
}

// Shapes are drawn in a square of this size, at one end of each axis or in its middle.
const side = 8

table Zone | start: Int {
  low      | lowest
  middle   | -side / 2
  high     | highest - side
}

data Site { across: Zone, down: Zone }

// A patch is cut to fit the square, so that many of them end just at its edges.
fn Site.place(self, patch: Patch) -> Rect {
  rect = patch.clipped(side / 2)
  (dx, dy) = (@across.start + side / 2, @down.start + side / 2)
  Rect {
    left: rect.left + dx,
    top: rect.top + dy,
    right: rect.right + dx,
    bottom: rect.bottom + dy,
  }
}

fn Site.draw(self, strokes: [Stroke]) -> (Region, Cells) {
  (draw_region(strokes, patch => @place(patch)), draw_cells(strokes, patch => @place(patch)))
}

test "shapes at the edges combine cell by cell" (
  site: Site,
  first: List<Stroke>,
  second: List<Stroke>,
) {
  (a, cells_a) = site.draw(first)
  (b, cells_b) = site.draw(second)
  expect a.union(b).rects() == canonical_rects(cells_a.union(cells_b))
  expect a.intersection(b).rects() == canonical_rects(cells_a.intersection(cells_b))
  expect a.difference(b).rects() == canonical_rects(cells_a.difference(cells_b))
  expect Region.of_all(a.rects() + b.rects()) == a.union(b)
}

test "a shape at the edges is measured and searched by its cells" (
  site: Site,
  strokes: List<Stroke>,
  probes: List<Patch>,
) {
  (region, cells) = site.draw(strokes)
  expect region.area() == u64(cells.size)
  expect region.bounds() == bounds(cells)
  for rect in probes.map(probe => site.place(probe)) {
    expect region.locate(rect) == placement(cells, rect)
  }

  for y in site.down.start - 1..=site.down.start + side {
    for x in site.across.start - 1..=site.across.start + side {
      expect region.has(x, y) == cells.has((x, y))

      // These would be the same cell if a coordinate were cut to 32 bits.
      expect not region.has(x + (1 << 32), y) and not region.has(x, y - (1 << 32))
    }
  }
}

type Nudge = Int where -3 <= it <= 3

test "a move between edges is refused just when a cell would leave the grid" (
  from: Site,
  to: Site,
  strokes: List<Stroke>,
  nudge_x: Nudge,
  nudge_y: Nudge,
) {
  (region, cells) = from.draw(strokes)
  dx = to.across.start - from.across.start + nudge_x
  dy = to.down.start - from.down.start + nudge_y
  expected = Set.of(cells.map(((x, y)) => (x + dx, y + dy)))
  if fits(expected) {
    expect region.moved(dx, dy).rects() == canonical_rects(expected)
    expect region.moved(dx, dy).moved(-dx, -dy) == region
  } else {
    expect region.moved(dx, dy) fails :overflow
  }
}

type Margin = Int where 0 <= it <= 3

test "growing at the edges is refused just when a new cell would be off the grid" (
  site: Site,
  strokes: List<Stroke>,
  horizontal: Margin,
  vertical: Margin,
) {
  (region, cells) = site.draw(strokes)
  expected = grow(cells, horizontal, vertical)
  if fits(expected) {
    expect region.grown(horizontal, vertical).rects() == canonical_rects(expected)
  } else {
    expect region.grown(horizontal, vertical) fails :overflow
  }
}

test "shrinking eats in from the grid's edges" (
  site: Site,
  strokes: List<Stroke>,
  horizontal: Margin,
  vertical: Margin,
) {
  (region, cells) = site.draw(strokes)
  expected = canonical_rects(shrink(cells, horizontal, vertical))
  expect region.shrunk(horizontal, vertical).rects() == expected
}

test "a shape at the edges is split into its pieces" (site: Site, seed: u64) {
  (region, cells) = site.draw(speckles(seed))
  expect region.pieces().map(piece => piece.rects()) == pieces(cells).map(canonical_rects)
}

test "a part has no room beyond the grid's edges" (
  site: Site,
  seed: u64,
  width: Margin,
  height: Margin,
) {
  (region, cells) = site.draw(speckles(seed))
  expected = canonical_rects(narrow_parts(cells, width, height))
  expect region.narrow_parts(width, height).rects() == expected
}

// A clear rectangle of this size can hang over both sides of a shape.
type Clearance = Int where 0 <= it <= side + 2

test "the grid's edge isn't the wall of a gap" (
  site: Site,
  seed: u64,
  width: Clearance,
  height: Clearance,
) {
  (region, cells) = site.draw(speckles(seed))
  expected = canonical_rects(narrow_gaps(cells, width, height))
  expect region.narrow_gaps(width, height).rects() == expected
}

test "crowded cells are found where the margins reach beyond the grid" (
  site: Site,
  seed: u64,
  horizontal: Margin,
  vertical: Margin,
) {
  (region, cells) = site.draw(speckles(seed))
  expected = canonical_rects(crowded_cells(cells, horizontal, vertical))
  expect region.crowded_cells(horizontal, vertical).rects() == expected
}

test "corners face each other right up to the grid's edges" (
  site: Site,
  seed: u64,
  horizontal: Clearance,
  vertical: Clearance,
) {
  (region, cells) = site.draw(speckles(seed))
  expect region.close_corners(horizontal, vertical).rects()
    == canonical_rects(close_corners(cells, horizontal, vertical))
  expect region.thin_joints(horizontal, vertical).rects()
    == canonical_rects(thin_joints(cells, horizontal, vertical))
}

test "rounding out at the edges is refused just when a tile would leave the grid" (
  site: Site,
  strokes: List<Stroke>,
  width: Length,
  height: Length,
) {
  (region, cells) = site.draw(strokes)
  expected = round_out(cells, width, height)
  if fits(expected) {
    expect region.rounded_out(width, height).rects() == canonical_rects(expected)
  } else {
    expect region.rounded_out(width, height) fails :overflow
  }
}
