# regions
A Stet package for sets of grid cells that are made of rectangles, with holes and separate pieces:
the part of a screen that needs repainting, say, or a layer of a chip. You can unite, intersect,
subtract, move, grow and shrink regions, and test points and rectangles against them. You can also
round one out to whole tiles, split it into its pieces, and find where it's too thin or too close to
itself.

Add it to your program with `stet add PATH/TO/THIS/FOLDER local/regions`, and then:

```stet
import local/regions { Rect, Region }

fn main() {
  window = Region.of(Rect(0, 0, 100, 80))  // left, top, right, bottom
  exposed = window.difference(window.moved(30, 20))
  for rect in exposed.rects() {
    Console.print("repaint {rect.width()} by {rect.height()} at ({rect.left}, {rect.top})")
  }

  Console.print("{exposed.has(10, 50)}, {exposed.locate(Rect.sized(25, 40, 10, 10))}")
}
```
```text
repaint 100 by 20 at (0, 0)
repaint 30 by 60 at (0, 20)
true, across
```

demo/main.stet draws a moved window and a chip's clearance violations, and runs the check below. Build
and run it with `stet build demo/main.stet -o tmp/demo && tmp/demo`.

## Checking a layer
Each check gives a region, and the pieces of that region are the places to report.

```stet
import local/regions { Rect, Region }

fn too_thin(layer: Region, width: Int) -> Region {
  layer.narrow_parts(width, width).union(layer.thin_joints(width, width))
}

// Uniting these makes one place of a gap and the crowded cells on each side of it.
fn too_close(layer: Region, spacing: Int) -> Region {
  gaps = layer.narrow_gaps(spacing, spacing)
  gaps.union(layer.crowded_cells(spacing, spacing)).union(layer.close_corners(spacing, spacing))
}

fn report(problem: Str, cells: Region) {
  for place in cells.pieces().filter_map(piece => piece.bounds()) {
    Console.print("{problem}: ({place.left}, {place.top}) to ({place.right}, {place.bottom})")
  }
}

fn main() {
  layer = Region.of_all([
    Rect(0, 0, 4, 4),     // a pad
    Rect(4, 1, 8, 3),     // a thin neck
    Rect(8, 0, 12, 4),    // the pad at its other end
    Rect(14, 0, 18, 4),   // a pad that's too close beside that
    Rect(20, 6, 24, 10),  // one that's too close to its corner
    Rect(23, 9, 27, 13),  // one that's joined to that by a single cell
    Rect(30, 0, 33, 7),   // and a wire
    Rect(30, 0, 42, 3),   // that goes
    Rect(39, 0, 42, 11),  // round
    Rect(34, 8, 42, 11),  // until it almost meets its own start
  ])

  report("too thin", too_thin(layer, 3))
  report("too close", too_close(layer, 3))
}
```
```text
too thin: (4, 1) to (8, 3)
too thin: (24, 8) to (25, 9)
too thin: (22, 10) to (23, 11)
too close: (11, 0) to (15, 4)
too close: (17, 3) to (18, 4)
too close: (20, 6) to (21, 7)
too close: (32, 6) to (33, 7)
too close: (34, 8) to (35, 9)
```

`narrow_parts` and `narrow_gaps` find where a rectangle is squeezed between two sides, and
`thin_joints` and `close_corners` find corners that face each other, so a whole check needs all four.
A joint shows as a clear cell on each side of it. `crowded_cells` fails no layer that those pass, but
it shows all the metal that's too close to another piece.

## Calls
A rectangle includes its left and top edges, and excludes its right and bottom ones. No call
changes the regions that it's given.

| Call | What it gives |
|-|-|
| `Rect(left, top, right, bottom)`, `Rect.sized(left, top, width, height)` | A rectangle, which is empty if its width or height is 0 |
| `Region.empty()`, `Region.of(rect)`, `Region.of_all(rects)` | A region. For many rectangles, `of_all` is much faster than uniting them in turn |
| `a.union(b)`, `a.intersection(b)`, `a.difference(b)` | The cells in either, in both, or only in `a` |
| `a.moved(dx, dy)` | The same shape somewhere else |
| `a.grown(horizontal, vertical)` | The region and every cell within those margins of it. Corners stay square |
| `a.shrunk(horizontal, vertical)` | The cells for which every cell within those margins is in the region |
| `a.rounded_out(width, height)` | Every tile of that size that has at least one of its cells. Tiles' edges are the multiples of the width and of the height, negative ones included |
| `a.narrow_parts(width, height)` | Its cells that lie in no rectangle of that size wholly inside it. Exactly that size passes |
| `a.narrow_gaps(width, height)` | The cells outside it that lie in no rectangle of that size wholly clear of it, notches and small holes included |
| `a.pieces()` | A list of its connected pieces, by top line and then by leftmost cell on that line. Cells connect by a side, and never by a corner alone |
| `a.crowded_cells(horizontal, vertical)` | Its cells that are within those margins of a different piece. Corners are square, as in growing |
| `a.close_corners(horizontal, vertical)` | Its corners that face another within those margins, whatever lies between them and whichever pieces they're in |
| `a.thin_joints(horizontal, vertical)` | The same for the clear space, which gives the clear cells on each side of a joint |
| `a.has(x, y)` | Whether it has that cell |
| `a.locate(rect)` | `:inside`, `:outside` or `:across`. An empty rectangle is outside |
| `a.rects()`, `a.rect_count()` | Its disjoint rectangles, from top to bottom and then left to right, or their number |
| `a.bounds()`, `a.area()`, `a.is_empty()` | The smallest rectangle around it (none if it's empty), its number of cells, or whether it has none |
| `a == b` | Whether they have the same cells |

A *corner* is a cell of the region whose neighbor to the left or right, and whose neighbor above or
below, are both outside it. It points diagonally between those two, and one cell can point several
ways. Two corners *face* each other if they point in opposite directions, and each lies on the side
that the other points to: at least 1 column and 1 line away, and at most the margins. So if either
margin is 0, there are no close corners and no thin joints.

Edges run from `min_coordinate` (-2^31) to `max_coordinate` (2^31 - 1). `Rect(…)`, `Rect.sized`,
`moved`, `grown` and `rounded_out` take any Int, and fail with a `Refusal`:
- `:overflow` if an edge would be outside that range
- `:inverted` for a rectangle or a tile with a negative width or height
- `:negative_margin` for growing by less than 0

Use those calls for numbers from outside. Writing a `Rect { … }` or its fields yourself panics on a
bad edge.

A tile's width or height of 0 acts as 1, which leaves that direction as it is. A tile is never clipped,
so at 16 by 16, a region with a cell in the grid's last 15 columns or lines is refused as `:overflow`.

`shrunk` and the five checks take any Int too, and never overflow. They refuse a negative margin as
`:negative_margin`, and a negative width or height as `:inverted`. A width or height of 0 acts as 1,
which sets no limit in that direction. Everything beyond the grid is clear space, so shrinking eats in
from the grid's edge, and that edge isn't the wall of a gap.

## Speed
Testing a point takes two binary searches, and locating a rectangle takes one for each band that it
crosses. Combining regions is one sweep down both, which skips what can't change the answer. So
when you intersect a net with a layer, in either order, or subtract the layer from it, each gap
between the net's lines costs one search, however far apart its parts are.

bench/main.stet measured these on one core, with a layout of 100,000 scattered wires, which makes
7.7 million rectangles of about 8 bytes each:

| Work | Time |
|-|-|
| Building the layout | 0.7 s |
| Uniting, intersecting or subtracting two of them | 0.25 to 0.4 s |
| Moving it, and growing it by 10 | 0.04 s, 0.9 s |
| Rounding it out to 16 by 16, and to 2 by 2 | 0.7 s, 0.9 s |
| Testing a point, locating a wire, and intersecting with a wire | 1 µs, 15 µs, 30 µs |
| Splitting it into its 81,000 pieces, and shrinking it by 3 | 0.2 s, 1.5 s |
| Finding its narrow parts, narrow gaps or crowded cells at 3 and 3 | 1 to 3 s |
| Finding its close corners or thin joints at 3 and 3 | 0.5 to 0.8 s |

On 100,000 wires in neat rows, each call in those last three rows takes under 0.5 s.

Building, combining and growing only pay for crossings that show in the answer, whatever order the
rectangles come in, and so does shrinking. Rounding out costs about as much as building a region from
the same number of rectangles, however many tiles they cover. Splitting into pieces is never
quadratic, and nor are `close_corners` and `thin_joints`, at any margins.

### Shapes that have quadratically many rectangles
Crossing stripes do, and so do **long upright wires that start or end on many different lines, even
if none cross.** Bands are horizontal, so each wire's top and bottom cut every wire beside it.
Building 20,000 staggered wires that are 100,000 long makes 200 million rectangles, and takes 13 s
and 2.8 GB.

**For such a layer, swap x and y.** Build it from `Rect(top, left, bottom, right)`, swap each call's
two numbers, and swap the answers' rectangles back. The same wires then make 20,000 rectangles, in
0.15 s.

### When a check is quadratic
**`narrow_parts`, `narrow_gaps` and `crowded_cells` can be quadratic when many parts lie side by side,
and have many different tops and bottoms within the height or vertical margin that you check.** Each
part is stretched by that height, and its ends then cut all the others. The parts can be dots, teeth
or holes, and any distance apart. The rectangle that you check with needn't be tall or thin, and the
layer and the answer can both be small.

To check your layer, find the most different tops that its `rects()` have within any run of that many
lines, and multiply that by its `rect_count()`. At worst, a check takes about 16 bytes times that
product, and 1 to 2 s for every 10 million of it. So a small height is cheap at any width.

| Layer | Check | Product | Cost |
|-|-|-|-|
| 10,000 dots at (30000i, i) | `narrow_gaps(10_000, 10_000)` | 100 million | 10 to 17 s, 1.6 GB |
| The same | `narrow_gaps(10_000, 100)` | 1 million | 0.1 s, 24 MB |
| 10,000 dots at (2i, 2i) | `narrow_gaps(0, 10_000)` | 50 million | 5 s, 0.6 GB |

### Memory for pieces and crowded cells
A region takes 8 bytes for each rectangle, and 24 for each band. On top of that:
- `pieces` needs about 16 bytes for each rectangle, 200 for each piece, and 24 for each band of each
  piece, counting its answer.
- `crowded_cells` finds the pieces, and then grows them. At small margins, allow 35 bytes for each
  rectangle and up to 450 for each piece. Allow 80 to 200 for each rectangle if one piece has millions
  of holes or steps. A large vertical margin can take more, as above.

| Layer | Peak of a program that builds it | And calls `pieces()` | Or `crowded_cells(3, 3)` |
|-|-|-|-|
| The layout above | 140 MB | 200 MB | 200 MB |
| 20,000 upright wires, in 10 million rectangles | 150 MB | 260 MB | 360 MB |
| A mesh with 4 million holes | 35 MB | 120 MB | 340 MB |
| 2.25 million dots | 20 MB | 460 MB | 460 MB |

## What's proved
For every input, unless memory runs out:
- A region has just the cells of the rectangles that it was made from, and union, intersection and
  difference agree with working cell by cell.
- `rects` lists a region's cells as disjoint rectangles, in horizontal bands from top to bottom.
  Rectangles that touch within a band are joined, and so are matching bands that touch.
- Regions with the same cells are `==` and have identical rectangles, however you made them. So the
  laws of set algebra hold.
- `has`, `locate`, `is_empty` and `bounds` are true of the region's cells, and `area` is their number.
- `moved` shifts every cell by the offset. If a move is allowed, so is the move back, and it restores
  the region.
- `grown` adds every cell within the margins, and no other.
- `rounded_out` keeps every cell, and gives just the whole tiles that have one. Rounding its answer
  out again to the same size is never refused, and changes nothing. It's refused as `:inverted` exactly
  when a size is negative, and otherwise as `:overflow` exactly when one of those tiles leaves the grid.
- `shrunk`, `narrow_parts`, `narrow_gaps`, `crowded_cells`, `close_corners` and `thin_joints` give just
  the cells described under Calls, right up to the grid's edges. They're refused exactly when a margin
  or a size is negative.
- If a layer has no narrow gaps and no close corners at two numbers, it has no crowded cells at them.
  Any two of its cells within those margins are joined by a path through it that makes no detour.
- If it has no narrow parts and no thin joints, the same goes for any two clear cells within those
  margins, by a path through clear space.
- Every cell of a region is in exactly one of its `pieces`, and no other cell is in any. No two pieces
  share a side, and they come in the order given under Calls. Each is connected, and none is empty.
- A rectangle, a move or a growth is refused exactly when an edge wouldn't fit, or a size or a margin
  is negative.
- Every refused call gets the `Refusal` given under Calls. If a size or a margin is negative and an
  edge would overflow too, it's refused for being negative.
- No call panics, runs out of stack or runs forever.

Where the proofs stop:
- The checks measure columns and lines separately, and not distances along a diagonal.
- The edges of a `Rect { … }` that you write yourself are checked at run time, and a bad one panics.
- If your own code says `must not panic`, Stet still warns you of unproved guards in these calls, and
  won't release it. `must only panic explicitly` covers just your own code.
- The refusals' messages, and the values of `min_coordinate` and `max_coordinate`, are only tested.
- No limit on time or memory is proved. It's only tested that large shapes with small answers stay
  cheap: ladders, combs and a layer of wires, and hidden crossings, many pieces,
  many tiles, many corners and far-apart pads in tests/cost/. That folder also limits the memory
  for pieces and crowded cells, and test/peak_memory.stet keeps the 20,000 upright wires under 400 MB.
  The other times and sizes under Speed are only measured.

The tests also compare the operations with a plain set of cells (tests/model.tests), on generated
shapes near the origin and against the grid's edges. Combining, searching and measuring are compared
on shapes that are stretched over the whole grid too.

## Changing the package
A user's program checks the package's `must not panic` again, with less help from its claims. So
`stet prove` can pass here on a package that can't be added. Run all of these, from this folder:
- `stet prove --thorough`
- `stet test --thorough --scripts`, whose test/new_program.sh adds the package to a new program
- `slow/callers.sh`, which releases and runs the examples above in a new program, and checks that no
  call warns code under `must not panic` about the stack. Add any new call to its list.
