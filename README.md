# regions
This is a Stet package for sets of grid cells that are made of rectangles, with holes and separate
pieces. A window system can use it to track what needs repainting, and a chip checker to find where a
layer is too thin or too close to itself. You can combine, move, grow and shrink regions, round them
out to whole tiles, split them into pieces, and test points and rectangles against them.

## Getting started
Add it to your program with `stet add PATH/TO/THIS/FOLDER local/regions`. This program then finds what
a window uncovers when it moves, and prints what's shown below it.

```stet
import local/regions { Rect, Region }

fn main() {
  window = Region.of(Rect(0, 0, 100, 80))  // left, top, right, bottom
  exposed = window.difference(window.moved(30, 20))
  for rect in exposed.rects() {
    Console.print("repaint {rect.width()} by {rect.height()} at ({rect.left}, {rect.top})")
  }

  Console.print("{exposed.has(10, 50)}, {exposed.locate(Rect.sized(25, 40, 10, 10))}")
}
```
```text
repaint 100 by 20 at (0, 0)
repaint 30 by 60 at (0, 20)
true, across
```

## What's proved, and what's only tested
The answers are proved right for every input, unless memory runs out:
- Each call gives just the cells or the answer that [Calls](#calls) describes, right up to the grid's
  edges. It's refused exactly when [Refusals](#refusals) says, and for that reason.
- Regions with the same cells are `==` and have identical rectangles, however you made them, so the
  laws of set algebra hold.
- If a move is allowed, so is the move back, and it restores the region. What's been rounded out can
  be rounded out again to the same size, and that changes nothing.
- Every cell of a region is in exactly one of its pieces. Each piece is connected and not empty, and no
  two share a side.
- If a layer has no narrow gaps and no close corners at two numbers, it has no crowded cells at them,
  and any two of its cells within those margins are joined by a path through it that makes no detour.
  If it has no narrow parts and no thin joints, the same goes for any two clear cells within those
  margins, by a path through clear space.
- No call panics, runs out of stack or runs forever.

No limit on time or memory is proved. It's only tested that large shapes with small answers stay cheap,
and that 20,000 upright wires are split and checked in under 400 MB. The other figures under
[Time and memory](#time-and-memory) are only measured. The refusals' messages and the values of the
grid's limits are only tested too. The tests also compare the calls with a plain set of cells.

If your own code says `must not panic`, Stet still warns you of unproved guards in these calls, and
won't release it. Say `must only panic explicitly` instead, which covers just your own code.

## Checking a layer
Each check gives a region, and the pieces of that region are the places to report. `narrow_parts` and
`narrow_gaps` find where a rectangle is squeezed between two sides, and `thin_joints` and
`close_corners` find corners that face each other, so a whole check needs all four. `crowded_cells`
fails no layer that those pass, but it shows all the metal that's too close to another piece. They all
measure columns and lines separately, and not distances along a diagonal.

```stet
import local/regions { Rect, Region }

fn too_thin(layer: Region, width: Int) -> Region {
  layer.narrow_parts(width, width).union(layer.thin_joints(width, width))
}

// Uniting these makes one place of a gap and the crowded cells on each side of it.
fn too_close(layer: Region, spacing: Int) -> Region {
  gaps = layer.narrow_gaps(spacing, spacing)
  gaps.union(layer.crowded_cells(spacing, spacing)).union(layer.close_corners(spacing, spacing))
}

fn report(problem: Str, cells: Region) {
  for place in cells.pieces().filter_map(piece => piece.bounds()) {
    Console.print("{problem}: ({place.left}, {place.top}) to ({place.right}, {place.bottom})")
  }
}

fn main() {
  layer = Region.of_all([
    Rect(0, 0, 4, 4),     // a pad
    Rect(4, 1, 8, 3),     // a thin neck
    Rect(8, 0, 12, 4),    // the pad at its other end
    Rect(14, 0, 18, 4),   // a pad that's too close beside that
    Rect(20, 6, 24, 10),  // one that's too close to its corner
    Rect(23, 9, 27, 13),  // one that's joined to that by a single cell
    Rect(30, 0, 33, 7),   // and a wire
    Rect(30, 0, 42, 3),   // that goes
    Rect(39, 0, 42, 11),  // round
    Rect(34, 8, 42, 11),  // until it almost meets its own start
  ])

  report("too thin", too_thin(layer, 3))
  report("too close", too_close(layer, 3))
}
```
```text
too thin: (4, 1) to (8, 3)
too thin: (24, 8) to (25, 9)
too thin: (22, 10) to (23, 11)
too close: (11, 0) to (15, 4)
too close: (17, 3) to (18, 4)
too close: (20, 6) to (21, 7)
too close: (32, 6) to (33, 7)
too close: (34, 8) to (35, 9)
```

demo/main.stet runs this check too, and draws a moved window and two nets that are too close. Run it
with `stet build demo/main.stet -o tmp/demo && tmp/demo`.

## Calls
A rectangle includes its left and top edges, and excludes its right and bottom ones. No call changes
the regions that it's given.

| Call | What it gives |
|-|-|
| `Rect(left, top, right, bottom)`, `Rect.sized(left, top, width, height)` | A rectangle, which is empty if its width or height is 0 |
| `Region.empty()`, `Region.of(rect)`, `Region.of_all(rects)` | A region with just the cells of those rectangles, which may overlap |
| `a.union(b)`, `a.intersection(b)`, `a.difference(b)` | The cells in either, in both, or only in `a` |
| `a.moved(dx, dy)` | The same shape somewhere else |
| `a.grown(horizontal, vertical)` | The region and every cell within those margins of it. Corners stay square |
| `a.shrunk(horizontal, vertical)` | The cells for which every cell within those margins is in the region |
| `a.rounded_out(width, height)` | Every tile of that size that has at least one of its cells. Tiles' edges are the multiples of the width and of the height, negative ones included |
| `a.narrow_parts(width, height)` | Its cells that lie in no rectangle of that size wholly inside it. Exactly that size passes |
| `a.narrow_gaps(width, height)` | The cells outside it that lie in no rectangle of that size wholly clear of it, notches and small holes included |
| `a.pieces()` | A list of its connected pieces, by top line and then by leftmost cell on that line. Cells connect by a side, and never by a corner alone |
| `a.crowded_cells(horizontal, vertical)` | Its cells that are within those margins of a different piece. Corners are square, as in growing |
| `a.close_corners(horizontal, vertical)` | Its corners that face another within those margins, whatever lies between them and whichever pieces they're in |
| `a.thin_joints(horizontal, vertical)` | The same for the clear space, which gives the clear cells on each side of a joint |
| `a.has(x, y)` | Whether it has that cell |
| `a.locate(rect)` | `:inside`, `:outside` or `:across`. An empty rectangle is outside |
| `a.rects()`, `a.rect_count()` | Its disjoint rectangles, or their number. They lie in horizontal bands, from top to bottom and then left to right. Those that touch in a band are joined, and so are matching bands that touch |
| `a.bounds()`, `a.area()`, `a.is_empty()` | The smallest rectangle around it (none if it's empty), its number of cells, or whether it has none |
| `a == b` | Whether they have the same cells |

A *corner* is a cell of the region whose neighbor to the left or right, and whose neighbor above or
below, are both outside it. It points diagonally between those two, and one cell can point several
ways. Two corners *face* each other if they point in opposite directions, and each lies on the side
that the other points to: at least 1 column and 1 line away, and at most the margins. So if either
margin is 0, there are no close corners and no thin joints.

For a tile or a check, a width or height of 0 acts as 1, which has no effect in that direction.
Everything beyond the grid is clear space, so shrinking eats in from the grid's edge, and that edge
isn't the wall of a gap.

### Refusals
Edges run from `min_coordinate` (-2^31) to `max_coordinate` (2^31 - 1). The calls take any Int, and fail
with a `Refusal` in just these cases, of which the first that applies is given:
- A rectangle, a tile or a check with a negative width or height is refused as `:inverted`.
- Growing, shrinking or checking with a negative margin is refused as `:negative_margin`.
- `Rect(…)`, `Rect.sized`, `moved`, `grown` and `rounded_out` are refused as `:overflow` if an edge would
  be out of range. A tile is never clipped, so at 16 by 16, that includes rounding out a cell in the
  grid's last 15 columns or lines. Shrinking and the five checks never overflow.

Make a rectangle with `Rect(…)` or `Rect.sized` if its numbers come from outside. If you write a
`Rect { … }` or its fields yourself, a bad edge panics.

## Time and memory
A call's cost follows the number of rectangles in its input and its answer, and not the number of cells
or tiles. The exceptions are the quadratic checks below. For many rectangles, `of_all` is much faster
than uniting them in turn. When you intersect a net with a layer, in either order, or subtract the layer
from it, the lines on which the net has no cell cost next to nothing.

bench/main.stet times the calls on a layout of 100,000 scattered wires, which makes 7.7 million
rectangles. On one core, combining, moving or splitting it takes under 0.5 s. Building, growing or
rounding it out takes under 1 s, and shrinking or checking it at 3 and 3 takes 0.5 to 3 s. Testing a
point takes 1 µs, locating a wire 15 µs, and intersecting with one 30 µs.

### Shapes that have quadratically many rectangles
Crossing stripes do, and so do long upright wires that start or end on many different lines, even if
none cross. Bands are horizontal, so each wire's top and bottom cut every wire beside it. Building
20,000 staggered wires that are 100,000 long makes 200 million rectangles, and takes 13 s and 2.8 GB.

For such a layer, swap x and y. Build it from `Rect(top, left, bottom, right)`, swap each call's two
numbers, and swap the answers' rectangles back. The same wires then make 20,000 rectangles, in 0.15 s.

### When a check is quadratic
`narrow_parts`, `narrow_gaps` and `crowded_cells` can be quadratic when many parts lie side by side, and
have many different tops and bottoms within the height or vertical margin that you check. The parts can
be dots, teeth or holes, and any distance apart. The rectangle that you check with needn't be tall or
thin, and the layer and the answer can both be small.

To check your layer, find the most different tops that its `rects()` have within any run of that many
lines, and multiply that by its `rect_count()`. At worst, a check takes about 16 bytes times that
product, and 1 to 2 s for every 10 million of it, so a small height is cheap at any width. On 10,000
dots at (30000i, i), `narrow_gaps(10_000, 10_000)` takes 10 to 17 s and 1.6 GB, while
`narrow_gaps(10_000, 100)` takes 0.1 s and 24 MB.

### Memory for pieces and crowded cells
A region takes 8 bytes for each rectangle, and 24 for each band. On top of that, `pieces` needs about 16
bytes for each rectangle, 200 for each piece, and 24 for each band of each piece. At small margins,
`crowded_cells` needs about 35 bytes for each rectangle and up to 450 for each piece, or 80 to 200 for
each rectangle if one piece has millions of holes or steps.

So a program that builds 20,000 upright wires in 10 million rectangles peaks at 150 MB, at 260 MB if it
splits them, and at 360 MB if it finds their crowded cells. Either call takes 460 MB on 2.25 million
dots, and `crowded_cells` takes 340 MB on a mesh with 4 million holes.

## Changing the package
Start at regions.stet, which says what a region is and which file has each call. Laws about several
calls are in proved.stet, and lemmas are in proofs/. The tests of answers are in tests/, with the plain
model in tests/model.tests, and the tests of each call's time and memory are in tests/cost/.

A user's program checks the package's `must not panic` again, with less help from its claims, so
`stet prove` can pass here on a package that can't be added. Run all of these from this folder:
- `stet prove --thorough` proves the claims.
- `stet test --thorough --scripts` runs the tests, and adds the package to a new program.
- `slow/callers.sh` releases and runs the examples above in a new program, and checks that no call warns
  code under `must not panic` about the stack. Add any new call to its list.
