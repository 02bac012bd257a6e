# regions
A Stet package for sets of grid cells that are made of rectangles, with holes and separate pieces:
the part of a screen that needs repainting, say, or a layer of a chip. You can unite, intersect,
subtract, move and grow regions, and test points and rectangles against them.

Add it to your program with `stet add PATH/TO/THIS/FOLDER local/regions`, and then:

```stet
import local/regions { Rect, Region }

fn main() {
  window = Region.of(Rect(0, 0, 100, 80))  // left, top, right, bottom
  exposed = window.difference(window.moved(30, 20))
  for rect in exposed.rects() {
    Console.print("repaint {rect.width()} by {rect.height()} at ({rect.left}, {rect.top})")
  }

  Console.print("{exposed.has(10, 50)}, {exposed.locate(Rect.sized(25, 40, 10, 10))}")
}
```
```text
repaint 100 by 20 at (0, 0)
repaint 30 by 60 at (0, 20)
true, across
```

demo/main.stet draws a moved window and a chip's clearance violations. Build and run it with
`stet build demo/main.stet -o tmp/demo && tmp/demo`.

## Calls
A rectangle includes its left and top edges, and excludes its right and bottom ones. No call
changes the regions that it's given.

| Call | What it gives |
|-|-|
| `Rect(left, top, right, bottom)`, `Rect.sized(left, top, width, height)` | A rectangle, which is empty if its width or height is 0 |
| `Region.empty()`, `Region.of(rect)`, `Region.of_all(rects)` | A region. For many rectangles, `of_all` is much faster than uniting them in turn |
| `a.union(b)`, `a.intersection(b)`, `a.difference(b)` | The cells in either, in both, or only in `a` |
| `a.moved(dx, dy)` | The same shape somewhere else |
| `a.grown(horizontal, vertical)` | The region and every cell within those margins of it. Corners stay square |
| `a.has(x, y)` | Whether it has that cell |
| `a.locate(rect)` | `:inside`, `:outside` or `:across`. An empty rectangle is outside |
| `a.rects()`, `a.rect_count()` | Its disjoint rectangles, from top to bottom and then left to right, or their number |
| `a.bounds()`, `a.area()`, `a.is_empty()` | The smallest rectangle around it (none if it's empty), its number of cells, or whether it has none |
| `a == b` | Whether they have the same cells |

Edges run from `min_coordinate` (-2^31) to `max_coordinate` (2^31 - 1). `Rect(…)`, `Rect.sized`,
`moved` and `grown` take any Int, and fail with a `Refusal`:
- `:overflow` if an edge would be outside that range
- `:inverted` for a rectangle with a negative width or height
- `:negative_margin` for growing by less than 0. The package doesn't offer shrinking.

Use those calls for numbers from outside. Writing a `Rect { … }` or its fields yourself panics on a
bad edge.

## Speed
Testing a point takes two binary searches, and locating a rectangle takes one for each band that it
crosses. Combining regions is one sweep down both, which skips what can't change the answer.
bench/main.stet measured these on one core, with a layout of 100,000 scattered wires, which makes
7.7 million rectangles of about 8 bytes each:

| Work | Time |
|-|-|
| Building the layout | 0.7 s |
| Uniting, intersecting or subtracting two of them | 0.25 to 0.4 s |
| Moving it, and growing it by 10 | 0.04 s, 0.9 s |
| Testing a point, locating a wire, and intersecting with a wire | 1 µs, 15 µs, 30 µs |

Crossing stripes give quadratically many rectangles. But building, combining and growing only pay
for crossings that show in the answer, whatever order the rectangles come in.

## What's proved
For every input, unless memory runs out:
- A region has just the cells of the rectangles that it was made from, and union, intersection and
  difference agree with working cell by cell.
- Every region is stored as sorted, disjoint bands, with touching spans joined and matching adjacent
  bands merged, and `rects` lists just those. Regions with the same cells are `==`, and have
  identical rectangles. So the laws of set algebra hold, and proved.stet spells out four of them.
- `has`, `locate`, `is_empty` and `bounds` are true of the region's cells, and `area` is their number.
  A rectangle's area is its width times its height, and the areas of disjoint regions add up.
- `moved` shifts every cell by the offset. If a move is allowed, so is the move back, and it restores
  the region. (`Int.min_value()` can't be negated, but only an empty region can move that far.)
- `grown` adds every cell within the margins, and no other.
- A rectangle, a move or a growth is refused exactly when an edge wouldn't fit, or a size or a margin
  is negative. Which `Refusal` it gets is proved too, even when there are two reasons.
- No call panics or runs forever.

Where the proofs stop:
- The edges of a `Rect { … }` that you write yourself are checked at run time, and a bad one panics.
- The refusals' messages are only tested. So is that `min_coordinate` and `max_coordinate` have the
  values given above, since the claims use them by name.
- No limit on time or memory is proved. It's only tested that large shapes with small answers stay
  cheap: ladders and combs in tests/large.tests, and hidden crossings in tests/cost.tests. The times
  and sizes under Speed are only measured.

The tests also compare the operations with a plain set of cells (tests/model.tests), on generated
shapes near the origin and against the grid's edges. Combining, searching and measuring are compared
on shapes that are stretched over the whole grid too.
