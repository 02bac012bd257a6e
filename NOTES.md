# Notes

## Open questions
None.

## Rules that must always hold
1. Uniting, intersecting or subtracting gives just the cells that I'd get by going cell by cell.
2. Two regions with the same cells have the same rectangles, however I made them: sorted bands of
   disjoint rectangles, with touching spans joined and matching adjacent bands merged.
3. When I test a point or a rectangle, the answer is true of the region's cells. Low edges are
   included, and high ones aren't.
4. Moving a region moves every cell by the same amount, and moving it back restores it.
5. Growing a region adds every cell within my margins, and no other.
6. A coordinate never wraps around or gets clipped. What doesn't fit is refused, and what fits isn't.
7. If my input and my answer are both small, building, combining or growing is never quadratic in time
   or memory. README.md names the shapes that make a large answer from few rectangles.
8. Shrinking, narrow parts, narrow gaps, crowded cells, close corners and thin joints give just the
   cells that I'd get by going cell by cell, right up to the grid's edges. Everything beyond the grid
   is clear space, and none of them is refused for overflow.
9. Every cell of my region is in exactly one piece, and no other cell is in any. Each piece is connected
   and not empty, and no two share a side.
10. Splitting into pieces is never quadratic in time or memory. If shrinking or a check can be, on a
    small region with a small answer, README.md leads with the condition, and names the shape.
11. Rounding out keeps every cell of my region.
12. What's rounded out is made of whole tiles, and each of them has a cell of my region. So rounding it
    out again to the same size changes nothing.
13. The work of rounding out follows the number of rectangles, never the number of tiles.
14. When I intersect a net with a layer, in either order, or subtract the layer from it, the lines on
    which the net has no cell cost next to nothing.
15. A program that builds a layer of 20,000 upright wires in 10 million rectangles, and asks for its
    pieces or its crowded cells, peaks at under 400 MB. README.md says what memory those calls need.
16. If my layer has no narrow gaps and no close corners at two numbers, it has no crowded cells at
    them either.
17. The work of finding close corners and thin joints follows the number of rectangles, never the
    number of cells or of pairs of corners.
18. Adding the package to a new program passes, with no error. README.md's examples then print what it
    shows, and can be released.
19. No call panics, runs out of stack or runs forever. If my code says `must not panic`, no call gets
    it a warning about recursion or the stack.

## Other rules
- The grid's last column and line are at `max_coordinate - 1`, since a high edge has to fit too.
- An empty region has no edges to overflow, so it can be moved or grown by any amount, and rounded out
  to any size. A negative margin or size is still refused.
- A rectangle that's both inverted and out of range is refused as inverted.
- A negative margin is refused as negative, even if the other margin would overflow.
- Rounding out is refused as an overflow if a tile that has one of my cells reaches beyond the grid,
  since clipping it would break rules 6 and 12. At 16 by 16, that's a cell in the grid's last 15
  columns or lines.
- A negative tile size is refused as inverted, even if the other size would overflow.
