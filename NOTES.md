# Notes

## Open questions
None.

## Rules that must always hold
1. Uniting, intersecting or subtracting gives just the cells that I'd get by going cell by cell.
2. Two regions with the same cells have the same rectangles, however I made them: sorted bands of
   disjoint rectangles, with touching spans joined and matching adjacent bands merged.
3. When I test a point or a rectangle, the answer is true of the region's cells. Low edges are
   included, and high ones aren't.
4. Moving a region moves every cell by the same amount, and moving it back restores it.
5. Growing a region adds every cell within my margins, and no other.
6. Rounding out gives just the whole tiles that have a cell of my region. So it keeps every cell, and
   rounding out again to the same size changes nothing.
7. A coordinate never wraps around or gets clipped. What doesn't fit is refused, and what fits isn't.
8. Shrinking, narrow parts, narrow gaps, crowded cells, close corners and thin joints give just the
   cells that I'd get by going cell by cell, right up to the grid's edges. Everything beyond the grid
   is clear space, and none of them is refused for overflow.
9. If my layer has no narrow gaps and no close corners at two numbers, it has no crowded cells at
   them either.
10. Every cell of my region is in exactly one piece, and no other cell is in any. Each piece is
    connected and not empty, and no two share a side.
11. If my input and my answer are both small, a call is cheap in time and memory.
    - Building, combining, growing and splitting into pieces are never quadratic.
    - The work of rounding out, close corners and thin joints follows the number of rectangles, never
      the number of tiles, cells or pairs of corners.
    - When I intersect a net with a layer, in either order, or subtract the layer from it, the lines
      on which the net has no cell cost next to nothing.
    - If shrinking or another check can be quadratic, README.md leads with the condition, and names
      the shape. It also names the shapes that make a large answer from few rectangles.
12. A program that builds a layer of 20,000 upright wires in 10 million rectangles, and asks for its
    pieces or its crowded cells, peaks at under 400 MB. README.md says what memory those calls need.
13. No call panics, runs out of stack or runs forever. If my code says `must not panic`, no call gets
    it a warning about recursion or the stack.
14. Adding the package to a new program passes, with no error. README.md's examples then print what it
    shows, and can be released.

## Other rules
- The grid's last column and line are at `max_coordinate - 1`, since a high edge has to fit too.
- An empty region has no edges to overflow, so it can be moved or grown by any amount, and rounded out
  to any size. A negative margin or size is still refused.
