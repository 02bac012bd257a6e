# Reviews

## 2027-01-06, at 934f239
**No bug found.**

### What I tried
All of it was from a separate program that had added the package.
- 740,000 calls on 30,000 generated scenes, in an optimized build, against an independent model with
  unbounded integers. They covered every operation, the grid's edges, ties, and margins, offsets and
  tile sizes up to the limits of an Int. Every answer and refusal matched, and nothing panicked.
- Times on 2,600 scenes of stripes, diagonals, ramps and nested rectangles, and on layers of 100,000
  wires (up to 20 million rectangles). Building, combining, growing, shrinking, splitting and rounding
  out all followed the sizes of the input and the answer.
- README.md's two examples print what it says, and a program that uses the package can be released.

### For the owner to decide
These all follow the tickets and README.md, but could hurt a user. Rectangles are (left, top, right,
bottom).

1. **A layer can pass all three checks and still be too thin or too close at a corner.** Should a check
   find these?
   - (0, 0, 10, 10) and (9, 9, 19, 19) are joined by a single cell. At 5 and 5, `narrow_parts`,
     `narrow_gaps` and `crowded_cells` are all empty.
   - (0, 0, 10, 10) and (11, 11, 21, 21) have facing corners, which `crowded_cells(3, 3)` reports.
     Join them the long way round, with (0, 0, 40, 4), (36, 0, 40, 21) and (11, 17, 40, 21). The corners
     are just as close, but all three checks are now empty at 3 and 3.
2. **The quadratic checks that README.md warns of can use gigabytes on a small layer.** Is the warning
   enough? Twice the dots take about four times the time and memory.
   - 20,000 dots at (2i, 2i): `narrow_gaps(0, 20000)` took 25 s and 2.4 GB, and
     `crowded_cells(0, 20000)` took 12 s and 3.1 GB. Both answers are empty.
   - The rectangle needn't be thin. 10,000 dots at (30000i, i): `narrow_gaps(10000, 10000)` took 12 s
     and 1.6 GB, and its answer is empty.
   - The dots needn't be far apart. 40,000 dots, one in each column and on every other line, in shuffled
     order: `crowded_cells(3, 20000)` took 34 s and 1.8 GB, and 96% of them are crowded.
3. **The whole grid can't be rounded out.** At 16 by 16, and even at 2 by 2, it's refused as
   `:overflow`. A window system that uses it to mean "repaint everything" has to clip it to the screen
   first. Is that wanted?

A bad edge in a hand-written `Rect { … }` or field does stop the program, as the owner has already
decided that it should.
