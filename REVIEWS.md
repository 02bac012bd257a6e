# Reviews

## 2027-01-06, at 934f239
**No bug found.**

### What I tried
All of it was from a separate program that had added the package.
- 740,000 calls on 30,000 generated scenes, in an optimized build, against an independent model with
  unbounded integers. They covered every operation, the grid's edges, ties, and margins, offsets and
  tile sizes up to the limits of an Int. Every answer and refusal matched, and nothing panicked.
- Times on 2,600 scenes of stripes, diagonals, ramps and nested rectangles, and on layers of 100,000
  wires (up to 20 million rectangles). Building, combining, growing, shrinking, splitting and rounding
  out all followed the sizes of the input and the answer.
- README.md's two examples print what it says, and a program that uses the package can be released.

### For the owner to decide
These all follow the tickets and README.md, but could hurt a user. Rectangles are (left, top, right,
bottom).

1. **A layer can pass all three checks and still be too thin or too close at a corner.** Should a check
   find these?
   - (0, 0, 10, 10) and (9, 9, 19, 19) are joined by a single cell. At 5 and 5, `narrow_parts`,
     `narrow_gaps` and `crowded_cells` are all empty.
   - (0, 0, 10, 10) and (11, 11, 21, 21) have facing corners, which `crowded_cells(3, 3)` reports.
     Join them the long way round, with (0, 0, 40, 4), (36, 0, 40, 21) and (11, 17, 40, 21). The corners
     are just as close, but all three checks are now empty at 3 and 3.
2. **The quadratic checks that README.md warns of can use gigabytes on a small layer.** Is the warning
   enough? Twice the dots take about four times the time and memory.
   - 20,000 dots at (2i, 2i): `narrow_gaps(0, 20000)` took 25 s and 2.4 GB, and
     `crowded_cells(0, 20000)` took 12 s and 3.1 GB. Both answers are empty.
   - The rectangle needn't be thin. 10,000 dots at (30000i, i): `narrow_gaps(10000, 10000)` took 12 s
     and 1.6 GB, and its answer is empty.
   - The dots needn't be far apart. 40,000 dots, one in each column and on every other line, in shuffled
     order: `crowded_cells(3, 20000)` took 34 s and 1.8 GB, and 96% of them are crowded.
3. **The whole grid can't be rounded out.** At 16 by 16, and even at 2 by 2, it's refused as
   `:overflow`. A window system that uses it to mean "repaint everything" has to clip it to the screen
   first. Is that wanted?

A bad edge in a hand-written `Rect { … }` or field does stop the program, as the owner has already
decided that it should.

## 2027-01-06, a second review, at 6fe3111
**No bug found.**

### What I tried
I looked where the review above didn't, again from separate programs.
- Callers built for JavaScript and for WebAssembly. 65,000 calls on scenes of up to 200 rectangles,
  at the origin, at ±2^30 and at the grid's edges, all matched a new cell-by-cell model. The two builds
  also agreed on huge margins and sizes, and both gave the whole grid's exact area.
- A search that mutated scenes toward the most time for each rectangle in and out, with about 80,000
  candidates. It covered building, combining, growing, shrinking, rounding out, splitting, and the
  checks at heights up to 3. Making the worst scenes 16 times larger raised that time by about half at
  most, so none was quadratic.
- A checkerboard of 2 million pieces, a snake of a million rectangles in each direction, 1,000 nested
  rings, a mesh of 4 million holes, and 3 million repeated or empty rectangles. No call took 2 s.
- One region shared by 8 tasks, a region replaced by its union with itself, and edits to the list that
  `rects` gave. Every answer was right. 20,000 frames of changing damage ran in under 1 MB.

### For the owner to decide
None of these breaks a stated rule. The three questions above are still open.

4. **Upright wires that never cross can take gigabytes.** The spec's horizontal bands require it, but
   README.md only says that crossing stripes give quadratically many rectangles. Should it name this
   shape, and suggest swapping x and y for such a layer? Take n wires
   `Rect.sized(20 * i, 10 * (i * 7919 % n), 10, length)`.
   - 20,000 wires of length 100,000 make 200 million rectangles, and `of_all` took 10 s and 2.8 GB.
     With x and y swapped, they make 20,000, in 0.1 s and 5 MB.
   - 100,000 wires of length 5,000 make 50 million. Building them and calling `pieces` took 6 s and
     4 GB, or 0.5 s and 29 MB when swapped.
5. **`pieces` and `crowded_cells` need about ten times the region's memory.** Should README.md say so?
   Its layout of 7.7 million rectangles takes 62 MB, at the 8 bytes each that it gives. A program
   that builds it peaks at 130 MB, and at 730 MB if it then calls `pieces()` or `crowded_cells(3, 3)`.
6. **Intersecting pays for the empty lines between a small region's parts.** Is that fast enough for
   checking net by net? With bench/main.stet's layout, take the pads `scattered(20_000, 100_000, 2)`.
   Intersecting them with it one at a time took 0.24 s in all, and two at a time took 5.1 s.

### Noticed in the toolchain
A caller's `claim if result.has(1, 1) { not cover.has(1, 1) }`, on a function that returns
`damage.difference(cover)`, isn't proved, "because it assumes a claim that isn't confirmed". Nor is
the same claim for every x and y, but that one is proved once the caller's `main` also calls `has`, or
if it says `covers` in place of `has`. So this looks like Stet's doing, and not the package's.
