import system { FakeLog, FakeStdout }
import ../tests/model { Cells, Stroke, grow }

test "the demo shows what to repaint, and which wires are too close" {
  var stdout = FakeStdout.new()
  code = with Console = edit stdout, Log = FakeLog.new() { main() }
  expect code == 0
  expect stdout.out.utf8_lossy() == """
    A window (W) has moved, and exposed the desktop (!):
    ....................
    .!!!!!!!!!!!!.......
    .!!!!!WWWWWWWWWWWW..
    .!!!!!WWWWWWWWWWWW..
    .!!!!!WWWWWWWWWWWW..
    ......WWWWWWWWWWWW..
    ....................
    repaint 12 by 1 at (1, 1)
    repaint 5 by 3 at (1, 2)
    part of the icon needs repainting

    A signal (s) has to leave 2 cells clear around the power (P), but doesn't (!):
    ....................
    .PPPPPPPPPPPPPPPPPP.
    .........PP.........
    .........PP......!!.
    .................ss.
    .ssssss!!!!!!ssssss.
    ....................
    violation of 2 by 1 at (17, 3)
    violation of 6 by 1 at (7, 5)

    A layer's metal has to be 3 cells wide, and 3 cells apart, but isn't:
    too thin: (4, 1) to (8, 3)
    too thin: (24, 8) to (25, 9)
    too thin: (22, 10) to (23, 11)
    too close: (11, 0) to (15, 4)
    too close: (17, 3) to (18, 4)
    too close: (20, 6) to (21, 7)
    too close: (32, 6) to (33, 7)
    too close: (34, 8) to (35, 9)

    """
}

// Whether a path gets from one cell to another with no detour, and no step into or out of the
// layer.
fn is_joined_directly(layer: Region, from: (Int, Int), to: (Int, Int)) -> Bool {
  (x, y) = from
  (dx, dy) = ((to.0 - x).sign(), (to.1 - y).sign())
  if layer.has(x, y) != layer.has(to.0, to.1) { return false }
  from == to
    or (dx != 0 and is_joined_directly(layer, (x + dx, y), to))
    or (dy != 0 and is_joined_directly(layer, (x, y + dy), to))
}

fn has_no_near_miss(layer: Region, cells: Cells, reach: Int) -> Bool {
  cells.all(from => {
    grow(Set.of([from]), reach, reach)
      .all(to => not cells.has(to) or is_joined_directly(layer, from, to))
  })
}

type Reach = Int where 1 <= it <= 3

test "if a layer passes, no clear space parts nearby metal, and no metal parts nearby clear space" (
  strokes: List<Stroke>,
  reach: Reach,
) {
  (layer, metal) = model.draw(strokes)
  clear = grow(metal, 1, 1).difference(metal)
  if too_close(layer, reach).is_empty() { expect has_no_near_miss(layer, metal, reach) }
  if too_thin(layer, reach).is_empty() { expect has_no_near_miss(layer, clear, reach) }
}
