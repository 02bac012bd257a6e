import system { FakeLog, FakeStdout }

test "the demo shows what to repaint, and which wires are too close" {
  var stdout = FakeStdout.new()
  code = with Console = edit stdout, Log = FakeLog.new() { main() }
  expect code == 0
  expect stdout.out.utf8_lossy() == """
    A window (W) has moved, and exposed the desktop (!):
    ....................
    .!!!!!!!!!!!!.......
    .!!!!!WWWWWWWWWWWW..
    .!!!!!WWWWWWWWWWWW..
    .!!!!!WWWWWWWWWWWW..
    ......WWWWWWWWWWWW..
    ....................
    repaint 12 by 1 at (1, 1)
    repaint 5 by 3 at (1, 2)
    part of the icon needs repainting

    A signal (s) has to leave 2 cells clear around the power (P), but doesn't (!):
    ....................
    .PPPPPPPPPPPPPPPPPP.
    .........PP.........
    .........PP......!!.
    .................ss.
    .ssssss!!!!!!ssssss.
    ....................
    violation of 2 by 1 at (17, 3)
    violation of 6 by 1 at (7, 5)

    A layer's metal has to be 3 cells wide, and 3 cells apart, but isn't:
    too thin: (4, 1) to (8, 3)
    too thin: (24, 8) to (25, 9)
    too thin: (22, 10) to (23, 11)
    too close: (11, 0) to (15, 4)
    too close: (17, 3) to (18, 4)
    too close: (20, 6) to (21, 7)
    too close: (32, 6) to (33, 7)
    too close: (34, 8) to (35, 9)

    """
}
