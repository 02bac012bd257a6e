// Two uses of the package: finding what to repaint when a window moves, and checking that a chip's
// wires keep their distance.

import regions { Rect, Region }

// Prints a picture of an area. A cell gets the mark of the first layer that has it.
fn draw(area: Rect, layers: [(Char, Region)]) {
  for y in area.top..area.bottom {
    var line = ""
    for x in area.left..area.right {
      line.push_char(layers.first_where(((_, layer)) => layer.has(x, y))?.0 else '.')
    }

    Console.print(line)
  }
}

fn describe(rect: Rect) -> Text {
  "{rect.width()} by {rect.height()} at ({rect.left}, {rect.top})"
}

fn drag_window() {
  before = Region.of(Rect.sized(1, 1, 12, 4))
  after = before.moved(5, 1)
  exposed = before.difference(after)

  Console.print("A window (W) has moved, and exposed the desktop (!):")
  draw(Rect.sized(0, 0, 20, 7), [('W', after), ('!', exposed)])
  for rect in exposed.rects() { Console.print("repaint {describe(rect)}") }

  icon = Rect.sized(0, 2, 3, 2)
  match exposed.locate(icon) {
    :inside => Console.print("the icon needs repainting")
    :across => Console.print("part of the icon needs repainting")
    :outside => Console.print("the icon can be left alone")
  }
}

fn check_clearance() {
  power = Region.of_all([Rect.sized(1, 1, 18, 1), Rect.sized(9, 1, 2, 3)])
  signal = Region.of_all([Rect.sized(1, 5, 18, 1), Rect.sized(17, 3, 2, 3)])
  too_close = power.grown(2, 2).intersection(signal)

  Console.print("A signal (s) has to leave 2 cells clear around the power (P), but doesn't (!):")
  draw(Rect.sized(0, 0, 20, 7), [('!', too_close), ('P', power), ('s', signal)])
  for rect in too_close.rects() { Console.print("violation of {describe(rect)}") }
}

fn main() {
  drag_window()
  Console.print("")
  check_clearance()
}
