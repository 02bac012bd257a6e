// Three uses of the package: finding what to repaint when a window moves, checking that two of a
// chip's nets keep their distance, and checking a whole layer, as in README.md.

import regions { Rect, Region }

// Prints a picture of an area. A cell gets the mark of the first layer that has it.
fn draw(area: Rect, layers: [(Char, Region)]) {
  for y in area.top..area.bottom {
    var line = ""
    for x in area.left..area.right {
      line.push_char(layers.first_where(((_, layer)) => layer.has(x, y))?.0 else '.')
    }

    Console.print(line)
  }
}

fn describe(rect: Rect) -> Text {
  "{rect.width()} by {rect.height()} at ({rect.left}, {rect.top})"
}

fn drag_window() {
  before = Region.of(Rect.sized(1, 1, 12, 4))
  after = before.moved(5, 1)
  exposed = before.difference(after)

  Console.print("A window (W) has moved, and exposed the desktop (!):")
  draw(Rect.sized(0, 0, 20, 7), [('W', after), ('!', exposed)])
  for rect in exposed.rects() { Console.print("repaint {describe(rect)}") }

  icon = Rect.sized(0, 2, 3, 2)
  match exposed.locate(icon) {
    :inside => Console.print("the icon needs repainting")
    :across => Console.print("part of the icon needs repainting")
    :outside => Console.print("the icon can be left alone")
  }
}

fn check_clearance() {
  power = Region.of_all([Rect.sized(1, 1, 18, 1), Rect.sized(9, 1, 2, 3)])
  signal = Region.of_all([Rect.sized(1, 5, 18, 1), Rect.sized(17, 3, 2, 3)])
  too_close = power.grown(2, 2).intersection(signal)

  Console.print("A signal (s) has to leave 2 cells clear around the power (P), but doesn't (!):")
  draw(Rect.sized(0, 0, 20, 7), [('!', too_close), ('P', power), ('s', signal)])
  for rect in too_close.rects() { Console.print("violation of {describe(rect)}") }
}

fn too_thin(layer: Region, width: Int) -> Region {
  layer.narrow_parts(width, width).union(layer.thin_joints(width, width))
}

// Uniting these makes one place of a gap and the crowded cells on each side of it.
fn too_close(layer: Region, spacing: Int) -> Region {
  gaps = layer.narrow_gaps(spacing, spacing)
  gaps.union(layer.crowded_cells(spacing, spacing)).union(layer.close_corners(spacing, spacing))
}

fn report(problem: Str, cells: Region) {
  for place in cells.pieces().filter_map(piece => piece.bounds()) {
    Console.print("{problem}: ({place.left}, {place.top}) to ({place.right}, {place.bottom})")
  }
}

fn check_layer() {
  layer = Region.of_all([
    Rect(0, 0, 4, 4),     // a pad
    Rect(4, 1, 8, 3),     // a thin neck
    Rect(8, 0, 12, 4),    // the pad at its other end
    Rect(14, 0, 18, 4),   // a pad that's too close beside that
    Rect(20, 6, 24, 10),  // one that's too close to its corner
    Rect(23, 9, 27, 13),  // one that's joined to that by a single cell
    Rect(30, 0, 33, 7),   // and a wire
    Rect(30, 0, 42, 3),   // that goes
    Rect(39, 0, 42, 11),  // round
    Rect(34, 8, 42, 11),  // until it almost meets its own start
  ])

  report("too thin", too_thin(layer, 3))
  report("too close", too_close(layer, 3))
}

fn main() {
  drag_window()
  Console.print("")
  check_clearance()
  Console.print("")
  Console.print("A layer's metal has to be 3 cells wide, and 3 cells apart, but isn't:")
  check_layer()
}
