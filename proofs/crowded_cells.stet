// Lemmas about crowded cells. None of this is compiled.

part of regions

proof fn crowded_cells_are_painted_twice(
  pieces: [Region],
  brush: Brush,
  x: Int,
  y: Int,
  horizontal: Int,
  vertical: Int,
) {
  require brush.left == horizontal
    and brush.right == horizontal
    and brush.up == vertical
    and brush.down == vertical
  claim is_crowded(pieces, x, y, horizontal, vertical)
    == ((any piece in pieces { piece.covers(x, y) }) and two_paint(pieces, brush, x, y))

  prove every piece in pieces {
    piece.paints(brush, x, y) == piece.is_near(x, y, horizontal, vertical)
  }
}
