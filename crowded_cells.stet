// The check that finds cells which are too close to a different piece.

part of regions

// The region's cells that are within the margins of a cell of a different piece, with square
// corners as in `grown`. This finds pieces that are too close corner to corner, which `narrow_gaps`
// can miss.
pub fn Region.crowded_cells(self, horizontal: Int, vertical: Int) -> Region fails Refusal {
  claim if horizontal < 0 or vertical < 0 { fails :negative_margin } else { succeeds }
  claim if succeeds {
    every x: Int, y: Int {
      result.covers(x, y) == is_crowded(@pieces(), x, y, horizontal, vertical)
    }
  }

  if horizontal < 0 or vertical < 0 { fail :negative_margin }
  pieces = @pieces()
  bounds = @bounds() else return Region.empty()

  // A cell is always near its own piece, so it's crowded just if it's near two.
  brush = Brush.centered(horizontal, vertical)
  prove every x: Int, y: Int {
    is_crowded(pieces, x, y, horizontal, vertical)
      == (@covers(x, y) and two_paint(pieces, brush, x, y))
  } by {
    crowded_cells_are_painted_twice(pieces, brush, x, y, horizontal, vertical)
  }

  // Uniting the last two halves' coats would make the largest region of all, and nothing needs it.
  half = pieces.size / 2
  (a, b) = (coats(pieces[..half], brush, bounds), coats(pieces[half..], brush, bounds))
  @intersection(a.twice_with(b))
}

// The cells that were painted at least once, and at least twice.
type Coats { once: Region, twice: Region }

// The cells that are painted at least twice, counting the coats of both.
fn Coats.twice_with(self, other: Coats) -> Region {
  @twice.union(other.twice).union(@once.intersection(other.once))
}

// Paints over each piece, and adds up the coats by halves, rather than trying every pair.
fn coats(pieces: [Region], brush: Brush, clip: Rect) -> Coats {
  claim every x: Int, y: Int {
    result.once.covers(x, y)
      == (clip.has(x, y) and any piece in pieces { piece.paints(brush, x, y) })
  }

  claim every x: Int, y: Int {
    result.twice.covers(x, y) == (clip.has(x, y) and two_paint(pieces, brush, x, y))
  }

  decreases pieces.size

  match pieces {
    [] => Coats { once: Region.empty(), twice: Region.empty() }
    [piece] => Coats { once: piece.painted(brush, clip), twice: Region.empty() }
    else => {
      half = pieces.size / 2
      (a, b) = (coats(pieces[..half], brush, clip), coats(pieces[half..], brush, clip))
      twice = a.twice_with(b)
      Coats { once: a.once.union(b.once), twice }
    }
  }
}

// The claims above are written in terms of these definitions, which are never compiled.

// Whether one of the pieces has (x, y), and a different one has a cell within these margins of it.
pub spec fn is_crowded(pieces: [Region], x: Int, y: Int, horizontal: Int, vertical: Int) -> Bool {
  any own in 0..pieces.size {
    pieces[own].covers(x, y) and any other in 0..pieces.size {
      other != own and pieces[other].is_near(x, y, horizontal, vertical)
    }
  }
}

spec fn two_paint(pieces: [Region], brush: Brush, x: Int, y: Int) -> Bool {
  any j in 0..pieces.size {
    pieces[j].paints(brush, x, y) and any i in 0..j { pieces[i].paints(brush, x, y) }
  }
}
