// Splits a region into its connected pieces, by grouping the rectangles that share a side.

part of regions

// The region's connected pieces, in order of their top line and then their leftmost cell on it.
// Cells connect by a shared side, and never by a corner alone.
pub fn Region.pieces(self) -> List<Region> {
  claim every x: Int, y: Int {
    @covers(x, y) == any piece in result { piece.covers(x, y) }
  }

  claim every piece in result { not piece.is_empty() and piece.is_connected() }
  claim every j in 0..result.size {
    every i in 0..j {
      are_apart(result[i], result[j]) and starts_before(result[i], result[j])
    }
  }

  // The list of rectangles is four times the size of the region, so only the proofs have it.
  spec rects = @rects()
  labels = @connect().labels()
  pieces = @gather(labels)

  // The rectangles are rightly grouped, and the lemmas carry that over to the cells.
  prove is_split(rects, labels, pieces)
  prove every k in 0..pieces.size { not pieces[k].is_empty() and pieces[k].is_connected() } by {
    piece_is_connected(rects, labels, pieces, k)
  }

  prove every j in 0..pieces.size {
    every i in 0..j {
      are_apart(pieces[i], pieces[j]) and starts_before(pieces[i], pieces[j])
    }
  } by {
    pieces_are_apart(rects, labels, pieces, i, j)
    pieces_are_in_order(rects, labels, pieces, i, j)
  }

  prove every x: Int, y: Int {
    any_has(rects, x, y) == any piece in pieces { piece.covers(x, y) }
  } by {
    pieces_have_every_cell(rects, labels, pieces, x, y)
  }

  pieces
}

// Groups the positions of the rectangles that are connected. Those in one band never touch, so this
// only has to match bottom sides with top sides, and the spans have both of them in reading order.
fn Region.connect(self) -> Groups {
  spec rects = @rects()
  claim result.size() == rects.size
  claim every i in 0..rects.size {
    every j in 0..rects.size {
      if rests_on(rects[i], rects[j]) { result.leader(i) == result.leader(j) }
    }
  }

  claim every i in 0..rects.size { are_linked(rects, i, result.leader(i)) }

  var groups = Groups(@spans.size), upper = 0, lower = 0, upper_band = 0, lower_band = 0
  while upper < @spans.size and lower < @spans.size {
    invariant @is_band_of(upper_band, upper) and @is_band_of(lower_band, lower)

    // The sides that have been passed are joined to all that they touch.
    invariant every i in 0..rects.size {
      every j in 0..rects.size {
        if (i < upper or j < lower) and rests_on(rects[i], rects[j]) {
          groups.leader(i) == groups.leader(j)
        }
      }
    }

    // Nothing is joined that isn't connected.
    invariant every i in 0..rects.size { are_linked(rects, i, groups.leader(i)) }
    decreases 2 * rects.size - upper - lower

    above = rect_of(@bands[upper_band], @spans[upper])
    below = rect_of(@bands[lower_band], @spans[lower])
    prove above == rects[upper] and below == rects[lower]
    if rests_on(above, below) { groups.join(upper, lower) }
    if (above.bottom, above.right) <= (below.top, below.right) {
      upper += 1
      if upper == @bands[upper_band].end { upper_band += 1 }
    } else {
      lower += 1
      if lower == @bands[lower_band].end { lower_band += 1 }
    }
  }

  groups
}

fn rests_on(above: Rect, below: Rect) -> Bool {
  above.bottom == below.top and above.left < below.right and below.left < above.right
}

// A region of the rectangles that have each label, built a band at a time.
fn Region.gather(self, labels: [Size]) -> List<Region> {
  spec rects = @rects()
  proved require labels.size == @spans.size and counts_up(labels)
  claim every label in labels { label < result.size }
  claim every k in 0..result.size {
    any label in labels { label == k }
  }

  claim every k, piece in result {
    every x: Int, y: Int {
      piece.covers(x, y) == label_has(rects, labels, rects.size, k, x, y)
    }
  }

  count = (labels.max() else return []) + 1
  var pieces = List.filled(count, Region.empty()), shares = List.filled(count, List<Span>())
  for at, band in @bands {
    invariant pieces.size == count and shares.size == count
    invariant every share in shares { share.is_empty() }
    invariant every piece in pieces { piece.ends_by(@gap_start(at)) }
    invariant every k, piece in pieces {
      every x: Int, y: Int {
        piece.covers(x, y) == label_has(rects, labels, @spans_above(at), k, x, y)
      }
    }

    owners = labels[band.start..band.end]
    deal_spans(@row(band), owners, edit shares)
    prove every k, share in shares {
      every x: Int, y: Int {
        label_has(rects, labels, band.end, k, x, y)
          == (label_has(rects, labels, band.start, k, x, y)
            or (band.top <= y < band.bottom and rows.covers(share, x)))
      }
    } by {
      band_is_shared_out(self, rects, labels, band, k, x, y)
    }

    add_shares(band, owners, edit shares, edit pieces)
  }

  pieces
}

// Gives each span of a row to the share of the piece that owns it.
fn deal_spans(row: [Span], owners: [Size], edit shares: List<List<Span>>) {
  proved require rows.is_canonical(row) and owners.size == row.size
  proved require every owner in owners { owner < shares.size }
  proved require every share in shares { share.is_empty() }
  claim shares.size == (old shares).size
  claim every k, share in shares {
    rows.is_canonical(share) and (share.is_empty() or owners.has(k))
  }

  claim every k, share in shares {
    every x: Int {
      rows.covers(share, x) == owns_column(row, owners, row.size, k, x)
    }
  }

  for at, span in row {
    invariant every share in shares {
      every dealt in share { at > 0 and dealt.right <= row[at - 1].right }
    }

    shares[owners[at]].push(span)
  }
}

// Moves each owner's share of a band into its piece. Going through all the pieces for each band
// would be quadratic.
fn add_shares(
  band: Band,
  owners: [Size],
  edit shares: List<List<Span>>,
  edit pieces: List<Region>,
) {
  proved require pieces.size == shares.size and every owner in owners { owner < shares.size }
  proved require every k, share in shares {
    rows.is_canonical(share) and (share.is_empty() or owners.has(k))
  }

  proved require every piece in pieces { piece.ends_by(band.top) }
  claim pieces.size == (old pieces).size and shares.size == pieces.size
  claim every share in shares { share.is_empty() }
  claim every piece in pieces { piece.ends_by(band.bottom) }
  claim every k, piece in pieces {
    every x: Int, y: Int {
      piece.covers(x, y)
        == ((old pieces)[k].covers(x, y)
          or (band.top <= y < band.bottom and rows.covers((old shares)[k], x)))
    }
  }

  for owner in owners {
    invariant every k, share in shares {
      share.is_empty() or (share == (old shares)[k] and pieces[k].ends_by(band.top))
    }

    invariant every k, piece in pieces {
      every x: Int, y: Int {
        piece.covers(x, y)
          == ((old pieces)[k].covers(x, y)
            or (shares[k].is_empty()
              and band.top <= y < band.bottom
              and rows.covers((old shares)[k], x)))
      }
    }

    if shares[owner].is_empty() { continue }
    pieces[owner].add_band(band.top, band.bottom, shares[owner])
    shares[owner].clear()
  }
}

// The claims above are written in terms of these definitions, which are never compiled.

// Whether two regions share no cell, and no side of a cell.
pub spec fn are_apart(a: Region, b: Region) -> Bool {
  every x: Int, y: Int, other_x: Int, other_y: Int {
    if a.covers(x, y) and b.covers(other_x, other_y) {
      max(x - other_x, other_x - x) + max(y - other_y, other_y - y) > 1
    }
  }
}

// Whether there's no way to divide the region into two that are apart.
pub spec fn Region.is_connected(self) -> Bool {
  every a: Region, b: Region {
    if @divides_into(a, b) { a.is_empty() or b.is_empty() }
  }
}

pub spec fn Region.divides_into(self, a: Region, b: Region) -> Bool {
  are_apart(a, b) and every x: Int, y: Int { @covers(x, y) == (a.covers(x, y) or b.covers(x, y)) }
}

// Whether one of a's cells comes before all of b's, going line by line and from left to right.
pub spec fn starts_before(a: Region, b: Region) -> Bool {
  any x: Int, y: Int {
    a.covers(x, y) and every other_x: Int, other_y: Int {
      if b.covers(other_x, other_y) { y < other_y or (y == other_y and x < other_x) }
    }
  }
}

// Whether @bands[band] has @spans[at], or both are past the end.
spec fn Region.is_band_of(self, band: Int, at: Int) -> Bool {
  if 0 <= band < @bands.size {
    @bands[band].start <= at < @bands[band].end
  } else {
    band == @bands.size and at == @spans.size
  }
}

// Whether one of the first `count` spans has this owner, and column x.
spec fn owns_column(row: [Span], owners: [Size], count: Int, owner: Int, x: Int) -> Bool {
  require count <= row.size and count <= owners.size

  any i in 0..count { owners[i] == owner and row[i].left <= x < row[i].right }
}

// Whether one of the first `count` rectangles has this label, and the cell at (x, y).
spec fn label_has(rects: [Rect], labels: [Size], count: Int, label: Int, x: Int, y: Int) -> Bool {
  require count <= rects.size and count <= labels.size

  any i in 0..count { labels[i] == label and rects[i].has(x, y) }
}

// Whether two rectangles can't be parted without lifting some rectangle off another.
spec fn are_linked(rects: [Rect], i: Int, j: Int) -> Bool {
  0 <= i < rects.size and 0 <= j < rects.size and every part: Region {
    if part.keeps_stacks_together(rects) { part.takes(rects[i]) == part.takes(rects[j]) }
  }
}

spec fn Region.keeps_stacks_together(self, rects: [Rect]) -> Bool {
  every i in 0..rects.size {
    every j in 0..rects.size {
      if rests_on(rects[i], rects[j]) { @takes(rects[i]) == @takes(rects[j]) }
    }
  }
}

// A region stands for a set of rectangles: those whose first cell it has.
spec fn Region.takes(self, rect: Rect) -> Bool { @covers(rect.left, rect.top) }
