// Lemmas about pieces. None of this is compiled.

part of regions

// What `pieces` knows of its answer, in terms of rectangles. The lemmas below carry that to cells.
spec fn is_split(rects: [Rect], labels: [Size], pieces: [Region]) -> Bool {
  is_banded(rects)
    and labels.size == rects.size
    and counts_up(labels)
    and (every label in labels { label < pieces.size })
    and (every k in 0..pieces.size {
      any label in labels { label == k }
    })
    and (every i in 0..rects.size {
      every j in 0..rects.size {
        if labels[i] == labels[j] {
          are_linked(rects, i, j)
        } else {
          not rests_on(rects[i], rects[j])
        }
      }
    })
    and every k, piece in pieces {
      every x: Int, y: Int {
        piece.covers(x, y) == label_has(rects, labels, rects.size, k, x, y)
      }
    }
}

proof fn pieces_have_every_cell(rects: [Rect], labels: [Size], pieces: [Region], x: Int, y: Int) {
  require is_split(rects, labels, pieces)
  claim any_has(rects, x, y) == any piece in pieces { piece.covers(x, y) }

  if rects.find_where(rect => rect.has(x, y)) is some(at) { prove pieces[labels[at]].covers(x, y) }
}

proof fn pieces_are_apart(rects: [Rect], labels: [Size], pieces: [Region], i: Int, j: Int) {
  require is_split(rects, labels, pieces) and 0 <= i < j < pieces.size
  claim are_apart(pieces[i], pieces[j])
}

proof fn pieces_are_in_order(rects: [Rect], labels: [Size], pieces: [Region], i: Int, j: Int) {
  require is_split(rects, labels, pieces) and 0 <= i < j < pieces.size
  claim starts_before(pieces[i], pieces[j])

  if labels.find_where(label => label == i) is some(first) {
    prove every at in 0..rects.size {
      if labels[at] == j { first < at }
    }

    prove pieces[i].covers(rects[first].left, rects[first].top)
  }
}

proof fn piece_is_connected(rects: [Rect], labels: [Size], pieces: [Region], k: Int) {
  require is_split(rects, labels, pieces) and 0 <= k < pieces.size
  claim not pieces[k].is_empty() and pieces[k].is_connected()

  prove every a: Region, b: Region {
    if pieces[k].divides_into(a, b) { a.is_empty() or b.is_empty() }
  } by {
    one_part_is_empty(rects, labels, pieces, k, a, b)
  }
}

proof fn one_part_is_empty(
  rects: [Rect],
  labels: [Size],
  pieces: [Region],
  k: Int,
  a: Region,
  b: Region,
) {
  require is_split(rects, labels, pieces) and 0 <= k < pieces.size and pieces[k].divides_into(a, b)
  claim a.is_empty() or b.is_empty()

  prove every at in 0..rects.size {
    every x: Int, y: Int {
      if rects[at].has(x, y) { a.covers(x, y) == (labels[at] == k and a.takes(rects[at])) }
    }
  } by {
    if labels[at] == k { rect_is_undivided(pieces[k], a, b, rects[at], x, y) }
  }

  prove every i in 0..rects.size {
    every j in 0..rects.size {
      if rests_on(rects[i], rects[j]) { a.takes(rects[i]) == a.takes(rects[j]) }
    }
  } by {
    x = max(rects[i].left, rects[j].left)
    y = rects[j].top
    prove rects[i].has(x, y - 1) and rects[j].has(x, y)
    prove a.covers(x, y - 1) == a.covers(x, y)
  }

  prove a.keeps_stacks_together(rects)
}

// The induction walks from a cell to the rectangle's first, and can't step from one part to the
// other.
proof fn rect_is_undivided(whole: Region, a: Region, b: Region, rect: Rect, x: Int, y: Int) {
  require whole.divides_into(a, b) and rect.has(x, y)
  require every column: Int, line: Int {
    if rect.has(column, line) { whole.covers(column, line) }
  }

  claim a.covers(x, y) == a.takes(rect)

  decreases x - rect.left + y - rect.top

  if x > rect.left {
    rect_is_undivided(whole, a, b, rect, x - 1, y)
  } else if y > rect.top {
    rect_is_undivided(whole, a, b, rect, x, y - 1)
  }
}

// A band's rectangles that have a label are its spans that have that owner.
proof fn band_is_shared_out(
  region: Region,
  rects: [Rect],
  labels: [Size],
  band: Band,
  k: Int,
  x: Int,
  y: Int,
) {
  require band.end <= region.spans.size
    and rects.size == region.spans.size
    and labels.size == rects.size
  require every i in band.start..band.end { rects[i] == rect_of(band, region.spans[i]) }

  spec row = region.row(band)
  spec owners = labels[band.start..band.end]
  claim label_has(rects, labels, band.end, k, x, y)
    == (label_has(rects, labels, band.start, k, x, y)
      or (band.top <= y < band.bottom and owns_column(row, owners, row.size, k, x)))
}
