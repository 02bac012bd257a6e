// Splits a region into its connected pieces, by grouping the rectangles that share a side.

part of regions

// The region's connected pieces, in order of their top line and then their leftmost cell on it.
// Cells connect by a shared side, and never by a corner alone.
pub fn Region.pieces(self) -> List<Region> {
  claim every x: Int, y: Int {
    @covers(x, y) == any piece in result { piece.covers(x, y) }
  }

  claim every piece in result { not piece.is_empty() and piece.is_connected() }
  claim every j in 0..result.size {
    every i in 0..j {
      are_apart(result[i], result[j]) and starts_before(result[i], result[j])
    }
  }

  rects = @rects()
  labels = connect(rects).labels()
  pieces = gather(rects, labels).map(group => Region.of_all(group))

  // The rectangles are rightly grouped, and the lemmas carry that over to the cells.
  prove is_split(rects, labels, pieces)
  prove every k in 0..pieces.size { not pieces[k].is_empty() and pieces[k].is_connected() } by {
    piece_is_connected(rects, labels, pieces, k)
  }

  prove every j in 0..pieces.size {
    every i in 0..j {
      are_apart(pieces[i], pieces[j]) and starts_before(pieces[i], pieces[j])
    }
  } by {
    pieces_are_apart(rects, labels, pieces, i, j)
    pieces_are_in_order(rects, labels, pieces, i, j)
  }

  prove every x: Int, y: Int {
    any_has(rects, x, y) == any piece in pieces { piece.covers(x, y) }
  } by {
    pieces_have_every_cell(rects, labels, pieces, x, y)
  }

  pieces
}

// Groups the positions of the rectangles that are connected. Those in one band never touch, so this
// only has to match bottom sides with top sides, and the list has both of them in reading order.
fn connect(rects: [Rect]) -> Groups {
  proved require is_banded(rects)
  claim result.size() == rects.size
  claim every i in 0..rects.size {
    every j in 0..rects.size {
      if rests_on(rects[i], rects[j]) { result.leader(i) == result.leader(j) }
    }
  }

  claim every i in 0..rects.size { are_linked(rects, i, result.leader(i)) }

  var groups = Groups(rects.size), upper = 0, lower = 0
  while upper < rects.size and lower < rects.size {
    // The sides that have been passed are joined to all that they touch.
    invariant every i in 0..rects.size {
      every j in 0..rects.size {
        if (i < upper or j < lower) and rests_on(rects[i], rects[j]) {
          groups.leader(i) == groups.leader(j)
        }
      }
    }

    // Nothing is joined that isn't connected.
    invariant every i in 0..rects.size { are_linked(rects, i, groups.leader(i)) }
    decreases 2 * rects.size - upper - lower

    (above, below) = (rects[upper], rects[lower])
    if rests_on(above, below) { groups.join(upper, lower) }
    if (above.bottom, above.right) <= (below.top, below.right) { upper += 1 } else { lower += 1 }
  }

  groups
}

fn rests_on(above: Rect, below: Rect) -> Bool {
  above.bottom == below.top and above.left < below.right and below.left < above.right
}

// A list of the rectangles that have each label.
fn gather(rects: [Rect], labels: [Size]) -> List<List<Rect>> {
  proved require labels.size == rects.size and counts_up(labels)
  claim every label in labels { label < result.size }
  claim every k in 0..result.size {
    any label in labels { label == k }
  }

  claim every k, group in result {
    every x: Int, y: Int {
      any_has(group, x, y) == label_has(rects, labels, rects.size, k, x, y)
    }
  }

  var gathered = List<List<Rect>>()
  for at, rect in rects {
    if labels[at] == gathered.size { gathered.push([]) }
    gathered[labels[at]].push(rect)
  }

  gathered
}

// The claims above are written in terms of these definitions, which are never compiled.

// Whether two regions share no cell, and no side of a cell.
pub spec fn are_apart(a: Region, b: Region) -> Bool {
  every x: Int, y: Int, other_x: Int, other_y: Int {
    if a.covers(x, y) and b.covers(other_x, other_y) {
      max(x - other_x, other_x - x) + max(y - other_y, other_y - y) > 1
    }
  }
}

// Whether there's no way to divide the region into two that are apart.
pub spec fn Region.is_connected(self) -> Bool {
  every a: Region, b: Region {
    if @divides_into(a, b) { a.is_empty() or b.is_empty() }
  }
}

pub spec fn Region.divides_into(self, a: Region, b: Region) -> Bool {
  are_apart(a, b) and every x: Int, y: Int { @covers(x, y) == (a.covers(x, y) or b.covers(x, y)) }
}

// Whether one of a's cells comes before all of b's, going line by line and from left to right.
pub spec fn starts_before(a: Region, b: Region) -> Bool {
  any x: Int, y: Int {
    a.covers(x, y) and every other_x: Int, other_y: Int {
      if b.covers(other_x, other_y) { y < other_y or (y == other_y and x < other_x) }
    }
  }
}

// Whether one of the first `count` rectangles has this label, and the cell at (x, y).
spec fn label_has(rects: [Rect], labels: [Size], count: Int, label: Int, x: Int, y: Int) -> Bool {
  require count <= rects.size and count <= labels.size

  any i in 0..count { labels[i] == label and rects[i].has(x, y) }
}

// Whether two rectangles can't be parted without lifting some rectangle off another.
spec fn are_linked(rects: [Rect], i: Int, j: Int) -> Bool {
  0 <= i < rects.size and 0 <= j < rects.size and every part: Region {
    if part.keeps_stacks_together(rects) { part.takes(rects[i]) == part.takes(rects[j]) }
  }
}

spec fn Region.keeps_stacks_together(self, rects: [Rect]) -> Bool {
  every i in 0..rects.size {
    every j in 0..rects.size {
      if rests_on(rects[i], rects[j]) { @takes(rects[i]) == @takes(rects[j]) }
    }
  }
}

// A region stands for a set of rectangles: those whose first cell it has.
spec fn Region.takes(self, rect: Rect) -> Bool { @covers(rect.left, rect.top) }
