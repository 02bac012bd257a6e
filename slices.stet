// Cuts a list of rectangles into upright slices. Building a region and finding corners both halve
// the columns, and deal at once with each *bar*, which is a rectangle that reaches across a whole
// slice.

part of regions

// The parts of the rectangles that lie between two columns. An edge on a hidden line is moved down
// to the next line that shows, so that it makes no band that the answer doesn't need.
fn slice(rects: [Rect], left: Coordinate, right: Coordinate, hidden: [Span]) -> List<Rect> {
  proved require rows.is_canonical(hidden)
  claim every part in result {
    not part.is_empty() and left <= part.left and part.right <= right
  }

  claim every x: Int, y: Int {
    if not rows.covers(hidden, y) {
      any_has(result, x, y) == (left <= x < right and any_has(rects, x, y))
    }
  }

  var parts = List<Rect>()
  for rect in rects {
    (from, to) = (max(rect.left, left), min(rect.right, right))
    if to <= from { continue }
    (top, bottom) = (rows.next_gap(hidden, rect.top), rows.next_gap(hidden, rect.bottom))
    if top < bottom { parts.push(Rect { left: from, top, right: to, bottom }) }
  }

  parts
}

// The columns from the leftmost rectangle to the rightmost.
fn extent(rects: [Rect]) -> Span {
  proved require not rects.is_empty() and every rect in rects { not rect.is_empty() }
  claim every rect in rects { result.left <= rect.left and rect.right <= result.right }
  claim any rect in rects { rect.left == result.left }
  claim any rect in rects { rect.right == result.right }

  var left = rects[0].left, right = rects[0].right
  for rect in rects {
    left = min(left, rect.left)
    right = max(right, rect.right)
  }

  Span { left: i32(left), right: i32(right) }
}

fn is_bar(rect: Rect, columns: Span) -> Bool {
  rect.left == columns.left and rect.right == columns.right
}

// The lines that have a bar, as a row that's turned on its side.
fn barred_lines(rects: [Rect], columns: Span) -> List<Span> {
  proved require every rect in rects { not rect.is_empty() }
  claim rows.is_canonical(result)
  claim every y: Int {
    rows.covers(result, y)
      == any rect in rects { is_bar(rect, columns) and rect.top <= y < rect.bottom }
  }

  var lines = List<Span>()
  for rect in rects {
    if is_bar(rect, columns) {
      lines.push(Span { left: i32(rect.top), right: i32(rect.bottom) })
    }
  }

  rows.of_all(lines)
}
