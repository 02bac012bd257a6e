// Makes a region from many rectangles, with work that follows the sizes of the list and the answer.
//
// Halving the list wouldn't do that, since one half can cross itself millions of times in places
// that the other half covers. So this halves the columns, and each half is a slice of the answer.

part of regions

// Halving a list of this size is faster than slicing it, and it's too short to cross itself much.
const short_list = 32

// The rectangles' cells from column `left` up to `right`. The caller is going to cover the `hidden`
// lines, so it doesn't matter which of their cells the result has.
fn unite_slice(rects: [Rect], left: Coordinate, right: Coordinate, hidden: [Span]) -> Region {
  proved require left < right and rows.is_canonical(hidden)
  claim every x: Int, y: Int {
    if left <= x < right {
      rows.covers(hidden, y) or result.covers(x, y) == any_has(rects, x, y)
    } else {
      not result.covers(x, y)
    }
  }

  decreases right - left

  parts = slice(rects, left, right, hidden)
  if parts.size <= short_list { return unite_short_list(parts) }

  // A bar is a part that reaches across all these columns. Its lines are hidden from both halves,
  // which drops the bar and whatever it covers from every narrower slice.
  columns = extent(parts)
  barred = barred_lines(parts, columns)
  if parts.all(part => is_bar(part, columns)) { return bars(columns, barred) }

  middle = (Int(columns.left) + columns.right) / 2
  halves = unite_slice(parts, columns.left, middle, barred)
    .union(unite_slice(parts, middle, columns.right, barred))
  if barred.is_empty() { halves } else { halves.union(bars(columns, barred)) }
}

// The parts of the rectangles that lie between two columns. An edge on a hidden line is moved down
// to the next line that shows, so that it makes no band that the answer doesn't need.
fn slice(rects: [Rect], left: Coordinate, right: Coordinate, hidden: [Span]) -> List<Rect> {
  proved require rows.is_canonical(hidden)
  claim every part in result {
    not part.is_empty() and left <= part.left and part.right <= right
  }

  claim every x: Int, y: Int {
    if not rows.covers(hidden, y) {
      any_has(result, x, y) == (left <= x < right and any_has(rects, x, y))
    }
  }

  var parts = List<Rect>()
  for rect in rects {
    (from, to) = (max(rect.left, left), min(rect.right, right))
    if to <= from { continue }
    (top, bottom) = (rows.next_gap(hidden, rect.top), rows.next_gap(hidden, rect.bottom))
    if top < bottom { parts.push(Rect { left: from, top, right: to, bottom }) }
  }

  parts
}

fn unite_short_list(rects: [Rect]) -> Region {
  claim every x: Int, y: Int { result.covers(x, y) == any_has(rects, x, y) }

  decreases rects.size

  half = rects.size / 2
  match rects {
    [] => Region.empty()
    [rect] => Region.of(rect)
    else => unite_short_list(rects[..half]).union(unite_short_list(rects[half..]))
  }
}

// The columns from the leftmost rectangle to the rightmost.
fn extent(rects: [Rect]) -> Span {
  proved require not rects.is_empty() and every rect in rects { not rect.is_empty() }
  claim every rect in rects { result.left <= rect.left and rect.right <= result.right }
  claim any rect in rects { rect.left == result.left }
  claim any rect in rects { rect.right == result.right }

  var left = rects[0].left, right = rects[0].right
  for rect in rects {
    left = min(left, rect.left)
    right = max(right, rect.right)
  }

  Span { left: i32(left), right: i32(right) }
}

fn is_bar(rect: Rect, columns: Span) -> Bool {
  rect.left == columns.left and rect.right == columns.right
}

// The lines that have a bar, as a row that's turned on its side.
fn barred_lines(rects: [Rect], columns: Span) -> List<Span> {
  proved require every rect in rects { not rect.is_empty() }
  claim rows.is_canonical(result)
  claim every y: Int {
    rows.covers(result, y)
      == any rect in rects { is_bar(rect, columns) and rect.top <= y < rect.bottom }
  }

  var lines = List<Span>()
  for rect in rects {
    if is_bar(rect, columns) {
      lines.push(Span { left: i32(rect.top), right: i32(rect.bottom) })
    }
  }

  rows.of_all(lines)
}

fn bars(columns: Span, barred: [Span]) -> Region {
  proved require rows.is_canonical(barred)
  claim every x: Int, y: Int {
    result.covers(x, y) == (columns.left <= x < columns.right and rows.covers(barred, y))
  }

  var region = Region.empty()
  for lines in barred { region.add_band(lines.left, lines.right, [columns]) }
  region
}

spec fn any_has(rects: [Rect], x: Int, y: Int) -> Bool {
  any rect in rects { rect.has(x, y) }
}
