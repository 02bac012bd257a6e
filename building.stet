// Makes a region from no rectangles, one or many.
//
// The work for many follows the sizes of the list and the answer. Halving the list wouldn't do
// that, since one half can cross itself millions of times in places that the other half covers. So
// this halves the columns, and each half is a slice of the answer.

part of regions

pub fn Region.empty() -> Region {
  claim every x: Int, y: Int { not result.covers(x, y) }

  Region { bands: [], spans: [] }
}

pub fn Region.of(rect: Rect) -> Region {
  claim every x: Int, y: Int { result.covers(x, y) == rect.has(x, y) }

  var region = Region.empty()
  if not rect.is_empty() {
    span = Span { left: i32(rect.left), right: i32(rect.right) }
    region.add_band(i32(rect.top), i32(rect.bottom), [span])
  }

  region
}

// The cells that any of the rectangles has. They can overlap, and be in any order.
pub fn Region.of_all(rects: [Rect]) -> Region {
  claim every x: Int, y: Int {
    result.covers(x, y) == any rect in rects { rect.has(x, y) }
  }

  unite_slice(rects, min_coordinate, max_coordinate, [])
}

// Halving a list of this size is faster than slicing it, and it's too short to cross itself much.
const short_list = 32

// The rectangles' cells from column `left` up to `right`. The caller is going to cover the `hidden`
// lines, so it doesn't matter which of their cells the result has.
fn unite_slice(rects: [Rect], left: Coordinate, right: Coordinate, hidden: [Span]) -> Region {
  proved require left < right and rows.is_canonical(hidden)
  claim every x: Int, y: Int {
    if left <= x < right {
      rows.covers(hidden, y) or result.covers(x, y) == any_has(rects, x, y)
    } else {
      not result.covers(x, y)
    }
  }

  decreases right - left

  parts = slice(rects, left, right, hidden)
  if parts.size <= short_list { return unite_short_list(parts) }

  // A bar's lines are hidden from both halves, which drops the bar and whatever it covers from
  // every narrower slice.
  columns = extent(parts)
  barred = barred_lines(parts, columns)
  if parts.all(part => is_bar(part, columns)) { return bars(columns, barred) }

  middle = (Int(columns.left) + columns.right) / 2
  halves = unite_slice(parts, columns.left, middle, barred)
    .union(unite_slice(parts, middle, columns.right, barred))
  if barred.is_empty() { halves } else { halves.union(bars(columns, barred)) }
}

fn unite_short_list(rects: [Rect]) -> Region {
  claim every x: Int, y: Int { result.covers(x, y) == any_has(rects, x, y) }

  decreases rects.size

  half = rects.size / 2
  match rects {
    [] => Region.empty()
    [rect] => Region.of(rect)
    else => unite_short_list(rects[..half]).union(unite_short_list(rects[half..]))
  }
}

fn bars(columns: Span, barred: [Span]) -> Region {
  proved require rows.is_canonical(barred)
  claim every x: Int, y: Int {
    result.covers(x, y) == (columns.left <= x < columns.right and rows.covers(barred, y))
  }

  var region = Region.empty()
  for lines in barred { region.add_band(lines.left, lines.right, [columns]) }
  region
}
