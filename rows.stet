// One row of a region, as a list of spans from left to right. Spans that would touch are joined, so
// there's a gap between each and the next.

part proofs/rows

import ./rectangle { Coordinate, Placement, max_coordinate, min_coordinate }

// The columns with left <= x < right.
pub data Span { left: i32, right: i32 } where left < right

pub fn Span.moved(self, dx: Int) -> Span {
  proved require min_coordinate <= @left + dx and @right + dx <= max_coordinate

  Span { left: i32(@left + dx), right: i32(@right + dx) }
}

pub spec fn is_canonical(row: [Span]) -> Bool {
  every j in 0..row.size {
    every i in 0..j { row[i].right < row[j].left }
  }
}

// What a row means. Every claim about its columns comes down to this.
pub spec fn covers(row: [Span], x: Int) -> Bool {
  any span in row { span.left <= x < span.right }
}

// The number of columns left of x that a row has, counted one at a time.
pub spec fn columns_before(row: [Span], x: Int) -> Int {
  range_list(min_coordinate, x).count(column => covers(row, column))
}

// Whether the spans before `at` are just those that end by column x.
spec fn is_position(row: [Span], at: Int, x: Int) -> Bool {
  0 <= at <= row.size and every i in 0..row.size { (i < at) == (row[i].right <= x) }
}

// Where the gap before row[at] begins.
spec fn gap_start(row: [Span], at: Int) -> Int {
  require 0 <= at <= row.size

  if at == 0 { min_coordinate } else { row[at - 1].right }
}

// If whether an operand has a cell is as in its column here, that settles the result for that cell,
// and the other operand makes no difference.
pub table Operation | settling_a: Bool | settling_b: Bool {
  union             | true             | true
  intersection      | false            | false
  difference        | false            | true
}

// Whether a cell is in the result, given which of the two operands have it.
pub fn Operation.keeps(self, in_a: Bool, in_b: Bool) -> Bool {
  match self {
    :union => in_a or in_b
    :intersection => in_a and in_b
    :difference => in_a and not in_b
  }
}

// Where a sweep can begin, given where each operand's cells do. Nothing before it is kept.
pub fn Operation.start(self, start_a: i32, start_b: i32) -> i32 {
  match self {
    :union => i32.min_value()
    :intersection => max(start_a, start_b)
    :difference => start_a
  }
}

// Whether a sweep has to go on, given which of the two operands have cells left.
pub fn Operation.may_keep_more(self, more_a: Bool, more_b: Bool) -> Bool {
  match self {
    :union => more_a or more_b
    :intersection => more_a and more_b
    :difference => more_a
  }
}

// The index of the span that has column x, or else of the first one after it.
fn seek(row: [Span], x: Int) -> Size {
  proved require is_canonical(row)
  claim is_position(row, result, x)

  row.partition_point(span => span.right <= x)
}

pub fn has(row: [Span], x: Int) -> Bool {
  proved require is_canonical(row)
  claim result == covers(row, x)

  row.get(seek(row, x)) is some(span) and span.left <= x
}

// Where the columns of `wanted` lie in a row. Spans never touch, so only one needs looking at.
pub fn locate(row: [Span], wanted: Span) -> Placement {
  proved require is_canonical(row)
  claim (result == :inside) == every x in wanted.left..wanted.right { covers(row, x) }
  claim (result == :outside) == every x in wanted.left..wanted.right { not covers(row, x) }

  span = row.get(seek(row, wanted.left)) else return :outside
  if wanted.right <= span.left { return :outside }
  prove covers(row, max(span.left, wanted.left))
  if span.left <= wanted.left and wanted.right <= span.right { :inside } else { :across }
}

// The number of columns that a row has.
pub fn column_count(row: [Span]) -> u32 {
  proved require is_canonical(row)
  claim result == columns_before(row, max_coordinate)

  var count: u32 = 0
  for at, span in row {
    invariant count == columns_before(row, gap_start(row, at))

    proof count_run(row, gap_start(row, at), span.left, false)

    // The gap added nothing, and the span adds its width.
    proof count_run(row, span.left, span.right, true)
    count += u32(Int(span.right) - span.left)
  }

  proof count_run(row, gap_start(row, row.size), max_coordinate, false)
  count
}

// Adds a span to the end of a row, joining it to the last one if they touch.
fn add_span(edit row: List<Span>, span: Span) {
  proved require is_canonical(row)
  proved require if row.last() is some(last) { last.left <= span.left and last.right <= span.right }
  claim is_canonical(row)
  claim row.last() is some(last) and last.left <= span.left and last.right == span.right
  claim every x: Int {
    covers(row, x) == (covers(old row, x) or span.left <= x < span.right)
  }

  if row.size > 0 and span.left <= row[row.size - 1].right {
    row[row.size - 1].right = span.right
  } else {
    row.push(span)
  }
}

// The columns that any of the spans has. They can overlap, and be in any order.
pub fn of_all(take spans: List<Span>) -> List<Span> {
  claim is_canonical(result)
  claim every x: Int { covers(result, x) == covers(old spans, x) }

  spans.sort_by_int(span => span.left)
  var row = List<Span>()
  for at, span in spans {
    invariant if row.last() is some(last) { at > 0 and last.left <= spans[at - 1].left }
    invariant every x: Int { covers(row, x) == covers(spans[..at], x) }

    if row.last() is some(last) and span.right <= last.right { continue }
    add_span(edit row, span)
  }

  row
}

// Column x if it's in a gap, or else the column where the next gap begins.
pub fn next_gap(row: [Span], x: Coordinate) -> Coordinate {
  proved require is_canonical(row)
  claim x <= result and not covers(row, result)
  claim every column in x..result { covers(row, column) }

  if row.get(seek(row, x)) is some(span) and span.left <= x { span.right } else { x }
}

fn start(row: [Span]) -> i32 { row.first()?.left else max_coordinate }

// Whether column x is covered, and the column up to which that stays so. `at` is seek(row, x).
fn run_from(row: [Span], at: Size, x: i32) -> (Bool, i32) {
  proved require is_canonical(row) and is_position(row, at, x)
  spec is_covered = result.0
  spec end = result.1
  claim every column in x..end { covers(row, column) == is_covered }
  claim x < end or (at == row.size and x == max_coordinate)
  claim every next in x..=end {
    is_position(row, if is_covered and next == end { at + 1 } else { at }, next)
  }

  span = row.get(at) else return (false, max_coordinate)
  if span.left <= x { (true, span.right) } else { (false, span.left) }
}

// How many spans it's worth sweeping to save a search.
const nearby_spans = 8

// Whether so many spans from `at` on end by column x that a search is faster than sweeping them.
fn is_far(row: [Span], at: Size, x: i32) -> Bool {
  row.get(at + nearby_spans) is some(span) and span.right <= x
}

// Sweeps two rows from left to right, and replaces `out` with the columns that the operation keeps.
pub fn combine(operation: Operation, a: [Span], b: [Span], edit out: List<Span>) {
  proved require is_canonical(a) and is_canonical(b)
  claim is_canonical(out)
  claim every column: Int {
    covers(out, column) == operation.keeps(covers(a, column), covers(b, column))
  }

  out.clear()
  var x = operation.start(start(a), start(b)), at_a = seek(a, x), at_b = seek(b, x)
  while operation.may_keep_more(at_a < a.size, at_b < b.size) {
    // Both rows have been read up to column x, and `out` is finished left of it.
    invariant is_position(a, at_a, x) and is_position(b, at_b, x)
    invariant every column: Int {
      covers(out, column) == (column < x and operation.keeps(covers(a, column), covers(b, column)))
    }

    decreases max_coordinate - x

    (in_a, end_a) = run_from(a, at_a, x)
    (in_b, end_b) = run_from(b, at_b, x)
    var end = min(end_a, end_b)

    // Where one row settles the result, the other's spans needn't be read.
    if is_far(b, at_b, end_a) and in_a == operation.settling_a {
      end = end_a
      at_b = seek(b, end)
    } else if is_far(a, at_a, end_b) and in_b == operation.settling_b {
      end = end_b
      at_a = seek(a, end)
    }

    if operation.keeps(in_a, in_b) { add_span(edit out, Span { left: x, right: end }) }
    if in_a and end_a == end { at_a += 1 }
    if in_b and end_b == end { at_b += 1 }
    x = end
  }
}

// Whether two rows differ only in columns that `mask` has, or if not `is_covered`, that it lacks.
pub fn differ_only_at(a: [Span], b: [Span], mask: [Span], is_covered: Bool) -> Bool {
  proved require is_canonical(a) and is_canonical(b) and is_canonical(mask)
  claim if result {
    every x: Int {
      covers(a, x) == covers(b, x) or covers(mask, x) == is_covered
    }
  }

  var only_a = List<Span>(), only_b = List<Span>()
  combine(:difference, a, b, edit only_a)
  combine(:difference, b, a, edit only_b)
  wanted: Placement = if is_covered { :inside } else { :outside }
  only_a.all(span => locate(mask, span) == wanted)
    and only_b.all(span => locate(mask, span) == wanted)
}

// The columns that are within `margin` of one of the row's.
pub fn grown(row: [Span], margin: Int) -> List<Span> {
  proved require is_canonical(row) and margin >= 0
  proved require every span in row {
    min_coordinate <= span.left - margin and span.right + margin <= max_coordinate
  }

  claim is_canonical(result) and result.is_empty() == row.is_empty()
  claim every x: Int {
    covers(result, x) == any span in row { span.left - margin <= x < span.right + margin }
  }

  var out = List<Span>()
  for span in row {
    add_span(edit out, Span { left: i32(span.left - margin), right: i32(span.right + margin) })
  }

  out
}

pub spec fn is_moved(row: [Span], moved: [Span], dx: Int) -> Bool {
  moved.size == row.size and every i in 0..row.size {
    moved[i].left == row[i].left + dx and moved[i].right == row[i].right + dx
  }
}
