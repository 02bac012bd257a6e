// Lemmas about rows. None of this is compiled.

part of rows

// Canonical rows that have the same columns have the same spans.
pub proof fn same_columns_same_spans(a: [Span], b: [Span]) {
  require is_canonical(a) and is_canonical(b)
  require every x: Int { covers(a, x) == covers(b, x) }
  claim a == b

  prove every i in 0..a.size { b.has(a[i]) } by { span_is_shared(a, b, i) }

  // The same goes the other way, and sorted lists with the same members are equal.
  prove every i in 0..b.size { a.has(b[i]) }
}

// A span has a gap on each side, so the columns decide where it begins and ends.
proof fn span_is_shared(a: [Span], b: [Span], at: Int) {
  require is_canonical(a) and is_canonical(b) and 0 <= at < a.size
  require every x: Int { covers(a, x) == covers(b, x) }
  claim b.has(a[at])

  span = a[at]
  prove covers(a, span.left) and covers(b, span.left)
  prove not covers(b, span.left - 1) and not covers(b, span.right)
  prove every j in 0..b.size {
    if b[j].left <= span.left < b[j].right { b[j] == span }
  } by {
    prove not covers(b, b[j].right)
  }
}

// A run of covered columns adds its width to the count, and a gap adds nothing.
proof fn count_run(row: [Span], left: Int, right: Int, is_covered: Bool) {
  require min_coordinate <= left <= right
  require every x in left..right { covers(row, x) == is_covered }
  claim columns_before(row, right)
    == columns_before(row, left) + if is_covered { right - left } else { 0 }

  decreases right - left

  if left < right { count_run(row, left, right - 1, is_covered) }
}
