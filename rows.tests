// A row is drawn from the bits of a number, so that every row of this width can be tried.
const width = 6

fn row_of(bits: Int, columns: Int = width) -> List<Span> {
  var row = List<Span>(), left = 0
  for x in 0..=columns {
    if (bits >> x) & 1 == 1 { continue }
    if left < x { row.push(Span { left: i32(left), right: i32(x) }) }
    left = x + 1
  }

  row
}

expect row_of(0b101110) == [Span { left: 1, right: 4 }, Span { left: 5, right: 6 }]

test "a row has just the columns that it was made from" {
  for bits in 0..1 << width {
    for x in -1..=width {
      expect has(row_of(bits), x) == (x >= 0 and (bits >> x) & 1 == 1)
    }
  }
}

test "combining any two short rows agrees with their bits" {
  var out = List<Span>()
  for a in 0..1 << width {
    for b in 0..1 << width {
      combine(:union, row_of(a), row_of(b), edit out)
      expect out == row_of(a | b)
      combine(:intersection, row_of(a), row_of(b), edit out)
      expect out == row_of(a & b)
      combine(:difference, row_of(a), row_of(b), edit out)
      expect out == row_of(a & ~b)
    }
  }
}

test "combining a comb with any one span or gap agrees with their bits" {
  columns = 30
  (all, comb) = ((1 << columns) - 1, 0x1555_5555)
  var out = List<Span>()
  for right in 0..=columns {
    for left in 0..=right {
      span = (1 << right) - (1 << left)
      for (a, b) in [(comb, span), (span, comb), (comb, all - span), (all - span, comb)] {
        combine(:union, row_of(a, columns), row_of(b, columns), edit out)
        expect out == row_of(a | b, columns)
        combine(:intersection, row_of(a, columns), row_of(b, columns), edit out)
        expect out == row_of(a & b, columns)
        combine(:difference, row_of(a, columns), row_of(b, columns), edit out)
        expect out == row_of(a & ~b, columns)
      }
    }
  }
}

test "a sweep reaches both ends of the grid" {
  (low, high) = (i32.min_value(), i32.max_value())
  var out = List<Span>()
  combine(:difference, [Span { left: low, right: high }], [Span { left: 0, right: 1 }], edit out)
  expect out == [Span { left: low, right: 0 }, Span { left: 1, right: high }]
}
