test "a rectangle includes its low edges and excludes its high ones" {
  rect = Rect(-1, 2, 3, 4)
  expect rect.has(-1, 2) and rect.has(2, 3)
  expect not rect.has(-2, 2) and not rect.has(-1, 1) and not rect.has(3, 3) and not rect.has(2, 4)
  expect rect.width() == 4 and rect.height() == 2
}

expect Rect.sized(-1, 2, 4, 2) == Rect(-1, 2, 3, 4)
expect Rect(5, 0, 5, 9).is_empty() and Rect(0, 5, 9, 5).is_empty()
expect not Rect(0, 0, 1, 1).is_empty()

test "inverted edges are refused" {
  expect Rect(1, 0, 0, 1) fails :inverted
  expect Rect(0, 1, 1, 0) fails :inverted
  expect Rect.sized(0, 0, -1, 1) fails :inverted
  expect Rect.sized(0, Int.min_value(), 1, -1) fails :inverted
}

test "an edge has to fit in 32 bits" {
  (low, high) = (-(1 << 31), (1 << 31) - 1)
  expect Rect(low, low, high, high).width() == (1 << 32) - 1
  expect Rect(low - 1, 0, 0, 0) fails :overflow
  expect Rect(0, low - 1, 0, 0) fails :overflow
  expect Rect(0, 0, high + 1, 0) fails :overflow
  expect Rect(0, 0, 0, high + 1) fails :overflow
  expect Rect.sized(high, 0, 1, 1) fails :overflow
  expect Rect.sized(1, 1, Int.max_value(), 1) fails :overflow
  expect Rect.sized(1, 1, 1, Int.max_value()) fails :overflow
}

test "a rectangle that's both inverted and out of range is refused as inverted" {
  below = each(min_coordinate - 1, Int.min_value())
  above = each(max_coordinate + 1, Int.max_value())

  // One pair of edges has both faults.
  expect Rect(above, 0, max_coordinate, 1) fails :inverted
  expect Rect(0, min_coordinate, 1, below) fails :inverted
  expect Rect.sized(below, 0, -1, 1) fails :inverted
  expect Rect.sized(0, above, 1, -1) fails :inverted

  // Each pair has one of them.
  expect Rect(1, below, 0, above) fails :inverted
  expect Rect(below, 1, above, 0) fails :inverted
  expect Rect.sized(1, 1, -1, above) fails :inverted
  expect Rect.sized(1, 1, above, -1) fails :inverted
}

test "a refusal says what was wrong" {
  expect "{Refusal.overflow}" == "an edge would be outside -2147483648 to 2147483647"
  expect "{Refusal.inverted}" == "a rectangle can't have a negative width or height"
  expect "{Refusal.negative_margin}" == "a margin can't be negative"
}
