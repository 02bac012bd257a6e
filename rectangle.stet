// Coordinates, rectangles, and the reasons for refusing them.

pub const min_coordinate = -2_147_483_648
pub const max_coordinate = 2_147_483_647

// The position of an edge. It fits in 32 bits, but is an Int so that callers can do sums with it.
pub type Coordinate = Int where min_coordinate <= it <= max_coordinate

// Whether a region has all of a rectangle's cells, none of them, or only some.
pub type Placement = inside | outside | across

pub type Refusal = overflow | inverted | negative_margin

pub Refusal is Shown {
  fn text(self) -> Text {
    match self {
      :overflow => "an edge would be outside {min_coordinate} to {max_coordinate}"
      :inverted => "a rectangle can't have a negative width or height"
      :negative_margin => "a margin can't be negative"
    }
  }
}

// The cells with left <= x < right and top <= y < bottom. It has none if its width or height is 0.
pub data Rect { left: Coordinate, top: Coordinate, right: Coordinate, bottom: Coordinate }
  where left <= right and top <= bottom

// Makes a rectangle from its edges. Inverted edges are refused, since they usually mean that a
// size was passed as an edge, and treating that as empty would silently lose cells.
pub fn Rect.new(left: Int, top: Int, right: Int, bottom: Int) -> Rect fails Refusal {
  claim succeeds
    == (min_coordinate <= left <= right <= max_coordinate
      and min_coordinate <= top <= bottom <= max_coordinate)
  claim if succeeds {
    (result.left, result.top, result.right, result.bottom) == (left, top, right, bottom)
  }

  // Being inverted comes first, and every other refusal is an overflow.
  claim if right < left or bottom < top { fails :inverted } else { succeeds or (fails :overflow) }

  if right < left or bottom < top { fail :inverted }
  if min(left, top) < min_coordinate or max(right, bottom) > max_coordinate { fail :overflow }
  Rect { left, top, right, bottom }
}

// Makes a rectangle from its top left cell and its size.
pub fn Rect.sized(left: Int, top: Int, width: Int, height: Int) -> Rect fails Refusal {
  claim succeeds
    == (min_coordinate <= left <= left + width <= max_coordinate
      and min_coordinate <= top <= top + height <= max_coordinate)
  claim if succeeds {
    (result.left, result.top, result.width(), result.height()) == (left, top, width, height)
  }

  claim if width < 0 or height < 0 { fails :inverted } else { succeeds or (fails :overflow) }

  if width < 0 or height < 0 { fail :inverted }
  right = left.checked_add(width) else fail :overflow
  bottom = top.checked_add(height) else fail :overflow
  Rect(left, top, right, bottom)
}

pub fn Rect.width(self) -> Int { @right - @left }

pub fn Rect.height(self) -> Int { @bottom - @top }

pub fn Rect.is_empty(self) -> Bool {
  claim if result {
    every x: Int, y: Int { not @has(x, y) }
  } else {
    @has(@left, @top)
  }

  @left == @right or @top == @bottom
}

pub fn Rect.has(self, x: Int, y: Int) -> Bool { @left <= x < @right and @top <= y < @bottom }

// Whether every edge would still be a Coordinate. It never adds the offsets, which can be any size.
internal fn Rect.can_move(self, dx: Int, dy: Int) -> Bool {
  min_coordinate - @left <= dx <= max_coordinate - @right
    and min_coordinate - @top <= dy <= max_coordinate - @bottom
}

// The nearest edge to `edge + offset` from `low` to `high`. That sum itself may not fit in an Int.
pub fn moved_within(
  edge: Coordinate,
  offset: Int,
  low: Coordinate,
  high: Coordinate,
) -> Coordinate {
  proved require low <= high
  claim result == max(low, min(edge + offset, high))

  edge + offset.clamp(low - edge, high - edge)
}

// What a list of rectangles means. They can overlap, and be in any order.
pub spec fn any_has(rects: [Rect], x: Int, y: Int) -> Bool {
  any rect in rects { rect.has(x, y) }
}

pub spec fn none_empty(rects: [Rect]) -> Bool {
  every rect in rects { not rect.is_empty() }
}
