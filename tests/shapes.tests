// The shapes that several files of tests use.

import regions { Rect, Region, max_coordinate, min_coordinate }

pub const grid = Rect {
  left: min_coordinate,
  top: min_coordinate,
  right: max_coordinate,
  bottom: max_coordinate,
}

pub fn whole_grid() -> Region { Region.of(grid) }

pub fn cells_at(places: [(Int, Int)]) -> Region {
  Region.of_all(places.map(((x, y)) => Rect.sized(x, y, 1, 1)))
}

// Its arms are 10 long and 4 thick, and meet at the origin.
pub fn letter_l() -> Region { Region.of_all([Rect(0, 0, 10, 4), Rect(0, 4, 4, 10)]) }

// It's 8 by 9 and 3 thick, so its notch is (3, 0) to (5, 6).
pub fn letter_u() -> Region {
  Region.of_all([Rect(0, 0, 3, 6), Rect(5, 0, 8, 6), Rect(0, 6, 8, 9)])
}

// It's 9 by 9 and 3 thick, so its widest band is neither the first nor the last.
pub fn plus_sign() -> Region { Region.of_all([Rect(3, 0, 6, 9), Rect(0, 3, 9, 6)]) }
