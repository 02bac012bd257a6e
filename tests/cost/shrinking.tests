// What `shrunk` costs.

import regions { Rect, Region }
import ./large_shapes { Texture, flipped, side }
import ./limits { cheaply }

// The holes stretch into staggered streaks, and the two slots then eat all of those lines.
test "shrinking is cheap, whatever it eats away" {
  slots = [Rect.sized(0, -1, side, 1), Rect.sized(0, side, side, 1)]
  holes = Region.of_all(each(Texture.all).rects().map(flipped) + slots)
  plate = Region.of(Rect(0, -3 * side, side, 4 * side)).difference(holes)
  expect cheaply(() => plate.shrunk(0, side)).rects()
    == [Rect(0, -2 * side, side, -1 - side), Rect(0, 2 * side + 1, side, 3 * side)]
}
