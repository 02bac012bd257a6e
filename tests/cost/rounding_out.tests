// What `rounded_out` costs.

import regions { Rect, Region }
import ./large_shapes { Texture, flipped, n, side }
import ./limits { cheaply }

// The rectangles stay apart, join their neighbors or all fall into one tile.
test "any texture is rounded out cheaply, to small tiles or large ones" {
  set_time_limit(120s)
  rects = each(Texture.all).rects().map(flipped)
  (width, height) = (each(1, 3, side), each(1, 3, side))
  expected = Region.of_all(rects.map(rect => {
    Rect(
      rect.left / width * width,
      rect.top / height * height,
      rect.right.ceil_div(width) * width,
      rect.bottom.ceil_div(height) * height,
    )
  }))

  region = Region.of_all(rects)
  expect cheaply(() => region.rounded_out(width, height)) == expected
}

test "columns that are each a billion lines high are rounded out cheaply" {
  columns = List.filled_by(n, i => Rect(4 * i + 1, 1, 4 * i + 2, 1_000_000_000))
  region = Region.of_all(columns)
  expect cheaply(() => region.rounded_out(2, 2)).rects()
    == List.filled_by(n, i => Rect(4 * i, 0, 4 * i + 2, 1_000_000_000))
}
