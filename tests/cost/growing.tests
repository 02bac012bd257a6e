// What `grown` costs.

import regions { Rect, Region }
import ./large_shapes { Texture, flipped, many, n, side, tall_ladder, wide_comb }
import ./limits { cheaply }

// The dots grow into crossing streaks, and the bars then cover them all.
test "dots between two bars are grown into one rectangle" {
  bars = [Rect.sized(0, -1, side, 1), Rect.sized(0, side, side, 1)]
  region = Region.of_all(Texture.diagonal.rects() + bars)
  expect cheaply(() => region.grown(0, side)).rects() == [Rect(0, -1 - side, side, 2 * side + 1)]
}

// Rectangles that lie above the square, and have each of its columns between them.
type Rim = flat | zigzag | slope

fn Rim.rects(self) -> List<Rect> {
  List.filled_by(n, i => match self {
    :flat => Rect.sized(2 * i, -1, 2, 1)
    :zigzag => Rect.sized(2 * i, -1 - i % 2, 2, 1)
    :slope => Rect.sized(2 * i, -1 - i, 2, 1)
  })
}

fn mirrored(rect: Rect) -> Rect {
  Rect { ..rect, top: side - rect.bottom, bottom: side - rect.top }
}

type SmallMargin = Int where 0 <= it <= 2
type LargeMargin = Int where side <= it <= 2 * side

test "growing is cheap, whatever it covers up" (
  texture: Texture,
  above: Rim,
  below: Rim,
  horizontal: SmallMargin,
  vertical: LargeMargin,
) {
  rims = above.rects() + below.rects().map(mirrored)
  region = Region.of_all(rims + texture.rects().map(flipped))

  // The rims grow over the whole square, and further than anything in it does.
  expected = Region.of_all(rims.map(rect => {
    Rect(
      rect.left - horizontal,
      rect.top - vertical,
      rect.right + horizontal,
      rect.bottom + vertical,
    )
  }))

  expect cheaply(() => region.grown(horizontal, vertical)) == expected
}

test "a tall ladder and a wide comb are each grown into one rectangle cheaply" {
  (ladder, comb) = (tall_ladder(), wide_comb())
  expect cheaply(() => ladder.grown(0, many)).rects() == [Rect(0, -many, 9, 3 * many - 1)]
  expect cheaply(() => comb.grown(many, 0)).rects() == [Rect(-many, 0, 3 * many - 1, 9)]
}
