// What `union`, `intersection` and `difference` cost.

import regions { Rect, Region }
import ./large_shapes { Texture, flipped, many, n, side, tall_ladder, wide_comb }
import ./limits { cheaply, net_by_net }

// Two dots on every other line, far apart. They're on the stripes, or one column to the right.
fn dot_pairs(is_on_stripes: Bool, height: Int) -> Region {
  shift = if is_on_stripes { 0 } else { 1 }
  left = List.filled_by(n, i => Rect.sized(2 * (i % 100) + shift, 2 * i, 1, height))
  Region.of_all(left + left.map(dot => Rect.sized(dot.left + side - 200, dot.top, 1, height)))
}

// The wires are one band, which the vias split into thousands.
test "vias are checked against the wires that enclose them" {
  wires = Region.of_all(Texture.stripes.rects())
  vias = dot_pairs(true, 1)
  expect cheaply(() => vias.difference(wires)).is_empty()
  expect cheaply(() => wires.union(vias)) == wires
}

type Combination =
  | stripes_or
  | or_stripes
  | stripes_and
  | and_stripes
  | stripes_minus
  | minus_stripes

fn Combination.apply(self, stripes: Region, other: Region) -> Region {
  match self {
    :stripes_or => stripes.union(other)
    :or_stripes => other.union(stripes)
    :stripes_and => stripes.intersection(other)
    :and_stripes => other.intersection(stripes)
    :stripes_minus => stripes.difference(other)
    :minus_stripes => other.difference(stripes)
  }
}

// Whether the other region makes any difference on the stripes, and not between them.
fn Combination.shows_on_stripes(self) -> Bool {
  self is :stripes_and | :and_stripes | :stripes_minus
}

fn toggled(region: Region, dots: Region) -> Region {
  region.difference(dots).union(dots.difference(region))
}

// The dots are islands or holes in a block of no, half or all the columns.
test "combining is cheap wherever the answer is small" {
  combination = each(Combination.all)
  block = Region.of(Rect(0, 0, each(0, n, side), side))
  is_on_stripes = each(true, false)
  dots = dot_pairs(is_on_stripes, each(1, 2))
  stripes = Region.of_all(Texture.stripes.rects())

  plain = combination.apply(stripes, block)
  do_dots_show = is_on_stripes == combination.shows_on_stripes()

  // Dots that show among the stripes would cut them all, so that answer really is quadratic.
  if do_dots_show and plain.rect_count() > 1 { return }

  other = toggled(block, dots)
  expected = if do_dots_show { toggled(plain, dots) } else { plain }
  expect cheaply(() => combination.apply(stripes, other)) == expected
}

test "a net with pads at the top and bottom of a layer is checked against it cheaply" {
  layer = Region.of_all(List.filled_by(100_000, j => Rect(0, 5 * j, 18, 5 * j + 2)))
  net = Region.of_all([Rect(0, 0, 4, 4), Rect(0, 499_995, 4, 499_999)])
  shared = [Rect(0, 0, 4, 2), Rect(0, 499_995, 4, 499_997)]
  expect net_by_net(() => net.intersection(layer)).rects() == shared
  expect net_by_net(() => layer.intersection(net)).rects() == shared
  expect net_by_net(() => net.difference(layer)).rects()
    == [Rect(0, 2, 4, 4), Rect(0, 499_997, 4, 499_999)]
}

// Pads can lie in the square, or above, below or beside it.
type PadPosition = Int where -100 <= it <= side + 100
type PadSize = Int where 1 <= it <= 4
data Pad { x: PadPosition, y: PadPosition, width: PadSize, height: PadSize }

test "the lines on which a net has no cell cost next to nothing, wherever its pads are" (
  texture: Texture,
  pads: [Pad; 3],
) {
  set_time_limit(120s)
  layer = Region.of_all(texture.rects().map(flipped))
  rects = pads.map(pad => Rect.sized(pad.x, pad.y, pad.width, pad.height))
  net = Region.of_all(rects)

  // One pad at a time has no lines to skip.
  shared = Region.of_all(rects.flat_map(rect => Region.of(rect).intersection(layer).rects()))
  expect net_by_net(() => net.intersection(layer)) == shared
  expect net_by_net(() => layer.intersection(net)) == shared
  expect net_by_net(() => net.difference(layer)) == net.difference(shared)
}

test "each line is combined with a tall ladder cheaply" {
  ladder = tall_ladder()
  cheaply(() => {
    for y in 0..2 * many {
      line = Region.of(Rect.sized(0, y, 9, 1))
      expect line.intersection(ladder).is_empty() == (y % 2 == 1)
      expect line.difference(ladder).is_empty() == (y % 2 == 0)
    }
  })
}

test "each column is combined with a wide comb cheaply, and so is another comb" {
  comb = wide_comb()
  cheaply(() => {
    for x in 0..2 * many {
      column = Region.of(Rect.sized(x, 0, 1, 9))
      expect column.intersection(comb).is_empty() == (x % 2 == 1)
      expect column.difference(comb).is_empty() == (x % 2 == 0)
    }
  })

  expect cheaply(() => comb.union(comb.moved(1, 0))).rects() == [Rect(0, 0, 2 * many, 9)]
}
