// The work of a call should follow the sizes of its input and its answer. These shapes are small
// both ways, but some of their parts cross each other many millions of times.

import random
import regions { Rect, Region }
import tasks

const n = 20_000

// Both limits are at least twice what any call here needs, and well below what n * n would. A
// test counts CPU time in steps, so a slow machine makes no difference.
fn cheaply<T: Copy + Owned, E: Copy>(work: concurrent fn() -> T fails E, cpu: Duration = 4s) -> T {
  tasks.isolated(limits: tasks.Limits { cpu: :total(cpu), memory: 128 << 20 }, work)
}

// Visits each of 0..n once, in a scattered order.
fn scatter(i: Int) -> Int { i * 7919 % n }

// Any half of these columns makes a ragged comb.
test "a ramp is built from shuffled columns" {
  columns = List.filled_by(n, i => Rect.sized(scatter(i), 0, 1, scatter(i) + 1))
  ramp = cheaply(() => Region.of_all(columns))
  expect ramp.rects() == List.filled_by(n, y => Rect(y, y, n, y + 1))
}

// The generated shapes all lie in this square.
const side = 2 * n
const square = Rect { left: 0, top: 0, right: side, bottom: side }

fn flipped(rect: Rect) -> Rect {
  Rect { left: rect.top, top: rect.left, right: rect.bottom, bottom: rect.right }
}

// Many small or thin rectangles, with gaps between them.
type Texture = stripes | diagonal | scattered | ramp | ragged

fn Texture.rects(self) -> List<Rect> {
  List.filled_by(n, i => match self {
    :stripes => Rect(2 * i, 0, 2 * i + 1, side)
    :diagonal => Rect.sized(2 * i, 2 * i, 1, 1)
    :scattered => Rect.sized(2 * i, 2 * scatter(i), 1, 1)
    :ramp => Rect(2 * i, 0, 2 * i + 1, 2 * i + 1)
    :ragged => Rect.sized(2 * i, scatter(i), 1, n)
  })
}

// Ways to cut up the whole square.
type Tiling = whole | strips | split_strips | nested_corners

fn Tiling.rects(self) -> List<Rect> {
  match self {
    :whole => [square]
    :strips => List.filled_by(n, i => Rect.sized(2 * i, 0, 2, side))
    :split_strips => List.filled_by(n, i => Rect(2 * i, 0, 2 * i + 2, 2 * scatter(i)))
      + List.filled_by(n, i => Rect(2 * i, 2 * scatter(i), 2 * i + 2, side))
    :nested_corners => List.filled_by(n, i => Rect(2 * i, 2 * i, 2 * i + 2, side))
      + List.filled_by(n, i => Rect(2 * i + 2, 2 * i, side, 2 * i + 2))
  }
}

type Direction = upright | sideways

fn Direction.turn(self, rects: [Rect]) -> List<Rect> {
  rects.map(rect => if self is :upright { rect } else { flipped(rect) })
}

type Order = listed | reversed | shuffled | by_left | by_top

fn Order.arrange(self, edit rects: List<Rect>) {
  var rng = random.new(1)
  match self {
    :listed => {}
    :reversed => rects.reverse()
    :shuffled => rng.shuffle(edit rects)
    :by_left => rects.sort_by_int(rect => rect.left)
    :by_top => rects.sort_by_int(rect => rect.top)
  }
}

test "a square is built cheaply, however it's cut up and whatever it hides" (
  upright: Texture,
  sideways: Texture,
  tiling: Tiling,
  direction: Direction,
  order: Order,
) {
  var rects = upright.rects() + sideways.rects().map(flipped) + direction.turn(tiling.rects())
  order.arrange(edit rects)
  expect cheaply(() => Region.of_all(rects)).rects() == [square]
}

// The dots grow into crossing streaks, and the bars then cover them all.
test "dots between two bars are grown into one rectangle" {
  bars = [Rect.sized(0, -1, side, 1), Rect.sized(0, side, side, 1)]
  region = Region.of_all(Texture.diagonal.rects() + bars)
  expect cheaply(() => region.grown(0, side)).rects() == [Rect(0, -1 - side, side, 2 * side + 1)]
}

// Rectangles that lie above the square, and have each of its columns between them.
type Rim = flat | zigzag | slope

fn Rim.rects(self) -> List<Rect> {
  List.filled_by(n, i => match self {
    :flat => Rect.sized(2 * i, -1, 2, 1)
    :zigzag => Rect.sized(2 * i, -1 - i % 2, 2, 1)
    :slope => Rect.sized(2 * i, -1 - i, 2, 1)
  })
}

fn mirrored(rect: Rect) -> Rect {
  Rect { ..rect, top: side - rect.bottom, bottom: side - rect.top }
}

type SmallMargin = Int where 0 <= it <= 2
type LargeMargin = Int where side <= it <= 2 * side

test "growing is cheap, whatever it covers up" (
  texture: Texture,
  above: Rim,
  below: Rim,
  horizontal: SmallMargin,
  vertical: LargeMargin,
) {
  rims = above.rects() + below.rects().map(mirrored)
  region = Region.of_all(rims + texture.rects().map(flipped))

  // The rims grow over the whole square, and further than anything in it does.
  expected = Region.of_all(rims.map(rect => {
    Rect(
      rect.left - horizontal,
      rect.top - vertical,
      rect.right + horizontal,
      rect.bottom + vertical,
    )
  }))

  expect cheaply(() => region.grown(horizontal, vertical)) == expected
}

// Two dots on every other line, far apart. They're on the stripes, or one column to the right.
fn dot_pairs(is_on_stripes: Bool, height: Int) -> Region {
  shift = if is_on_stripes { 0 } else { 1 }
  left = List.filled_by(n, i => Rect.sized(2 * (i % 100) + shift, 2 * i, 1, height))
  Region.of_all(left + left.map(dot => Rect.sized(dot.left + side - 200, dot.top, 1, height)))
}

// The wires are one band, which the vias split into thousands.
test "vias are checked against the wires that enclose them" {
  wires = Region.of_all(Texture.stripes.rects())
  vias = dot_pairs(true, 1)
  expect cheaply(() => vias.difference(wires)).is_empty()
  expect cheaply(() => wires.union(vias)) == wires
}

type Combination =
  | stripes_or
  | or_stripes
  | stripes_and
  | and_stripes
  | stripes_minus
  | minus_stripes

fn Combination.apply(self, stripes: Region, other: Region) -> Region {
  match self {
    :stripes_or => stripes.union(other)
    :or_stripes => other.union(stripes)
    :stripes_and => stripes.intersection(other)
    :and_stripes => other.intersection(stripes)
    :stripes_minus => stripes.difference(other)
    :minus_stripes => other.difference(stripes)
  }
}

// Whether the other region makes any difference on the stripes, and not between them.
fn Combination.shows_on_stripes(self) -> Bool {
  self is :stripes_and | :and_stripes | :stripes_minus
}

fn toggled(region: Region, dots: Region) -> Region {
  region.difference(dots).union(dots.difference(region))
}

// The dots are islands or holes in a block of no, half or all the columns.
test "combining is cheap wherever the answer is small" {
  combination = each(Combination.all)
  block = Region.of(Rect(0, 0, each(0, n, side), side))
  is_on_stripes = each(true, false)
  dots = dot_pairs(is_on_stripes, each(1, 2))
  stripes = Region.of_all(Texture.stripes.rects())

  plain = combination.apply(stripes, block)
  do_dots_show = is_on_stripes == combination.shows_on_stripes()

  // Dots that show among the stripes would cut them all, so that answer really is quadratic.
  if do_dots_show and plain.rect_count() > 1 { return }

  other = toggled(block, dots)
  expected = if do_dots_show { toggled(plain, dots) } else { plain }
  expect cheaply(() => combination.apply(stripes, other)) == expected
}

test "any texture is split into its pieces cheaply" {
  rects = each(Texture.all).rects().map(flipped)
  region = Region.of_all(rects)
  expect cheaply(() => region.pieces()) == rects.map(rect => Region.of(rect))
}

// The teeth are only found to be one piece at the spine, which may come first or last.
test "a comb is found to be one piece cheaply" {
  spine = Rect.sized(0, each(-1, n, side), side, 1)
  comb = Region.of_all(each(Direction.all).turn(Texture.stripes.rects() + [spine]))
  expect cheaply(() => comb.pieces()) == [comb]
}

// The holes stretch into staggered streaks, and the two slots then eat all of those lines.
test "shrinking is cheap, whatever it eats away" {
  slots = [Rect.sized(0, -1, side, 1), Rect.sized(0, side, side, 1)]
  holes = Region.of_all(each(Texture.all).rects().map(flipped) + slots)
  plate = Region.of(Rect(0, -3 * side, side, 4 * side)).difference(holes)
  expect cheaply(() => plate.shrunk(0, side)).rects()
    == [Rect(0, -2 * side, side, -1 - side), Rect(0, 2 * side + 1, side, 3 * side)]
}

// README.md names the shape for which a large height is quadratic. No width should be.
test "the checks are cheap at a small height, whatever the width" {
  set_time_limit(120s)
  texture = each(Texture.all)
  region = Region.of_all(texture.rects().map(flipped))
  width = each(side, Int.max_value())

  // Each piece is one line high, and two lines from the next.
  expect cheaply(() => region.narrow_parts(width, 2)) == region
  expect cheaply(() => region.narrow_gaps(width, 1)).is_empty()
  expect cheaply(() => region.crowded_cells(width, 2)) == region
  expect cheaply(() => region.crowded_cells(width, 1)).is_empty()
}

test "the checks are cheap on a diagonal, however many pairs of its dots are within reach" {
  set_time_limit(120s)
  dots = Region.of_all(Texture.diagonal.rects())
  plate = Region.of(square).grown(side, side).difference(dots)
  reach = each(2, n, side)
  expect cheaply(() => plate.narrow_parts(reach, reach)).is_empty()
  expect cheaply(() => dots.narrow_gaps(reach, reach)).is_empty()
  expect cheaply(() => dots.crowded_cells(reach, reach)) == dots
}

// The rectangles stay apart, join their neighbors or all fall into one tile.
test "any texture is rounded out cheaply, to small tiles or large ones" {
  set_time_limit(120s)
  rects = each(Texture.all).rects().map(flipped)
  (width, height) = (each(1, 3, side), each(1, 3, side))
  expected = Region.of_all(rects.map(rect => {
    Rect(
      rect.left / width * width,
      rect.top / height * height,
      rect.right.ceil_div(width) * width,
      rect.bottom.ceil_div(height) * height,
    )
  }))

  region = Region.of_all(rects)
  expect cheaply(() => region.rounded_out(width, height)) == expected
}

test "columns that are each a billion lines high are rounded out cheaply" {
  columns = List.filled_by(n, i => Rect(4 * i + 1, 1, 4 * i + 2, 1_000_000_000))
  region = Region.of_all(columns)
  expect cheaply(() => region.rounded_out(2, 2)).rects()
    == List.filled_by(n, i => Rect(4 * i, 0, 4 * i + 2, 1_000_000_000))
}

// A call that's repeated for each net of a chip has to be far cheaper than a sweep of the layer.
fn net_by_net(work: concurrent fn() -> Region) -> Region {
  tasks.isolated(limits: tasks.Limits { cpu: :total(1s) }, () => {
    var answer = Region.empty()
    for _ in 0..10_000 { answer = work() }
    answer
  })
}

test "a net with pads at the top and bottom of a layer is checked against it cheaply" {
  layer = Region.of_all(List.filled_by(100_000, j => Rect(0, 5 * j, 18, 5 * j + 2)))
  net = Region.of_all([Rect(0, 0, 4, 4), Rect(0, 499_995, 4, 499_999)])
  shared = [Rect(0, 0, 4, 2), Rect(0, 499_995, 4, 499_997)]
  expect net_by_net(() => net.intersection(layer)).rects() == shared
  expect net_by_net(() => layer.intersection(net)).rects() == shared
  expect net_by_net(() => net.difference(layer)).rects()
    == [Rect(0, 2, 4, 4), Rect(0, 499_997, 4, 499_999)]
}

// Pads can lie in the square, or above, below or beside it.
type PadPosition = Int where -100 <= it <= side + 100
type PadSize = Int where 1 <= it <= 4
data Pad { x: PadPosition, y: PadPosition, width: PadSize, height: PadSize }

test "the lines on which a net has no cell cost next to nothing, wherever its pads are" (
  texture: Texture,
  pads: [Pad; 3],
) {
  set_time_limit(120s)
  layer = Region.of_all(texture.rects().map(flipped))
  rects = pads.map(pad => Rect.sized(pad.x, pad.y, pad.width, pad.height))
  net = Region.of_all(rects)

  // One pad at a time has no lines to skip.
  shared = Region.of_all(rects.flat_map(rect => Region.of(rect).intersection(layer).rects()))
  expect net_by_net(() => net.intersection(layer)) == shared
  expect net_by_net(() => layer.intersection(net)) == shared
  expect net_by_net(() => net.difference(layer)) == net.difference(shared)
}

type WireCount = Int where 600 <= it <= 900
type WireLength = Int where 150 <= it <= 600  // In tens, so that no gap is less than 10.

// Whether the wires are separate pieces, have a tall one beside them or are mostly joined by a bar.
type Wiring = separate | beside_a_rail | joined

fn Wiring.layer(self, count: Int, length: Int) -> Region {
  var wires = List.filled_by(count, i => Rect.sized(20 * i, 10 * (i * 7919 % count), 10, length))
  match self {
    :separate => {}
    :beside_a_rail => wires.push(Rect.sized(-20, -20, 10, 10 * count + length))
    :joined => wires.push(Rect.sized(0, length, 20 * count, 10))
  }

  Region.of_all(wires)
}

// The bar touches the wires whose tops are at most 10 lines below its own.
fn Wiring.piece_count(self, count: Int, length: WireLength) -> Int {
  match self {
    :separate => count
    :beside_a_rail => count + 1
    :joined => 1 + max(count - (length + 2), 0)
  }
}

// The layer itself takes 8 bytes for each rectangle. These limits also count the spare room in
// lists, so they're higher than README.md's figures.
test "splitting and finding crowded cells take a few times the layer's memory" (
  wiring: Wiring,
  count: WireCount,
  length: WireLength,
) {
  set_time_limit(120s)
  layer = wiring.layer(count, 10 * length)
  size = 8 * layer.rect_count()
  pieces = tasks.isolated(limits: tasks.Limits { memory: 4 * size }, () => layer.pieces().size)
  expect pieces == wiring.piece_count(count, length)

  crowded =
    tasks.isolated(limits: tasks.Limits { memory: 8 * size }, () => layer.crowded_cells(3, 3))
  expect crowded.is_empty()
}

// A margin of 1 keeps the corners' views from merging, and a large one has them cross.
test "corners are checked cheaply on any texture, at any margins" {
  set_time_limit(120s)
  region = Region.of_all(each(Texture.all).rects().map(flipped))
  holes = Region.of(square).grown(side, side).difference(region)
  (horizontal, vertical) = each((1, n), (n, 1), (n, n), (Int.max_value(), Int.max_value()))

  // The pieces are two lines apart and have no joints, and each of their corners is one of a hole.
  close = cheaply(() => region.close_corners(horizontal, vertical))
  expect cheaply(() => holes.thin_joints(horizontal, vertical)) == close
  expect cheaply(() => region.thin_joints(horizontal, vertical)).is_empty()
  if vertical == 1 { expect close.is_empty() }
}

test "corners are checked cheaply on a diagonal, whether all pairs of its dots are in view or none" {
  dots = Region.of_all(List.filled_by(n, i => Rect.sized(30_000 * i, i, 1, 1)))
  expect cheaply(() => dots.close_corners(29_999, n)).is_empty()
  expect cheaply(() => dots.close_corners(30_000, n)) == dots
  expect cheaply(() => dots.close_corners(Int.max_value(), n)) == dots
}

// That is ten times n, so halving their columns takes up to 5s of steps.
test "corners are checked cheaply on a diagonal of 200,000 dots" {
  set_time_limit(120s)
  dots = Region.of_all(List.filled_by(200_000, i => Rect.sized(2 * i, 2 * i, 1, 1)))
  expect cheaply(() => dots.close_corners(2, 2), cpu: 10s) == dots
  expect cheaply(() => dots.close_corners(Int.max_value(), Int.max_value()), cpu: 10s) == dots
  expect cheaply(() => dots.close_corners(1, Int.max_value()), cpu: 10s).is_empty()
  expect cheaply(() => dots.thin_joints(2, 2)).is_empty()
}

test "corners are checked cheaply on 200,000 dots in just two columns" {
  set_time_limit(120s)
  dots = Region.of_all(List.filled_by(200_000, i => Rect.sized(2 * (i % 2), 2 * i, 1, 1)))
  expect cheaply(() => dots.close_corners(2, 2)) == dots
  expect cheaply(() => dots.close_corners(Int.max_value(), Int.max_value())) == dots
  expect cheaply(() => dots.close_corners(2, 1)).is_empty()
}
