// The large shapes that several files in this folder use.

import regions { Rect, Region }

// How many rectangles a texture has.
pub const n = 20_000

// Visits each of 0..n once, in a scattered order.
pub fn scatter(i: Int) -> Int { i * 7919 % n }

// Every texture lies in this square.
pub const side = 2 * n
pub const square = Rect { left: 0, top: 0, right: side, bottom: side }

// Swaps x and y.
pub fn flipped(rect: Rect) -> Rect {
  Rect { left: rect.top, top: rect.left, right: rect.bottom, bottom: rect.right }
}

// Many small or thin rectangles, with gaps between them.
pub type Texture = stripes | diagonal | scattered | ramp | ragged

pub fn Texture.rects(self) -> List<Rect> {
  List.filled_by(n, i => match self {
    :stripes => Rect(2 * i, 0, 2 * i + 1, side)
    :diagonal => Rect.sized(2 * i, 2 * i, 1, 1)
    :scattered => Rect.sized(2 * i, 2 * scatter(i), 1, 1)
    :ramp => Rect(2 * i, 0, 2 * i + 1, 2 * i + 1)
    :ragged => Rect.sized(2 * i, scatter(i), 1, n)
  })
}

pub type Orientation = upright | sideways

pub fn Orientation.turn(self, rects: [Rect]) -> List<Rect> {
  rects.map(rect => if self is :upright { rect } else { flipped(rect) })
}

pub type WireCount = Int where 600 <= it <= 900
pub type WireLength = Int where 150 <= it <= 600  // In tens, so that no gap is less than 10.

// Whether the wires are separate pieces, have a tall one beside them or are mostly joined by a bar.
pub type Wiring = separate | beside_a_rail | joined

pub fn Wiring.layer(self, count: Int, length: Int) -> Region {
  var wires = List.filled_by(count, i => Rect.sized(20 * i, 10 * (i * 7919 % count), 10, length))
  match self {
    :separate => {}
    :beside_a_rail => wires.push(Rect.sized(-20, -20, 10, 10 * count + length))
    :joined => wires.push(Rect.sized(0, length, 20 * count, 10))
  }

  Region.of_all(wires)
}

// 1,000 rows of 100 wires, in reading order. Each is 18 by 2, and is 2 columns from the next in its
// row and 3 lines from the next row.
pub fn rows_of_wires() -> List<Rect> {
  List.filled_by(100_000, i => Rect.sized(20 * (i % 100), 5 * (i / 100), 18, 2))
}

// How many rungs the ladder has, and how many teeth the comb has. It's enough that a plain scan in
// place of a search breaks the limit on time.
pub const many = 250_000

// A band on every other line, built from shuffled rungs.
pub fn tall_ladder() -> Region { Region.of_all(shuffled_rungs()) }

// The ladder on its side, which is one band with a very long row.
pub fn wide_comb() -> Region { Region.of_all(shuffled_rungs().map(flipped)) }

fn shuffled_rungs() -> List<Rect> {
  List.filled_by(many, i => Rect.sized(0, 2 * (i * 7919 % many), 9, 1))
}
