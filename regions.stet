// Sets of grid cells that are made of rectangles.
//
// A region is stored as horizontal bands from top to bottom, each with a row of spans. There's only
// one way to store any set of cells, so `==` says whether two regions have the same ones.

pub module

// What a region offers. Each file begins with its public calls.
part building       // empty, of, of_all
part measuring      // is_empty, rects, rect_count, bounds, area
part locating       // has, locate
part combining      // union, intersection, difference
part moving         // moved
part growing        // grown
part shrinking      // shrunk
part tiles          // rounded_out
part pieces         // pieces
part narrow_places  // narrow_parts, narrow_gaps
part crowded_cells  // crowded_cells
part corners        // close_corners, thin_joints

// What several of those share.
part bands, brushes, slices, slivers, windows

// Their lemmas.
part proofs/area, proofs/bands, proofs/brushes, proofs/corners, proofs/crowded_cells
part proofs/growing, proofs/moving, proofs/narrow_places, proofs/pieces, proofs/regions
part proofs/tiles

must not panic
must terminate

import ./groups { Groups, counts_up }
import ./rectangle { any_has, moved_within, none_empty }
import ./rows { Operation, Span }

pub const min_coordinate = rectangle.min_coordinate
pub const max_coordinate = rectangle.max_coordinate

pub type Coordinate = rectangle.Coordinate
pub type Placement = rectangle.Placement
pub type Rect = rectangle.Rect
pub type Refusal = rectangle.Refusal

// The lines with top <= y < bottom, which all have the row spans[start..end] of their region.
data Band { top: i32, bottom: i32, start: Size, end: Size } where top < bottom and start < end

// All the rows share one list, so a region takes two allocations however many bands it has.
pub type Region { bands: List<Band>, spans: List<Span> }
  // The rows fill the list of spans, in order.
  claim every band in @bands { band.end <= @spans.size }
  claim @spans.size == (@bands.last()?.end else 0)
  claim every i in 0..@bands.size {
    @bands[i].start == if i == 0 { 0 } else { @bands[i - 1].end }
  }
  // Bands are sorted and disjoint, and so are the spans of each, which never touch.
  claim every j in 0..@bands.size {
    every i in 0..j { @bands[i].bottom <= @bands[j].top }
  }
  claim every band in @bands { rows.is_canonical(@spans[band.start..band.end]) }
  // Bands that touch have different rows.
  claim every i in 1..@bands.size { not can_merge(@spans, @bands[i - 1], @bands[i]) }

pub Region is Equal

// The package's claims are written in terms of these definitions, which are never compiled.

// What a region means. Every claim about its cells comes down to this.
pub spec fn Region.covers(self, x: Int, y: Int) -> Bool {
  any band in @bands { band.top <= y < band.bottom and rows.covers(@row(band), x) }
}

// Whether the region has a cell within these margins of (x, y).
pub spec fn Region.is_near(self, x: Int, y: Int, horizontal: Int, vertical: Int) -> Bool {
  any cell_x: Int, cell_y: Int {
    @covers(cell_x, cell_y)
      and -horizontal <= x - cell_x <= horizontal
      and -vertical <= y - cell_y <= vertical
  }
}

// Whether some Rect can have the cell at (x, y).
pub spec fn is_on_grid(x: Int, y: Int) -> Bool {
  min_coordinate <= x < max_coordinate and min_coordinate <= y < max_coordinate
}

spec fn can_merge(spans: [Span], upper: Band, lower: Band) -> Bool {
  require upper.end <= spans.size and lower.end <= spans.size

  upper.bottom == lower.top and spans[upper.start..upper.end] == spans[lower.start..lower.end]
}
