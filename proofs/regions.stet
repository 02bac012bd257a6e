// The proof that there's only one way to store a set of cells. None of this is compiled.

part of regions

// Regions that have the same cells are stored in the same way.
pub proof fn same_cells_same_region(a: Region, b: Region) {
  require have_same_cells(a, b)
  claim a == b

  count = min(a.bands.size, b.bands.size)
  bands_agree(a, b, count)
  if count < a.bands.size { next_band_is_no_lower(a, b, count) }
  if count < b.bands.size { next_band_is_no_lower(b, a, count) }
}

pub spec fn have_same_cells(a: Region, b: Region) -> Bool {
  every x: Int, y: Int { a.covers(x, y) == b.covers(x, y) }
}

spec fn share_first_bands(a: Region, b: Region, count: Int) -> Bool {
  0 <= count <= min(a.bands.size, b.bands.size) and every i in 0..count { a.bands[i] == b.bands[i] }
}

// The induction: once the bands above are the same, the cells decide a band's top, row and bottom.
proof fn bands_agree(a: Region, b: Region, count: Int) {
  require have_same_cells(a, b) and 0 <= count <= min(a.bands.size, b.bands.size)
  claim share_first_bands(a, b, count)
  claim if count > 0 {
    a.spans[..a.bands[count - 1].end] == b.spans[..b.bands[count - 1].end]
  }

  decreases count

  if count > 0 {
    at = count - 1
    bands_agree(a, b, at)
    next_band_is_no_lower(a, b, at)
    next_band_is_no_lower(b, a, at)
    level_bands_match(a, at, b, at, a.bands[at].top)
    band_ends_no_sooner(a, b, at)
    band_ends_no_sooner(b, a, at)
  }
}

proof fn next_band_is_no_lower(a: Region, b: Region, at: Int) {
  require have_same_cells(a, b) and share_first_bands(a, b, at) and at < a.bands.size
  claim at < b.bands.size and b.bands[at].top <= a.bands[at].top

  prove b.covers(a.spans[a.bands[at].start].left, a.bands[at].top)
}

// Bands that share a line have the same row.
proof fn level_bands_match(a: Region, at_a: Int, b: Region, at_b: Int, y: i32) {
  require have_same_cells(a, b) and 0 <= at_a < a.bands.size and 0 <= at_b < b.bands.size
  require a.bands[at_a].top <= y < a.bands[at_a].bottom
  require b.bands[at_b].top <= y < b.bands[at_b].bottom
  claim a.row(a.bands[at_a]) == b.row(b.bands[at_b])

  prove every x: Int { rows.covers(a.row(a.bands[at_a]), x) == a.covers(x, y) }

  rows.same_columns_same_spans(a.row(a.bands[at_a]), b.row(b.bands[at_b]))
}

// If a's band ended first, the band below it would have the same row, and would have been merged.
proof fn band_ends_no_sooner(a: Region, b: Region, at: Int) {
  require have_same_cells(a, b) and 0 <= at < min(a.bands.size, b.bands.size)
  require a.bands[at].top == b.bands[at].top and a.row(a.bands[at]) == b.row(b.bands[at])
  claim a.bands[at].bottom >= b.bands[at].bottom

  y = a.bands[at].bottom
  if y < b.bands[at].bottom {
    x = b.row(b.bands[at])[0].left
    prove b.covers(x, y) and a.covers(x, y)
    level_bands_match(a, at + 1, b, at, y)

    // This contradicts the claim on Region, so the branch can't be taken.
    prove can_merge(a.spans, a.bands[at], a.bands[at + 1])
  }
}
