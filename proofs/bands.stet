// Lemmas about where a region's bands and spans lie. None of this is compiled.

part of regions

// A rectangle that has all the cells also has the first `count` bands, and their spans.
proof fn storage_lies_within(region: Region, rect: Rect, count: Int) {
  require region.lies_within(rect) and 0 <= count <= region.bands.size

  spec end = if count == 0 { 0 } else { region.bands[count - 1].end }
  claim every band in region.bands[..count] { rect.top <= band.top and band.bottom <= rect.bottom }
  claim every span in region.spans[..end] { rect.left <= span.left and span.right <= rect.right }

  decreases count

  if count > 0 {
    storage_lies_within(region, rect, count - 1)
    band_ends_are_covered(region, count - 1)
  }
}

proof fn band_ends_are_covered(region: Region, at: Int) {
  require 0 <= at < region.bands.size

  spec band = region.bands[at]
  claim region.covers(region.spans[band.start].left, band.top)
  claim region.covers(region.spans[band.end - 1].right - 1, band.bottom - 1)
}
