// Lemmas about growing. None of this is compiled.

part of regions

proof fn near_cells_are_reached(region: Region, x: Int, y: Int, horizontal: Int, vertical: Int) {
  require horizontal >= 0 and vertical >= 0
  claim region.is_near(x, y, horizontal, vertical)
    == any at in 0..region.bands.size { region.band_reaches(at, x, y, horizontal, vertical) }

  // The witness is the cell of the span that's nearest to (x, y).
  prove every band in region.bands {
    every span in region.row(band) {
      region.covers(max(span.left, min(x, span.right - 1)), max(band.top, min(y, band.bottom - 1)))
    }
  }
}
