// Lemmas about moving. None of this is compiled.

part of regions

// Moved bands and spans meet the claims on Region, and each row has its old columns, moved.
proof fn moving_keeps_form(region: Region, bands: [Band], spans: [Span], dx: Int, dy: Int) {
  require rows.is_moved(region.spans, spans, dx) and bands.size == region.bands.size
  require every i, band in region.bands {
    bands[i].top == band.top + dy
      and bands[i].bottom == band.bottom + dy
      and bands[i].start == band.start
      and bands[i].end == band.end
  }

  claim every band in bands { band.end <= spans.size }
  claim spans.size == (bands.last()?.end else 0)
  claim every i in 0..bands.size {
    bands[i].start == if i == 0 { 0 } else { bands[i - 1].end }
  }

  claim every j in 0..bands.size {
    every i in 0..j { bands[i].bottom <= bands[j].top }
  }

  claim every band in bands { rows.is_canonical(spans[band.start..band.end]) }
  claim every i in 1..bands.size { not can_merge(spans, bands[i - 1], bands[i]) }
  claim every band in region.bands {
    every x: Int {
      rows.covers(spans[band.start..band.end], x) == rows.covers(region.row(band), x - dx)
    }
  }
}
