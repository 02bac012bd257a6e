// Moves a region, which shifts its bands and spans and keeps their order.

part of regions

// The same shape, dx to the right and dy down. It's refused if any cell would leave the grid.
pub fn Region.moved(self, dx: Int, dy: Int) -> Region fails Refusal {
  claim succeeds == every x: Int, y: Int {
    if @covers(x, y) { is_on_grid(x + dx, y + dy) }
  }

  claim if fails { fails :overflow }
  claim if succeeds {
    every x: Int, y: Int { result.covers(x, y) == @covers(x - dx, y - dy) }
  }

  bounds = @bounds() else return Region.empty()
  if not bounds.can_move(dx, dy) { fail :overflow }
  proof storage_lies_within(self, bounds, @bands.size)
  bands = @bands.map(band => band.moved(dy))
  spans = @spans.map(span => span.moved(dx))
  proof moving_keeps_form(self, bands, spans, dx, dy)
  Region { bands, spans }
}

fn Band.moved(self, dy: Int) -> Band {
  proved require min_coordinate <= @top + dy and @bottom + dy <= max_coordinate

  Band { ..self, top: i32(@top + dy), bottom: i32(@bottom + dy) }
}
