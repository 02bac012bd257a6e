// Splits a region into its connected pieces, by grouping the rectangles that share a side.

part of regions

// The region's connected pieces, in order of their top line and then their leftmost cell on it.
// Cells connect by a shared side, and never by a corner alone.
pub fn Region.pieces(self) -> List<Region> {
  rects = @rects()
  gather(rects, connect(rects)).map(group => Region.of_all(group))
}

// Groups the positions of the rectangles that are connected. Those in one band never touch, so this
// only has to match bottom sides with top sides, and the list has both of them in reading order.
fn connect(rects: [Rect]) -> Groups {
  var groups = Groups(rects.size), upper = 0, lower = 0
  while upper < rects.size and lower < rects.size {
    (above, below) = (rects[upper], rects[lower])
    if rests_on(above, below) { groups.join(upper, lower) }
    if (above.bottom, above.right) <= (below.top, below.right) { upper += 1 } else { lower += 1 }
  }

  groups
}

fn rests_on(above: Rect, below: Rect) -> Bool {
  above.bottom == below.top and above.left < below.right and below.left < above.right
}

// The rectangles of each group, in order of the groups' first ones.
fn gather(rects: [Rect], take groups: Groups) -> List<List<Rect>> {
  proved require groups.size() == rects.size

  var gathered = List<List<Rect>>(), places = List<Size>()
  for at, rect in rects {
    leader = groups.find(at)
    if leader == at {
      places.push(gathered.size)
      gathered.push([rect])
    } else {
      places.push(places[leader])
      gathered[places[leader]].push(rect)
    }
  }

  gathered
}
