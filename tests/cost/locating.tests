// What `has` and `locate` cost.

import regions { Rect }
import ./large_shapes { many, tall_ladder, wide_comb }
import ./limits { cheaply }

test "every line of a tall ladder is searched cheaply" {
  ladder = tall_ladder()
  cheaply(() => {
    for y in 0..2 * many {
      expect ladder.has(4, y) == (y % 2 == 0)
      expect ladder.locate(Rect.sized(0, y, 9, 1)) == if y % 2 == 0 { :inside } else { :outside }
    }
  })
}

test "every column of a wide comb is searched cheaply" {
  comb = wide_comb()
  cheaply(() => {
    for x in 0..2 * many {
      expect comb.has(x, 4) == (x % 2 == 0)
      expect comb.locate(Rect.sized(x, 0, 1, 9)) == if x % 2 == 0 { :inside } else { :outside }
    }
  })
}
