#!/bin/sh
# Uses the package from a new program: releases and runs README.md's examples, and proves a caller
# that forbids panics. Run it from the package's folder. It can take over a minute.
set -eu

package=$PWD
work=$(mktemp -d)
trap 'rm -rf "$work"' EXIT
cd "$work"

status=0
fail() {
  echo "FAILED: $1"
  status=1
}

# Prints one of README.md's blocks, given its language and its number among those.
readme_block() {
  awk -v language="$1" -v number="$2" '
    /^```/ { is_wanted = substr($0, 4) == language && ++count == number; next }
    is_wanted
  ' "$package/README.md"
}

stet new program tool empty > /dev/null
cd program
stet add "$package" local/regions || fail "adding the package"

examples=$(grep -c '^```stet$' "$package/README.md")
for n in $(seq "$examples"); do
  readme_block stet "$n" > src/main.stet
  readme_block text "$n" > ../expected
  stet release && out/main > ../printed && diff ../expected ../printed || fail "example $n"
done

# This makes every call that README.md lists.
cat > src/main.stet <<'END'
must not panic

import local/regions { Rect, Region }

fn main() {
  pad = Region.of(Rect.sized(2, 2, 4, 4))
  layer = Region.of_all([Rect(0, 0, 4, 4), Rect(4, 4, 8, 8)])
  for answer in [
    Region.empty(),
    layer.union(pad),
    layer.intersection(pad),
    layer.difference(pad),
    layer.moved(3, 3),
    layer.grown(3, 3),
    layer.shrunk(3, 3),
    layer.rounded_out(3, 3),
    layer.narrow_parts(3, 3),
    layer.narrow_gaps(3, 3),
    layer.crowded_cells(3, 3),
    layer.close_corners(3, 3),
    layer.thin_joints(3, 3),
  ] {
    Console.print("{answer.rects()} {answer.rect_count()} {answer.pieces().size} {answer.area()}")
    Console.print("{answer.has(3, 3)} {answer.locate(Rect(0, 0, 3, 3))}")
    Console.print("{answer.is_empty()} {answer.bounds() is none} {answer == pad}")
  }
}
END

# Such a caller is warned of the guards that need the package's claims, which is exit code 3. It
# should never be told that one of those claims isn't proved, or that it may run out of stack.
stet prove --thorough > ../verdict 2>&1 || [ $? -eq 3 ] || fail "proving a caller that can't panic"
cat ../verdict
grep -Eq '^prove: (passed|NOT READY: it compiles, but a release rejects)' ../verdict \
  && ! grep -q ': not proved' ../verdict \
  || fail "that caller is warned of more than guards"
if grep -Eiq 'recurs|stack|depth' ../verdict; then fail "that caller is warned about the stack"; fi

exit $status
