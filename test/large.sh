#!/bin/sh
set -eu
# Runs the built program on the widest range, and on very long rows of the largest amounts.

# The first box gets a thousandth of the width, so one width in a thousand is whole.
cat > range.json <<'END'
{"scenarios": [{"name": "range", "target": "grow", "width": {"from": 0, "to": 1000000},
  "boxes": [{"width": 0, "grow": 1000}, {"width": 0, "grow": 999000}]}]}
END

# Both widths are laid out, but only the first is small enough to view.
awk 'BEGIN {
  printf "{\"scenarios\": [{\"name\": \"long\", \"target\": \"shrink\", \"width\": [10000, 1000000], \"boxes\": ["
  for (i = 0; i < 10000; i++) printf "%s{\"width\": 1000000, \"shrink\": 1000000}", i ? "," : ""
  print "]}]}"
}' > long.json

"$PROGRAM" range.json long.json --out suite > summary 2> warnings
grep -q 'range has 1,000,001 combinations' warnings
diff - summary <<'END'
range: kept 16 of 1000001 (999000 between pixels, 1 unchanged without grow, 984 too large)
long: kept 1 of 2 (0 between pixels, 0 unchanged without shrink, 1 too large)
END
test "$(grep -c 'width: 1px' suite/tests/long-*-ref.html)" -eq 10000
