#!/bin/sh
set -eu
# Runs the built program on the widest range, and on a very long row of the largest amounts.

# The first box gets a thousandth of the width, so one width in a thousand is whole.
cat > range.json <<'END'
{"scenarios": [{"name": "range", "target": "grow", "width": {"from": 0, "to": 1000000},
  "boxes": [{"width": 0, "grow": 1000}, {"width": 0, "grow": 999000}]}]}
END

awk 'BEGIN {
  printf "{\"scenarios\": [{\"name\": \"long\", \"target\": \"shrink\", \"width\": 1000000, \"boxes\": ["
  for (i = 0; i < 10000; i++) printf "%s{\"width\": 1000000, \"shrink\": 1000000}", i ? "," : ""
  print "]}]}"
}' > long.json

"$PROGRAM" range.json long.json --out suite > summary 2> warnings
grep -q 'range has 1,000,001 combinations' warnings
diff - summary <<'END'
range: kept 1000 of 1000001 (999000 between pixels, 1 unchanged without grow)
long: kept 1 of 1 (0 between pixels, 0 unchanged without shrink)
END
test "$(grep -c 'width: 100px' suite/tests/long-*-ref.html)" -eq 10000
