#!/bin/sh
set -eu
# Runs the built program on the widest range, and on very long rows of the largest amounts.

# The first box gets a thousandth of the width, so one width in a thousand is whole.
cat > range.json <<'END'
{"scenarios": [{"name": "range", "target": "grow", "width": {"from": 0, "to": 1000000},
  "boxes": [{"width": 0, "grow": 1000}, {"width": 0, "grow": 999000}]}]}
END

# Both widths are laid out, but only the first is small enough to view.
awk 'BEGIN {
  printf "{\"scenarios\": [{\"name\": \"long\", \"target\": \"shrink\", \"width\": [10000, 1000000], \"boxes\": ["
  for (i = 0; i < 10000; i++) printf "%s{\"width\": 1000000, \"shrink\": 1000000}", i ? "," : ""
  print "]}]}"
}' > long.json

"$PROGRAM" range.json long.json --out suite > summary 2> warnings
grep -q 'range has 1,000,001 combinations' warnings
diff - summary <<'END'
range: kept 16 of 1000001 (999000 between pixels, 1 unchanged without grow, 984 too large)
long: kept 1 of 2 (0 between pixels, 0 unchanged without shrink, 1 too large)
END
test "$(grep -c 'width: 1px' suite/tests/long-*-ref.html)" -eq 10000

# A staircase of 10,000 boxes, and 10,000 lines that are spread over a row or are too tall for it.
awk 'BEGIN {
  printf "{\"scenarios\": [{\"name\": \"stairs\", \"target\": \"align-items\", \"width\": 10000, "
  printf "\"align-items\": \"flex-end\", \"boxes\": ["
  for (i = 0; i < 10000; i++) printf "%s{\"width\": 1, \"height\": %d}", i ? "," : "", i + 1
  printf "]}, {\"name\": \"lines\", \"target\": \"align-content\", \"width\": 1000000, \"wrap\": \"wrap\", "
  printf "\"gap\": 98, \"height\": [5, 999901, 1000000], \"align-content\": \"space-between\", \"boxes\": ["
  for (i = 0; i < 10000; i++) printf "%s{\"width\": 1000000, \"height\": 1}", i ? "," : ""
  print "]}]}"
}' > aligned.json

"$PROGRAM" aligned.json --out suite > summary 2> warnings
diff - summary <<'END'
stairs: kept 1 of 1 (0 between pixels, 0 unchanged without align-items)
lines: kept 0 of 3 (1 between pixels, 0 unchanged without align-content, 1 too large, 1 disputed)
END
grep -q 'left: 0px; top: 9999px; width: 1px; height: 1px' suite/tests/stairs-*-ref.html

# 10,000 boxes that each have a color of their own, and as many that the frame hides.
awk 'BEGIN {
  printf "{\"scenarios\": [{\"name\": \"colored\", \"target\": \"grow\", \"width\": 10000, \"boxes\": ["
  for (i = 0; i < 10000; i++) printf "%s{\"width\": 0, \"grow\": 1, \"color\": \"#%06X\"}", i ? "," : "", i * 1677
  printf "]}, {\"name\": \"hidden\", \"target\": \"grow\", \"width\": 10000, \"boxes\": ["
  for (i = 0; i < 10000; i++) printf "%s{\"width\": 0, \"grow\": 1, \"color\": \"#dddddd\"}", i ? "," : ""
  print "]}]}"
}' > colors.json

"$PROGRAM" colors.json --out suite > summary 2> warnings
diff - summary <<'END'
colored: kept 1 of 1 (0 between pixels, 0 unchanged without grow)
hidden: kept 0 of 1 (0 between pixels, 1 unchanged without grow)
END
awk 'BEGIN { for (i = 0; i < 10000; i++) printf "#%06x\n", i * 1677 }' > given
for page in suite/tests/colored-*; do
  sed -n 's/^  <div.*background: \(.*\)"><\/div>$/\1/p' "$page" | diff given -
done

# Wrapping tiles of which only the last one changes, and a staircase that the frame hides.
tiles() {
  awk -v count="$1" -v width="$2" 'BEGIN {
    printf "{\"scenarios\": [{\"name\": \"tiles\", \"target\": \"grow\", \"width\": %s, ", width
    printf "\"wrap\": \"wrap\", \"gap\": 2, \"align-items\": \"flex-end\", \"boxes\": ["
    for (i = 0; i < count; i++) {
      printf "{\"width\": %d, \"height\": %d", 10 + i * 37 % 53, 10 + i * 7 % 31
      printf "%s", i < count - 1 ? "}," : ", \"grow\": 1}"
    }
    print "]}]}"
  }'
}

tiles 500 '{"from": 800, "to": 1920}' > widths.json
tiles 10000 1920 > tiles.json
awk 'BEGIN {
  printf "{\"scenarios\": [{\"name\": \"hidden\", \"target\": \"direction\", \"width\": 3000, "
  printf "\"direction\": \"row-reverse\", \"boxes\": ["
  for (i = 0; i < 3000; i++) printf "%s{\"width\": 1, \"height\": %d, \"color\": \"#dddddd\"}", i ? "," : "", i + 1
  print "]}]}"
}' > stairs.json

# Each gets five seconds of the processor, so that a busy machine or a slow disk doesn't fail it.
for name in widths tiles stairs; do
  (ulimit -t 5 && "$PROGRAM" $name.json --out $name 2> warnings)
done > summary
diff - summary <<'END'
tiles: kept 1121 of 1121 (0 between pixels, 0 unchanged without grow)
tiles: kept 1 of 1 (0 between pixels, 0 unchanged without grow)
hidden: kept 0 of 1 (0 between pixels, 1 unchanged without direction)
END
