#!/bin/sh
set -eu
# Runs the built program, $PROGRAM, on the examples. It starts in an empty folder.
project="$(dirname "$0")/.."

# README.md shows its example's file and output as they are.
awk '/^```/ { is_inside = !is_inside; next } is_inside' "$project/README.md" > shown.json
diff shown.json "$project/examples/capped.json"
"$PROGRAM" "$project/examples/capped.json" --out capped > summary
sed -n 's/^    \(capped: \)/\1/p' "$project/README.md" | diff - summary

cp "$project/examples/scenarios.json" .
"$PROGRAM" scenarios.json --out suite > summary 2> warnings

# Every scenario has tests, and every test has its two pages.
test ! -s warnings
kept=$(awk '{ total += $3 } END { print total }' summary)
test "$(ls suite/tests | wc -l)" -eq $((2 * kept))
test "$(grep -c '"reference"' suite/manifest.json)" -eq "$kept"

# The same scenarios give the same bytes.
"$PROGRAM" scenarios.json --out again > /dev/null
diff -r suite again

# The gallery's frames are exactly the pages that were written.
cat suite/*.html | sed -n 's/.*<iframe src="\.\/tests\/\([^"]*\)".*/\1/p' | sort > shown
ls suite/tests | sort | diff - shown

# A second run replaces the suite, unless a file of someone else's is there.
"$PROGRAM" scenarios.json --out again/ > /dev/null
diff -r suite again
cp scenarios.json again/
if "$PROGRAM" again/scenarios.json --out again 2> refusal; then exit 1; fi
grep -q "scenarios.json isn't from an earlier run" refusal
cmp scenarios.json again/scenarios.json

# A link in place of a page, an empty folder and a hidden file are all someone else's too.
for add in 'ln -sf ../scenarios.json again/index.html' 'mkdir again/tests/mine' 'touch again/.mine'; do
  rm -r again
  cp -R suite again
  $add
  if "$PROGRAM" scenarios.json --out again 2> refusal; then exit 1; fi
  grep -q "isn't from an earlier run" refusal
  test -e "${add##* }"
done

# A scenario file beside the output may be a link to somewhere else, on a first run or a later one.
mkdir parent
ln -s ../scenarios.json parent/link.json
for run in first later; do
  "$PROGRAM" parent/link.json --out parent/suite > /dev/null
  diff -r suite parent/suite
  test "$(ls -A parent | tr '\n' ' ')" = 'link.json suite '
done
