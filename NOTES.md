# Notes

## Open questions about the spec
- **May a first run leave an empty output folder if it's killed?** It can today. The limits can only name the parent as `$--out/..`, which allows nothing until there's a folder at `$--out`. So if there's none, a run makes an empty one and removes it at once, before it writes anything. The next run needs no help. The only way that we found to avoid this is `may edit anything`, which is wider than was allowed.

## Rules that must always hold
1. A correct browser never fails a test: each box of the twin is where CSS flexible layout puts it.
2. A case is kept only if every edge lands on a whole pixel.
3. A twin has exactly the same boxes as its test page.
4. A test is dropped if turning off the feature it targets would leave the picture unchanged.
5. Every combination is tried once, and is kept unless rule 2, 4 or 8 drops it.
6. My tests keep their names when other scenarios are added.
7. No run ever deletes a file that I added under a name of my own, whenever I add it, and none leaves half a suite.
8. No test's viewport is over 16,384 pixels either way, and every test that fits keeps its name and its two pages, byte for byte.
9. A run changes nothing beside the output folder but its own temporary folders.

## Other rules
- Every box is 40 pixels tall, on a grey frame that's as wide as the row. The frame is part of the picture, and so are boxes that overflow it.
- Rows are the only direction, so there are no columns.
- With the target off, edges may fall between pixels. They're rounded to the nearest one, and halves to the right, as a browser paints them. If every pixel is then the same, the picture is unchanged.
- A value that's listed twice counts once. A range stops short of `to` if its step doesn't land there. A `max-width` of null means none.
- The summary only mentions cases that are too large if there are some. The manifest and the gallery always give their count.
- Two scenarios can't share a name, even in different files. If they make the same row, each keeps its own test.
- A scenario that keeps no tests gets a warning, and the run still succeeds.
- A scenario with over 100,000 combinations gets a warning before the work starts. It's refused only above 2^56.
- A replaced output folder keeps its permissions less the umask, so it stays private if it was. It's refused if it belongs to another user, or gives special rights to a group that a new folder wouldn't have.
- A second run on the same output exits with 1 and says that it's busy. Runs on different outputs don't wait for each other.
- A folder beside the output is only taken for a run's own if it has a temporary folder's name, belongs to this user or the parent's owner, and either holds flexpairs.lock or is empty with mode 1700. If anything else has the name, the run uses the next number.
- A `.partial-tree-of-…` folder that an earlier version left is never touched, since it may hold a late file.
- If the disk fails just after the swap, the run exits with 1 and says that the new suite is in place but may not be saved.
- A manifest with no checksum, as early versions wrote, is trusted if every file that it lists is named as a run would name it.
- The output folder's parent has to exist, and the folder can't be `.` or a link.
- A gallery page shows up to 50 pairs.
