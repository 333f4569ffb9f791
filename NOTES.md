# Notes

## Open questions about the spec
- **May the tool edit outside its output folder, so that rule 7 always holds?** Today it doesn't hold at the end of a run. A file that's added after the last look at the old suite, while the new one is being synced, is removed with it. That gap is up to about a second for 20,000 tests, and grows with a larger suite or a slower disk. To close it, the tool would swap the folders itself, recover from a crash itself, and remove only the files that the old manifest lists. The limits in package.stet can't name just one folder beside the output, so they'd have to allow editing its whole parent (`$--out/..`). They'd also have to allow reading anything, or a scenario file in that parent which is a link to elsewhere would be denied.

## Rules that must always hold
1. A correct browser never fails a test: each box of the twin is where CSS flexible layout puts it.
2. A case is kept only if every edge lands on a whole pixel.
3. A twin has exactly the same boxes as its test page.
4. A test is dropped if turning off the feature it targets would leave the picture unchanged.
5. Every combination is tried once, and is kept unless rule 2, 4 or 8 drops it.
6. My tests keep their names when other scenarios are added.
7. A run never deletes a file that I added, and never leaves half a suite.
8. No test's viewport is over 16,384 pixels either way, and every test that fits keeps its name and its two pages, byte for byte.

## Other rules
- Every box is 40 pixels tall, on a grey frame that's as wide as the row. The frame is part of the picture, and so are boxes that overflow it.
- Rows are the only direction, so there are no columns.
- With the target off, edges may fall between pixels. They're rounded to the nearest one, and halves to the right, as a browser paints them. If every pixel is then the same, the picture is unchanged.
- A value that's listed twice counts once. A range stops short of `to` if its step doesn't land there. A `max-width` of null means none.
- The summary only mentions cases that are too large if there are some. The manifest and the gallery always give their count.
- Two scenarios can't share a name, even in different files. If they make the same row, each keeps its own test.
- A scenario that keeps no tests gets a warning, and the run still succeeds.
- A scenario with over 100,000 combinations gets a warning before the work starts. It's refused only above 2^56.
- A replaced output folder stays private if it was, but loses any write access that was given to its group.
- A manifest with no checksum, as early versions wrote, is trusted if every file that it lists is named as a run would name it.
- The output folder's parent has to exist, and the folder can't be `.` or a link.
- A gallery page shows up to 50 pairs.
