# Notes

## Open questions about the spec
None.

## Rules that must always hold
1. A correct browser never fails a test: each box of the twin is where CSS flexible layout puts it.
2. A case is kept only if every edge lands on a whole pixel, top and bottom too.
3. A twin has exactly the same boxes as its test page, and on both, each box has the color that I gave it.
4. A test is dropped if turning off the feature it targets would leave the picture unchanged inside the case's own viewport.
5. No test's viewport is over 16,384 pixels either way.
6. No disputed case is kept. That's one where a `space-` value would have to place an overflow, of a line's boxes or of a wrapping row's lines.
7. Every combination is tried once, and is kept unless rule 2, 4, 5 or 6 drops it.
8. Heights and alignment never change a box's width or which line it's on, and no two boxes overlap.
9. My tests keep their names when other scenarios are added, and from one version to the next.
10. Cases that differ in any value get different names, even if it's only a height, an alignment or a color.
11. No run ever deletes a file that I added under a name of my own, whenever I add it, and none leaves half a suite.
12. A run replaces or makes only the folder that I named, however I spell its path, and changes nothing beside it but its own temporary folders.
13. Replacing a suite never opens its folder to someone who was kept out.

## Other rules
Reading scenarios:
- A value that's listed twice counts once. A range stops short of `to` if its step doesn't land there.
- A `max-width` of null means none, and a `step` of null means 1. Any other null is a mistake, and so is a repeated key.
- Only a color's digits may be capitals, so `Blue` is a mistake.
- Two scenarios can't share a name, even in different files. If they make the same row, each keeps its own test.
- A scenario with over 100,000 combinations gets a warning before the work starts. It's refused only above 2^56.

Keeping cases:
- The frame is part of the picture, and so are boxes that overflow it.
- A box that's 0 wide or 0 tall paints nothing, but its edges have to be whole, and the viewport has its margin around it too. A line's own edges needn't be whole if its boxes' are.
- With the target off, edges may fall between pixels. They're rounded to the nearest one, and halves to the right or the bottom, as a browser paints them. The frame's top left corner stays where it was. An overflow under a `space-` value is then placed as `flex-start`, and disputes nothing.

The summary and the gallery:
- The summary only mentions cases that are too large or disputed if there are some, in that order. The manifest and the gallery always give both counts.
- A scenario that keeps no tests gets a warning, and the run still succeeds.
- A gallery page shows up to 50 pairs. A pair's caption gives each height and alignment that isn't a default, and counts boxes from 1.

Saving:
- The output folder's parent has to exist. The output folder can't be a link, even with `/` or `/./` after its name, and its path can't end in `.` or `..`.
- An output folder is refused if it belongs to another user, or if its owner can't write to it and isn't root.
- A replaced folder with no access list keeps its read, write and search rights less the umask, though its owner gets all three, and it takes no list from its parent. It's refused if it gives special rights to a group that a new folder wouldn't have. One with a list keeps its group and those rights exactly. Neither keeps its setuid, setgid or sticky bit, so with a list, 3770 comes back as 770.
- A run may do all its work before it refuses to save.
- A second run on the same output exits with 1 and says that it's busy. Runs on different outputs don't wait for each other.
- A folder beside the output is only taken for a run's own if it has a temporary folder's name, belongs to this user or the parent's owner, and either holds flexpairs.lock or is empty with mode 1700. If anything else has the name, the run uses the next number.
- A `.partial-tree-of-…` folder that an earlier version left is never touched, since it may hold a late file.
- If the disk fails just after the swap, the run exits with 1 and says that the new suite is in place but may not be saved.
