# Reviews

## 2027-01-08, at a18e47f
One bug, which is about speed. I found no wrong answer, lost file or panic.

### Bug: a wrapping row of a few hundred boxes takes minutes if its last box is the one that changes
The input is 500 tiles in the default colors, in a row from 800 to 1,920 pixels wide. The last tile grows to fill its line.

```sh
python3 - > tiles.json <<'END'
import json
boxes = [{"width": 10 + i * 37 % 53, "height": 10 + i * 7 % 31} for i in range(500)]
boxes[-1]["grow"] = 1
print(json.dumps({"scenarios": [{
    "name": "tiles", "target": "grow", "width": {"from": 800, "to": 1920},
    "wrap": "wrap", "gap": 2, "align-items": "flex-end", "boxes": boxes}]}))
END
tmp/main tiles.json --out tmp/tiles
```

**The right answer** is a suite within seconds. There are only 1,121 cases, and with `boxes[0]` growing in place of `boxes[-1]`, nearly as many pages are written in 0.4 s.

**The program** printed nothing for 3 min 46 s, and then kept 1,121 of 1,121.

| Tiles | Row's width | The last one grows | The first one grows |
|-|-|-|-|
| 200 | 800 to 1,920 | 17 s | 0.2 s |
| 500 | 800 to 1,920 | 226 s | 0.4 s |
| 10,000, as in test/large.sh | 1,920 alone | 95 s | 0.02 s |

The last closing note knew of slow runs with thousands of boxes and an invisible change. This needs neither.

### For the owner to decide
README.md or NOTES.md allows each of these, but they could hurt a user.
1. **Should a change that nobody can see keep a test?** A `#dddddc` box that grows over the `#dddddd` frame is kept. A runner that compares pixels would catch a fault there, but SPEC.md wants "faults that anyone can spot", and a tester at the gallery would pass it.
2. **Should an edited page stop a run?** I saved my own text over index.html. The next run replaced it without a word, and exited with 0.
3. **Should a manifest with no checksum still be trusted?** I added tests/a-0123456789abcdef.html, listed it in the manifest as a run would, and took out `file_list_checksum`. The next run deleted my file, and exited with 0.
4. **Should a run that keeps no tests at all replace a suite?** It warns, but exits with 0 and leaves tests/ empty, so a nightly job could pass with nothing to run.
5. **Can someone open a suite in a real browser?** Nobody has, and this review had none either. So "a correct browser never fails a test" still rests on readings of CSS.

### What I tried
- **Layout and pages.** 24,000 random scenarios (46,766 cases), against a model that I wrote apart from the project's, with exact fractions and every pixel painted. They had every target and keyword, zero sizes, conflicting limits, shares of 1,000,000, and colors that match the frame, the page or a name. The counts, both pages of all 10,427 pairs, the viewports, and the gallery's frames and links all agreed.
- **The version before `#` colors.** 6,000 scenarios with named colors gave the same summary and test pages, and its suite was replaced.
- **Input.** Near misses for colors, nulls, repeated keys and values, fractions, backward ranges, a byte order mark, deep nesting, pipes, one file twice, and the manifest as input. Each mistake exited with 2. A scenario's name of 230 characters or more fails only as it's saved, with 1.
- **The output folder.** Odd names, links, `..`, a suite inside a suite, and a manifest that's cut short or missing. A run from inside the output folder is refused with "access is denied", and changes nothing.
- **Accidents.** 150 runs killed at random, 150 rounds of four runs at once, 120 tries at adding a file during a run, and injected disk errors. The suite was always whole, and each added file was kept and reported.
- **Size.** 100,000 kept tests took 5 s to save, and 18 s to replace.

I didn't try NFS, a power cut, or a folder of another user's.
