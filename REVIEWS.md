# Reviews
The bugs below have since been fixed, and the owner has settled the questions. README.md and NOTES.md say what holds today.

## 2027-01-08, at a18e47f
One bug, which is about speed. I found no wrong answer, lost file or panic.

### Bug: a wrapping row of a few hundred boxes takes minutes if its last box is the one that changes
The input is 500 tiles in the default colors, in a row from 800 to 1,920 pixels wide. The last tile grows to fill its line.

```sh
python3 - > tiles.json <<'END'
import json
boxes = [{"width": 10 + i * 37 % 53, "height": 10 + i * 7 % 31} for i in range(500)]
boxes[-1]["grow"] = 1
print(json.dumps({"scenarios": [{
    "name": "tiles", "target": "grow", "width": {"from": 800, "to": 1920},
    "wrap": "wrap", "gap": 2, "align-items": "flex-end", "boxes": boxes}]}))
END
tmp/main tiles.json --out tmp/tiles
```

**The right answer** is a suite within seconds. There are only 1,121 cases, and with `boxes[0]` growing in place of `boxes[-1]`, nearly as many pages are written in 0.4 s.

**The program** printed nothing for 3 min 46 s, and then kept 1,121 of 1,121.

| Tiles | Row's width | The last one grows | The first one grows |
|-|-|-|-|
| 200 | 800 to 1,920 | 17 s | 0.2 s |
| 500 | 800 to 1,920 | 226 s | 0.4 s |
| 10,000, as in test/large.sh | 1,920 alone | 95 s | 0.02 s |

The last closing note knew of slow runs with thousands of boxes and an invisible change. This needs neither.

### For the owner to decide
README.md or NOTES.md allows each of these, but they could hurt a user.
1. **Should a change that nobody can see keep a test?** A `#dddddc` box that grows over the `#dddddd` frame is kept. A runner that compares pixels would catch a fault there, but SPEC.md wants "faults that anyone can spot", and a tester at the gallery would pass it.
2. **Should an edited page stop a run?** I saved my own text over index.html. The next run replaced it without a word, and exited with 0.
3. **Should a manifest with no checksum still be trusted?** I added tests/a-0123456789abcdef.html, listed it in the manifest as a run would, and took out `file_list_checksum`. The next run deleted my file, and exited with 0.
4. **Should a run that keeps no tests at all replace a suite?** It warns, but exits with 0 and leaves tests/ empty, so a nightly job could pass with nothing to run.
5. **Can someone open a suite in a real browser?** Nobody has, and this review had none either. So "a correct browser never fails a test" still rests on readings of CSS.

### What I tried
- **Layout and pages.** 24,000 random scenarios (46,766 cases), against a model that I wrote apart from the project's, with exact fractions and every pixel painted. They had every target and keyword, zero sizes, conflicting limits, shares of 1,000,000, and colors that match the frame, the page or a name. The counts, both pages of all 10,427 pairs, the viewports, and the gallery's frames and links all agreed.
- **The version before `#` colors.** 6,000 scenarios with named colors gave the same summary and test pages, and its suite was replaced.
- **Input.** Near misses for colors, nulls, repeated keys and values, fractions, backward ranges, a byte order mark, deep nesting, pipes, one file twice, and the manifest as input. Each mistake exited with 2. A scenario's name of 230 characters or more fails only as it's saved, with 1.
- **The output folder.** Odd names, links, `..`, a suite inside a suite, and a manifest that's cut short or missing. A run from inside the output folder is refused with "access is denied", and changes nothing.
- **Accidents.** 150 runs killed at random, 150 rounds of four runs at once, 120 tries at adding a file during a run, and injected disk errors. The suite was always whole, and each added file was kept and reported.
- **Size.** 100,000 kept tests took 5 s to save, and 18 s to replace.

I didn't try NFS, a power cut, or a folder of another user's.

## 2027-01-08, a second review, at 316c457
Two bugs, both in saving, and both need an uncommon setup. The code hasn't changed since the review above, so its bug and its questions are still open.

### Bug 1: `--out LINK/./` replaces a different folder, and exits with 0
A script can make such a path from `"$dest/$subfolder/"`, when the subfolder is `.`.

```sh
echo '{"scenarios": [{"name": "new", "target": "grow", "width": 100,
  "boxes": [{"width": 10, "grow": 1}]}]}' > tmp/new.json
mkdir tmp/builds
tmp/main examples/scenarios.json --out tmp/builds/monday
tmp/main examples/scenarios.json --out tmp/builds/latest
ln -s builds/monday tmp/latest
tmp/main tmp/new.json --out tmp/latest/./
```

**The right answer** is to refuse, as it does for `latest`, `latest/` and `latest/.`, or else to replace builds/monday, which is the folder that the path names. Rule 9 says that a run changes nothing beside the output folder.

**The program** printed `new: kept 1 of 1` and exited with 0. It left builds/monday as it was, so a runner that reads tmp/latest/./ gets the old tests. It deleted the 102 pairs in **builds/latest**, which the command never named, and put the new suite there.
- If there's no builds/latest, it makes one, and still exits with 0.
- If builds/latest is my own folder, with just notes.txt in it, the suite takes its place. The run exits with 1, and says that notes.txt is now in the temporary folder.

### Bug 2: replacing a folder that has an access list opens it to people who were kept out
The suite is private, but for one colleague. This machine has no `setfacl`, so Python sets the list.

```sh
tmp/main examples/scenarios.json --out tmp/private
# The same as: chmod 700 tmp/private; setfacl -m u:1234:rx tmp/private
python3 - <<'END'
import os, struct
entries = [(1, 7, -1), (2, 5, 1234), (4, 0, -1), (16, 5, -1), (32, 0, -1)]
os.setxattr("tmp/private", "system.posix_acl_access",
    struct.pack("<I", 2) + b"".join(struct.pack("<HHi", *entry) for entry in entries))
END
tmp/main examples/scenarios.json --out tmp/private
ls -ld tmp/private
```

**The right answer** is to let nobody new in, or to refuse. NOTES.md says that a replaced folder "keeps its permissions less the umask, so it stays private if it was".

**The program** exited with 0 and no warning, and left `drwxr-x---` with no list. So the folder's whole group, which had no access, can now read the suite, and the colleague has lost their own right to. A list that shuts one user out of a 755 folder is dropped too. I read this from the modes and lists, and didn't log in as anyone else.

### For the owner to decide
1. **Should permissions inside the suite be kept?** I made tests/ 700, and index.html and the manifest 600. The next run made them 755 and 644 without a word. The top folder also goes from 555 to 755, and loses a setgid or sticky bit.
2. **Should a run that will be refused say so before the work?** With a .DS_Store already in the folder, as macOS's Finder leaves, a run of 500,000 tests took 87 s to refuse. A missing parent folder is also only reported once every case has been laid out.
3. **Should Ctrl-C be able to leave no suite on a disk that can't swap folders?** README.md allows it for a crash. SIGINT or SIGTERM in that moment does it too, and the suite is missing until the next run.
4. **Should a case be dropped if its lengths add up to more than a browser can hold?** Forty boxes of 1,000,000 pixels that shrink into a row of 400 are kept. As far as I know, Chrome's lengths stop near 33 million pixels and Firefox's near 18 million. I had no browser to see whether they fail it.

### What I tried
I read the layout code and the pages against CSS's rules and saw no fault, but didn't repeat the random comparison above.
- **A disk that can't swap,** imitated by making `renameat2` fail, as it does on NFS. In 1,234 runs, I put SIGKILL, SIGINT, SIGTERM or a disk error at each call in turn that makes, moves, removes, syncs, locks or writes. There was never half a suite. The next run always cleared up, or refused and kept a file that I'd added.
- **Owners and modes.** Another user's folder, and another group's 750 one, are refused. A setgid parent, several umasks and a hard-linked copy of a suite were all fine. I ran as root, so the system itself denied me nothing.
- **Paths.** Names that aren't UTF-8 or have 255 bytes, `..` after a link, tests/ as a link, and a pipe or CRLF line ends for the manifest. If a link to the parent is pointed elsewhere during a run, the search can miss a file of mine. It's still kept, but the path that's reported no longer leads to it.
- **Slow and failing calls.** An input pipe, a swap and a sync that each took 70 s, closed and full output streams, and low limits on open files and file size.
- **Input.** Exponents, points, `-0`, numbers over 2^64, escaped keys and colors, and wrong types in lists and ranges. Each was read rightly or refused.
- **Size.** 500,000 kept tests took 25 s and 481 MB to save, and 70 s to remove. 50,000 scenarios took 3 s, and 30 million combinations 6 s. A file with 200 ranges of a million values takes 5 s and 1.6 GB to read.

I didn't try a real browser, real NFS or a power cut.
