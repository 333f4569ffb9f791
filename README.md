# flexpairs

flexpairs makes layout tests for people who test web browsers. You describe a row of colored boxes, with several choices for its widths, gaps and other values. For each combination, flexpairs writes two pages that should look identical. The test page uses CSS flexible layout, and its twin draws the same boxes at fixed positions that flexpairs has calculated. A browser that draws them differently has a fault that anyone can spot.

**The pages haven't been tried in a real browser.** They follow our own reading of CSS.

## An example

The file examples/capped.json has one scenario, which tests `max-width` on a row of three boxes:

```json
{"scenarios": [{
  "name": "capped",
  "target": "max-width",
  "width": {"from": 200, "to": 400, "step": 100},
  "gap": [0, 5],
  "boxes": [
    {"width": 40, "grow": [1, 2], "max-width": [80, "none"]},
    {"width": 40, "grow": 1},
    {"width": 60, "grow": 1}
  ]
}]}
```

Build the program and run it, from the top of this project:

    stet build
    tmp/main examples/capped.json --out tmp/suite

It prints:

    capped: kept 8 of 24 (9 between pixels, 7 unchanged without max-width)

Three row widths, two gaps, two growth shares and two limits make 24 combinations, which we call cases. Nine are dropped because an edge would fall between pixels, and seven because they'd look the same without `max-width`. The other eight become tests.

Now open tmp/suite/index.html in the browser under test, at 100% zoom, and look for a pair whose two pictures differ. Each picture shows the boxes on a grey frame that's the size of the row.

| In the suite | What it is |
|-|-|
| index.html, page-2.html, … | The gallery, with each pair side by side |
| tests/NAME.html | A test page, which names its twin by `<link rel="match">`, as Web Platform Tests do |
| tests/NAME-ref.html | Its twin |
| manifest.json | Each pair, the viewport that shows all of it, how many cases each scenario kept and dropped, and a checksum of the files' names |

A test runner should give each pair the viewport that the manifest lists for it, which may be larger than 800 by 600. In a smaller window, a fault can be out of sight.

You can name several scenario files in one command. There are more scenarios in examples/scenarios.json.

## Writing scenarios

Any number can be a range, which includes its ends and has a step of 1 by default, or a list of numbers and ranges. Numbers are whole, from 0 to 1,000,000, and lengths are in pixels. Keywords can be lists too, apart from `target` and `color`, and a list of heights can include `"auto"`.

| A scenario's | Means | Default |
|-|-|-|
| `name` | The start of its tests' names: a lowercase letter, then those, digits or hyphens, and at most 229 characters in all | required |
| `target` | The feature that it tests | required |
| `width` | The row's width | required |
| `gap` | The space between boxes, and between lines | 0 |
| `wrap` | `nowrap`, `wrap` or `wrap-reverse` | `nowrap` |
| `direction` | `row` or `row-reverse` | `row` |
| `text-direction` | `ltr` or `rtl` | `ltr` |
| `height` | The row's height. An `auto` row just holds its lines and gaps | `auto` |
| `justify-content` | Where a line's boxes go in the space that's left: `flex-start`, `flex-end`, `center`, `space-between`, `space-around` or `space-evenly` | `flex-start` |
| `align-content` | Where the lines go, unless the row is `nowrap`: `stretch`, or those six | `stretch` |
| `align-items` | Where a box sits in its line: `stretch`, `flex-start`, `flex-end` or `center` | `stretch` |
| `boxes` | One or more boxes | required |

| A box's | Means | Default |
|-|-|-|
| `width` | Its width before it grows or shrinks (`flex-basis`) | required |
| `grow`, `shrink` | Its shares of spare and of missing space | 0, 1 |
| `min-width`, `max-width` | Its limits | 0, `"none"` |
| `height` | Its height. An `auto` box is as tall as its line if it's stretched, and otherwise 0 | 40 |
| `align-self` | Its own value for `align-items`, or `auto` | `auto` |
| `color` | `blue`, `orange`, `green`, `pink`, `sky`, `yellow`, `black`, or `#` and six hexadecimal digits, such as `"#008000"` | those seven, by position |

A row can mix named colors and others. Capital digits make no difference, and both pages write them in lowercase.

A test's name is its scenario's name and a hash of its own values. It stays the same when you add or reorder scenarios, or add choices to its own. Writing out a default doesn't change it. Nor does writing a named color as its digits, which gives the same pages too.

## Which cases are kept

What doesn't fit overflows the frame, as in CSS. A case's viewport has 8 pixels around the frame and every box. A case is dropped, and counted under the first reason that applies, if it's:
1. **Disputed.** `justify-content` is a `space-` value and a line's boxes and gaps are wider than the row, or `align-content` is one and a wrapping row's lines and gaps are taller than the row. Editions of CSS disagree on where those go.
2. **Between pixels.** Some edge of a box isn't whole.
3. **Unchanged.** Turning its target off would leave every pixel in its viewport the same.
4. **Too large.** Its viewport is over 16,384 pixels wide or tall.

| `target` | Turned off, it's |
|-|-|
| `grow`, `shrink`, `min-width` | 0 on every box |
| `max-width` | none on every box |
| `gap`, `wrap`, `direction`, `text-direction`, `justify-content`, `align-content`, `align-items` | its default |
| `align-self` | `auto` on every box |
| `stretch` | `flex-start` in place of every `stretch`, written or default |

Pictures are compared by the color of each pixel, and any change counts, even one too slight to see. The frame is `#dddddd` and the page is `#ffffff`, so a box of either color doesn't show against it, and a case whose only change is hidden that way is dropped as unchanged.

## Running it again

A new run replaces the whole output folder. It refuses if the folder holds a file that the last run didn't write, or if you've changed which files the manifest lists. The new folder has the same access lists as the old one, as `getfacl` shows them, and lets in nobody whom the old one kept out. If that can't be done, the run refuses and changes nothing.

A run works in a temporary folder beside the output, named like `.flexpairs-0123456789abcdef-1`, and removes it when it succeeds. If a file of yours arrives too late to stop the run, it's kept in that folder, and the run says where it is and whether the new suite was saved. Later runs refuse, and say where it is, until you move it away. Whatever else a killed run leaves there, the next run clears.

| Exit code | What happened |
|-|-|
| 0 | The suite was saved. |
| 1 | The suite couldn't be saved, or the temporary folder couldn't be cleared. |
| 2 | There's a mistake in the input. It's reported with its place, and nothing is written. |
| 101 | The suite was saved, but the summary couldn't be printed. For a closed pipe, the code is 141 (SIGPIPE). |

## What is proved

These four things matter most, and are proved for every run that finishes:
1. **Each box is where our reading of CSS puts it,** and no two boxes overlap. That reading is in src/fairness.stet, src/spacing.stet and src/placement.stet.
2. **A twin has exactly its row's frame and boxes,** in the same order and colors, at the calculated edges with nothing rounded.
3. **The right cases are kept.** A case is kept just when it isn't disputed, its edges are all whole, turning its target off changes some pixel in its viewport, and that viewport is at most 16,384 pixels each way.
4. **Every combination comes up exactly once.** A scenario's tests are all those that should be kept and no others, with none twice, and its kept and dropped cases add up to the number of combinations.

These proofs start once a scenario has been read and its ranges expanded, and they stop at the calculated pictures, before any HTML is written. The rest of this section gives the details.

### Layout
- Boxes that are short of their limits gain or lose space in proportion to their shares, with shrink shares weighted by width. A box is held at a limit only if its share would reach or pass it. Space is left over only if no box can grow further, and a line overflows only if no box can shrink further. Only one set of widths meets these rules, and the search for it always ends.
- No box is narrower than its minimum or wider than its maximum. If the two conflict, the minimum wins.
- A row that wraps breaks just where the next box wouldn't fit, and any other has one line. Each line has its boxes in order from the side that the two directions give, and spaced as the gap and `justify-content` say.
- A line is as tall as its tallest box, or as a `nowrap` row that has a height. Lines run from the top or from the bottom, spaced or stretched as the gap and `align-content` say, and each box sits in its line by its alignment. The frame has the row's height, or is just tall enough for its lines.
- Heights and alignment change neither where a line ends nor how wide its boxes are.

### Cases, names and colors
- A case is dropped as disputed just when a `space-` value would have to place boxes or lines that don't fit. In a twin, nothing that such a value placed sticks out of the frame in that direction.
- Turning a target off changes what the table above says, and nothing else.
- A viewport crops neither the frame nor any box, and has no more than the page's margin to spare on any side.
- A test's name comes from its scenario's name and its own values alone, and its files' names have at most 255 bytes.
- A string counts as a `#` color just when it's `#` and six hexadecimal digits, in either case, and it means the red, green and blue that they spell.

### Saving
- A run only removes a file from a folder if that folder's manifest lists it, or if it's one of the run's own two files in the temporary folder.
- No save succeeds without searching the output folder, if there is one.

The compiler also checks that no call removes a folder that has anything in it, or saves or renames one file over another. Three things are checked as the program runs: that no arithmetic overflows, that no two tests get the same file, and that nothing is written outside the output's parent folder.

## What is only tested

### Layout and pages
- Our reading of CSS is compared with examples worked out by hand, and with a model that uses another method than the program's.
- The proofs take the color that each pixel gets from the boxes, the frame and the page as their definition. It's compared with the model and with a picture drawn by hand.
- The HTML says what was calculated. The tests read both pages back and draw them by the model, and two pairs are pinned byte for byte.
- A browser that lacks the target draws its difference inside the viewport, and the margin is 8 pixels.
- A box gets its color from its `color`, a name or its position, and has it on both pages, in lowercase. How a color is spelled changes no name or page.
- The manifest and the gallery are right, including the viewport that each gives.

### Scenarios and names
- Scenarios are read as described above, with their ranges and defaults, and each mistake gets the right message.
- A dropped case is counted under the right reason.
- Different cases get different names, and names stay the same from one version to the next. The pinned names cover every property, keyword and named color, one color with no name, and rows whose heights and alignment are all defaults.
- A row of 10,000 boxes takes under five seconds, in several shapes and for every target.

### Saving
- The search comes before the old suite is replaced, and finding a file of yours stops the run. The manifest's list is read rightly, and has none of your files.
- A file or folder that you add is kept and reported, at any moment of a run, even one that's killed, and even if you listed it in the manifest and took out the checksum.
- Only the folder that you named is replaced or made, however its path is spelled. Nothing else beside it is changed, even if it has a temporary folder's name.
- A replaced folder keeps its access lists and lets nobody new in. That's tested with Linux's POSIX lists.
- A crash, a failing disk or a second run at the same time leaves the old suite or the new one, and the next run clears up.

## Limits

- A case whose lengths add up to many millions of pixels is kept if they shrink to fit, though a browser may not be able to hold them.
- A run knows its own files by their names, so edits to a generated page are lost.
- A manifest with no `file_list_checksum` is refused like an edited one. The earliest suites had none, so you have to remove those by hand.
- A run is refused if its path reaches the output's parent by a link that's inside that parent. A first run then leaves an empty output folder.
- The old folder's permissions are read just before the two folders are swapped, so a change in that last instant is lost.
- New pages don't inherit the folder's default access list.
- Permissions that you set inside the folder aren't kept.
- NFSv4's access lists are copied too, but that hasn't been tried.
- A first run that's killed as it starts to save can leave an empty output folder.
- On a disk that can't swap two folders, such as NFS, the output is missing for a moment. After a crash or Ctrl-C in that moment, there's no suite until the next run puts it back.

## Working on it

src/main.stet reads the scenarios (scenario_file), tries each combination (suite), decides whether to keep it (pairs, which uses layout and pictures) and saves the suite (output). A module's tests are beside it. Those in src/end_to_end run the whole command on a simulated machine, and the scripts in test/, most of which need python3, run the built program. NOTES.md has the rules that must always hold. Before you commit, run:

    stet prove --thorough
    stet test --thorough --scripts
