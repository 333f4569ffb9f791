# flexpairs

Expands box layout scenarios into pairs of pages that should look identical. One page uses CSS flexible layout, and its twin draws the same boxes at calculated fixed positions. A browser that draws them differently has a fault that anyone can spot.

    stet build
    tmp/main examples/scenarios.json --out tmp/suite

Then open tmp/suite/index.html in the browser under test, at 100% zoom. You can name several scenario files.

| In the suite | What it is |
|-|-|
| index.html, page-2.html, … | The gallery, with each pair side by side |
| tests/NAME.html | A test page, which names its twin by `<link rel="match">`, as Web Platform Tests do |
| tests/NAME-ref.html | Its twin |
| manifest.json | Each pair, the viewport that shows all of it, and how many cases each scenario kept and dropped |

A new run replaces the whole folder, but refuses if it holds a file that the last run didn't write. The exit code is 2 for a mistake in the input, and 1 if the suite couldn't be saved.

## Scenarios

```json
{"scenarios": [{
  "name": "capped",
  "target": "max-width",
  "width": {"from": 200, "to": 400, "step": 100},
  "gap": [0, 5],
  "boxes": [
    {"width": 40, "grow": [1, 2], "max-width": [80, "none"]},
    {"width": 40, "grow": 1},
    {"width": 60, "grow": 1}
  ]
}]}
```

Every combination is tried, so this prints:

    capped: kept 8 of 24 (9 between pixels, 7 unchanged without max-width)

Any number can be a range, which includes its ends and has a step of 1 by default, or a list of numbers and ranges. Numbers are whole, from 0 to 1,000,000, and lengths are in pixels. `wrap`, `direction` and `text-direction` can be lists too.

| A scenario's | Means | Default |
|-|-|-|
| `name` | The start of its tests' names: a lowercase letter, then those, digits or hyphens | required |
| `target` | The feature that it tests | required |
| `width` | The row's width | required |
| `gap` | The space between boxes, and between lines | 0 |
| `wrap` | `nowrap`, `wrap` or `wrap-reverse` | `nowrap` |
| `direction` | `row` or `row-reverse` | `row` |
| `text-direction` | `ltr` or `rtl` | `ltr` |
| `boxes` | One or more boxes | required |

| A box's | Means | Default |
|-|-|-|
| `width` | Its width before it grows or shrinks (`flex-basis`) | required |
| `grow`, `shrink` | Its shares of spare and of missing space | 0, 1 |
| `min-width`, `max-width` | Its limits | 0, `"none"` |
| `color` | `blue`, `orange`, `green`, `pink`, `sky`, `yellow` or `black` | those, by position |

A case is dropped if an edge falls between pixels, or if turning its target off would leave every pixel the same.

| `target` | Turned off, it's |
|-|-|
| `grow`, `shrink`, `min-width` | 0 on every box |
| `max-width` | none on every box |
| `gap`, `wrap`, `direction`, `text-direction` | its default |

A test's name is its scenario's name and a hash of its own values. It stays the same when you add or reorder scenarios, or add choices to its own.

## How sure it is

Proved, for every run that finishes:
- A case is kept just when its calculated edges are all whole, and the calculated picture without its target differs at some pixel.
- A twin's picture has its row's boxes, in the same order and colors, at the calculated edges with nothing rounded.
- No box is narrower than its minimum, or wider than a maximum that's above that.
- When a line's space is shared out, some is left over only if no box can grow further, and it overflows only if no box can shrink further.
- A scenario's kept and dropped cases add up to its count of combinations, and a test's name comes from its scenario's name and its own values alone.

Only tested:
- That the calculated edges are the ones that CSS gives, including each box's share, line breaks, gaps and directions, and that each target is turned off as the table says. These are compared with examples worked out by hand, and with a model that uses another method. **The pages haven't been tried in a real browser.**
- Which pixels a box paints. The proofs take that as their definition, and it's compared with the model.
- That the HTML says what was calculated. The tests read both pages back, and draw them by the model.
- That each combination comes up exactly once, and that different cases get different names.
- Reading scenarios, the manifest and the gallery.
- That a file you added is never deleted, and that a crash, a failing disk or a second run at the same time leaves the old suite or the new one.

Arithmetic overflow is checked at run time.
