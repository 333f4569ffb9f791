#!/usr/bin/env python3
# No row of 10,000 boxes is slow, whatever its shape, its colors and its target, and wherever its
# change is, if it has one. A run that's over its five seconds of the processor is killed.
import itertools

from large_inputs import COUNT, TILED_ROW, boxes_of, run, scenario, stair, tile

# Each is a row, and a function that gives its boxes.
SHAPES = {
    "tiles": (TILED_ROW, tile),
    "stairs": ({"width": COUNT + 4, "direction": "row-reverse"}, stair),
    "diagonal": ({"width": 2 * COUNT, "wrap": "wrap-reverse", "justify-content": "center",
                  "align-content": "center", "height": 3 * COUNT, "text-direction": "rtl"},
                 lambda i: {"width": 2 * COUNT - 2 * (i // 2), "height": 1}),
    # Without wrapping these stripes run the other way, so each crosses every other.
    "stripes": ({"width": COUNT, "height": COUNT, "wrap": "wrap"},
                lambda i: {"width": COUNT, "height": "auto"}),
    "limits": ({"width": 1_000_000},
               lambda i: {"width": 0, "height": i + 1, "grow": i + 1, "max-width": 1 + i % 97}),
}
COLORS = [{}, {"color": "blue"}, {"color": "#dddddd"}]
ODD_BOX = {"grow": 1, "align-self": "flex-start", "min-width": 2}
TARGETS = [
    "grow", "shrink", "min-width", "max-width", "gap", "wrap", "direction", "text-direction",
    "justify-content", "align-content", "align-items", "align-self", "stretch",
]

for shape, color, has_odd_box in itertools.product(SHAPES, COLORS, [False, True]):
    row, box = SHAPES[shape]
    boxes = [each | color for each in boxes_of(box)]
    if has_odd_box:
        boxes[-1] |= ODD_BOX

    result = run([scenario(target, target, row, boxes) for target in TARGETS], seconds=5)
    assert result.returncode == 0, (shape, color, has_odd_box, result.returncode)

    # These two reasons would drop a case before its pictures are compared.
    assert result.stdout.count("(0 between pixels") == len(TARGETS), (shape, color, has_odd_box)
    assert "disputed" not in result.stdout
