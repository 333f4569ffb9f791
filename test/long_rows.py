#!/usr/bin/env python3
# No row of 10,000 boxes is slow, whatever its shape, its colors and its target, and wherever its
# change is, if it has one. A run that's over its five seconds of the processor is killed.
import itertools
import json
import os
import resource
import subprocess

COUNT = 10_000

# Each is a row, and a function that gives its boxes.
SHAPES = {
    "tiles": ({"width": 1920, "wrap": "wrap", "gap": 2, "align-items": "flex-end"},
              lambda i: {"width": 10 + i * 37 % 53, "height": 10 + i * 7 % 31}),
    "stairs": ({"width": COUNT + 4, "direction": "row-reverse"},
               lambda i: {"width": 1, "height": i + 1}),
    "diagonal": ({"width": 2 * COUNT, "wrap": "wrap-reverse", "justify-content": "center",
                  "align-content": "center", "height": 3 * COUNT, "text-direction": "rtl"},
                 lambda i: {"width": 2 * COUNT - 2 * (i // 2), "height": 1}),
    # Without wrapping these stripes run the other way, so each crosses every other.
    "stripes": ({"width": COUNT, "height": COUNT, "wrap": "wrap"},
                lambda i: {"width": COUNT, "height": "auto"}),
    "limits": ({"width": 1_000_000},
               lambda i: {"width": 0, "height": i + 1, "grow": i + 1, "max-width": 1 + i % 97}),
}
COLORS = [{}, {"color": "blue"}, {"color": "#dddddd"}]
ODD_BOX = {"grow": 1, "align-self": "flex-start", "min-width": 2}
TARGETS = [
    "grow", "shrink", "min-width", "max-width", "gap", "wrap", "direction", "text-direction",
    "justify-content", "align-content", "align-items", "align-self", "stretch",
]

for shape, color, odd_one in itertools.product(SHAPES, COLORS, [None, COUNT - 1]):
    row, box = SHAPES[shape]
    boxes = [box(i) | color | (ODD_BOX if i == odd_one else {}) for i in range(COUNT)]
    with open("s.json", "w") as file:
        scenarios = [row | {"name": target, "target": target, "boxes": boxes} for target in TARGETS]
        file.write(json.dumps({"scenarios": scenarios}))

    run = subprocess.run([os.environ["PROGRAM"], "s.json", "--out", "suite"], capture_output=True,
                         preexec_fn=lambda: resource.setrlimit(resource.RLIMIT_CPU, (5, 5)))
    assert run.returncode == 0, (shape, color, odd_one, run.returncode)

    # These two reasons would drop a case before its pictures are compared.
    assert run.stdout.count(b"(0 between pixels") == len(TARGETS), (shape, color, odd_one)
    assert b"disputed" not in run.stdout
