#!/usr/bin/env python3
# The built program gives the right summary and pages for large inputs: the widest range, the largest
# amounts, and 10,000 heights, lines or colors. Three rows whose pictures are hard to compare each
# take under five seconds too. long_rows.py times many more, but doesn't check their answers.
import glob
import re

from large_inputs import COUNT, TILED_ROW, boxes_of, run, scenario, stair, tile


def expect_summary(result, *lines):
    assert result.returncode == 0, (result.returncode, result.stderr)
    assert result.stdout == "".join(f"{line}\n" for line in lines), result.stdout


# The test page and the twin of a scenario that kept one test.
def pages_of(name):
    [twin_path] = glob.glob(f"suite/tests/{name}-*-ref.html")
    with open(twin_path.replace("-ref.html", ".html")) as page, open(twin_path) as twin:
        return page.read(), twin.read()


def the_widest_range_and_the_largest_amounts():
    # The first box gets a thousandth of the width, so one width in a thousand is whole.
    widest = scenario("range", "grow", {"width": {"from": 0, "to": 1_000_000}},
                      [{"width": 0, "grow": 1000}, {"width": 0, "grow": 999_000}])

    # Both widths are laid out, but only the first is small enough to view.
    long = scenario("long", "shrink", {"width": [COUNT, 1_000_000]},
                    [{"width": 1_000_000, "shrink": 1_000_000}] * COUNT)

    result = run([widest], [long])
    expect_summary(
        result,
        "range: kept 16 of 1000001 (999000 between pixels, 1 unchanged without grow, 984 too large)",
        "long: kept 1 of 2 (0 between pixels, 0 unchanged without shrink, 1 too large)")
    assert "range has 1,000,001 combinations" in result.stderr
    _, twin = pages_of("long")
    assert twin.count("width: 1px") == COUNT


def many_heights_and_many_lines():
    stairs = scenario("stairs", "align-items", {"width": COUNT, "align-items": "flex-end"},
                      boxes_of(stair))

    # These lines are too tall for the row, or are spread over it.
    row = {"width": 1_000_000, "wrap": "wrap", "gap": 98, "height": [5, 999_901, 1_000_000],
           "align-content": "space-between"}
    lines = scenario("lines", "align-content", row, [{"width": 1_000_000, "height": 1}] * COUNT)

    expect_summary(
        run([stairs, lines]),
        "stairs: kept 1 of 1 (0 between pixels, 0 unchanged without align-items)",
        "lines: kept 0 of 3 (1 between pixels, 0 unchanged without align-content, 1 too large, "
        "1 disputed)")
    _, twin = pages_of("stairs")
    assert "left: 0px; top: 9999px; width: 1px; height: 1px" in twin


def many_colors_and_as_many_that_the_frame_hides():
    def growing(name, colors):
        boxes = [{"width": 0, "grow": 1, "color": color} for color in colors]
        return scenario(name, "grow", {"width": COUNT}, boxes)

    given = [f"#{i * 1677:06X}" for i in range(COUNT)]
    expect_summary(
        run([growing("colored", given), growing("hidden", ["#dddddd"] * COUNT)]),
        "colored: kept 1 of 1 (0 between pixels, 0 unchanged without grow)",
        "hidden: kept 0 of 1 (0 between pixels, 1 unchanged without grow)")
    for page in pages_of("colored"):
        written = re.findall(r'^  <div.*background: (.*)"></div>$', page, re.MULTILINE)
        assert written == [color.lower() for color in given]


def tiles_of_which_only_the_last_changes():
    for count, width, kept in [(500, {"from": 800, "to": 1920}, 1121), (COUNT, 1920, 1)]:
        boxes = boxes_of(tile, count)
        boxes[-1]["grow"] = 1
        expect_summary(
            run([scenario("tiles", "grow", TILED_ROW | {"width": width}, boxes)], seconds=5),
            f"tiles: kept {kept} of {kept} (0 between pixels, 0 unchanged without grow)")


def stairs_that_the_frame_hides():
    boxes = [box | {"color": "#dddddd"} for box in boxes_of(stair, 3000)]
    hidden = scenario("hidden", "direction", {"width": 3000, "direction": "row-reverse"}, boxes)
    expect_summary(run([hidden], seconds=5),
                   "hidden: kept 0 of 1 (0 between pixels, 1 unchanged without direction)")


the_widest_range_and_the_largest_amounts()
many_heights_and_many_lines()
many_colors_and_as_many_that_the_frame_hides()
tiles_of_which_only_the_last_changes()
stairs_that_the_frame_hides()
