// Which cases a run keeps, and what it prints of the others.
import json
import server/scenarios as machine { CommandResult, run_command, write_file }
import ./helpers {
  contents, floor, gaps, run_scenarios, saved_pairs, summary_of, with_tool, write_scenarios,
}

test "the summary counts the cases that each reason drops" with machine {
  four = `{"name": "four", "target": "justify-content", "width": [30, 40, 100, 101, 20000, 20001], `
    + `"justify-content": ["flex-start", "center", "space-between"], `
    + `"boxes": [{"width": 20, "shrink": 0}, {"width": 20, "shrink": 0}]}`
  with_tool(() => {
    expect summary_of([four])
      == "four: kept 4 of 18 (2 between pixels, 8 unchanged without justify-content, "
        + "3 too large, 1 disputed)\n"
  })
}

test "the summary follows the order of the files on the command line" with machine {
  turned = `{"name": "turned", "target": "text-direction", "width": 100, `
    + `"text-direction": ["ltr", "rtl"], "direction": ["row", "row-reverse"], `
    + `"boxes": [{"width": 30}, {"width": 30}]}`
  with_tool(() => {
    write_scenarios("a.json", [floor])
    write_scenarios("b.json", [turned])
    expect run_command("b.json a.json -o suite") == CommandResult {
      stdout: """
        turned: kept 2 of 4 (0 between pixels, 2 unchanged without text-direction)
        floor: kept 4 of 8 (0 between pixels, 4 unchanged without min-width)

        """,
    }
  })
}

test "a value that comes up twice counts once" with machine {
  ranges = `{"name": "ranges", "target": "gap", "width": {"from": 100, "to": 125, "step": 10}, `
    + `"gap": [4, {"from": 3, "to": 5, "step": null}, 0], `
    + `"boxes": [{"width": 0, "grow": 1, "max-width": [null, "none"]}, {"width": 0, "grow": 1}]}`
  with_tool(() => {
    expect summary_of([ranges])
      == "ranges: kept 3 of 12 (6 between pixels, 3 unchanged without gap)\n"
  })
}

test "a scenario with over 100,000 combinations gets a warning" with machine {
  run_as_written()  // The other tests damage the same input, and this one is slow to repeat.
  many = `{"name": "many", "target": "grow", "width": {"from": 0, "to": 100000}, `
    + `"boxes": [{"width": 0, "grow": 1}, {"width": 0, "grow": 9999}]}`
  with_tool(() => {
    expect run_scenarios([many]) == CommandResult {
      stdout: "many: kept 1 of 100001 (99990 between pixels, 1 unchanged without grow, 9 too large)\n",
      stderr: "flexpairs: many has 100,001 combinations, so this may take a while\n",
    }
  })
}

test "a scenario that keeps nothing gets a warning" with machine {
  with_tool(() => {
    write_file("gaps.json", gaps.replace(`"gap": 5`, `"gap": 0`))
    expect run_command("gaps.json --out suite") == CommandResult {
      stdout: "gaps: kept 0 of 1 (0 between pixels, 1 unchanged without gap)\n",
      stderr: "flexpairs: gaps has no tests\n",
    }
  })
}

test "a case is dropped if its viewport is a pixel too wide or too tall" with machine {
  (target, fields) = each(
    ("grow", `"width": [16368, 16369], "boxes": [{"width": 10, "grow": 1}]`),
    (
      "direction",
      `"width": 100, "direction": "row-reverse", "boxes": [{"width": [16368, 16369], "shrink": 0}]`,
    ),
    (
      "wrap",
      `"width": 100, "wrap": "wrap", "gap": [16288, 16289], "boxes": [{"width": 100}, {"width": 100}]`,
    ),
  )

  edge = `{"name": "edge", "target": "` + target + `", ` + fields + "}"
  with_tool(() => {
    expect run_scenarios([edge]) == CommandResult {
      stdout: "edge: kept 1 of 2 (0 between pixels, 0 unchanged without {target}, 1 too large)\n",
    }

    kept = saved_pairs("suite")[0]
    expect max(kept.viewport_width, kept.viewport_height) == 16_384

    listed = json.parse(contents("suite/manifest.json"))
    expect listed.at("scenarios").item(0).at("dropped_too_large").int() == 1
    expect machine.main_host()
        .edit_disk((edit disk) => disk.files.count((path, _) => path.contains("tests/")))
      == 2
  })
}

test "a case is too large if its boxes overflow by millions of pixels" with machine {
  boxes = List.filled_by(20, _ => `{"width": 1000000, "shrink": 0}`).join(", ")
  huge = `{"name": "huge", "target": "gap", "width": 100, "gap": 1000000, "boxes": [` + boxes + "]}"
  with_tool(() => {
    expect run_scenarios([huge]) == CommandResult {
      stdout: "huge: kept 0 of 1 (0 between pixels, 0 unchanged without gap, 1 too large)\n",
      stderr: "flexpairs: huge has no tests\n",
    }
  })
}

test "a case only counts as too large if nothing else drops it" with machine {
  reasons = `{"name": "reasons", "target": "max-width", "width": [200, 20000, 20001], `
    + `"boxes": [{"width": 10, "grow": 1, "max-width": [50, "none"]}, {"width": 10, "grow": 1}]}`
  with_tool(() => {
    expect run_scenarios([reasons]) == CommandResult {
      stdout: "reasons: kept 1 of 6 (1 between pixels, 2 unchanged without max-width, 2 too large)\n",
    }
  })
}

test "a case is kept if it's only too large with its target off" with machine {
  squeezed = `{"name": "squeezed", "target": "shrink", "width": 400, `
    + `"boxes": [{"width": 20000}, {"width": 20000}]}`
  with_tool(() => {
    expect run_scenarios([squeezed]) == CommandResult {
      stdout: "squeezed: kept 1 of 1 (0 between pixels, 0 unchanged without shrink)\n",
    }
  })
}

test "boxes are justified in the space that growing leaves" with machine {
  scenarios: List<Text> = [
    `{"name": "spaced", "target": "justify-content", "width": [100, 101, 130], `
      + `"justify-content": ["flex-start", "flex-end", "center", "space-between", `
      + `"space-around", "space-evenly"], "boxes": [{"width": 20}, {"width": 30}]}`,
    `{"name": "leftover", "target": "justify-content", "width": 200, `
      + `"justify-content": ["center", "space-between"], "direction": ["row", "row-reverse"], `
      + `"boxes": [{"width": 20, "grow": 1, "max-width": [100, 101, "none"]}]}`,
  ]

  with_tool(() => {
    expect summary_of(scenarios) == """
      spaced: kept 10 of 18 (5 between pixels, 3 unchanged without justify-content)
      leftover: kept 2 of 12 (2 between pixels, 8 unchanged without justify-content)

      """
  })
}

test "an overflow under a space- value is disputed, but not with the target off" with machine {
  scenarios: List<Text> = [
    `{"name": "overflow", "target": "justify-content", "width": [60, 61, 100, 140], `
      + `"justify-content": ["center", "space-between", "space-around"], "boxes": [{"width": 50, `
      + `"shrink": 0}, {"width": 50, "shrink": 0}]}`,
    `{"name": "squeezed", "target": "shrink", "width": 60, `
      + `"justify-content": "space-evenly", "boxes": [{"width": 50, `
      + `"shrink": [0, 1]}, {"width": 50, "shrink": 0}]}`,
  ]

  with_tool(() => {
    expect summary_of(scenarios) == """
      overflow: kept 4 of 12 (1 between pixels, 3 unchanged without justify-content, 4 disputed)
      squeezed: kept 1 of 2 (0 between pixels, 0 unchanged without shrink, 1 disputed)

      """
  })
}

test "align-items and align-self are targets" with machine {
  scenarios: List<Text> = [
    `{"name": "items", "target": "align-items", "width": 100, "height": ["auto", 100], `
      + `"align-items": ["stretch", "flex-start", "flex-end", "center"], `
      + `"boxes": [{"width": 30}, {"width": 30, "height": [21, 40, "auto"]}]}`,
    `{"name": "self", "target": "align-self", "width": 100, "height": 20, "wrap": ["nowrap", `
      + `"wrap"], "align-items": "flex-end", "boxes": [{"width": 30, "align-self": ["auto", `
      + `"stretch", "flex-end", "center"]}]}`,
  ]

  with_tool(() => {
    expect summary_of(scenarios) == """
      items: kept 10 of 24 (2 between pixels, 12 unchanged without align-items)
      self: kept 2 of 8 (0 between pixels, 6 unchanged without align-self)

      """
  })
}

test "align-content only places the lines of a row that wraps" with machine {
  scenarios: List<Text> = [
    `{"name": "lines", "target": "align-content", "width": 100, "gap": 10, `
      + `"height": [70, 90, 130], "wrap": ["nowrap", "wrap", "wrap-reverse"], `
      + `"align-content": ["stretch", "flex-start", "flex-end", "center", "space-between", `
      + `"space-around", "space-evenly"], "boxes": [{"width": 60}, {"width": 60}]}`,
    `{"name": "one-line", "target": "align-content", "width": 100, "height": 100, `
      + `"wrap": "wrap", "align-content": ["flex-start", "space-between", "space-evenly"], `
      + `"boxes": [{"width": 60, "height": [40, "auto"]}]}`,
  ]

  with_tool(() => {
    expect summary_of(scenarios) == """
      lines: kept 14 of 63 (2 between pixels, 41 unchanged without align-content, 6 disputed)
      one-line: kept 4 of 6 (0 between pixels, 2 unchanged without align-content)

      """
  })
}

test "stretching is a target, and wrap-reverse turns a single line over" with machine {
  scenarios: List<Text> = [
    `{"name": "stretched", "target": "stretch", "width": 100, "height": ["auto", 100, 101], `
      + `"wrap": ["nowrap", "wrap"], "boxes": [{"width": 60, "height": [40, `
      + `"auto"]}, {"width": 60}]}`,
    `{"name": "flipped", "target": "wrap", "width": 100, "wrap": ["wrap", "wrap-reverse"], `
      + `"boxes": [{"width": 30}, {"width": 30, "height": [20, 40]}]}`,
  ]

  with_tool(() => {
    expect summary_of(scenarios) == """
      stretched: kept 5 of 12 (2 between pixels, 5 unchanged without stretch)
      flipped: kept 1 of 4 (0 between pixels, 3 unchanged without wrap)

      """
  })
}

test "the summary lists disputed cases last" with machine {
  scenarios: List<Text> = [
    `{"name": "tall", "target": "align-content", "width": 100, "height": 40, "wrap": "wrap", `
      + `"align-content": ["flex-end", "space-around"], "boxes": [{"width": 50, `
      + `"height": [16368, 16369]}]}`,
  ]

  with_tool(() => {
    expect summary_of(scenarios) == """
      tall: kept 1 of 4 (0 between pixels, 0 unchanged without align-content, 1 too large, 2 disputed)

      """
  })
}

test "only whole pixels inside the viewport count as a change" with machine {
  scenarios: List<Text> = [
    `{"name": "out-of-sight", "target": "shrink", "width": 100, "boxes": [{"width": 100, `
      + `"shrink": 0}, {"width": [7, 8], "height": 0}, {"width": 50}]}`,
    `{"name": "halves", "target": "align-self", "width": 100, "height": 41, `
      + `"align-items": "center", "boxes": [{"width": 30, "align-self": "flex-end"}]}`,
    `{"name": "halves-top", "target": "align-self", "width": 100, "height": 41, `
      + `"align-items": "center", "boxes": [{"width": 30, "align-self": "flex-start"}]}`,
  ]

  with_tool(() => {
    expect summary_of(scenarios) == """
      out-of-sight: kept 1 of 2 (0 between pixels, 1 unchanged without shrink)
      halves: kept 0 of 1 (0 between pixels, 1 unchanged without align-self)
      halves-top: kept 1 of 1 (0 between pixels, 0 unchanged without align-self)

      """
  })
}

test "a box that would only appear below the viewport is no change" with machine {
  scenarios: List<Text> = [
    `{"name": "unseen", "target": "max-width", "width": 0, "wrap": "wrap", "boxes": [`
      + `{"width": 10, "max-width": 0}, {"width": 10, "max-width": 0, "shrink": [0, 1]}, `
      + `{"width": 10, "max-width": 0, "shrink": 0}]}`,
  ]

  with_tool(() => {
    expect summary_of(scenarios)
      == "unseen: kept 1 of 2 (0 between pixels, 1 unchanged without max-width)\n"
  })
}

test "a change that a box's color hides is no change" with machine {
  scenarios: List<Text> = [
    `{"name": "as-frame", "target": "grow", "width": 100, `
      + `"boxes": [{"width": 10, "grow": 1, "color": "#DDDDDD"}]}`,
    `{"name": "as-page", "target": "shrink", "width": 100, `
      + `"boxes": [{"width": 150, "color": "#ffffff"}]}`,
    `{"name": "as-neighbor", "target": "direction", "width": 100, "direction": "row-reverse", `
      + `"boxes": [{"width": 30}, {"width": 70, "color": "#0072b2"}]}`,
  ]

  with_tool(() => {
    expect summary_of(scenarios) == """
      as-frame: kept 0 of 1 (0 between pixels, 1 unchanged without grow)
      as-page: kept 0 of 1 (0 between pixels, 1 unchanged without shrink)
      as-neighbor: kept 0 of 1 (0 between pixels, 1 unchanged without direction)

      """
  })
}
