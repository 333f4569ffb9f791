// These tests run the real main on a simulated machine.
import server/scenarios as machine { CommandResult, run_command, write_file }
import ./browser
import ./end_to_end/helpers { contents, gaps, refusal, run_scenarios, saved_pairs, with_tool }

test "the manifest lists each pair that was written" with machine {
  with_tool(() => {
    expect run_command("halves.json gaps.json --out suite") == CommandResult {
      stdout: """
        halves: kept 1 of 3 (1 between pixels, 1 unchanged without grow)
        gaps: kept 1 of 1 (0 between pixels, 0 unchanged without gap)

        """,
    }

    listed = json.parse(contents("suite/manifest.json"))
    expect listed.at("scenarios").item(0).at("combinations").int() == 3

    pairs = saved_pairs("suite")
    expect pairs.map(pair => pair.viewport_width) == [216, 106]
    for pair in pairs {
      expect pair.page.html.contains("display: flex")
      expect pair.twin.html.contains("position: absolute")
      expect browser.render(pair.page.html) == browser.render(pair.twin.html)
    }
  })
}

test "adding a scenario changes no other test's name or pages" with machine {
  with_tool(() => {
    expect run_command("halves.json --out before").exit_code == 0
    expect run_command("gaps.json halves.json --out after").exit_code == 0
    expect saved_pairs("after").has(saved_pairs("before")[0])
  })
}

test "a scenario that keeps nothing gets a warning" with machine {
  with_tool(() => {
    write_file("gaps.json", gaps.replace(`"gap": 5`, `"gap": 0`))
    expect run_command("gaps.json --out suite") == CommandResult {
      stdout: "gaps: kept 0 of 1 (0 between pixels, 1 unchanged without gap)\n",
      stderr: "flexpairs: gaps has no tests\n",
    }
  })
}

test "a case is dropped if its viewport is a pixel too wide or too tall" with machine {
  (target, fields) = each(
    ("grow", `"width": [16368, 16369], "boxes": [{"width": 10, "grow": 1}]`),
    (
      "direction",
      `"width": 100, "direction": "row-reverse", "boxes": [{"width": [16368, 16369], "shrink": 0}]`,
    ),
    (
      "wrap",
      `"width": 100, "wrap": "wrap", "gap": [16288, 16289], "boxes": [{"width": 100}, {"width": 100}]`,
    ),
  )

  edge = `{"name": "edge", "target": "` + target + `", ` + fields + "}"
  with_tool(() => {
    expect run_scenarios([edge]) == CommandResult {
      stdout: "edge: kept 1 of 2 (0 between pixels, 0 unchanged without {target}, 1 too large)\n",
    }

    kept = saved_pairs("suite")[0]
    expect max(kept.viewport_width, kept.viewport_height) == 16_384

    listed = json.parse(contents("suite/manifest.json"))
    expect listed.at("scenarios").item(0).at("dropped_too_large").int() == 1
    expect machine.main_host()
        .edit_disk((edit disk) => disk.files.count((path, _) => path.contains("tests/")))
      == 2
  })
}

test "twenty boxes of a million pixels make no test" with machine {
  boxes = List.filled_by(20, _ => `{"width": 1000000, "shrink": 0}`).join(", ")
  huge = `{"name": "huge", "target": "gap", "width": 100, "gap": 1000000, "boxes": [` + boxes + "]}"
  with_tool(() => {
    expect run_scenarios([huge]) == CommandResult {
      stdout: "huge: kept 0 of 1 (0 between pixels, 0 unchanged without gap, 1 too large)\n",
      stderr: "flexpairs: huge has no tests\n",
    }
  })
}

test "a case only counts as too large if nothing else drops it" with machine {
  reasons = `{"name": "reasons", "target": "max-width", "width": [200, 20000, 20001], `
    + `"boxes": [{"width": 10, "grow": 1, "max-width": [50, "none"]}, {"width": 10, "grow": 1}]}`
  with_tool(() => {
    expect run_scenarios([reasons]) == CommandResult {
      stdout: "reasons: kept 1 of 6 (1 between pixels, 2 unchanged without max-width, 2 too large)\n",
    }
  })
}

test "a case is kept if it's only too large with its target off" with machine {
  squeezed = `{"name": "squeezed", "target": "shrink", "width": 400, `
    + `"boxes": [{"width": 20000}, {"width": 20000}]}`
  with_tool(() => {
    for _ in 0..2 {
      expect run_scenarios([squeezed]) == CommandResult {
        stdout: "squeezed: kept 1 of 1 (0 between pixels, 0 unchanged without shrink)\n",
      }
    }

    write_file("suite/mine.txt", "mine\n")
    expect run_scenarios([squeezed])
      == refusal(1, "won't replace suite: mine.txt isn't from an earlier run")
  })
}

// Runs these scenarios, and returns the summary. Each pair that's written has to look the same.
fn summary_of(scenarios: [Text]) -> Text {
  run = run_scenarios(scenarios)
  expect run.exit_code == 0
  for pair in saved_pairs("suite") {
    expect browser.render(pair.page.html) == browser.render(pair.twin.html)
  }

  run.stdout
}

test "boxes are justified in the space that growing leaves" with machine {
  scenarios: List<Text> = [
    `{"name": "spaced", "target": "justify-content", "width": [100, 101, 130], `
      + `"justify-content": ["flex-start", "flex-end", "center", "space-between", `
      + `"space-around", "space-evenly"], "boxes": [{"width": 20}, {"width": 30}]}`,
    `{"name": "leftover", "target": "justify-content", "width": 200, `
      + `"justify-content": ["center", "space-between"], "direction": ["row", "row-reverse"], `
      + `"boxes": [{"width": 20, "grow": 1, "max-width": [100, 101, "none"]}]}`,
  ]

  with_tool(() => {
    expect summary_of(scenarios) == """
      spaced: kept 10 of 18 (5 between pixels, 3 unchanged without justify-content)
      leftover: kept 2 of 12 (2 between pixels, 8 unchanged without justify-content)

      """
  })
}

test "an overflow under a space- value is disputed, but not with the target off" with machine {
  scenarios: List<Text> = [
    `{"name": "overflow", "target": "justify-content", "width": [60, 61, 100, 140], `
      + `"justify-content": ["center", "space-between", "space-around"], "boxes": [{"width": 50, `
      + `"shrink": 0}, {"width": 50, "shrink": 0}]}`,
    `{"name": "squeezed", "target": "shrink", "width": 60, `
      + `"justify-content": "space-evenly", "boxes": [{"width": 50, `
      + `"shrink": [0, 1]}, {"width": 50, "shrink": 0}]}`,
  ]

  with_tool(() => {
    expect summary_of(scenarios) == """
      overflow: kept 4 of 12 (1 between pixels, 3 unchanged without justify-content, 4 disputed)
      squeezed: kept 1 of 2 (0 between pixels, 0 unchanged without shrink, 1 disputed)

      """
  })
}

test "align-items and align-self are targets" with machine {
  scenarios: List<Text> = [
    `{"name": "items", "target": "align-items", "width": 100, "height": ["auto", 100], `
      + `"align-items": ["stretch", "flex-start", "flex-end", "center"], `
      + `"boxes": [{"width": 30}, {"width": 30, "height": [21, 40, "auto"]}]}`,
    `{"name": "self", "target": "align-self", "width": 100, "height": 20, "wrap": ["nowrap", `
      + `"wrap"], "align-items": "flex-end", "boxes": [{"width": 30, "align-self": ["auto", `
      + `"stretch", "flex-end", "center"]}]}`,
  ]

  with_tool(() => {
    expect summary_of(scenarios) == """
      items: kept 10 of 24 (2 between pixels, 12 unchanged without align-items)
      self: kept 2 of 8 (0 between pixels, 6 unchanged without align-self)

      """
  })
}

test "align-content only places the lines of a row that wraps" with machine {
  scenarios: List<Text> = [
    `{"name": "lines", "target": "align-content", "width": 100, "gap": 10, `
      + `"height": [70, 90, 130], "wrap": ["nowrap", "wrap", "wrap-reverse"], `
      + `"align-content": ["stretch", "flex-start", "flex-end", "center", "space-between", `
      + `"space-around", "space-evenly"], "boxes": [{"width": 60}, {"width": 60}]}`,
    `{"name": "one-line", "target": "align-content", "width": 100, "height": 100, `
      + `"wrap": "wrap", "align-content": ["flex-start", "space-between", "space-evenly"], `
      + `"boxes": [{"width": 60, "height": [40, "auto"]}]}`,
  ]

  with_tool(() => {
    expect summary_of(scenarios) == """
      lines: kept 14 of 63 (2 between pixels, 41 unchanged without align-content, 6 disputed)
      one-line: kept 4 of 6 (0 between pixels, 2 unchanged without align-content)

      """
  })
}

test "stretching is a target, and wrap-reverse turns a single line over" with machine {
  scenarios: List<Text> = [
    `{"name": "stretched", "target": "stretch", "width": 100, "height": ["auto", 100, 101], `
      + `"wrap": ["nowrap", "wrap"], "boxes": [{"width": 60, "height": [40, `
      + `"auto"]}, {"width": 60}]}`,
    `{"name": "flipped", "target": "wrap", "width": 100, "wrap": ["wrap", "wrap-reverse"], `
      + `"boxes": [{"width": 30}, {"width": 30, "height": [20, 40]}]}`,
  ]

  with_tool(() => {
    expect summary_of(scenarios) == """
      stretched: kept 5 of 12 (2 between pixels, 5 unchanged without stretch)
      flipped: kept 1 of 4 (0 between pixels, 3 unchanged without wrap)

      """
  })
}

test "disputed cases are counted last" with machine {
  scenarios: List<Text> = [
    `{"name": "tall", "target": "align-content", "width": 100, "height": 40, "wrap": "wrap", `
      + `"align-content": ["flex-end", "space-around"], "boxes": [{"width": 50, `
      + `"height": [16368, 16369]}]}`,
  ]

  with_tool(() => {
    expect summary_of(scenarios) == """
      tall: kept 1 of 4 (0 between pixels, 0 unchanged without align-content, 1 too large, 2 disputed)

      """
  })
}

test "only whole pixels inside the viewport count as a change" with machine {
  scenarios: List<Text> = [
    `{"name": "out-of-sight", "target": "shrink", "width": 100, "boxes": [{"width": 100, `
      + `"shrink": 0}, {"width": [7, 8], "height": 0}, {"width": 50}]}`,
    `{"name": "halves", "target": "align-self", "width": 100, "height": 41, `
      + `"align-items": "center", "boxes": [{"width": 30, "align-self": "flex-end"}]}`,
    `{"name": "halves-top", "target": "align-self", "width": 100, "height": 41, `
      + `"align-items": "center", "boxes": [{"width": 30, "align-self": "flex-start"}]}`,
  ]

  with_tool(() => {
    expect summary_of(scenarios) == """
      out-of-sight: kept 1 of 2 (0 between pixels, 1 unchanged without shrink)
      halves: kept 0 of 1 (0 between pixels, 1 unchanged without align-self)
      halves-top: kept 1 of 1 (0 between pixels, 0 unchanged without align-self)

      """
  })
}

test "default heights and alignment don't save a test whose change is out of sight" with machine {
  scenarios: List<Text> = [
    `{"name": "unseen", "target": "max-width", "width": 0, "wrap": "wrap", "boxes": [`
      + `{"width": 10, "max-width": 0}, {"width": 10, "max-width": 0, "shrink": [0, 1]}, `
      + `{"width": 10, "max-width": 0, "shrink": 0}]}`,
  ]

  with_tool(() => {
    expect summary_of(scenarios)
      == "unseen: kept 1 of 2 (0 between pixels, 1 unchanged without max-width)\n"
  })
}

// The boxes' backgrounds on each page of the suite, as they're written there.
fn box_colors() -> List<Text> {
  saved_pairs("suite").flat_map(pair => [pair.page, pair.twin]).map(page => {
    boxes = page.html.lines().filter(line => line.starts_with("  <div"))
    boxes.map(line => line.trim_suffix(`"></div>`).last_bytes(7)).join(" ")
  })
}

test "each box has its own color on both pages" with machine {
  capped = `{"name": "capped", "target": "max-width", "width": {"from": 200, "to": 400, `
    + `"step": 100}, "gap": [0, 5], "boxes": [{"width": 40, "grow": [1, 2], `
    + `"max-width": [80, "none"], "color": "#008000"}, {"width": 40, "grow": 1, `
    + `"color": "#aa3377"}, {"width": 60, "grow": 1, "color": "#001234"}]}`
  swapped = `{"name": "swapped", "target": "direction", "width": 100, "direction": ["row", `
    + `"row-reverse"], "boxes": [{"width": 50, "color": "#008000"}, {"width": 50, "color": "#800080"}]}`
  with_tool(() => {
    expect summary_of([capped])
      == "capped: kept 8 of 24 (9 between pixels, 7 unchanged without max-width)\n"
    expect box_colors() == List.filled(16, "#008000 #aa3377 #001234")
    expect summary_of([swapped])
      == "swapped: kept 1 of 2 (0 between pixels, 1 unchanged without direction)\n"
    expect box_colors() == List.filled(2, "#008000 #800080")
  })
}

test "colors can be mixed, and how one is spelled changes no name or page" with machine {
  mixed = `{"name": "mixed", "target": "justify-content", "width": [100, 120, 121, 200], `
    + `"justify-content": ["center", "space-between"], "boxes": [{"width": 40, "shrink": 0, `
    + `"color": "#AA3377"}, {"width": 40, "shrink": 0}, {"width": 40, "shrink": 0, "color": "sky"}]}`
  respelled = each(mixed.replace("#AA3377", "#aa3377"), mixed.replace("sky", "#56B4E9"))
  with_tool(() => {
    expect summary_of([mixed])
      == "mixed: kept 3 of 8 (2 between pixels, 2 unchanged without justify-content, 1 disputed)\n"
    expect box_colors() == List.filled(6, "#aa3377 #e69f00 #56b4e9")

    expect run_scenarios([respelled], out: "again").exit_code == 0
    expect contents("again/manifest.json") == contents("suite/manifest.json")
    expect saved_pairs("again") == saved_pairs("suite")
  })
}

test "a change that a box's color hides is no change" with machine {
  scenarios: List<Text> = [
    `{"name": "as-frame", "target": "grow", "width": 100, `
      + `"boxes": [{"width": 10, "grow": 1, "color": "#DDDDDD"}]}`,
    `{"name": "as-page", "target": "shrink", "width": 100, `
      + `"boxes": [{"width": 150, "color": "#ffffff"}]}`,
    `{"name": "as-neighbor", "target": "direction", "width": 100, "direction": "row-reverse", `
      + `"boxes": [{"width": 30}, {"width": 70, "color": "#0072b2"}]}`,
  ]

  with_tool(() => {
    expect summary_of(scenarios) == """
      as-frame: kept 0 of 1 (0 between pixels, 1 unchanged without grow)
      as-page: kept 0 of 1 (0 between pixels, 1 unchanged without shrink)
      as-neighbor: kept 0 of 1 (0 between pixels, 1 unchanged without direction)

      """
  })
}
