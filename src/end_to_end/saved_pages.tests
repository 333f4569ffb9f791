// What's in the pages that a run saves.
import json
import server/scenarios as machine { CommandResult, run_command }
import ../browser
import ./helpers { contents, run_scenarios, saved_pairs, summary_of, with_tool }

// The boxes' backgrounds on each page of the suite, as they're written there.
fn box_colors() -> List<Text> {
  saved_pairs("suite").flat_map(pair => [pair.page, pair.twin]).map(page => {
    boxes = page.html.lines().filter(line => line.starts_with("  <div"))
    boxes.map(line => line.trim_suffix(`"></div>`).last_bytes(7)).join(" ")
  })
}

test "the manifest lists each pair that was written" with machine {
  with_tool(() => {
    expect run_command("halves.json gaps.json --out suite") == CommandResult {
      stdout: """
        halves: kept 1 of 3 (1 between pixels, 1 unchanged without grow)
        gaps: kept 1 of 1 (0 between pixels, 0 unchanged without gap)

        """,
    }

    listed = json.parse(contents("suite/manifest.json"))
    expect listed.at("scenarios").item(0).at("combinations").int() == 3

    pairs = saved_pairs("suite")
    expect pairs.map(pair => pair.viewport_width) == [216, 106]
    for pair in pairs {
      expect pair.page.html.contains("display: flex")
      expect pair.twin.html.contains("position: absolute")
      expect browser.render(pair.page.html) == browser.render(pair.twin.html)
    }
  })
}

test "adding a scenario changes no other test's name or pages" with machine {
  with_tool(() => {
    expect run_command("halves.json --out before").exit_code == 0
    expect run_command("gaps.json halves.json --out after").exit_code == 0
    expect saved_pairs("after").has(saved_pairs("before")[0])
  })
}

test "each box has its own color on both pages" with machine {
  capped = `{"name": "capped", "target": "max-width", "width": {"from": 200, "to": 400, `
    + `"step": 100}, "gap": [0, 5], "boxes": [{"width": 40, "grow": [1, 2], `
    + `"max-width": [80, "none"], "color": "#008000"}, {"width": 40, "grow": 1, `
    + `"color": "#aa3377"}, {"width": 60, "grow": 1, "color": "#001234"}]}`
  swapped = `{"name": "swapped", "target": "direction", "width": 100, "direction": ["row", `
    + `"row-reverse"], "boxes": [{"width": 50, "color": "#008000"}, {"width": 50, "color": "#800080"}]}`
  with_tool(() => {
    expect summary_of([capped])
      == "capped: kept 8 of 24 (9 between pixels, 7 unchanged without max-width)\n"
    expect box_colors() == List.filled(16, "#008000 #aa3377 #001234")
    expect summary_of([swapped])
      == "swapped: kept 1 of 2 (0 between pixels, 1 unchanged without direction)\n"
    expect box_colors() == List.filled(2, "#008000 #800080")
  })
}

test "colors can be mixed, and how one is spelled changes no name or page" with machine {
  mixed = `{"name": "mixed", "target": "justify-content", "width": [100, 120, 121, 200], `
    + `"justify-content": ["center", "space-between"], "boxes": [{"width": 40, "shrink": 0, `
    + `"color": "#AA3377"}, {"width": 40, "shrink": 0}, {"width": 40, "shrink": 0, "color": "sky"}]}`
  respelled = each(mixed.replace("#AA3377", "#aa3377"), mixed.replace("sky", "#56B4E9"))
  with_tool(() => {
    expect summary_of([mixed])
      == "mixed: kept 3 of 8 (2 between pixels, 2 unchanged without justify-content, 1 disputed)\n"
    expect box_colors() == List.filled(6, "#aa3377 #e69f00 #56b4e9")

    expect run_scenarios([respelled], out: "again").exit_code == 0
    expect contents("again/manifest.json") == contents("suite/manifest.json")
    expect saved_pairs("again") == saved_pairs("suite")
  })
}
