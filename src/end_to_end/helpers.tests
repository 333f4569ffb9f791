// What the end-to-end tests share. They run the real main on a simulated machine.
import io
import json
import server/scenarios as machine { CommandResult, read_file, run_command, write_file }
import ../browser
import ../main

const halves = `{"scenarios": [{"name": "halves", "target": "grow", "width": [100, 101, 200], `
  + `"boxes": [{"width": 50, "grow": 1}, {"width": 50, "grow": 1}]}]}`

pub const gaps = `{"scenarios": [{"name": "gaps", "target": "gap", "width": 90, "gap": 5, `
  + `"boxes": [{"width": 20}, {"width": 20}]}]}`

// These two are scenarios, and not whole files.
pub const one =
  `{"name": "one", "target": "grow", "width": 100, "boxes": [{"width": 10, "grow": 1}]}`

pub const floor = `{"name": "floor", "target": "min-width", "width": 100, `
  + `"boxes": [{"width": 80, "min-width": [0, 50, 60, 90], "max-width": ["none", 70]}, {"width": 80}]}`

// The machine starts with halves.json and gaps.json, which each give one test.
pub fn with_tool(scene: fn()) {
  files: List<(Str, [u8])> = [("halves.json", halves), ("gaps.json", gaps)]
  machine.run(main.main, autostart: false, files: files, scene)
}

pub fn write_scenarios(path: Str, scenarios: [Text]) {
  write_file(path, `{"scenarios": [` + scenarios.join(", ") + "]}")
}

// Saves these scenarios as s.json, and runs the command on that.
pub fn run_scenarios(scenarios: [Text], out: Str = "suite") -> CommandResult {
  write_scenarios("s.json", scenarios)
  run_command("s.json --out {out}")
}

// Runs these scenarios, and returns the summary. Each pair that's written has to look the same.
pub fn summary_of(scenarios: [Text]) -> Text {
  run = run_scenarios(scenarios)
  expect run.exit_code == 0
  for pair in saved_pairs("suite") {
    expect browser.render(pair.page.html) == browser.render(pair.twin.html)
  }

  run.stdout
}

pub fn refusal(exit_code: u8, message: Str) -> CommandResult {
  CommandResult { exit_code, stderr: "flexpairs: {message}\n" }
}

// Does something on the simulated machine, as its user would.
pub fn by_hand<R: Owned>(action: fn() -> R fails io.Error) -> R {
  machine.main_host().run_function(() => action() catch e { panic("{e}") })
}

pub fn contents(path: Str) -> Text { read_file(path) else panic("a file is missing") }

// Everything below a folder, with each file's text, or else "folder".
pub fn snapshot(path: Path) -> Map<Text, Text> {
  entries = by_hand(() => if io.exists(path) { io.walk(path, _ => true) } else { [] })
  Map.of(entries, entry => (entry.name, read_file("{path}/{entry.name}") else "folder"))
}

// Its path starts at the suite's folder.
pub data SavedPage { path: Text, html: Text }

pub data SavedPair { page: SavedPage, twin: SavedPage, viewport_width: Int, viewport_height: Int }

// The pairs that a suite's manifest lists. Their pages have to be there.
pub fn saved_pairs(suite: Str) -> List<SavedPair> {
  listed = json.parse(contents(suite + "/manifest.json"))
  listed.at("tests").items().map(entry => SavedPair {
    page: saved_page(suite, entry.at("test").text()),
    twin: saved_page(suite, entry.at("reference").text()),
    viewport_width: entry.at("viewport_width").int(),
    viewport_height: entry.at("viewport_height").int(),
  })
}

fn saved_page(suite: Str, path: Str) -> SavedPage {
  SavedPage { path, html: contents(suite + "/" + path) }
}
