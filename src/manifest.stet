// The list of a suite's tests, for a test runner. Its paths start at the suite's folder.
import json { Json }
import ./pages
import ./suite { Group }

pub const file_name = "manifest.json"
pub const tests_folder = "tests"

data Manifest is Json { generator: Text, scenarios: List<ScenarioEntry>, tests: List<TestEntry> }

data ScenarioEntry {
  name: Text,
  target: Text,
  combinations: Int,
  kept: Int,
  dropped_between_pixels: Int,
  dropped_picture_unchanged: Int,
}

data TestEntry {
  name: Text,
  scenario: Text,
  test: Text,
  reference: Text,
  viewport_width: Int,
  viewport_height: Int,
}

pub fn encode(groups: [Group]) -> Text {
  scenarios = groups.map(group => ScenarioEntry {
    name: group.name,
    target: group.target.word,
    combinations: group.combinations(),
    kept: group.tests.size,
    dropped_between_pixels: group.between_pixels,
    dropped_picture_unchanged: group.picture_unchanged,
  })

  tests = groups.flat_map(group => group.tests.map(kept => {
    window = pages.viewport(kept.pair.twin)
    TestEntry {
      name: kept.name,
      scenario: group.name,
      test: "{tests_folder}/{kept.page_file()}",
      reference: "{tests_folder}/{kept.twin_file()}",
      viewport_width: window.width,
      viewport_height: window.height,
    }
  }))

  json.pretty(json.encode(Manifest { generator: "flexpairs", scenarios, tests })) + "\n"
}
