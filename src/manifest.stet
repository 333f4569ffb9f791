// The list of a suite's tests, for a test runner. Its paths start at the suite's folder.
import json { Json }
import ./gallery
import ./pages { tests_folder }
import ./suite { Group }

pub const file_name = "manifest.json"
const generator = "flexpairs"

data Manifest is Json {
  generator: Text,
  gallery: List<Text>,
  scenarios: List<ScenarioEntry>,
  tests: List<TestEntry>,
}

data ScenarioEntry {
  name: Text,
  target: Text,
  combinations: Int,
  kept: Int,
  dropped_between_pixels: Int,
  dropped_picture_unchanged: Int,
}

data TestEntry {
  name: Text,
  scenario: Text,
  test: Text,
  reference: Text,
  viewport_width: Int,
  viewport_height: Int,
}

pub fn encode(groups: [Group]) -> Text {
  scenarios = groups.map(group => ScenarioEntry {
    name: group.name,
    target: group.target.word,
    combinations: group.combinations(),
    kept: group.tests.size,
    dropped_between_pixels: group.between_pixels,
    dropped_picture_unchanged: group.picture_unchanged,
  })

  tests = groups.flat_map(group => group.tests.map(kept => {
    window = pages.viewport(kept.pair.twin)
    TestEntry {
      name: kept.name,
      scenario: group.name,
      test: "{tests_folder}/{kept.page_file()}",
      reference: "{tests_folder}/{kept.twin_file()}",
      viewport_width: window.width,
      viewport_height: window.height,
    }
  }))

  gallery_files = List.filled_by(gallery.page_count(groups), index => gallery.file_name(index))
  json.pretty(json.encode(Manifest { generator, gallery: gallery_files, scenarios, tests })) + "\n"
}

// The files that the run which saved this manifest wrote, or none if it isn't one of our manifests.
pub fn listed_files(source: [u8]) -> Set<Text>? {
  saved = try json.try_decode<Manifest>(try source.utf8())
  if saved.generator != generator { return none }

  var files = Set.of(saved.gallery)
  files.add(file_name)
  for entry in saved.tests {
    files.add(entry.test)
    files.add(entry.reference)
  }

  files
}
