// The list of a suite's tests, for a test runner. Its paths start at the suite's folder.
import codec
import json { Json }
import sha256
import ./gallery
import ./pages { tests_folder }
import ./suite { Group }
import ./viewports { viewport }

pub const file_name = "manifest.json"
const generator = "flexpairs"

data Manifest is Json {
  generator: Text,
  gallery: List<Text>,
  scenarios: List<ScenarioEntry>,
  tests: List<TestEntry>,
  file_list_checksum: Text,
}

// These names are the file's keys, so each reason for dropping a case has its own field.
data ScenarioEntry {
  name: Text,
  target: Text,
  combinations: Int,
  kept: Int,
  dropped_between_pixels: Int,
  dropped_picture_unchanged: Int,
  dropped_too_large: Int = 0,  // Early versions didn't write this.
  dropped_disputed: Int = 0,   // Nor this.
}

data TestEntry {
  name: Text,
  scenario: Text,
  test: Text,
  reference: Text,
  viewport_width: Int,
  viewport_height: Int,
}

pub fn encode(groups: [Group]) -> Text {
  scenarios = groups.map(group => ScenarioEntry {
    name: group.name,
    target: group.target.word,
    combinations: group.combinations(),
    kept: group.tests.size,
    dropped_between_pixels: group.dropped.count(:between_pixels),
    dropped_picture_unchanged: group.dropped.count(:picture_unchanged),
    dropped_too_large: group.dropped.count(:too_large),
    dropped_disputed: group.dropped.count(:disputed),
  })

  tests = groups.flat_map(group => group.tests.map(kept => {
    window = viewport(kept.pair.twin)
    TestEntry {
      name: kept.name,
      scenario: group.name,
      test: "{tests_folder}/{kept.page_file()}",
      reference: "{tests_folder}/{kept.twin_file()}",
      viewport_width: window.width,
      viewport_height: window.height,
    }
  }))

  gallery_files = List.filled_by(gallery.page_count(groups), index => gallery.file_name(index))
  var manifest = Manifest {
    generator,
    gallery: gallery_files,
    scenarios,
    tests,
    file_list_checksum: "",
  }

  manifest.file_list_checksum = checksum(manifest.files())
  json.pretty(json.encode(manifest)) + "\n"
}

// The files that the run which saved this manifest wrote. It's none if this isn't one of our
// manifests, or if someone has changed which files it lists, since they may have added their own.
pub fn listed_files(source: [u8]) -> Set<Text>? {
  saved = try json.try_decode<Manifest>(try source.utf8())
  if saved.generator != generator { return none }

  files = saved.files()
  if saved.file_list_checksum == checksum(files) { files } else { none }
}

fn Manifest.files(self) -> Set<Text> {
  var files = Set.of(@gallery)
  files.add(file_name)
  for entry in @tests {
    files.add(entry.test)
    files.add(entry.reference)
  }

  files
}

fn checksum(files: Set<Text>) -> Text {
  codec.hex(sha256.sha256(json.encode(files.keys().sorted())))
}
