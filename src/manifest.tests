import random
import ./colors { Color }
import ./drops { Dropped, Tally }
import ./pairs { pair_up }
import ./rows { BoxStyle, Row }
import ./scenario_file
import ./suite { Test }

const rigid = BoxStyle { color: Color.named(:blue), width: 70, shrink: 0 }
const crowded = Row { width: 100, gap: 5, boxes: [rigid, rigid] }

// Its picture is 100 by 85.
fn two_lines() -> Test {
  Test { name: "tall-1", pair: pair_up(Row { ..crowded, wrap: :wrap }, :wrap) }
}

// Its picture is 145 by 40, and sticks out to the left.
fn overflowing() -> Test {
  Test { name: "wide-1", pair: pair_up(Row { ..crowded, text_direction: :rtl }, :text_direction) }
}

fn sample() -> Text {
  encode([
    Group {
      name: "tall",
      target: :wrap,
      tests: [two_lines()],
      dropped: Tally { counts: [2, 3, 4, 5] },
    },
    Group { name: "wide", target: :text_direction, tests: [overflowing()] },
  ])
}

// This was written by hand. Each viewport is its picture with 8 pixels on every side. The checksum
// came from another program's SHA-256, of the files' names as a sorted JSON list with no spaces.
const expected: [u8] = embed "golden/manifest.json"

test "a runner is given each pair, its whole viewport and each scenario's counts" {
  expect sample() == expected.utf8()
}

test "every reason for dropping a case has its count" {
  reason = each(Dropped.all)
  var group = Group { name: "a", target: :gap }
  group.dropped.add(reason)
  expect json.parse(encode([group])).at("scenarios").item(0).at("dropped_{reason.name}").int() == 1
}

test "a manifest answers for the files that it names, and only if it's ours" {
  expect listed_files(sample()) == Set.of<Text>([
    "manifest.json", "index.html", "tests/tall-1.html", "tests/tall-1-ref.html",
    "tests/wide-1.html", "tests/wide-1-ref.html",
  ])
  expect listed_files(sample().replace("flexpairs", "another")) is none
  expect listed_files(sample().first_bytes(200)) is none
}

test "a manifest that has no count of disputed or too large cases is still ours" {
  var earlier = sample()
  for (reason, count) in [("disputed", 5), ("too_large", 4)] {
    for written in [count, 0] {
      earlier = earlier.replace(",\n      \"dropped_{reason}\": {written}", "")
    }

    expect not earlier.contains(reason)
    expect listed_files(earlier) is some(files) and files == listed_files(sample())
  }
}

// A name that someone might give a file of their own. Some look just like the ones that we give.
fn some_name(edit rng: random.Rng) -> Text {
  ["mine", "tall-2", "tall-1-copy", "tall-38fbd6baa8b2d5d2", "page-2", ""][rng.below(6)]
}

// Makes one change that a person or their script might, and keeps the counts in step with it.
fn Manifest.edit_by_hand(edit self, edit rng: random.Rng) {
  name = some_name(edit rng)
  at = rng.below(@tests.size)
  match rng.below(6) {
    0 => {
      @tests.push(TestEntry {
        ..@tests[at],
        name,
        test: "tests/{name}.html",
        reference: "tests/{name}-ref.html",
      })

      @scenarios[0].kept += 1
      @scenarios[0].combinations += 1
    }
    1 => @tests[at].test = "tests/{name}.html"
    2 => @tests[at].reference = "tests/{name}-ref.html"
    3 => @gallery.push("{name}.html")
    4 => @gallery[0] = "{name}.html"
    else => @tests.reverse()
  }
}

test "however it's edited, a manifest answers for no file that its run didn't write" (seed: u64) {
  var rng = random.new(seed), edited = json.decode<Manifest>(sample())
  written = listed_files(sample()) else panic("a manifest that's just been written is ours")
  for _ in 0..=rng.below(4) { edited.edit_by_hand(edit rng) }

  if listed_files(json.encode(edited)) is some(files) { expect written.has_all(files) }
}

// A manifest as a real run writes it, with names that are hashes and two gallery pages.
fn generated() -> Text {
  source = `{"scenarios": [{"name": "tall", "target": "grow", "width": {"from": 1, "to": 51}, `
    + `"boxes": [{"width": 0, "grow": 1}]}]}`
  encode([suite.expand(scenario_file.parse(source)[0])])
}

test "taking out or blanking a part never makes a manifest answer for my file" (seed: u64) {
  original = generated()
  var rng = random.new(seed), edited = json.decode<Manifest>(original)
  written = listed_files(original) else panic("a manifest that's just been written is ours")
  for _ in 0..=rng.below(2) { edited.edit_by_hand(edit rng) }

  document = json.parse(json.encode(edited))
  for part in document.root().entries() {
    for blank in [none, some("null"), some(`""`), some("[]")] {
      var tree = document.tree()
      _ = tree.remove(part.name)
      if blank is some(value) { _ = tree.put(part.name, json.parse(value).tree()) }
      if listed_files(tree.json()) is some(files) { expect written.has_all(files) }
    }
  }
}

test "a manifest that still lists the same files is still ours" {
  var edited = json.decode<Manifest>(sample())
  edited.tests.reverse()
  edited.tests[0].viewport_width = 800
  expect listed_files(json.encode(edited)) == listed_files(sample())
}

test "a manifest with no checksum answers for nothing, even if it's otherwise as a run wrote it" {
  var early = json.parse(generated()).tree()
  expect listed_files(early.json()) is not none
  expect early.remove("file_list_checksum") is not none
  expect listed_files(early.json()) is none
}
