import ./pairs { pair_up }
import ./rows { BoxStyle, Row }
import ./suite { Test }

const rigid = BoxStyle { color: :blue, width: 70, shrink: 0 }
const crowded = Row { width: 100, gap: 5, boxes: [rigid, rigid] }

// Its picture is 100 by 85.
fn two_lines() -> Test {
  Test { name: "tall-1", pair: pair_up(Row { ..crowded, wrap: :wrap }, :wrap) }
}

// Its picture is 145 by 40, and sticks out to the left.
fn overflowing() -> Test {
  Test { name: "wide-1", pair: pair_up(Row { ..crowded, text_direction: :rtl }, :text_direction) }
}

fn sample() -> Text {
  encode([
    Group {
      name: "tall",
      target: :wrap,
      tests: [two_lines()],
      between_pixels: 2,
      picture_unchanged: 3,
    },
    Group { name: "wide", target: :text_direction, tests: [overflowing()] },
  ])
}

// This was written by hand. Each viewport is its picture with 8 pixels on every side.
const expected: [u8] = embed "golden/manifest.json"

test "a runner is given each pair, its whole viewport and each scenario's counts" {
  expect sample() == expected.utf8()
}

test "a manifest answers for the files that it names, and only if it's ours" {
  expect listed_files(sample()) == Set.of<Text>([
    "manifest.json", "index.html", "tests/tall-1.html", "tests/tall-1-ref.html",
    "tests/wide-1.html", "tests/wide-1-ref.html",
  ])
  expect listed_files(sample().replace("flexpairs", "another")) is none
  expect listed_files(sample().first_bytes(200)) is none
}
