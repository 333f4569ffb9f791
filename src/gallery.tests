import html
import ./colors { Color }
import ./drops { Tally }
import ./pairs { pair_up }
import ./rows { BoxStyle, Row }
import ./scenario { Name }

fn group_of(name: Name, count: Size) -> Group {
  pair = pair_up(
    Row { width: 30, boxes: [BoxStyle { color: Color.named(:blue), width: 0, grow: 1 }] },
    :grow,
  )
  Group {
    name,
    target: :grow,
    tests: List.filled_by(count, at => Test { name: "{name}-{at}", pair }),
  }
}

fn attributes(source: Html, tag_name: Str, attribute: Str) -> List<Text> {
  var values = List<Text>()
  for token in html.tokens(source.text()) {
    if token is :start(tag) and tag.name == tag_name and tag.get(attribute) is some(value) {
      values.push(value)
    }
  }

  values
}

test "every test is shown once, beside its twin, however the pages fall" {
  groups = [group_of("a", each(0, 1, 50, 51)), group_of("b", 0), group_of("c", each(0, 49, 100))]
  var shown = List<Text>(), expected = List<Text>()
  for index in 0..page_count(groups) {
    frames = attributes(page(groups, index), "iframe", "src")
    expect frames.size <= 100 and (index == 0 or frames.size > 0)
    shown.append(frames)
  }

  for kept in groups.flat_map(group => group.tests) {
    expected.push("./tests/{kept.name}.html")
    expected.push("./tests/{kept.name}-ref.html")
  }

  expect shown == expected
}

test "both frames of a pair are large enough for its whole picture" {
  rigid = BoxStyle { color: Color.named(:blue), width: 70, shrink: 0 }
  row = Row { width: 100, gap: 5, boxes: [rigid, rigid] }
  tests: List<Test> = [
    Test { name: "two-lines", pair: pair_up(Row { ..row, wrap: :wrap }, :gap) },  // 100 by 85
    // 145 by 40
    Test {
      name: "overflows",
      pair: pair_up(Row { ..row, text_direction: each(:ltr, :rtl) }, :gap),
    },
  ]

  // There's a margin of 8 pixels on each side.
  shown = page([Group { name: "a", target: :gap, tests }], 0)
  expect attributes(shown, "iframe", "width") == ["116", "116", "161", "161"]
  expect attributes(shown, "iframe", "height") == ["101", "101", "56", "56"]
}

// The text that directly follows each opening tag of this kind.
fn texts(source: Html, tag_name: Str) -> List<Text> {
  var found = List<Text>(), is_wanted = false
  for token in html.tokens(source.text()) {
    if is_wanted and token is :text(text) { found.push(text.words().list().join(" ")) }
    is_wanted = token is :start(tag) and tag.name == tag_name
  }

  found
}

test "the counts, the values and the pictures are under the right labels" {
  boxes: List<BoxStyle> = [
    BoxStyle { color: Color.named(:blue), width: 20 },
    BoxStyle { color: Color.named(:pink), width: 0, grow: 1 },
  ]
  pair =
    pair_up(Row { width: 90, gap: 4, wrap: :wrap, text_direction: :rtl, boxes }, :text_direction)
  group = Group {
    name: "a",
    target: :text_direction,
    tests: [Test { name: "a-0", pair }],
    dropped: Tally { counts: [2, 3, 4, 5] },
  }

  shown = page([group], 0)
  expect texts(shown, "th")[1..] == [
    "Target",
    "Kept",
    "Dropped: between pixels",
    "Dropped: picture unchanged",
    "Dropped: too large",
    "Dropped: disputed",
  ]
  expect texts(shown, "td") == ["text-direction", "1", "2", "3", "4", "5"]
  expect texts(shown, "p")[1] == "Width 90px, gap 4px, row, wrap, rtl. Expected box widths: 20, 66."
  expect texts(shown, "a")[1..] == ["Flexible layout", "Fixed positions"]
  expect attributes(shown, "a", "href")[1..] == ["./tests/a-0.html", "./tests/a-0-ref.html"]
}

test "a caption gives each height and alignment that isn't a default" {
  plain = BoxStyle { color: Color.named(:blue), width: 20 }
  row = Row {
    width: 90,
    gap: 4,
    height: 40,
    justify_content: :space_between,
    align_content: :flex_end,
    align_items: :center,
    boxes: [
      BoxStyle { ..plain, height: 70 },
      plain,
      BoxStyle { ..plain, height: none, align_self: :stretch },
    ],
  }

  kept = Test { name: "a-0", pair: pair_up(Row { ..row, direction: :row_reverse }, :direction) }
  shown = page([Group { name: "a", target: :direction, tests: [kept] }], 0)
  expect texts(shown, "p")[1]
    == "Width 90px, gap 4px, row-reverse, nowrap, ltr, height 40px, "
      + "justify-content space-between, align-content flex-end, align-items center. "
      + "Box 1: height 70px. Box 3: height auto, align-self stretch. Expected box widths: 20, 20, 20."
  expect attributes(shown, "iframe", "height") == ["86", "86"]
}

test "links lead to each scenario's first test, and from page to page" {
  groups = [group_of("a", 50), group_of("b", 0), group_of("c", 51)]
  expect attributes(page(groups, 0), "a", "href")[..3]
    == ["./index.html#a-0", "./page-2.html#c-0", "./page-2.html"]
  expect attributes(page(groups, 1), "a", "href")[..2] == ["./index.html", "./page-3.html"]
  expect attributes(page(groups, 1), "section", "id")[0] == "c-0"
  expect not page(groups, 2).text().contains("Next")
}
