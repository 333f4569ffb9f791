import html
import ./pairs { pair_up }
import ./rows { BoxStyle, Row }
import ./scenario { Name }

fn group_of(name: Name, count: Size) -> Group {
  pair = pair_up(Row { width: 30, boxes: [BoxStyle { color: :blue, width: 0, grow: 1 }] }, :grow)
  Group {
    name,
    target: :grow,
    tests: List.filled_by(count, at => Test { name: "{name}-{at}", pair }),
  }
}

fn attributes(source: Html, tag_name: Str, attribute: Str) -> List<Text> {
  var values = List<Text>()
  for token in html.tokens(source.text()) {
    if token is :start(tag) and tag.name == tag_name and tag.get(attribute) is some(value) {
      values.push(value)
    }
  }

  values
}

test "every test is shown once, beside its twin, however the pages fall" {
  groups = [group_of("a", each(0, 1, 50, 51)), group_of("b", 0), group_of("c", each(0, 49, 100))]
  var shown = List<Text>(), expected = List<Text>()
  for index in 0..page_count(groups) {
    frames = attributes(page(groups, index), "iframe", "src")
    expect frames.size <= 100 and (index == 0 or frames.size > 0)
    shown.append(frames)
  }

  for kept in groups.flat_map(group => group.tests) {
    expected.push("./tests/{kept.name}.html")
    expected.push("./tests/{kept.name}-ref.html")
  }

  expect shown == expected
}

test "links lead to each scenario's first test, and from page to page" {
  groups = [group_of("a", 50), group_of("b", 0), group_of("c", 51)]
  expect attributes(page(groups, 0), "a", "href")[..3]
    == ["./index.html#a-0", "./page-2.html#c-0", "./page-2.html"]
  expect attributes(page(groups, 1), "a", "href")[..2] == ["./index.html", "./page-3.html"]
  expect attributes(page(groups, 1), "section", "id")[0] == "c-0"
  expect not page(groups, 2).text().contains("Next")
}
