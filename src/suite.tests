import random
import ./model
import ./scenario_file

fn halves(widths: Str) -> Group {
  source =
    `{"scenarios": [{"name": "halves", "target": "grow", "width": WIDTHS, "boxes": [BOX, BOX]}]}`
  box = `{"width": 50, "grow": 1}`
  expand(scenario_file.parse(source.replace("WIDTHS", widths).replace("BOX", box))[0])
}

test "each combination is kept, or counted under the reason that it was dropped" {
  group = halves(`{"from": 100, "to": 105}`)
  expect group.tests.map(kept => kept.pair.row.width) == [102, 104]
  expect group.between_pixels == 3 and group.picture_unchanged == 1 and group.combinations() == 6
}

test "a test keeps its name when its scenario's choices are widened or reordered" {
  group = halves(each("200", "[300, 200]", `{"from": 0, "to": 200}`))

  // This hash came from sha256sum. If it changes, so does every name that testers have recorded.
  expect group.tests.last()?.name == "halves-38fbd6baa8b2d5d2"
}

test "different rows have different names" {
  var rng = random.new(1), row_by_name = Map<Text, Row>()
  for _ in 0..20_000 {
    row = model.random_row(edit rng)
    expect row_by_name.get_or_insert(test_name("a", row), row) == row
  }
}
