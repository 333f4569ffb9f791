fn with_boxes(box_count: Size) -> Scenario {
  box = BoxChoices {
    color: Color.named(:blue),
    width: choices<Amount>([10, 11]),
    grow: choices<Amount>([20, 21]),
    shrink: choices<Amount>([30, 31]),
    min_width: choices<Amount>([40, 41]),
    max_width: choices<Amount?>([50, none]),
    height: choices<Amount?>([40]),
    align_self: choices<Alignment?>([none]),
  }

  Scenario {
    name: "sample",
    target: :grow,
    width: choices<Amount>([100, 200, 100]),
    gap: choices<Amount>([0, 5]),
    wrap: choices(Wrap.all),
    direction: choices(Direction.all),
    text_direction: choices(TextDirection.all),
    height: choices<Amount?>([none]),
    justify_content: choices<Justification>([:flex_start]),
    align_content: choices<Distribution>([:stretch]),
    align_items: choices<Alignment>([:stretch]),
    boxes: List.filled(box_count, box),
  }
}

test "every combination comes up exactly once" {
  sample = with_boxes(2)
  count = 48 * 32 * 32
  expect sample.count() == count

  var seen = Set<Row>()
  for number in 0..count {
    row = sample.row(number)
    expect row.width is 100 | 200 and row.gap is 0 | 5 and row.boxes.size == 2
    for box in row.boxes {
      expect box.width is 10 | 11 and box.grow is 20 | 21 and box.shrink is 30 | 31
      expect box.min_width is 40 | 41
        and box.max_width is some(50) | none
        and box.color == Color.named(:blue)
    }

    seen.add(row)
  }

  expect seen.size == count
}

test "a count that's too large is none" { expect with_boxes(20).count() is none }

test "a name is safe as a file's name" {
  expect is_name("grow-2")
  expect not is_name(each("", "Grow", "../x", "a/b", "-a", "a b", "é"))
}
