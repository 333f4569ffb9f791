// Works out a row's number by undoing each `pick`. Throughout, `rest` is the number that the digits
// of the later picks make.
part of scenario

spec fn number_with<T: Exact + Equal>(values: [T], value: T, rest: Int) -> Int {
  claim if values.size > 0 and rest >= 0 { result >= 0 and result / values.size == rest }
  claim if values.has(value) and rest >= 0 { values.get(result % values.size) == value }

  (values.find(value) else 0) + values.size * rest
}

spec fn BoxChoices.number(self, box: BoxStyle, rest: Int) -> Int {
  var number = number_with(@align_self.values, box.align_self, rest)
  number = number_with(@height.values, box.height, number)
  number = number_with(@max_width.values, box.max_width, number)
  number = number_with(@min_width.values, box.min_width, number)
  number = number_with(@shrink.values, box.shrink, number)
  number = number_with(@grow.values, box.grow, number)
  number_with(@width.values, box.width, number)
}

spec fn boxes_number(from: [BoxChoices], boxes: [BoxStyle], rest: Int) -> Int {
  claim if rest >= 0 { result >= 0 }

  last = from.size - 1
  if last < 0 or boxes.size != from.size { return rest }
  boxes_number(from[..last], boxes[..last], from[last].number(boxes[last], rest))
}

spec fn Scenario.frame_number(self, row: Row, rest: Int) -> Int {
  var number = number_with(@align_items.values, row.align_items, rest)
  number = number_with(@align_content.values, row.align_content, number)
  number = number_with(@justify_content.values, row.justify_content, number)
  number = number_with(@height.values, row.height, number)
  number = number_with(@text_direction.values, row.text_direction, number)
  number = number_with(@direction.values, row.direction, number)
  number = number_with(@wrap.values, row.wrap, number)
  number = number_with(@gap.values, row.gap, number)
  number_with(@width.values, row.width, number)
}

pub spec fn Scenario.number_of(self, row: Row) -> Int {
  opaque
  @frame_number(row, boxes_number(@boxes, row.boxes, 0))
}

proof fn digit_is_bounded<T: Exact + Equal>(values: [T], value: T, rest: Int, count: Int) {
  require values.size > 0, 0 <= rest < count
  claim number_with(values, value, rest) < values.size * count
}

proof fn box_number_splits(from: BoxChoices, box: BoxStyle, rest: Int) {
  claim from.number(box, rest) == from.number(box, 0) + from.combinations() * rest
  claim 0 <= from.number(box, 0) < from.combinations()

  // Each digit multiplies the bound by its base. The prover needs help with the fourth.
  max_width = number_with(from.max_width.values, box.max_width, 0)
  max_width_count = from.max_width.values.size
  min_width = number_with(from.min_width.values, box.min_width, max_width)
  min_width_count = from.min_width.values.size * max_width_count
  shrink = number_with(from.shrink.values, box.shrink, min_width)
  shrink_count = from.shrink.values.size * min_width_count
  digit_is_bounded(from.grow.values, box.grow, shrink, shrink_count)
}

proof fn frame_number_splits(from: Scenario, row: Row, rest: Int) {
  claim from.frame_number(row, rest) == from.frame_number(row, 0) + from.frame_combinations() * rest
  claim 0 <= from.frame_number(row, 0) < from.frame_combinations()

  // This goes as it does for a box.
  text_direction = number_with(from.text_direction.values, row.text_direction, 0)
  text_direction_count = from.text_direction.values.size
  direction = number_with(from.direction.values, row.direction, text_direction)
  direction_count = from.direction.values.size * text_direction_count
  wrap = number_with(from.wrap.values, row.wrap, direction)
  wrap_count = from.wrap.values.size * direction_count
  digit_is_bounded(from.gap.values, row.gap, wrap, wrap_count)
}

proof fn boxes_number_splits(from: [BoxChoices], boxes: [BoxStyle], rest: Int) {
  claim if boxes.size == from.size {
    boxes_number(from, boxes, rest) == boxes_number(from, boxes, 0) + box_combinations(from) * rest
  }

  claim 0 <= boxes_number(from, boxes, 0) < box_combinations(from)

  last = from.size - 1
  if last >= 0 and boxes.size == from.size {
    box_number_splits(from[last], boxes[last], rest)
    boxes_number_splits(from[..last], boxes[..last], from[last].number(boxes[last], rest))
    boxes_number_splits(from[..last], boxes[..last], from[last].number(boxes[last], 0))
  }
}

// A number below the count has no digits left once every value is picked.
proof fn no_digits_are_left(from: Scenario, row: Row, rest: Size, number: Size) {
  require row.boxes.size == from.boxes.size
  require number == from.frame_number(row, boxes_number(from.boxes, row.boxes, rest))
  claim if number < from.combinations() { from.number_of(row) == number }

  boxes_number_splits(from.boxes, row.boxes, rest)
  frame_number_splits(from, row, boxes_number(from.boxes, row.boxes, rest))
}

proof fn boxes_numbers_differ(
  from: [BoxChoices],
  a: [BoxStyle],
  rest_a: Int,
  b: [BoxStyle],
  rest_b: Int,
) {
  require offer_boxes(from, a), offer_boxes(from, b), rest_a >= 0, rest_b >= 0
  claim if boxes_number(from, a, rest_a) == boxes_number(from, b, rest_b) {
    a == b and rest_a == rest_b
  }

  last = from.size - 1
  if last >= 0 {
    boxes_numbers_differ(
      from[..last],
      a[..last],
      from[last].number(a[last], rest_a),
      b[..last],
      from[last].number(b[last], rest_b),
    )
  }
}

spec fn product(sizes: [Size]) -> Int {
  last = sizes.last() else return 1
  product(sizes[..sizes.size - 1]) * last
}

proof fn product_only_grows(sizes: [Size], count: Int) {
  require every size in sizes { size >= 1 }
  require 0 <= count <= sizes.size
  claim 1 <= product(sizes[..count]) <= product(sizes)

  if sizes.size > 0 {
    product_only_grows(sizes[..sizes.size - 1], min(count, sizes.size - 1))
  }
}
