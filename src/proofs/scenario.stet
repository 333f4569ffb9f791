// Works out a row's number by undoing each `pick`. Throughout, `rest` is the number that the digits
// of the later picks make.
part of scenario

spec fn number_with<T: Exact + Equal>(values: [T], value: T, rest: Int) -> Int {
  claim if values.size > 0 and rest >= 0 { result >= 0 and result / values.size == rest }
  claim if values.has(value) and rest >= 0 { values.get(result % values.size) == value }

  (values.find(value) else 0) + values.size * rest
}

spec fn BoxChoices.number(self, box: BoxStyle, rest: Int) -> Int {
  var number = number_with(@align_self.values, box.align_self, rest)
  number = number_with(@height.values, box.height, number)
  number = number_with(@max_width.values, box.max_width, number)
  number = number_with(@min_width.values, box.min_width, number)
  number = number_with(@shrink.values, box.shrink, number)
  number = number_with(@grow.values, box.grow, number)
  number_with(@width.values, box.width, number)
}

spec fn boxes_number(from: [BoxChoices], boxes: [BoxStyle], rest: Int) -> Int {
  claim if rest >= 0 { result >= 0 }

  last = from.size - 1
  if last < 0 or boxes.size != from.size { return rest }
  boxes_number(from[..last], boxes[..last], from[last].number(boxes[last], rest))
}

spec fn Scenario.frame_number(self, row: Row, rest: Int) -> Int {
  var number = number_with(@align_items.values, row.align_items, rest)
  number = number_with(@align_content.values, row.align_content, number)
  number = number_with(@justify_content.values, row.justify_content, number)
  number = number_with(@height.values, row.height, number)
  number = number_with(@text_direction.values, row.text_direction, number)
  number = number_with(@direction.values, row.direction, number)
  number = number_with(@wrap.values, row.wrap, number)
  number = number_with(@gap.values, row.gap, number)
  number_with(@width.values, row.width, number)
}

pub spec fn Scenario.number_of(self, row: Row) -> Int {
  opaque
  @frame_number(row, boxes_number(@boxes, row.boxes, 0))
}

// Some digits, which can make `count` numbers. They make `alone` by themselves, and `number` when
// they follow the digits of a `rest`.
spec data Digits { number: Int, alone: Int, count: Int }

spec fn Digits.split_from(self, rest: Int) -> Bool {
  opaque
  @number == @alone + @count * rest and 0 <= @alone < @count
}

spec fn with_digit<T: Exact + Equal>(values: [T], value: T, digits: Digits, rest: Int) -> Digits {
  claim if values.size > 0 and digits.split_from(rest) { result.split_from(rest) }

  Digits {
    number: number_with(values, value, digits.number),
    alone: number_with(values, value, digits.alone),
    count: values.size * digits.count,
  }
}

spec fn box_digits(from: BoxChoices, box: BoxStyle, rest: Int) -> Digits {
  claim result.count == from.combinations()

  var digits = Digits { number: rest, alone: 0, count: 1 }
  digits = with_digit(from.align_self.values, box.align_self, digits, rest)
  digits = with_digit(from.height.values, box.height, digits, rest)
  digits = with_digit(from.max_width.values, box.max_width, digits, rest)
  digits = with_digit(from.min_width.values, box.min_width, digits, rest)
  digits = with_digit(from.shrink.values, box.shrink, digits, rest)
  digits = with_digit(from.grow.values, box.grow, digits, rest)
  with_digit(from.width.values, box.width, digits, rest)
}

proof fn box_number_splits(from: BoxChoices, box: BoxStyle, rest: Int) {
  claim from.number(box, rest) == from.number(box, 0) + from.combinations() * rest
  claim 0 <= from.number(box, 0) < from.combinations()

  digits = box_digits(from, box, rest)
  prove digits.split_from(rest)
}

// Nine digits are too many for the prover to multiply at once, so the last four have their own
// step.
spec fn alignment_digits(from: Scenario, row: Row, rest: Int) -> Digits {
  claim result.count == from.alignment_combinations()
  claim result.split_from(rest)

  var digits = Digits { number: rest, alone: 0, count: 1 }
  digits = with_digit(from.align_items.values, row.align_items, digits, rest)
  digits = with_digit(from.align_content.values, row.align_content, digits, rest)
  digits = with_digit(from.justify_content.values, row.justify_content, digits, rest)
  with_digit(from.height.values, row.height, digits, rest)
}

spec fn frame_digits(from: Scenario, row: Row, rest: Int) -> Digits {
  claim result.count == from.frame_combinations()

  var digits = alignment_digits(from, row, rest)
  digits = with_digit(from.text_direction.values, row.text_direction, digits, rest)
  digits = with_digit(from.direction.values, row.direction, digits, rest)
  digits = with_digit(from.wrap.values, row.wrap, digits, rest)
  digits = with_digit(from.gap.values, row.gap, digits, rest)
  with_digit(from.width.values, row.width, digits, rest)
}

proof fn frame_number_splits(from: Scenario, row: Row, rest: Int) {
  claim from.frame_number(row, rest) == from.frame_number(row, 0) + from.frame_combinations() * rest
  claim 0 <= from.frame_number(row, 0) < from.frame_combinations()

  digits = frame_digits(from, row, rest)
  prove digits.split_from(rest)
}

proof fn boxes_number_splits(from: [BoxChoices], boxes: [BoxStyle], rest: Int) {
  claim if boxes.size == from.size {
    boxes_number(from, boxes, rest) == boxes_number(from, boxes, 0) + box_combinations(from) * rest
  }

  claim 0 <= boxes_number(from, boxes, 0) < box_combinations(from)

  last = from.size - 1
  if last >= 0 and boxes.size == from.size {
    box_number_splits(from[last], boxes[last], rest)
    boxes_number_splits(from[..last], boxes[..last], from[last].number(boxes[last], rest))
    boxes_number_splits(from[..last], boxes[..last], from[last].number(boxes[last], 0))
  }
}

// A number below the count has no digits left once every value is picked.
proof fn no_digits_are_left(from: Scenario, row: Row, rest: Size, number: Size) {
  require row.boxes.size == from.boxes.size
  require number == from.frame_number(row, boxes_number(from.boxes, row.boxes, rest))
  claim if number < from.combinations() { from.number_of(row) == number }

  boxes_number_splits(from.boxes, row.boxes, rest)
  frame_number_splits(from, row, boxes_number(from.boxes, row.boxes, rest))
}

proof fn boxes_numbers_differ(
  from: [BoxChoices],
  a: [BoxStyle],
  rest_a: Int,
  b: [BoxStyle],
  rest_b: Int,
) {
  require offer_boxes(from, a), offer_boxes(from, b), rest_a >= 0, rest_b >= 0
  claim if boxes_number(from, a, rest_a) == boxes_number(from, b, rest_b) {
    a == b and rest_a == rest_b
  }

  last = from.size - 1
  if last >= 0 {
    boxes_numbers_differ(
      from[..last],
      a[..last],
      from[last].number(a[last], rest_a),
      b[..last],
      from[last].number(b[last], rest_b),
    )
  }
}

spec fn product(sizes: [Size]) -> Int {
  last = sizes.last() else return 1
  product(sizes[..sizes.size - 1]) * last
}

proof fn product_of_join(a: [Size], b: [Size]) {
  claim product(a + b) == product(a) * product(b)

  if b.size > 0 { product_of_join(a, b[..b.size - 1]) }
}

proof fn product_only_grows(sizes: [Size], count: Int) {
  require every size in sizes { size >= 1 }
  require 0 <= count <= sizes.size
  claim 1 <= product(sizes[..count]) <= product(sizes)

  if sizes.size > 0 {
    product_only_grows(sizes[..sizes.size - 1], min(count, sizes.size - 1))
  }
}
