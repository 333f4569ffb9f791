// Which rows a scenario asks for, and that each of them has exactly one number.
part of scenario

pub spec fn BoxChoices.offers(self, box: BoxStyle) -> Bool {
  box.color == @color
    and @width.values.has(box.width)
    and @grow.values.has(box.grow)
    and @shrink.values.has(box.shrink)
    and @min_width.values.has(box.min_width)
    and @max_width.values.has(box.max_width)
    and @height.values.has(box.height)
    and @align_self.values.has(box.align_self)
}

pub spec fn offer_boxes(from: [BoxChoices], boxes: [BoxStyle]) -> Bool {
  boxes.size == from.size and every at, box in boxes { from[at].offers(box) }
}

// Whether the row is one of the combinations: each of its values is among the choices.
pub spec fn Scenario.offers(self, row: Row) -> Bool {
  @width.values.has(row.width)
    and @gap.values.has(row.gap)
    and @wrap.values.has(row.wrap)
    and @direction.values.has(row.direction)
    and @text_direction.values.has(row.text_direction)
    and @height.values.has(row.height)
    and @justify_content.values.has(row.justify_content)
    and @align_content.values.has(row.align_content)
    and @align_items.values.has(row.align_items)
    and offer_boxes(@boxes, row.boxes)
}

pub spec fn BoxChoices.combinations(self) -> Int {
  claim result >= 1

  @width.values.size * @grow.values.size * @shrink.values.size * @min_width.values.size
    * @max_width.values.size * @height.values.size * @align_self.values.size
}

pub spec fn box_combinations(boxes: [BoxChoices]) -> Int {
  claim result >= 1

  last = boxes.last() else return 1
  box_combinations(boxes[..boxes.size - 1]) * last.combinations()
}

pub spec fn Scenario.alignment_combinations(self) -> Int {
  opaque

  claim result >= 1

  @height.values.size * @justify_content.values.size * @align_content.values.size
    * @align_items.values.size
}

pub spec fn Scenario.frame_combinations(self) -> Int {
  claim result >= 1

  @width.values.size * @gap.values.size * @wrap.values.size * @direction.values.size
    * @text_direction.values.size * @alignment_combinations()
}

pub spec fn Scenario.combinations(self) -> Int { @frame_combinations() * box_combinations(@boxes) }

// Every combination has a number below the count, so none is left out.
pub proof fn number_is_below_count(from: Scenario, row: Row) {
  claim 0 <= from.number_of(row) < from.combinations()

  boxes_number_splits(from.boxes, row.boxes, 0)
  frame_number_splits(from, row, boxes_number(from.boxes, row.boxes, 0))
}

// No two combinations have the same number.
pub proof fn numbers_differ(from: Scenario, a: Row, b: Row) {
  require from.offers(a), from.offers(b)
  claim if from.number_of(a) == from.number_of(b) { a == b }

  boxes_numbers_differ(from.boxes, a.boxes, 0, b.boxes, 0)
}

// So as the numbers run from 0 up to the count, each combination comes up exactly once.
pub proof fn comes_up_at_its_number(from: Scenario, row: Row, number: Size) {
  require from.offers(row), number < from.combinations()
  claim (from.row(number) == row) == (number == from.number_of(row))

  if from.row(number) returns made { numbers_differ(from, made, row) }
}
