// A scenario is a row with several choices for each value. Each combination of them is a case.
import ./colors { Color }
import ./features { Feature }
import ./rows {
  Alignment, Amount, BoxStyle, Direction, Distribution, Justification, Row, TextDirection, Wrap,
}

part combinations, proofs/scenario

pub type Choices<T: Key + Copy> { pub readonly values: List<T> } where values.size > 0
  claim every later in 0..@values.size {
    every earlier in 0..later { @values[earlier] != @values[later] }
  }

// A value that's listed twice counts once, or the same case would be made twice.
pub fn choices<T: Key + Copy>(values: [T]) -> Choices<T> {
  require values.size > 0
  claim every value: T { result.values.has(value) == values.has(value) }

  Choices { values: Set.of(values).keys() }
}

// A combination's number has a digit for each set of choices, in the base of that set's size. This
// removes the last digit, and returns the value that it stands for.
fn pick<T: Key + Copy>(from: Choices<T>, edit number: Size) -> T {
  claim from.values.has(result) and old number == number_with(from.values, result, number)

  if from.values.size == 1 { return from.values[0] }  // This saves a slow division.
  digit = number % from.values.size
  number /= from.values.size
  from.values[digit]
}

pub data BoxChoices {
  color: Color,
  width: Choices<Amount>,
  grow: Choices<Amount>,
  shrink: Choices<Amount>,
  min_width: Choices<Amount>,
  max_width: Choices<Amount?>,
  height: Choices<Amount?>,
  align_self: Choices<Alignment?>,
}

fn BoxChoices.sizes(self) -> List<Size> {
  claim product(result) == @combinations() and every size in result { size >= 1 }

  [
    @width.values.size,
    @grow.values.size,
    @shrink.values.size,
    @min_width.values.size,
    @max_width.values.size,
    @height.values.size,
    @align_self.values.size,
  ]
}

fn BoxChoices.pick_style(self, edit number: Size) -> BoxStyle {
  claim @offers(result) and old number == @number(result, number)

  BoxStyle {
    color: @color,
    width: pick(@width, edit number),
    grow: pick(@grow, edit number),
    shrink: pick(@shrink, edit number),
    min_width: pick(@min_width, edit number),
    max_width: pick(@max_width, edit number),
    height: pick(@height, edit number),
    align_self: pick(@align_self, edit number),
  }
}

// A name goes into file names and addresses, on systems that ignore case too.
pub type Name = Text where it.size <= max_name_size and is_name(it)

// With a hash and -ref.html after it, this fills the 255 bytes that a file's name may have.
pub const max_name_size = 229

pub fn is_name(text: Str) -> Bool {
  text.get(0) is some('a'..='z') and text.bytes.all(byte => byte is 'a'..='z' | '0'..='9' | '-')
}

pub data Scenario {
  name: Name,
  target: Feature,
  width: Choices<Amount>,
  gap: Choices<Amount>,
  wrap: Choices<Wrap>,
  direction: Choices<Direction>,
  text_direction: Choices<TextDirection>,
  height: Choices<Amount?>,
  justify_content: Choices<Justification>,
  align_content: Choices<Distribution>,
  align_items: Choices<Alignment>,
  boxes: List<BoxChoices>,
}

fn Scenario.frame_sizes(self) -> List<Size> {
  claim product(result) == @frame_combinations() and every size in result { size >= 1 }

  [
    @width.values.size,
    @gap.values.size,
    @wrap.values.size,
    @direction.values.size,
    @text_direction.values.size,
    @height.values.size,
    @justify_content.values.size,
    @align_content.values.size,
    @align_items.values.size,
  ]
}

// How many combinations there are, or none if that doesn't fit in a Size.
pub fn Scenario.count(self) -> Size? {
  claim if result is some(total) { total == @combinations() } else { @combinations() > 1 << 56 }

  var sizes = @frame_sizes()
  for at, box in @boxes {
    invariant product(sizes) == @frame_combinations() * box_combinations(@boxes[..at])

    more = box.sizes()
    proof product_of_join(sizes, more)
    sizes.append(more)
  }

  var count: Size = 1
  for at, size in sizes {
    invariant count == product(sizes[..at])

    proof product_only_grows(sizes, at + 1)
    count = try Size.of(try count.checked_mul(size))
  }

  count
}

// The combination with this number, which runs from 0 up to the count.
pub fn Scenario.row(self, number: Size) -> Row {
  claim @offers(result)
  claim if number < @combinations() { @number_of(result) == number }

  var rest: Size = number
  frame = Row {
    width: pick(@width, edit rest),
    gap: pick(@gap, edit rest),
    wrap: pick(@wrap, edit rest),
    direction: pick(@direction, edit rest),
    text_direction: pick(@text_direction, edit rest),
    height: pick(@height, edit rest),
    justify_content: pick(@justify_content, edit rest),
    align_content: pick(@align_content, edit rest),
    align_items: pick(@align_items, edit rest),
    boxes: [],
  }

  spec for_boxes = rest
  var boxes = List<BoxStyle>()
  boxes.reserve(@boxes.size)
  for at, box in @boxes {
    invariant for_boxes == boxes_number(@boxes[..at], boxes, rest)

    boxes.push(box.pick_style(edit rest))
  }

  row = Row { ..frame, boxes }
  proof no_digits_are_left(self, row, rest, number)
  row
}
