// A scenario is a row with several choices for each value. Each combination of them is a case.
import ./features { Feature }
import ./rows { Amount, BoxStyle, Color, Direction, Row, TextDirection, Wrap }

pub type Choices<T> { pub readonly values: List<T> } where values.size > 0

// A value that's listed twice counts once, or the same case would be made twice.
pub fn choices<T: Key + Copy>(values: [T]) -> Choices<T> {
  require values.size > 0

  Choices { values: Set.of(values).keys() }
}

// A combination's number has a digit for each set of choices, in the base of that set's size. This
// removes the last digit, and returns the value that it stands for.
fn pick<T: Copy>(from: Choices<T>, edit number: Size) -> T {
  digit = number % from.values.size
  number /= from.values.size
  from.values[digit]
}

pub data BoxChoices {
  color: Color,
  width: Choices<Amount>,
  grow: Choices<Amount>,
  shrink: Choices<Amount>,
  min_width: Choices<Amount>,
  max_width: Choices<Amount?>,
}

// A name goes into file names and addresses, on systems that ignore case too.
pub type Name = Text where is_name(it)

pub fn is_name(text: Str) -> Bool {
  text.get(0) is some('a'..='z') and text.bytes.all(byte => byte is 'a'..='z' | '0'..='9' | '-')
}

pub data Scenario {
  name: Name,
  target: Feature,
  width: Choices<Amount>,
  gap: Choices<Amount>,
  wrap: Choices<Wrap>,
  direction: Choices<Direction>,
  text_direction: Choices<TextDirection>,
  boxes: List<BoxChoices>,
}

// How many combinations there are, or none if that doesn't fit in a Size.
pub fn Scenario.count(self) -> Size? {
  var sizes: List<Size> = [@width.values.size, @gap.values.size, @wrap.values.size]
  sizes.extend([@direction.values.size, @text_direction.values.size])
  for box in @boxes {
    sizes.extend([box.width.values.size, box.grow.values.size, box.shrink.values.size])
    sizes.extend([box.min_width.values.size, box.max_width.values.size])
  }

  var count: Size = 1
  for size in sizes { count = try Size.of(try count.checked_mul(size)) }

  count
}

// The combination with this number, which runs from 0 up to the count.
pub fn Scenario.row(self, number: Size) -> Row {
  var rest: Size = number
  Row {
    width: pick(@width, edit rest),
    gap: pick(@gap, edit rest),
    wrap: pick(@wrap, edit rest),
    direction: pick(@direction, edit rest),
    text_direction: pick(@text_direction, edit rest),
    boxes: @boxes.map(box => BoxStyle {
      color: box.color,
      width: pick(box.width, edit rest),
      grow: pick(box.grow, edit rest),
      shrink: pick(box.shrink, edit rest),
      min_width: pick(box.min_width, edit rest),
      max_width: pick(box.max_width, edit rest),
    }),
  }
}
