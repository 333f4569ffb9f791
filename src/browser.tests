// Draws a page from its HTML alone, by the model, as a stand-in for a real browser.
import html
import ./colors { Color }
import ./model { Drawing, Drawn, ratio }
import ./rows { Alignment, Amount, BoxStyle, Direction, Distribution, Row, TextDirection, Wrap }

data Style { values: Map<Text, Text> }

fn Style.new(declarations: Str) -> Style {
  var values = Map<Text, Text>()
  for declaration in declarations.split(';') {
    (property, some(value)) = declaration.cut(':') else panic("a declaration has no colon")
    values[property.trim()] = value.trim()
  }

  Style { values }
}

fn Style.word(self, property: Str, at: Size = 0) -> Text {
  value = @values.get(property) else panic("a property is missing")
  value.words().list()[at]
}

fn Style.keyword(self, property: Str, at: Size = 0) -> Text {
  @word(property, at).replace("-", "_")
}

fn Style.number(self, property: Str, at: Size) -> Int {
  @word(property, at).to_int() else panic("that isn't a whole number")
}

fn Style.length(self, property: Str, at: Size = 0) -> Int {
  @word(property, at).strip_suffix("px")?.to_int() else panic("that isn't in whole pixels")
}

// If a property is left out, a browser behaves as if it had this keyword.
fn Style.keyword_or(self, property: Str, initial: Str) -> Text {
  if @values.has(property) { @keyword(property) } else { initial }
}

fn Style.height(self) -> Amount? {
  if @keyword_or("height", "auto") == "auto" { none } else { @length("height") }
}

fn Style.distribution(self, property: Str, initial: Str) -> Distribution {
  Distribution.from_name(@keyword_or(property, initial)) else panic("a bad distribution")
}

fn Style.alignment(self, property: Str) -> Alignment? {
  if not @values.has(property) { return none }
  alignment = Alignment.from_name(@keyword(property)) else panic("a bad alignment")
  alignment
}

fn Style.color(self) -> Color {
  background = @word("background")
  digits = background.strip_prefix("#") else panic("a color has no #")
  expect digits.size == 6 and digits.bytes.all(digit => digit is '0'..='9' | 'a'..='f')
  Color { rgb: u32(digits.parse_digits(16) else panic("a bad color")) }
}

pub data Screen { frame_left: Int, frame_top: Int, frame_color: Text, drawing: Drawing }

pub fn render(page: Str) -> Screen {
  var styles = List<Style>()
  for token in html.tokens(page) {
    if token is :start(tag) and tag.get("style") is some(style) { styles.push(Style(style)) }
  }

  frame = styles[0]
  boxes = styles[1..]
  Screen {
    frame_left: frame.length("margin", 3),
    frame_top: frame.length("margin", 0),
    frame_color: frame.word("background"),
    drawing: if frame.values.has("display") {
      draw_flexible(frame, boxes)
    } else {
      draw_fixed(frame, boxes)
    },
  }
}

fn draw_flexible(frame: Style, boxes: [Style]) -> Drawing {
  expect frame.word("display") == "flex"
  model.draw(Row {
    width: frame.length("width"),
    gap: frame.length("gap"),
    direction: Direction.from_name(frame.keyword("flex-flow", 0)) else panic("a bad direction"),
    wrap: Wrap.from_name(frame.keyword("flex-flow", 1)) else panic("a bad wrap"),
    text_direction: TextDirection.from_name(frame.word("direction")) else panic("a bad direction"),
    height: frame.height(),
    justify_content: frame.distribution("justify-content", "flex_start"),
    align_content: frame.distribution("align-content", "stretch"),
    align_items: frame.alignment("align-items") else :stretch,
    boxes: boxes.map(box => BoxStyle {
      color: box.color(),
      grow: box.number("flex", 0),
      shrink: box.number("flex", 1),
      width: box.length("flex", 2),
      min_width: box.length("min-width"),
      max_width: if box.word("max-width") == "none" { none } else { box.length("max-width") },
      height: box.height(),
      align_self: box.alignment("align-self"),
    }),
  })
}

fn draw_fixed(frame: Style, boxes: [Style]) -> Drawing {
  expect frame.word("position") == "relative"
  expect boxes.all(box => box.word("position") == "absolute")
  Drawing {
    width: frame.length("width"),
    height: frame.length("height"),
    boxes: boxes.map(box => Drawn {
      left: ratio(box.length("left")),
      right: ratio(box.length("left") + box.length("width")),
      top: ratio(box.length("top")),
      bottom: ratio(box.length("top") + box.length("height")),
      color: box.color(),
    }),
  }
}
