// The colors of boxes, and of what's behind them.

pub type Rgb = u32 where it <= 0xffffff

// A color has no other form than this, so two are equal just when a browser paints them alike.
pub data Color { rgb: Rgb }

// Okabe and Ito's palette, whose colors stay distinct for color-blind testers. Its red is left out,
// since red means failure in browser test suites.
pub table Palette | rgb: Rgb {
  blue            | 0x0072b2
  orange          | 0xe69f00
  green           | 0x009e73
  pink            | 0xcc79a7
  sky             | 0x56b4e9
  yellow          | 0xf0e442
  black           | 0x000000
}

pub fn Color.named(entry: Palette) -> Color { Color { rgb: entry.rgb } }

pub const frame_color = Color { rgb: 0xdddddd }
pub const page_color = Color { rgb: 0xffffff }  // The pages' style sheet calls this `white`.

// Reads `#` and six hexadecimal digits, in either case.
pub fn Color.from_css(text: Str) -> Color? {
  claim (result is not none)
    == (text.size == 7
      and text[0] == '#'
      and every at in 1..7 { text[at] is '0'..='9' | 'a'..='f' | 'A'..='F' })
  claim if result is some(color) {
    color.rgb == 0x10000 * channel(text, 1) + 0x100 * channel(text, 3) + channel(text, 5)
  }

  digits = try text.strip_prefix("#")
  if digits.size != 6 { return none }
  Color { rgb: u32(try digits.parse_digits(16)) }
}

spec fn channel(text: Str, at: Int) -> Int { 16 * digit(text[at]) + digit(text[at + 1]) }

spec fn digit(byte: u8) -> Int {
  match byte {
    '0'..='9' => byte - '0'
    'a'..='f' => byte - 'a' + 10
    else => byte - 'A' + 10
  }
}

pub fn Color.css(self) -> Text { "#{Int(@rgb).hex(6)}" }

// The color's name if it has one, and otherwise its digits. Tests' names are made from this, so
// adding to the palette would rename the tests that already use that color.
pub fn Color.word(self) -> Text {
  if Palette.all.first_where(entry => entry.rgb == @rgb) is some(entry) {
    entry.name
  } else {
    @css()
  }
}
