// One row of boxes, as a test page styles it. The defaults are those of CSS, but for a box's
// height.
import ./colors { Color }

// Browsers store lengths and shares in 32 bits, so they can't lay out much larger ones exactly.
pub const max_amount = 1_000_000

// A length in pixels, or a share of a line's spare or missing space.
pub type Amount = Int where 0 <= it <= max_amount

// Where a box sits between the top and the bottom of its line.
pub table Alignment | css: Str {
  stretch           | "stretch"
  flex_start        | "flex-start"
  flex_end          | "flex-end"
  center            | "center"
}

pub const default_box_height = 40

pub data BoxStyle {
  color: Color,
  width: Amount,  // before it grows or shrinks, so this is its flex-basis
  grow: Amount = 0,
  shrink: Amount = 1,
  min_width: Amount = 0,
  max_width: Amount? = none,
  height: Amount? = default_box_height,  // none is auto
  align_self: Alignment? = none,         // none is auto
}

// The widest that the box may be. If its limits contradict each other, CSS lets the minimum win.
pub fn BoxStyle.upper_limit(self) -> Amount? { max(try @max_width, @min_width) }

// The box's width if it neither grows nor shrinks. CSS calls this its hypothetical main size.
pub fn BoxStyle.natural_width(self) -> Amount {
  max(min(@width, @max_width else @width), @min_width)
}

pub table Wrap | css: Str {
  nowrap       | "nowrap"
  wrap         | "wrap"
  wrap_reverse | "wrap-reverse"
}

pub table Direction | css: Str {
  row               | "row"
  row_reverse       | "row-reverse"
}

pub type TextDirection = ltr | rtl

// Where spare space goes, among a line's boxes or a row's lines. Editions of CSS disagree on where
// a value that spreads them out puts an overflow.
pub table Distribution | css: Str        | spreads: Bool {
  stretch              | "stretch"       | false
  flex_start           | "flex-start"    | false
  flex_end             | "flex-end"      | false
  center               | "center"        | false
  space_between        | "space-between" | true
  space_around         | "space-around"  | true
  space_evenly         | "space-evenly"  | true
}

// Only lines stretch to fill a row. Boxes do that by growing.
pub type Justification = Distribution where it != :stretch

pub data Row {
  width: Amount,
  gap: Amount = 0,  // between boxes, and between lines
  wrap: Wrap = :nowrap,
  direction: Direction = :row,
  text_direction: TextDirection = :ltr,
  height: Amount? = none,  // none is auto
  justify_content: Justification = :flex_start,
  align_content: Distribution = :stretch,
  align_items: Alignment = :stretch,
  boxes: List<BoxStyle>,
}

pub fn Row.starts_at_right(self) -> Bool {
  (@direction == :row_reverse) != (@text_direction == :rtl)
}

// A property and its value, as CSS spells them.
pub data Declaration { property: Str, value: Text }

// Those of the row's height and alignment that aren't their defaults. Test pages, captions and
// tests' names are all made from these, so their spelling and order must not change.
pub fn Row.height_and_alignment(self) -> List<Declaration> {
  var found = List<Declaration>()
  if @height is not none { found.push(height_declaration(@height)) }

  if @justify_content != :flex_start {
    found.push(Declaration { property: "justify-content", value: @justify_content.css })
  }

  if @align_content != :stretch {
    found.push(Declaration { property: "align-content", value: @align_content.css })
  }

  if @align_items != :stretch {
    found.push(Declaration { property: "align-items", value: @align_items.css })
  }

  found
}

// The same for a box.
pub fn BoxStyle.height_and_alignment(self) -> List<Declaration> {
  var found = List<Declaration>()
  if @height != default_box_height { found.push(height_declaration(@height)) }

  if @align_self is some(alignment) {
    found.push(Declaration { property: "align-self", value: alignment.css })
  }

  found
}

fn height_declaration(height: Amount?) -> Declaration {
  Declaration {
    property: "height",
    value: if height is some(pixels) { "{pixels}px" } else { "auto" },
  }
}
