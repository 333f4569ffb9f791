test "every value of red, green and blue is read in either case, and written in lowercase" {
  digits = "0123456789abcdef"
  place = each(0..3)
  for value in 0..256 {
    pair = "{Char(digits[value / 16])}{Char(digits[value % 16])}"
    css = "#" + "00".repeat(2 - place) + pair + "00".repeat(place)
    color = Color { rgb: u32(value << (8 * place)) }
    expect Color.from_css(css) == color and Color.from_css(css.upper_ascii()) == color
    expect color.css() == css
  }
}

test "any color is read back as it was written" (color: Color) {
  expect Color.from_css(color.css()) == color
}

test "each named color has its own digits" {
  expect Palette.all.map(entry => Color.named(entry).css())
    == ["#0072b2", "#e69f00", "#009e73", "#cc79a7", "#56b4e9", "#f0e442", "#000000"]
}
