// Each answer here was worked out by hand from the CSS specification.

import ./colors { Color }

const plain = BoxStyle { color: Color.named(:blue), width: 100 }
const growing = BoxStyle { color: Color.named(:blue), width: 0, grow: 1 }

fn widths(boxes: [BoxStyle], room: Int) -> Text {
  Widths { scaled, scale } = share_space(boxes, room)
  scaled
    .map(width => if width % scale == 0 { "{width / scale}" } else { "{width}/{scale}" })
    .join(" ")
}

test "spare space is split by growth shares" {
  expect widths([plain, plain], 500) == "100 100"
  expect widths([plain, growing, BoxStyle { ..plain, grow: 3 }], 600) == "100 100 400"
  expect widths([growing, growing, growing], 100) == "100/3 100/3 100/3"
}

test "what one box can't take goes to the others, round after round" {
  first = BoxStyle { ..growing, max_width: 50 }
  second = BoxStyle { ..growing, max_width: 110 }
  expect widths([first, second, growing], 300) == "50 110 140"
  expect widths([first, second], 300) == "50 110"
}

test "when a minimum and a maximum are both passed, the larger excess is settled first" {
  capped = BoxStyle { ..growing, max_width: 90 }
  expect widths([BoxStyle { ..growing, min_width: 200 }, capped, growing], 300) == "200 50 50"
  expect widths([BoxStyle { ..growing, min_width: 102 }, capped, growing], 300) == "105 90 105"
  expect widths([BoxStyle { ..growing, min_width: 110 }, capped, growing], 300) == "110 90 100"
}

test "a crowded line takes more from wider boxes" {
  wide = BoxStyle { ..plain, width: 300 }
  expect widths([plain, wide], 200) == "50 150"
  expect widths([BoxStyle { ..plain, min_width: 80 }, wide], 200) == "80 120"
  expect widths([BoxStyle { ..plain, shrink: 0 }, wide], 200) == "100 100"
}

test "no box shrinks below nothing" {
  expect widths([BoxStyle { ..plain, shrink: 9 }, plain], 50) == "0 50"
  expect widths([plain, growing], -10) == "0 0"
}

test "a minimum beats a smaller maximum" {
  expect widths([BoxStyle { ..growing, min_width: 80, max_width: 20 }], each(10, 300)) == "80"
}

test "the largest amounts don't overflow" {
  huge = BoxStyle { color: Color.named(:blue), width: rows.max_amount, shrink: rows.max_amount }

  expect widths(List.filled(1000, huge), rows.max_amount) == "1000 ".repeat(1000).trim()
}
