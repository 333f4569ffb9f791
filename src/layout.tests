// The answers in the examples were worked out by hand from the CSS specification.
import random
import ./model

const plain = BoxStyle { color: :blue, width: 40 }
const three = Row { width: 90, gap: 10, wrap: :wrap, boxes: [plain, plain, plain] }

// Describes each box as left..right@top.
fn places(row: Row) -> Text {
  lay_out(row).painted().boxes.map(box => "{box.left}..{box.right}@{box.top}").join(" ")
}

test "a box stays on a line that it fits exactly, and wraps with a pixel less" {
  expect places(three) == "0..40@0 50..90@0 0..40@50"
  expect places(Row { ..three, width: 89 }) == "0..40@0 0..40@50 0..40@100"
  expect lay_out(three).frame_height == 90
}

test "lines break by limited widths, and each shares its own space" {
  capped = BoxStyle { ..plain, width: 500, max_width: 30 }
  growing = BoxStyle { ..plain, grow: 1 }
  expect places(Row { ..three, boxes: [capped, growing, growing] }) == "0..30@0 40..90@0 0..90@50"
}

test "an empty box fits after a full line, but not after an overfull one" {
  boxes: List<BoxStyle> = [plain, BoxStyle { ..plain, width: 0 }]
  expect places(Row { width: 40, wrap: :wrap, boxes }) == "0..40@0 40..40@0"
  expect places(Row { width: 39, wrap: :wrap, boxes }) == "0..39@0 0..0@40"
}

test "wrap-reverse stacks lines upward" {
  expect places(Row { ..three, wrap: :wrap_reverse }) == "0..40@50 50..90@50 0..40@0"
}

test "row-reverse and rtl each turn a row around, and together they cancel" {
  mirrored = "50..90@0 0..40@0 50..90@50"
  expect places(Row { ..three, direction: :row_reverse }) == mirrored
  expect places(Row { ..three, text_direction: :rtl }) == mirrored
  expect places(Row { ..three, direction: :row_reverse, text_direction: :rtl }) == places(three)
}

test "a reversed row overflows to the left" {
  rigid = BoxStyle { ..plain, shrink: 0 }
  expect places(Row { width: 50, direction: :row_reverse, boxes: [rigid, rigid] })
    == "10..50@0 -30..10@0"
}

test "edges between pixels are noticed, and painted at the nearest one" {
  growing = BoxStyle { color: :blue, width: 0, grow: 1 }
  thirds = Row { width: 100, boxes: [growing, growing, growing] }
  expect not lay_out(thirds).is_on_whole_pixels()
  expect lay_out(Row { ..thirds, width: 99 }).is_on_whole_pixels()
  expect places(thirds) == "0..33@0 33..67@0 67..100@0"
  expect places(Row { width: 5, boxes: [growing, growing] }) == "0..3@0 3..5@0"
}

test "each line is justified by itself, from the side that the directions give" {
  row = Row { ..three, width: 110, justify_content: :flex_end }
  expect places(row) == "20..60@0 70..110@0 70..110@50"
  expect places(Row { ..row, text_direction: :rtl }) == "50..90@0 0..40@0 0..40@50"
  expect places(Row { ..row, justify_content: :space_between }) == "0..40@0 70..110@0 0..40@50"
  expect places(Row { ..row, justify_content: :space_around }) == "5..45@0 65..105@0 35..75@50"
}

test "boxes grow before they're justified" {
  growing = BoxStyle { ..plain, grow: 1 }
  row = Row { width: 100, justify_content: :center, boxes: [growing] }
  expect places(row) == "0..100@0"
  expect places(Row { ..row, boxes: [BoxStyle { ..growing, max_width: 60 }] }) == "20..80@0"
}

fn Span.ratio(self, scaled: i128) -> model.Ratio { model.ratio(Int(scaled), Int(@scale)) }

test "every edge is exactly where the model puts it" (seed: u64) {
  var rng = random.new(seed)
  for _ in 0..200 {
    row = model.random_aligned_row(edit rng)
    found = lay_out(row)
    boxes = found.boxes.map(box => {
      model.Drawn {
        left: box.across.ratio(box.across.low),
        right: box.across.ratio(box.across.high),
        top: box.top,
        color: box.color,
      }
    })

    expect model.draw(row)
      == model.Drawing { width: found.frame_width, height: found.frame_height, boxes }
  }
}
