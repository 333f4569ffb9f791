// The answers in the examples were worked out by hand from the CSS specification.
import random
import ./model
import ./rows { Distribution }

const plain = BoxStyle { color: Color.named(:blue), width: 40 }
const three = Row { width: 90, gap: 10, wrap: :wrap, boxes: [plain, plain, plain] }

// Describes each box as left..right@top.
fn places(row: Row) -> Text {
  lay_out(row)
    .painted().boxes
    .map(box => "{box.rect.left}..{box.rect.right}@{box.rect.top}")
    .join(" ")
}

test "a box stays on a line that it fits exactly, and wraps with a pixel less" {
  expect places(three) == "0..40@0 50..90@0 0..40@50"
  expect places(Row { ..three, width: 89 }) == "0..40@0 0..40@50 0..40@100"
  expect lay_out(three).frame_height == 90
}

test "lines break by limited widths, and each shares its own space" {
  capped = BoxStyle { ..plain, width: 500, max_width: 30 }
  growing = BoxStyle { ..plain, grow: 1 }
  expect places(Row { ..three, boxes: [capped, growing, growing] }) == "0..30@0 40..90@0 0..90@50"
}

test "an empty box fits after a full line, but not after an overfull one" {
  boxes: List<BoxStyle> = [plain, BoxStyle { ..plain, width: 0 }]
  expect places(Row { width: 40, wrap: :wrap, boxes }) == "0..40@0 40..40@0"
  expect places(Row { width: 39, wrap: :wrap, boxes }) == "0..39@0 0..0@40"
}

test "wrap-reverse stacks lines upward" {
  expect places(Row { ..three, wrap: :wrap_reverse }) == "0..40@50 50..90@50 0..40@0"
}

test "row-reverse and rtl each turn a row around, and together they cancel" {
  mirrored = "50..90@0 0..40@0 50..90@50"
  expect places(Row { ..three, direction: :row_reverse }) == mirrored
  expect places(Row { ..three, text_direction: :rtl }) == mirrored
  expect places(Row { ..three, direction: :row_reverse, text_direction: :rtl }) == places(three)
}

test "a reversed row overflows to the left" {
  rigid = BoxStyle { ..plain, shrink: 0 }
  expect places(Row { width: 50, direction: :row_reverse, boxes: [rigid, rigid] })
    == "10..50@0 -30..10@0"
}

test "edges between pixels are noticed, and painted at the nearest one" {
  growing = BoxStyle { color: Color.named(:blue), width: 0, grow: 1 }
  thirds = Row { width: 100, boxes: [growing, growing, growing] }
  expect not lay_out(thirds).is_on_whole_pixels()
  expect lay_out(Row { ..thirds, width: 99 }).is_on_whole_pixels()
  expect places(thirds) == "0..33@0 33..67@0 67..100@0"
  expect places(Row { width: 5, boxes: [growing, growing] }) == "0..3@0 3..5@0"
}

test "each line is justified by itself, from the side that the directions give" {
  row = Row { ..three, width: 110, justify_content: :flex_end }
  expect places(row) == "20..60@0 70..110@0 70..110@50"
  expect places(Row { ..row, text_direction: :rtl }) == "50..90@0 0..40@0 0..40@50"
  expect places(Row { ..row, justify_content: :space_between }) == "0..40@0 70..110@0 0..40@50"
  expect places(Row { ..row, justify_content: :space_around }) == "5..45@0 65..105@0 35..75@50"
}

test "boxes grow before they're justified" {
  growing = BoxStyle { ..plain, grow: 1 }
  row = Row { width: 100, justify_content: :center, boxes: [growing] }
  expect places(row) == "0..100@0"
  expect places(Row { ..row, boxes: [BoxStyle { ..growing, max_width: 60 }] }) == "20..80@0"
}

// Describes each box as top..bottom.
fn levels(row: Row) -> Text {
  lay_out(row).painted().boxes.map(box => "{box.rect.top}..{box.rect.bottom}").join(" ")
}

const short = BoxStyle { ..plain, height: 20 }
const auto = BoxStyle { ..plain, height: none }
const uneven = Row { width: 200, boxes: [plain, short, auto] }

test "a box sits in its line by align-items, and only an auto one stretches" {
  expect levels(uneven) == "0..40 0..20 0..40"
  expect levels(Row { ..uneven, align_items: :flex_start }) == "0..40 0..20 0..0"
  expect levels(Row { ..uneven, align_items: :flex_end }) == "0..40 20..40 40..40"
  expect levels(Row { ..uneven, align_items: :center }) == "0..40 10..30 20..20"
}

test "align-self overrides align-items" {
  boxes = [short, auto].map(box => BoxStyle { ..box, align_self: :stretch })
  expect levels(Row { ..uneven, align_items: :center, boxes: boxes + [plain, short] })
    == "0..20 0..40 0..40 10..30"
}

test "a nowrap row's line has the row's height, whatever align-content says" {
  row = Row { ..uneven, height: 30, align_content: each(Distribution.all) }
  expect levels(row) == "0..40 0..20 0..30"
  expect levels(Row { ..row, align_items: :center }) == "-5..35 5..25 15..15"
  expect levels(Row { ..row, align_items: :flex_end }) == "-10..30 10..30 30..30"
  expect lay_out(row).frame_height == 30
}

test "a wrapping row places even a single line by align-content" {
  row = Row { ..uneven, wrap: :wrap, height: 100 }
  expect levels(row) == "0..40 0..20 0..100"
  expect levels(Row { ..row, align_content: :center }) == "30..70 30..50 30..70"
  expect levels(Row { ..row, height: 30 }) == "0..40 0..20 0..40"
}

test "stretched lines gain equally, whatever their heights" {
  row = Row { ..three, width: 40, height: 110, boxes: [plain, auto, short] }
  expect levels(row) == "0..40 60..70 80..100"
  expect not lay_out(Row { ..row, height: 111 }).is_on_whole_pixels()
}

test "wrap-reverse swaps top and bottom for boxes and for lines" {
  row = Row { ..three, wrap: :wrap_reverse, boxes: [plain, short, short] }
  expect levels(row) == "30..70 50..70 0..20"
  expect levels(Row { ..row, align_items: :flex_end }) == "30..70 30..50 0..20"
  expect levels(Row { ..row, height: 100, align_content: :flex_end }) == "30..70 50..70 0..20"
  expect levels(Row { ..row, height: 50 }) == "10..50 30..50 -20..0"
}

test "halves are painted toward the bottom, above the frame too" {
  row = Row { width: 40, align_items: :center, boxes: [plain] }
  expect levels(Row { ..row, height: 41 }) == "1..41"
  expect levels(Row { ..row, height: 39 }) == "0..40"
}

fn Span.ratio(self, scaled: i128) -> model.Ratio { model.ratio(Int(scaled), Int(@scale)) }

fn Layout.drawing(self) -> model.Drawing {
  boxes = @boxes.map(box => model.Drawn {
    left: box.across.ratio(box.across.low),
    right: box.across.ratio(box.across.high),
    top: box.down.ratio(box.down.low),
    bottom: box.down.ratio(box.down.high),
    color: box.color,
  })

  model.Drawing { width: @frame_width, height: @frame_height, boxes }
}

test "every edge is exactly where the model puts it" (seed: u64) {
  var rng = random.new(seed)
  for _ in 0..400 {
    row = model.random_row(edit rng)
    expect lay_out(row).drawing() == model.draw(row)
  }
}

fn widths(row: Row) -> List<model.Ratio> {
  lay_out(row).drawing().boxes.map(box => box.right.minus(box.left))
}

fn with_default_heights_and_alignment(row: Row) -> Row {
  Row {
    ..row,
    height: none,
    justify_content: :flex_start,
    align_content: :stretch,
    align_items: :stretch,
    boxes: row.boxes.map(box => BoxStyle { ..box, height: 40, align_self: none }),
  }
}

test "heights and alignment change no box's width or line" (seed: u64) {
  var rng = random.new(seed)
  for _ in 0..400 {
    row = model.random_row(edit rng)
    other = with_default_heights_and_alignment(row)
    expect widths(row) == widths(other)
    expect break_lines(row).map(line => line.size) == break_lines(other).map(line => line.size)
  }
}
