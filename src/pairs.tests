import random
import ./colors { Color }
import ./model
import ./rows { BoxStyle, Distribution }

const blue = BoxStyle { color: Color.named(:blue), width: 0, grow: 1 }
const pink = BoxStyle { color: Color.named(:pink), width: 0, grow: 1 }

test "a case with an edge between pixels is dropped" {
  expect pair_up(Row { width: 100, boxes: [blue, pink] }, :grow).twin.boxes[1].rect.left == 50
  expect pair_up(Row { width: 101, boxes: [blue, pink] }, :grow) fails :between_pixels
}

test "a limit that's never reached tests nothing" {
  boxes: List<BoxStyle> = [BoxStyle { ..blue, max_width: 50 }, pink]
  expect pair_up(Row { width: 100, boxes }, :max_width) fails :picture_unchanged
  expect pair_up(Row { width: 102, boxes }, :max_width).twin.boxes[0].rect.right == 50
}

test "a change too small to paint tests nothing" {
  // The widths are 100, 101 and 100, and without the limits they'd each be 100 and a third.
  capped = BoxStyle { ..blue, max_width: 100 }
  expect pair_up(
    Row { width: 301, boxes: [capped, pink, capped] },
    :max_width,
  ) fails :picture_unchanged
}

test "reversing a row that's the same both ways tests nothing" {
  row = Row { width: 90, direction: :row_reverse, boxes: [blue, pink, blue] }
  expect pair_up(row, :direction) fails :picture_unchanged
}

test "a box that only grows over its own color tests nothing" {
  grey = BoxStyle { ..blue, color: Color { rgb: 0xdddddd } }
  white = BoxStyle { ..blue, color: Color { rgb: 0xffffff } }
  expect pair_up(Row { width: 90, boxes: [grey] }, :grow) fails :picture_unchanged
  expect pair_up(Row { width: 90, boxes: [white] }, :grow).twin.boxes[0].rect.right == 90

  // These overflow onto the page if they don't shrink.
  expect pair_up(
    Row { width: 90, boxes: [BoxStyle { ..white, width: 99 }] },
    :shrink,
  ) fails :picture_unchanged
  expect pair_up(
    Row { width: 90, boxes: [BoxStyle { ..grey, width: 99 }] },
    :shrink,
  ).twin.boxes[0].rect.right == 90
}

test "a row that fits on one line doesn't test wrapping" {
  row = Row { width: 90, wrap: each(:wrap, :wrap_reverse), boxes: [blue, pink] }
  expect pair_up(row, :wrap) fails :picture_unchanged
}

test "a change that's only below the viewport tests nothing" {
  // Without the limits, each box has a line to itself, and only the last is too rigid to vanish.
  empty = BoxStyle { color: Color.named(:blue), width: 0 }
  capped = BoxStyle { color: Color.named(:blue), width: 50, max_width: 0 }
  rigid = BoxStyle { ..capped, shrink: 0 }
  row = Row { width: 0, wrap: :wrap, boxes: [empty, capped, rigid] }
  unseen = each(
    row,
    Row { ..row, height: 40 },
    Row { ..row, justify_content: :center },
    Row { ..row, align_content: :center },
    Row { ..row, align_items: :center },
    Row { ..row, boxes: [BoxStyle { ..empty, height: 41 }, capped, rigid] },
    Row { ..row, boxes: [empty, capped, BoxStyle { ..rigid, align_self: :center }] },
  )

  expect pair_up(unseen, :max_width) fails :picture_unchanged
  expect pair_up(Row { ..unseen, boxes: [empty, rigid] }, :max_width).twin.frame_height == 40
}

test "a space- value is disputed by a pixel of overflow, but not by an exact fit" {
  spread = each<Distribution>(:space_between, :space_around, :space_evenly)
  rigid = BoxStyle { color: Color.named(:blue), width: 50, shrink: 0 }
  wide = Row { width: 110, gap: 10, justify_content: spread, boxes: [rigid, rigid] }
  expect pair_up(wide, :shrink) fails :picture_unchanged
  expect pair_up(Row { ..wide, width: 109 }, :shrink) fails :disputed

  tall = Row {
    width: 50,
    gap: 10,
    height: 90,
    wrap: :wrap,
    align_content: spread,
    boxes: wide.boxes,
  }

  expect pair_up(tall, :wrap).twin.frame_height == 90
  expect pair_up(Row { ..tall, height: 89 }, :wrap) fails :disputed
  expect pair_up(Row { ..tall, height: 9, wrap: :nowrap }, :gap).twin.frame_height == 9
}

test "an overflow is disputed even if it's only a gap before an empty box" {
  empty = BoxStyle { color: Color.named(:pink), width: 0, height: none }
  boxes: List<BoxStyle> = [BoxStyle { color: Color.named(:blue), width: 50, shrink: 0 }, empty]
  row = Row { width: 50, gap: 1, height: 40, boxes }
  expect pair_up(Row { ..row, justify_content: :space_between }, :gap) fails :disputed
  expect pair_up(Row { ..row, wrap: :wrap, align_content: :space_between }, :gap) fails :disputed
}

test "each kind of stretching shows by itself" {
  auto = BoxStyle { ..blue, height: none }
  row = Row {
    width: 50,
    height: 90,
    align_content: :flex_start,
    align_items: :flex_start,
    boxes: [auto],
  }

  expect pair_up(row, :stretch) fails :picture_unchanged

  stretching = each(
    Row { ..row, align_items: :stretch },
    Row { ..row, boxes: [BoxStyle { ..auto, align_self: :stretch }] },
    Row { ..row, wrap: :wrap, align_content: :stretch, align_items: :flex_end, boxes: [blue] },
  )

  expect pair_up(stretching, :stretch).twin.boxes[0].rect.bottom == 90
}

test "cases are kept and dropped as the model's pixels say" (seed: u64) {
  var rng = random.new(seed)
  for (row, target) in model.random_cases(edit rng, per_target: 2) {
    drawing = model.draw(row)
    lacking = model.draw_lacking(row, target)
    if model.is_disputed(row) {
      expect pair_up(row, target) fails :disputed
    } else if not drawing.is_whole() {
      expect pair_up(row, target) fails :between_pixels
    } else if drawing.pixels() == drawing.view_of(lacking) {
      expect pair_up(row, target) fails :picture_unchanged
    } else {
      expect pair_up(row, target).row == row
    }
  }
}

// The model's pixels would be too slow at this size, so it only judges the size.
test "near the largest size, a case is too large just when the model says so" (seed: u64) {
  var rng = random.new(seed)
  for (small, target) in model.random_cases(edit rng, per_target: 4) {
    var row = copy small
    match rng.below(5) {
      0 => row.width += 16_350
      1 => row.gap += 16_280 / max(row.boxes.size - 1, 1)
      2 => row.boxes.push(BoxStyle { ..blue, min_width: 16_340 + rng.below(40) })
      3 => row.height = 16_350 + rng.below(40)
      else => row.boxes.push(BoxStyle { ..blue, height: 16_340 + rng.below(40) })
    }

    drawing = model.draw(row)
    _ = pair_up(row, target) catch reason {
      expect (reason == :disputed) == model.is_disputed(row)
      if reason != :disputed { expect (reason == :between_pixels) == not drawing.is_whole() }
      if reason == :too_large { expect drawing.is_too_large() }
      continue
    }

    expect not drawing.is_too_large()
  }
}
