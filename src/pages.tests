import random
import ./browser
import ./colors { Color, Palette }
import ./model
import ./pairs { pair_up }
import ./rows { Row }

test "the test page names its twin, which uses no flexible layout" {
  row = Row { width: 30, boxes: [BoxStyle { color: Color.named(:blue), width: 0, grow: 1 }] }
  kept = Test { name: "a-1", pair: pair_up(row, :grow) }
  expect test_page(kept).starts_with("<!DOCTYPE html>\n")
  expect test_page(kept).contains(`<link rel="match" href="./a-1-ref.html">`)
  expect not twin_page(kept).contains(each("flex", "gap", "direction", "-width"))
}

// The stand-in browser ignores the style sheet, nesting and any property that it doesn't know. A
// real one doesn't, so think about what it would do before you change these files.
const whole_test_page: [u8] = embed "golden/a-1.html"
const whole_twin_page: [u8] = embed "golden/a-1-ref.html"

test "the pages hold nothing else that could move or hide a box" {
  boxes: List<BoxStyle> = [
    BoxStyle { color: Color.named(:blue), width: 90, grow: 2, shrink: 3, min_width: 70 },
    BoxStyle { color: Color.named(:pink), width: 60, shrink: 0, max_width: 50 },
  ]

  kept = Test {
    name: "a-1",
    pair: pair_up(Row { width: 100, gap: 5, direction: :row_reverse, boxes }, :direction),
  }

  expect test_page(kept) == whole_test_page.utf8()
  expect twin_page(kept) == whole_twin_page.utf8()
}

const aligned_test_page: [u8] = embed "golden/a-2.html"
const aligned_twin_page: [u8] = embed "golden/a-2-ref.html"

test "the test page leaves aligning and stretching to the browser" {
  row = Row {
    width: 100,
    gap: 10,
    wrap: :wrap,
    height: 30,
    justify_content: :space_between,
    align_content: :flex_end,
    align_items: :center,
    boxes: [
      BoxStyle { color: Color.named(:blue), width: 20, height: 50 },
      BoxStyle { color: Color.named(:pink), width: 20 },
      BoxStyle { color: Color.named(:sky), width: 20, height: none, align_self: :stretch },
    ],
  }

  kept = Test { name: "a-2", pair: pair_up(row, :wrap) }
  expect test_page(kept) == aligned_test_page.utf8()
  expect twin_page(kept) == aligned_twin_page.utf8()
}

// Otherwise a box of a default color could hide a change.
test "no two named colors are the same, and none is the frame's or the page's" {
  backgrounds = Palette.all.map(entry => Color.named(entry).css()) + ["#dddddd", "#ffffff"]
  expect Set.of(backgrounds).size == backgrounds.size
  for css in backgrounds {
    expect css.size == 7
      and css.starts_with("#")
      and css.bytes[1..].all(byte => byte is '0'..='9' | 'a'..='f')
  }
}

test "both pages draw the same boxes, all inside the viewport" (seed: u64) {
  var rng = random.new(seed)
  for (row, target) in model.random_cases(edit rng, per_target: 2) {
    pair = pair_up(row, target) catch _ { continue }
    kept = Test { name: "a-1", pair }
    screen = browser.render(test_page(kept))
    expect screen == browser.render(twin_page(kept))
    expect screen.drawing == model.draw(pair.row)

    window = viewport(pair.twin)
    for box in screen.drawing.boxes {
      expect 0 < screen.frame_left + box.left.over
      expect screen.frame_left + box.right.over < window.width
      expect 0 < screen.frame_top + box.top.over
      expect screen.frame_top + box.bottom.over < window.height
    }
  }
}

test "a browser that lacks the target draws a difference inside the viewport" (seed: u64) {
  extra_gap = each(0, viewports.margin)
  var rng = random.new(seed)
  for (row, target) in model.random_cases(edit rng, per_target: 2) {
    // A gap that's wider than the margin could put the only difference out of sight.
    pair = pair_up(Row { ..row, gap: row.gap + extra_gap }, target) catch _ { continue }

    window = viewport(pair.twin)
    var broken = model.draw_lacking(pair.row, target).pixels()
    broken.retain(
      ((x, y), _) => 0 <= window.frame_left + x < window.width
        and 0 <= window.frame_top + y < window.height
    )
    expect broken != model.draw(pair.row).pixels()
  }
}
