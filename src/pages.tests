import random
import ./browser
import ./features { Feature }
import ./model
import ./pairs { pair_up }
import ./rows { Row }

test "the test page names its twin, which uses no flexible layout" {
  row = Row { width: 30, boxes: [BoxStyle { color: :blue, width: 0, grow: 1 }] }
  kept = Test { name: "a-1", pair: pair_up(row, :grow) }
  expect test_page(kept).starts_with("<!DOCTYPE html>\n")
  expect test_page(kept).contains(`<link rel="match" href="./a-1-ref.html">`)
  expect not twin_page(kept).contains(each("flex", "gap", "direction", "-width"))
}

test "both pages draw the same boxes, all inside the viewport" (seed: u64) {
  var rng = random.new(seed)
  for target in Feature.all {
    pair = pair_up(model.random_row(edit rng), target) catch _ { continue }
    kept = Test { name: "a-1", pair }
    screen = browser.render(test_page(kept))
    expect screen == browser.render(twin_page(kept))
    expect screen.drawing == model.draw(pair.row)

    window = viewport(pair.twin)
    for box in screen.drawing.boxes {
      expect 0 < screen.frame_left + box.left.over
      expect screen.frame_left + box.right.over < window.width
      expect screen.frame_top + box.top + 40 < window.height
    }
  }
}

test "a browser that lacks the target draws a difference inside the viewport" (seed: u64) {
  var rng = random.new(seed)
  for target in Feature.all {
    pair = pair_up(model.random_row(edit rng), target) catch _ { continue }
    window = viewport(pair.twin)
    var broken = model.draw_lacking(pair.row, target).pixels()
    broken.retain(
      ((x, y), _) => 0 <= window.frame_left + x < window.width and margin + y < window.height
    )
    expect broken != model.draw(pair.row).pixels()
  }
}
