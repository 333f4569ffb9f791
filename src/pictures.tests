const everywhere = Rect {
  left: Int.min_value(),
  top: Int.min_value(),
  right: Int.max_value(),
  bottom: Int.max_value(),
}

const blue = Color.named(:blue)
const pink = Color.named(:pink)

fn strip(spans: [(Int, Int, Color)]) -> Picture {
  boxes = spans.map(((left, right, color)) => PaintedBox {
    rect: Rect { left, top: 0, right, bottom: 4 },
    color,
  })

  Picture { frame_width: 10, frame_height: 4, boxes }
}

test "an edge between two boxes shows only if their colors differ" {
  color = each(blue, pink)
  expect strip([(0, 3, blue), (3, 9, color)])
      .looks_like(strip([(0, 4, blue), (4, 9, color)]), everywhere)
    == (color == blue)
}

test "an empty box doesn't show" {
  expect strip([(2, 2, blue)]).looks_like(strip([(7, 7, blue)]), everywhere)
}

test "the frame shows, and so does what sticks out of it" {
  expect not strip([]).looks_like(Picture { ..strip([]), frame_height: 5 }, everywhere)
  expect not strip([(-1, 10, blue)]).looks_like(strip([(0, 10, blue)]), everywhere)
  expect not strip([(0, 10, blue)]).looks_like(strip([(0, 11, blue)]), everywhere)
}

test "a box shows unless it has just the color that's behind it" {
  rgb = each<u32>(0xdddddd, 0xdddddc, 0xffffff, 0xfeffff)
  expect strip([(2, 5, Color { rgb })]).looks_like(strip([]), everywhere) == (rgb == 0xdddddd)
  expect strip([(10, 15, Color { rgb })]).looks_like(strip([]), everywhere) == (rgb == 0xffffff)
}

test "only a difference inside the area counts, even if no edge is there" {
  (x, y) = (each(-4..8), each(-2..6))
  one_pixel = Rect { left: x, top: y, right: x + 1, bottom: y + 1 }
  expect strip([(-2, 5, blue)]).looks_like(strip([]), one_pixel) == not (-2 <= x < 5 and 0 <= y < 4)
}

// The proofs about which cases are kept take this as their definition of a picture.
test "a box and the frame paint up to their right and bottom edges, but not on them" {
  boxes: List<PaintedBox> = [
    PaintedBox { rect: Rect { left: -1, top: 0, right: 1, bottom: 1 }, color: blue },
    PaintedBox { rect: Rect { left: 1, top: 1, right: 3, bottom: 3 }, color: pink },
  ]

  picture = Picture { frame_width: 4, frame_height: 3, boxes }
  var drawn = ""
  for y in -1..4 {
    for x in -2..5 {
      drawn.add(match picture.paint_at(x, y).word() {
        "#ffffff" => "."
        "#dddddd" => "#"
        "blue" => "b"
        "pink" => "p"
        else => "?"
      })
    }

    drawn.add("\n")
  }

  expect drawn == """
    .......
    .bb###.
    ..#pp#.
    ..#pp#.
    .......

    """
}
