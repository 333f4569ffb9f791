fn strip(spans: [(Int, Int, Color)]) -> Picture {
  boxes = spans.map(((left, right, color)) => Rect { left, top: 0, right, bottom: 4, color })
  Picture { frame_width: 10, frame_height: 4, boxes }
}

test "an edge between two boxes shows only if their colors differ" {
  color = each(Color.blue, Color.pink)
  expect strip([(0, 3, :blue), (3, 9, color)]).looks_like(strip([(0, 4, :blue), (4, 9, color)]))
    == (color == :blue)
}

test "an empty box doesn't show" {
  expect strip([(2, 2, :blue)]).looks_like(strip([(7, 7, :blue)]))
}

test "the frame shows, and so does what sticks out of it" {
  expect not strip([]).looks_like(Picture { ..strip([]), frame_height: 5 })
  expect not strip([(-1, 10, :blue)]).looks_like(strip([(0, 10, :blue)]))
  expect not strip([(0, 10, :blue)]).looks_like(strip([(0, 11, :blue)]))
}
