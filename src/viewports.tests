import ./colors { Color }
import ./pictures { PaintedBox }

test "the viewport has 8 pixels around a box that sticks out on every side" {
  box = PaintedBox {
    rect: Rect { left: -1, top: -2, right: 13, bottom: 24 },
    color: Color.named(:blue),
  }

  window = viewport(Picture { frame_width: 10, frame_height: 20, boxes: [box] })
  expect window == Viewport { frame_left: 9, frame_top: 10, width: 30, height: 42 }
  expect window.area() == Rect { left: -9, top: -10, right: 21, bottom: 32 }
}
