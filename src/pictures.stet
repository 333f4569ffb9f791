// What a tester sees: colored rectangles on whole pixels, over the row's grey frame.
import ./colors { Color, frame_color, page_color }

part proofs/pictures

// The left and top edges are inside it, and the right and bottom ones aren't.
pub data Rect { left: Int, top: Int, right: Int, bottom: Int, color: Color }

fn Rect.covers(self, x: Int, y: Int) -> Bool { @left <= x < @right and @top <= y < @bottom }

// The frame's top left corner is at (0, 0). Boxes may stick out of it on any side.
pub data Picture { frame_width: Int, frame_height: Int, boxes: List<Rect> }

pub fn Picture.paint_at(self, x: Int, y: Int) -> Color {
  if @boxes.find_last_where(box => box.covers(x, y)) is some(at) { return @boxes[at].color }
  if 0 <= x < @frame_width and 0 <= y < @frame_height { frame_color } else { page_color }
}

// A part of the page, measured as a Rect is.
pub data Area { left: Int, top: Int, right: Int, bottom: Int }

pub fn Area.covers(self, x: Int, y: Int) -> Bool { @left <= x < @right and @top <= y < @bottom }

// Whether every pixel in the area is the same. Different boxes can make the same picture, since a
// box may be empty, touch another of its color, or have the color of the frame or the page behind
// it.
pub fn Picture.looks_like(self, other: Picture, area: Area) -> Bool {
  claim result == every x: Int, y: Int {
    if area.covers(x, y) { @paint_at(x, y) == other.paint_at(x, y) }
  }

  if self == other { return true }

  // Paint only changes at an edge, so it's enough to look where two edges cross.
  xs = without_repeats(@vertical_edges() + other.vertical_edges() + [area.left])
  ys = without_repeats(@horizontal_edges() + other.horizontal_edges() + [area.top])
  if ys.any(y => xs.any(x => area.covers(x, y) and @paint_at(x, y) != other.paint_at(x, y))) {
    return false
  }

  prove every x: Int, y: Int {
    if area.covers(x, y) { @paint_at(x, y) == other.paint_at(x, y) }
  } by {
    paint_comes_from_a_corner(self, xs, ys, x, y)
    paint_comes_from_a_corner(other, xs, ys, x, y)  // It's the same corner, where they agree.
  }

  true
}

fn Picture.vertical_edges(self) -> List<Int> {
  claim result.has(0) and result.has(@frame_width)
  claim every box in @boxes { result.has(box.left) and result.has(box.right) }

  @boxes.map(box => box.left) + @boxes.map(box => box.right) + [0, @frame_width]
}

fn Picture.horizontal_edges(self) -> List<Int> {
  claim result.has(0) and result.has(@frame_height)
  claim every box in @boxes { result.has(box.top) and result.has(box.bottom) }

  @boxes.map(box => box.top) + @boxes.map(box => box.bottom) + [0, @frame_height]
}

fn without_repeats(edges: [Int]) -> List<Int> {
  claim every edge in edges { result.has(edge) }

  Set.of(edges).keys()
}
