// What a tester sees: colored rectangles on whole pixels, over the row's grey frame.
import ./rows { Color }

// The left and top edges are inside it, and the right and bottom ones aren't.
pub data Rect { left: Int, top: Int, right: Int, bottom: Int, color: Color }

fn Rect.covers(self, x: Int, y: Int) -> Bool { @left <= x < @right and @top <= y < @bottom }

// The frame's top left corner is at (0, 0). Boxes may stick out of it on either side.
pub data Picture { frame_width: Int, frame_height: Int, boxes: List<Rect> }

pub type Paint = page | frame | box(Color)

pub fn Picture.paint_at(self, x: Int, y: Int) -> Paint {
  if @boxes.find_last_where(box => box.covers(x, y)) is some(at) { return :box(@boxes[at].color) }
  if 0 <= x < @frame_width and 0 <= y < @frame_height { :frame } else { :page }
}

// Whether every pixel is the same. Different boxes can make the same picture, since a box may be
// empty or touch another of its color.
pub fn Picture.looks_like(self, other: Picture) -> Bool {
  if self == other { return true }

  // Paint only changes at an edge, so it's enough to look where two edges cross.
  var xs = Set<Int>(), ys = Set<Int>()
  @add_edges(edit xs, edit ys)
  other.add_edges(edit xs, edit ys)
  ys.all(y => xs.all(x => @paint_at(x, y) == other.paint_at(x, y)))
}

fn Picture.add_edges(self, edit xs: Set<Int>, edit ys: Set<Int>) {
  xs.extend([0, @frame_width])
  ys.extend([0, @frame_height])
  for box in @boxes {
    xs.extend([box.left, box.right])
    ys.extend([box.top, box.bottom])
  }
}
