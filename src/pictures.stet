// What a tester sees: colored rectangles on whole pixels, over the row's grey frame.
import ./colors { Color, frame_color, page_color }

part comparison, proofs/comparison

// A part of the page. The left and top edges are inside it, and the right and bottom ones aren't.
pub data Rect { left: Int, top: Int, right: Int, bottom: Int }

pub fn Rect.covers(self, x: Int, y: Int) -> Bool { @left <= x < @right and @top <= y < @bottom }

fn Rect.clipped_to(self, other: Rect) -> Rect {
  Rect {
    left: max(@left, other.left),
    top: max(@top, other.top),
    right: min(@right, other.right),
    bottom: min(@bottom, other.bottom),
  }
}

pub spec fn Rect.is_clear_of(self, other: Rect) -> Bool {
  @right <= other.left or other.right <= @left or @bottom <= other.top or other.bottom <= @top
}

pub data PaintedBox { rect: Rect, color: Color }

// The frame's top left corner is at (0, 0). Boxes may stick out of it on any side.
pub data Picture { frame_width: Int, frame_height: Int, boxes: List<PaintedBox> }

// The color of one pixel. The program never calls this. It's the definition that `looks_like` and
// the claims about kept cases are held to, so keep it plain, and apart from the code that they
// check.
pub fn Picture.paint_at(self, x: Int, y: Int) -> Color {
  if @boxes.find_last_where(box => box.rect.covers(x, y)) is some(at) { return @boxes[at].color }
  if 0 <= x < @frame_width and 0 <= y < @frame_height { frame_color } else { page_color }
}

fn Picture.frame(self) -> Rect {
  Rect { left: 0, top: 0, right: @frame_width, bottom: @frame_height }
}

pub spec fn Picture.has_no_overlap(self) -> Bool {
  every later in 0..@boxes.size {
    every earlier in 0..later { @boxes[earlier].rect.is_clear_of(@boxes[later].rect) }
  }
}
