// The window in which a tester sees a picture. A case is only kept if its own isn't too large, and
// its target changes something inside it.
import ./pictures { Picture, Rect }

pub const margin = 8

// Where the frame begins on both pages, and the size of a window that shows all of either.
pub data Viewport { frame_left: Int, frame_top: Int, width: Int, height: Int }

// Boxes can overflow to the left and upward, so the frame is moved to keep them on the page.
pub fn viewport(picture: Picture) -> Viewport {
  // Nothing is cropped: there's blank page on every side of the frame, and of every box.
  claim 0 < result.frame_left and result.frame_left + picture.frame_width < result.width
  claim 0 < result.frame_top and result.frame_top + picture.frame_height < result.height
  claim every box in picture.boxes {
    0 < result.frame_left + box.rect.left and result.frame_left + box.rect.right < result.width
  }

  claim every box in picture.boxes {
    0 < result.frame_top + box.rect.top and result.frame_top + box.rect.bottom < result.height
  }

  // It's no larger than that needs, or a case that fits could be dropped as too large.
  claim result.frame_left == margin
    or any box in picture.boxes { result.frame_left + box.rect.left == margin }
  claim result.frame_left + picture.frame_width + margin == result.width
    or any box in picture.boxes { result.frame_left + box.rect.right + margin == result.width }
  claim result.frame_top == margin
    or any box in picture.boxes { result.frame_top + box.rect.top == margin }
  claim result.frame_top + picture.frame_height + margin == result.height
    or any box in picture.boxes { result.frame_top + box.rect.bottom + margin == result.height }

  var left = 0, top = 0, right = picture.frame_width, bottom = picture.frame_height
  for box in picture.boxes {
    left = min(left, box.rect.left)
    top = min(top, box.rect.top)
    right = max(right, box.rect.right)
    bottom = max(bottom, box.rect.bottom)
  }

  Viewport {
    frame_left: margin - left,
    frame_top: margin - top,
    width: right - left + 2 * margin,
    height: bottom - top + 2 * margin,
  }
}

// The part of a picture that the window shows.
pub fn Viewport.area(self) -> Rect {
  Rect {
    left: -@frame_left,
    top: -@frame_top,
    right: @width - @frame_left,
    bottom: @height - @frame_top,
  }
}
