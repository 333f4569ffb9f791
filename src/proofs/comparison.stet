// Why two pictures are the same just when their corners cancel. The amount at a corner is a pixel's
// shade, less those to its left and above it, plus the one that's diagonally between those.
part of pictures

spec fn Corners.at(self, x: Int, y: Int) -> Int { @amounts.get((x, y)) else 0 }

spec fn Rect.holds(self, x: Int, y: Int) -> Bool { @left <= x < @right and @top <= y < @bottom }

spec fn Rect.filled_with(self, amount: Int, x: Int, y: Int) -> Int {
  if @holds(x, y) { amount } else { 0 }
}

spec fn Rect.corner(self, amount: Int, x: Int, y: Int) -> Int {
  @filled_with(amount, x, y)
    - @filled_with(amount, x - 1, y)
    - @filled_with(amount, x, y - 1)
    + @filled_with(amount, x - 1, y - 1)
}

// A pixel's shade with just these boxes over the frame. Nothing outside the area counts.
spec fn Picture.shade_at(self, boxes: [PaintedBox], area: Rect, x: Int, y: Int) -> Int {
  claim area.holds(x, y) or result == 0

  if not area.holds(x, y) { return 0 }
  last = boxes.last() else return @frame().filled_with(shade(frame_color), x, y)
  if last.rect.holds(x, y) { return shade(last.color) }
  @shade_at(boxes[..boxes.size - 1], area, x, y)
}

spec fn Picture.corner(self, boxes: [PaintedBox], area: Rect, x: Int, y: Int) -> Int {
  @shade_at(boxes, area, x, y)
    - @shade_at(boxes, area, x - 1, y)
    - @shade_at(boxes, area, x, y - 1)
    + @shade_at(boxes, area, x - 1, y - 1)
}

proof fn box_adds_its_shade(picture: Picture, at: Int, area: Rect, x: Int, y: Int) {
  require picture.has_no_overlap(), 0 <= at < picture.boxes.size

  spec patch = picture.boxes[at].rect.clipped_to(area)
  claim picture.shade_at(picture.boxes[..at + 1], area, x, y)
    == picture.shade_at(picture.boxes[..at], area, x, y)
      + patch.filled_with(shade(picture.boxes[at].color), x, y)
      - patch.clipped_to(picture.frame()).filled_with(shade(frame_color), x, y)
}

proof fn shade_is_paint(picture: Picture, area: Rect, x: Int, y: Int) {
  claim if area.holds(x, y) {
    picture.shade_at(picture.boxes, area, x, y) == shade(picture.paint_at(x, y))
  }
}

// If a corner doesn't cancel, one of the four pixels around it differs.
proof fn corner_shows(a: Picture, b: Picture, area: Rect, x: Int, y: Int) {
  require a.corner(a.boxes, area, x, y) != b.corner(b.boxes, area, x, y)
  claim any near_x: Int, near_y: Int {
    area.covers(near_x, near_y) and a.paint_at(near_x, near_y) != b.paint_at(near_x, near_y)
  }

  // The prover needs only some of these, but the argument is about all four pixels of both.
  shade_is_paint(a, area, x, y)
  shade_is_paint(b, area, x, y)
  shade_is_paint(a, area, x - 1, y)
  shade_is_paint(b, area, x - 1, y)
  shade_is_paint(a, area, x, y - 1)
  shade_is_paint(b, area, x, y - 1)
  shade_is_paint(a, area, x - 1, y - 1)
  shade_is_paint(b, area, x - 1, y - 1)
}

// If they all cancel, each pixel agrees, since the three before it do.
proof fn corners_decide(a: Picture, b: Picture, area: Rect, x: Int, y: Int) {
  require every at_x: Int, at_y: Int {
    if area.holds(at_x, at_y) {
      a.corner(a.boxes, area, at_x, at_y) == b.corner(b.boxes, area, at_x, at_y)
    }
  }

  claim a.shade_at(a.boxes, area, x, y) == b.shade_at(b.boxes, area, x, y)
  decreases max(x - area.left + 1, 0) + max(y - area.top + 1, 0)

  if area.holds(x, y) {
    corners_decide(a, b, area, x - 1, y)
    corners_decide(a, b, area, x, y - 1)
    corners_decide(a, b, area, x - 1, y - 1)
  }
}
