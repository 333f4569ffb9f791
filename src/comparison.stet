// Compares two pictures in one pass over their boxes, without visiting any pixels.
part of pictures

// Whether every pixel in the area is the same. Different boxes can make the same picture, since a
// box may be empty, touch another of its color, or have the color of the frame or the page behind
// it.
pub fn Picture.looks_like(self, other: Picture, area: Rect) -> Bool {
  proved require @has_no_overlap() and other.has_no_overlap()
  claim result == every x: Int, y: Int {
    if area.covers(x, y) { @paint_at(x, y) == other.paint_at(x, y) }
  }

  if self == other { return true }

  var difference = Corners { amounts: Map() }
  difference.amounts.reserve(4 * @boxes.size + 8)
  difference.add_picture(self, area, 1)
  difference.add_picture(other, area, -1)

  // This step only says what's now in `difference`.
  prove every x: Int, y: Int {
    difference.at(x, y) == @corner(@boxes, area, x, y) - other.corner(other.boxes, area, x, y)
  }

  for (x, y), amount in difference.amounts {
    if amount != 0 {
      proof corner_shows(self, other, area, x, y)
      return false
    }
  }

  prove every x: Int, y: Int {
    if area.covers(x, y) { @paint_at(x, y) == other.paint_at(x, y) }
  } by {
    corners_decide(self, other, area, x, y)
    shade_is_paint(self, area, x, y)
    shade_is_paint(other, area, x, y)  // The same goes for both.
  }

  true
}

// A color as a number that can be added and subtracted. No two colors have the same shade, and the
// page's is 0, so the blank page around a picture needs no corners.
fn shade(color: Color) -> Int { Int(color.rgb) - Int(page_color.rgb) }

// A number for each pixel, which is the sum of the amounts at or above it and at or left of it. So
// a rectangle of any size takes four amounts, and those of two that touch cancel along the edge.
// Every pixel's number is 0 just when every amount is.
data Corners { amounts: Map<(Int, Int), Int> }

fn Corners.add(edit self, patch: Rect, amount: Int) {
  claim every x: Int, y: Int {
    @at(x, y) == (old self).at(x, y) + patch.corner(amount, x, y)
  }

  if patch.left >= patch.right or patch.top >= patch.bottom { return }

  @amounts.get_or_insert((patch.left, patch.top), 0) += amount
  @amounts.get_or_insert((patch.right, patch.top), 0) -= amount
  @amounts.get_or_insert((patch.left, patch.bottom), 0) -= amount
  @amounts.get_or_insert((patch.right, patch.bottom), 0) += amount
}

// Adds or subtracts each pixel's shade. A box adds its own shade less the one that's behind it,
// which is the frame's or the page's, since no other box is there.
fn Corners.add_picture(edit self, picture: Picture, area: Rect, sign: Int) {
  proved require picture.has_no_overlap() and sign is 1 | -1
  claim every x: Int, y: Int {
    @at(x, y) == (old self).at(x, y) + sign * picture.corner(picture.boxes, area, x, y)
  }

  frame = picture.frame()
  @add(frame.clipped_to(area), sign * shade(frame_color))
  for at, box in picture.boxes {
    invariant every x: Int, y: Int {
      @at(x, y) == (old self).at(x, y) + sign * picture.corner(picture.boxes[..at], area, x, y)
    }

    patch = box.rect.clipped_to(area)
    on_frame = patch.clipped_to(frame)
    if on_frame == patch {
      @add(patch, sign * (shade(box.color) - shade(frame_color)))
    } else {
      @add(patch, sign * shade(box.color))
      @add(on_frame, -sign * shade(frame_color))
    }

    prove every x: Int, y: Int {
      picture.corner(picture.boxes[..at + 1], area, x, y)
        == picture.corner(picture.boxes[..at], area, x, y)
          + patch.corner(shade(box.color), x, y)
          - on_frame.corner(shade(frame_color), x, y)
    } by {
      box_adds_its_shade(picture, at, area, x, y)
      box_adds_its_shade(picture, at, area, x - 1, y)
      box_adds_its_shade(picture, at, area, x, y - 1)
      box_adds_its_shade(picture, at, area, x - 1, y - 1)
    }
  }
}
