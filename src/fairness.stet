// What it means to share a line's space fairly. Nothing here uses the code that does it.
part of flex

pub spec fn is_within_limits(box: BoxStyle, scaled_width: Int, scale: Int) -> Bool {
  scaled_width >= box.min_width * scale
    and not (box.max_width is some(most) and scaled_width > max(most, box.min_width) * scale)
}

pub spec fn can_grow(box: BoxStyle, scaled_width: Int, scale: Int) -> Bool {
  box.grow > 0 and not (box.max_width is some(most) and scaled_width >= most * scale)
}

pub spec fn can_shrink(box: BoxStyle, scaled_width: Int, scale: Int) -> Bool {
  box.shrink > 0 and scaled_width > box.min_width * scale
}

// CSS takes more from a wider box, so shrink shares count once for each pixel of width.
pub spec fn shares_of(box: BoxStyle, is_growing: Bool) -> Int {
  if is_growing { box.grow } else { box.shrink * box.width }
}

// The scaled width of a box that gains `rate` for each of its shares, as far as its limits allow.
// At a negative rate it shrinks.
pub spec fn width_at_rate(box: BoxStyle, rate: Int, scale: Int) -> Int {
  limited(box, box.width * scale + rate * shares_of(box, rate > 0), scale)
}

pub spec fn limited(box: BoxStyle, scaled_width: Int, scale: Int) -> Int {
  capped = if box.max_width is some(most) { min(scaled_width, most * scale) } else { scaled_width }
  max(capped, box.min_width * scale)
}

// One rate applies to every box. It fills the room exactly, or else no rate could come closer.
pub spec fn is_fair(boxes: [BoxStyle], room: Int, widths: Widths) -> Bool {
  opaque
  any rate: i128 { is_fair_at_rate(boxes, room, widths, rate) }
}

pub spec fn is_fair_at_rate(boxes: [BoxStyle], room: Int, widths: Widths, rate: Int) -> Bool {
  Widths { scaled, scale } = widths
  scaled.size == boxes.size
    and every at, box in boxes { scaled[at] == width_at_rate(box, rate, scale) }
    and (scaled.sum() >= room * scale
      or (rate >= 0 and every at, box in boxes { not can_grow(box, scaled[at], scale) }))
    and (scaled.sum() <= room * scale
      or (rate <= 0 and every at, box in boxes { not can_shrink(box, scaled[at], scale) }))
}

// Take any box that's short of its limits. Each other box has gained or lost just as much for each
// of its shares, unless it's held at a limit that this would have taken it past.
pub proof fn shares_are_respected(
  boxes: [BoxStyle],
  room: Int,
  widths: Widths,
  free: Size,
  other: Size,
) {
  require is_fair(boxes, room, widths), widths.scaled.size == boxes.size
  require free < boxes.size, other < boxes.size
  require not is_at_minimum(boxes[free], widths.scaled[free], widths.scale)
  require not is_at_maximum(boxes[free], widths.scaled[free], widths.scale)

  spec free_gain = widths.scaled[free] - boxes[free].width * widths.scale
  spec other_gain = widths.scaled[other] - boxes[other].width * widths.scale
  spec got = other_gain * shares_of(boxes[free], free_gain > 0)
  spec due = free_gain * shares_of(boxes[other], free_gain > 0)
  claim if free_gain != 0 and got < due {
    is_at_maximum(boxes[other], widths.scaled[other], widths.scale)
  }

  claim if free_gain != 0 and got > due {
    is_at_minimum(boxes[other], widths.scaled[other], widths.scale)
  }

  prove every rate: i128 {
    if is_fair_at_rate(boxes, room, widths, rate) and free_gain != 0 {
      (got >= due or is_at_maximum(boxes[other], widths.scaled[other], widths.scale))
        and (got <= due or is_at_minimum(boxes[other], widths.scaled[other], widths.scale))
    }
  } by {
    prove free_gain == rate * shares_of(boxes[free], rate > 0)
    compare_gains(
      other_gain,
      rate,
      shares_of(boxes[other], rate > 0),
      shares_of(boxes[free], rate > 0),
    )
  }
}

// `is_fair` leaves nothing open: any two answers that it accepts have the same widths.
pub proof fn only_one_split_is_fair(boxes: [BoxStyle], room: Int, a: Widths, b: Widths) {
  require is_fair(boxes, room, a), is_fair(boxes, room, b)
  claim a.scaled.size == b.scaled.size
    and every at, width in a.scaled { width * b.scale == b.scaled[at] * a.scale }

  prove every rate_a: i128, rate_b: i128 {
    if is_fair_at_rate(boxes, room, a, rate_a) and is_fair_at_rate(boxes, room, b, rate_b) {
      are_equal(a, b)
    }
  } by {
    if rate_a * b.scale <= rate_b * a.scale {
      fair_splits_agree(boxes, room, a, rate_a, b, rate_b)
    } else {
      fair_splits_agree(boxes, room, b, rate_b, a, rate_a)
    }
  }
}

pub spec fn is_at_minimum(box: BoxStyle, scaled_width: Int, scale: Int) -> Bool {
  scaled_width == box.min_width * scale
}

pub spec fn is_at_maximum(box: BoxStyle, scaled_width: Int, scale: Int) -> Bool {
  box.max_width is some(most) and scaled_width == max(most, box.min_width) * scale
}
