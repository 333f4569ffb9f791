// Why only one split is fair: no box is narrower at a higher rate, so two rates that give a line
// the same length give each box the same width.
part of flex

spec fn are_equal(a: Widths, b: Widths) -> Bool {
  a.scaled.size == b.scaled.size
    and every at, width in a.scaled { width * b.scale == b.scaled[at] * a.scale }
}

spec fn unlimited(box: BoxStyle, offer: Offer) -> Int {
  box.width * offer.scale + offer.spare * shares_of(box, offer.spare > 0)
}

proof fn limits_keep_order(
  box: BoxStyle,
  low: Int,
  low_scale: Scale,
  high: Int,
  high_scale: Scale,
) {
  require low * high_scale <= high * low_scale
  claim limited(box, low, low_scale) * high_scale <= limited(box, high, high_scale) * low_scale

  limits_scale(box, low, low_scale, high_scale)
}

proof fn limits_scale(box: BoxStyle, width: Int, scale: Scale, factor: Scale) {
  claim limited(box, width, scale) * factor == limited(box, width * factor, scale * factor)
}

proof fn fair_width_rises(box: BoxStyle, lower: Offer, higher: Offer) {
  require lower.is_at_most(higher)
  claim lower.fair_width(box) * higher.scale <= higher.fair_width(box) * lower.scale

  limits_keep_order(box, unlimited(box, lower), lower.scale, unlimited(box, higher), higher.scale)
}

// A box that can't grow gains nothing from a higher rate, and likewise for one that can't shrink.
proof fn fair_width_stops(box: BoxStyle, lower: Offer, higher: Offer) {
  require lower.is_at_most(higher)
  require (lower.spare >= 0 and not can_grow(box, lower.fair_width(box), lower.scale))
    or (higher.spare <= 0 and not can_shrink(box, higher.fair_width(box), higher.scale))
  claim lower.fair_width(box) * higher.scale == higher.fair_width(box) * lower.scale

  low = lower.fair_width(box)
  high = higher.fair_width(box)
  if is_at_maximum(box, low, lower.scale) or is_at_minimum(box, high, higher.scale) {
    fair_width_rises(box, lower, higher)
  } else {
    // It has no share, so neither rate moves it.
    prove unlimited(box, lower) == box.width * lower.scale
      and unlimited(box, higher) == box.width * higher.scale
  }
}

proof fn fair_splits_agree(
  boxes: [BoxStyle],
  room: Int,
  a: Widths,
  rate_a: i128,
  b: Widths,
  rate_b: i128,
) {
  require is_fair_at_rate(boxes, room, a, rate_a), is_fair_at_rate(boxes, room, b, rate_b)
  require rate_a * b.scale <= rate_b * a.scale
  claim are_equal(a, b)

  lower = Offer { spare: rate_a, scale: a.scale }
  higher = Offer { spare: rate_b, scale: b.scale }
  if a.scaled.sum() < room * a.scale or b.scaled.sum() > room * b.scale {
    prove every at in 0..boxes.size { a.scaled[at] * b.scale == b.scaled[at] * a.scale } by {
      fair_width_stops(boxes[at], lower, higher)
    }
  } else {
    prove every at in 0..boxes.size { a.scaled[at] * b.scale <= b.scaled[at] * a.scale } by {
      fair_width_rises(boxes[at], lower, higher)
    }

    lists_in_order(a.scaled, a.scale, b.scaled, b.scale)
  }
}

proof fn compare_gains(gain: Int, rate: Int, shares: Int, free_shares: Int) {
  require free_shares >= 0
  claim if gain * free_shares < rate * free_shares * shares { gain < rate * shares }
  claim if gain * free_shares > rate * free_shares * shares { gain > rate * shares }
}
