// Why the rounds of freezing end at one rate for every box. An offer is a rate, of spare / scale
// pixels for each share. A line gets longer as the rate rises, so if one offer leaves it too short,
// the rate that fills it is higher, and an item that passed its maximum passes it there too.
part of flex

// These are `wanted` and `allowed` for any offer at all, where those might overflow.
spec fn Item.wanted_at(self, offer: Offer) -> Int { offer.scale * @base + offer.spare * @weight }

spec fn Item.width_at(self, offer: Offer) -> Int {
  width = max(@wanted_at(offer), offer.scale * @low)
  if @high is some(high) { min(width, offer.scale * high) } else { width }
}

spec fn length_at(items: [Item], offer: Offer) -> Int { items.sum(item => item.width_at(offer)) }

spec fn no_offer() -> Offer { Offer { spare: 0, scale: 1 } }

spec fn Offer.is_at_most(self, other: Offer) -> Bool {
  @spare * other.scale <= other.spare * @scale
}

spec fn Offer.suits(self, is_growing: Bool) -> Bool {
  if is_growing { @spare >= 0 } else { @spare <= 0 }
}

spec fn Offer.fair_width(self, box: BoxStyle) -> Int { width_at_rate(box, @spare, @scale) }

// If the offer makes the line long enough, no item has more than its fair width, and if it makes it
// short enough, none has less. So at an offer that fills the line, freezing has changed nothing.
spec fn is_faithful(boxes: [BoxStyle], items: [Item], room: Int, offer: Offer) -> Bool {
  length = length_at(items, offer)
  items.size == boxes.size and every at, item in items {
    (length < room * offer.scale or item.width_at(offer) <= offer.fair_width(boxes[at]))
      and (length > room * offer.scale or item.width_at(offer) >= offer.fair_width(boxes[at]))
  }
}

// An item hasn't passed the limit that it's moving toward, and one with no share hasn't moved.
spec fn Item.stands_for(self, box: BoxStyle, is_growing: Bool) -> Bool {
  has_share = if is_growing { box.grow > 0 } else { box.shrink > 0 }
  @low == box.min_width
    and @high == box.upper_limit()
    and (if is_growing { @base <= (@high else @base) } else { @base >= @low })
    and (has_share or (@weight == 0 and @base == no_offer().fair_width(box)))
}

spec fn has_further_to_go(items: [Item], room: Int, is_growing: Bool) -> Bool {
  if is_growing {
    length_at(items, no_offer()) <= room
  } else {
    length_at(items, no_offer()) >= room
  }
}

spec fn is_on_course(boxes: [BoxStyle], items: [Item], room: Int, is_growing: Bool) -> Bool {
  opaque
  items.size == boxes.size
    and every at, item in items { item.stands_for(boxes[at], is_growing) }
    and has_further_to_go(items, room, is_growing)
    and every offer: Offer {
      if offer.suits(is_growing) { is_faithful(boxes, items, room, offer) }
    }
}

proof fn width_rises(item: Item, lower: Offer, higher: Offer) {
  require lower.is_at_most(higher)
  claim higher.scale * item.wanted_at(lower) <= lower.scale * item.wanted_at(higher)
  claim higher.scale * item.width_at(lower) <= lower.scale * item.width_at(higher)

  prove lower.spare * higher.scale * item.weight <= higher.spare * lower.scale * item.weight
}

proof fn length_rises(items: [Item], room: Int, lower: Offer, higher: Offer) {
  require lower.is_at_most(higher)
  claim if length_at(items, lower) > room * lower.scale {
    length_at(items, higher) > room * higher.scale
  }

  claim if length_at(items, higher) < room * higher.scale {
    length_at(items, lower) < room * lower.scale
  }

  prove every item in items {
    higher.scale * item.width_at(lower) <= lower.scale * item.width_at(higher)
  } by {
    width_rises(item, lower, higher)
  }

  sum_le(
    items,
    item => higher.scale * item.width_at(lower),
    item => lower.scale * item.width_at(higher),
  )
  prove higher.scale * length_at(items, lower) <= lower.scale * length_at(items, higher)
}

proof fn start_is_on_course(boxes: [BoxStyle], items: [Item], room: Int, is_growing: Bool) {
  require is_growing == (boxes.sum(box => box.natural_width()) < room)
  require items == boxes.map(box => Item(box, is_growing))
  claim is_on_course(boxes, items, room, is_growing)

  sum_same(boxes, box => box.natural_width(), box => Item(box, is_growing).width_at(no_offer()))
}

// What `after_round` does to an item.
spec fn Item.becomes(self, next: Item, offer: Offer, is_too_long: Bool) -> Bool {
  is_frozen = next.weight == 0 and next.low == @low and next.high == @high
  if is_too_long and @wanted_at(offer) < offer.scale * @low {
    is_frozen and next.base == @low
  } else if not is_too_long and @high is some(high) and @wanted_at(offer) > offer.scale * high {
    is_frozen and next.base == high
  } else {
    next == self
  }
}

spec fn is_round(items: [Item], next: [Item], offer: Offer, is_too_long: Bool) -> Bool {
  next.size == items.size and every at, item in items { item.becomes(next[at], offer, is_too_long) }
}

// Whether this offer is the one that was tried, or on the side of it where the answer lies.
spec fn Offer.is_beyond(self, tried: Offer, is_too_long: Bool) -> Bool {
  if is_too_long { @is_at_most(tried) } else { tried.is_at_most(self) }
}

proof fn freezing_an_item(item: Item, next: Item, tried: Offer, is_too_long: Bool, offer: Offer) {
  require item.becomes(next, tried, is_too_long)
  claim if is_too_long {
    next.width_at(offer) <= item.width_at(offer)
  } else {
    next.width_at(offer) >= item.width_at(offer)
  }

  claim if offer.is_beyond(tried, is_too_long) { next.width_at(offer) == item.width_at(offer) }

  if offer.is_beyond(tried, is_too_long) and next != item {
    if is_too_long {
      width_rises(item, offer, tried)
    } else if item.high is some(high) {
      width_rises(item, tried, offer)
    }
  }
}

proof fn freezing_keeps_the_length(
  items: [Item],
  next: [Item],
  tried: Offer,
  is_too_long: Bool,
  offer: Offer,
) {
  require is_round(items, next, tried, is_too_long), offer.is_beyond(tried, is_too_long)
  claim length_at(next, offer) == length_at(items, offer)

  prove every at, item in items { next[at].width_at(offer) == item.width_at(offer) } by {
    freezing_an_item(item, next[at], tried, is_too_long, offer)
  }
}

spec fn misses(items: [Item], room: Int, offer: Offer, is_too_long: Bool) -> Bool {
  if is_too_long {
    length_at(items, offer) > room * offer.scale
  } else {
    length_at(items, offer) < room * offer.scale
  }
}

// On the other side of the offer that was tried, the line still misses in the same way.
proof fn other_side_misses(
  items: [Item],
  next: [Item],
  room: Int,
  tried: Offer,
  is_too_long: Bool,
  offer: Offer,
) {
  require is_round(items, next, tried, is_too_long), misses(items, room, tried, is_too_long)
  claim if offer.is_beyond(tried, is_too_long) {
    length_at(next, offer) == length_at(items, offer)
  } else {
    misses(next, room, offer, is_too_long)
  }

  if not offer.is_beyond(tried, is_too_long) {
    freezing_keeps_the_length(items, next, tried, is_too_long, tried)
    if is_too_long {
      length_rises(next, room, tried, offer)
    } else {
      length_rises(next, room, offer, tried)
    }
  }
}

proof fn round_stays_faithful(
  boxes: [BoxStyle],
  items: [Item],
  next: [Item],
  room: Int,
  tried: Offer,
  is_too_long: Bool,
  offer: Offer,
) {
  require is_round(items, next, tried, is_too_long), misses(items, room, tried, is_too_long)
  require is_faithful(boxes, items, room, offer)
  claim is_faithful(boxes, next, room, offer)

  other_side_misses(items, next, room, tried, is_too_long, offer)
  prove every at, item in items {
    if offer.is_beyond(tried, is_too_long) {
      next[at].width_at(offer) == item.width_at(offer)
    } else if is_too_long {
      next[at].width_at(offer) <= item.width_at(offer)
    } else {
      next[at].width_at(offer) >= item.width_at(offer)
    }
  } by {
    freezing_an_item(item, next[at], tried, is_too_long, offer)
  }
}

proof fn round_stays_on_course(
  boxes: [BoxStyle],
  items: [Item],
  next: [Item],
  room: Int,
  is_growing: Bool,
  tried: Offer,
  is_too_long: Bool,
) {
  require is_round(items, next, tried, is_too_long), misses(items, room, tried, is_too_long)
  require is_on_course(boxes, items, room, is_growing), tried.suits(is_growing)
  claim is_on_course(boxes, next, room, is_growing)

  prove has_further_to_go(next, room, is_growing) by {
    other_side_misses(items, next, room, tried, is_too_long, no_offer())
  }

  prove every offer: Offer {
    if offer.suits(is_growing) { is_faithful(boxes, next, room, offer) }
  } by {
    round_stays_faithful(boxes, items, next, room, tried, is_too_long, offer)
  }
}

proof fn offer_has_the_right_sign(
  boxes: [BoxStyle],
  items: [Item],
  room: Int,
  is_growing: Bool,
  offer: Offer,
) {
  require is_on_course(boxes, items, room, is_growing)
  require offer.spare == room - items.sum(item => item.base)
  claim offer.suits(is_growing)

  prove every at, item in items { item.stands_for(boxes[at], is_growing) }
}

proof fn full_line_is_fair(
  boxes: [BoxStyle],
  items: [Item],
  room: Int,
  is_growing: Bool,
  offer: Offer,
  widths: Widths,
) {
  require is_on_course(boxes, items, room, is_growing), offer.suits(is_growing)
  require widths.scale == offer.scale, widths.scaled.size == items.size
  require every at, item in items { widths.scaled[at] == item.width_at(offer) }
  require widths.scaled.sum() == length_at(items, offer),
    length_at(items, offer) == room * offer.scale
  claim is_fair(boxes, room, widths)

  prove is_fair_at_rate(boxes, room, widths, offer.spare)
}

// If the line isn't filled, any rate that takes every box to its limit will do.
proof fn frozen_line_is_fair(
  boxes: [BoxStyle],
  items: [Item],
  room: Int,
  is_growing: Bool,
  widths: Widths,
) {
  require is_on_course(boxes, items, room, is_growing)
  require widths.scale == 1, widths.scaled.size == items.size, items.size == boxes.size
  require every at, item in items { item.weight == 0 and widths.scaled[at] == item.base }
  require widths.scaled.sum() == items.sum(item => item.base)
  require if widths.scaled.sum() < room {
    is_growing and every at, box in boxes { not can_grow(box, widths.scaled[at], 1) }
  }

  require if widths.scaled.sum() > room {
    not is_growing and every at, box in boxes { not can_shrink(box, widths.scaled[at], 1) }
  }

  claim is_fair(boxes, room, widths)

  if widths.scaled.sum() < room {
    prove is_fair_at_rate(boxes, room, widths, rows.max_amount)
  } else if widths.scaled.sum() > room {
    prove is_fair_at_rate(boxes, room, widths, -1)
  }
}

// An offer would fill the line if it weren't for limits, so if it misses, some item has passed one.
proof fn round_freezes_something(
  items: [Item],
  next: [Item],
  room: Int,
  offer: Offer,
  is_too_long: Bool,
) {
  require is_round(items, next, offer, is_too_long), misses(items, room, offer, is_too_long)
  require offer.scale == items.sum(item => item.weight)
  require offer.spare == room - items.sum(item => item.base)
  claim next.sum(item => item.weight) < items.sum(item => item.weight)

  total_wanted(items, offer)
  prove items.sum(item => item.wanted_at(offer)) == room * offer.scale
  lists_in_order(next.map(item => Int(item.weight)), 1, items.map(item => Int(item.weight)), 1)

  // If nothing was frozen, no limit moved the line in the way that it missed.
  if next.sum(item => item.weight) >= items.sum(item => item.weight) {
    prove every at, item in items { next[at].weight == item.weight }
    if is_too_long {
      prove every at, item in items { item.width_at(offer) <= item.wanted_at(offer) } by {
        prove item.becomes(next[at], offer, is_too_long)
      }

      sum_le(items, item => item.width_at(offer), item => item.wanted_at(offer))
    } else {
      prove every at, item in items { item.width_at(offer) >= item.wanted_at(offer) } by {
        prove item.becomes(next[at], offer, is_too_long)
      }

      sum_le(items, item => item.wanted_at(offer), item => item.width_at(offer))
    }
  }
}

proof fn total_wanted(items: [Item], offer: Offer) {
  claim items.sum(item => item.wanted_at(offer))
    == offer.scale * items.sum(item => item.base) + offer.spare * items.sum(item => item.weight)

  if items.size > 0 { total_wanted(items[..items.size - 1], offer) }
}

// If no fraction in one list is above its match in the other, their totals only tie if they all do.
proof fn lists_in_order(low: [Int], low_scale: Int, high: [Int], high_scale: Int) {
  require low.size == high.size
  require every at in 0..low.size { low[at] * high_scale <= high[at] * low_scale }
  claim low.sum() * high_scale <= high.sum() * low_scale
  claim if low.sum() * high_scale == high.sum() * low_scale {
    every at in 0..low.size { low[at] * high_scale == high[at] * low_scale }
  }

  if low.size > 0 {
    lists_in_order(low[..low.size - 1], low_scale, high[..low.size - 1], high_scale)
  }
}
