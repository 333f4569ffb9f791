// Shares out the space of one line, as section 9.7 of CSS Flexible Box Layout Level 1 does.
// Nothing is rounded here.
import ./rows { Amount, BoxStyle }

part fairness, proofs/fairness, proofs/flex, proofs/rates

pub type Scale = i128 where it >= 1

// The width of each box, in units of 1 / scale of a pixel.
pub data Widths { scaled: List<i128>, scale: Scale }

// A box while its width is being worked out. Once it's frozen, its weight is 0 and `base` is its
// final width.
type Item { base: Amount, weight: Size, low: Amount, high: Amount? }
  claim if @high is some(high) { @low <= high }
  claim if @weight == 0 { @low <= @base <= (@high else @base) }

fn Item.new(box: BoxStyle, is_growing: Bool) -> Item {
  weight = if is_growing { box.grow } else { box.shrink * box.width }
  natural = box.natural_width()
  is_past_limit = if is_growing { box.width > natural } else { box.width < natural }
  frozen = Item { base: natural, weight: 0, low: box.min_width, high: box.upper_limit() }
  if weight == 0 or is_past_limit { frozen } else { Item { ..frozen, base: box.width, weight } }
}

// What one round offers: `spare` pixels, which may be negative, split into `scale` equal parts.
data Offer { spare: i128, scale: Scale }

// The scaled width that the offer would give this item if it had no limits.
fn Item.wanted(self, offer: Offer) -> i128 { offer.scale * @base + offer.spare * @weight }

// The nearest scaled width to that one which its limits allow.
fn Item.allowed(self, offer: Offer) -> i128 {
  width = max(@wanted(offer), offer.scale * @low)
  if @high is some(high) { min(width, offer.scale * high) } else { width }
}

// If limits made the line too long, only the items at their minimum are frozen, since the others
// will be offered less next time. If they made it too short, only those at their maximum are.
fn Item.after_round(self, offer: Offer, is_too_long: Bool) -> Item {
  if is_too_long {
    if @wanted(offer) < offer.scale * @low { return Item { ..self, base: @low, weight: 0 } }
  } else if @high is some(high) and @wanted(offer) > offer.scale * high {
    return Item { ..self, base: high, weight: 0 }
  }

  self
}

// Gives each box its width. `room` is the line's width less its gaps, so it may be negative.
pub fn share_space(boxes: [BoxStyle], room: Int) -> Widths {
  // No box is ever narrower than its minimum, or wider than a maximum that's above that.
  claim result.scaled.size == boxes.size
  claim every at, box in boxes { is_within_limits(box, result.scaled[at], result.scale) }

  // Space is left over only if every box that has a growth share has reached its maximum.
  claim if result.scaled.sum() < room * result.scale {
    every at, box in boxes { not can_grow(box, result.scaled[at], result.scale) }
  }

  // The line overflows only if every box that has a shrink share has reached its minimum.
  claim if result.scaled.sum() > room * result.scale {
    every at, box in boxes { not can_shrink(box, result.scaled[at], result.scale) }
  }

  // Each box gets space in proportion to its share, unless that would take it past a limit.
  claim is_fair(boxes, room, result)

  claim terminates

  is_growing = boxes.sum(box => box.natural_width()) < room
  var items = boxes.map(box => Item(box, is_growing))
  proof start_leaves_a_way(boxes, items, room, is_growing)
  proof start_is_on_course(boxes, items, room, is_growing)
  loop {
    decreases items.sum(item => item.weight)
    invariant items.size == boxes.size
    invariant every at, item in items {
      item.low == boxes[at].min_width and item.high == boxes[at].upper_limit()
    }

    // A box is only frozen short of a limit if the others can still make up the difference.
    invariant can_fill(items, room)
      or every at, item in items { item.weight > 0 or not can_grow(boxes[at], item.base, 1) }
    invariant can_fit(items, room)
      or every at, item in items { item.weight > 0 or not can_shrink(boxes[at], item.base, 1) }

    invariant if is_growing { can_fit(items, room) } else { can_fill(items, room) }
    invariant is_on_course(boxes, items, room, is_growing)

    scale = items.sum(item => i128(item.weight))
    if scale == 0 {
      widths = Widths { scaled: items.map(item => i128(item.base)), scale: 1 }
      proof frozen_line_is_fair(boxes, items, room, is_growing, widths)
      return widths
    }

    offer = Offer { spare: i128(room) - items.sum(item => i128(item.base)), scale }
    scaled = items.map(item => item.allowed(offer))
    excess = scaled.sum() - scale * room
    prove every item in items { item.allowed(offer) == item.width_at(offer) }
    prove scaled.sum() == length_at(items, offer) by {
      sum_same(items, item => item.allowed(offer), item => item.width_at(offer))
    }

    proof offer_has_the_right_sign(boxes, items, room, is_growing, offer)
    if excess == 0 {
      widths = Widths { scaled, scale }
      proof full_line_is_fair(boxes, items, room, is_growing, offer, widths)
      return widths
    }

    next = items.map(item => item.after_round(offer, excess > 0))
    prove can_fill(next, room) or (excess < 0 and not can_fill(items, room)) by {
      round_can_still_fill(items, next, offer, room, excess > 0)
    }

    prove can_fit(next, room) or (excess > 0 and not can_fit(items, room)) by {
      round_can_still_fit(items, next, offer, room, excess > 0)
    }

    proof round_stays_on_course(boxes, items, next, room, is_growing, offer, excess > 0)
    proof round_freezes_something(items, next, room, offer, excess > 0)
    items = next
  }
}
