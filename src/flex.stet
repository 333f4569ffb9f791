// Shares out the space of one line, as section 9.7 of CSS Flexible Box Layout Level 1 does.
// Nothing is rounded here.
import ./rows { Amount, BoxStyle }

pub type Scale = i128 where it >= 1

// The width of each box, in units of 1 / scale of a pixel.
pub data Widths { scaled: List<i128>, scale: Scale }

// A box while its width is being worked out. Once it's frozen, its weight is 0 and `base` is its
// final width.
data Item { base: Amount, weight: Size, low: Amount, high: Amount? }

fn Item.new(box: BoxStyle, is_growing: Bool) -> Item {
  weight = if is_growing { box.grow } else { box.shrink * box.width }
  item = Item { base: box.width, weight, low: box.min_width, high: box.upper_limit() }
  natural = box.natural_width()
  is_past_limit = if is_growing { box.width > natural } else { box.width < natural }
  if weight == 0 or is_past_limit { item.frozen_at(natural) } else { item }
}

fn Item.frozen_at(self, width: Amount) -> Item { Item { ..self, base: width, weight: 0 } }

// What one round offers: `spare` pixels, which may be negative, split into `scale` equal parts.
data Offer { spare: i128, scale: Scale }

// The scaled width that the offer would give this item if it had no limits.
fn Item.wanted(self, offer: Offer) -> i128 { offer.scale * @base + offer.spare * @weight }

// The nearest scaled width to that one which its limits allow.
fn Item.allowed(self, offer: Offer) -> i128 {
  width = max(@wanted(offer), offer.scale * @low)
  if @high is some(high) { min(width, offer.scale * high) } else { width }
}

// If limits made the line too long, only the items at their minimum are frozen, since the others
// will be offered less next time. If they made it too short, only those at their maximum are.
fn Item.after_round(self, offer: Offer, is_too_long: Bool) -> Item {
  if is_too_long {
    if @wanted(offer) < offer.scale * @low { return @frozen_at(@low) }
  } else if @high is some(high) and @wanted(offer) > offer.scale * high {
    return @frozen_at(high)
  }

  self
}

// Gives each box its width. `room` is the line's width less its gaps, so it may be negative.
pub fn share_space(boxes: [BoxStyle], room: Int) -> Widths {
  is_growing = boxes.sum(box => box.natural_width()) < room
  var items = boxes.map(box => Item(box, is_growing))
  loop {
    scale = items.sum(item => i128(item.weight))
    if scale == 0 {
      return Widths { scaled: items.map(item => i128(item.base)), scale: 1 }
    }

    offer = Offer { spare: i128(room) - items.sum(item => i128(item.base)), scale }
    scaled = items.map(item => item.allowed(offer))
    excess = scaled.sum() - scale * room
    if excess == 0 { return Widths { scaled, scale } }

    items = items.map(item => item.after_round(offer, excess > 0))
  }
}
