// Why freezing an item never spoils a line that could have been filled exactly.
part of flex

spec fn Item.is_unbounded(self) -> Bool { @weight > 0 and @high is none }

spec fn Item.widest(self) -> Int {
  if @weight > 0 and @high is some(high) { high } else { @base }
}

spec fn Item.narrowest(self) -> Int {
  if @weight > 0 { @low } else { @base }
}

// Whether the items that aren't frozen yet could still use up the room, or get inside it.
spec fn can_fill(items: [Item], room: Int) -> Bool {
  items.any(item => item.is_unbounded()) or items.sum(item => item.widest()) >= room
}

spec fn can_fit(items: [Item], room: Int) -> Bool { items.sum(item => item.narrowest()) <= room }

proof fn start_leaves_a_way(boxes: [BoxStyle], items: [Item], room: Int, is_growing: Bool) {
  require is_growing == (boxes.sum(box => box.natural_width()) < room)
  require items == boxes.map(box => Item(box, is_growing))
  claim if is_growing { can_fit(items, room) } else { can_fill(items, room) }
}

proof fn round_can_still_fill(
  items: [Item],
  next: [Item],
  offer: Offer,
  room: Int,
  is_too_long: Bool,
) {
  require next == items.map(item => item.after_round(offer, is_too_long))
  require every item in items { item.allowed(offer) returns _ }
  require if is_too_long { items.sum(item => item.allowed(offer)) > room * offer.scale }
  claim if is_too_long or can_fill(items, room) { can_fill(next, room) }

  prove every at, item in items { next[at] == item.after_round(offer, is_too_long) }
  prove next.sum(item => item.widest())
    == items.sum(item => item.after_round(offer, is_too_long).widest())

  if not is_too_long {
    prove every at, item in items { next[at].is_unbounded() == item.is_unbounded() }
    sum_same(items, item => item.widest(), item => item.after_round(offer, is_too_long).widest())
  } else if not next.any(item => item.is_unbounded()) {
    prove every item in items { not item.after_round(offer, is_too_long).is_unbounded() }
    sum_le(
      items,
      item => item.allowed(offer),
      item => offer.scale * item.after_round(offer, is_too_long).widest(),
    )
    sum_scaled(
      items,
      offer.scale,
      item => item.after_round(offer, is_too_long).widest(),
      item => offer.scale * item.after_round(offer, is_too_long).widest(),
    )
    prove offer.scale * next.sum(item => item.widest()) > offer.scale * room
  }
}

proof fn round_can_still_fit(
  items: [Item],
  next: [Item],
  offer: Offer,
  room: Int,
  is_too_long: Bool,
) {
  require next == items.map(item => item.after_round(offer, is_too_long))
  require every item in items { item.allowed(offer) returns _ }
  require if not is_too_long { items.sum(item => item.allowed(offer)) < room * offer.scale }
  claim if not is_too_long or can_fit(items, room) { can_fit(next, room) }

  prove next.sum(item => item.narrowest())
    == items.sum(item => item.after_round(offer, is_too_long).narrowest())

  if is_too_long {
    sum_same(
      items,
      item => item.narrowest(),
      item => item.after_round(offer, is_too_long).narrowest(),
    )
  } else {
    sum_le(
      items,
      item => offer.scale * item.after_round(offer, is_too_long).narrowest(),
      item => item.allowed(offer),
    )
  }
}
