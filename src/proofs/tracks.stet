// What the loop that lines things up needs for its invariants.
part of tracks

// The space that's left after the last thing.
spec fn Spacing.left_over(self, spare: Int, count: Int) -> Int {
  spare * @parts - @before - (count - 1) * @between - count * @growth
}

// How far from the start of the track the thing after this one begins.
spec fn Track.next_offset(self, span: Span, spacing: Spacing) -> Int {
  @length * span.scale - @space_after(span) + @gap * span.scale + spacing.between
}
