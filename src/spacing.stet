// Where CSS puts things along a track. It's said by the space that's left around them, and nothing
// here uses the code that works that out.
part of tracks

pub spec fn Track.space_before(self, span: Span) -> Int {
  if @is_reversed { @length * span.scale - span.high } else { span.low }
}

pub spec fn Track.space_after(self, span: Span) -> Int {
  if @is_reversed { span.low } else { @length * span.scale - span.high }
}

// How much more than a gap there is from one span to the next.
pub spec fn Track.space_between(self, span: Span, next: Span) -> Int {
  (if @is_reversed { span.low - next.high } else { next.low - span.high }) - @gap * span.scale
}

// Whether things of these sizes, with their gaps, are longer than the track.
pub spec fn Track.is_overfull(self, sizes: [i128], scale: Int) -> Bool {
  sizes.size > 0 and sizes.sum() + scale * @gap * (sizes.size - 1) > scale * @length
}

// What each keyword means. `after` is the space that's left past the last thing.
pub spec fn Spacing.is_right_for(
  self,
  distribution: Distribution,
  count: Int,
  is_overfull: Bool,
  after: Int,
) -> Bool {
  is_at_start = @before == 0 and @between == 0
  (@growth == 0 or (distribution == :stretch and not is_overfull)) and match distribution {
    :flex_start => is_at_start
    :flex_end => after == 0 and @between == 0
    :center => @before == after and @between == 0
    _ if is_overfull => is_at_start
    :stretch => is_at_start and after == 0
    :space_between => @before == 0 and (count == 1 or after == 0)
    :space_around => @before == after and @between == 2 * @before
    :space_evenly => @before == after and @between == @before
  }
}

// The spans have these sizes and this spacing, in order.
pub spec fn Track.spaces(self, sizes: [i128], scale: Int, spacing: Spacing, spans: [Span]) -> Bool {
  spans.size == sizes.size and every at, span in spans {
    span.scale == scale * spacing.parts
      and span.high - span.low == sizes[at] * spacing.parts + spacing.growth
      and if at == 0 {
        @space_before(span) == spacing.before
      } else {
        @space_between(spans[at - 1], span) == spacing.between
      }
  }
}

pub spec fn Track.lines_up(self, sizes: [i128], scale: Int, spans: [Span]) -> Bool {
  opaque
  last = spans.last() else return sizes.is_empty()
  any spacing: Spacing {
    @spaces(sizes, scale, spacing, spans)
      and spacing.is_right_for(
        @distribution,
        sizes.size,
        @is_overfull(sizes, scale),
        @space_after(last),
      )
  }
}

pub spec fn Span.is_clear_of(self, other: Span) -> Bool {
  @scale == other.scale and (@high <= other.low or other.high <= @low)
}

pub spec fn Track.has_in_order(self, earlier: Span, later: Span) -> Bool {
  earlier.scale == later.scale
    and if @is_reversed { later.high <= earlier.low } else { earlier.high <= later.low }
}

// How much longer the span is than size / scale pixels, multiplied by both scales.
pub spec fn Span.length_over(self, size: Int, scale: Int) -> Int {
  (@high - @low) * scale - size * @scale
}
