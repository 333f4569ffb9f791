// Puts things one after another along a track, and shares out the space that they leave. It serves
// for the boxes of a line, and for the lines of a row.
import ./flex { Scale }
import ./rows { Amount, Distribution }

part spacing, proofs/tracks

// Things start from 0, or from `length` if the track is reversed.
pub data Track { length: Int, gap: Amount, distribution: Distribution, is_reversed: Bool }

// What lies between low / scale and high / scale pixels.
pub data Span { low: i128, high: i128, scale: Scale }

pub spec fn Span.is_at(self, low: Int, high: Int) -> Bool {
  @low == low * @scale and @high == high * @scale
}

pub fn Span.is_whole(self) -> Bool {
  is_whole_pixel(@low, @scale) and is_whole_pixel(@high, @scale)
}

pub spec fn Span.is_within(self, length: Int) -> Bool { 0 <= @low and @high <= length * @scale }

pub fn Span.sticks_out_of(self, length: Int) -> Bool {
  claim result == not @is_within(length)

  @low < 0 or @high > length * @scale
}

// Halves go to the right or the bottom, as they do when a browser paints.
pub spec fn Span.rounds_to(self, low: Int, high: Int) -> Bool {
  -@scale < 2 * (low * @scale - @low) <= @scale and -@scale < 2 * (high * @scale - @high) <= @scale
}

pub fn Span.nearest_pixels(self) -> (Int, Int) {
  claim @rounds_to(result.0, result.1)
  claim @is_at(result.0, result.1) == @is_whole()

  (nearest_pixel(@low, @scale), nearest_pixel(@high, @scale))
}

// Most edges are in whole or half pixels, and these two avoid a slow division for those.
fn is_whole_pixel(scaled: i128, scale: Scale) -> Bool {
  if scale == 1 { true } else if scale == 2 { scaled % 2 == 0 } else { scaled % scale == 0 }
}

fn nearest_pixel(scaled: i128, scale: Scale) -> Int {
  if scale == 1 { return Int(scaled) }
  if scale == 2 { return Int((scaled + 1) >> 1) }
  Int((2 * scaled + scale).floor_div(2 * scale))
}

// Where the spare space goes: before the first thing, into each gap, or into each thing. The unit
// is 1 / parts of the spare space's own, so that nothing is rounded.
pub data Spacing { before: i128 = 0, between: i128 = 0, growth: i128 = 0, parts: Scale = 1 }

fn Spacing.new(distribution: Distribution, spare: i128, count: Size) -> Spacing {
  require count > 0
  claim result.is_right_for(distribution, count, spare < 0, result.left_over(spare, count))
  claim result.between >= 0 and result.growth >= 0
  claim (result.before >= 0 and result.left_over(spare, count) >= 0) == (spare >= 0)

  match distribution {
    :flex_end => Spacing { before: spare }
    :center => Spacing { before: spare, parts: 2 }
    :stretch if spare > 0 => Spacing { growth: spare, parts: count }
    :space_between if spare > 0 and count > 1 => Spacing { between: spare, parts: count - 1 }
    :space_around if spare > 0 => Spacing { before: spare, between: 2 * spare, parts: 2 * count }
    :space_evenly if spare > 0 => Spacing { before: spare, between: spare, parts: count + 1 }
    :flex_start | :stretch | :space_between | :space_around | :space_evenly => Spacing {}
  }
}

// Gives each thing its place. Their sizes are in units of 1 / scale of a pixel.
pub fn Track.line_up(self, sizes: [i128], scale: Scale) -> List<Span> {
  proved require every size in sizes { size >= 0 }
  claim result.size == sizes.size and @lines_up(sizes, scale, result)

  // Whatever that rule says, things stay in order, and only stick out if they can't all fit.
  claim every later in 0..result.size {
    every earlier in 0..later { @has_in_order(result[earlier], result[later]) }
  }

  claim (every span in result { span.is_within(@length) }) == not @is_overfull(sizes, scale)

  // Nothing shrinks, and only stretch makes anything larger.
  claim every at, span in result { span.length_over(sizes[at], scale) >= 0 }
  claim if @distribution != :stretch or @is_overfull(sizes, scale) {
    every at, span in result { span.length_over(sizes[at], scale) == 0 }
  }

  if sizes.is_empty() { return [] }

  spare = scale * (@length - @gap * (sizes.size - 1)) - sizes.sum()
  spacing = Spacing(@distribution, spare, sizes.size)
  unit = scale * spacing.parts
  var spans = List<Span>(), offset = spacing.before
  spans.reserve(sizes.size)
  for at, size in sizes {
    invariant spans.size == at and @spaces(sizes[..at], scale, spacing, spans)
    invariant offset
      == spacing.before
        + sizes[..at].sum() * spacing.parts
        + at * (spacing.growth + unit * @gap + spacing.between)
    invariant if at > 0 { offset == @next_offset(spans[at - 1], spacing) }
    invariant offset >= spacing.before
    invariant every span in spans {
      span.scale == unit
        and spacing.before <= @space_before(span)
        and @next_offset(span, spacing) <= offset
    }

    invariant every later in 0..spans.size {
      every earlier in 0..later { @has_in_order(spans[earlier], spans[later]) }
    }

    grown = size * spacing.parts + spacing.growth
    low = if @is_reversed { unit * @length - offset - grown } else { offset }
    spans.push(Span { low, high: low + grown, scale: unit })
    offset += grown + unit * @gap + spacing.between
  }

  spec last = spans[spans.size - 1]
  prove (spare < 0) == @is_overfull(sizes, scale)
  prove @space_after(last) == spacing.left_over(spare, sizes.size)
  prove @spaces(sizes, scale, spacing, spans)
  prove spacing.is_right_for(
    @distribution,
    sizes.size,
    @is_overfull(sizes, scale),
    @space_after(last),
  )
  prove if spare < 0 {
    not spans[0].is_within(@length) or not last.is_within(@length)
  }

  prove every at, span in spans { span.length_over(sizes[at], scale) == spacing.growth * scale }
  spans
}
