// Each answer here was worked out by hand from the CSS specification.

// Describes each span as low..high, for things with a gap of 10.
fn places(
  length: Int,
  distribution: Distribution,
  sizes: [i128],
  is_reversed: Bool = false,
) -> Text {
  Track { length, gap: 10, distribution, is_reversed }.line_up(sizes, 1)
    .map(span => "{F64(span.low) / F64(span.scale)}..{F64(span.high) / F64(span.scale)}")
    .join(" ")
}

test "each keyword shares out what the things and their gaps leave" {
  expect places(120, :flex_start, [20, 30]) == "0..20 30..60"
  expect places(120, :flex_end, [20, 30]) == "60..80 90..120"
  expect places(120, :center, [20, 30]) == "30..50 60..90"
  expect places(120, :space_between, [20, 30]) == "0..20 90..120"
  expect places(120, :space_around, [20, 30]) == "15..35 75..105"
  expect places(120, :space_evenly, [20, 30]) == "20..40 70..100"
  expect places(120, :stretch, [20, 30]) == "0..50 60..120"
}

test "a reversed track starts from its far end" {
  expect places(120, :flex_start, [20, 30], is_reversed: true) == "100..120 60..90"
  expect places(120, :flex_end, [20, 30], is_reversed: true) == "40..60 0..30"
}

test "a lone thing is at the start with space-between, and centered with the other two" {
  expect places(25, :space_between, [20]) == "0..20"
  expect places(25, each(:space_around, :space_evenly), [20]) == "2.5..22.5"
}

test "only center and flex-end put an overflow before the start" {
  expect places(40, :center, [20, 30]) == "-10..10 20..50"
  expect places(40, :flex_end, [20, 30]) == "-20..0 10..40"
  other = each<Distribution>(:flex_start, :stretch, :space_between, :space_around, :space_evenly)
  expect places(40, other, [20, 30]) == "0..20 30..60"
}
