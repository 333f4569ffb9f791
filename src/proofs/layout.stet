// Why boxes stay in their lines when they're aligned. A box's top and bottom have twice the scale
// of its line's.
part of layout

spec fn spare_height(box: BoxStyle, band: Span) -> Int {
  band.high - band.low - (box.height else 0) * band.scale
}

spec fn lies_in(down: Span, band: Span) -> Bool {
  down.scale == 2 * band.scale and 2 * band.low <= down.low <= down.high <= 2 * band.high
}

spec fn fills(down: Span, band: Span) -> Bool {
  down.scale == 2 * band.scale and down.low == 2 * band.low and down.high == 2 * band.high
}

spec fn comes_before(track: Track, down: Span, band: Span) -> Bool {
  down.scale == 2 * band.scale
    and if track.is_reversed { 2 * band.high <= down.low } else { down.high <= 2 * band.low }
}

spec fn has_room_for(line: [BoxStyle], band: Span) -> Bool {
  band.low <= band.high and every box in line { spare_height(box, band) >= 0 }
}

spec fn is_filled_by(line: [BoxStyle], band: Span) -> Bool {
  any box in line { spare_height(box, band) == 0 }
}

proof fn band_is_filled(row: Row, line: [BoxStyle], height: Int, band: Span) {
  require row.wrap != :nowrap or row.height is none
  require line.size > 0, is_line_height(row, line, height), band.length_over(height, 1) == 0
  claim is_filled_by(line, band)
}

proof fn lengths_match(a: [BoxStyle], b: [BoxStyle], gap: Int) {
  require match_sideways(a, b)
  claim length_at_rest(a, gap) == length_at_rest(b, gap)

  if a.size > 0 { lengths_match(a[..a.size - 1], b[..a.size - 1], gap) }
}
