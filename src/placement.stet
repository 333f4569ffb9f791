// Where CSS puts a row's boxes. Nothing here uses the code that works that out.
part of layout

// Lines are broken before any box grows or shrinks, but after its limits are applied.
pub spec fn width_at_rest(box: BoxStyle) -> Int { flex.limited(box, box.width, 1) }

pub spec fn length_at_rest(line: [BoxStyle], gap: Int) -> Int {
  line.sum(box => width_at_rest(box) + gap) - gap
}

// No line is empty, and in a row that wraps, a line is only too long if it has just one box.
pub spec fn can_be_a_line(row: Row, line: [BoxStyle]) -> Bool {
  line.size > 0
    and (row.wrap == :nowrap or line.size == 1 or length_at_rest(line, row.gap) <= row.width)
}

pub spec fn must_break(row: Row, line: [BoxStyle], next: BoxStyle) -> Bool {
  row.wrap != :nowrap and length_at_rest(line, row.gap) + row.gap + width_at_rest(next) > row.width
}

// The lines have the row's boxes in order, and a line only ends where the next box wouldn't fit.
pub spec fn are_lines_of(row: Row, lines: [[BoxStyle]]) -> Bool {
  lines.flat_map(line => line) == row.boxes
    and every line in lines { can_be_a_line(row, line) }
    and every at in 1..lines.size {
      lines[at].first() is some(next) and must_break(row, lines[at - 1], next)
    }
}

pub spec fn runs_rightward(row: Row) -> Bool {
  match row.text_direction {
    :ltr => row.direction == :row
    :rtl => row.direction == :row_reverse
  }
}

pub spec fn track_of_boxes(row: Row) -> Track {
  Track {
    length: row.width,
    gap: row.gap,
    distribution: row.justify_content,
    is_reversed: not runs_rightward(row),
  }
}

// The boxes have fair shares of the room that the gaps leave, and are justified in what's left.
pub spec fn are_justified(
  row: Row,
  line: [BoxStyle],
  placed: [Placed],
  widths: flex.Widths,
) -> Bool {
  flex.is_fair(line, row.width - row.gap * (line.size - 1), widths)
    and track_of_boxes(row).lines_up(widths.scaled, widths.scale, placed.map(box => box.across))
    and track_of_boxes(row).is_overfull(widths.scaled, widths.scale)
      == any box in placed { not box.across.is_within(row.width) }
}

// A line is as tall as its tallest box, unless it's the only line that a row with a height can
// have.
pub spec fn is_line_height(row: Row, line: [BoxStyle], height: Int) -> Bool {
  if row.wrap == :nowrap and row.height is some(given) { return height == given }
  every box in line { (box.height else 0) <= height }
    and (height == 0 or any box in line { (box.height else 0) == height })
}

// Whether a box's top and bottom are right, in a line that has those of `band`.
pub spec fn is_aligned(row: Row, box: BoxStyle, band: Span, down: Span) -> Bool {
  above = down.low - 2 * band.low
  below = 2 * band.high - down.high
  (before, after) = if row.wrap == :wrap_reverse { (below, above) } else { (above, below) }
  has_own_height = down.high - down.low == (box.height else 0) * down.scale
  down.scale == 2 * band.scale and match box.align_self else row.align_items {
    :stretch => before == 0 and if box.height is none { after == 0 } else { has_own_height }
    :flex_start => before == 0 and has_own_height
    :flex_end => after == 0 and has_own_height
    :center => before == after and has_own_height
  }
}

pub spec fn is_line_placed(row: Row, line: [BoxStyle], placed: [Placed], band: Span) -> Bool {
  opaque
  placed.size == line.size
    and every at, box in line { is_aligned(row, box, band, placed[at].down) }
    and any widths: flex.Widths { are_justified(row, line, placed, widths) }
}

// `placed` is the boxes of each of these lines in turn, and each line is placed in its own band.
pub spec fn are_lines_placed(
  row: Row,
  lines: [[BoxStyle]],
  bands: [Span],
  placed: [Placed],
) -> Bool {
  line = lines.last() else return placed.is_empty()
  index = lines.size - 1
  start = placed.size - line.size
  start >= 0
    and bands.size == lines.size
    and are_lines_placed(row, lines[..index], bands[..index], placed[..start])
    and is_line_placed(row, line, placed[start..], bands[index])
}

// The first line is at the top of the frame, or with wrap-reverse, at its bottom.
pub spec fn track_of_lines(row: Row, frame_height: Int) -> Track {
  Track {
    length: frame_height,
    gap: row.gap,
    distribution: row.align_content,
    is_reversed: row.wrap == :wrap_reverse,
  }
}

pub spec fn Layout.has_lines(
  self,
  row: Row,
  lines: [[BoxStyle]],
  heights: [i128],
  bands: [Span],
) -> Bool {
  heights.size == lines.size
    and every at, line in lines { is_line_height(row, line, heights[at]) }
    and @frame_width == row.width
    and @frame_height == (row.height else (heights.sum() + max(lines.size - 1, 0) * row.gap))
    and track_of_lines(row, @frame_height).lines_up(heights, 1, bands)
    and are_lines_placed(row, lines, bands, @boxes)
    and (row.wrap == :nowrap
      or track_of_lines(row, @frame_height).is_overfull(heights, 1)
        == any box in @boxes { not box.down.is_within(@frame_height) })
}

pub spec fn Layout.follows_css(self, row: Row) -> Bool {
  opaque
  any lines: List<[BoxStyle]>, heights: List<i128>, bands: List<Span> {
    are_lines_of(row, lines) and @has_lines(row, lines, heights, bands)
  }
}

pub spec fn Placed.is_clear_of(self, other: Placed) -> Bool {
  @down.is_clear_of(other.down) or @across.is_clear_of(other.across)
}

pub spec fn none_overlap(placed: [Placed]) -> Bool {
  every later in 0..placed.size {
    every earlier in 0..later { placed[earlier].is_clear_of(placed[later]) }
  }
}

// Whether two lists of boxes differ in nothing but their heights and alignment.
pub spec fn match_sideways(a: [BoxStyle], b: [BoxStyle]) -> Bool {
  a.size == b.size and every at, box in a {
    b[at] == BoxStyle { ..box, height: b[at].height, align_self: b[at].align_self }
  }
}

// Heights and alignment never change where a line ends.
pub proof fn line_breaks_ignore_alignment(a: Row, b: Row, start: Size) {
  require a.width == b.width, a.gap == b.gap, a.wrap == b.wrap, match_sideways(a.boxes, b.boxes)
  require start < a.boxes.size
  claim line_end(a, start) == line_end(b, start)

  if line_end(a, start) returns end_a and line_end(b, start) returns end_b {
    lengths_match(a.boxes[start..end_a], b.boxes[start..end_a], a.gap)
    lengths_match(a.boxes[start..end_b], b.boxes[start..end_b], a.gap)
  }
}

// Nor do they change the widths of a line's boxes.
pub proof fn widths_ignore_alignment(a: [BoxStyle], b: [BoxStyle], room: Int, widths: flex.Widths) {
  require match_sideways(a, b)
  claim flex.is_fair(a, room, widths) == flex.is_fair(b, room, widths)
}
