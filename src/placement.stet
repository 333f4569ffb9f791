// Where CSS puts a row's boxes. Nothing here uses the code that works that out.
part of layout

// Lines are broken before any box grows or shrinks, but after its limits are applied.
pub spec fn width_at_rest(box: BoxStyle) -> Int { flex.limited(box, box.width, 1) }

pub spec fn length_at_rest(line: [BoxStyle], gap: Int) -> Int {
  line.sum(box => width_at_rest(box) + gap) - gap
}

// No line is empty, and in a row that wraps, a line is only too long if it has just one box.
pub spec fn can_be_a_line(row: Row, line: [BoxStyle]) -> Bool {
  line.size > 0
    and (row.wrap == :nowrap or line.size == 1 or length_at_rest(line, row.gap) <= row.width)
}

pub spec fn must_break(row: Row, line: [BoxStyle], next: BoxStyle) -> Bool {
  row.wrap != :nowrap and length_at_rest(line, row.gap) + row.gap + width_at_rest(next) > row.width
}

// The lines have the row's boxes in order, and a line only ends where the next box wouldn't fit.
pub spec fn are_lines_of(row: Row, lines: [List<BoxStyle>]) -> Bool {
  lines.flat_map(line => line) == row.boxes
    and every line in lines { can_be_a_line(row, line) }
    and every at in 1..lines.size {
      lines[at].first() is some(next) and must_break(row, lines[at - 1], next)
    }
}

pub spec fn runs_rightward(row: Row) -> Bool {
  match row.text_direction {
    :ltr => row.direction == :row
    :rtl => row.direction == :row_reverse
  }
}

pub spec fn track_of_boxes(row: Row) -> Track {
  Track {
    length: row.width,
    gap: row.gap,
    distribution: row.justify_content,
    is_reversed: not runs_rightward(row),
  }
}

// The boxes have fair shares of the room that the gaps leave, and are justified in what's left.
pub spec fn are_justified(
  row: Row,
  line: [BoxStyle],
  placed: [Placed],
  widths: flex.Widths,
) -> Bool {
  flex.is_fair(line, row.width - row.gap * (line.size - 1), widths)
    and track_of_boxes(row).lines_up(widths.scaled, widths.scale, placed.map(box => box.across))
}

pub spec fn is_line_placed(row: Row, line: [BoxStyle], placed: [Placed], top: Int) -> Bool {
  opaque
  every box in placed { box.top == top }
    and any widths: flex.Widths { are_justified(row, line, placed, widths) }
}

// Lines are a gap apart. The first is at the top of the frame, or with wrap-reverse, at its bottom.
pub spec fn line_top(row: Row, frame_height: Int, index: Int) -> Int {
  distance = index * (box_height + row.gap)
  if row.wrap == :wrap_reverse { frame_height - box_height - distance } else { distance }
}

// `placed` is the boxes of each of these lines in turn, and each line is placed as it should be.
pub spec fn are_lines_placed(
  row: Row,
  lines: [List<BoxStyle>],
  placed: [Placed],
  frame_height: Int,
) -> Bool {
  line = lines.last() else return placed.is_empty()
  index = lines.size - 1
  start = placed.size - line.size
  start >= 0
    and are_lines_placed(row, lines[..index], placed[..start], frame_height)
    and is_line_placed(row, line, placed[start..], line_top(row, frame_height, index))
}

pub spec fn Layout.has_lines(self, row: Row, lines: [List<BoxStyle>]) -> Bool {
  @frame_width == row.width
    and @frame_height == lines.size * box_height + max(lines.size - 1, 0) * row.gap
    and are_lines_placed(row, lines, @boxes, @frame_height)
}

pub spec fn Layout.follows_css(self, row: Row) -> Bool {
  opaque
  any lines: List<List<BoxStyle>> { are_lines_of(row, lines) and @has_lines(row, lines) }
}

pub spec fn Placed.is_clear_of(self, other: Placed) -> Bool {
  @top + box_height <= other.top
    or other.top + box_height <= @top
    or @across.is_clear_of(other.across)
}

pub spec fn none_overlap(placed: [Placed]) -> Bool {
  every later in 0..placed.size {
    every earlier in 0..later { placed[earlier].is_clear_of(placed[later]) }
  }
}
