// Where CSS puts a row's boxes. Nothing here uses the code that works that out.
part of layout

// Lines are broken before any box grows or shrinks, but after its limits are applied.
pub spec fn width_at_rest(box: BoxStyle) -> Int { flex.limited(box, box.width, 1) }

pub spec fn length_at_rest(line: [BoxStyle], gap: Int) -> Int {
  line.sum(box => width_at_rest(box) + gap) - gap
}

// No line is empty, and in a row that wraps, a line is only too long if it has just one box.
pub spec fn can_be_a_line(row: Row, line: [BoxStyle]) -> Bool {
  line.size > 0
    and (row.wrap == :nowrap or line.size == 1 or length_at_rest(line, row.gap) <= row.width)
}

pub spec fn must_break(row: Row, line: [BoxStyle], next: BoxStyle) -> Bool {
  row.wrap != :nowrap and length_at_rest(line, row.gap) + row.gap + width_at_rest(next) > row.width
}

// The lines have the row's boxes in order, and a line only ends where the next box wouldn't fit.
pub spec fn are_lines_of(row: Row, lines: [List<BoxStyle>]) -> Bool {
  lines.flat_map(line => line) == row.boxes
    and every line in lines { can_be_a_line(row, line) }
    and every at in 1..lines.size {
      lines[at].first() is some(next) and must_break(row, lines[at - 1], next)
    }
}
