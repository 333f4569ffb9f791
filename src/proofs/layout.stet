// What the loops that place boxes and lines need for their invariants.
part of layout

// How far from the start of the line the box after this one begins.
spec fn Placed.next_offset(self, row: Row) -> Int {
  end = if runs_rightward(row) { @right.scaled } else { row.width * @left.scale - @left.scaled }
  end + row.gap * @left.scale
}

proof fn one_more_line(
  row: Row,
  lines: [List<BoxStyle>],
  at: Size,
  done: [Placed],
  placed: [Placed],
  frame_height: Int,
) {
  require at < lines.size, placed.size == lines[at].size
  require are_lines_placed(row, lines[..at], done, frame_height)
  require is_line_placed(row, lines[at], placed, line_top(row, frame_height, at))
  claim are_lines_placed(row, lines[..at + 1], done + placed, frame_height)
}
