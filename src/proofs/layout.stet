// What the loop that places a line's boxes needs for its invariant.
part of layout

// How far from the start of the line the box after this one begins.
spec fn Placed.next_offset(self, row: Row) -> Int {
  end = if runs_rightward(row) { @right.scaled } else { row.width * @left.scale - @left.scaled }
  end + row.gap * @left.scale
}
