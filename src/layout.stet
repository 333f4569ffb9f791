// Works out exactly where a browser has to put each box of a row.
import ./flex { Scale }
import ./pictures { Picture, Rect }
import ./rows { BoxStyle, Color, Row, box_height }

// A position that's scaled / scale pixels to the right of the frame's left edge.
pub data Edge { scaled: i128, scale: Scale }

fn Edge.is_whole(self) -> Bool { @scaled.floor_mod(@scale) == 0 }

// Halves go to the right, as they do when a browser paints.
fn Edge.nearest_pixel(self) -> Int { Int((2 * @scaled + @scale).floor_div(2 * @scale)) }

// Heights and gaps are whole, so only the left and right edges can fall between pixels.
pub data Placed { left: Edge, right: Edge, top: Int, color: Color }

fn Placed.painted(self) -> Rect {
  Rect {
    left: @left.nearest_pixel(),
    top: @top,
    right: @right.nearest_pixel(),
    bottom: @top + box_height,
    color: @color,
  }
}

pub data Layout { frame_width: Int, frame_height: Int, boxes: List<Placed> }

pub fn Layout.is_on_whole_pixels(self) -> Bool {
  @boxes.all(box => box.left.is_whole() and box.right.is_whole())
}

pub fn Layout.painted(self) -> Picture {
  boxes = @boxes.map(box => box.painted())
  Picture { frame_width: @frame_width, frame_height: @frame_height, boxes }
}

// Where the line that begins with the box at `start` ends. It takes that box even if it's too wide.
fn line_end(row: Row, start: Size) -> Size {
  require start < row.boxes.size

  if row.wrap == :nowrap { return row.boxes.size }
  var used: Int = row.boxes[start].natural_width()
  for at in start + 1..row.boxes.size {
    used += row.gap + row.boxes[at].natural_width()
    if used > row.width { return at }
  }

  row.boxes.size
}

fn break_lines(row: Row) -> List<List<BoxStyle>> {
  var lines = List<List<BoxStyle>>(), start = 0
  while start < row.boxes.size {
    end = line_end(row, start)
    lines.push(row.boxes[start..end])
    start = end
  }

  lines
}

fn place_line(row: Row, line: [BoxStyle], top: Int) -> List<Placed> {
  widths = flex.share_space(line, row.width - row.gap * (line.size - 1))
  scale = widths.scale
  var placed = List<Placed>(), offset: i128 = 0
  for at, box in line {
    width = widths.scaled[at]
    left = if row.starts_at_right() { scale * row.width - offset - width } else { offset }
    placed.push(Placed {
      left: Edge { scaled: left, scale },
      right: Edge { scaled: left + width, scale },
      top,
      color: box.color,
    })

    offset += width + scale * row.gap
  }

  placed
}

pub fn lay_out(row: Row) -> Layout {
  lines = break_lines(row)
  pitch = box_height + row.gap
  var boxes = List<Placed>()
  for at, line in lines {
    lines_above = if row.wrap == :wrap_reverse { lines.size - 1 - at } else { at }
    boxes.append(place_line(row, line, lines_above * pitch))
  }

  frame_height = if lines.is_empty() { 0 } else { lines.size * pitch - row.gap }
  Layout { frame_width: row.width, frame_height, boxes }
}
