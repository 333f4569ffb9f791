// Works out exactly where a browser has to put each box of a row.
import ./flex
import ./pictures { Picture, Rect }
import ./rows { BoxStyle, Color, Row, box_height }
import ./tracks { Span, Track }

part placement

// `across` is measured rightward from the frame's left edge.
pub data Placed { across: Span, top: Int, color: Color }

pub spec fn Placed.shows(self, box: BoxStyle) -> Bool {
  @color == box.color and flex.is_within_limits(box, @across.high - @across.low, @across.scale)
}

pub proof fn whole_pixels_keep_limits(placed: Placed, box: BoxStyle, left: Int, right: Int) {
  require placed.shows(box), placed.across.is_at(left, right)
  claim flex.is_within_limits(box, right - left, 1)
}

pub spec fn Placed.is_painted_as(self, rect: Rect) -> Bool {
  @across.rounds_to(rect.left, rect.right)
    and rect.top == @top
    and rect.bottom == @top + box_height
    and rect.color == @color
}

fn Placed.painted(self) -> Rect {
  (left, right) = @across.nearest_pixels()
  Rect { left, top: @top, right, bottom: @top + box_height, color: @color }
}

pub data Layout { frame_width: Int, frame_height: Int, boxes: List<Placed> }

pub fn Layout.is_on_whole_pixels(self) -> Bool {
  claim result == every box in @boxes { is_on_pixels(box.across) }

  @boxes.all(box => box.across.is_whole())
}

pub spec fn is_on_pixels(span: Span) -> Bool {
  span.is_at(span.low / span.scale, span.high / span.scale)
}

pub fn Layout.painted(self) -> Picture {
  // The picture has the same frame and boxes, with each edge at its nearest pixel.
  claim result.frame_width == @frame_width and result.frame_height == @frame_height
  claim result.boxes.size == @boxes.size
  claim every at, box in @boxes { box.is_painted_as(result.boxes[at]) }

  boxes = @boxes.map(box => box.painted())
  Picture { frame_width: @frame_width, frame_height: @frame_height, boxes }
}

// Where the line that begins with the box at `start` ends. It takes that box even if it's too wide.
fn line_end(row: Row, start: Size) -> Size {
  require start < row.boxes.size
  claim start < result <= row.boxes.size
  claim can_be_a_line(row, row.boxes[start..result])
  claim result == row.boxes.size or must_break(row, row.boxes[start..result], row.boxes[result])

  if row.wrap == :nowrap { return row.boxes.size }
  var used: Int = row.boxes[start].natural_width()
  for at in start + 1..row.boxes.size {
    invariant used == length_at_rest(row.boxes[start..at], row.gap)

    used += row.gap + row.boxes[at].natural_width()
    if used > row.width { return at }
  }

  row.boxes.size
}

fn break_lines(row: Row) -> List<List<BoxStyle>> {
  claim are_lines_of(row, result)

  var lines = List<List<BoxStyle>>(), start = 0
  while start < row.boxes.size {
    invariant if lines.last() is some(line) and start < row.boxes.size {
      must_break(row, line, row.boxes[start])
    }

    end = line_end(row, start)
    lines.push(row.boxes[start..end])
    start = end
  }

  lines
}

fn place_line(row: Row, line: [BoxStyle], top: Int) -> List<Placed> {
  claim result.size == line.size and every at, box in line { result[at].shows(box) }
  claim is_line_placed(row, line, result, top)
  claim none_overlap(result) and every box in result { box.top == top }

  widths = flex.share_space(line, row.width - row.gap * (line.size - 1))
  track = Track {
    length: row.width,
    gap: row.gap,
    distribution: row.justify_content,
    is_reversed: row.starts_at_right(),
  }

  spans = track.line_up(widths.scaled, widths.scale)
  List.filled_by(line.size, at => Placed { across: spans[at], top, color: line[at].color })
}

pub fn lay_out(row: Row) -> Layout {
  // No box is lost, added, reordered or given a width outside its limits.
  claim result.boxes.size == row.boxes.size
  claim every at, box in row.boxes { result.boxes[at].shows(box) }

  // The line breaks, and each box's width and place, are the ones that CSS gives.
  claim result.follows_css(row)

  // Whatever those rules say, no box hides part of another, or is above or below the frame.
  claim none_overlap(result.boxes)
  claim every box in result.boxes { 0 <= box.top <= result.frame_height - box_height }

  lines = break_lines(row)
  pitch = box_height + row.gap
  frame_height = if lines.is_empty() { 0 } else { lines.size * pitch - row.gap }
  var boxes = List<Placed>()
  for at, line in lines {
    invariant boxes.size == lines[..at].flat_map(done => done).size
    invariant every i, box in lines[..at].flat_map(done => done) { boxes[i].shows(box) }
    invariant are_lines_placed(row, lines[..at], boxes, frame_height)
    invariant every box in boxes {
      if row.wrap == :wrap_reverse {
        line_top(row, frame_height, at) + box_height <= box.top
      } else {
        box.top + box_height <= line_top(row, frame_height, at)
      }
    }

    lines_above = if row.wrap == :wrap_reverse { lines.size - 1 - at } else { at }
    boxes.append(place_line(row, line, lines_above * pitch))
  }

  Layout { frame_width: row.width, frame_height, boxes }
}
