// Works out exactly where a browser has to put each box of a row.
import ./colors { Color }
import ./flex
import ./pictures { PaintedBox, Picture, Rect }
import ./rows { Amount, BoxStyle, Row }
import ./tracks { Span, Track }

part placement, proofs/layout

// Both spans are measured from the frame's top left corner.
pub data Placed { across: Span, down: Span, color: Color }

pub spec fn Placed.shows(self, box: BoxStyle) -> Bool {
  @color == box.color and flex.is_within_limits(box, @across.high - @across.low, @across.scale)
}

pub proof fn whole_pixels_keep_limits(placed: Placed, box: BoxStyle, left: Int, right: Int) {
  require placed.shows(box), placed.across.is_at(left, right)
  claim flex.is_within_limits(box, right - left, 1)
}

pub spec fn Placed.is_painted_as(self, box: PaintedBox) -> Bool {
  @across.rounds_to(box.rect.left, box.rect.right)
    and @down.rounds_to(box.rect.top, box.rect.bottom)
    and box.color == @color
}

fn Placed.painted(self) -> PaintedBox {
  (left, right) = @across.nearest_pixels()
  (top, bottom) = @down.nearest_pixels()
  PaintedBox { rect: Rect { left, top, right, bottom }, color: @color }
}

pub data Layout { frame_width: Int, frame_height: Int, boxes: List<Placed> }

pub fn Layout.is_on_whole_pixels(self) -> Bool {
  claim result == every box in @boxes { is_on_pixels(box.across) and is_on_pixels(box.down) }

  @boxes.all(box => box.across.is_whole() and box.down.is_whole())
}

pub spec fn is_on_pixels(span: Span) -> Bool {
  span.is_at(span.low / span.scale, span.high / span.scale)
}

// A line's boxes and gaps are wider than the row just when one of those boxes sticks out of it.
pub fn Layout.overflows_sideways(self) -> Bool {
  claim result == any box in @boxes { not box.across.is_within(@frame_width) }

  @boxes.any(box => box.across.sticks_out_of(@frame_width))
}

// The same goes for the height of a wrapping row's lines, since each has a box that's as tall as
// it.
pub fn Layout.overflows_vertically(self) -> Bool {
  claim result == any box in @boxes { not box.down.is_within(@frame_height) }

  @boxes.any(box => box.down.sticks_out_of(@frame_height))
}

pub fn Layout.painted(self) -> Picture {
  // The picture has the same frame and boxes, with each edge at its nearest pixel.
  claim result.frame_width == @frame_width and result.frame_height == @frame_height
  claim result.boxes.size == @boxes.size
  claim every at, box in @boxes { box.is_painted_as(result.boxes[at]) }

  // Rounding makes no boxes overlap.
  claim if none_overlap(@boxes) { result.has_no_overlap() }

  boxes = @boxes.map(box => box.painted())
  Picture { frame_width: @frame_width, frame_height: @frame_height, boxes }
}

// Where the line that begins with the box at `start` ends. It takes that box even if it's too wide.
fn line_end(row: Row, start: Size) -> Size {
  require start < row.boxes.size
  claim start < result <= row.boxes.size
  claim can_be_a_line(row, row.boxes[start..result])
  claim result == row.boxes.size or must_break(row, row.boxes[start..result], row.boxes[result])

  if row.wrap == :nowrap { return row.boxes.size }
  var used: Int = row.boxes[start].natural_width()
  for at in start + 1..row.boxes.size {
    invariant used == length_at_rest(row.boxes[start..at], row.gap)

    used += row.gap + row.boxes[at].natural_width()
    if used > row.width { return at }
  }

  row.boxes.size
}

fn break_lines(row: Row) -> List<[BoxStyle]> {
  claim are_lines_of(row, result)

  var lines = List<[BoxStyle]>(), start = 0
  while start < row.boxes.size {
    invariant if lines.last() is some(line) and start < row.boxes.size {
      must_break(row, line, row.boxes[start])
    }

    end = line_end(row, start)
    lines.push(row.boxes[start..end])
    start = end
  }

  lines
}

fn line_height(row: Row, line: [BoxStyle]) -> Amount {
  claim is_line_height(row, line, result)

  if row.wrap == :nowrap and row.height is some(height) { return height }
  var tallest: Amount = 0
  for box in line { tallest = max(tallest, box.height else 0) }
  tallest
}

// Finds a box's top and bottom from its line's. The scale is doubled, so that centering is exact.
fn align(row: Row, box: BoxStyle, band: Span) -> Span {
  claim is_aligned(row, box, band, result)
  claim result.scale == 2 * band.scale
  claim if spare_height(box, band) >= 0 { lies_in(result, band) }
  claim if spare_height(box, band) == 0 { fills(result, band) }

  alignment = box.align_self else row.align_items
  room = band.high - band.low
  is_stretched = alignment == :stretch and box.height is none
  height = if is_stretched { room } else { band.scale * (box.height else 0) }
  halves_before = match alignment {
    :stretch | :flex_start => 0
    :center => 1
    :flex_end => 2
  }

  halves_above = if row.wrap == :wrap_reverse { 2 - halves_before } else { halves_before }
  top = 2 * band.low + halves_above * (room - height)
  Span { low: top, high: top + 2 * height, scale: 2 * band.scale }
}

// `band` runs from the line's top to its bottom.
fn place_line(row: Row, line: [BoxStyle], band: Span) -> List<Placed> {
  claim result.size == line.size and every at, box in line { result[at].shows(box) }
  claim is_line_placed(row, line, result, band)
  claim none_overlap(result)
  claim every at, box in line {
    result[at].down.scale == 2 * band.scale
      and (spare_height(box, band) < 0 or lies_in(result[at].down, band))
      and (spare_height(box, band) != 0 or fills(result[at].down, band))
  }

  widths = flex.share_space(line, row.width - row.gap * (line.size - 1))
  track = Track {
    length: row.width,
    gap: row.gap,
    distribution: row.justify_content,
    is_reversed: row.starts_at_right(),
  }

  spans = track.line_up(widths.scaled, widths.scale)
  prove every at, box in line {
    flex.is_within_limits(box, spans[at].high - spans[at].low, spans[at].scale)
  }

  placed = List.filled_by(line.size, at => Placed {
    across: spans[at],
    down: align(row, line[at], band),
    color: line[at].color,
  })

  prove placed.map(box => box.across) == spans
  placed
}

pub fn lay_out(row: Row) -> Layout {
  // No box is lost, added, reordered or given a width outside its limits.
  claim result.boxes.size == row.boxes.size
  claim every at, box in row.boxes { result.boxes[at].shows(box) }

  // The line breaks, and each box's width and place, are the ones that CSS gives.
  claim result.follows_css(row)

  // Whatever those rules say, no box hides part of another, or is above or below an auto row.
  claim none_overlap(result.boxes)
  claim if row.height is none {
    every box in result.boxes { box.down.is_within(result.frame_height) }
  }

  lines = break_lines(row)
  heights = lines.map(line => i128(line_height(row, line)))
  frame_height = row.height else (Int(heights.sum()) + row.gap * max(lines.size - 1, 0))
  track = Track {
    length: frame_height,
    gap: row.gap,
    distribution: row.align_content,
    is_reversed: row.wrap == :wrap_reverse,
  }

  bands = track.line_up(heights, 1)
  spec holds_boxes = row.wrap != :nowrap or row.height is none
  spec is_overfull = track.is_overfull(heights, 1)
  prove every at, line in lines { is_line_height(row, line, heights[at]) }
  prove every at, line in lines {
    if holds_boxes { has_room_for(line, bands[at]) }
  }

  prove every at, line in lines {
    if holds_boxes and is_overfull { is_filled_by(line, bands[at]) }
  } by {
    band_is_filled(row, line, heights[at], bands[at])
  }

  var boxes = List<Placed>()
  boxes.reserve(row.boxes.size)
  for at, line in lines {
    invariant boxes.size == lines[..at].flat_map(done => done).size
    invariant every i, box in lines[..at].flat_map(done => done) { boxes[i].shows(box) }
    invariant are_lines_placed(row, lines[..at], bands[..at], boxes)
    invariant if at < lines.size {
      every box in boxes { comes_before(track, box.down, bands[at]) }
    }

    invariant if holds_boxes and not is_overfull {
      every box in boxes { box.down.is_within(frame_height) }
    }

    invariant if holds_boxes
        and is_overfull
        and every box in boxes { box.down.is_within(frame_height) } {
      every band in bands[..at] { band.is_within(frame_height) }
    }

    placed = place_line(row, line, bands[at])

    prove if holds_boxes and is_overfull {
      any box in placed { fills(box.down, bands[at]) }
    }

    boxes.append(placed)
  }

  Layout { frame_width: row.width, frame_height, boxes }
}
