// A slow model of a browser, which shares only the types of its input with the program.
//
// It reaches the widths by another road than CSS's rounds of freezing. Every box grows or shrinks
// at a steady rate and stops at its limit, and the model finds the time at which the line is full.
import random
import ./colors { Color }
import ./features { Feature }
import ./rows { Alignment, BoxStyle, Direction, Distribution, Row, TextDirection, Wrap }

pub data Ratio { over: Int, under: Int }

pub fn ratio(over: Int, under: Int = 1) -> Ratio {
  divisor = over.abs().gcd(under.abs()) * under.sign()
  Ratio { over: over / divisor, under: under / divisor }
}

fn Ratio.plus(self, r: Ratio) -> Ratio {
  ratio(@over * r.under + r.over * @under, @under * r.under)
}

pub fn Ratio.minus(self, r: Ratio) -> Ratio { @plus(ratio(-r.over, r.under)) }
fn Ratio.times(self, r: Ratio) -> Ratio { ratio(@over * r.over, @under * r.under) }
fn Ratio.per(self, r: Ratio) -> Ratio { @times(ratio(r.under, r.over)) }
fn Ratio.is_below(self, r: Ratio) -> Bool { @over * r.under < r.over * @under }

fn limited(box: BoxStyle, width: Ratio) -> Ratio {
  capped = if box.max_width is some(most) and ratio(most).is_below(width) {
    ratio(most)
  } else {
    width
  }

  if capped.is_below(ratio(box.min_width)) { ratio(box.min_width) } else { capped }
}

fn length_at_rest(line: [BoxStyle], gap: Int) -> Int {
  line.sum(box => limited(box, ratio(box.width)).over + gap) - gap
}

data Mover { box: BoxStyle, rate: Int }

fn Mover.width_at(self, time: Ratio) -> Ratio {
  limited(@box, ratio(@box.width).plus(time.times(ratio(@rate))))
}

fn length_at(movers: [Mover], gap: Int, time: Ratio) -> Ratio {
  var length = ratio(-gap)
  for mover in movers { length = length.plus(mover.width_at(time)).plus(ratio(gap)) }
  length
}

fn time_when_full(movers: [Mover], row: Row) -> Ratio {
  // The length changes steadily between the times at which a box meets a limit.
  var times: List<Ratio> = [ratio(row.width)]
  for mover in movers {
    if mover.rate == 0 { continue }
    times.push(ratio(mover.box.min_width - mover.box.width, mover.rate))
    if mover.box.max_width is some(most) { times.push(ratio(most - mover.box.width, mover.rate)) }
  }

  times.sort_with((a, b) => a.is_below(b))
  var now = ratio(0)
  for next in times.filter(time => time.over > 0) {
    spare_now = ratio(row.width).minus(length_at(movers, row.gap, now))
    spare_next = ratio(row.width).minus(length_at(movers, row.gap, next))
    if spare_now.over == 0 { return now }
    if spare_now.over.sign() != spare_next.over.sign() {
      return now.plus(next.minus(now).times(spare_now.per(spare_now.minus(spare_next))))
    }

    now = next
  }

  now
}

// How far a keyword moves the thing at this index from where flex-start puts it.
fn shift(keyword: Distribution, spare: Ratio, index: Int, count: Int) -> Ratio {
  share = match keyword {
    :flex_end => ratio(1)
    :center => ratio(1, 2)
    _ if spare.over < 0 => ratio(0)
    :flex_start => ratio(0)
    :stretch => ratio(index, count)
    :space_between => if count == 1 { ratio(0) } else { ratio(index, count - 1) }
    :space_around => ratio(2 * index + 1, 2 * count)
    :space_evenly => ratio(index + 1, count + 1)
  }

  spare.times(share)
}

pub data Drawn { left: Ratio, right: Ratio, top: Ratio, bottom: Ratio, color: Color }
pub data Drawing { width: Int, height: Int, boxes: List<Drawn> }

fn lines_of(row: Row) -> List<List<BoxStyle>> {
  var lines = List<List<BoxStyle>>()
  for box in row.boxes {
    fits = lines.last() is some(line)
      and (row.wrap == :nowrap or length_at_rest(line + [box], row.gap) <= row.width)
    if fits { lines[lines.size - 1].push(box) } else { lines.push([box]) }
  }

  lines
}

fn tallest(line: [BoxStyle]) -> Int { line.map(box => Int(box.height else 0)).max() else 0 }

fn height_of_lines(row: Row) -> Int {
  max(lines_of(row).sum(line => tallest(line) + row.gap) - row.gap, 0)
}

fn movers_of(row: Row, line: [BoxStyle]) -> List<Mover> {
  has_room = length_at_rest(line, row.gap) < row.width
  line.map(box => Mover { box, rate: if has_room { box.grow } else { -box.shrink * box.width } })
}

pub fn is_disputed(row: Row) -> Bool {
  is_too_wide = lines_of(row).any(line => {
    movers = movers_of(row, line)
    ratio(row.width).is_below(length_at(movers, row.gap, time_when_full(movers, row)))
  })

  is_too_tall = row.height is some(height) and height_of_lines(row) > height
  (row.justify_content.name.starts_with("space_") and is_too_wide)
    or (row.align_content.name.starts_with("space_") and row.wrap != :nowrap and is_too_tall)
}

// Draws a line from left to right, with its start at the top.
fn draw_line(row: Row, line: [BoxStyle], line_top: Ratio, line_height: Ratio) -> List<Drawn> {
  movers = movers_of(row, line)
  time = time_when_full(movers, row)
  spare = ratio(row.width).minus(length_at(movers, row.gap, time))
  var boxes = List<Drawn>(), x = ratio(0)
  for at, box in line {
    width = movers[at].width_at(time)
    left = x.plus(shift(row.justify_content, spare, at, line.size))
    x = x.plus(width).plus(ratio(row.gap))

    alignment = box.align_self else row.align_items
    var height = ratio(box.height else 0), top = line_top
    if alignment == :stretch and box.height is none { height = line_height }
    if alignment == :flex_end { top = top.plus(line_height.minus(height)) }
    if alignment == :center { top = top.plus(line_height.minus(height).per(ratio(2))) }
    boxes.push(Drawn {
      left,
      right: left.plus(width),
      top,
      bottom: top.plus(height),
      color: box.color,
    })
  }

  boxes
}

pub fn draw(row: Row) -> Drawing {
  lines = lines_of(row)
  height = row.height else height_of_lines(row)
  spare = height - height_of_lines(row)
  var boxes = List<Drawn>(), y = 0
  for at, line in lines {
    var top = ratio(0), line_height = ratio(height)
    if row.wrap != :nowrap {
      top = ratio(y).plus(shift(row.align_content, ratio(spare), at, lines.size))
      growth = if row.align_content == :stretch { max(spare, 0) } else { 0 }
      line_height = ratio(tallest(line)).plus(ratio(growth, lines.size))
    }

    boxes.append(draw_line(row, line, top, line_height))
    y += tallest(line) + row.gap
  }

  for edit box in boxes {
    if row.wrap == :wrap_reverse { box = upside_down(box, height) }
    if row.direction == :row_reverse { box = mirrored(box, row.width) }
    if row.text_direction == :rtl { box = mirrored(box, row.width) }
  }

  Drawing { width: row.width, height, boxes }
}

fn upside_down(box: Drawn, height: Int) -> Drawn {
  Drawn { ..box, top: ratio(height).minus(box.bottom), bottom: ratio(height).minus(box.top) }
}

fn mirrored(box: Drawn, width: Int) -> Drawn {
  Drawn { ..box, left: ratio(width).minus(box.right), right: ratio(width).minus(box.left) }
}

// The left and right edges of the frame and of every box.
fn Drawing.xs(self) -> List<Ratio> {
  [ratio(0), ratio(@width)] + @boxes.flat_map(box => [box.left, box.right])
}

fn Drawing.ys(self) -> List<Ratio> {
  [ratio(0), ratio(@height)] + @boxes.flat_map(box => [box.top, box.bottom])
}

pub fn Drawing.is_whole(self) -> Bool { (@xs() + @ys()).all(edge => edge.under == 1) }

// Whether the frame and the boxes, with 8 pixels all around, are over 16,384 pixels either way.
pub fn Drawing.is_too_large(self) -> Bool {
  [@xs(), @ys()].any(edges => edges.any(a => edges.any(b => ratio(16_368).is_below(b.minus(a)))))
}

// A box paints the pixels whose centers it covers.
fn pixels_between(low: Ratio, high: Ratio) -> List<Int> {
  var pixels = List<Int>()
  for pixel in low.over.floor_div(low.under)..=high.over.floor_div(high.under) {
    center = ratio(2 * pixel + 1, 2)
    if low.is_below(center) and not high.is_below(center) { pixels.push(pixel) }
  }

  pixels
}

const grey = Color { rgb: 0xdddddd }
const white = Color { rgb: 0xffffff }

// The color of every pixel that isn't white, as the blank page is.
pub fn Drawing.pixels(self) -> Map<(Int, Int), Color> {
  var pixels = Map<(Int, Int), Color>()
  for x in 0..@width {
    for y in 0..@height { pixels[(x, y)] = grey }
  }

  for box in @boxes {
    for x in pixels_between(box.left, box.right) {
      for y in pixels_between(box.top, box.bottom) { pixels[(x, y)] = box.color }
    }
  }

  pixels.retain((_, color) => color != white)
  pixels
}

// Those of another drawing's pixels that are within 8 of this one's frame and boxes, which are
// whole.
pub fn Drawing.view_of(self, other: Drawing) -> Map<(Int, Int), Color> {
  (xs, ys) = (@xs(), @ys())
  var pixels = other.pixels()
  pixels.retain(((x, y), _) => is_near(x, xs) and is_near(y, ys))
  pixels
}

fn is_near(pixel: Int, edges: [Ratio]) -> Bool {
  edges.any(edge => edge.over - 8 <= pixel) and edges.any(edge => pixel < edge.over + 8)
}

// What a browser that lacks a feature would draw.
pub fn draw_lacking(take row: Row, feature: Feature) -> Drawing {
  if feature == :gap { row.gap = 0 }
  if feature == :wrap { row.wrap = :nowrap }
  if feature == :direction { row.direction = :row }
  if feature == :text_direction { row.text_direction = :ltr }
  if feature == :justify_content { row.justify_content = :flex_start }
  if feature == :align_content { row.align_content = :stretch }
  if feature == :align_items { row.align_items = :stretch }
  if feature == :stretch and row.align_content == :stretch { row.align_content = :flex_start }
  if feature == :stretch and row.align_items == :stretch { row.align_items = :flex_start }
  for edit box in row.boxes {
    if feature == :grow { box.grow = 0 }
    if feature == :shrink { box.shrink = 0 }
    if feature == :min_width { box.min_width = 0 }
    if feature == :max_width { box.max_width = none }
    if feature == :align_self { box.align_self = none }
    if feature == :stretch and box.align_self is some(:stretch) { box.align_self = :flex_start }
  }

  draw(row)
}

// A row with small numbers and two colors, so that ties, limits and hidden edges are common. In
// half of the rows, either color may be the frame's, the page's or any at all. Half of them have
// only default heights and alignment, which would otherwise be rare. In the rest, each still keeps
// its default often enough for the others to be tried alone.
pub fn random_row(edit rng: random.Rng) -> Row {
  var pair = [Color.named(:blue), Color.named(:orange)]
  if rng.below(2) == 0 {
    for edit color in pair {
      color = [color, grey, white, Color { rgb: u32(rng.below(0x1000000)) }][rng.below(4)]
    }
  }

  boxes = List.filled_by(rng.below(6), _ => BoxStyle {
    color: pair[rng.below(2)],
    width: rng.below(12),
    grow: rng.below(4),
    shrink: rng.below(3),
    min_width: if rng.below(2) == 0 { rng.below(12) } else { 0 },
    max_width: if rng.below(2) == 0 { rng.below(16) } else { none },
  })

  var row = Row {
    width: rng.below(40),
    gap: rng.below(3),
    wrap: Wrap.all[rng.below(3)],
    direction: Direction.all[rng.below(2)],
    text_direction: TextDirection.all[rng.below(2)],
    boxes,
  }

  if rng.below(2) == 0 { return row }

  if rng.below(3) > 0 { row.height = rng.below(30) }
  if rng.below(2) == 0 { row.justify_content = Distribution.all[1 + rng.below(6)] }
  if rng.below(3) > 0 { row.align_content = Distribution.all[rng.below(7)] }
  if rng.below(3) > 0 { row.align_items = Alignment.all[rng.below(4)] }
  for edit box in row.boxes {
    if rng.below(8) > 0 {
      box.height = if rng.below(3) == 0 { none } else { rng.below(12) }
    }

    if rng.below(3) == 0 { box.align_self = Alignment.all[rng.below(4)] }
  }

  row
}

// This many random rows for each target.
pub fn random_cases(edit rng: random.Rng, per_target: Size) -> List<(Row, Feature)> {
  Feature.all.flat_map(target => List.filled_by(per_target, _ => (random_row(edit rng), target)))
}
