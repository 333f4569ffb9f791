// Decides which cases are worth a pair of pages.
import ./drops { Dropped }
import ./features { Feature, without }
import ./flex
import ./layout { Layout, lay_out }
import ./pictures { Picture }
import ./rows { Row }
import ./viewports { viewport }

// A case that was kept: the row for its test page, and the picture for its twin. Only `pair_up`
// makes one, so no page can be written for a case that it drops.
pub type Pair { pub readonly row: Row, pub readonly target: Feature, pub readonly twin: Picture }
  // The twin has the row's boxes, in their order and colors, and within their limits.
  claim @twin.boxes.size == @row.boxes.size
  claim every at, box in @twin.boxes {
    box.color == @row.boxes[at].color
      and flex.is_within_limits(@row.boxes[at], box.rect.right - box.rect.left, 1)
  }
  // An auto row's frame is tall enough for its boxes.
  claim if @row.height is none {
    every box in @twin.boxes { 0 <= box.rect.top and box.rect.bottom <= @twin.frame_height }
  }
  // No box overflows in a direction where a space- value placed it.
  claim if @row.justify_content is :space_between | :space_around | :space_evenly {
    every box in @twin.boxes { 0 <= box.rect.left and box.rect.right <= @twin.frame_width }
  }
  claim if @row.wrap != :nowrap
      and @row.align_content is :space_between | :space_around | :space_evenly {
        every box in @twin.boxes { 0 <= box.rect.top and box.rect.bottom <= @twin.frame_height }
      }
  // A tester can see it whole.
  claim viewport(@twin).width <= 16_384 and viewport(@twin).height <= 16_384

const max_viewport_side = 16_384

// Editions of CSS disagree on where a space- value puts an overflow, so no twin suits them all.
fn is_disputed(row: Row, exact: Layout) -> Bool {
  claim result
    == ((row.justify_content is :space_between | :space_around | :space_evenly
        and any box in exact.boxes { not box.across.is_within(exact.frame_width) })
      or (row.align_content is :space_between | :space_around | :space_evenly
        and row.wrap != :nowrap
        and any box in exact.boxes { not box.down.is_within(exact.frame_height) }))

  (row.justify_content.spreads and exact.overflows_sideways())
    or (row.align_content.spreads and row.wrap != :nowrap and exact.overflows_vertically())
}

// Whether the case's edges are whole and the feature changes some pixel in its own viewport.
spec fn shows_target(row: Row, target: Feature) -> Bool {
  picture = lay_out(row).painted()
  window = viewport(picture)
  lay_out(row).is_on_whole_pixels() and any x: Int, y: Int {
    0 <= window.frame_left + x < window.width
      and 0 <= window.frame_top + y < window.height
      and picture.paint_at(x, y) != lay_out(without(row, target)).painted().paint_at(x, y)
  }
}

pub fn pair_up(row: Row, target: Feature) -> Pair {
  // Nothing was rounded: each edge of the twin is exactly where the layout put it.
  claim if succeeds {
    every at, box in lay_out(row).boxes {
      box.across.is_at(result.twin.boxes[at].rect.left, result.twin.boxes[at].rect.right)
        and box.down.is_at(result.twin.boxes[at].rect.top, result.twin.boxes[at].rect.bottom)
    }
  }

  // A case is kept just when it's undisputed, it shows its target and its own viewport fits.
  claim succeeds
    == (not is_disputed(row, lay_out(row))
      and shows_target(row, target)
      and viewport(lay_out(row).painted()).width <= 16_384
      and viewport(lay_out(row).painted()).height <= 16_384)

  // A dispute comes before the other reasons, and size comes last.
  claim (fails :disputed) == is_disputed(row, lay_out(row))
  claim if fails :too_large { shows_target(row, target) }

  claim if succeeds {
    result.row == row and result.target == target and result.twin == lay_out(row).painted()
  }

  exact = lay_out(row)
  if is_disputed(row, exact) { fail Dropped.disputed }
  if not exact.is_on_whole_pixels() { fail Dropped.between_pixels }

  twin = exact.painted()
  window = viewport(twin)
  if twin.looks_like(lay_out(without(row, target)).painted(), window.area()) {
    fail Dropped.picture_unchanged
  }

  if max(window.width, window.height) > max_viewport_side { fail Dropped.too_large }

  // Nothing was rounded, so the limits on the exact widths hold for the twin's too.
  prove every at, box in twin.boxes { exact.boxes[at].across.is_at(box.rect.left, box.rect.right) }

  // The prover can manage without this step, but not reliably.
  prove every at, box in twin.boxes {
    flex.is_within_limits(row.boxes[at], box.rect.right - box.rect.left, 1)
  } by {
    layout.whole_pixels_keep_limits(exact.boxes[at], row.boxes[at], box.rect.left, box.rect.right)
  }

  Pair { row, target, twin }
}
