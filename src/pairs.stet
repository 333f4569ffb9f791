// Decides which cases are worth a pair of pages.
import ./features { Feature, without }
import ./layout { lay_out }
import ./pictures { Picture }
import ./rows { Row }

// A case that was kept: the row for its test page, and the picture for its twin. Only `pair_up`
// makes one, so no page can be written for a case that it drops.
pub type Pair { pub readonly row: Row, pub readonly target: Feature, pub readonly twin: Picture }

pub type Dropped = between_pixels | picture_unchanged

pub fn pair_up(take row: Row, target: Feature) -> Pair {
  exact = lay_out(row)
  if not exact.is_on_whole_pixels() { fail Dropped.between_pixels }

  twin = exact.painted()
  if twin.looks_like(lay_out(without(row, target)).painted()) { fail Dropped.picture_unchanged }

  Pair { row, target, twin }
}
