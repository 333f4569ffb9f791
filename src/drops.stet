// The reasons for dropping a case, and how many cases each one dropped.
import ./features { Feature }

// The summary and the gallery list the reasons in this order. `pairs.pair_up` tries them in
// another.
//
// A new reason needs a row here, its check in `pair_up`, and a field in the manifest's
// ScenarioEntry, with a default so that earlier manifests are still read.
pub table Dropped   | label: Str          | is_summarized_at_zero: Bool {
  between_pixels    | "between pixels"    | true
  picture_unchanged | "picture unchanged" | true
  too_large         | "too large"         | false
  disputed          | "disputed"          | false
}

// What follows a count in the summary.
pub fn Dropped.phrase(self, target: Feature) -> Text {
  if self == :picture_unchanged { "unchanged without {target.word}" } else { @label }
}

// The counts are in the table's order.
pub data Tally { counts: [Size; Dropped.all.size] = [0; Dropped.all.size] }

pub fn Tally.count(self, reason: Dropped) -> Size { @counts[Int(reason)] }

pub fn Tally.total(self) -> Int { Dropped.all.sum(reason => @count(reason)) }

pub fn Tally.add(edit self, reason: Dropped) {
  claim every other: Dropped {
    @count(other) == (old self).count(other) + if other == reason { 1 } else { 0 }
  }

  claim @total() == (old self).total() + 1

  @counts[Int(reason)] += 1
}
