// Expands scenarios into named tests.
import codec
import sha256
import ./drops { Dropped, Tally }
import ./features { Feature }
import ./pairs { Pair, pair_up }
import ./rows { Row }
import ./scenario { Name, Scenario }

// Two of a scenario's tests could get the same name, but with a million of them the chance is 1 in
// 37 million. Saving such a suite fails, since it never writes one file over another.
const hash_bytes = 8

// A name depends on nothing but the scenario's name and the case's own values. Testers keep lists
// of names, so the text that's hashed must not change. If you add a property, leave it out of that
// text while it has its default.
fn test_name(scenario_name: Str, row: Row) -> Text {
  claim result.size == scenario_name.size + 1 + 2 * hash_bytes

  var values = "{row.width} {row.gap} {row.wrap.css} {row.direction.css} {row.text_direction.name}"
  for item in row.height_and_alignment() { values.add(" {item.property}={item.value}") }
  for box in row.boxes {
    values.add(";{box.color.word()} {box.width} {box.grow} {box.shrink} {box.min_width}")
    if box.max_width is some(max_width) { values.add(" {max_width}") }
    for item in box.height_and_alignment() { values.add(" {item.property}={item.value}") }
  }

  "{scenario_name}-{codec.hex(sha256.sha256(values)[..hash_bytes])}"
}

pub data Test { name: Text, pair: Pair }

pub fn Test.page_file(self) -> Text { "{@name}.html" }
pub fn Test.twin_file(self) -> Text { "{@name}-ref.html" }

// What became of one scenario's combinations.
pub data Group { name: Name, target: Feature, tests: List<Test> = [], dropped: Tally = Tally {} }

pub fn Group.combinations(self) -> Int { @tests.size + @dropped.total() }

pub fn expand(from: Scenario) -> Group {
  claim from.count() is some(total)
    and total == result.tests.size + Dropped.all.sum(reason => result.dropped.count(reason))
  claim every kept in result.tests {
    kept.name == test_name(from.name, kept.pair.row) and kept.pair.target == from.target
  }

  // No file's name is too long for a disk.
  claim every kept in result.tests {
    kept.page_file().size <= 255 and kept.twin_file().size <= 255
  }

  // Each test is one of the scenario's combinations, and no two are the same one.
  claim every kept in result.tests { from.offers(kept.pair.row) }
  claim every later in 0..result.tests.size {
    every earlier in 0..later {
      result.tests[earlier].pair.row != result.tests[later].pair.row
    }
  }

  // Every combination that `pair_up` would keep is there, and no other.
  claim every kept in result.tests { pair_up(kept.pair.row, from.target) succeeds }
  claim every row: Row {
    if from.offers(row) and pair_up(row, from.target) returns _ {
      any kept in result.tests { kept.pair.row == row }
    }
  }

  count = from.count() else panic("a scenario with too many combinations is refused as it's read")
  prove every row: Row { 0 <= from.number_of(row) < count } by {
    scenario.number_is_below_count(from, row)
  }

  var group = Group { name: from.name, target: from.target }
  for number in 0..count {
    invariant number == group.tests.size + group.dropped.total()
    invariant every kept in group.tests {
      from.offers(kept.pair.row) and from.number_of(kept.pair.row) < number
    }

    invariant every tried: Row {
      if from.offers(tried)
          and from.number_of(tried) < number
          and pair_up(tried, from.target) returns _ {
        any kept in group.tests { kept.pair.row == tried }
      }
    }

    row = from.row(number)
    prove every other: Row {
      if from.offers(other) and from.number_of(other) == number { other == row }
    } by {
      scenario.numbers_differ(from, other, row)
    }

    pair = pair_up(row, from.target) catch reason {
      group.dropped.add(reason)
      continue
    }

    group.tests.push(Test { name: test_name(from.name, pair.row), pair })
  }

  group
}
