import random
import ./colors { Color, Palette }
import ./model
import ./rows { BoxStyle }
import ./scenario_file

fn halves(widths: Str) -> Group {
  source =
    `{"scenarios": [{"name": "halves", "target": "grow", "width": WIDTHS, "boxes": [BOX, BOX]}]}`
  box = `{"width": 50, "grow": 1}`
  expand(scenario_file.parse(source.replace("WIDTHS", widths).replace("BOX", box))[0])
}

test "each combination is kept, or counted under the reason that it was dropped" {
  group = halves(`{"from": 100, "to": 105}`)
  expect group.tests.map(kept => kept.pair.row.width) == [102, 104]
  expect group.dropped.count(:between_pixels) == 3 and group.dropped.count(:picture_unchanged) == 1
  expect group.combinations() == 6
}

test "a test keeps its name when its scenario's choices are widened or reordered" {
  group = halves(each("200", "[300, 200]", `{"from": 0, "to": 200}`))

  // This hash came from sha256sum. If it changes, so does every name that testers have recorded.
  expect group.tests.last()?.name == "halves-38fbd6baa8b2d5d2"
}

// Each hash came from sha256sum, of the text above it. Between them, the rows have every keyword
// that the one above lacks, every color, and a different number in each place.
test "every property is spelled in a name as testers have recorded it" {
  boxes: List<BoxStyle> = [
    BoxStyle {
      color: Color.named(:blue),
      width: 11,
      grow: 2,
      shrink: 3,
      min_width: 14,
      max_width: 15,
    },
    BoxStyle { color: Color.named(:orange), width: 21, grow: 4, shrink: 5, min_width: 24 },
  ]
  turned = Row {
    width: 300,
    gap: 7,
    wrap: :wrap_reverse,
    direction: :row_reverse,
    text_direction: :rtl,
    boxes,
  }

  // 300 7 wrap-reverse row-reverse rtl;blue 11 2 3 14 15;orange 21 4 5 24
  expect test_name("turned", turned) == "turned-5c7eff0a5d1ff788"

  var colored = Palette.all[2..7].map(entry => BoxStyle { color: Color.named(entry), width: 0 })
  colored[0].max_width = 0

  // 1000000 0 wrap row ltr;green 0 0 1 0 0;pink 0 0 1 0;sky 0 0 1 0;yellow 0 0 1 0;black 0 0 1 0
  expect test_name("wide", Row { width: 1_000_000, wrap: :wrap, boxes: colored })
    == "wide-f59c91efb099addf"
}

// These hashes came from another program too.
test "every height and alignment is spelled in a name as testers have recorded it" {
  box = BoxStyle { color: Color.named(:blue), width: 1 }
  row = Row {
    width: 9,
    height: 70,
    justify_content: :flex_end,
    align_content: :flex_start,
    align_items: :center,
    boxes: [
      BoxStyle { ..box, height: none, align_self: :stretch },
      BoxStyle { ..box, max_width: 5, height: 0, align_self: :flex_end },
    ],
  }

  // 9 0 nowrap row ltr height=70px justify-content=flex-end align-content=flex-start
  // align-items=center;blue 1 0 1 0 height=auto align-self=stretch;blue 1 0 1 0 5 height=0px
  // align-self=flex-end
  expect test_name("a", row) == "a-01231778c9a8bb69"

  // 9 0 nowrap row ltr justify-content=space-between, and so on
  empty = Row { width: 9, boxes: [] }
  expect test_name("a", Row { ..empty, justify_content: :space_between }) == "a-1983297600f2c37d"
  expect test_name("a", Row { ..empty, justify_content: :space_around }) == "a-ed76f486cb5ed329"
  expect test_name("a", Row { ..empty, justify_content: :space_evenly }) == "a-bce140824669481f"
}

test "a color with no name is spelled in a name by its digits" {
  boxes: List<BoxStyle> = [
    BoxStyle { color: Color { rgb: 0x00ab34 }, width: 1 },
    BoxStyle { color: Color { rgb: 0x0072b2 }, width: 2 },
  ]

  // 9 0 nowrap row ltr;#00ab34 1 0 1 0;blue 2 0 1 0
  expect test_name("a", Row { width: 9, boxes }) == "a-6f77d617efbdfb56"
}

test "rows that differ only in one bit of a color have different names" (color: Color) {
  other = Color { rgb: color.rgb ^ (u32(1) << each(0..24)) }
  expect test_name("a", Row { width: 9, boxes: [BoxStyle { color, width: 1 }] })
    != test_name("a", Row { width: 9, boxes: [BoxStyle { color: other, width: 1 }] })
}

// A row with these heights and alignment, and always the same values otherwise.
fn only_heights_and_alignment(row: Row) -> Row {
  boxes = row.boxes.first_items(row.boxes.size % 3).map(box => BoxStyle {
    color: Color.named(:blue),
    width: 1,
    height: box.height,
    align_self: box.align_self,
  })

  Row { ..row, width: 9, gap: 0, wrap: :nowrap, direction: :row, text_direction: :ltr, boxes }
}

test "different rows have different names, even if only their heights or alignment differ" {
  var rng = random.new(1), row_by_name = Map<Text, Row>()
  for _ in 0..40_000 {
    whole = model.random_row(edit rng)
    for row in [whole, only_heights_and_alignment(whole)] {
      expect row_by_name.get_or_insert(test_name("a", row), row) == row
    }
  }
}
