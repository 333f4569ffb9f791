import ./rows { BoxStyle, Row }

const sample = """
  \{"scenarios": [\{
    "name": "all", "target": "max-width", "width": \{"from": 100, "to": 125, "step": 10},
    "gap": [4, \{"from": 3, "to": 5}], "wrap": ["wrap-reverse", "wrap"],
    "direction": "row-reverse", "text-direction": "rtl",
    "boxes": [
      \{"color": "black", "width": 9, "grow": 2, "shrink": 3, "min-width": 7, "max-width": [8, "none"]},
      \{"width": 1}
    ]
  }]}
  """

test "numbers, ranges, words and lists of them are read" {
  found = parse(sample)[0]
  expect found.name == "all" and found.target == :max_width
  expect found.width.values == [100, 110, 120]
  expect found.gap.values == [4, 3, 5]
  expect found.wrap.values == [:wrap_reverse, :wrap]
  expect found.direction.values == [:row_reverse] and found.text_direction.values == [:rtl]
  expect found.boxes[0].max_width.values == [8, none]
  expect found.row(0).boxes == [
    BoxStyle {
      color: Color.named(:black),
      width: 9,
      grow: 2,
      shrink: 3,
      min_width: 7,
      max_width: 8,
    },
    BoxStyle { color: Color.named(:orange), width: 1 },
  ]
}

test "what's left out has its default in CSS" {
  found =
    parse(`{"scenarios": [{"name": "a", "target": "gap", "width": 5, "boxes": [{"width": 2}]}]}`)
  expect found[0].count() == 1
  expect found[0].row(0)
    == Row { width: 5, boxes: [BoxStyle { color: Color.named(:blue), width: 2 }] }
}

const aligned = `{"scenarios": [{"name": "a", "target": "stretch", "width": 5, `
  + `"height": ["auto", {"from": 7, "to": 8}], "justify-content": ["center", "space-evenly"], `
  + `"align-content": ["space-around", "stretch"], "align-items": ["flex-end", "stretch"], `
  + `"boxes": [{"width": 2, "height": [0, "auto", 0], "align-self": ["center", "auto", "stretch"]}]}]}`

test "heights and alignment are read, and each combination of them comes up" {
  found = parse(aligned)[0]
  expect found.height.values == [none, 7, 8]
  expect found.justify_content.values == [:center, :space_evenly]
  expect found.align_content.values == [:space_around, :stretch]
  expect found.align_items.values == [:flex_end, :stretch]
  expect found.boxes[0].height.values == [0, none]
  expect found.boxes[0].align_self.values == [:center, none, :stretch]
  expect found.count() == 144
  expect Set.of(List.filled_by(144, number => found.row(number))).size == 144
}

test "a default height or alignment may be written out" {
  source = `{"scenarios": [{"name": "a", "target": "gap", "width": 5, "height": "auto", `
    + `"justify-content": "flex-start", "align-content": "stretch", "align-items": "stretch", `
    + `"boxes": [{"width": 2, "height": 40, "align-self": "auto"}]}]}`
  expect parse(source)[0].row(0)
    == Row { width: 5, boxes: [BoxStyle { color: Color.named(:blue), width: 2 }] }
}

test "each target's word names its own feature" {
  target = each(Feature.all)
  source =
    sample.replace(`"target": "max-width"`, "\"target\": \"{target.name.replace("_", "-")}\"")
  expect parse(source)[0].target == target
}

// A box's color is part of its test's name, so even a new color mustn't change this order.
test "boxes take seven colors in turn" {
  source = `{"scenarios": [{"name": "a", "target": "gap", "width": 5, "boxes": [BOXES]}]}`
  found = parse(source.replace("BOXES", `{"width": 2}, `.repeat(7) + `{"width": 2}`))
  expect found[0].boxes.map(box => box.color.word())
    == ["blue", "orange", "green", "pink", "sky", "yellow", "black", "blue"]
}

test "a box with no color takes the one for its position, whatever the others have" {
  source = `{"scenarios": [{"name": "a", "target": "gap", "width": 5, "boxes": [`
    + `{"width": 2, "color": "#AA3377"}, {"width": 2}, {"width": 2, "color": "black"}, `
    + `{"width": 2, "color": "#56b4e9"}, {"width": 2}]}]}`
  expect parse(source)[0].boxes.map(box => box.color.css())
    == ["#aa3377", "#e69f00", "#000000", "#56b4e9", "#56b4e9"]
}

test "null also means no maximum" {
  expect parse(sample.replace(`"none"`, "null"))[0].boxes[0].max_width.values == [8, none]
}
