// Reads scenarios from JSON. A mistake fails with a json.Error that says where it is.
import json { Node }
import system
import ./colors { Color, Palette }
import ./features { Feature }
import ./rows {
  Alignment, Amount, Direction, Distribution, Justification, TextDirection, Wrap,
  default_box_height, max_amount,
}
import ./scenario { BoxChoices, Choices, Name, Scenario, choices }

const justifications: List<Justification> = [
  :flex_start,
  :flex_end,
  :center,
  :space_between,
  :space_around,
  :space_evenly,
]

const self_alignments: List<Alignment?> = [none, :stretch, :flex_start, :flex_end, :center]

pub fn parse(source: [u8]) -> List<Scenario> {
  document = json.parse(source)
  document.root().deny_unknown_names(["scenarios"])
  document.at("scenarios").list(min_items: 1, node => read_scenario(node))
}

fn read_scenario(node: Node) -> Scenario {
  node.deny_unknown_names([
    "name", "target", "width", "gap", "wrap", "direction", "text-direction", "height",
    "justify-content", "align-content", "align-items", "boxes",
  ])

  found = Scenario {
    name: read_name(node.at("name")),
    target: read_word(node.at("target"), Feature.all, feature => feature.word),
    width: read_amounts(node.at("width")),
    gap: read_amounts_or(node.get("gap"), 0),
    wrap: read_words(node.get("wrap"), Wrap.all, wrap => wrap.css),
    direction: read_words(node.get("direction"), Direction.all, direction => direction.css),
    text_direction: read_words(node.get("text-direction"), TextDirection.all, way => way.name),
    height: read_heights(node.get("height"), none),
    justify_content: read_words(node.get("justify-content"), justifications, way => way.css),
    align_content: read_words(node.get("align-content"), Distribution.all, way => way.css),
    align_items: read_words(node.get("align-items"), Alignment.all, way => way.css),
    boxes: read_boxes(node.at("boxes")),
  }

  if found.count() is none { fail node.error("has too many combinations to count") }
  found
}

fn read_name(node: Node) -> Name {
  Name.of(node.text())
    else fail node.error("must be lowercase letters, digits and hyphens, and begin with a letter")
}

fn read_boxes(node: Node) -> List<BoxChoices> {
  var boxes = List<BoxChoices>()
  for item in node.items() {
    boxes.push(read_box(item, Color.named(Palette.all[boxes.size % Palette.all.size])))
  }

  if boxes.is_empty() { fail node.error("must have at least one box") }
  boxes
}

fn read_box(node: Node, default_color: Color) -> BoxChoices {
  node.deny_unknown_names([
    "color", "width", "grow", "shrink", "min-width", "max-width", "height", "align-self",
  ])

  BoxChoices {
    color: node.get("color").map(given => read_color(given)) else default_color,
    width: read_amounts(node.at("width")),
    grow: read_amounts_or(node.get("grow"), 0),
    shrink: read_amounts_or(node.get("shrink"), 1),
    min_width: read_amounts_or(node.get("min-width"), 0),
    max_width: read_maximums(node.get("max-width")),
    height: read_heights(node.get("height"), default_box_height),
    align_self: read_words(node.get("align-self"), self_alignments, way => way?.css else "auto"),
  }
}

fn read_color(node: Node) -> Color {
  text = node.text()
  if Palette.from_name(text) is some(entry) { return Color.named(entry) }

  names = system.unquoted_line(Palette.all.map(entry => entry.name).join(", "))
  Color.from_css(text) else fail json.Error {
    ..node.error(""),
    reason: "must be one of {names}, or # and six hexadecimal digits, such as #008000",
  }
}

// Wherever one value may stand, so may a list of them.
fn alternatives(node: Node) -> List<Node> {
  items = node.as_list() else return [node]
  nodes = items.list()
  if nodes.is_empty() { fail node.error("must have at least one value") }
  nodes
}

fn read_amounts(node: Node) -> Choices<Amount> {
  choices(alternatives(node).flat_map(item => read_number_or_range(item)))
}

fn read_amounts_or(node: Node?, default: Amount) -> Choices<Amount> {
  if node is some(given) { read_amounts(given) } else { choices<Amount>([default]) }
}

fn read_maximums(node: Node?) -> Choices<Amount?> {
  given = node else return choices<Amount?>([none])
  read_optional_amounts(given, item => item.as_text() == "none" or not item.has_value())
}

fn read_heights(node: Node?, default: Amount?) -> Choices<Amount?> {
  given = node else return choices<Amount?>([default])
  read_optional_amounts(given, item => item.as_text() == "auto")
}

fn read_optional_amounts(node: Node, means_none: fn(Node) -> Bool) -> Choices<Amount?> {
  var amounts = List<Amount?>()
  for item in alternatives(node) {
    if means_none(item) {
      amounts.push(none)
    } else {
      for amount in read_number_or_range(item) { amounts.push(amount) }
    }
  }

  choices(amounts)
}

fn read_number_or_range(node: Node) -> List<Amount> {
  if node.as_object() is none { return [node.int(0, max_amount)] }

  node.deny_unknown_names(["from", "to", "step"])
  first = node.at("from").int(0, max_amount)
  last = node.at("to").int(first, max_amount)
  step = node.at("step").opt_int(1, max_amount) else 1
  var amounts = List<Amount>()
  for amount in first..=last by step { amounts.push(amount) }

  amounts
}

// The first of the options is the default.
fn read_words<T: Key + Copy>(node: Node?, options: [T], word: fn(T) -> Text) -> Choices<T> {
  given = node else return choices(options[..1])
  choices(alternatives(given).map(item => read_word(item, options, word)))
}

fn read_word<T: Copy>(node: Node, options: [T], word: fn(T) -> Text) -> T {
  words = options.map(word)
  at = words.find(node.text()) else fail json.Error {
    ..node.error(""),
    reason: "must be one of {system.unquoted_line(words.join(", "))}",
  }

  options[at]
}
