// Reads scenarios from JSON. A mistake fails with a json.Error that says where it is.
import json { Node }
import system
import ./colors { Color, Palette }
import ./features { Feature }
import ./rows {
  Alignment, Amount, Direction, Distribution, Justification, TextDirection, Wrap,
  default_box_height, max_amount,
}
import ./scenario { BoxChoices, Choices, Name, Scenario, choices, max_name_size }

const justifications: List<Justification> = [
  :flex_start,
  :flex_end,
  :center,
  :space_between,
  :space_around,
  :space_evenly,
]

const self_alignments: List<Alignment?> = [none, :stretch, :flex_start, :flex_end, :center]

pub fn parse(source: [u8]) -> List<Scenario> {
  // The parser wouldn't say which key is repeated, so that's left to `check_keys`.
  document = json.parse_with(source, json.Options { allow_duplicates: true, keep_deeper_raw: true })
  check_keys(document.root(), ["scenarios"])
  items_of(document.at("scenarios"), "a list of one or more scenarios")
    .map(node => read_scenario(node))
}

// Every wrong value is refused by this, so each is told what's allowed in its place.
fn not_allowed(node: Node, allowed: Str) -> json.Error {
  if node.value() is :missing { return node.error("is needed") }
  json.Error { ..node.error(""), reason: "must be {system.unquoted_line(allowed)}" }
}

fn check_keys(node: Node, keys: [Str]) {
  members = node.as_object() else fail not_allowed(node, "an object")
  node.deny_unknown_names(keys)
  var seen = List<Str>()
  for member in members {
    if seen.has(member.name) { fail member.value.error("is given more than once") }
    seen.push(member.name)
  }
}

fn items_of(node: Node, allowed: Str) -> List<Node> {
  items = node.as_list()?.list() else []
  if items.is_empty() { fail not_allowed(node, allowed) }
  items
}

fn read_scenario(node: Node) -> Scenario {
  check_keys(node, [
    "name", "target", "width", "gap", "wrap", "direction", "text-direction", "height",
    "justify-content", "align-content", "align-items", "boxes",
  ])

  found = Scenario {
    name: read_name(node.at("name")),
    target: read_target(node.at("target")),
    width: read_amounts(node.at("width")),
    gap: read_amounts_or(node.get("gap"), 0),
    wrap: read_words(node.get("wrap"), Wrap.all, wrap => wrap.css),
    direction: read_words(node.get("direction"), Direction.all, direction => direction.css),
    text_direction: read_words(node.get("text-direction"), TextDirection.all, way => way.name),
    height: read_heights(node.get("height"), none),
    justify_content: read_words(node.get("justify-content"), justifications, way => way.css),
    align_content: read_words(node.get("align-content"), Distribution.all, way => way.css),
    align_items: read_words(node.get("align-items"), Alignment.all, way => way.css),
    boxes: read_boxes(node.at("boxes")),
  }

  if found.count() is none { fail node.error("has too many combinations to count") }
  found
}

fn read_name(node: Node) -> Name {
  if node.as_text() is some(text) and Name.of(text) is some(name) { return name }
  fail not_allowed(
    node,
    "at most {max_name_size} lowercase letters, digits and hyphens, and begin with a letter",
  )
}

fn read_target(node: Node) -> Feature {
  words: List<Text> = Feature.all.map(feature => feature.word)
  Feature.all[find_word(node, words) else fail not_allowed(node, one_of(words))]
}

fn read_boxes(node: Node) -> List<BoxChoices> {
  var boxes = List<BoxChoices>()
  for item in items_of(node, "a list of one or more boxes") {
    boxes.push(read_box(item, Color.named(Palette.all[boxes.size % Palette.all.size])))
  }

  boxes
}

fn read_box(node: Node, default_color: Color) -> BoxChoices {
  check_keys(node, [
    "color", "width", "grow", "shrink", "min-width", "max-width", "height", "align-self",
  ])

  BoxChoices {
    color: node.get("color").map(given => read_color(given)) else default_color,
    width: read_amounts(node.at("width")),
    grow: read_amounts_or(node.get("grow"), 0),
    shrink: read_amounts_or(node.get("shrink"), 1),
    min_width: read_amounts_or(node.get("min-width"), 0),
    max_width: read_maximums(node.get("max-width")),
    height: read_heights(node.get("height"), default_box_height),
    align_self: read_words(node.get("align-self"), self_alignments, way => way?.css else "auto"),
  }
}

fn read_color(node: Node) -> Color {
  if node.as_text() is some(text) {
    if Palette.from_name(text) is some(entry) { return Color.named(entry) }
    if Color.from_css(text) is some(color) { return color }
  }

  names = one_of(Palette.all.map(entry => entry.name))
  fail not_allowed(node, "{names}, or # and six hexadecimal digits, such as #008000")
}

// Wherever one value may stand, so may a list of them. `read` returns none for one that's wrong.
fn read_choices<T: Key + Copy + Owned>(
  node: Node,
  allowed: Str,
  read: fn(Node) -> List<T>? fails json.Error,
) -> Choices<T> {
  if node.as_list() is none {
    return choices(read(node) else fail not_allowed(node, "{allowed}, or a list of those"))
  }

  items = items_of(node, "{allowed}, or a list of at least one of those")
  choices(items.flat_map(item => read(item) else fail not_allowed(item, allowed)))
}

fn read_amounts(node: Node) -> Choices<Amount> {
  read_choices(node, "{numbers_from(0)} or a range", item => read_number_or_range(item))
}

fn read_amounts_or(node: Node?, default: Amount) -> Choices<Amount> {
  if node is some(given) { read_amounts(given) } else { choices<Amount>([default]) }
}

fn read_maximums(node: Node?) -> Choices<Amount?> {
  given = node else return choices<Amount?>([none])
  read_optional_amounts(given, "none", allows_null: true)
}

fn read_heights(node: Node?, default: Amount?) -> Choices<Amount?> {
  given = node else return choices<Amount?>([default])
  read_optional_amounts(given, "auto", allows_null: false)
}

fn read_optional_amounts(node: Node, word: Str, allows_null: Bool) -> Choices<Amount?> {
  read_choices<Amount?>(node, "{numbers_from(0)}, a range or \"{word}\"", item => {
    if item.as_text() == word or (allows_null and not item.has_value()) { return [none] }
    (try read_number_or_range(item)).map(amount => some(amount))
  })
}

fn read_number_or_range(node: Node) -> List<Amount>? {
  if node.as_object() is none { return [try Amount.of(try node.as_int())] }

  check_keys(node, ["from", "to", "step"])
  first = read_number(node.at("from"), 0)
  last = read_number(node.at("to"), first)
  step = if node.at("step").has_value() { read_number(node.at("step"), 1) } else { 1 }
  var amounts = List<Amount>()
  for amount in first..=last by step { amounts.push(amount) }

  amounts
}

fn read_number(node: Node, least: Amount) -> Amount {
  node.int(least, max_amount) catch _ { fail not_allowed(node, numbers_from(least)) }
}

fn numbers_from(least: Amount) -> Text { "a whole number from {least} to {max_amount}" }

// The first of the options is the default.
fn read_words<T: Key + Copy + Owned>(node: Node?, options: [T], word: fn(T) -> Text) -> Choices<T> {
  given = node else return choices(options[..1])
  words = options.map(word)
  read_choices<T>(given, one_of(words), item => [options[try find_word(item, words)]])
}

fn find_word(node: Node, words: [Text]) -> Size? { words.find(try node.as_text()) }

fn one_of(words: [Text]) -> Text { "one of {words.join(", ")}" }
