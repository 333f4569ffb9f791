// What the command says of each kind of mistake, at each place in a scenario file.
import io
import json
import server/scenarios as machine { CommandResult, run_command, write_file }
import ../scenario_file
import ./helpers { by_hand, floor, gaps, one, refusal, snapshot, with_tool, write_scenarios }

// The kinds of object in a file.
table Holder | place: Str {
  file       | ""
  scenario   | "scenarios[0]."
  range      | "scenarios[0].width."
  first_box  | "scenarios[0].boxes[0]."
  second_box | "scenarios[0].boxes[1]."
}

fn Holder.keys(self) -> List<Text> {
  match self {
    :file => ["scenarios"]
    :scenario => [
      "name", "target", "width", "gap", "wrap", "direction", "text-direction", "height",
      "justify-content", "align-content", "align-items", "boxes",
    ]
    :range => ["from", "to", "step"]
    :first_box | :second_box => [
      "color", "width", "grow", "shrink", "min-width", "max-width", "height", "align-self",
    ]
  }
}

type Members = List<(Text, Text)>

// A good file, but that this kind of object has these members, in place of any with their keys.
fn file_with(holder: Holder, members: Members) -> Text {
  range = object(holder == :range, members, [("from", "5"), ("to", "5")])
  first_box = object(holder == :first_box, members, [("width", "2")])
  second_box = object(holder == :second_box, members, [("width", "3")])
  scenario = object(holder == :scenario, members, [
    ("name", `"a"`),
    ("target", `"gap"`),
    ("width", range),
    ("boxes", "[{first_box}, {second_box}]"),
  ])

  object(holder == :file, members, [("scenarios", "[{scenario}]")])
}

fn object(is_changed: Bool, changes: Members, usual: Members) -> Text {
  members = if is_changed {
    usual.filter(((key, _)) => not changes.any(change => change.0 == key)) + changes
  } else {
    usual
  }

  "\{" + members.map(((key, value)) => "{json.quote(key)}: {value}").join(", ") + "}"
}

// The simulated machine comes with data/.
fn is_nothing_written() -> Bool {
  by_hand(() => io.list_names(".")) == ["data", "gaps.json", "halves.json", "s.json"]
}

// Runs the command on a file that has a mistake in these members, which it has to refuse. Returns
// the place that it gives, and what it says is wrong there.
fn complaint(holder: Holder, members: Members) -> (Text, Text) {
  write_file("s.json", file_with(holder, members))
  run = run_command("s.json --out suite")
  (place, some(rest)) =
    run.stderr.trim_prefix(`flexpairs: s.json: "`).cut_text(`": `) else panic("there's no reason")
  reason = rest.trim_suffix("\n")
  expect run == refusal(2, "s.json: \"{place}\": {reason}") and is_nothing_written()
  (place, reason)
}

fn is_accepted(holder: Holder, key: Str, value: Str) -> Bool {
  _ = scenario_file.parse(file_with(holder, [(key, value)])) catch _ { return false }
  true
}

// Values that some key takes, each with the words that tell a user of it.
fn good_values() -> Members {
  words = "auto none blue black nowrap wrap-reverse row-reverse rtl flex-start flex-end center "
    + "space-between space-around space-evenly stretch gap align-self"
  values: Members = [
    ("5", "whole number"),
    (`{"from": 5, "to": 6}`, "range"),
    (`"#123456"`, "hexadecimal"),
    (`[{"width": 1}]`, "list of one or more boxes"),
  ]

  singles = values + words.words().map(word => (json.quote(word), word))
  singles + singles.map(((value, _)) => ("[{value}]", "list"))
}

const any_number = "a whole number from 0 to 1000000"

const any_color = "one of blue, orange, green, pink, sky, yellow, black, "
  + "or # and six hexadecimal digits, such as #008000"

test "a mistake in any input is reported, and nothing is written" with machine {
  with_tool(() => {
    write_file("s.json", gaps.replace("90", "-1"))
    expect run_command("halves.json s.json --out suite") == refusal(
      2,
      `s.json: "scenarios[0].width": must be a whole number from 0 to 1000000 `
        + "or a range, or a list of those",
    )
    expect run_command("halves.json x --out suite") == refusal(2, "x: no such file or folder")
    expect run_command("gaps.json gaps.json --out suite")
      == refusal(2, "gaps.json: another scenario is already named gaps")
    expect run_command("--out suite").exit_code == 2
    expect is_nothing_written()
  })
}

test "two scenarios can't share a name, even in different files" with machine {
  with_tool(() => {
    write_scenarios("a.json", [one])
    write_scenarios("b.json", [floor, one])
    before = snapshot(".")
    expect run_command("a.json b.json --out suite")
      == refusal(2, "b.json: another scenario is already named one")
    expect snapshot(".") == before
  })
}

test "an unknown key is named, with its place" with machine {
  (holder, key) = (each(Holder.all), each("margin", "Width", "flex-grow", "höhe"))
  with_tool(() => {
    (place, reason) = complaint(holder, [(key, "1")])
    expect place == "{holder.place}{key}" and reason.starts_with("isn't allowed here")
  })
}

test "a key is suggested only for a near miss" with machine {
  box = each<Holder>(:first_box, :second_box)
  with_tool(() => {
    expect complaint(box, [("margin", "4")]) == ("{box.place}margin", "isn't allowed here")
    expect complaint(box, [("grwo", "4")])
      == ("{box.place}grwo", "isn't allowed here. Did you mean grow?")
  })
}

test "a repeated key is named, with its place" with machine {
  holder = each(Holder.all)
  second_value = each("5", "2")
  with_tool(() => {
    for key in holder.keys() {
      expect complaint(holder, [(key, "5"), (key, second_value)])
        == ("{holder.place}{key}", "is given more than once")
    }
  })
}

test "a wrong value is told of every kind of value that its key takes" with machine {
  holder = each(Holder.all)
  wrong = each("null", "true", "-1", "1.5", `"Tall"`, "[]")
  with_tool(() => {
    for key in holder.keys() {
      if wrong == "null" and key is "max-width" | "step" { continue }  // That means the default.
      (place, reason) = complaint(holder, [(key, wrong)])
      expect place == "{holder.place}{key}" and reason.starts_with("must be ")
      for (value, words) in good_values() {
        if is_accepted(holder, key, value) {
          expect reason.contains(if key == "name" { "lowercase letters" } else { words })
        }
      }
    }
  })
}

test "a number has to be whole and in its range" with machine {
  with_tool(() => {
    for wrong in ["-1", "1.5", "1000001"] {
      expect complaint(:second_box, [("width", wrong)])
        == ("scenarios[0].boxes[1].width", "must be {any_number} or a range, or a list of those")
    }

    expect complaint(:range, [("from", "100"), ("to", "99")])
      == ("scenarios[0].width.to", "must be a whole number from 100 to 1000000")
    expect complaint(:range, [("step", "0")])
      == ("scenarios[0].width.step", "must be a whole number from 1 to 1000000")
  })
}

test "a list can't be empty, or hold another list" with machine {
  maximum = "must be {any_number}, a range or \"none\""
  with_tool(() => {
    expect complaint(:first_box, [("max-width", "[]")])
      == ("scenarios[0].boxes[0].max-width", "{maximum}, or a list of at least one of those")
    expect complaint(:first_box, [("max-width", "[8, [9]]")])
      == ("scenarios[0].boxes[0].max-width[1]", maximum)
  })
}

test "a row needs a box, and a box needs a width" with machine {
  with_tool(() => {
    expect complaint(:scenario, [("boxes", "[]")])
      == ("scenarios[0].boxes", "must be a list of one or more boxes")
    expect complaint(:scenario, [("boxes", `[{"width": 2}, 5]`)])
      == ("scenarios[0].boxes[1]", "must be an object")
    expect complaint(:scenario, [("boxes", `[{"width": 2}, {}]`)])
      == ("scenarios[0].boxes[1].width", "is needed")
  })
}

test "a height is a number or auto" with machine {
  box = each<Holder>(:first_box, :second_box)
  wrong = each("-1", "1000001", `"none"`, `"tall"`, "null")
  with_tool(() => {
    expect complaint(box, [("height", wrong)])
      == ("{box.place}height", "must be {any_number}, a range or \"auto\", or a list of those")
  })
}

test "a keyword that its key doesn't take is refused, even if another key takes it" with machine {
  sides = "flex-start, flex-end, center"
  spaces = "space-between, space-around, space-evenly"
  (holder, key, value, item, allowed) = each<(Holder, Text, Text, Text, Text)>(
    (:scenario, "direction", `"column"`, "", "row, row-reverse, or a list of those"),
    (:scenario, "justify-content", `["center", "stretch"]`, "[1]", "{sides}, {spaces}"),
    (:scenario, "align-content", `["auto", "stretch"]`, "[0]", "stretch, {sides}, {spaces}"),
    (:scenario, "align-items", `["auto", "stretch"]`, "[0]", "stretch, {sides}"),
    (:scenario, "align-items", `["space-between", "stretch"]`, "[0]", "stretch, {sides}"),
    (:scenario, "align-items", `["center", "space-between"]`, "[1]", "stretch, {sides}"),
    (:first_box, "align-self", `["space-between", "stretch"]`, "[0]", "auto, stretch, {sides}"),
  )

  with_tool(() => {
    expect complaint(holder, [(key, value)])
      == ("{holder.place}{key}{item}", "must be one of {allowed}")
  })
}

test "any other string is refused as a color, with the names and the form that it may have"
    with machine {
  box = each<Holder>(:first_box, :second_box)
  wrong = each(
    "",
    "#",
    "#080",
    "#00800",
    "#0080000",
    "#008000ff",
    "008000",
    "0008000",
    "##08000",
    "#00800g",
    "#+08000",
    "#-08000",
    "#0x8000",
    "#00_800",
    "# 08000",
    " #008000",
    "#008000 ",
    "#0080é",
    "red",
    "Blue",
    "white",
    "rgb(0,128,0)",
  )

  with_tool(() => {
    expect complaint(box, [("color", json.quote(wrong))])
      == ("{box.place}color", "must be {any_color}")
  })
}

test "a color is one string" with machine {
  box = each<Holder>(:first_box, :second_box)
  wrong = each(`["#008000"]`, `["#008000", "#aa3377"]`, `["blue", "sky"]`, "8000", "null")
  with_tool(() => {
    expect complaint(box, [("color", wrong)]) == ("{box.place}color", "must be {any_color}")
  })
}

test "a scenario's name is a safe one of at most 229 characters" with machine {
  longest = "a".repeat(229)
  with_tool(() => {
    for wrong in ["../x", "{longest}a"] {
      expect complaint(:scenario, [("name", json.quote(wrong))])
        == (
          "scenarios[0].name",
          "must be at most 229 lowercase letters, digits and hyphens, and begin with a letter",
        )
    }

    // The second run has to remove the first one's files.
    write_file("s.json", gaps.replace("gaps", longest))
    for _ in 0..2 {
      expect run_command("s.json --out suite") == CommandResult {
        stdout: "{longest}: kept 1 of 1 (0 between pixels, 0 unchanged without gap)\n",
      }
    }
  })
}

test "a scenario with more combinations than can be counted is refused" with machine {
  boxes = `{"width": {"from": 1, "to": 100}}, `.repeat(10) + `{"width": 1}`
  with_tool(() => {
    expect complaint(:scenario, [("boxes", "[{boxes}]")])
      == ("scenarios[0]", "has too many combinations to count")
  })
}
