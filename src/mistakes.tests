// What the command says of each kind of mistake, at each place in a scenario file.
import json
import server/scenarios as machine { read_file, run_command, write_file }
import ./main
import ./scenario_file

// The kinds of object in a file.
table Holder | place: Str {
  file       | ""
  scenario   | "scenarios[0]."
  range      | "scenarios[0].width."
  box        | "scenarios[0].boxes[0]."
}

fn Holder.keys(self) -> List<Text> {
  match self {
    :file => ["scenarios"]
    :scenario => [
      "name", "target", "width", "gap", "wrap", "direction", "text-direction", "height",
      "justify-content", "align-content", "align-items", "boxes",
    ]
    :range => ["from", "to", "step"]
    :box => ["color", "width", "grow", "shrink", "min-width", "max-width", "height", "align-self"]
  }
}

type Members = List<(Text, Text)>

// A good file, but that this kind of object has these members, in place of any with their keys.
fn file_with(holder: Holder, members: Members) -> Text {
  range = object(holder == :range, members, [("from", "5"), ("to", "5")])
  box = object(holder == :box, members, [("width", "2")])
  scenario = object(holder == :scenario, members, [
    ("name", `"a"`),
    ("target", `"gap"`),
    ("width", range),
    ("boxes", "[{box}]"),
  ])

  object(holder == :file, members, [("scenarios", "[{scenario}]")])
}

fn object(is_changed: Bool, changes: Members, usual: Members) -> Text {
  members = if is_changed {
    usual.filter(((key, _)) => not changes.any(change => change.0 == key)) + changes
  } else {
    usual
  }

  "\{" + members.map(((key, value)) => "{json.quote(key)}: {value}").join(", ") + "}"
}

// Runs the command on a file that has a mistake at this key, and returns what it says is wrong.
fn complaint(holder: Holder, key: Str, values: [Text]) -> Text {
  write_file("s.json", file_with(holder, values.map(value => ("{key}", value))))
  run = run_command("s.json --out suite")
  expect run.exit_code == 2 and run.stdout == "" and read_file("suite/manifest.json") is none
  expect run.stderr.starts_with("flexpairs: s.json: \"{holder.place}{key}")
  run.stderr.cut_text(`": `).1 else panic("there's no reason")
}

fn is_accepted(holder: Holder, key: Str, value: Str) -> Bool {
  _ = scenario_file.parse(file_with(holder, [(key, value)])) catch _ { return false }
  true
}

// Values that some key takes, each with the words that tell a user of it.
fn good_values() -> Members {
  words = "auto none blue black nowrap wrap-reverse row-reverse rtl flex-start flex-end center "
    + "space-between space-around space-evenly stretch gap align-self"
  values: Members = [
    ("5", "whole number"),
    (`{"from": 5, "to": 6}`, "range"),
    (`"#123456"`, "hexadecimal"),
    (`[{"width": 1}]`, "list of one or more boxes"),
  ]

  singles = values + words.words().map(word => (json.quote(word), word))
  singles + singles.map(((value, _)) => ("[{value}]", "list"))
}

test "an unknown key is named, with its place" with machine {
  (holder, key) = (each(Holder.all), each("margin", "Width", "flex-grow", "höhe"))
  machine.run(main.main, autostart: false, () => {
    expect complaint(holder, key, ["1"]).starts_with("isn't allowed here")
  })
}

test "a repeated key is named, with its place" with machine {
  holder = each(Holder.all)
  machine.run(main.main, autostart: false, () => {
    for key in holder.keys() {
      expect complaint(holder, key, ["5", "5"]) == "is given more than once\n"
    }
  })
}

test "a wrong value is told of every kind of value that its key takes" with machine {
  holder = each(Holder.all)
  wrong = each("null", "true", "-1", "1.5", `"Tall"`, "[]")
  machine.run(main.main, autostart: false, () => {
    for key in holder.keys() {
      if wrong == "null" and key is "max-width" | "step" { continue }  // That means the default.
      said = complaint(holder, key, [wrong])
      expect said.starts_with("must be ")
      for (value, words) in good_values() {
        if is_accepted(holder, key, value) {
          expect said.contains(if key == "name" { "lowercase letters" } else { words })
        }
      }
    }
  })
}
