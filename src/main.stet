// flexpairs FILE... --out FOLDER
import cli
import io
import json
import system
import ./drops { Dropped }
import ./output
import ./output/cleanup { Leftover }
import ./output/destination { Unreplaceable }
import ./output/ownership { ForeignFile, ForeignManifest }
import ./scenario { Scenario }
import ./scenario_file
import ./suite { Group }

// Expands the scenarios in each JSON file into pairs of pages that should look identical. One uses
// flexible layout, and its twin uses calculated fixed positions.
data Options {
  files: Files,
  out: cli.File,  // where to save the suite, in place of any earlier one
}

type Files = List<cli.File> where it.size > 0

Options is cli.Cli { files as "FILE", out as "-o --out FOLDER" }

// Nothing is written or removed except by `output.save`.
claim never uses files except [files.read, output.save]

// A scenario this large is often a range that lacks its step, so the user is told before it starts.
const many_combinations = 100_000

type BadInput { message: Text }

fn read_scenarios(files: [cli.File]) -> List<Scenario> {
  var scenarios = List<Scenario>(), names = Set<Text>()
  for file in files {
    parsed = scenario_file.parse(io.read(file.path())) catch e {
      fail match e {
        io.Error(problem) => BadInput { message: "{problem.unquoted()}" }
        json.Error(problem) => BadInput { message: "{file.text()}: {problem.public_message()}" }
      }
    }

    for found in take parsed {
      if names.has(found.name) {
        fail BadInput { message: "{file.text()}: another scenario is already named {found.name}" }
      }

      names.add(found.name)
      scenarios.push(found)
    }
  }

  scenarios
}

fn warn_if_large(from: Scenario) {
  if from.count() is some(count) and count > many_combinations {
    io.print_error(
      "flexpairs: {from.name} has {count.with_commas()} combinations, so this may take a while"
    )
  }
}

fn print_summary(group: Group) {
  var line = "{group.name}: kept {group.tests.size} of {group.combinations()} ("
  var separator: Str = ""
  for reason in Dropped.all {
    count = group.dropped.count(reason)
    if count == 0 and not reason.is_summarized_at_zero { continue }
    line.add("{separator}{count} {reason.phrase(group.target)}")
    separator = ", "
  }

  Console.print("{line})")

  if group.tests.is_empty() { io.print_error("flexpairs: {group.name} has no tests") }
}

fn report_leftover(leftover: Leftover) -> u8 {
  outcome: LogLine = match leftover.outcome {
    :not_saved => "the new suite wasn't saved, and"
    :unsynced => "the new suite is in place but may not be saved, and"
    :saved => "the new suite was saved, but"
  }

  problem: LogLine = match leftover.obstacle {
    :foreign_file(path) => "{path} isn't from a run"
    :foreign_manifest => "an earlier manifest was edited or isn't from a run"
    :disk(failure) => "a temporary folder couldn't be cleared: {failure}"
  }

  advice: LogLine = "Move anything of yours out of {leftover.folder} and then remove that folder"
  io.report(1, "flexpairs: {outcome} {problem}. {advice}")
}

fn main() -> u8 {
  options = cli.read<Options>("flexpairs") catch e { return cli.report(e) }
  scenarios = read_scenarios(options.files) catch e {
    return io.report(2, "flexpairs: {system.unquoted_line(e.message)}")
  }

  for found in scenarios { warn_if_large(found) }

  groups = scenarios.map(found => suite.expand(found))
  output.save(options.out, groups) catch e {
    return match e {
      ForeignFile(file) => io.report(
        1,
        "flexpairs: won't replace {options.out}: {file.name} isn't from an earlier run",
      )
      ForeignManifest(_) => io.report(
        1,
        "flexpairs: won't replace {options.out}: its manifest was edited or isn't from an earlier run",
      )
      Unreplaceable(found) => {
        problem = system.unquoted_line("\"{found.name}\": {found.reason}")
        io.report(1, "flexpairs: can't save the suite: {problem}")
      }
      Leftover(leftover) => report_leftover(leftover)
      else => io.report(1, "flexpairs: can't save the suite: {e}")
    }
  }

  for group in groups { print_summary(group) }

  0
}
