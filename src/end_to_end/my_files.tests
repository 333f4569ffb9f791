// No run deletes a file that I added, whenever I add it.
import io
import json
import sim
import server/scenarios as machine { read_file, run_command, write_file }
import ./helpers { by_hand, contents, one, refusal, run_scenarios, snapshot, with_tool }
import ./saving_helpers {
  is_new_suite_written, many_operations, old_and_new_suites, replace_suite, temporary_name,
  while_writing,
}

// Where the thing named "mine" is below out/. It has to be there just once, and intact.
fn find_mine(expected: Str) -> Text {
  found = snapshot("out").filter((path, _) => path.ends_with("/mine"))
  expect found.values() == ["{expected}"]
  "out/" + found.keys()[0]
}

fn suite_without_mine() -> Map<Text, Text> {
  snapshot("out/suite").filter((path, _) => not path.ends_with("mine"))
}

type Fate = finishes | is_killed | disk_fails

test "a suite that has someone else's file in it is left alone" with machine {
  name = each("notes.txt", "page-2.html", "tests/by-hand.html")
  with_tool(() => {
    expect run_command("halves.json --out suite").exit_code == 0
    before = contents("suite/manifest.json")
    write_file("suite/" + name, "mine")

    expect run_command(each("halves.json", "gaps.json") + " --out suite")
      == refusal(1, "won't replace suite: {name} isn't from an earlier run")
    expect contents("suite/" + name) == "mine" and contents("suite/manifest.json") == before
  })
}

test "a file that has the output's name is left alone" with machine {
  with_tool(() => {
    write_file("suite", "mine\n")
    expect run_scenarios([one])
      == refusal(1, `can't save the suite: "suite": it's a file, and only a folder can be replaced`)
    expect contents("suite") == "mine\n"
  })
}

test "a folder that only resembles a suite is left alone" with machine {
  path = each("site/manifest.json", "site/index.html")
  with_tool(() => {
    write_file(path, `{}`)
    refused = run_command("gaps.json --out site")
    expect refused.exit_code == 1 and refused.stderr.contains("isn't from an earlier run")
    expect contents(path) == `{}`
  })
}

test "a folder that can't be looked into isn't taken for an empty one" with machine {
  path = each("suite", "suite/tests", "suite/manifest.json")
  with_tool(() => {
    expect run_command("halves.json --out suite").exit_code == 0
    write_file("suite/tests/by-hand.html", "mine")
    machine.main_host().edit_disk((edit disk) => disk.denied = [path])
    expect run_command("gaps.json --out suite").exit_code == 1

    machine.main_host().edit_disk((edit disk) => disk.denied = [])
    expect contents("suite/tests/by-hand.html") == "mine"
  })
}

test "a test of my own is left alone, even after I list it in the manifest" with machine {
  with_tool(() => {
    expect run_command("halves.json --out suite").exit_code == 0
    write_file("suite/tests/mine.html", "my test")
    write_file("suite/tests/mine-ref.html", "my twin")
    entry = `{"name": "mine", "scenario": "halves", "test": "tests/mine.html", `
      + `"reference": "tests/mine-ref.html", "viewport_width": 800, "viewport_height": 600},`
    edited = contents("suite/manifest.json").replace(`"tests": [`, `"tests": [` + entry)
    write_file("suite/manifest.json", edited)

    run = run_command("halves.json --out suite")
    expect read_file("suite/tests/mine.html") == "my test"
    expect read_file("suite/tests/mine-ref.html") == "my twin"
    expect contents("suite/manifest.json") == edited
    expect run
      == refusal(1, "won't replace suite: its manifest was edited or isn't from an earlier run")
  })
}

test "a test of my own is left alone, even if I take the checksum out" with machine {
  page = "tests/halves-0123456789abcdef.html"
  twin = "tests/halves-0123456789abcdef-ref.html"
  with_tool(() => {
    expect run_command("halves.json --out suite").exit_code == 0
    write_file("suite/{page}", "my test")
    write_file("suite/{twin}", "my twin")
    entry = `{"name": "halves-0123456789abcdef", "scenario": "halves", `
      + "\"test\": \"{page}\", \"reference\": \"{twin}\", "
      + `"viewport_width": 116, "viewport_height": 56},`
    listed = contents("suite/manifest.json").replace(`"tests": [`, `"tests": [` + entry)
    var edited = json.parse(listed).tree()
    expect edited.remove("file_list_checksum") is not none
    write_file("suite/manifest.json", edited.json())

    before = snapshot(".")
    expect run_command("halves.json --out suite")
      == refusal(1, "won't replace suite: its manifest was edited or isn't from an earlier run")
    expect snapshot(".") == before
  })
}

test "a file that's added while the new suite is being written is left alone" with machine {
  with_tool(() => {
    expect run_command("halves.json --out suite").exit_code == 0
    before = contents("suite/manifest.json")
    operation = each(1..=many_operations)
    (run, was_added) = sim.pause_at_file_operation(
      operation,
      1m,
      () => run_command("gaps.json --out suite"),
      _ => {
        if is_new_suite_written(".") { return false }
        write_file("suite/notes.txt", "mine")
        true
      },
    )

    if operation == 1 { expect was_added == true }
    if operation == many_operations { expect was_added != true }  // So no operation was left out.
    if was_added == true {
      expect run == refusal(1, "won't replace suite: notes.txt isn't from an earlier run")
      expect contents("suite/notes.txt") == "mine" and contents("suite/manifest.json") == before
    }
  })
}

test "a file that's added as a run is finishing isn't deleted" with machine {
  with_tool(() => {
    expect run_command("halves.json --out suite").exit_code == 0
    (_, was_added) = sim.pause_at_file_operation(
      each(1..=many_operations),
      1m,
      () => run_command("gaps.json --out suite"),
      _ => write_file("suite/mine.txt", "mine"),
    )

    if was_added is not none {
      expect machine.main_host()
        .edit_disk((edit disk) => disk.files.any((path, _) => path.ends_with("/mine.txt")))
    }
  })
}

// The old suite is held open, as by a shell that's in it, so a file can arrive even after it's
// moved.
test "whenever something of mine arrives, no run removes it, and I'm told where it is"
    with machine {
  set_time_limit(120s)
  (path, kind) =
    each(("mine", "file"), ("tests/mine", "file"), ("mine", "folder"), ("tests/mine", "folder"))
  fate = each(Fate.all)
  operation = each(1..=many_operations)
  with_tool(() => {
    (old_suite, new_suite) = old_and_new_suites()
    held = by_hand(() => io.Folder.open_to_edit("out/suite"))
    (run, was_added) = sim.pause_at_file_operation(operation, 1m, replace_suite, process => {
      by_hand(
        () => held.with_parent(path, (folder, name) => {
          if kind == "file" { folder.save_new(name, kind) } else { folder.make_folders(name) }
        }) catch io.Error { reason: :missing, .. } {}
      )
      was_added = snapshot("out").any((name, _) => name.ends_with("/mine"))
      if fate == :is_killed { sim.kill(process) }
      if fate == :disk_fails {
        machine.main_host().edit_disk((edit disk) => disk.failing_calls = [0])
      }

      was_added
    })

    machine.main_host().edit_disk((edit disk) => disk.failing_calls = [])
    if operation == 1 { expect was_added == true }
    if operation == many_operations { expect was_added is none }
    if was_added != true { return }

    location = find_mine(kind)
    has_moved = location != "out/suite/{path}"
    expect suite_without_mine() == if has_moved { new_suite } else { old_suite }
    if fate != :is_killed {
      is_input_unreadable = fate == :disk_fails and run.stderr.starts_with("flexpairs: gaps.json:")
      expect run.exit_code == if is_input_unreadable { 2 } else { 1 }
      is_unsynced = fate == :disk_fails and run.stderr.contains("is in place but may not be saved")
      expect (is_unsynced or run.stderr.contains("the new suite was saved")) == has_moved
      if has_moved {
        // If the disk fails, the run may only know which folder beside the output it's in.
        expect run.stderr.contains(
          if fate == :finishes { location } else { "out/" + location.split('/').list()[1] }
        )
      }
    }

    // A later run tells me again, until I've taken it away. Nothing else is asked of me.
    later = run_command("halves.json --out out/suite")
    expect later.exit_code == 1 and later.stderr.contains(if has_moved { location } else { path })
    expect find_mine(kind) == location and not later.stderr.contains("was saved")
    expect suite_without_mine() == if has_moved { new_suite } else { old_suite }

    by_hand(() => io.Folder.open_to_edit(".").remove(location))
    expect replace_suite().exit_code == 0
    expect by_hand(() => io.list_names("out")) == ["suite"] and snapshot("out/suite") == new_suite
  })
}

test "a test of my own is kept, however late I list it in the manifest" with machine {
  operation = each(1..=many_operations)
  with_tool(() => {
    _ = old_and_new_suites()
    edited = contents("out/suite/manifest.json").replace(`"index.html"`, `"index.html", "mine"`)
    (run, was_added) = sim.pause_at_file_operation(operation, 1m, replace_suite, _ => {
      if contents("out/suite/manifest.json").contains("gaps") { return false }
      write_file("out/suite/manifest.json", edited)
      write_file("out/suite/mine", "my work")
      true
    })

    if was_added != true { return }

    location = find_mine("my work")
    expect run.exit_code == 1 and replace_suite().exit_code == 1
    expect find_mine("my work") == location
    if location != "out/suite/mine" {
      folder = location.trim_suffix("/suite/mine")
      expect run == refusal(
        1,
        "the new suite was saved, but an earlier manifest was edited or isn't from a run. "
          + "Move anything of yours out of {folder} and then remove that folder",
      )
    }
  })
}

// On a disk that can't swap two folders, the output is missing for a moment, as before a first run.
test "a file that I save at the output's path is kept, even while there's no suite" with machine {
  set_time_limit(120s)
  has_old_suite = each(true, false)
  operation = each(1..=many_operations)
  with_tool(() => {
    (_, new_suite) = old_and_new_suites()
    machine.main_host().edit_disk((edit disk) => disk.supports_swaps = false)
    if not has_old_suite { by_hand(() => io.remove_tree("out/suite")) }
    (run, was_added) = sim.pause_at_file_operation(
      operation,
      1m,
      replace_suite,
      _ => write_file("out/suite/tests/mine", "my work"),
    )

    if operation == many_operations { expect was_added is none }
    if was_added is none { return }

    location = find_mine("my work")
    if location != "out/suite/tests/mine" {
      expect run.exit_code == 1 and run.stderr.contains(location)
    }

    expect replace_suite().exit_code == 1 and find_mine("my work") == location
    by_hand(() => io.Folder.open_to_edit(".").remove(location))
    expect replace_suite().exit_code == 0
    expect by_hand(() => io.list_names("out")) == ["suite"] and snapshot("out/suite") == new_suite
  })
}

test "a file that I put in a killed run's folder is kept" with machine {
  path = each("mine", "suite/mine", "suite/tests/mine", "old/mine")
  with_tool(() => {
    _ = old_and_new_suites()
    location = "out/{temporary_name()}/{path}"
    _ = sim.pause_at_file_operation(while_writing, 1m, replace_suite, process => sim.kill(process))
    write_file(location, "my work")

    refused = replace_suite()
    named = location.replace("old/mine", "old")  // A folder of mine is named as a whole.
    expect refused.exit_code == 1 and refused.stderr.contains("{named}\" isn't from a run")
    expect refused.stderr.contains("the new suite wasn't saved")
      and find_mine("my work") == location
  })
}

// A later version has to know an earlier one's temporary folder by this name too.
test "a file of mine in a leftover temporary folder stops the run" with machine {
  folder = ".flexpairs-f8ebd43dbef1f029-1"
  with_tool(() => {
    write_file("{folder}/flexpairs.lock", "")
    write_file("{folder}/suite/mine.txt", "mine\n")
    expect run_scenarios([one]) == refusal(
      1,
      "the new suite wasn't saved, and \"{folder}/suite/mine.txt\" isn't from a run. "
        + "Move anything of yours out of {folder} and then remove that folder",
    )
    expect contents("{folder}/suite/mine.txt") == "mine\n"
  })
}
