// A suite is replaced whole or not at all, whatever fails and whoever else is running.
import file_details
import io
import sim
import tasks
import server/scenarios as machine {
  check_all_or_nothing, check_concurrent, read_file, run_command, write_file,
}
import ./helpers { by_hand, one, refusal, saved_pairs, snapshot, summary_of, with_tool }
import ./saving_helpers {
  many_operations, neighbors, old_and_new_suites, replace_suite, temporary_name,
}

test "a new run removes the tests that are no longer generated" with machine {
  with_tool(() => {
    expect run_command("halves.json --out suite").exit_code == 0
    page = "suite/" + saved_pairs("suite")[0].page.path
    expect read_file(page) is not none
    expect run_command("gaps.json --out suite").exit_code == 0
    expect read_file(page) is none
  })
}

test "a suite is replaced even if its manifest has only two counts of dropped cases" with machine {
  earlier = `{"generator": "flexpairs", "gallery": ["index.html"], "scenarios": [{"name": "old", `
    + `"target": "grow", "combinations": 1, "kept": 1, "dropped_between_pixels": 0, `
    + `"dropped_picture_unchanged": 0}], "tests": [{"name": "old-0123456789abcdef", `
    + `"scenario": "old", "test": "tests/old-0123456789abcdef.html", `
    + `"reference": "tests/old-0123456789abcdef-ref.html", "viewport_width": 116, `
    + `"viewport_height": 56}], "file_list_checksum": `
    + `"a2b63bc1bdd6358ce4925e96205d1c4de1503fa910021bfd46485d28ecb9c67a"}`
  with_tool(() => {
    write_file("suite/manifest.json", earlier)
    write_file("suite/index.html", "old\n")
    write_file("suite/tests/old-0123456789abcdef.html", "old\n")
    write_file("suite/tests/old-0123456789abcdef-ref.html", "old\n")

    expect summary_of([one]) == "one: kept 1 of 1 (0 between pixels, 0 unchanged without grow)\n"
    expect not snapshot("suite").any((path, text) => path.contains("old-") or text == "old\n")
  })
}

test "whatever fails, the suite is the old one or the new one" with machine {
  set_time_limit(120s)
  with_tool(() => {
    expect run_command("halves.json --out suite").exit_code == 0
    check_all_or_nothing("gaps.json --out suite")
  })
}

test "whatever fails, the next run needs no help, and leaves nothing beside the suite"
    with machine {
  set_time_limit(120s)
  (has_old_suite, can_swap) = each((true, true), (true, false), (false, true))
  with_tool(() => {
    (old_suite, new_suite) = old_and_new_suites()
    machine.main_host().edit_disk((edit disk) => disk.supports_swaps = can_swap)
    if not has_old_suite { by_hand(() => io.remove_tree("out/suite")) }

    run = simulate(replace_suite)
    left = snapshot("out/suite")
    if run.stderr.contains("wasn't saved") or run.stderr.contains("can't save") {
      expect left != new_suite
    }

    if run.exit_code == 0 or run.stderr.contains("was saved") {
      expect left == new_suite
    } else if left.is_empty() {
      expect not has_old_suite or not can_swap
    } else {
      expect left == old_suite or left == new_suite
    }

    expect run_command("halves.json --out out/suite").exit_code == 0
    expect by_hand(() => io.list_names("out")) == ["suite"] and snapshot("out/suite") == old_suite
  })
}

test "two runs at once act as if one ran after the other" with machine {
  with_tool(() => check_concurrent("halves.json --out suite", "gaps.json --out suite", busy: [
    "busy",
  ]))
}

test "runs at the same time each save a whole suite, or say that it's busy" with machine {
  set_time_limit(120s)
  has_old_suite = each(true, false)
  with_tool(() => {
    (old_suite, new_suite) = old_and_new_suites()
    if not has_old_suite { by_hand(() => io.remove_tree("out/suite")) }
    commands = [
      "gaps.json --out out/suite",
      "halves.json --out out/suite",
      "gaps.json --out out/suite",
      "gaps.json --out out/other",
    ]
    runs = simulate(only: [], () => tasks.map_index(commands.size, at => run_command(commands[at])))
    for run in runs {
      expect run.exit_code == 0 or run == refusal(1, `can't save the suite: "out/suite": it's busy`)
    }

    expect runs[..3].any(run => run.exit_code == 0) and runs[3].exit_code == 0
    expect snapshot("out/suite") == old_suite or snapshot("out/suite") == new_suite
    expect snapshot("out/other") == new_suite
    expect by_hand(() => io.list_names("out")) == ["other", "suite"]
  })
}

// The empty folder is another run's stand-in, which comes and goes before that run takes its turn.
test "a first run isn't spoiled by another that's just starting" with machine {
  (operation, is_leaving) = (each(1..=many_operations), each(true, false))
  with_tool(() => {
    (_, new_suite) = old_and_new_suites()
    by_hand(() => io.remove_tree("out/suite"))
    if is_leaving { by_hand(() => io.make_folders("out/suite")) }
    (run, has_turn) = sim.pause_at_file_operation(operation, 1m, replace_suite, _ => by_hand(() => {
      if is_leaving {
        _ = io.remove_folder_if_empty("out/suite")
      } else {
        io.make_folders("out/suite")
      }

      io.list_names("out").any(name => name != "suite")
    }))

    if run == refusal(1, `can't save the suite: "out/suite": it's busy`) {
      expect has_turn == false
    } else {
      expect run.exit_code == 0 and snapshot("out/suite") == new_suite
    }
  })
}

// Things of mine beside the output, in the way of every name that a run tries.
fn add_neighbors() {
  expect run_command("halves.json --out out/other").exit_code == 0
  write_file("out/notes.txt", "my work")
  write_file("out/.partial-tree-of-suite/notes.txt", "my work")

  empty = temporary_name()
  by_hand(() => file_details.make_folder("out/{empty}", 0o700))
  write_file("out/{temporary_name()}/notes.txt", "my work")
  write_file("out/{temporary_name()}", "my work")
  expect run_command("halves.json --out out/{temporary_name()}").exit_code == 0

  holder = temporary_name()
  by_hand(() => io.make_folders("out/{holder}"))
  expect run_command("halves.json --out out/{holder}/suite").exit_code == 0

  link = temporary_name()
  by_hand(() => file_details.make_symlink("other", "out/{link}"))
}

test "nothing beside the output is changed, whatever its name and wherever a run is killed"
    with machine {
  set_time_limit(120s)
  operation = each(1..=many_operations + 60)  // It has to look at each neighbor too.
  with_tool(() => {
    (old_suite, _) = old_and_new_suites()
    add_neighbors()
    before = neighbors()

    (_, kill) =
      sim.pause_at_file_operation(operation, 1m, replace_suite, process => sim.kill(process))
    if operation == many_operations + 60 { expect kill is none }
    expect neighbors().filter(entry => before.any(was => was.0 == entry.0)) == before

    expect run_command("halves.json --out out/suite").exit_code == 0
    expect neighbors() == before and snapshot("out/suite") == old_suite
  })
}
