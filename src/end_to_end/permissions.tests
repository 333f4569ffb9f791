// A replaced folder lets nobody new in. The simulated disk holds no access lists, so those are in
// test/access.py.
import file_details
import sim
import server/scenarios as machine { run_command, write_file }
import ./helpers { by_hand, refusal, snapshot, with_tool }
import ./saving_helpers {
  is_new_suite_written, many_operations, neighbors, old_and_new_suites, replace_suite,
}

test "a suite that's replaced is open to nobody new" with machine {
  (before, after) = each((0o700, 0o700), (0o750, 0o750), (0o775, 0o755))
  with_tool(() => {
    _ = old_and_new_suites()
    by_hand(() => file_details.chmod("out/suite", before))
    expect replace_suite().exit_code == 0
    expect by_hand(() => file_details.metadata("out/suite", follow: false))?.mode == after
  })
}

test "a suite is replaced on a disk that has no permissions" with machine {
  with_tool(() => {
    machine.main_host().edit_disk((edit disk) => disk.fixed_mode = 0o777)
    (_, new_suite) = old_and_new_suites()
    expect replace_suite().exit_code == 0 and snapshot("out/suite") == new_suite
  })
}

test "a suite that I make private while the new one is being written stays private" with machine {
  operation = each(1..=many_operations)
  with_tool(() => {
    _ = old_and_new_suites()
    (run, was_closed) = sim.pause_at_file_operation(operation, 1m, replace_suite, _ => {
      if is_new_suite_written("out") { return false }
      by_hand(() => file_details.chmod("out/suite", 0o700))
      true
    })

    if operation == 1 { expect was_closed == true }
    if was_closed == true {
      expect run.exit_code == 0
      expect by_hand(() => file_details.metadata("out/suite", follow: false))?.mode == 0o700
    }
  })
}

test "only a folder of my own is replaced" with machine {
  with_tool(() => {
    _ = old_and_new_suites()
    write_file("out/file", "my work")
    for name in ["theirs", "shared"] {
      expect run_command("halves.json --out out/{name}").exit_code == 0
    }

    by_hand(() => {
      file_details.make_symlink("suite", "out/link")
      file_details.chown("out/theirs", user: 7, group: none)
      file_details.chown("out/shared", user: none, group: 7)
      file_details.chmod("out/shared", 0o750)
    })

    before = neighbors()
    for (name, message) in [
      ("file", `"file": it's a file, and only a folder can be replaced`),
      ("link/", `"link": it's a link, and only a folder can be replaced`),
      ("theirs", `"theirs": it belongs to another user`),
      ("shared", `"out/shared": access is denied`),
    ] {
      expect run_command("gaps.json --out out/{name}")
        == refusal(1, "can't save the suite: {message}")
    }

    expect neighbors() == before
  })
}
