// What the tests of saving share. Most of them replace a suite of halves.json in out/suite.
import io
import sim
import server/scenarios { CommandResult, run_command }
import ./helpers { by_hand, contents, snapshot }

// A run of gaps.json makes fewer file operations than this, which the tests check.
pub const many_operations = 190

// At this operation, a run of gaps.json has its temporary folder and has begun the new suite there,
// but hasn't swapped it in. That leaves room for the operations that a few neighbors add.
pub const while_writing = 60

// Leaves a suite of halves.json in out/suite. Returns it, and the one that gaps.json gives.
pub fn old_and_new_suites() -> (Map<Text, Text>, Map<Text, Text>) {
  by_hand(() => io.make_folders("out"))
  expect run_command("halves.json --out out/suite").exit_code == 0
  expect run_command("gaps.json --out new").exit_code == 0
  (snapshot("out/suite"), snapshot("new"))
}

pub fn replace_suite() -> CommandResult { run_command("gaps.json --out out/suite") }

// Whether a run of gaps.json has written all of the suite that's to replace PARENT/suite. The
// gallery is its last file, and is written outside the old suite.
pub fn is_new_suite_written(parent: Path) -> Bool {
  snapshot(parent).count((path, _) => path.ends_with("/index.html")) > 1
    or contents("{parent}/suite/manifest.json").contains("gaps")
}

// All that's in out/ but the suite. A Stat has the inode and the time, so this changes even if
// something is put back as it was.
pub fn neighbors() -> List<(Text, io.Stat)> {
  by_hand(() => io.Folder.open_to_read("out").walk(enter: name => name != "suite"))
    .filter(entry => entry.name != "suite")
    .map(entry => (entry.name, entry.stat))
}

// Watches a run to learn what it calls its temporary folder.
pub fn temporary_name() -> Text {
  before = by_hand(() => io.list_names("out"))
  (run, during) = sim.pause_at_file_operation(while_writing, 1m, replace_suite, _ => {
    by_hand(() => io.list_names("out"))
  })

  expect run.exit_code == 0
  (during else []).first_where(name => not before.has(name)) else panic("there's no such folder")
}
