// Only the folder that --out names is replaced or made.
import file_details
import io
import system
import server/scenarios as machine { run_command }
import ./helpers { by_hand, refusal, snapshot, with_tool }
import ./saving_helpers { neighbors, old_and_new_suites }

// The folder below out/ that the system itself takes this path to, with every link followed.
fn folder_named(spelling: Str) -> Text {
  by_hand(() => {
    named = io.stat(system.any_path(spelling)) else panic("the path leads nowhere")
    io.walk("out", _ => true).first_where(entry => entry.stat.is_same_file(named))?.name
      else panic("the path leads outside")
  })
}

test "a link is refused even if ./ follows it, and its namesake is left alone" with machine {
  spelling = each("latest/./", "latest/.//")
  with_tool(() => {
    by_hand(() => io.make_folders("out/builds"))
    for name in ["monday", "latest"] {
      expect run_command("halves.json --out out/builds/{name}").exit_code == 0
    }

    by_hand(() => file_details.make_symlink("builds/monday", "out/latest"))
    before = neighbors()
    expect run_command("gaps.json --out out/{spelling}") == refusal(
      1,
      `can't save the suite: "latest": it's a link, and only a folder can be replaced`,
    )
    expect neighbors() == before
  })
}

test "a real folder is replaced even if ./ follows it" with machine {
  with_tool(() => {
    (_, new_suite) = old_and_new_suites()
    expect run_command("gaps.json --out out/suite/./").exit_code == 0
    expect by_hand(() => io.list_names("out")) == ["suite"] and snapshot("out/suite") == new_suite
  })
}

test "however a path is spelled, only the folder that it names is replaced or made" with machine {
  set_time_limit(120s)
  start = each("out/", "./out//./", "out/builds/../", "alias/", "out/latest/../../", "out/alias/")
  name = each("suite", "latest", "fresh", "dangling", "latest/../latest", "latest/./..")
  end = each("", "/", "/.", "/./", "/.//", "//././")
  with_tool(() => {
    (_, new_suite) = old_and_new_suites()
    by_hand(() => {
      for folder in ["monday", "latest", "suite"] { io.make_folders("out/builds/{folder}") }
      file_details.make_symlink("builds/monday", "out/latest")
      file_details.make_symlink("builds/tuesday", "out/dangling")
      file_details.make_symlink(".", "out/alias")
      file_details.make_symlink("out", "alias")
    })

    spelling = "{start}{name}{end}"
    var expected = snapshot("out")

    is_folders_name = name is "suite" | "fresh" | "latest/../latest" and end != "/."

    // The runtime won't reach the output's parent by a link that's inside that parent. Nor does it
    // then let a first run take its empty stand-in away.
    is_denied = start is "out/latest/../../" | "out/alias/" and name is "suite" | "fresh"
    if is_folders_name and is_denied { expected[name] = "folder" }

    run = run_command("gaps.json --out {spelling}")
    if run.exit_code == 0 {
      named = folder_named(spelling)
      expected.retain((path, _) => not path.starts_with("{named}/"))
      expected[named] = "folder"
      for path, text in new_suite { expected["{named}/{path}"] = text }
    }

    expect snapshot("out") == expected
    expect run.exit_code == if is_folders_name and not is_denied { 0 } else { 1 }
  })
}
