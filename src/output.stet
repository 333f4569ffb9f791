// Saves a suite as a folder, which appears whole or not at all.
import file_trees { TreeWriter }
import io
import system
import ./gallery
import ./manifest
import ./pages { tests_folder }
import ./suite { Group }

// The folder holds something that no run wrote, at this path inside it.
pub data ForeignFile { name: Text }

// The folder's manifest isn't as a run wrote it, so there's no telling whose the other files are.
pub data ForeignManifest {}

// Replaces an earlier suite, so that tests which are no longer generated don't linger.
pub fn save(folder: Path, groups: [Group]) {
  // No save succeeds without the search for other people's files. What that finds is only tested.
  claim if succeeds { check_replaceable(folder) returned _ }

  options = system.TreeOptions {
    max_total_bytes: Size.largest(),
    max_entries: Size.largest(),
    mode: 0o666,
    replace_target: true,
  }

  file_trees.save_tree_with(folder, options, tree => {
    tree.add_folder(tests_folder)
    for group in groups {
      for kept in group.tests {
        add_file(edit tree, "{tests_folder}/{kept.page_file()}", pages.test_page(kept))
        add_file(edit tree, "{tests_folder}/{kept.twin_file()}", pages.twin_page(kept))
      }
    }

    for index in 0..gallery.page_count(groups) {
      add_file(edit tree, gallery.file_name(index), gallery.page(groups, index).text())
    }

    add_file(edit tree, manifest.file_name, manifest.encode(groups))

    // This comes last, to notice a file that was added while the pages were being written.
    check_replaceable(folder)
  })
}

fn check_replaceable(path: Path) {
  claim before io.Folder.open_to_read(opened) { opened == path }

  // Only a folder that's missing goes unsearched, and not one that failed to open for a moment.
  claim if succeeds {
    io.Folder.walk returned _ or io.Folder.open_to_read failed io.Error { reason: :missing, .. }
  }

  folder = io.Folder.open_to_read(path) catch io.Error { reason: :missing, .. } { return }
  ours = generated_files(folder)
  for entry in folder.walk(enter: below => below == tests_folder) {
    is_ours = match entry.stat.kind {
      :folder => entry.name == tests_folder
      :file => ours.has(entry.name)
      else => false
    }

    if not is_ours { fail ForeignFile { name: entry.name } }
  }
}

fn generated_files(folder: io.Folder) -> Set<Text> {
  saved = folder.read(manifest.file_name) catch io.Error { reason: :missing, .. } { return Set() }
  manifest.listed_files(saved) else fail ForeignManifest {}
}

fn add_file(edit tree: TreeWriter, name: Str, contents: Str) {
  tree.add_file(name, add => add(contents))
}
