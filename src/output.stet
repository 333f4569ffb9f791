// Saves a suite as a folder, which appears whole or not at all.
import file_trees { TreeWriter }
import system
import ./gallery
import ./manifest { tests_folder }
import ./pages
import ./suite { Group }

pub fn save(folder: Path, groups: [Group]) {
  options = system.TreeOptions {
    max_total_bytes: Size.largest(),
    max_entries: Size.largest(),
    mode: 0o666,
    allow_empty_target: true,
  }

  file_trees.save_tree_with(folder, options, tree => {
    tree.add_folder(tests_folder)
    for group in groups {
      for kept in group.tests {
        add_file(edit tree, "{tests_folder}/{kept.page_file()}", pages.test_page(kept))
        add_file(edit tree, "{tests_folder}/{kept.twin_file()}", pages.twin_page(kept))
      }
    }

    for index in 0..gallery.page_count(groups) {
      add_file(edit tree, gallery.file_name(index), gallery.page(groups, index).text())
    }

    add_file(edit tree, manifest.file_name, manifest.encode(groups))
  })
}

fn add_file(edit tree: TreeWriter, name: Str, contents: Str) {
  tree.add_file(name, add => add(contents))
}
