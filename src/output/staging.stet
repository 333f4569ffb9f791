// Writes the new suite in the workspace, where nobody sees it until it's whole.
import io
import ../gallery
import ../manifest
import ../pages { tests_folder }
import ../suite { Group }
import ./workspace { Workspace, draft_manifest, staged }

pub fn write_suite(work: Workspace, groups: [Group]) {
  work.folder.make_folders(staged)  // Nobody else can get in while it's in the workspace.

  // The manifest comes first, and whole, so that it answers for a suite that's left unfinished.
  add_file(work.folder, draft_manifest, manifest.encode(groups))
  work.folder.rename_new(draft_manifest, "{staged}/{manifest.file_name}")

  top = work.folder.subfolder(staged)
  top.make_folders(tests_folder, durable: false)
  tests = top.subfolder(tests_folder)
  for group in groups {
    for kept in group.tests {
      add_file(tests, kept.page_file(), pages.test_page(kept))
      add_file(tests, kept.twin_file(), pages.twin_page(kept))
    }
  }

  for index in 0..gallery.page_count(groups) {
    add_file(top, gallery.file_name(index), gallery.page(groups, index).text())
  }

  top.sync_tree()
}

fn add_file(folder: io.Folder, name: Str, contents: Str) {
  file = folder.create_new(name, replacing: none)
  file.add(contents)
  file.close()
}
