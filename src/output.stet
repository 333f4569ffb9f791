// Saves a suite as a folder, which appears whole or not at all.
//
// Someone can add a file to the old suite at any moment, even after it's been moved. So no search
// makes it safe to remove as a whole. Only the files that its manifest lists are removed, and then
// its folders, which the system refuses to remove unless they're empty.
import cli
import file_details
import io
import system
import unix { FileControl }
import ./output/access
import ./gallery
import ./manifest
import ./output/destination
import ./pages { tests_folder }
import ./suite { Group }
import ./output/workspace { Workspace }

// The folder holds something that no run wrote, at this path inside it.
pub data ForeignFile { name: Text }

// The folder's manifest isn't as a run wrote it, so there's no telling whose the other files are.
pub data ForeignManifest {}

// The workspace couldn't be emptied, so it's still there, at `folder`.
pub data Leftover { folder: Text, obstacle: Obstacle, outcome: Outcome }

// What became of the new suite. If it's unsynced, it's in place, but a power cut may undo that.
pub type Outcome = not_saved | unsynced | saved

// A file's path begins with the workspace's.
pub type Obstacle = foreign_file(Text) | foreign_manifest | disk(io.Error)

// Names in the workspace. The staged suite is the new one until the swap, and then the old one.
const staged = "suite"
const set_aside = "suite.set-aside"
const draft_manifest = "manifest.draft"

// Replaces an earlier suite, so that tests which are no longer generated don't linger.
pub fn save(out: cli.File, groups: [Group]) {
  // No save succeeds without the search for other people's files. What that finds is only tested.
  claim if succeeds { check_replaceable(out.path()) returned _ }

  // Of these calls, only `remove` can lose a file. None removes a tree or writes over a file.
  claim never uses files except [
    files.read,
    FileControl.set_attribute,
    file_details.copy_permissions,
    file_details.set_metadata,
    file_details.make_folder,
    io.remove_folder_if_empty,
    io.Folder.open_to_edit,
    io.Folder.make_folders,
    io.Folder.remove_folder_if_empty,
    io.Folder.remove,
    io.Folder.rename_new,
    io.Folder.swap,
    io.Folder.sync,
    io.Folder.sync_tree,
    io.File.close,
    io.File.lock,
    io.Folder.open_to_write,
    io.Folder.create_new,
    io.File.add,
  ]

  // It removes the workspace's own two files, and those that the same folder's manifest lists.
  claim before io.Folder.remove(from, name) {
    any workspace.open(_) returned work {
      from.handle == work.folder.handle and name is "manifest.draft" | "flexpairs.lock"
    }
      or any generated_files(searched) returned listed {
        from.handle == searched.handle and listed.has(name)
      }
  }

  place = destination.reach(out)
  name = place.name
  work = workspace.open(place)
  clear(work, name, :not_saved)  // A run that was killed may have left something.
  {
    write_suite(work, groups)

    // These come last, so that a file which was added meanwhile can usually stay where it is, and a
    // folder that was made private meanwhile stays so.
    check_replaceable(place.path)
    keep_permissions(work, name)
    put_in_place(work, name)
  } catch e {
    finish(work, name, :not_saved)
    fail e
  }

  work.sync() catch e {
    fail Leftover { folder: work.folder.name, obstacle: :disk(e), outcome: :unsynced }
  }

  finish(work, name, :saved)
}

fn write_suite(work: Workspace, groups: [Group]) {
  work.folder.make_folders(staged)  // Nobody else can get in while it's in the workspace.

  // The manifest comes first, and whole, so that it answers for a suite that's left unfinished.
  add_file(work.folder, draft_manifest, manifest.encode(groups))
  work.folder.rename_new(draft_manifest, "{staged}/{manifest.file_name}")

  top = work.folder.subfolder(staged)
  top.make_folders(tests_folder, durable: false)
  tests = top.subfolder(tests_folder)
  for group in groups {
    for kept in group.tests {
      add_file(tests, kept.page_file(), pages.test_page(kept))
      add_file(tests, kept.twin_file(), pages.twin_page(kept))
    }
  }

  for index in 0..gallery.page_count(groups) {
    add_file(top, gallery.file_name(index), gallery.page(groups, index).text())
  }

  top.sync_tree()
}

fn keep_permissions(work: Workspace, name: Str) {
  old_top = work.parent.subfolder(name) catch io.Error { reason: :missing, .. } { return }
  new_top = work.folder.subfolder(staged)
  access.carry_over(name, old_top, new_top)
  new_top.sync()
}

fn add_file(folder: io.Folder, name: Str, contents: Str) {
  file = folder.create_new(name, replacing: none)
  file.add(contents)
  file.close()
}

// Nothing here syncs, so a failure means that the new suite isn't in place.
fn put_in_place(work: Workspace, name: Str) {
  new_suite = "{work.name}/{staged}"
  loop {
    {
      work.parent.rename_new(new_suite, name, durable: false)
      return
    } catch io.Error { reason: :exists, .. } {}

    // What had the name may be gone again, if it was another run's stand-in.
    is_swapped = work.parent.swap(
      new_suite,
      name,
      durable: false,
    ) catch io.Error { reason: :missing, .. } {
      continue
    }

    if is_swapped { return }
    break
  }

  // This disk can't swap, so the name is missing for a moment.
  work.parent.rename_new(name, "{work.name}/{set_aside}", durable: false)
  work.parent.rename_new(new_suite, name, durable: false)
}

fn finish(take work: Workspace, name: Str, outcome: Outcome) {
  clear(work, name, outcome)
  folder = work.folder.name
  work.remove() catch e { fail Leftover { folder, obstacle: :disk(e), outcome } }
}

// Empties the workspace, however far the run that filled it got.
fn clear(work: Workspace, name: Str, outcome: Outcome) {
  // Otherwise a power cut could undo a swap, and bring back a suite that's partly removed.
  claim before io.Folder.remove(_, _) {
    any io.Folder.sync(synced) returned _ { synced.handle == work.parent.handle }
  }

  {
    if work.folder.exists(set_aside) and work.folder.exists(staged) {
      // The new suite never took the old one's place, so that goes back, even over empty folders.
      _ = work.parent.remove_folder_if_empty("{name}/{tests_folder}")
      _ = work.parent.remove_folder_if_empty(name)
      work.parent.rename_new("{work.name}/{set_aside}", name)
    }

    work.sync()
    work.folder.remove(draft_manifest, durable: false)
    remove_suite(work.folder, staged)
    remove_suite(work.folder, set_aside)
    if work.first_name() is some(other) { fail ForeignFile { name: other } }
  } catch e {
    obstacle: Obstacle = match e {
      ForeignFile(file) => :foreign_file(work.folder.name_of(file.name))
      ForeignManifest(_) => :foreign_manifest
      io.Error(problem) => :disk(problem)
    }

    fail Leftover { folder: work.folder.name, obstacle, outcome }
  }
}

// Removes what a run wrote there. If anything else is there, it's left, and this fails.
fn remove_suite(parent: io.Folder, name: Str) {
  if parent.stat(name)?.kind != :folder { return }

  top = parent.subfolder(name)
  ours = generated_files(top)
  for entry in entries(top) {
    if entry.stat.kind == :file and ours.has(entry.name) and entry.name != manifest.file_name {
      top.remove(entry.name, durable: false)
    }
  }

  // The manifest goes last, or a page that outlived it would be taken for someone else's.
  if not top.remove_folder_if_empty(tests_folder, durable: false)
      and top.stat(tests_folder)?.kind == :folder {
    top.sync(tests_folder)
  }

  top.sync()
  if ours.has(manifest.file_name) { top.remove(manifest.file_name, durable: false) }
  if not parent.remove_folder_if_empty(name) and first_foreign(top) is some(other) {
    fail ForeignFile { name: "{name}/{other}" }
  }
}

fn check_replaceable(path: Path) {
  claim before io.Folder.open_to_read(opened) { opened == path }

  // Only a folder that's missing goes unsearched, and not one that failed to open for a moment.
  claim if succeeds {
    io.Folder.walk returned _ or io.Folder.open_to_read failed io.Error { reason: :missing, .. }
  }

  folder = io.Folder.open_to_read(path) catch io.Error { reason: :missing, .. } { return }
  found = first_foreign(folder) catch io.Error { reason: :missing, .. } {
    // It was removed as it was searched, as another run's stand-in is, so look again.
    again = io.Folder.open_to_read(path) catch io.Error { reason: :missing, .. } { return }
    first_foreign(again)
  }

  if found is some(name) { fail ForeignFile { name } }
}

fn first_foreign(folder: io.Folder) -> Text? {
  ours = generated_files(folder)
  for entry in entries(folder) {
    is_ours = match entry.stat.kind {
      :folder => entry.name == tests_folder
      :file => ours.has(entry.name)
      else => false
    }

    if not is_ours { return entry.name }
  }

  none
}

fn entries(folder: io.Folder) -> List<io.Entry> {
  folder.walk(enter: below => below == tests_folder)
}

fn generated_files(folder: io.Folder) -> Set<Text> {
  saved = folder.read(manifest.file_name) catch io.Error { reason: :missing, .. } { return Set() }
  manifest.listed_files(saved) else fail ForeignManifest {}
}
