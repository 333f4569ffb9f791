// Clears the workspace, after this run or one that was killed.
//
// Someone can add a file to the old suite at any moment, even after it's been moved. So no search
// makes it safe to remove as a whole. Only the files that its manifest lists are removed, and then
// its folders, which the system refuses to remove unless they're empty.
import io
import ../manifest
import ../pages { tests_folder }
import ./ownership { ForeignFile, ForeignManifest, entries, first_foreign, generated_files }
import ./swapping
import ./workspace { Workspace, draft_manifest, set_aside, staged }

// The workspace couldn't be emptied, so it's still there, at `folder`.
pub data Leftover { folder: Text, obstacle: Obstacle, outcome: Outcome }

// What became of the new suite. If it's unsynced, it's in place, but a power cut may undo that.
pub type Outcome = not_saved | unsynced | saved

// A file's path begins with the workspace's.
pub type Obstacle = foreign_file(Text) | foreign_manifest | disk(io.Error)

pub fn finish(take work: Workspace, outcome: Outcome) {
  clear(work, outcome)
  folder = work.folder.name
  work.remove() catch e { fail Leftover { folder, obstacle: :disk(e), outcome } }
}

// Empties the workspace, however far the run that filled it got.
pub fn clear(work: Workspace, outcome: Outcome) {
  // Otherwise a power cut could undo a swap, and bring back a suite that's partly removed.
  claim before io.Folder.remove(_, _) {
    any io.Folder.sync(synced) returned _ { synced.handle == work.parent.handle }
  }

  {
    swapping.undo_unfinished(work)
    work.sync()
    work.folder.remove(draft_manifest, durable: false)
    remove_suite(work.folder, staged)
    remove_suite(work.folder, set_aside)
    if work.first_name() is some(other) { fail ForeignFile { name: other } }
  } catch e {
    obstacle: Obstacle = match e {
      ForeignFile(file) => :foreign_file(work.folder.name_of(file.name))
      ForeignManifest(_) => :foreign_manifest
      io.Error(problem) => :disk(problem)
    }

    fail Leftover { folder: work.folder.name, obstacle, outcome }
  }
}

// Removes what a run wrote there. If anything else is there, it's left, and this fails.
fn remove_suite(parent: io.Folder, name: Str) {
  if parent.stat(name)?.kind != :folder { return }

  top = parent.subfolder(name)
  ours = generated_files(top)
  for entry in entries(top) {
    if entry.stat.kind == :file and ours.has(entry.name) and entry.name != manifest.file_name {
      top.remove(entry.name, durable: false)
    }
  }

  // The manifest goes last, or a page that outlived it would be taken for someone else's.
  if not top.remove_folder_if_empty(tests_folder, durable: false)
      and top.stat(tests_folder)?.kind == :folder {
    top.sync(tests_folder)
  }

  top.sync()
  if ours.has(manifest.file_name) { top.remove(manifest.file_name, durable: false) }
  if not parent.remove_folder_if_empty(name) and first_foreign(top) is some(other) {
    fail ForeignFile { name: "{name}/{other}" }
  }
}
