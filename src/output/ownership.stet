// Tells the files that a run wrote from anyone else's, by the folder's own manifest.
import io
import ../manifest
import ../pages { tests_folder }

// The folder holds something that no run wrote, at this path inside it.
pub data ForeignFile { name: Text }

// The folder's manifest isn't as a run wrote it, so there's no telling whose the other files are.
pub data ForeignManifest {}

pub fn check_replaceable(path: Path) {
  claim before io.Folder.open_to_read(opened) { opened == path }

  // Only a folder that's missing goes unsearched, and not one that failed to open for a moment.
  claim if succeeds {
    io.Folder.walk returned _ or io.Folder.open_to_read failed io.Error { reason: :missing, .. }
  }

  folder = io.Folder.open_to_read(path) catch io.Error { reason: :missing, .. } { return }
  found = first_foreign(folder) catch io.Error { reason: :missing, .. } {
    // It was removed as it was searched, as another run's stand-in is, so look again.
    again = io.Folder.open_to_read(path) catch io.Error { reason: :missing, .. } { return }
    first_foreign(again)
  }

  if found is some(name) { fail ForeignFile { name } }
}

pub fn first_foreign(folder: io.Folder) -> Text? {
  ours = generated_files(folder)
  for entry in entries(folder) {
    is_ours = match entry.stat.kind {
      :folder => entry.name == tests_folder
      :file => ours.has(entry.name)
      else => false
    }

    if not is_ours { return entry.name }
  }

  none
}

// What's in a suite's folder and in its tests folder. Any other folder isn't entered.
pub fn entries(folder: io.Folder) -> List<io.Entry> {
  folder.walk(enter: below => below == tests_folder)
}

pub fn generated_files(folder: io.Folder) -> Set<Text> {
  saved = folder.read(manifest.file_name) catch io.Error { reason: :missing, .. } { return Set() }
  manifest.listed_files(saved) else fail ForeignManifest {}
}
