// Which folder `--out` means.
import cli
import file_details
import io
import system

// The path as the user gave it, and the same place as a name in a parent folder. Only `reach` makes
// one, so the two always agree.
pub type Destination { pub readonly path: Path, pub readonly parent: Path, pub readonly name: Text }

// What has the folder's name isn't a folder of this user's, or its permissions can't be kept.
pub data Unreplaceable { name: Text, reason: Text }

// Fails unless the path ends in a name that's free or is a folder's. Once it returns, the limits in
// package.stet let the run edit the parent.
pub fn reach(out: cli.File) -> Destination {
  (path, parent) = (out.path(), parent_of(out))
  name = system.decode_file_name((path.name() else fail io.error(path, :invalid)).bytes)
  if io.stat_no_follow("{parent}/{name}") is some(found) and found.kind != :folder {
    kind = if found.kind == :link { "link" } else { "file" }
    fail Unreplaceable { name, reason: "it's a {kind}, and only a folder can be replaced" }
  }

  unlock_parent(path)
  Destination { path, parent, name }
}

// The folder that has the path's last name in it. Any ./ after that name has to go first, or
// `parent_folder` would go into the name and up again, which ends elsewhere if it's a link.
fn parent_of(out: cli.File) -> Path {
  parts = out.setting().split_settings("/")
  last_name = parts.find_last_where(part => part != "" and part != ".") else 0
  var trimmed = parts[0]
  for part in parts[1..=last_name] { trimmed = "{trimmed}/{part}" }

  "{trimmed.parent_folder()}"
}

// The limits name the parent as `$--out/..`, which allows nothing until it's been reached through a
// folder at `$--out`. So if there's none yet, an empty one stands in for a moment.
fn unlock_parent(folder: Path) {
  var is_stand_in = true
  file_details.make_folder(folder, 0o777, durable: false) catch io.Error { reason: :exists, .. } {
    is_stand_in = false
  }

  // If it's gone again, it was the stand-in of another run, which is now ahead of this one.
  _ = io.Folder.open_to_edit("{folder}/..") catch io.Error { reason: :missing, .. } {
    fail io.error(folder, :busy)
  }

  if not io.exists(folder) { fail io.error(folder, :busy) }
  if is_stand_in { _ = io.remove_folder_if_empty(folder, durable: false) }
}
