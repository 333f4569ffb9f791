// The temporary folder beside the output, in which a run builds the new suite and takes the old one
// apart. One run has it at a time, and the next takes it over if that run is killed.
import codec
import file_details
import io
import sha256
import unix { Process }
import ./destination { Destination }

pub type Workspace {
  pub readonly parent: io.Folder,
  pub readonly suite_name: Text,  // Both names are in the parent.
  pub readonly name: Text,
  pub readonly folder: io.Folder,
  lock: io.File,
}

// Names in the workspace. The staged suite is the new one until the swap, and then the old one.
pub const staged = "suite"
pub const set_aside = "suite.set-aside"
pub const draft_manifest = "manifest.draft"

// Anyone could give a folder the same name, so ours is known by having this file in it. For the
// moments in which it's empty, it's made with a mode that nobody's folder has by chance.
const lock_file = "flexpairs.lock"
const private_and_sticky = 0o1700

// Fails with `busy` if another run is saving the same suite.
pub fn open(place: Destination) -> Workspace {
  parent = io.Folder.open_to_edit(place.parent)
  {
    name = find_or_make(place, parent)
    folder = parent.subfolder(name)
    lock = folder.open_to_write(lock_file)
    lock.lock(0s)

    // A run that finished just now has removed the file that we locked.
    if parent.stat("{name}/{lock_file}")?.is_same_file(lock.stat()) == true {
      return Workspace { parent, suite_name: place.name, name, folder, lock }
    }
  } catch io.Error { reason: :busy | :exists | :missing, .. } {}  // Another run got there first.

  fail parent.error(place.name, :busy)
}

fn find_or_make(place: Destination, parent: io.Folder) -> Text {
  // The suite's own name could be too long to add to.
  prefix = ".flexpairs-{codec.hex(sha256.sha256(place.name)[..8])}-"
  taken = parent.list_names()
  for name in taken {
    if name.strip_prefix(prefix)?.to_u64() is not none and is_ours(parent, name) { return name }
  }

  var number = 1
  while taken.has("{prefix}{number}") { number += 1 }
  name = "{prefix}{number}"
  file_details.make_folder("{place.parent}/{name}", private_and_sticky)
  name
}

fn is_ours(parent: io.Folder, name: Str) -> Bool {
  found = file_details.metadata_in(parent, name) else fail parent.error(name, :missing)

  // A stranger could plant one in /tmp. Some disks give everything to the owner of the parent.
  is_trusted = found.user == Process.user() or found.user == file_details.metadata_of(parent).user
  if found.kind != :folder or not is_trusted { return false }

  inside = parent.list_names(name) catch io.Error { reason: :denied, .. } { return false }
  inside.has(lock_file) or (inside.is_empty() and found.mode & 0o1777 == private_and_sticky)
}

// Makes any move into or out of it durable.
pub fn Workspace.sync(self) {
  @parent.sync()
  @folder.sync()
}

// The name of something in it, if it isn't empty.
pub fn Workspace.first_name(self) -> Text? {
  @folder.list_names().first_where(name => name != lock_file)
}

// Call this once it's empty. If another run takes it over meanwhile, that run removes it.
pub fn Workspace.remove(take self) {
  Workspace { parent, name, folder, lock, .. } = take self
  folder.remove(lock_file)
  lock.close()  // On NFS, a file stays in its folder until it's closed.
  _ = parent.remove_folder_if_empty(name)
}
