// Who may use a suite's folder.
import file_details
import io
import unix { FileControl, FileInfo, Process }

// `copy_permissions` leaves these out: the list that new files in a folder take, and NFSv4's kind.
const other_lists: List<Text> = ["system.posix_acl_default", "system.nfs4_acl"]

// Linux removes a list that's set to this, which is a version number with no entries.
const no_entries: List<u8> = [2, 0, 0, 0]

// Gives a folder that's just been made the group and the access lists of the one that it replaces,
// and opens it to nobody whom that one kept out. Fails if that can't be done.
pub fn carry_over(from: io.Folder, to: io.Folder) {
  // Only root can move a folder that it can't write to, or clear up a new one with those rights.
  is_writable = file_details.metadata_of(from).mode & 0o700 == 0o700
  if not is_writable and Process.user() != 0 { fail from.error("", :denied) }

  // With a list, the mode is part of that list, so it has to stay just as it was.
  is_exact = has_list(from)
  allowed_by_umask = file_details.metadata_of(to).mode & 0o777
  if not file_details.copy_permissions(from, to, if is_exact { 0o777 } else { allowed_by_umask }) {
    fail from.error("", :denied)
  }

  if not is_writable and not is_exact {
    file_details.set_metadata(to, mode: file_details.metadata_of(to).mode | 0o700)
  }

  for name in other_lists {
    wanted = read_list(from, name)
    if read_list(to, name) == wanted { continue }
    if FileControl.set_attribute(to.handle, name, wanted else no_entries) is :failed(reason) {
      fail from.error("", reason)
    }
  }
}

pub fn has_list(folder: io.Folder) -> Bool {
  read_list(folder, "system.posix_acl_access") is not none
}

fn read_list(folder: io.Folder, name: Str) -> List<u8>? {
  match FileInfo.get_attribute(folder.handle, name) {
    :ok(list) => list
    :failed(:missing | :unsupported) => none
    :failed(reason) => fail folder.error("", reason)
  }
}
