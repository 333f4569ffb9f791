// Who may use a suite's folder. A new one is open to nobody whom the old one kept out.
import file_details
import io
import system { FsError }
import unix { FileControl, FileInfo, Process }
import ./destination { Unreplaceable }
import ./workspace { Workspace, staged }

const access_list = "system.posix_acl_access"

// `copy_permissions` leaves these out: the list that new files in a folder take, and NFSv4's kind.
const other_lists: List<Text> = ["system.posix_acl_default", "system.nfs4_acl"]

// Linux removes a list that's set to this, which is a version number with no entries.
const no_entries: List<u8> = [2, 0, 0, 0]

const owner_rights = 0o700

// Whether the old folder has an access list.
type Listing = present | absent | unreadable(FsError)

type Refusal = other_user | other_group(FsError) | not_kept(FsError)

// The first row that matches wins. A folder that needs a group which a new one wouldn't have is
// only replaced if it has a list.
table refusal(is_mine: Bool, needs_old_group: Bool, can_move: Bool, list: Listing) -> Refusal? {
  false | _    | _     | _                   => :other_user
  _     | true | _     | :absent             => :other_group(:denied)
  _     | true | _     | :unreadable(reason) => :other_group(reason)
  _     | _    | false | _                   => :not_kept(:denied)
  _     | _    | _     | :unreadable(reason) => :not_kept(reason)
  _     | _    | _     | _                   => none
}

// A mode's last two octal digits are the rights of the group and of everyone else. If they're the
// same, it makes no difference who is in the group. If not, another group would change who gets
// which, and so give someone more than they had.
fn does_group_matter(mode: Int) -> Bool {
  (group_rights, other_rights) = ((mode >> 3) & 0o7, mode & 0o7)
  group_rights != other_rights
}

// Gives the staged suite the permissions of the old one, if there is one.
pub fn keep_permissions(work: Workspace) {
  old_top = work.parent.subfolder(work.suite_name) catch io.Error { reason: :missing, .. } {
    return
  }

  new_top = work.folder.subfolder(staged)
  carry_over(work.suite_name, old_top, new_top)
  new_top.sync()
}

// Gives a folder that's just been made the permissions of the one that it's to replace, which has
// this name. Fails if that can't be done.
fn carry_over(name: Str, from: io.Folder, to: io.Folder) {
  (earlier, made) = (file_details.metadata_of(from), file_details.metadata_of(to))
  is_mine = made.user == earlier.user
  needs_old_group = made.group != earlier.group and does_group_matter(earlier.mode)
  list = listing_of(from)

  // Only root can move a folder that it can't write to, or clear up a new one with those rights.
  is_writable = earlier.mode & owner_rights == owner_rights
  can_move = is_writable or Process.user() == 0

  match refusal(is_mine, needs_old_group, can_move, list) {
    some(:other_user) => fail Unreplaceable { name, reason: "it belongs to another user" }
    some(:other_group(reason)) => fail from.error("", reason)
    some(:not_kept(reason)) => fail not_kept(name, reason)
    none => {}
  }

  // With a list, the mode is part of that list, so it has to stay just as it was. Otherwise it's
  // cut to what the umask left the new folder, and its owner gets to write to it.
  is_exact = list is :present
  mask = if is_exact { 0o777 } else { made.mode & 0o777 }
  {
    if not file_details.copy_permissions(from, to, mask) { fail from.error("", :denied) }
    if not is_writable and not is_exact {
      file_details.set_metadata(to, mode: file_details.metadata_of(to).mode | owner_rights)
    }

    copy_other_lists(from, to)
  } catch e {
    fail not_kept(name, e.reason)
  }
}

fn not_kept(name: Str, reason: FsError) -> Unreplaceable {
  Unreplaceable { name, reason: "its permissions can't be kept: {reason}" }
}

fn listing_of(folder: io.Folder) -> Listing {
  list = read_list(folder, access_list) catch e { return :unreadable(e.reason) }
  if list is none { :absent } else { :present }
}

fn copy_other_lists(from: io.Folder, to: io.Folder) {
  for name in other_lists {
    wanted = read_list(from, name)
    if read_list(to, name) == wanted { continue }
    if FileControl.set_attribute(to.handle, name, wanted else no_entries) is :failed(reason) {
      fail from.error("", reason)
    }
  }
}

fn read_list(folder: io.Folder, name: Str) -> List<u8>? {
  match FileInfo.get_attribute(folder.handle, name) {
    :ok(list) => list
    :failed(:missing | :unsupported) => none
    :failed(reason) => fail folder.error("", reason)
  }
}
