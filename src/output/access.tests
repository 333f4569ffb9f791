import system { FakeDisk }

with Fs, Disk, FileInfo, FileControl = FakeDisk.new()

// As Linux stores u::rwx,u:1234:rx,g::-,m::rx,o::-. Each entry is a kind, its rights and an id.
fn one_colleague() -> List<u8> {
  var list = copy no_entries
  entries: List<(u16, u16, u32)> = [(1, 7, 0), (2, 5, 1234), (4, 0, 0), (16, 5, 0), (32, 0, 0)]
  for (kind, rights, id) in entries {
    list.put_le16(kind)
    list.put_le16(rights)
    list.put_le32(id)
  }

  list
}

// The simulated disk takes no lists, so it's made to say that it has one. For real ones, see
// test/access.py.
test "a list that the new folder won't take isn't dropped in silence" {
  (from, to) = (io.Folder.open_or_create("old"), io.Folder.open_or_create("new"))
  for _ in 0..2 { FileInfo.get_attribute.answer_next(:ok(one_colleague())) }

  expect carry_over("old", from, to) fails Unreplaceable {
    reason: "its permissions can't be kept: the disk or system doesn't support that",
    ..,
  }
}

test does_group_matter {
  0o755  => false
  0o700  => false
  0o3777 => false
  0o750  => true
  0o705  => true
}

// The other tests run as root, who can move any folder.
test "a folder that can't be moved is refused, with or without a list" {
  expect refusal(true, false, false, each(:present, :absent)) == :not_kept(:denied)
}
