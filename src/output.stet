// Saves a suite as a folder, which appears whole or not at all.
//
// The steps are in output/. A run finds the folder that's meant (destination), takes a temporary
// one beside it (workspace), writes the new suite there (staging), searches the old one for other
// people's files (ownership), copies its permissions (access), exchanges the two (swapping) and
// removes the old one (cleanup).
import cli
import file_details
import io
import unix { FileControl }
import ./output/access
import ./output/cleanup { Leftover }
import ./output/destination
import ./output/ownership
import ./output/staging
import ./output/swapping
import ./output/workspace
import ./suite { Group }

// Replaces an earlier suite, so that tests which are no longer generated don't linger.
pub fn save(out: cli.File, groups: [Group]) {
  // No save succeeds without the search for other people's files. What that finds is only tested.
  claim if succeeds { ownership.check_replaceable(out.path()) returned _ }

  // Of these calls, only `remove` can lose a file. None removes a tree or writes over a file.
  claim never uses files except [
    files.read,
    FileControl.set_attribute,
    file_details.copy_permissions,
    file_details.set_metadata,
    file_details.make_folder,
    io.remove_folder_if_empty,
    io.Folder.open_to_edit,
    io.Folder.make_folders,
    io.Folder.remove_folder_if_empty,
    io.Folder.remove,
    io.Folder.rename_new,
    io.Folder.swap,
    io.Folder.sync,
    io.Folder.sync_tree,
    io.File.close,
    io.File.lock,
    io.Folder.open_to_write,
    io.Folder.create_new,
    io.File.add,
  ]

  // It removes the workspace's own two files, and those that the same folder's manifest lists.
  claim before io.Folder.remove(from, name) {
    any workspace.open(_) returned work {
      from.handle == work.folder.handle and name is "manifest.draft" | "flexpairs.lock"
    }
      or any ownership.generated_files(searched) returned listed {
        from.handle == searched.handle and listed.has(name)
      }
  }

  place = destination.reach(out)
  work = workspace.open(place)
  cleanup.clear(work, :not_saved)  // A run that was killed may have left something.
  {
    staging.write_suite(work, groups)

    // These come last, so that a file which was added meanwhile can usually stay where it is, and a
    // folder that was made private meanwhile stays so.
    ownership.check_replaceable(place.path)
    access.keep_permissions(work)
    swapping.put_in_place(work)
  } catch e {
    cleanup.finish(work, :not_saved)
    fail e
  }

  work.sync() catch e {
    fail Leftover { folder: work.folder.name, obstacle: :disk(e), outcome: :unsynced }
  }

  cleanup.finish(work, :saved)
}
