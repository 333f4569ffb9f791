// Puts the staged suite in the old one's place.
import io
import ../pages { tests_folder }
import ./workspace { Workspace, set_aside, staged }

// Nothing here syncs, so a failure means that the new suite isn't in place.
pub fn put_in_place(work: Workspace) {
  (name, new_suite) = (work.suite_name, "{work.name}/{staged}")
  loop {
    {
      work.parent.rename_new(new_suite, name, durable: false)
      return
    } catch io.Error { reason: :exists, .. } {}

    // What had the name may be gone again, if it was another run's stand-in.
    is_swapped = work.parent.swap(
      new_suite,
      name,
      durable: false,
    ) catch io.Error { reason: :missing, .. } {
      continue
    }

    if is_swapped { return }
    break
  }

  // This disk can't swap, so the name is missing for a moment.
  work.parent.rename_new(name, "{work.name}/{set_aside}", durable: false)
  work.parent.rename_new(new_suite, name, durable: false)
}

// If a run set the old suite aside and the new one never took its place, the old one goes back,
// even over empty folders.
pub fn undo_unfinished(work: Workspace) {
  if not (work.folder.exists(set_aside) and work.folder.exists(staged)) { return }

  _ = work.parent.remove_folder_if_empty("{work.suite_name}/{tests_folder}")
  _ = work.parent.remove_folder_if_empty(work.suite_name)
  work.parent.rename_new("{work.name}/{set_aside}", work.suite_name)
}
