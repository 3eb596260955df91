// Syncs a folder's drafts while they're being written. The disk would otherwise sit idle during the
// survey, and then get all of paths.csv at once. This doesn't replace the sync that ends each save.
import file_trees
import io { Folder }
import tasks

const sync_interval = 50ms

pub fn while_syncing_drafts(folder: Folder, work: fn() fails io.Error) {
  (work_error, sync_error) = tasks.race(
    () => error_of(work),
    () => {
      error = error_of(() => sync_drafts_until_canceled(folder))
      _ = tasks.sleep(forever)  // Ending first would cancel the work.
      error
    },
  )

  if work_error is some(error) { fail error }
  if sync_error is some(error) and error.reason is not :canceled { fail error }
}

fn sync_drafts_until_canceled(folder: Folder) {
  while tasks.sleep(sync_interval) is :woke {
    for name in folder.list_names() {
      if not file_trees.is_unfinished(name) { continue }
      folder.sync(name) catch io.Error { reason: :denied, .. } {}  // It's another user's.
    }
  }
}

fn error_of(work: fn() fails io.Error) -> io.Error? {
  work() catch error { return error }
  none
}
