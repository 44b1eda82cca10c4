// Makes all the changes in the backups durable.
import io

pub fn sync_backups(backups: io.Folder) {
  backups.sync_tree() catch io.Error { reason: :denied, .. } { sync_readable(backups) }
}

// On some disks `sync_tree` opens each file, and stops at one that belongs to someone else. A
// repair changes nothing that it can't read, so this leaves those out.
fn sync_readable(backups: io.Folder) {
  entries = backups.walk(enter: _ => true, on_failure: (_, e) => ignore_denied(e))
  for entry in entries {
    if entry.stat.kind is :file | :folder {
      backups.sync(entry.name) catch e { ignore_denied(e) }
    }
  }

  backups.sync()
}

fn ignore_denied(failure: io.Error) {
  if failure.reason is not :denied { fail failure }
}
