// Repairs on a disk that refuses to give a file more hard links.
import file_details
import system { FakeDisk, FakeStdout, FsError, OpenFile }
import unix { FakeProcess, FileControl, FileInfo }
import ./backups
import ./helpers { here }
import ./main as program

with Fs, Disk, FileInfo, FileControl = FakeDisk.new(),
  Process = FakeProcess.new(),
  Env = helpers.repair_arguments(),
  Stdout, Console = FakeStdout.new()

// It won't give one file more than `max_links` names.
type LinkLimit { inode: Int, max_links: Int, reason: FsError }

LinkLimit is FileControl {
  forward reopen,
    check_write_access_in,
    open_append,
    append,
    set_crash_log,
    set_crash_file,
    make_pipe_in,
    remove_in,
    remove_folder_in,
    rename_new_in,
    swap_in,
    symlink_in,
    any_link_in,
    chmod_in,
    chown_in,
    set_times_in,
    flock,
    sync_filesystem,
    send_to_drive,
    set_attribute,
    clone_file

  fn link_in(
    self,
    from_folder: OpenFile,
    from: [u8],
    to_folder: OpenFile,
    to: [u8],
  ) -> FileControl.link_in {
    if FileInfo.stat(from_folder.entry(from), false) is :ok(file)
        and file.inode == @inode
        and file.links >= @max_links {
      return :failed(@reason)
    }

    FileControl.link_in(from_folder, from, to_folder, to)
  }
}

type Damage = missing | edited | shared

test "a date is repaired however few links the system allows a sound file" {
  damage = each(Damage.all)
  dates = ["d1", "d2", "d3"]
  for folder in ["novel", "stick"] { here().make_folders(folder) }
  for date in dates {
    Fs.write_file("backups/{date}/one", "true")
    _ = backups.record(here().subfolder("backups"), date)
  }

  for date in dates[1..] {
    path = "backups/{date}/one"
    match damage {
      :missing => here().remove(path)
      :edited => here().save(path, "edit")
      :shared => file_details.make_hard_link_in(here(), path, "novel/{date}")
    }
  }

  limit = LinkLimit {
    inode: here().open("backups/d1/one").stat().inode,
    max_links: each(1..=5),
    reason: each(FsError.denied, :invalid, :cross_device),
  }

  // If the links run out partway, it takes a second run.
  with FileControl = limit {
    if limit.max_links == 3 { _ = program.main() }
    expect program.main() == 0
  }

  for date in dates { expect here().read_text("backups/{date}/one") == "true" }

  // A link is only given up if it has to be, and the report says which it was.
  if damage is not :shared and limit.max_links != 3 {
    how = if limit.max_links > 3 { "by linking to" } else { "from" }
    expect Stdout.out.utf8_lossy().lines().has("  restored {how} backups/d1/one")
  }
}
