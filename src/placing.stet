// Gives a staged file its names in the snapshots, each in one step. Nothing here writes to a file.
import file_details
import io
import ./copies
import ./findings { Finding }
import ./folders { in_snapshot }
import ./hidden { is_hidden }
import ./slots { Slot }
import ./staging { Staged }

// This path is the finding's own, at this date. It has a slash, so it's no record.
spec fn is_target(path: Str, date: Str, finding: Finding) -> Bool {
  path == "{date}/{finding.path}"
}

spec fn may_move(
  above: io.Folder,
  to: Str,
  backups: io.Folder,
  date: Str,
  finding: Finding,
) -> Bool {
  above.name == backups.name and is_target(to, date, finding)
}

// On a disk that can't swap, this is where the new file waits once it has left its slot.
spec fn is_incoming(path: Str) -> Bool {
  path.starts_with(".unleak/new-incoming") and copies.was_free(path)
}

spec fn had_stat(name: Str, stat: io.Stat) -> Bool {
  io.Folder.stat(path: name) returned some(stat)
}

spec fn is_in_slot(staged: Staged, slot: Slot) -> Bool {
  file_details.make_hard_link_in(from: staged.name, at: slot.name) returned _
}

spec fn may_displace(name: Str, finding: Finding) -> Bool {
  finding.state is :file(found)
    and had_stat(name, found.stat)
    and any io.Folder.is_open_for_writing(_, asked) returned is_open {
      asked == name and is_open != true
    }
}

// Gives a staged file the finding's name at this date, unless that name has changed since it was
// read. Call `slots.release` afterward, even after a failure. The change is durable once
// the leftovers have been cleared.
pub fn put(backups: io.Folder, staged: Staged, date: Str, finding: Finding, slot: Slot) {
  // Outside the hidden folder it changes only that name, and makes any folders above it.
  claim never uses files except [
    files.read,
    file_details.make_hard_link_in,
    copies.make_parents,
    io.Folder.rename_new,
    io.Folder.swap,
    io.Folder.rename,
    io.Folder.remove,
  ]
  claim before file_details.make_hard_link_in(above, _, at) {
    at == slot.name and is_hidden(above, at, backups)
  }

  claim before copies.make_parents(above, path) {
    above.name == backups.name and is_target(path, date, finding)
  }

  claim before io.Folder.rename_new(above, from, to) {
    from == slot.name
      and (may_move(above, to, backups, date, finding)
        or (is_incoming(to) and is_hidden(above, to, backups)))
  }

  claim before io.Folder.swap(above, from, to) {
    from == slot.name and may_move(above, to, backups, date, finding)
  }

  claim before io.Folder.rename(above, from, to) {
    is_incoming(from) and may_move(above, to, backups, date, finding)
  }

  claim before io.Folder.remove(above, path) { above.name == backups.name and is_incoming(path) }

  // It links to the file that was verified, or else keeps the old one once the new one has left the
  // slot. It displaces only the file that was read.
  claim before file_details.make_hard_link_in(_, from) {
    (from == staged.name and had_stat(from, staged.stat))
      or (is_target(from, date, finding)
        and any io.Folder.rename_new(_, _, to) returned _ { is_incoming(to) })
  }

  claim before io.Folder.swap(_, _, to) { may_displace(to, finding) }
  claim before io.Folder.rename(_, _, to) {
    may_displace(to, finding) and io.Folder.swap returned false
  }

  // What the name gets is the link that this call made, and never a file that was left in the slot.
  claim before io.Folder.rename_new(_) {
    is_in_slot(staged, slot) and io.Folder.swap never returned true
  }

  claim before io.Folder.swap(_) { is_in_slot(staged, slot) and io.Folder.swap never called }
  claim before io.Folder.rename(_, from) { io.Folder.rename_new(to: from) returned _ }

  // It doesn't succeed without giving the name that link.
  claim if succeeds {
    io.Folder.rename_new(to: "{date}/{finding.path}") returned _
      or io.Folder.swap returned true
      or io.Folder.rename returned _
  }

  // A swap keeps the displaced file in its slot, and a rename has to have put it there already.
  claim before io.Folder.rename(_, _, to) {
    file_details.make_hard_link_in(from: to, at: slot.name) returned _
  }

  name = in_snapshot(date, finding.path).path
  expect_unchanged(backups, staged.name, staged.stat)
  file_details.make_hard_link_in(backups, staged.name, slot.name)

  found = finding.found() else {
    copies.make_parents(backups, name)
    return backups.rename_new(slot.name, name, durable: false)
  }

  if may_be_planted(backups, name) { fail backups.error(name, :denied) }

  // A swap leaves the old file in the slot, so even an edit that comes after this check survives.
  expect_unchanged(backups, name, found.stat)
  if backups.is_open_for_writing(name) == true { fail backups.error(name, :busy) }
  if not backups.swap(slot.name, name, durable: false) { swap_in_steps(backups, slot.name, name) }
}

const sticky_and_public = 0o1002

// In a sticky folder that everyone can write to, anyone could have linked a file of their choice
// under this name. Its replacement would take that file's owner and permissions, and so could hand
// them her text. `create_new` refuses to take after such a file, but it sees only one date of a
// span, and none if the replacement is a link. Asking at each date gives them all the same answer.
fn may_be_planted(backups: io.Folder, name: Str) -> Bool {
  folder = file_details.metadata_in(backups, name.cut_last('/').0) else return false
  (folder.mode & sticky_and_public) == sticky_and_public
    and file_details.metadata_in(backups, name) is some(file)
    and file.links > 1
}

// Stands in for a swap on a disk that has none. `name` has one file or the other throughout.
fn swap_in_steps(backups: io.Folder, slot: Str, name: Str) {
  incoming = copies.free_name(backups, hidden.incoming_path())
  backups.rename_new(slot, incoming, durable: false)
  {
    file_details.make_hard_link_in(backups, name, slot)
    backups.rename(incoming, name, durable: false)
  } catch e {
    backups.remove(incoming, durable: false)
    fail e
  }
}

fn expect_unchanged(backups: io.Folder, name: Str, stat: io.Stat) {
  if backups.stat(name) != stat { fail backups.error(name, :changed) }
}
