// Changes names in snapshots. A new file is first made and verified in a hidden folder beside them,
// and then takes each of its names in one step. Nothing here writes to a file that a snapshot has.
import file_details
import io
import ./copies
import ./findings { Finding, Intact, Span }
import ./fingerprint { Fingerprint }
import ./folders { Folders, Place, in_snapshot }
import ./hidden { is_hidden }
import ./plan { Origin, Replacement }
import ./slots { Slot }

// A file that was read back, and had these contents and this Stat. `origin` is the planned one,
// unless a link was refused and this is a copy.
pub type Staged {
  name: Text,
  stat: io.Stat,
  pub readonly contents: Fingerprint,
  pub readonly origin: Origin,
}

// This path is the finding's own, at this date. It has a slash, so it's no record.
spec fn is_target(path: Str, date: Str, finding: Finding) -> Bool {
  path == "{date}/{finding.path}"
}

// Makes the replacement for a span, with the permissions of the span's file.
pub fn stage(folders: Folders, span: Span, replacement: Replacement) -> Staged {
  claim if succeeds {
    result.contents == replacement.contents
      and copies.verify(name: result.name, contents: result.contents) returned result.stat
  }

  // The working folder has no link to it, since it's a new file or one that was found to have none.
  claim if succeeds {
    match result.origin {
      :sound_file(file) => result.stat == file.found.stat and not file.found.is_shared
      :copied(_) => io.Folder.create_new(path: result.name) returned _
        and file_details.make_hard_link_in(at: result.name) never returned _
    }
  }

  // It changes only the hidden folder, and writes only to a file that it has just created there.
  claim never uses files except [
    files.read,
    io.Folder.make_folders,
    io.Folder.remove,
    io.Folder.create_new,
    file_details.make_hard_link_in,
    io.Folder.sync,
    io.File.add,
    io.File.sync,
    copies.fill,
    copies.give_to_owner,
    file_details.copy_permissions,
    file_details.set_metadata,
  ]
  claim before io.Folder.make_folders(above, path) { is_hidden(above, path, folders.backups) }
  claim before io.Folder.remove(above, path) {
    is_hidden(above, path, folders.backups)
      and path.starts_with(".unleak/new-")
      and copies.was_free(path)
  }

  claim before io.Folder.create_new(above, path) { is_hidden(above, path, folders.backups) }
  claim before file_details.make_hard_link_in(above, _, at) {
    is_hidden(above, at, folders.backups)
  }

  claim before io.File.add(file) { copies.is_new(file) }
  claim before copies.fill(file) { copies.is_new(file) }
  claim before copies.give_to_owner<io.File>(file) { copies.is_new(file) }
  claim before file_details.copy_permissions<io.File, io.File>(_, file) { copies.is_new(file) }
  claim before file_details.set_metadata<io.File>(file) { copies.is_new(file) }
  claim file_details.set_metadata<io.Folder> never called

  backups = folders.backups
  if not backups.exists(hidden.folder) { backups.make_folders(hidden.folder, mode: 0o700) }

  name = copies.free_name(backups, hidden.staged_path(replacement.number))
  {
    var origin = replacement.origin
    if replacement.origin is :sound_file(file) and not try_link(backups, file, name) {
      origin = :copied(:whole(in_snapshot(file.date, file.path)))
    }

    match origin {
      :sound_file(_) => {}
      :copied(:whole(place) | :beginning(place)) =>
        copy_from(folders, place, name, span, replacement.contents)
      :copied(:nothing) => create(backups, name, span, none).sync()
      :copied(:pieced(text, edited)) => {
        file = create(backups, name, span, folders.open(edited))
        file.add(text.value[..replacement.contents.size])
        file.sync()
      }
    }

    // If a power cut left a slot as this file's only name, it would be taken for an edit.
    backups.sync(hidden.folder)
    stat = copies.verify(backups, name, replacement.contents)
    if origin is :sound_file(file) and stat != file.found.stat {
      fail backups.error(name, :changed)
    }

    Staged { name, stat, contents: replacement.contents, origin }
  } catch e {
    backups.remove(name, durable: false)  // On a full disk, smaller files may still fit.
    fail e
  }
}

// Links the file at `name`, unless the system refuses, as it may if the file is another user's or
// has too many links. The trial link makes sure that there's then room for one in a snapshot.
fn try_link(backups: io.Folder, file: Intact, name: Str) -> Bool {
  from = in_snapshot(file.date, file.path).path
  trial = copies.free_name(backups, hidden.trial_path())
  is_linked = {
    file_details.make_hard_link_in(backups, from, trial)
    file_details.make_hard_link_in(backups, from, name)
    true
  } catch _ {
    false
  }

  backups.remove(trial, durable: false)
  is_linked
}

fn copy_from(folders: Folders, place: Place, name: Str, span: Span, contents: Fingerprint) {
  source = folders.open(place)
  file = create(folders.backups, name, span, source)
  copies.fill(file, source, contents)

  // With the time of the edit, rsync could take this file for the edited one at the next backup.
  file_details.set_metadata(file, modified: source.stat().modified)
}

// One new file serves the whole span, so it takes after the first date whose folder allows that.
fn create(backups: io.Folder, name: Str, span: Span, source: read io.File?) -> io.File {
  create_for(backups, name, span.dates[0], span.finding, source) catch e {
    for date in span.dates[1..] {
      return create_for(backups, name, date, span.finding, source) catch _ { continue }
    }

    fail e
  }
}

fn create_for(
  backups: io.Folder,
  name: Str,
  date: Str,
  finding: Finding,
  source: read io.File?,
) -> io.File {
  target = in_snapshot(date, finding.path).path
  if finding.state is not :missing { return backups.create_new(name, replacing: target) }

  backups.with_parent(copies.first_new_part(backups, target), (above, _) => {
    // If the source's group can't be kept, the narrower permissions are right.
    file = backups.create_new(name, replacing: none)
    if source is some(from) { _ = file_details.copy_permissions(from, file) }

    // Under sudo that gave it the source's owner, which is the best guess only in a folder of
    // root's.
    if file_details.metadata_of(above).user != 0 { copies.give_to_owner(file, above) }
    file
  })
}

spec fn may_move(
  above: io.Folder,
  to: Str,
  backups: io.Folder,
  date: Str,
  finding: Finding,
) -> Bool {
  above.name == backups.name and is_target(to, date, finding)
}

// On a disk that can't swap, this is where the new file waits once it has left its slot.
spec fn is_incoming(path: Str) -> Bool {
  path.starts_with(".unleak/new-incoming") and copies.was_free(path)
}

spec fn had_stat(name: Str, stat: io.Stat) -> Bool {
  io.Folder.stat(path: name) returned some(stat)
}

spec fn is_in_slot(staged: Staged, slot: Slot) -> Bool {
  file_details.make_hard_link_in(from: staged.name, at: slot.name) returned _
}

spec fn may_displace(name: Str, finding: Finding) -> Bool {
  finding.state is :file(found)
    and had_stat(name, found.stat)
    and any io.Folder.is_open_for_writing(_, asked) returned is_open {
      asked == name and is_open != true
    }
}

// Gives a staged file the finding's name at this date, unless that name has changed since it was
// read. Call `slots.release` afterward, even after a failure. The change is durable once
// the leftovers have been cleared.
pub fn put(backups: io.Folder, staged: Staged, date: Str, finding: Finding, slot: Slot) {
  // Outside the hidden folder it changes only that name, and makes any folders above it.
  claim never uses files except [
    files.read,
    file_details.make_hard_link_in,
    copies.make_parents,
    io.Folder.rename_new,
    io.Folder.swap,
    io.Folder.rename,
    io.Folder.remove,
  ]
  claim before file_details.make_hard_link_in(above, _, at) {
    at == slot.name and is_hidden(above, at, backups)
  }

  claim before copies.make_parents(above, path) {
    above.name == backups.name and is_target(path, date, finding)
  }

  claim before io.Folder.rename_new(above, from, to) {
    from == slot.name
      and (may_move(above, to, backups, date, finding)
        or (is_incoming(to) and is_hidden(above, to, backups)))
  }

  claim before io.Folder.swap(above, from, to) {
    from == slot.name and may_move(above, to, backups, date, finding)
  }

  claim before io.Folder.rename(above, from, to) {
    is_incoming(from) and may_move(above, to, backups, date, finding)
  }

  claim before io.Folder.remove(above, path) { above.name == backups.name and is_incoming(path) }

  // It links to the file that was verified, or else keeps the old one once the new one has left the
  // slot. It displaces only the file that was read.
  claim before file_details.make_hard_link_in(_, from) {
    (from == staged.name and had_stat(from, staged.stat))
      or (is_target(from, date, finding)
        and any io.Folder.rename_new(_, _, to) returned _ { is_incoming(to) })
  }

  claim before io.Folder.swap(_, _, to) { may_displace(to, finding) }
  claim before io.Folder.rename(_, _, to) {
    may_displace(to, finding) and io.Folder.swap returned false
  }

  // What the name gets is the link that this call made, and never a file that was left in the slot.
  claim before io.Folder.rename_new(_) {
    is_in_slot(staged, slot) and io.Folder.swap never returned true
  }

  claim before io.Folder.swap(_) { is_in_slot(staged, slot) and io.Folder.swap never called }
  claim before io.Folder.rename(_, from) { io.Folder.rename_new(to: from) returned _ }

  // It doesn't succeed without giving the name that link.
  claim if succeeds {
    io.Folder.rename_new(to: "{date}/{finding.path}") returned _
      or io.Folder.swap returned true
      or io.Folder.rename returned _
  }

  // A swap keeps the displaced file in its slot, and a rename has to have put it there already.
  claim before io.Folder.rename(_, _, to) {
    file_details.make_hard_link_in(from: to, at: slot.name) returned _
  }

  name = in_snapshot(date, finding.path).path
  expect_unchanged(backups, staged.name, staged.stat)
  file_details.make_hard_link_in(backups, staged.name, slot.name)

  found = finding.found() else {
    copies.make_parents(backups, name)
    return backups.rename_new(slot.name, name, durable: false)
  }

  if may_be_planted(backups, name) { fail backups.error(name, :denied) }

  // A swap leaves the old file in the slot, so even an edit that comes after this check survives.
  expect_unchanged(backups, name, found.stat)
  if backups.is_open_for_writing(name) == true { fail backups.error(name, :busy) }
  if not backups.swap(slot.name, name, durable: false) { swap_in_steps(backups, slot.name, name) }
}

const sticky_and_public = 0o1002

// In a folder like /tmp, anyone could have put another link to a file under this name. `create_new`
// won't take after such a file, but that only comes up at one date of a span.
fn may_be_planted(backups: io.Folder, name: Str) -> Bool {
  folder = file_details.metadata_in(backups, name.cut_last('/').0) else return false
  (folder.mode & sticky_and_public) == sticky_and_public
    and file_details.metadata_in(backups, name) is some(file)
    and file.links > 1
}

// Stands in for a swap on a disk that has none. `name` has one file or the other throughout.
fn swap_in_steps(backups: io.Folder, slot: Str, name: Str) {
  incoming = copies.free_name(backups, hidden.incoming_path())
  backups.rename_new(slot, incoming, durable: false)
  {
    file_details.make_hard_link_in(backups, name, slot)
    backups.rename(incoming, name, durable: false)
  } catch e {
    backups.remove(incoming, durable: false)
    fail e
  }
}

fn expect_unchanged(backups: io.Folder, name: Str, stat: io.Stat) {
  if backups.stat(name) != stat { fail backups.error(name, :changed) }
}
