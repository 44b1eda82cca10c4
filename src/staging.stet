// Makes and verifies the new files for snapshots, in the hidden folder. It changes no snapshot.
import file_details
import io
import ./copies
import ./findings { Finding, Intact, Span }
import ./fingerprint { Fingerprint }
import ./folders { Folders, Place, in_snapshot }
import ./hidden { is_hidden }
import ./plan { Origin, Replacement }

// A file that was read back, and had these contents and this Stat. `origin` is the planned one,
// unless a link was refused and this is a copy.
pub type Staged {
  pub readonly name: Text,
  pub readonly stat: io.Stat,
  pub readonly contents: Fingerprint,
  pub readonly origin: Origin,
}

// Makes the replacement for a span, with the permissions of the span's file.
pub fn stage(folders: Folders, span: Span, replacement: Replacement) -> Staged {
  claim if succeeds {
    result.contents == replacement.contents
      and copies.verify(name: result.name, contents: result.contents) returned result.stat
  }

  // The working folder has no link to it, since it's a new file or one that was found to have none.
  claim if succeeds {
    match result.origin {
      :sound_file(file) => result.stat == file.found.stat and not file.found.is_shared
      :copied(_) => io.Folder.create_new(path: result.name) returned _
        and file_details.make_hard_link_in(at: result.name) never returned _
    }
  }

  // It changes only the hidden folder, and writes only to a file that it has just created there.
  claim never uses files except [
    files.read,
    io.Folder.make_folders,
    io.Folder.remove,
    io.Folder.create_new,
    file_details.make_hard_link_in,
    io.Folder.sync,
    io.File.add,
    io.File.sync,
    copies.fill,
    copies.give_to_owner,
    file_details.copy_permissions,
    file_details.set_metadata,
  ]
  claim before io.Folder.make_folders(above, path) { is_hidden(above, path, folders.backups) }
  claim before io.Folder.remove(above, path) {
    is_hidden(above, path, folders.backups)
      and path.starts_with(".unleak/new-")
      and copies.was_free(path)
  }

  claim before io.Folder.create_new(above, path) { is_hidden(above, path, folders.backups) }
  claim before file_details.make_hard_link_in(above, _, at) {
    is_hidden(above, at, folders.backups)
  }

  claim before io.File.add(file) { copies.is_new(file) }
  claim before copies.fill(file) { copies.is_new(file) }
  claim before copies.give_to_owner<io.File>(file) { copies.is_new(file) }
  claim before file_details.copy_permissions<io.File, io.File>(_, file) { copies.is_new(file) }
  claim before file_details.set_metadata<io.File>(file) { copies.is_new(file) }
  claim file_details.set_metadata<io.Folder> never called

  backups = folders.backups
  if not backups.exists(hidden.folder) { backups.make_folders(hidden.folder, mode: 0o700) }

  name = copies.free_name(backups, hidden.staged_path(replacement.number))
  {
    var origin = replacement.origin
    if replacement.origin is :sound_file(file) and not try_link(backups, file, name) {
      origin = :copied(:whole(in_snapshot(file.date, file.path)))
    }

    match origin {
      :sound_file(_) => {}
      :copied(:whole(place) | :beginning(place)) =>
        copy_from(folders, place, name, span, replacement.contents)
      :copied(:nothing) => create(backups, name, span, none).sync()
      :copied(:pieced(text, edited)) => {
        file = create(backups, name, span, folders.open(edited))
        file.add(text.value[..replacement.contents.size])
        file.sync()
      }
    }

    // If a power cut left a slot as this file's only name, it would be taken for an edit.
    backups.sync(hidden.folder)
    stat = copies.verify(backups, name, replacement.contents)
    if origin is :sound_file(file) and stat != file.found.stat {
      fail backups.error(name, :changed)
    }

    Staged { name, stat, contents: replacement.contents, origin }
  } catch e {
    backups.remove(name, durable: false)  // On a full disk, smaller files may still fit.
    fail e
  }
}

// Links the file at `name`, unless the system refuses, as it may if the file is another user's or
// has too many links. The trial link makes sure that there's then room for one in a snapshot.
fn try_link(backups: io.Folder, file: Intact, name: Str) -> Bool {
  from = in_snapshot(file.date, file.path).path
  trial = copies.free_name(backups, hidden.trial_path())
  is_linked = {
    file_details.make_hard_link_in(backups, from, trial)
    file_details.make_hard_link_in(backups, from, name)
    true
  } catch _ {
    false
  }

  backups.remove(trial, durable: false)
  is_linked
}

fn copy_from(folders: Folders, place: Place, name: Str, span: Span, contents: Fingerprint) {
  source = folders.open(place)
  file = create(folders.backups, name, span, source)
  copies.fill(file, source, contents)

  // With the time of the edit, rsync could take this file for the edited one at the next backup.
  file_details.set_metadata(file, modified: source.stat().modified)
}

// One new file serves the whole span, so it takes after the first date whose folder allows that.
fn create(backups: io.Folder, name: Str, span: Span, source: read io.File?) -> io.File {
  create_for(backups, name, span.dates[0], span.finding, source) catch e {
    for date in span.dates[1..] {
      return create_for(backups, name, date, span.finding, source) catch _ { continue }
    }

    fail e
  }
}

fn create_for(
  backups: io.Folder,
  name: Str,
  date: Str,
  finding: Finding,
  source: read io.File?,
) -> io.File {
  target = in_snapshot(date, finding.path).path
  if finding.state is not :missing { return backups.create_new(name, replacing: target) }

  backups.with_parent(copies.first_new_part(backups, target), (above, _) => {
    // If the source's group can't be kept, the narrower permissions are right.
    file = backups.create_new(name, replacing: none)
    if source is some(from) { _ = file_details.copy_permissions(from, file) }

    // Under sudo that gave it the source's owner, which is the best guess only in a folder of
    // root's.
    if file_details.metadata_of(above).user != 0 { copies.give_to_owner(file, above) }
    file
  })
}
