// Takes write permission away from the files in snapshots. A file that fails doesn't stop the rest.
import file_details
import io
import unix { Metadata }
import ./findings { FileId, id_of_metadata, without_write_bits, write_bits }
import ./folders { in_snapshot }
import ./syncing

// A file that may still be writable, or a folder that may hold one, by its path in the backups.
pub data Failure { path: Text, reason: Text }

// `count` is the number of names that were writable, and now aren't.
pub data Protection { count: Int = 0, failures: List<Failure> = [] }

// What a look at one name showed. It's unseen if that failed, as for a folder that can't be listed.
type Sighting = read_only | writable(FileId) | unseen(reason: Text)

table Obstacle     | reason: Str {
  replaced         | "another file has taken its name"
  linked_elsewhere | "it has a hard link that wasn't found in a checked snapshot"
}

// Each of these paths was seen to be a name of this file, at one of these dates.
spec fn are_names_of(id: FileId, paths: Set<Text>, dates: [Text]) -> Bool {
  every path in paths {
    any look_at(_, date) returned sightings {
      dates.has(date) and sightings.get(path) == some(:writable(id))
    }
  }
}

// Whatever a look at this date met was read-only, or is among the failures.
spec fn is_accounted_for(date: Text, failures: [Failure]) -> Bool {
  any look_at(_, looked) returned sightings {
    looked == date and every path, sighting in sightings {
      sighting is :read_only or any failure in failures { failure.path == path }
    }
  }
}

// Protects the snapshots of these dates.
pub fn run(backups: io.Folder, dates: [Text]) -> Protection {
  claim never uses files except [files.read, make_read_only, io.Folder.sync, io.Folder.sync_tree]
  claim before make_read_only(_, _, id, paths) { are_names_of(id, paths, dates) }
  claim if succeeds {
    every date in dates { is_accounted_for(date, result.failures) }
  }

  // A change shows under all of a file's names, so they're all found before the first one.
  var were_writable = Set<Text>(), reasons = Map<Text, Text>()
  for id, paths in writable_files(backups, dates) {
    were_writable.add_all(paths)

    // Any one name will do.
    for path in paths {
      make_read_only(backups, path, id, paths) catch e {
        reasons[path] = match e {
          io.Error(failure) => "{failure.reason}"
          Obstacle(obstacle) => Text(obstacle.reason)
        }

        continue
      }

      break
    }
  }

  // This also covers the changes of a run that was stopped before it got here.
  syncing.sync_backups(backups)

  // The result goes by a second look, since some disks accept a change and ignore it.
  var protection = Protection {}
  for date in dates {
    protection.add(look_at(backups, date), were_writable, reasons)
  }

  protection
}

fn Protection.add(
  edit self,
  sightings: Map<Text, Sighting>,
  were_writable: Set<Text>,
  reasons: Map<Text, Text>,
) {
  claim every failure in old @failures { @failures.has(failure) }
  claim every path, sighting in sightings {
    sighting is :read_only or any failure in @failures { failure.path == path }
  }

  var failures = List<Failure>()
  for path, sighting in sightings {
    match sighting {
      :read_only => if were_writable.has(path) { @count += 1 }
      :writable(_) =>
        failures.push(Failure { path, reason: reasons.get(path) else "it's still writable" })
      :unseen(reason) => failures.push(Failure { path, reason })
    }
  }

  @failures.append(failures.sorted_by(failure => failure.path[..]))
}

// The paths that each writable file has at these dates.
fn writable_files(backups: io.Folder, dates: [Text]) -> Map<FileId, Set<Text>> {
  claim every id, paths in result { are_names_of(id, paths, dates) }

  var files = Map<FileId, Set<Text>>()
  for date in dates {
    for path, sighting in look_at(backups, date) {
      if sighting is :writable(id) { files.get_or_insert(id, Set()).add(path) }
    }
  }

  files
}

// Unless it's unseen, the disk said this of a regular file in this date's snapshot.
spec fn was_seen(date: Str, path: Text, sighting: Sighting) -> Bool {
  sighting is :unseen(_) or any file_details.metadata_in(_, asked) returned some(file) {
    agrees = if sighting is :writable(id) {
      id.device == file.device and id.inode == file.inode
    } else {
      (file.mode & 0o222) == 0
    }

    asked == path and path.starts_with("{date}/") and file.kind is :file and agrees
  }
}

spec fn have_sightings(date: Str, entries: [io.Entry], sightings: Map<Text, Sighting>) -> Bool {
  every entry in entries {
    if entry.stat.kind is :file { sightings.has("{date}/{entry.name}") }
  }
}

// Looks at each regular file of a snapshot. The keys are paths in the backups.
fn look_at(backups: io.Folder, date: Str) -> Map<Text, Sighting> {
  claim every path, sighting in result { was_seen(date, path, sighting) }

  // No file that the walk met is left out.
  claim result.get(date) is some(:unseen(_)) or any io.Folder.walk(_, walked) returned entries {
    walked == date and have_sightings(date, entries, result)
  }

  var sightings = Map<Text, Sighting>()
  entries = backups.walk(date, enter: _ => true, on_failure: (below, failure) => {
    invariant every _, sighting in sightings { sighting is :unseen(_) }

    sightings[in_snapshot(date, below).path] = unseen(failure)
  }) catch e {
    return Map.of_pairs([(Text(date), unseen(e))])
  }

  for at, entry in entries {
    invariant every path, sighting in sightings { was_seen(date, path, sighting) }
    invariant have_sightings(date, entries[..at], sightings)

    if entry.stat.kind is not :file { continue }
    path = in_snapshot(date, entry.name).path
    sightings[path] = sight(metadata_in(backups, path)) catch e { unseen(e) }
  }

  sightings
}

fn unseen(failure: io.Error) -> Sighting { :unseen("{failure.reason}") }

fn sight(file: Metadata) -> Sighting {
  if (file.mode & write_bits) == 0 { :read_only } else { :writable(id_of_metadata(file)) }
}

fn metadata_in(backups: io.Folder, path: Str) -> Metadata {
  file = file_details.metadata_in(backups, path) else fail backups.error(path, :missing)
  if file.kind is not :file { fail backups.error(path, :changed) }
  file
}

// This is the file's mode less its write permissions, and the file has no more names than these.
spec fn may_get(file: Metadata, mode: Int?, id: FileId, paths: Set<Text>) -> Bool {
  mode == some(file.mode & ~0o222)
    and file.device == id.device
    and file.inode == id.inode
    and file.links <= paths.size
}

// Changes the file through a handle, so that no other can take its name after it's been looked at.
// One that she may not open can only be changed by name.
fn make_read_only(backups: io.Folder, path: Str, id: FileId, paths: Set<Text>) {
  claim never uses files except [files.read, file_details.set_metadata]
  claim before file_details.set_metadata(
    modified: modified,
    accessed: accessed,
    user: user,
    group: group,
  ) {
    modified is none and accessed is none and user is none and group is none
  }

  claim before file_details.set_metadata<io.File>(changed, below, mode) {
    below.is_empty() and any file_details.metadata_of<io.File>(looked) returned found {
      identical(looked, changed) and may_get(found, mode, id, paths)
    }
  }

  claim before file_details.set_metadata<io.Folder>(above, changed, mode) {
    any file_details.metadata_in(folder, looked) returned some(found) {
      identical(folder, above) and looked == changed and may_get(found, mode, id, paths)
    }
  }

  file = backups.open(path) catch io.Error { reason: :denied, .. } {
    mode = protected_mode(metadata_in(backups, path), id, paths)
    return file_details.set_metadata(backups, path, mode: mode)
  }

  file_details.set_metadata(file, mode: protected_mode(file_details.metadata_of(file), id, paths))
}

// All of a file's names share its permissions, so it's only changed if `paths` has them all. Any
// other might be in the working folder, on a spare or anywhere else of hers.
fn protected_mode(file: Metadata, id: FileId, paths: Set<Text>) -> Int {
  if id_of_metadata(file) != id { fail Obstacle.replaced }
  if file.links > paths.size { fail Obstacle.linked_elsewhere }
  without_write_bits(file.mode)
}
