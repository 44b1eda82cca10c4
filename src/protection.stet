// Takes write permission away from the files in snapshots. A file that fails doesn't stop the rest.
import file_details
import io
import unix { Metadata }
import ./findings { FileId }
import ./folders { in_snapshot }
import ./staging
import ./survey { Snapshot }

const write_bits = 0o222

// A file that may still be writable, or a folder that may hold one, by its path in the backups.
pub data Failure { path: Text, reason: Text }

// `count` is the number of names that were writable, and now aren't.
pub data Protection { count: Int = 0, failures: List<Failure> = [] }

// What a look at one name showed. It's unseen if that failed, as for a folder that can't be listed.
type Sighting = read_only | writable(FileId) | unseen(reason: Text)

table Obstacle     | reason: Str {
  replaced         | "another file has taken its name"
  linked_elsewhere | "it has a hard link that wasn't found in a checked snapshot"
}

// Protects the snapshots that could be checked. The result goes by a second look at them, since
// some disks accept a change of permissions and ignore it.
pub fn run(backups: io.Folder, snapshots: [Snapshot]) -> Protection {
  dates = snapshots.filter(each => each.health is :checked(_)).map(each => each.date)

  // A change shows under all of a file's names, so they're all found before the first one.
  var were_writable = Set<Text>(), reasons = Map<Text, Text>()
  for id, paths in writable_files(backups, dates) {
    were_writable.add_all(paths)

    // Any one name will do.
    for path in paths {
      make_read_only(backups, path, id, paths) catch e {
        reasons[path] = match e {
          io.Error(failure) => "{failure.reason}"
          Obstacle(obstacle) => Text(obstacle.reason)
        }

        continue
      }

      break
    }
  }

  // This also covers the changes of a run that was stopped before it got here.
  staging.sync_snapshots(backups)

  var protection = Protection {}
  for date in dates {
    sightings = look_at(backups, date)
    for path in sightings.keys().sorted() {
      match sightings[path] {
        :read_only => if were_writable.has(path) { protection.count += 1 }
        :writable(_) => protection.note(path, reasons.get(path) else "it's still writable")
        :unseen(reason) => protection.note(path, reason)
      }
    }
  }

  protection
}

fn Protection.note(edit self, path: Str, reason: Str) { @failures.push(Failure { path, reason }) }

// The paths that each writable file has at these dates.
fn writable_files(backups: io.Folder, dates: [Text]) -> Map<FileId, Set<Text>> {
  var files = Map<FileId, Set<Text>>()
  for date in dates {
    for path, sighting in look_at(backups, date) {
      if sighting is :writable(id) { files.get_or_insert(id, Set()).add(path) }
    }
  }

  files
}

// Looks at each regular file of a snapshot. The keys are paths in the backups.
fn look_at(backups: io.Folder, date: Str) -> Map<Text, Sighting> {
  var sightings = Map<Text, Sighting>()
  entries = backups.walk(
    date,
    enter: _ => true,
    on_failure: (below, failure) => sightings[in_snapshot(date, below).path] = unseen(failure),
  ) catch e {
    return Map.of_pairs([(Text(date), unseen(e))])
  }

  for entry in entries {
    if entry.stat.kind is not :file { continue }
    path = in_snapshot(date, entry.name).path
    sightings[path] = sight(metadata_in(backups, path)) catch e { unseen(e) }
  }

  sightings
}

fn unseen(failure: io.Error) -> Sighting { :unseen("{failure.reason}") }

fn sight(file: Metadata) -> Sighting {
  if (file.mode & write_bits) == 0 { :read_only } else { :writable(id_of(file)) }
}

fn id_of(file: Metadata) -> FileId { FileId { device: file.device, inode: file.inode } }

fn metadata_in(backups: io.Folder, path: Str) -> Metadata {
  file = file_details.metadata_in(backups, path) else fail backups.error(path, :missing)
  if file.kind is not :file { fail backups.error(path, :changed) }
  file
}

// Changes the file through a handle, so that no other can take its name after it's been looked at.
// One that she may not open can only be changed by name.
fn make_read_only(backups: io.Folder, path: Str, id: FileId, paths: Set<Text>) {
  file = backups.open(path) catch io.Error { reason: :denied, .. } {
    mode = protected_mode(metadata_in(backups, path), id, paths)
    return file_details.set_metadata(backups, path, mode: mode)
  }

  file_details.set_metadata(file, mode: protected_mode(file_details.metadata_of(file), id, paths))
}

// All of a file's names share its permissions, so it's only changed if `paths` has them all. Any
// other might be in the working folder, on a spare or anywhere else of hers.
fn protected_mode(file: Metadata, id: FileId, paths: Set<Text>) -> Int {
  if id_of(file) != id { fail Obstacle.replaced }
  if file.links > paths.size { fail Obstacle.linked_elsewhere }
  file.mode & ~write_bits
}
