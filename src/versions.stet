// Finds the other versions of a path, which an edited text can be mixed with.
import io
import ./backups
import ./drafts
import ./fingerprint { Fingerprint }
import ./folders { Folders, ListedFile, in_snapshot }
import ./hunt { Hunt, Source }
import ./survey { Survey }

// A longer text takes no part in piecing.
pub const max_text_bytes = 100_000

// `paths` says which paths each text is a version of. One with no source hasn't been found.
pub data Versions {
  paths: Map<Fingerprint, Set<Text>> = Map(),
  sources: Map<Fingerprint, Source> = Map(),
}

pub fn find(folders: Folders, damage: Survey, paths: Set<Text>, edit search: Hunt) -> Versions {
  var versions = Versions {}
  for snapshot in damage.snapshots { versions.add_recorded(folders, snapshot.date, paths) }

  // The first hunt was only for what's lost, and it has already named the files that it couldn't
  // search for that. So what the second can't read isn't reported.
  unsought =
    versions.paths.keys().filter(each => not search.wants(each) and not search.sources.has(each))
  second_search = hunt.everywhere(folders, damage, unsought)
  for contents, _ in versions.paths {
    if (search.sources.get(contents) else second_search.sources.get(contents)) is some(source) {
      versions.sources[contents] = source
    }
  }

  for (path, _), file in unrecorded_files(folders, damage, paths) {
    versions.add_file(folders, path, file) catch e { search.skip(e) }
  }

  versions
}

// The record is read again, since the survey keeps none, which saves memory, and never reads one
// whose snapshot is gone or locked. If it can't be read, its date's line says so.
fn Versions.add_recorded(edit self, folders: Folders, date: Str, paths: Set<Text>) {
  record = backups.read_listed_contents(folders.backups, date) catch _ { return }
  for path, contents in record {
    if paths.has(path) and contents.size <= max_text_bytes {
      @paths.get_or_insert(contents, Set()).add(path)
    }
  }
}

// The files at these paths in the working folder and in the snapshots that can't be checked. One
// that several dates share is listed once.
fn unrecorded_files(
  folders: Folders,
  damage: Survey,
  paths: Set<Text>,
) -> Map<(Text, io.Stat), ListedFile> {
  var files = Map<(Text, io.Stat), ListedFile>()
  for file in folders.list(:work, io.fail_walk).files {
    if paths.has(file.place.path) { files[(file.place.path, file.stat)] = file }
  }

  for snapshot in damage.snapshots {
    if snapshot.health is :checked(_) { continue }
    entries = folders.backups.walk(
      snapshot.date,
      enter: _ => true,
      on_failure: (_, _) => {},
    ) catch _ {
      continue
    }

    for entry in entries {
      if entry.stat.kind is :file and paths.has(entry.name) {
        file = ListedFile { place: in_snapshot(snapshot.date, entry.name), stat: entry.stat }
        _ = files.get_or_insert((entry.name, entry.stat), file)
      }
    }
  }

  files
}

fn Versions.add_file(edit self, folders: Folders, path: Str, file: ListedFile) {
  if file.stat.size > max_text_bytes { return }
  contents = fingerprint.of_file(folders.open(file.place))

  // A draft is a stray edit. As a version, it could let the next repair find more than this one.
  if drafts.is_draft(path, contents) { return }
  @paths.get_or_insert(contents, Set()).add(path)
  @sources[contents] = :whole(file.place)
}
