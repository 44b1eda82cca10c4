// Finds the other versions of a path, which an edited text can be mixed with.
import ./backups
import ./fingerprint { Fingerprint }
import ./folders { Folders }
import ./hunt { Hunt, Source }
import ./survey { Survey }

// A longer text takes no part in piecing.
pub const max_text_bytes = 100_000

// `paths` says which paths each text is a version of. One with no source hasn't been found.
pub data Versions {
  paths: Map<Fingerprint, Set<Text>> = Map(),
  sources: Map<Fingerprint, Source> = Map(),
}

pub fn find(folders: Folders, damage: Survey, paths: Set<Text>, search: Hunt) -> Versions {
  var versions = Versions {}
  for snapshot in damage.snapshots { versions.add_recorded(folders, snapshot.date, paths) }

  // The first hunt was only for what's lost. It has named whatever keeps that from being found.
  unsought =
    versions.paths.keys().filter(each => not search.wants(each) and not search.sources.has(each))
  second_search = hunt.look_for(folders, damage, unsought)
  for contents, _ in versions.paths {
    if (search.sources.get(contents) else second_search.sources.get(contents)) is some(source) {
      versions.sources[contents] = source
    }
  }

  versions
}

// If the record can't be read, its date's line says so.
fn Versions.add_recorded(edit self, folders: Folders, date: Str, paths: Set<Text>) {
  record = backups.read_record(folders.backups, date, has_files: false) catch _ { return }
  for path, contents in record {
    if paths.has(path) and contents.size <= max_text_bytes {
      @paths.get_or_insert(contents, Set()).add(path)
    }
  }
}
