// The layout of the folder of backups: a folder DATE for each snapshot, and its record DATE.sums.
import io
import ./fingerprint { Fingerprint }
import ./records { Record }

// The names of the snapshots, in order. A symbolic link such as `latest` isn't one.
pub fn dates(backups: io.Folder) -> List<Text> {
  claim if succeeds {
    any io.Folder.list returned entries {
      every entry in entries {
        if entry.stat.kind is :folder and not entry.name.starts_with(".") {
          result.has(entry.name) or entry.name == "lost+found"
        }
      }
    }
  }

  backups.list().filter(is_snapshot).map(entry => entry.name)
}

fn is_snapshot(entry: io.Entry) -> Bool { entry.stat.kind is :folder and is_date(entry.name) }

fn is_date(name: Str) -> Bool { not name.starts_with(".") and name != "lost+found" }

const record_suffix = ".sums"

fn record_name(date: Str) -> Text { "{date}{record_suffix}" }

// An empty record has no header to show what it lost, so it's only believed of a snapshot that has
// no regular files.
pub fn read_record(backups: io.Folder, date: Str, has_files: Bool) -> Record {
  claim if succeeds {
    any io.Folder.read(_, name) returned bytes {
      name == "{date}.sums"
        and identical(records.decode(bytes), result)
        and (records.is_sealed(bytes) or not bytes.starts_with("unleak-record "))
        and not (bytes.is_empty() and has_files)
    }
  }

  bytes = backups.read(record_name(date))
  if bytes.is_empty() and has_files { fail records.Damaged {} }
  records.decode(bytes)
}

// Reads a record only to learn what contents it lists, and never to judge or change its date. So it
// needs no snapshot, and an empty record simply lists nothing, whether or not it's damaged.
pub fn read_listed_contents(backups: io.Folder, date: Str) -> Record {
  records.decode(backups.read(record_name(date)))
}

// This date's record was read, and has these contents for the path, or none if it isn't listed.
pub spec fn was_recorded(date: Str, path: Str, contents: Fingerprint?) -> Bool {
  any read_record(date: read) returned record { read == date and record.get(path) == contents }
}

// Like `dates`, but a date that has only its record left is included, so that it can be named.
pub fn known_dates(backups: io.Folder) -> List<Text> {
  claim if succeeds {
    any dates returned snapshots {
      every date in snapshots { result.has(date) }
    }
  }

  var known = Set.of(dates(backups))
  for entry in backups.list() {
    if entry.stat.kind is not :file or not is_date(entry.name) { continue }
    if entry.name.strip_suffix(record_suffix) is some(date) and is_date(date) { known.add(date) }
  }

  known.keys().sorted()
}

// Records what a snapshot holds now, and returns the number of files. It never replaces a record,
// since that would make an edit look like the date's true contents.
pub fn record(backups: io.Folder, date: Str) -> Int {
  claim never uses files except [files.read, io.Folder.save_new]
  claim before io.Folder.save_new(_, saved) { saved == "{date}.sums" }
  claim before io.Folder.save_new(_, _, bytes) { records.is_sealed(bytes) }

  name = record_name(date)
  if backups.exists(name) { fail backups.error(name, :exists) }

  snapshot = backups.subfolder(date)
  var files = Record()
  for entry in snapshot.walk(enter: _ => true) {
    if entry.stat.kind is :file {
      files[entry.name] = fingerprint.of_file(snapshot.open(entry.name))
    }
  }

  backups.save_new(name, records.encode(files))
  files.size
}
