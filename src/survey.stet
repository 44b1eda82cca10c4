// Reads every snapshot, and compares it with its record.
import file_details
import io
import ./backups
import ./findings { Access, FileId, Found, Intact, Span, SpanBuilder, State }
import ./fingerprint
import ./folders { Folders, ListedFile, in_snapshot }
import ./records { Record }
import ./shortcuts

// `wrong` has the paths that differ from the record, or that the working folder links to.
pub type Health = checked(wrong: List<Text>) | unchecked(reason: Text)

pub data Snapshot { date: Text, health: Health }

pub spec fn is_sound(snapshot: Snapshot) -> Bool {
  snapshot.health is :checked(wrong) and wrong.is_empty()
}

// A date's record, and what its snapshot has under each name.
data Reading { record: Record, states: Map<Text, State> }

// `files` has one name for each distinct file in the snapshots and the working folder, and
// `intact` has one date for each path of each sound file. `unfollowed` names the shortcuts behind
// which there may be more of her files.
pub data Survey {
  snapshots: List<Snapshot>,
  spans: List<Span>,
  files: List<ListedFile>,
  intact: List<Intact>,
  unfollowed: List<Text>,
}

// Remembers each file that it has read, so that one with many links is read only once.
type Inspector {
  work_ids: Set<FileId>,
  seen: Map<io.Stat, Found> = Map(),
  listed: Map<io.Stat, ListedFile> = Map(),
  intact: Map<(Text, io.Stat), Intact> = Map(),
}
  claim every stat, found in @seen { found.stat == stat and knows_sharing(found, @work_ids) }
  claim every _, file in @intact { knows_sharing(file.found, @work_ids) }

spec fn knows_sharing(found: Found, work_ids: Set<FileId>) -> Bool {
  found.is_shared == work_ids.has(findings.id_of(found.stat))
}

spec fn is_linked_from(files: [ListedFile], stat: io.Stat) -> Bool {
  any file in files {
    file.stat.device == stat.device and file.stat.inode == stat.inode
  }
}

// Each date of each span has a record, which says what the span does.
spec fn agree_with_records(spans: [Span]) -> Bool {
  every span in spans {
    every date in span.dates {
      backups.was_recorded(date, span.finding.path, span.finding.recorded)
    }
  }
}

spec fn sharing_was_read_from(work_files: [ListedFile]) -> Bool {
  every Inspector.read_snapshot returned reading {
    every _, state in reading.states {
      if state is :file(found) { found.is_shared == is_linked_from(work_files, found.stat) }
    }
  }
}

// Fails if part of the working folder can't be listed, since any file might be linked from there,
// or if it has a shortcut into the backups.
pub fn run(folders: Folders) -> Survey {
  claim if succeeds { shortcuts.were_vetted() }

  // No date is left out.
  claim if succeeds {
    any backups.known_dates returned dates { result.snapshots.map(each => each.date) == dates }
  }

  // A date is sound just if it could be read, and its own reading is sound.
  claim if succeeds {
    every snapshot in result.snapshots {
      if snapshot.health is :unchecked(_) {
        Inspector.read_snapshot(date: snapshot.date) failed _
      } else {
        any Inspector.read_snapshot(date: date) returned reading {
          date == snapshot.date
            and is_sound(snapshot) == findings.is_sound(reading.record, reading.states)
        }
      }
    }
  }

  claim if succeeds { agree_with_records(result.spans) }

  // Whatever was found is in a span, at the date where it was found.
  claim if succeeds {
    every Inspector.read_snapshot(date: date) returned reading {
      every finding in findings.compare(reading.record, reading.states) {
        findings.is_in_span(result.spans, date, finding)
      }
    }
  }

  // A file counts as shared just if the working folder lists it, and then no repair links to it.
  claim if succeeds {
    any Folders.list(root: root) returned listing {
      root is :work
        and sharing_was_read_from(listing.files)
        and every file in result.intact { not is_linked_from(listing.files, file.found.stat) }
    }
  }

  work = folders.list(:work, io.fail_walk)
  unfollowed = shortcuts.vet(folders, work.links)

  work_files = work.files
  var inspector = Inspector { work_ids: Set.of(work_files.map(file => findings.id_of(file.stat))) }
  var snapshots = List<Snapshot>(), spans = SpanBuilder.new()

  prove every stat: io.Stat {
    inspector.work_ids.has(findings.id_of(stat)) == is_linked_from(work_files, stat)
  }

  dates = backups.known_dates(folders.backups)
  for at, date in dates {
    invariant snapshots.size == at and every i in 0..at { snapshots[i].date == dates[i] }
    invariant agree_with_records(spans.spans)
    invariant sharing_was_read_from(work_files)

    reading = inspector.read_snapshot(folders.backups, date) catch e {
      reason = match e {
        io.Error(failure) => failure.unquoted()
        records.Damaged(_) => "its record is damaged"
        records.BadLine(bad) => "line {bad.line_number} of its record: {bad.flaw.message}"
      }

      snapshots.push(Snapshot { date, health: :unchecked(reason) })
      spans.add(date, [])
      continue
    }

    date_findings = findings.compare(reading.record, reading.states)
    prove every finding in date_findings {
      backups.was_recorded(date, finding.path, finding.recorded)
    }

    wrong = date_findings.filter(finding => finding.is_wrong()).map(finding => finding.path)
    snapshots.push(Snapshot { date, health: :checked(wrong) })
    spans.add(date, date_findings)
  }

  prove every _, file in inspector.intact { not is_linked_from(work_files, file.found.stat) }
  for file in work_files { _ = inspector.listed.get_or_insert(file.stat, file) }
  Survey {
    snapshots,
    spans: spans.finish(),
    files: inspector.listed.values(),
    intact: inspector.intact.values(),
    unfollowed,
  }
}

fn Inspector.read_snapshot(edit self, backups_folder: io.Folder, date: Str) -> Reading {
  claim if succeeds {
    any backups.read_record(date: read) returned record {
      read == date and identical(record, result.record)
    }
  }

  claim if succeeds {
    every _, state in result.states {
      if state is :file(found) { knows_sharing(found, @work_ids) }
    }
  }

  // Each regular file that the walk met is accounted for, whether or not it's recorded.
  claim if succeeds {
    any io.Folder.walk returned entries {
      every entry in entries {
        if entry.stat.kind is :file { result.states.has(entry.name) }
      }
    }
  }

  // An empty record is judged by what the walk found.
  claim before backups.read_record(folder, _, has_files) {
    identical(folder, backups_folder)
      and last io.Folder.walk returned entries
      and has_files == any entry in entries { entry.stat.kind is :file }
  }

  snapshot = backups_folder.subfolder(date)
  var states = Map<Text, State>()
  entries = snapshot.walk(
    enter: _ => true,
    on_failure: (path, failure) => states[path] = blocked_by(failure),
  )

  // Even a snapshot with no record may hold another date's true contents, so it's listed first.
  files = entries.filter(entry => entry.stat.kind is :file)
  for file in files {
    if not @listed.has(file.stat) {
      @listed[file.stat] = ListedFile { place: in_snapshot(date, file.name), stat: file.stat }
    }
  }

  record = backups.read_record(backups_folder, date, has_files: not files.is_empty())
  for file in files {
    states[file.name] = State.file(@read(snapshot, file)) catch e { blocked_by(e) }
  }

  for path, contents in record {
    invariant every _, state in states {
      if state is :file(found) { knows_sharing(found, @work_ids) }
    }

    invariant every _, file in @intact { knows_sharing(file.found, @work_ids) }

    if not states.has(path) {
      states[path] = absence(snapshot, path) catch e { blocked_by(e) }
    }

    if states.get(path) is some(:file(found))
        and Intact.of(date, path, contents, found) is some(file) {
      _ = @intact.get_or_insert((path, found.stat), file)
    }
  }

  Reading { record, states }
}

fn Inspector.read(edit self, snapshot: io.Folder, entry: io.Entry) -> Found {
  claim if succeeds {
    result.stat == entry.stat and knows_sharing(result, @work_ids)
  }

  // The contents are those of the file with this name, or of one that had the very same Stat.
  claim if succeeds {
    (old @seen).get(entry.stat) == result
      or (io.Folder.open(path: entry.name) returned _
        and fingerprint.of_file returned result.contents)
  }

  if @seen.get(entry.stat) is some(found) { return found }

  file = snapshot.open(entry.name)
  contents = fingerprint.of_file(file)
  if file.stat() != entry.stat { fail file.error(:changed) }

  metadata = file_details.metadata_of(file)
  access = Access { mode: metadata.mode, user: metadata.user, group: metadata.group }
  is_shared = @work_ids.has(findings.id_of(entry.stat))
  found = Found { stat: entry.stat, contents, access, is_shared }
  @seen[entry.stat] = found
  found
}

// Says why a walk found no regular file at this path.
fn absence(snapshot: io.Folder, path: Str) -> State {
  if snapshot.exists(path) { return :blocked("something other than a file has its name") }

  var rest = path
  while rest.cut_last('/') is (parent, some(_)) {
    if snapshot.stat(parent) is some(stat) and stat.kind is not :folder {
      return :blocked("{parent} isn't a folder")
    }

    rest = parent
  }

  :missing
}

fn blocked_by(failure: io.Error) -> State { :blocked("{failure.reason}") }
