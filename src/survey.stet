// Reads every snapshot, and compares it with its record.
import file_details
import io
import ./backups
import ./findings { Access, FileId, Finding, Found, Intact, Span, SpanBuilder, State }
import ./fingerprint
import ./folders { Folders, ListedFile, in_snapshot }
import ./records { Record }

// `wrong` has the paths that differ from the record, or that the working folder links to.
pub type Health = checked(wrong: List<Text>) | unchecked(reason: Text)

pub data Snapshot { date: Text, health: Health }

// `files` has one name for each distinct file in the snapshots and the working folder, and
// `intact` has one date for each path of each sound file.
pub data Survey {
  snapshots: List<Snapshot>,
  spans: List<Span>,
  files: List<ListedFile>,
  intact: List<Intact>,
}

// Remembers each file that it has read, so that one with many links is read only once.
type Inspector {
  work_ids: Set<FileId>,
  seen: Map<io.Stat, Found> = Map(),
  listed: Map<io.Stat, ListedFile> = Map(),
  intact: Map<(Text, io.Stat), Intact> = Map(),
}

// Fails if part of the working folder can't be listed, since any file might be linked from there.
pub fn run(folders: Folders) -> Survey {
  // Each date of a span has a record, which says what the span does.
  claim if succeeds {
    every span in result.spans {
      every date in span.dates {
        backups.was_recorded(date, span.finding.path, span.finding.recorded)
      }
    }
  }

  work_files = folders.list_files(:work, io.fail_walk)
  var inspector = Inspector { work_ids: Set.of(work_files.map(file => findings.id_of(file.stat))) }
  var snapshots = List<Snapshot>(), spans = SpanBuilder.new()

  for date in backups.known_dates(folders.backups) {
    date_findings = inspector.examine(folders.backups, date) catch e {
      reason = match e {
        io.Error(failure) => failure.unquoted()
        records.BadLine(bad) => "line {bad.line_number} of its record: {bad.flaw.message}"
      }

      snapshots.push(Snapshot { date, health: :unchecked(reason) })
      spans.add(date, [])
      continue
    }

    wrong = date_findings.filter(finding => finding.is_wrong()).map(finding => finding.path)
    snapshots.push(Snapshot { date, health: :checked(wrong) })
    spans.add(date, date_findings)
  }

  for file in work_files { _ = inspector.listed.get_or_insert(file.stat, file) }
  Survey {
    snapshots,
    spans: spans.finish(),
    files: inspector.listed.values(),
    intact: inspector.intact.values(),
  }
}

fn Inspector.examine(edit self, backups_folder: io.Folder, date: Str) -> List<Finding> {
  claim if succeeds {
    every finding in result { backups.was_recorded(date, finding.path, finding.recorded) }
  }

  snapshot = backups_folder.subfolder(date)
  var states = Map<Text, State>()
  entries = snapshot.walk(
    enter: _ => true,
    on_failure: (path, failure) => states[path] = blocked_by(failure),
  )

  // Even a snapshot with no record may hold another date's true contents, so it's listed first.
  files = entries.filter(entry => entry.stat.kind is :file)
  for file in files {
    if not @listed.has(file.stat) {
      @listed[file.stat] = ListedFile { place: in_snapshot(date, file.name), stat: file.stat }
    }
  }

  record = backups.read_record(backups_folder, date)
  for file in files {
    states[file.name] = State.file(@read(snapshot, file)) catch e { blocked_by(e) }
  }

  for path, contents in record {
    if not states.has(path) {
      states[path] = absence(snapshot, path) catch e { blocked_by(e) }
    }

    if states.get(path) is some(:file(found))
        and Intact.of(date, path, contents, found) is some(file) {
      _ = @intact.get_or_insert((path, found.stat), file)
    }
  }

  findings.compare(record, states)
}

fn Inspector.read(edit self, snapshot: io.Folder, entry: io.Entry) -> Found {
  if @seen.get(entry.stat) is some(found) { return found }

  file = snapshot.open(entry.name)
  contents = fingerprint.of_file(file)
  if file.stat() != entry.stat { fail file.error(:changed) }

  metadata = file_details.metadata_of(file)
  access = Access { mode: metadata.mode, user: metadata.user, group: metadata.group }
  is_shared = @work_ids.has(findings.id_of(entry.stat))
  found = Found { stat: entry.stat, contents, access, is_shared }
  @seen[entry.stat] = found
  found
}

// Says why a walk found no regular file at this path.
fn absence(snapshot: io.Folder, path: Str) -> State {
  if snapshot.exists(path) { return :blocked("something other than a file has its name") }

  var rest = path
  while rest.cut_last('/') is (parent, some(_)) {
    if snapshot.stat(parent) is some(stat) and stat.kind is not :folder {
      return :blocked("{parent} isn't a folder")
    }

    rest = parent
  }

  :missing
}

fn blocked_by(failure: io.Error) -> State { :blocked("{failure.reason}") }
