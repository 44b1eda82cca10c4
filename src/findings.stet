// What a comparison of snapshots with their records finds. Nothing here touches the disk.
import io
import unix { Metadata }
import ./fingerprint { Fingerprint }
import ./records { Record }

// All the hard links to a file have the same id.
pub data FileId { device: Int, inode: Int }

pub fn id_of(stat: io.Stat) -> FileId { FileId { device: stat.device, inode: stat.inode } }

pub fn id_of_metadata(file: Metadata) -> FileId {
  FileId { device: file.device, inode: file.inode }
}

pub data Access { mode: Int, user: Int, group: Int }

pub const write_bits = 0o222

pub fn without_write_bits(mode: Int) -> Int { mode & ~write_bits }

pub fn Access.protected(self) -> Access { Access { ..self, mode: without_write_bits(@mode) } }

// A regular file as it was when it was read. `is_shared` says that the working folder links to it.
pub data Found { stat: io.Stat, contents: Fingerprint, access: Access, is_shared: Bool }

// A file that's as this date recorded it, and that the working folder doesn't link to.
// A repair may give it more names.
pub type Intact { pub readonly date: Text, pub readonly path: Text, pub readonly found: Found }
  claim not @found.is_shared

pub fn Intact.of(date: Str, path: Str, recorded: Fingerprint, found: Found) -> Intact? {
  if found.contents == recorded and not found.is_shared {
    Intact { date, path, found }
  } else {
    none
  }
}

// A name is blocked if it can't be read, or has something other than a regular file.
pub type State = file(Found) | missing | blocked(reason: Text)

// One name in a snapshot. `recorded` is none if the snapshot's record doesn't list it.
pub data Finding { path: Text, recorded: Fingerprint?, state: State }

pub fn Finding.found(self) -> Found? {
  if @state is :file(found) { found } else { none }
}

// The contents that this name has in place of its recorded ones.
pub fn Finding.stray_edit(self) -> Fingerprint? {
  contents = (try @found()).contents
  if contents != try @recorded { contents } else { none }
}

// The recorded contents, if this name has lost them and could take them back.
pub fn Finding.wanted(self) -> Fingerprint? {
  if @state is :missing or @stray_edit() is not none { @recorded } else { none }
}

pub fn Finding.is_shared(self) -> Bool { @state is :file(found) and found.is_shared }

// A file that's merely absent from the record doesn't make its date wrong.
pub fn Finding.is_wrong(self) -> Bool {
  @state is not :file(_) or @stray_edit() is not none or @is_shared()
}

// Every recorded file is as recorded, and every name could be read and is apart from the working
// folder.
pub spec fn is_sound(record: Record, states: Map<Text, State>) -> Bool {
  (every path, contents in record {
    states.get(path) is some(:file(found)) and found.contents == contents
  }) and every _, state in states { state is :file(found) and not found.is_shared }
}

// Returns the names that are wrong or unrecorded. A name that `states` doesn't have is missing.
pub fn compare(record: Record, states: Map<Text, State>) -> List<Finding> {
  // Something is found to be wrong just if the snapshot isn't sound.
  claim if is_sound(record, states) {
    every finding in result { not finding.is_wrong() }
  }

  claim is_sound(record, states) or any finding in result { finding.is_wrong() }

  // Each recorded file is as recorded and apart from the working folder, or is found to be wrong.
  claim every path, contents in record {
    (states.get(path) is some(:file(found)) and found.contents == contents and not found.is_shared)
      or any finding in result { finding.path == path and finding.is_wrong() }
  }

  // A file that's shared with the working folder is found to be wrong, even if it isn't recorded.
  claim every path, state in states {
    if state is :file(found) and found.is_shared {
      any finding in result { finding.path == path and finding.is_wrong() }
    }
  }

  // A finding says what this record and this snapshot have under its path.
  claim every finding in result {
    finding.recorded == record.get(finding.path)
      and finding.state == (states.get(finding.path) else :missing)
  }

  var findings = List<Finding>()
  for path, contents in record {
    finding = Finding { path, recorded: contents, state: states.get(path) else :missing }
    if finding.is_wrong() { findings.push(finding) }
  }

  for path, state in states {
    if not record.has(path) { findings.push(Finding { path, recorded: none, state }) }
  }

  // If nothing is wrong, each recorded file is as recorded.
  spec is_clean = every finding in findings { not finding.is_wrong() }
  prove every path, contents in record {
    if is_clean {
      states.get(path) is some(:file(found)) and found.contents == contents and not found.is_shared
    }
  }

  findings
}

// Consecutive dates at which one path has the same file, and should have the same contents.
pub data Span { finding: Finding, dates: List<Text> } where not dates.is_empty()

pub spec fn is_in_span(spans: [Span], date: Str, finding: Finding) -> Bool {
  any span in spans { span.finding == finding and span.dates.has(date) }
}

// Joins each date's findings into spans. `latest` says which span has each of the last date's.
pub type SpanBuilder { pub readonly spans: List<Span>, latest: Map<Finding, Size> }
  claim every finding, index in @latest { index < @spans.size and @spans[index].finding == finding }

pub fn SpanBuilder.new() -> SpanBuilder { SpanBuilder { spans: [], latest: Map() } }

pub fn SpanBuilder.add(edit self, date: Str, findings: [Finding]) {
  // A span only gains a date at which its finding was made.
  claim every span in @spans {
    every each in span.dates {
      (each == date and findings.has(span.finding)) or is_in_span(old @spans, each, span.finding)
    }
  }

  // No finding is left out, and no earlier one is dropped.
  claim every finding in findings { is_in_span(@spans, date, finding) }
  claim every span in old @spans {
    every each in span.dates { is_in_span(@spans, each, span.finding) }
  }

  var continued = Map<Finding, Size>()
  for finding in findings {
    if @latest.get(finding) is some(index) {
      @spans[index].add_date(date)
      continued[finding] = index
    } else {
      continued[finding] = @spans.size
      @spans.push(Span { finding, dates: [date] })
    }
  }

  @latest = continued
}

fn Span.add_date(edit self, date: Str) { @dates.push(date) }

// Returns the spans in order of path, and then of date.
pub fn SpanBuilder.finish(take self) -> List<Span> {
  claim is_permutation(result, @spans)

  @spans.sorted_by(span => span.finding.path[..])
}
