// Decides what each span should hold, and which spans should share a file. It touches no disk.
import ./findings { Access, FileId, Finding, Intact, Span, State }
import ./fingerprint { Fingerprint }
import ./folders { in_snapshot }
import ./hunt { Source }

// A replacement is either one more link to a sound file of another date, or a fresh copy.
pub type Origin = sound_file(Intact) | copied(Source)

// Steps whose replacements are equal get links to the same file. `number` tells copies apart.
pub data Replacement { contents: Fingerprint, number: Size, origin: Origin }

// A span that has no replacement is left as it is.
pub type Step { pub readonly span: Span, pub readonly replacement: Replacement? }
  claim if @replacement is some(file) { may_hold(@span.finding, file.contents) }
  claim if @span.finding.state is :file(found) and found.is_shared { @replacement is not none }

// A name either gets the contents that its date recorded, or keeps those that it has.
pub spec fn may_hold(finding: Finding, contents: Fingerprint) -> Bool {
  finding.recorded == some(contents)
    or (finding.state is :file(found) and found.contents == contents)
}

// `protects` says that the snapshots' files will be made read-only afterward.
pub fn make(
  spans: [Span],
  intact: [Intact],
  sources: Map<Fingerprint, Source>,
  protects: Bool,
) -> List<Step> {
  claim every span in spans {
    any step in result { step.span == span }
  }

  claim every step in result { spans.has(step.span) }

  var links = Links.new(spans, intact, protects), steps = List<Step>()

  order = missing_last(spans.map(span => span.finding.state))
  for at, index in order {
    invariant steps.size == at and every i in 0..at { steps[i].span == spans[order[i]] }

    span = spans[index]
    replacement: Replacement? = if new_contents(span, sources) is some((contents, source)) {
      (number, origin) = links.choose(span.finding, contents, source)
      Replacement { contents, number, origin }
    } else {
      none
    }

    steps.push(Step { span, replacement })
  }

  steps.sorted_by(step => (step.span.finding.path[..], step.span.dates[0][..]))
}

// The order in which spans get their files, as positions in `states`. A file takes its permissions
// from the first span that it's for. A missing name has none, so it goes last, and joins one that
// has.
pub fn missing_last(states: [State]) -> List<Size> {
  claim every index in 0..states.size { result.has(index) }
  claim every index in result { index < states.size }

  List.filled_by(states.size, index => Size(index)).sorted_by(index => states[index] is :missing)
}

// Returns what the span's new file should hold and where that is, or none if it gets no new file.
fn new_contents(span: Span, sources: Map<Fingerprint, Source>) -> (Fingerprint, Source)? {
  if span.finding.wanted() is some(recorded) and sources.get(recorded) is some(source) {
    return (recorded, source)
  }

  // Even if its true contents are lost, it must stop changing with the working folder.
  found = try span.finding.found()
  if not found.is_shared { return none }
  (found.contents, :whole(in_snapshot(span.dates[0], span.finding.path)))
}

// A file that dates can share. `access` is none if it stands in for a missing one.
data Candidate { number: Size, origin: Origin, access: Access? }

fn Candidate.is_sound(self) -> Bool { @origin is :sound_file(_) }

type Links {
  protects: Bool,
  by_path: Map<(Text, Fingerprint), List<Candidate>> = Map(),
  by_old_file: Map<(FileId, Fingerprint), Candidate> = Map(),
  count: Size = 0,
}

fn Links.new(spans: [Span], intact: [Intact], protects: Bool) -> Links {
  var links = Links { protects }
  paths = Set.of(spans.map(span => span.finding.path))
  for file in intact {
    if not paths.has(file.path) { continue }
    candidate = links.new_candidate(:sound_file(file), file.found.access)
    links.by_path.get_or_insert((file.path, file.found.contents), []).push(candidate)
  }

  links
}

// Gives a name the file that it can join, or else a new copy, and lets later names join that too.
fn Links.choose(
  edit self,
  finding: Finding,
  contents: Fingerprint,
  source: Source,
) -> (Size, Origin) {
  old_file = finding.found().map(found => (findings.id_of(found.stat), contents))
  access = finding.found()?.access
  chosen = @file_to_join(finding, contents) else @new_candidate(:copied(source), access)

  if old_file is some(key) { @by_old_file[key] = chosen }
  @by_path.get_or_insert((finding.path, contents), []).push_unique(chosen)
  (chosen.number, chosen.origin)
}

// The files that a name may join, from the most preferred to the least.
fn Links.file_to_join(self, finding: Finding, contents: Fingerprint) -> Candidate? {
  same_path = @by_path.get((finding.path, contents))

  // A missing file has no permissions to keep, so any file at its path will do.
  found = finding.found() else return (try same_path).first()

  // 1. Names that shared a file go on sharing one, even across a rename.
  if @by_old_file.get((findings.id_of(found.stat), contents)) is some(earlier) { return earlier }

  // 2. The first file at this path with the name's owner, group and permissions, if it's sound.
  candidates = try same_path
  alike = candidates.first_where(each => each.access == found.access)
  if alike is some(file) and file.is_sound() { return file }

  // 3. With --protect, a sound one that already has the permissions that the name is about to get.
  if @protects {
    protected = found.access.protected()
    already = candidates.first_where(each => each.is_sound() and each.access == protected)
    if already is not none { return already }
  }

  // 4. That first file, if it's a copy that another name is getting.
  alike
}

fn Links.new_candidate(edit self, take origin: Origin, access: Access?) -> Candidate {
  @count += 1
  Candidate { number: @count, origin, access }
}
