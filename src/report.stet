// The lines that a check or a repair prints.
import io
import ./findings { Finding, Span }
import ./fingerprint { Fingerprint }
import ./folders { Folders, in_snapshot }
import ./hunt { Hunt }
import ./plan { Origin, Step }
import ./protection { Failure }
import ./repair { Outcome }
import ./verdicts { DateVerdict }

// The spans above the summary name every path, so a date's own line needs only a few.
const paths_per_date = 5

pub fn of_check(folders: Folders, steps: [Step]) -> List<Text> {
  var lines = List<Text>()
  for step in steps {
    lines.push(heading(step.span))
    if is_lost(step) { lines.push("  its true contents weren't found") }
    if step.replacement is some(planned) {
      lines.push("  can be {remedy(folders, step.span.finding, planned.contents, planned.origin)}")
    }
  }

  lines
}

pub fn of_repair(folders: Folders, steps: [Step], outcome: Outcome) -> List<Text> {
  var lines = List<Text>()
  for index, step in steps {
    lines.push(heading(step.span))
    finding = step.span.finding
    if finding.stray_edit() is some(edited)
        and outcome.drafts.get((finding.path, edited)) is some(name) {
      lines.push("  the edit is saved as {name}")
    }

    if is_lost(step) { lines.push("  its true contents weren't found") }
    if outcome.mishaps.failures.get(index) is some(failures) {
      for failure in failures { lines.push("  {failure}") }
    } else if step.replacement is some(planned) {
      file = outcome.staged.get(planned) else panic("a step that didn't fail has its file")
      lines.push("  {remedy(folders, finding, file.contents, file.origin)}")
    }
  }

  lines + of_late_drafts(outcome.mishaps.late_drafts)
}

pub fn of_late_drafts(names: [Text]) -> List<Text> {
  names.map(name => "an edit that was made during a repair is saved as {name}")
}

fn is_lost(step: Step) -> Bool {
  step.span.finding.wanted() is some(wanted) and step.replacement?.contents != wanted
}

fn remedy(folders: Folders, finding: Finding, contents: Fingerprint, from: Origin) -> Text {
  if finding.wanted() != contents { return "separated from the working folder" }
  "restored {origin(folders, from)}"
}

fn origin(folders: Folders, from: Origin) -> Text {
  match from {
    :sound_file(file) => "by linking to {folders.name_of(in_snapshot(file.date, file.path))}"
    :copied(:whole(place)) => "from {folders.name_of(place)}"
    :copied(:beginning(place)) => "from the beginning of {folders.name_of(place)}"
    :copied(:nothing) => "as an empty file"
    :copied(:pieced(..)) => "by piecing it together"
  }
}

fn heading(span: Span) -> Text {
  "{span.finding.path}, {date_range(span.dates)}: {trouble(span.finding)}"
}

fn date_range(dates: [Text]) -> Text {
  require not dates.is_empty()

  if dates.size == 1 { return dates[0] }
  "{dates[0]} to {dates[dates.size - 1]} ({dates.size} dates)"
}

fn trouble(finding: Finding) -> Text {
  match finding.state {
    :missing => "missing"
    :blocked(reason) => "can't be read: {reason}"
    :file(found) => {
      var troubles = List<Str>()
      if finding.recorded is none { troubles.push("not in the record") }
      if finding.stray_edit() is not none { troubles.push("edited") }
      if found.is_shared { troubles.push("shared with the working folder") }
      troubles.join(", and ")
    }
  }
}

pub fn of_hunt(search: Hunt) -> List<Text> {
  search.failure_messages.map(failure => "couldn't search {failure}")
}

pub fn of_unfollowed(links: [Text]) -> List<Text> { links.map(link => "didn't follow {link}") }

pub fn of_shortcut_into_backups(link: Str) -> Text {
  "{link} is a shortcut into the backups: remove it, or replace it with a copy"
}

pub fn of_date(each: DateVerdict) -> Text {
  claim result.starts_with("{each.date}: ")
  claim (result == "{each.date}: sound" or result == "{each.date}: repaired")
    == (each.verdict is :sound | :repaired)

  match each.verdict {
    :sound => "{each.date}: sound"
    :repairable => "{each.date}: can be repaired"
    :repaired => "{each.date}: repaired"
    :unrepairable(paths) => "{each.date}: can't be repaired: {first_paths(paths)}"
    :unchecked(reason) => "{each.date}: can't be checked: {reason}"
  }
}

pub fn of_unprotected(backups: io.Folder, failure: Failure) -> Text {
  "couldn't protect {backups.name_of(failure.path)}: {failure.reason}"
}

// `with_noun` would put commas in a large count.
pub fn of_protected(count: Int) -> Text {
  if count == 1 { "protected 1 file" } else { "protected {count} files" }
}

fn first_paths(paths: [Text]) -> Text {
  named = paths.first_items(paths_per_date).join(", ")
  if paths.size > paths_per_date { "{named} and {paths.size - paths_per_date} more" } else { named }
}
