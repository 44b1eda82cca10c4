// The lines that a check or a repair prints.
import ./findings { Finding, Span }
import ./survey { Snapshot }

pub fn heading(span: Span) -> Text {
  "{span.finding.path}, {date_range(span.dates)}: {trouble(span.finding)}"
}

fn date_range(dates: [Text]) -> Text {
  require not dates.is_empty()

  if dates.size == 1 { return dates[0] }
  "{dates[0]} to {dates[dates.size - 1]} ({dates.size} dates)"
}

fn trouble(finding: Finding) -> Text {
  match finding.state {
    :missing => "missing"
    :blocked(reason) => "can't be read: {reason}"
    :file(found) => {
      var troubles = List<Str>()
      if finding.recorded is none { troubles.push("not in the record") }
      if finding.stray_edit() is not none { troubles.push("edited") }
      if found.is_shared { troubles.push("shared with the working folder") }
      troubles.join(", and ")
    }
  }
}

pub fn summary(snapshot: Snapshot) -> Text {
  match snapshot.health {
    :checked(wrong) if wrong.is_empty() => "{snapshot.date}: sound"
    :checked(wrong) => "{snapshot.date}: damaged: {wrong.join(", ")}"
    :unchecked(reason) => "{snapshot.date}: can't be checked: {reason}"
  }
}
