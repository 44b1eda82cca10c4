// The lines that a check or a repair prints.
import ./findings { Finding, Span }
import ./folders { Folders }
import ./hunt { Hunt, Source }
import ./survey { Snapshot }

pub fn of_check(folders: Folders, spans: [Span], search: Hunt) -> List<Text> {
  var lines = List<Text>()
  for span in spans {
    lines.push(heading(span))
    wanted = span.finding.wanted() else continue
    lines.push(match search.sources.get(wanted) {
      some(source) => "  can be restored {origin(folders, source)}"
      none => "  its true contents weren't found"
    })
  }

  lines + search.unsearched.map(failure => "couldn't search {failure}")
}

fn origin(folders: Folders, source: Source) -> Text {
  match source {
    :whole(place) => "from {folders.name_of(place)}"
    :beginning(place) => "from the beginning of {folders.name_of(place)}"
    :nothing => "as an empty file"
  }
}

fn heading(span: Span) -> Text {
  "{span.finding.path}, {date_range(span.dates)}: {trouble(span.finding)}"
}

fn date_range(dates: [Text]) -> Text {
  require not dates.is_empty()

  if dates.size == 1 { return dates[0] }
  "{dates[0]} to {dates[dates.size - 1]} ({dates.size} dates)"
}

fn trouble(finding: Finding) -> Text {
  match finding.state {
    :missing => "missing"
    :blocked(reason) => "can't be read: {reason}"
    :file(found) => {
      var troubles = List<Str>()
      if finding.recorded is none { troubles.push("not in the record") }
      if finding.stray_edit() is not none { troubles.push("edited") }
      if found.is_shared { troubles.push("shared with the working folder") }
      troubles.join(", and ")
    }
  }
}

pub fn summary(snapshot: Snapshot) -> Text {
  match snapshot.health {
    :checked(wrong) if wrong.is_empty() => "{snapshot.date}: sound"
    :checked(wrong) => "{snapshot.date}: damaged: {wrong.join(", ")}"
    :unchecked(reason) => "{snapshot.date}: can't be checked: {reason}"
  }
}
