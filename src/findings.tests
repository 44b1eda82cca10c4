import system { FileTime }

fn file(inode: Int, text: Str, is_shared: Bool = false) -> State {
  stat = io.Stat {
    kind: :file,
    size: text.size,
    modified: FileTime.from_seconds(0),
    device: 1,
    inode,
  }

  access = Access { mode: 0o644, user: 0, group: 0 }
  :file(Found { stat, contents: fingerprint.of_bytes(text), access, is_shared })
}

fn finding(path: Str, recorded: Str, state: State) -> Finding {
  Finding { path, recorded: fingerprint.of_bytes(recorded), state }
}

test "a comparison leaves out only the files that are as recorded and unshared" {
  record =
    Map.of(["sound", "edited", "shared", "gone"], path => (Text(path), fingerprint.of_bytes("a")))
  var states = Map<Text, State>()
  states["sound"] = file(1, "a")
  states["edited"] = file(2, "b")
  states["shared"] = file(3, "a", is_shared: true)
  states["extra"] = file(4, "a")

  findings = compare(record, states)
  expect findings.map(each => each.path) == ["edited", "shared", "gone", "extra"]
  expect findings.map(each => each.is_wrong()) == [true, true, true, false]
  expect findings.map(each => each.wanted() is not none) == [true, false, true, false]
  expect findings.map(each => each.stray_edit() is not none) == [true, false, false, false]
}

test "a span ends where the record or the file changes, or a date is skipped" {
  var builder = SpanBuilder.new()
  builder.add("1", [finding("b", "old", file(1, "edit"))])
  builder.add("2", [finding("b", "old", file(1, "edit")), finding("a", "old", :missing)])
  builder.add("3", [finding("b", "new", file(1, "edit"))])
  builder.add("4", [finding("b", "new", file(2, "edit"))])
  builder.add("5", [])
  builder.add("6", [finding("b", "new", file(2, "edit"))])

  spans = builder.finish().map(span => "{span.finding.path} {span.dates.join("+")}")
  expect spans == ["a 2", "b 1+2", "b 3", "b 4", "b 6"]
}
