import io
import system { FileTime }
import ./findings { Found, State }
import ./folders { Place }

fn found(inode: Int, text: Str, is_shared: Bool = false, mode: Int = 0o644) -> Found {
  modified = FileTime.from_seconds(0)
  Found {
    stat: io.Stat { kind: :file, size: text.size, modified, device: 1, inode },
    contents: fingerprint.of_bytes(text),
    access: Access { mode, user: 0, group: 0 },
    is_shared,
  }
}

fn span(date: Str, path: Str, recorded: Str?, state: State) -> Span {
  finding = Finding { path, recorded: recorded.map(text => fingerprint.of_bytes(text)), state }
  Span { finding, dates: [date] }
}

// Describes each step by its date, its new text and its file. Only "old" and "new" can be found.
fn outline(spans: [Span], intact: [Intact] = [], protects: Bool = false) -> List<Text> {
  spare = Source.whole(Place { root: :spare(0), path: "copy" })
  sources = Map.of(["old", "new"], text => (fingerprint.of_bytes(text), spare))
  make(spans, intact, sources, protects).map(step => {
    date = step.span.dates[0]
    replacement = step.replacement else return "{date} left"
    text =
      ["old", "new", "edit"].first_where(each => fingerprint.of_bytes(each) == replacement.contents)
    kind = if replacement.origin is :sound_file(..) { "link" } else { "copy" }
    "{date} {text else "?"} {kind} {replacement.number}"
  })
}

test "one file is split by what each date recorded, and stays shared across a rename" {
  edited = State.file(found(1, "edit"))
  expect outline([
    span("1", "a", "old", edited),
    span("2", "a", "new", edited),
    span("3", "a", "old", edited),
    span("4", "renamed", "old", edited),
    span("5", "unrelated", "old", :file(found(2, "edit"))),
  ]) == ["1 old copy 1", "2 new copy 2", "3 old copy 1", "4 old copy 1", "5 old copy 3"]
}

test "a span rejoins a sound date only under the same path and permissions" {
  intact = [
    Intact.of("0", "a", fingerprint.of_bytes("old"), found(9, "old")) else panic("it's intact"),
  ]
  spans = [
    span("1", "a", "old", :missing),
    span("2", "a", "old", :file(found(1, "edit"))),
    span("3", "a", "old", :file(found(2, "edit", mode: 0o600))),
    span("4", "b", "old", :missing),
    span("5", "b", "old", :file(found(3, "edit"))),
  ]

  expect outline(spans, intact)
    == ["1 old link 1", "2 old link 1", "3 old copy 2", "4 old copy 3", "5 old copy 3"]
}

fn sound(inode: Int, mode: Int) -> Intact {
  file = found(inode, "old", mode: mode)
  Intact.of("0", "a", file.contents, file) else panic("it's intact")
}

test "with --protect, a protected file stands in for a copy, and for nothing else" {
  spans = [
    span("1", "a", "old", :file(found(1, "edit"))),
    span("2", "a", "old", :file(found(2, "edit", mode: 0o600))),
    span("3", "b", "old", :file(found(3, "edit"))),
  ]

  expect outline(spans, [sound(8, 0o444)], protects: true)
    == ["1 old link 1", "2 old copy 2", "3 old copy 3"]
  expect outline(spans, [sound(8, 0o444)]) == ["1 old copy 2", "2 old copy 3", "3 old copy 4"]
  expect outline(spans, [sound(8, 0o444), sound(9, 0o644)], protects: true)[0] == "1 old link 2"
}

test "what can't be restored is left, unless the working folder shares it" {
  expect outline([
    span("1", "a", "lost", :file(found(1, "edit"))),
    span("2", "b", "lost", :missing),
    span("3", "c", "old", :blocked("a folder")),
    span("4", "d", none, :file(found(2, "edit"))),
    span("5", "e", "lost", :file(found(3, "edit", is_shared: true))),
    span("6", "f", none, :file(found(4, "edit", is_shared: true))),
  ]) == ["1 left", "2 left", "3 left", "4 left", "5 edit copy 1", "6 edit copy 2"]
}

// At date 3, a rename brings the sound file of "a" to "b", which already has a copy.
test "a name joins the first file like it, though a rename has since brought a sound one" {
  renamed = State.file(found(1, "edit"))
  spans = [
    span("1", "a", "old", renamed),
    span("2", "b", "old", :file(found(2, "edit"))),
    span("3", "b", "old", renamed),
    span("4", "b", "old", :file(found(3, "edit"))),
  ]

  expect outline(spans, [sound(8, 0o644)], protects: each(false, true))
    == ["1 old link 1", "2 old copy 2", "3 old link 1", "4 old copy 2"]
}
