// Piecing true contents together from an edited text.
import system { FileTime }
import server/scenarios { run_command }
import ./helpers {
  all_files, back_up, chmod, draft_texts, inode_of, label, link, printed, remove, run_check,
  run_repair, text_of, with_tool, write,
}

// Records one.txt at this date, and then edits it.
fn leak(date: Str, truth: Str, edited: Str) {
  helpers.make_folder("novel")
  write("backups/{date}/one.txt", truth)
  helpers.record([date])
  write("backups/{date}/one.txt", edited)
}

test "an insertion in the middle of a line can be taken out" with scenarios {
  with_tool(() => {
    write("novel/two.txt", "Dawn came.\n")
    leak(
      "2026-03-01",
      "It was a dark night.\nThe duke arrived.\n",
      "It was a dark and stormy night.\nThe duke arrived.\n",
    )

    before = all_files()
    expect run_check() == printed(1, [
      "one.txt, 2026-03-01: edited",
      "  can be restored by piecing it together",
      "2026-03-01: can be repaired",
    ])
    expect all_files() == before
  })
}

test "any name gets a pieced text or its beginning, with the usual links and permissions"
    with scenarios {
  with_tool(() => {
    back_up("one", "a dark night", ["d1", "d2"])
    back_up("copy", "a dark night", ["d1"])
    back_up("start", "a dark ni", ["d1"])
    helpers.record(["d1", "d2"])
    for path in ["copy", "start"] { remove("backups/d1/{path}") }
    link("backups/d1/one", "novel/one")
    write("novel/one", "a very dark night")
    chmod("novel/one", 0o600)
    helpers.set_modified_time("novel/one", FileTime.from_seconds(1000))

    expect run_repair() == printed(0, [
      "copy, d1: missing",
      "  restored by piecing it together",
      "one, d1 to d2 (2 dates): edited, and shared with the working folder",
      "  the edit is saved as novel/recovered-drafts/one {label("a very dark night")}",
      "  restored by piecing it together",
      "start, d1: missing",
      "  restored by piecing it together",
      "d1: repaired",
      "d2: repaired",
    ])

    expect draft_texts() == ["a very dark night"] and text_of("novel/one") == "a very dark night"
    expect inode_of("backups/d1/one") == inode_of("backups/d2/one")
    for (path, text) in [
      ("one", "a dark night"),
      ("copy", "a dark night"),
      ("start", "a dark ni"),
    ] {
      expect text_of("backups/d1/{path}") == text
      expect helpers.mode_of("backups/d1/{path}") == 0o600
      modified = helpers.modified_time_of("backups/d1/{path}") else panic("it was restored")
      expect helpers.modified_time_of("backups/d2.sums") is some(recorded) and modified >= recorded
    }
  })
}

test "an edited text isn't pieced into another name's contents" with scenarios {
  with_tool(() => {
    leak("d1", "a dark night", "gone")
    leak("d2", "a bright day", "a very dark night")
    expect run_check().stdout.lines().last_items(2)
      == ["d1: can't be repaired: one.txt", "d2: can't be repaired: one.txt"]
  })
}

test "an insertion is only taken out of a text of up to 100,000 bytes" with scenarios {
  with_tool(() => {
    (size, verdict) = each((100_000, "can be repaired"), (100_001, "can't be repaired: one.txt"))
    leak("d1", "The end.", "The {"!".repeat(size - 8)}end.")
    expect run_check().stdout.lines().last() == "d1: {verdict}"
  })
}

const ball = """
  It was a dark night.
  The duke arrived.
  She dropped her fan.
  He picked it up.
  The band played on.
  Nobody spoke.
  Dawn came.

  """

// The text of `ball`, with each of these changes.
fn ball_with(changes: [(Str, Str)]) -> Text {
  var text = copy ball
  for (from, to) in changes { text = text.replace(from, to) }
  text
}

fn draft_of(checksum: Str) -> Text { "novel/recovered-drafts/one (stray edit {checksum}).txt" }

test "a pieced text is a version for an earlier date, and its beginning restores another"
    with scenarios {
  with_tool(() => {
    for folder in [
      "novel", "backups/2026-03-01", "backups/2026-03-02", "backups/2026-03-03",
      "backups/2026-03-04",
    ] {
      write("{folder}/two.txt", "The end.\n")
    }

    dusk = ball_with([("Dawn came", "Dusk fell")])
    second = ball_with([("dropped", "kept")])
    third = dusk.replace("dark night", "bright day").replace("played on", "stopped")
    fourth = dusk.replace("fan", "glove")
    leak("2026-03-01", ball[..77], "")
    remove("backups/2026-03-01/one.txt")
    leak("2026-03-02", ball, second)
    leak("2026-03-03", dusk, third)
    leak("2026-03-04", fourth, fourth)

    before = all_files()
    expect run_repair() == printed(0, [
      "one.txt, 2026-03-01: missing",
      "  restored by piecing it together",
      "one.txt, 2026-03-02: edited",
      "  the edit is saved as {draft_of("83cb9213")}",
      "  restored by piecing it together",
      "one.txt, 2026-03-03: edited",
      "  the edit is saved as {draft_of("11af75bb")}",
      "  restored by piecing it together",
      "2026-03-01: repaired",
      "2026-03-02: repaired",
      "2026-03-03: repaired",
      "2026-03-04: sound",
    ])

    expect_changes(before, [
      ("backups/2026-03-01/one.txt", ball[..77]),
      ("backups/2026-03-02/one.txt", ball),
      ("backups/2026-03-03/one.txt", dusk),
      (draft_of("83cb9213"), second),
      (draft_of("11af75bb"), third),
    ])
  })
}

// These files now have these texts, and all the others are as they were.
fn expect_changes(before: Map<Text, helpers.FileState>, changes: [(Str, Str)]) {
  var (expected, after) = (copy before, all_files())
  for (path, text) in changes {
    expect after.swap_remove(path)?.text == text
    _ = expected.swap_remove(path)
  }

  expect after == expected
}

test "a version that the hunt found in a spare is mixed" with scenarios {
  with_tool(() => {
    write("novel/two.txt", "The end.\n")
    later = ball_with([("Nobody", "Everybody")])
    leak("2026-03-01", ball, ball_with([("duke", "earl")]))
    leak("2026-03-02", later, later.replace("dark", "very dark"))
    write("spare/old.txt", later)
    expect run_command("check backups --work novel --spare spare") == printed(1, [
      "one.txt, 2026-03-01: edited",
      "  can be restored by piecing it together",
      "one.txt, 2026-03-02: edited",
      "  can be restored from spare/old.txt",
      "2026-03-01: can be repaired",
      "2026-03-02: can be repaired",
    ])
  })
}

test "another stray edit isn't a version" with scenarios {
  with_tool(() => {
    later = ball_with([("picked it up", "trod on it")])
    (first, second) = (ball_with([("dropped", "kept")]), ball_with([("Dawn came", "Noon struck")]))
    write("novel/one.txt", later)
    leak("2026-03-01", ball, first)
    leak("2026-03-02", later, second)

    before = all_files()
    expect run_repair() == printed(1, [
      "one.txt, 2026-03-01: edited",
      "  the edit is saved as {draft_of("83cb9213")}",
      "  its true contents weren't found",
      "one.txt, 2026-03-02: edited",
      "  the edit is saved as {draft_of("0dbc5f56")}",
      "  restored from novel/one.txt",
      "2026-03-01: can't be repaired: one.txt",
      "2026-03-02: repaired",
    ])

    expect_changes(before, [
      ("backups/2026-03-02/one.txt", later),
      (draft_of("83cb9213"), first),
      (draft_of("0dbc5f56"), second),
    ])
  })
}

type Fate = shared | unreadable | blocked | snapshot_gone

test "a recorded version counts wherever it's found, whatever became of its own name"
    with scenarios {
  with_tool(() => {
    later = ball_with([("Nobody", "Everybody")])
    leak("d1", ball, ball_with([("duke", "earl")]))
    leak("d2", later, later)
    fate = each(Fate.all)
    match fate {
      :shared => link("backups/d2/one.txt", "novel/renamed.txt")
      :unreadable => chmod("backups/d2/one.txt", 0)
      :blocked => {
        remove("backups/d2/one.txt")
        helpers.make_folder("backups/d2/one.txt")
      }
      :snapshot_gone => remove("backups/d2")
    }

    if fate is not :shared {
      expect run_check().stdout.lines().has("d1: can't be repaired: one.txt")
      write("novel/whole book", "{later}The sequel.\n")
    }

    expect run_check().stdout.lines().has("d1: can be repaired")
  })
}

test "the file in the working folder is a version" with scenarios {
  with_tool(() => {
    edited = ball_with([("dark night", "bright day"), ("The band played on.\n", "")])
    write("novel/one.txt", "{ball_with([("fan", "glove")])}The end.")
    leak("2026-03-01", ball, edited)

    before = all_files()
    expect run_repair() == printed(0, [
      "one.txt, 2026-03-01: edited",
      "  the edit is saved as {draft_of("8adb3fde")}",
      "  restored by piecing it together",
      "2026-03-01: repaired",
    ])

    expect_changes(before, [("backups/2026-03-01/one.txt", ball), (draft_of("8adb3fde"), edited)])
    expect run_check() == printed(0, ["2026-03-01: sound"])
  })
}

test "the file in a snapshot that can't be checked is a version" with scenarios {
  with_tool(() => {
    write("novel/two.txt", "The end.\n")
    write("backups/2026-03-01/one.txt", ball_with([("Nobody", "Everybody")]))
    write("backups/2026-03-01.sums", "")
    leak("2026-03-02", ball, ball_with([("The duke arrived.\n", "")]))
    expect run_check() == printed(1, [
      "one.txt, 2026-03-02: edited",
      "  can be restored by piecing it together",
      "2026-03-01: can't be checked: its record is damaged",
      "2026-03-02: can be repaired",
    ])
  })
}

// Every other line is as `even_line` gives it.
fn numbered(word: Str, count: Int, even_line: fn(Int) -> Text) -> Text {
  List.filled_by(count, n => if n % 2 == 0 { "{even_line(n)}\n" } else { "{word} {n}.\n" }).join("")
}

test "a version is mixed if it differs in 16 places, but not in 17" with scenarios {
  with_tool(() => {
    chapters = [("sixteen.txt", "Scene", 32), ("seventeen.txt", "Letter", 34)]
    for (path, word, count) in chapters {
      write("backups/2026-03-01/{path}", numbered(word, count, n => "{word} {n}."))
    }

    helpers.record(["2026-03-01"])
    for (path, word, count) in chapters {
      write("novel/{path}", numbered(word, count, n => if n % 4 == 2 {
        "{word} {n}, revised."
      } else {
        "{word} {n}."
      }))

      write("backups/2026-03-01/{path}", numbered(word, count, n => if n % 4 == 0 {
        "Stray {n}{"!".repeat(n / 2)}"
      } else {
        "{word} {n}."
      }))
    }

    expect run_check() == printed(1, [
      "seventeen.txt, 2026-03-01: edited",
      "  its true contents weren't found",
      "sixteen.txt, 2026-03-01: edited",
      "  can be restored by piecing it together",
      "2026-03-01: can't be repaired: seventeen.txt",
    ])
  })
}

table Home       | path: Str            | is_version: Bool {
  working_folder | "novel/one.txt"      | true
  no_record      | "backups/d3/one.txt" | true
  another_path   | "novel/old/one.txt"  | false
  spare          | "spare/one.txt"      | false
  not_in_record  | "backups/d2/one.txt" | false
}

test "a file is a version by its path, even if it has other names" with scenarios {
  with_tool(() => {
    leak("d1", ball, ball_with([("duke", "earl")]))
    write("backups/d2/a link", ball_with([("Nobody", "Everybody")]))
    helpers.record(["d2"])
    helpers.make_folder("spare")
    home = each(Home.all)
    link("backups/d2/a link", home.path)
    lines = run_command("check backups --work novel --spare spare").stdout.lines()
    expect lines.has("d1: can be repaired") == home.is_version
  })
}

test "a version that can't be read is named and passed over" with scenarios {
  with_tool(() => {
    leak("d1", ball, ball_with([("duke", "earl")]))
    write("novel/one.txt", each("short", "{ball}and longer"))
    chmod("novel/one.txt", 0)
    write("backups/d2/one.txt", ball_with([("Nobody", "Everybody")]))
    expect run_check().stdout.lines()[1..4] == [
      "  can be restored by piecing it together",
      "couldn't search novel/one.txt: access is denied",
      "d1: can be repaired",
    ]
  })
}

type Role = edited | working_version | recorded_version | truth

test "no text of over 100,000 bytes takes part in a mix" with scenarios {
  with_tool(() => {
    (role, size) = (each(Role.all), each(100_000, 100_001))
    (first, last) = match role {
      :edited => (("a", "!".repeat(size - 5)), ("c", "C"))
      :working_version | :recorded_version => (("a", "A"), ("c", "!".repeat(size - 5)))
      :truth => (("a".repeat(50_000), "A"), ("c".repeat(size - 50_004), "C"))
    }

    leak("d1", "{first.0}\nb\n{last.0}\n", "{first.1}\nb\n{last.0}\n")
    version = "{first.0}\nb\n{last.1}\n"
    if role is :recorded_version {
      leak("d2", version, version)
    } else {
      write("novel/one.txt", version)
    }

    expect run_check().stdout.lines().has("d1: can be repaired") == (size == 100_000)
  })
}

test "a draft that one repair saves doesn't let the next find more" with scenarios {
  with_tool(() => {
    // She once revised this draft, backed it up and removed it.
    stray = ball_with([("dropped", "kept")])
    backed_up = draft_of("83cb9213").replace("novel/", "backups/d1/")
    write(backed_up, ball)
    leak("d1", "lost", stray)
    write(backed_up, ball_with([("Dawn", "Dusk")]))

    first = run_repair()
    expect text_of(draft_of("83cb9213")) == stray
    expect run_repair() == first
  })
}
