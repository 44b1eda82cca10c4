// These tests run the real main on a simulated machine.
import system { FileTime }
import server/scenarios { CommandResult, run_command }
import ./fingerprint
import ./helpers {
  all_files, back_up, chmod, draft_texts, inode_of, link, printed, remove, text_of, write,
}
import ./main as program

fn with_tool(scene: fn()) { scenarios.run(program.main, autostart: false, scene) }

fn run_check() -> CommandResult { run_command("check backups --work novel") }

fn run_repair() -> CommandResult { run_command("repair backups --work novel") }

// Records one.txt at this date, and then edits it.
fn leak(date: Str, truth: Str, edited: Str) {
  helpers.make_folder("novel")
  write("backups/{date}/one.txt", truth)
  helpers.record([date])
  write("backups/{date}/one.txt", edited)
}

test "an insertion in the middle of a line can be taken out" with scenarios {
  with_tool(() => {
    write("novel/two.txt", "Dawn came.\n")
    leak(
      "2026-03-01",
      "It was a dark night.\nThe duke arrived.\n",
      "It was a dark and stormy night.\nThe duke arrived.\n",
    )

    before = all_files()
    expect run_check() == printed(1, [
      "one.txt, 2026-03-01: edited",
      "  can be restored by piecing it together",
      "2026-03-01: can be repaired",
    ])
    expect all_files() == before
  })
}

test "any name gets a pieced text or its beginning, with the usual links and permissions"
    with scenarios {
  with_tool(() => {
    back_up("one", "a dark night", ["d1", "d2"])
    back_up("copy", "a dark night", ["d1"])
    back_up("start", "a dark ni", ["d1"])
    helpers.record(["d1", "d2"])
    for path in ["copy", "start"] { remove("backups/d1/{path}") }
    link("backups/d1/one", "work/one")
    write("work/one", "a very dark night")
    chmod("work/one", 0o600)
    helpers.set_modified_time("work/one", FileTime.from_seconds(1000))

    expect run_command("repair backups --work work") == printed(0, [
      "copy, d1: missing",
      "  restored by piecing it together",
      "one, d1 to d2 (2 dates): edited, and shared with the working folder",
      "  the edit is saved as work/recovered-drafts/one (stray edit "
        + "{fingerprint.of_bytes("a very dark night").hex()[..8]})",
      "  restored by piecing it together",
      "start, d1: missing",
      "  restored by piecing it together",
      "d1: repaired",
      "d2: repaired",
    ])

    expect draft_texts() == ["a very dark night"] and text_of("work/one") == "a very dark night"
    expect inode_of("backups/d1/one") == inode_of("backups/d2/one")
    for (path, text) in [
      ("one", "a dark night"),
      ("copy", "a dark night"),
      ("start", "a dark ni"),
    ] {
      expect text_of("backups/d1/{path}") == text
      expect helpers.mode_of("backups/d1/{path}") == 0o600
      modified = helpers.modified_time_of("backups/d1/{path}") else panic("it was restored")
      expect helpers.modified_time_of("backups/d2.sums") is some(recorded) and modified >= recorded
    }
  })
}

test "an edited text isn't pieced into another name's contents" with scenarios {
  with_tool(() => {
    leak("d1", "a dark night", "gone")
    leak("d2", "a bright day", "a very dark night")
    expect run_check().stdout.lines().last_items(2)
      == ["d1: can't be repaired: one.txt", "d2: can't be repaired: one.txt"]
  })
}

test "an insertion is only taken out of a text of up to 100,000 bytes" with scenarios {
  with_tool(() => {
    (size, verdict) = each((100_000, "can be repaired"), (100_001, "can't be repaired: one.txt"))
    leak("d1", "The end.", "The {"!".repeat(size - 8)}end.")
    expect run_check().stdout.lines().last() == "d1: {verdict}"
  })
}

const ball = """
  It was a dark night.
  The duke arrived.
  She dropped her fan.
  He picked it up.
  The band played on.
  Nobody spoke.
  Dawn came.

  """

// The text of `ball`, with each of these changes.
fn ball_with(changes: [(Str, Str)]) -> Text {
  var text = copy ball
  for (from, to) in changes { text = text.replace(from, to) }
  text
}

fn draft_of(label: Str) -> Text { "novel/recovered-drafts/one (stray edit {label}).txt" }

test "a pieced text is a version for an earlier date, and its beginning restores another"
    with scenarios {
  with_tool(() => {
    for folder in [
      "novel", "backups/2026-03-01", "backups/2026-03-02", "backups/2026-03-03",
      "backups/2026-03-04",
    ] {
      write("{folder}/two.txt", "The end.\n")
    }

    dusk = ball_with([("Dawn came", "Dusk fell")])
    second = ball_with([("dropped", "kept")])
    third = dusk.replace("dark night", "bright day").replace("played on", "stopped")
    fourth = dusk.replace("fan", "glove")
    leak("2026-03-01", ball[..77], "")
    remove("backups/2026-03-01/one.txt")
    leak("2026-03-02", ball, second)
    leak("2026-03-03", dusk, third)
    leak("2026-03-04", fourth, fourth)

    before = all_files()
    expect run_repair() == printed(0, [
      "one.txt, 2026-03-01: missing",
      "  restored by piecing it together",
      "one.txt, 2026-03-02: edited",
      "  the edit is saved as {draft_of("83cb9213")}",
      "  restored by piecing it together",
      "one.txt, 2026-03-03: edited",
      "  the edit is saved as {draft_of("11af75bb")}",
      "  restored by piecing it together",
      "2026-03-01: repaired",
      "2026-03-02: repaired",
      "2026-03-03: repaired",
      "2026-03-04: sound",
    ])

    expect_changes(before, [
      ("backups/2026-03-01/one.txt", ball[..77]),
      ("backups/2026-03-02/one.txt", ball),
      ("backups/2026-03-03/one.txt", dusk),
      (draft_of("83cb9213"), second),
      (draft_of("11af75bb"), third),
    ])
  })
}

// These files now have these texts, and all the others are as they were.
fn expect_changes(before: Map<Text, helpers.FileState>, changes: [(Str, Str)]) {
  var (expected, after) = (copy before, all_files())
  for (path, text) in changes {
    expect after.swap_remove(path)?.text == text
    _ = expected.swap_remove(path)
  }

  expect after == expected
}

test "a version that the hunt found in a spare is mixed" with scenarios {
  with_tool(() => {
    write("novel/two.txt", "The end.\n")
    later = ball_with([("Nobody", "Everybody")])
    leak("2026-03-01", ball, ball_with([("duke", "earl")]))
    leak("2026-03-02", later, later.replace("dark", "very dark"))
    write("spare/old.txt", later)
    expect run_command("check backups --work novel --spare spare") == printed(1, [
      "one.txt, 2026-03-01: edited",
      "  can be restored by piecing it together",
      "one.txt, 2026-03-02: edited",
      "  can be restored from spare/old.txt",
      "2026-03-01: can be repaired",
      "2026-03-02: can be repaired",
    ])
  })
}

test "another stray edit isn't a version" with scenarios {
  with_tool(() => {
    later = ball_with([("picked it up", "trod on it")])
    (first, second) = (ball_with([("dropped", "kept")]), ball_with([("Dawn came", "Noon struck")]))
    write("novel/one.txt", later)
    leak("2026-03-01", ball, first)
    leak("2026-03-02", later, second)

    before = all_files()
    expect run_repair() == printed(1, [
      "one.txt, 2026-03-01: edited",
      "  the edit is saved as {draft_of("83cb9213")}",
      "  its true contents weren't found",
      "one.txt, 2026-03-02: edited",
      "  the edit is saved as {draft_of("0dbc5f56")}",
      "  restored from novel/one.txt",
      "2026-03-01: can't be repaired: one.txt",
      "2026-03-02: repaired",
    ])

    expect_changes(before, [
      ("backups/2026-03-02/one.txt", later),
      (draft_of("83cb9213"), first),
      (draft_of("0dbc5f56"), second),
    ])
  })
}

type Fate = shared | unreadable | blocked | snapshot_gone

test "a recorded version counts wherever it's found, whatever became of its own name"
    with scenarios {
  with_tool(() => {
    later = ball_with([("Nobody", "Everybody")])
    leak("d1", ball, ball_with([("duke", "earl")]))
    leak("d2", later, later)
    fate = each(Fate.all)
    match fate {
      :shared => link("backups/d2/one.txt", "novel/renamed.txt")
      :unreadable => chmod("backups/d2/one.txt", 0)
      :blocked => {
        remove("backups/d2/one.txt")
        helpers.make_folder("backups/d2/one.txt")
      }
      :snapshot_gone => remove("backups/d2")
    }

    if fate is not :shared {
      expect run_check().stdout.lines().has("d1: can't be repaired: one.txt")
      write("novel/whole book", "{later}The sequel.\n")
    }

    expect run_check().stdout.lines().has("d1: can be repaired")
  })
}
