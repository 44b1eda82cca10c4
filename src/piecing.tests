// These tests run the real main on a simulated machine.
import system { FileTime }
import server/scenarios { CommandResult, run_command }
import ./fingerprint
import ./helpers {
  all_files, back_up, chmod, draft_texts, inode_of, link, printed, remove, text_of, write,
}
import ./main as program

fn with_tool(scene: fn()) { scenarios.run(program.main, autostart: false, scene) }

fn run_check() -> CommandResult { run_command("check backups --work novel") }

fn run_repair() -> CommandResult { run_command("repair backups --work novel") }

// Records one.txt at this date, and then edits it.
fn leak(date: Str, truth: Str, edited: Str) {
  helpers.make_folder("novel")
  write("backups/{date}/one.txt", truth)
  helpers.record([date])
  write("backups/{date}/one.txt", edited)
}

test "an insertion in the middle of a line can be taken out" with scenarios {
  with_tool(() => {
    write("novel/two.txt", "Dawn came.\n")
    leak(
      "2026-03-01",
      "It was a dark night.\nThe duke arrived.\n",
      "It was a dark and stormy night.\nThe duke arrived.\n",
    )

    before = all_files()
    expect run_check() == printed(1, [
      "one.txt, 2026-03-01: edited",
      "  can be restored by piecing it together",
      "2026-03-01: can be repaired",
    ])
    expect all_files() == before
  })
}

test "any name gets a pieced text or its beginning, with the usual links and permissions"
    with scenarios {
  with_tool(() => {
    back_up("one", "a dark night", ["d1", "d2"])
    back_up("copy", "a dark night", ["d1"])
    back_up("start", "a dark ni", ["d1"])
    helpers.record(["d1", "d2"])
    for path in ["copy", "start"] { remove("backups/d1/{path}") }
    link("backups/d1/one", "work/one")
    write("work/one", "a very dark night")
    chmod("work/one", 0o600)
    helpers.set_modified_time("work/one", FileTime.from_seconds(1000))

    expect run_command("repair backups --work work") == printed(0, [
      "copy, d1: missing",
      "  restored by piecing it together",
      "one, d1 to d2 (2 dates): edited, and shared with the working folder",
      "  the edit is saved as work/recovered-drafts/one (stray edit "
        + "{fingerprint.of_bytes("a very dark night").hex()[..8]})",
      "  restored by piecing it together",
      "start, d1: missing",
      "  restored by piecing it together",
      "d1: repaired",
      "d2: repaired",
    ])

    expect draft_texts() == ["a very dark night"] and text_of("work/one") == "a very dark night"
    expect inode_of("backups/d1/one") == inode_of("backups/d2/one")
    for (path, text) in [
      ("one", "a dark night"),
      ("copy", "a dark night"),
      ("start", "a dark ni"),
    ] {
      expect text_of("backups/d1/{path}") == text
      expect helpers.mode_of("backups/d1/{path}") == 0o600
      modified = helpers.modified_time_of("backups/d1/{path}") else panic("it was restored")
      expect helpers.modified_time_of("backups/d2.sums") is some(recorded) and modified >= recorded
    }
  })
}

test "an edited text isn't pieced into another name's contents" with scenarios {
  with_tool(() => {
    leak("d1", "a dark night", "gone")
    leak("d2", "a bright day", "a very dark night")
    expect run_check().stdout.lines().last_items(2)
      == ["d1: can't be repaired: one.txt", "d2: can't be repaired: one.txt"]
  })
}

test "an insertion is only taken out of a text of up to 100,000 bytes" with scenarios {
  with_tool(() => {
    (size, verdict) = each((100_000, "can be repaired"), (100_001, "can't be repaired: one.txt"))
    leak("d1", "The end.", "The {"!".repeat(size - 8)}end.")
    expect run_check().stdout.lines().last() == "d1: {verdict}"
  })
}
