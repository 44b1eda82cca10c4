// These tests run the real main on a simulated machine, after a repair that was interrupted.
import server/scenarios { CommandResult, run_command }
import ./helpers { all_files, chmod, inode_of, printed, remove, text_of, write }
import ./main as program

fn with_tool(scene: fn()) { scenarios.run(program.main, autostart: false, scene) }

fn run_check() -> CommandResult { run_command("check backups --work novel") }

fn run_repair() -> CommandResult { run_command("repair backups --work novel") }

const dark_night = "It was a dark night.\n"
const bright_day = "It was a bright day.\n"
const duke = "The duke arrived.\n"
const the_end = "The end.\n"

const one = "backups/2026-03-01/one.txt"
const draft = "novel/recovered-drafts/one (stray edit a6d166d7).txt"

// The true text of one.txt is only at this path.
fn leave_only_copy(path: Str = "backups/.unleak/new-1") {
  write("novel/one.txt", "Night fell.\n")
  write(one, dark_night)
  helpers.record(["2026-03-01"])
  write(one, bright_day)
  write(path, dark_night)
}

test "a date is restored from what an interrupted repair left" with scenarios {
  with_tool(() => {
    leave_only_copy()
    before = all_files()
    expect run_check() == printed(1, [
      "one.txt, 2026-03-01: edited",
      "  can be restored from backups/.unleak/new-1",
      "2026-03-01: can be repaired",
    ])
    expect all_files() == before

    expect run_repair() == printed(0, [
      "one.txt, 2026-03-01: edited",
      "  the edit is saved as {draft}",
      "  restored from backups/.unleak/new-1",
      "2026-03-01: repaired",
    ])
    expect text_of(one) == dark_night and text_of(draft) == bright_day
    expect inode_of("backups/.unleak") is none
    expect run_check() == printed(0, ["2026-03-01: sound"])
  })
}

test "leftovers are searched last, and go by their contents and not their names" with scenarios {
  with_tool(() => {
    for (name, text) in [("four", the_end), ("three", "Dawn came.\n"), ("two", duke)] {
      write("backups/2026-03-01/{name}.txt", text)
    }

    leave_only_copy("backups/.unleak/new-2")
    for name in ["four", "three", "two"] { remove("backups/2026-03-01/{name}.txt") }
    write("novel/four.txt", the_end)
    write("backups/.unleak/new-1", duke)
    write("backups/.unleak/new-3", "Dawn ca")
    write("backups/.unleak/new-4", the_end)

    expect run_repair() == printed(1, [
      "four.txt, 2026-03-01: missing",
      "  restored from novel/four.txt",
      "one.txt, 2026-03-01: edited",
      "  the edit is saved as {draft}",
      "  restored from backups/.unleak/new-2",
      "three.txt, 2026-03-01: missing",
      "  its true contents weren't found",
      "two.txt, 2026-03-01: missing",
      "  restored from backups/.unleak/new-1",
      "2026-03-01: can't be repaired: three.txt",
    ])

    for (name, text) in [("four", the_end), ("one", dark_night), ("two", duke)] {
      expect text_of("backups/2026-03-01/{name}.txt") == text
    }

    expect text_of(draft) == bright_day and inode_of("backups/.unleak") is none
  })
}

test "the only copy outlasts repairs that fail, and doesn't multiply" with scenarios {
  with_tool(() => {
    leave_only_copy()
    chmod("backups/2026-03-01", 0o555)
    for _ in 0..3 {
      run = run_repair()
      expect run.exit_code == 1
      expect run.stdout.lines().last() == "2026-03-01: can't be repaired: one.txt"
      expect all_files().count((_, file) => file.text == dark_night) == 1
    }

    chmod("backups/2026-03-01", 0o755)
    run = run_repair()
    expect run.exit_code == 0 and run.stdout.lines().last() == "2026-03-01: repaired"
    expect text_of(one) == dark_night and inode_of("backups/.unleak") is none
  })
}
