// The command line, and the folders that a run refuses to start with.
import server/scenarios { run_command }
import ./helpers {
  back_up, chmod, dark_night, duke, header, label, line_one, line_two, make_folder, printed,
  refusal, run_check, with_tool, write,
}

test "the backups may be inside the working folder, but not the other way round" with scenarios {
  with_tool(() => {
    back_up("one.txt", "first", ["d1"])
    helpers.record(["d1"])
    expect run_command("check backups --work .") == printed(0, ["d1: sound"])
    expect run_command("check backups --work {each("backups", "backups/d1")}")
      == refusal("the working folder can't be inside the backups")
  })
}

test "check refuses to guess about what it can't see" with scenarios {
  with_tool(() => {
    make_folder("backups")
    write("novel/locked/one.txt", "first")
    expect run_check() == refusal("backups has no snapshots")

    back_up("one.txt", "first", ["d1"])
    chmod("novel/locked", 0)
    expect run_check() == refusal("novel/locked: access is denied")
  })
}

test "a slash after a folder's name makes no difference" with scenarios {
  with_tool(() => {
    back_up("one", "true", ["d1"])
    helpers.record(["d1"])
    write("backups/d1/one", "true story")
    expect run_command("repair backups/ --work novel/").stdout.lines()[1..3] == [
      "  the edit is saved as novel/recovered-drafts/one {label("true story")}",
      "  restored from the beginning of backups/d1/one",
    ]
  })
}

test "--work is refused if it's given twice, and --spare adds up" with scenarios {
  with_tool(() => {
    write("novel/four.txt", "The end.\n")
    write("other/old.txt", dark_night)
    write("drive/old.txt", duke)
    write("backups/2026-03-01/one.txt", "It was a bright day.\n")
    write("backups/2026-03-01.sums", "{header}{line_one}{line_two}")

    before = helpers.all_files()
    options = each("--work novel --work other", "--work=novel --work novel")
    run = run_command("{each("check", "repair")} backups {options}")
    expect run.exit_code == 2 and run.stdout.is_empty() and run.stderr.contains("--work")

    expect run_command("check backups --spare other --work novel --spare drive") == printed(1, [
      "one.txt, 2026-03-01: edited",
      "  can be restored from other/old.txt",
      "two.txt, 2026-03-01: missing",
      "  can be restored from drive/old.txt",
      "2026-03-01: can be repaired",
    ])
    expect helpers.all_files() == before
  })
}
