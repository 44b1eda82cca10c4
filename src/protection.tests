// Making the snapshots' files read-only, with `repair --protect`.
import system { FileTime }
import server/scenarios { CommandResult, main_host, run_command }
import ./helpers {
  all_files, back_up, bright_day, chmod, dark_night, dawn, duke, link, mode_of, printed, remove,
  run_check, run_protect, run_repair, text_of, with_tool, write,
}

test "only --protect protects, and a second run has nothing to count" with scenarios {
  with_tool(() => {
    for folder in ["novel", "backups/2026-03-01"] { write("{folder}/one.txt", dark_night) }
    helpers.record(["2026-03-01"])
    expect run_repair() == printed(0, ["2026-03-01: sound"])
    expect mode_of("backups/2026-03-01/one.txt") == 0o644

    for last_line in ["protected 1 file", "protected 0 files"] {
      expect run_protect() == printed(0, ["2026-03-01: sound", last_line])
      expect mode_of("backups/2026-03-01/one.txt") == 0o444
    }
  })
}

test "restored files are protected, and are then sound" with scenarios {
  with_tool(() => {
    for date in ["2026-03-01", "2026-03-02"] { write("backups/{date}/one.txt", dark_night) }
    for folder in ["novel", "backups/2026-03-02"] { write("{folder}/part/three.txt", duke) }
    write("backups/2026-03-02/two.txt", dawn)
    helpers.record(["2026-03-01", "2026-03-02"])
    write("backups/2026-03-02/one.txt", bright_day)
    write("backups/2026-03-02/two.txt", "Dawn never came.\n")
    remove("backups/2026-03-02/part")

    expect run_protect() == printed(0, [
      "one.txt, 2026-03-02: edited",
      "  the edit is saved as novel/recovered-drafts/one (stray edit a6d166d7).txt",
      "  restored by linking to backups/2026-03-01/one.txt",
      "part/three.txt, 2026-03-02: missing",
      "  restored from novel/part/three.txt",
      "two.txt, 2026-03-02: edited",
      "  the edit is saved as novel/recovered-drafts/two (stray edit 55f55d27).txt",
      "  restored by piecing it together",
      "2026-03-01: sound",
      "2026-03-02: repaired",
      "protected 4 files",
    ])

    for path, _ in all_files() {
      is_in_snapshot = path.starts_with("backups/") and not path.ends_with(".sums")
      expect mode_of(path) == if is_in_snapshot { 0o444 } else { 0o644 }
    }

    expect run_check() == printed(0, ["2026-03-01: sound", "2026-03-02: sound"])
  })
}

test "lost and unrecorded files are protected, but not a date that can't be checked"
    with scenarios {
  with_tool(() => {
    write("novel/four.txt", "The end.\n")
    write("backups/2026-03-01/one.txt", dark_night)
    write("backups/2026-03-01/two.txt", dawn)
    write("backups/2026-03-01/three.txt", duke)
    helpers.record(["2026-03-01"])
    write("backups/2026-03-01/one.txt", bright_day)
    remove("backups/2026-03-01/three.txt")
    write("backups/2026-03-01/new.txt", "A new idea.\n")
    write("backups/2026-03-02/four.txt", "The end, at last.\n")

    expect run_protect() == printed(1, [
      "new.txt, 2026-03-01: not in the record",
      "one.txt, 2026-03-01: edited",
      "  the edit is saved as novel/recovered-drafts/one (stray edit a6d166d7).txt",
      "  its true contents weren't found",
      "three.txt, 2026-03-01: missing",
      "  its true contents weren't found",
      "2026-03-01: can't be repaired: one.txt, three.txt",
      "2026-03-02: can't be checked: backups/2026-03-02.sums: no such file or folder",
      "protected 3 files",
    ])

    for name in ["new", "one", "two"] { expect mode_of("backups/2026-03-01/{name}.txt") == 0o444 }
    expect mode_of("backups/2026-03-02/four.txt") == 0o644
  })
}

test "check and record refuse --protect" with scenarios {
  with_tool(() => {
    back_up("one", "true", ["d1"])
    run = run_command("{each("check backups --work novel", "record backups d1")} --protect")
    expect run.exit_code == 2 and run.stdout.is_empty() and run.stderr.contains("--protect")
    expect mode_of("backups/d1/one") == 0o644 and text_of("backups/d1.sums") is none
  })
}

test "--protect may be given twice" with scenarios {
  with_tool(() => {
    back_up("one", "true", ["d1"])
    helpers.record(["d1"])
    expect run_command("repair backups --protect --work novel --protect")
      == printed(0, ["d1: sound", "protected 1 file"])
  })
}

test "a file loses its write permissions and nothing else, and each name counts" with scenarios {
  (before, after) = each((0o750, 0o550), (0o666, 0o444), (0o460, 0o440), (0o6402, 0o6400))
  with_tool(() => {
    back_up("book/one", "true", ["d1", "d2"])
    link("backups/d1/book/one", "backups/d1/twin")
    write("novel/two", "mine")
    helpers.symlink("../../novel/two", "backups/d1/shortcut")
    helpers.record(["d1", "d2"])
    helpers.chown("backups", helpers.novelist)
    chmod("backups/d1/twin", before)
    helpers.set_modified_time("backups/d1/twin", FileTime.from_seconds(1000))

    files = all_files()
    expect run_protect() == printed(0, ["d1: sound", "d2: sound", "protected 3 files"])
    expect all_files() == files and helpers.not_owned_by(helpers.novelist, "backups") == []
    expect mode_of("backups/d2/book/one") == after and mode_of("novel/two") == 0o644
    expect helpers.modified_time_of("backups/d2/book/one") == FileTime.from_seconds(1000)
    for folder in ["backups", "backups/d1", "backups/d1/book"] { expect mode_of(folder) == 0o755 }
  })
}

test "a file that can't be read is protected, and a folder that can't be listed is named"
    with scenarios {
  with_tool(() => {
    for path in ["book/one", "diary", "two"] { back_up(path, path, ["d1"]) }
    helpers.record(["d1"])
    chmod("backups/d1/book", 0)
    chmod("backups/d1/diary", 0o200)
    expect run_protect().stdout.lines().last_items(3) == [
      "d1: can't be repaired: book/one, diary, book",
      "couldn't protect backups/d1/book: access is denied",
      "protected 2 files",
    ]
    expect mode_of("backups/d1/diary") == 0 and mode_of("backups/d1/two") == 0o444
  })
}

test "a disk that ignores permissions isn't said to have protected anything" with scenarios {
  with_tool(() => {
    main_host().edit_disk(disk => { disk.fixed_mode = 0o755 })
    back_up("one", "true", ["d1"])
    helpers.record(["d1"])
    expect run_protect() == printed(1, [
      "d1: sound",
      "couldn't protect backups/d1/one: it's still writable",
      "protected 0 files",
    ])
  })
}

test "a protected snapshot is repaired as before, and its drafts are writable" with scenarios {
  with_tool(() => {
    main_host().edit_disk(disk => { disk.supports_swaps = each(true, false) })
    for path in ["one", "two"] { back_up(path, path, ["d1", "d2"]) }
    helpers.record(["d1", "d2"])
    expect run_protect().exit_code == 0

    main_host().edit_disk(disk => { disk.ignores_modes = true })
    write("backups/d1/one", "one, as root")
    main_host().edit_disk(disk => { disk.ignores_modes = false })
    remove("backups/d2/two")

    expect run_repair().exit_code == 0
    for path in ["one", "two"] {
      expect text_of("backups/d2/{path}") == path and mode_of("backups/d2/{path}") == 0o444
      expect helpers.inode_of("backups/d1/{path}") == helpers.inode_of("backups/d2/{path}")
    }

    expect all_files().keys().filter(path => path.starts_with("novel/")).map(mode_of) == [0o644]
  })
}

fn linked_elsewhere(path: Str) -> Text {
  "couldn't protect {path}: it has a hard link that wasn't found in a checked snapshot"
}

table Bystander   | path: Str {
  spare           | "stick/one"
  record          | "backups/d1.sums"
  unrecorded_date | "backups/d3/one"
  damaged_date    | "backups/d4/one"
  hidden_folder   | "backups/.trash/one"
  unnamed_folder  | "documents/one"
}

test "nothing else of hers becomes read-only through a hard link" with scenarios {
  bystander = each(Bystander.all)
  with_tool(() => {
    helpers.make_folder("stick")
    back_up("two", "true", ["d1", "d2"])
    helpers.record(["d1", "d2"])
    if bystander is not :record { write(bystander.path, "mine") }
    if bystander is :damaged_date { write("backups/d4.sums", "unleak-record 0\n") }
    for date in ["d1", "d2"] { link(bystander.path, "backups/{date}/one") }

    files = all_files()
    run = run_command("repair backups --work novel --spare stick --protect")
    expect run.exit_code == 1
      and run.stdout.lines().last_items(3).map(line => Text(line)) == [
        linked_elsewhere("backups/d1/one"),
        linked_elsewhere("backups/d2/one"),
        "protected 2 files",
      ]
    expect mode_of(bystander.path) == 0o644 and mode_of("backups/d2/two") == 0o444
    expect all_files() == files

    // Once it's read-only there's nothing to tell her.
    chmod(bystander.path, 0o444)
    expect run_protect().stdout.lines().filter(line => line.contains("protect"))
      == ["protected 0 files"]
  })
}

test "a working file stays writable, even if a snapshot couldn't be separated from it"
    with scenarios {
  with_tool(() => {
    back_up("one", "true", ["d1", "d2"])
    link("backups/d1/one", "novel/one")
    helpers.record(["d1", "d2"])
    chmod("backups/d1", 0o555)
    expect run_protect().stdout.lines().last_items(4).map(line => Text(line)) == [
      "d1: can't be repaired: one",
      "d2: repaired",
      linked_elsewhere("backups/d1/one"),
      "protected 1 file",
    ]
    expect mode_of("novel/one") == 0o644 and mode_of("backups/d2/one") == 0o444

    chmod("backups/d1", 0o755)
    expect run_protect().exit_code == 0
    expect mode_of("novel/one") == 0o644 and mode_of("backups/d1/one") == 0o444
  })
}

// Backs up the novel as `cp -al` does.
fn link_and_record(date: Str) {
  for name in ["one.txt", "two.txt"] { link("novel/{name}", "backups/{date}/{name}") }
  helpers.record([date])
}

test "a protected backup shares its unchanged files with the day before" with scenarios {
  (mode, option, last_lines, new_mode) = each(
    (0o644, " --protect", "protected 1 file\n", 0o444),
    (0o600, " --protect", "protected 2 files\n", 0o400),
    (0o644, "", "", 0o644),
  )

  with_tool(() => {
    write("novel/one.txt", dark_night)
    write("novel/two.txt", duke)
    link_and_record("d1")
    expect run_protect().exit_code == 0

    remove("novel/two.txt")
    write("novel/two.txt", dawn)
    chmod("novel/one.txt", mode)
    link_and_record("d2")
    lines = printed(0, [
      "one.txt, d2: shared with the working folder",
      "  separated from the working folder",
      "two.txt, d2: shared with the working folder",
      "  separated from the working folder",
      "d1: sound",
      "d2: repaired",
    ])
    expect run_command("repair backups --work novel{option}")
      == CommandResult { stdout: lines.stdout + last_lines }

    is_joined = helpers.inode_of("backups/d1/one.txt") == helpers.inode_of("backups/d2/one.txt")
    expect is_joined == (new_mode == 0o444) and mode_of("backups/d2/one.txt") == new_mode
    expect mode_of("backups/d2/two.txt") == if option.is_empty() { 0o644 } else { 0o444 }
    expect mode_of("novel/one.txt") == mode and mode_of("novel/two.txt") == 0o644

    files = all_files()
    for name in ["one.txt", "two.txt"] {
      expect mode_of("backups/d1/{name}") == 0o444
      expect files.count((_, file) => file.inode == files["novel/{name}"].inode) == 1
    }
  })
}

table Mode  | bits: Int | protected: Int {
  usual     | 0o644     | 0o444
  for_group | 0o664     | 0o444
  read_only | 0o444     | 0o444
  private   | 0o600     | 0o400
  runnable  | 0o755     | 0o555
}

// What her chapter is like on one day, and whether she leaves that day's repair until later.
data Day { is_revised: Bool, mode: Mode, is_roots: Bool, skips_repair: Bool }
type Days = List<Day> where it.size <= 6

fn Day.text(self) -> Str {
  if @is_revised { bright_day } else { dark_night }
}

fn Day.looks(self) -> (Bool, Int, Bool) { (@is_revised, @mode.protected, @is_roots) }

test "each day's file is as it was that day, and joins any protected one that's just like it" (
  days: Days,
) with scenarios {
  set_time_limit(120s)
  with_tool(() => {
    var protected_count = 0
    for today, day in days {
      working = "novel/{today}"
      write(working, day.text())
      if not day.is_roots { helpers.chown(working, helpers.novelist) }
      chmod(working, day.mode.bits)
      link(working, "backups/d{today}/one")
      helpers.record(["d{today}"])
      if day.skips_repair { continue }

      expect run_protect().exit_code == 0 and mode_of(working) == day.mode.bits
      for at in protected_count..=today {
        path = "backups/d{at}/one"
        expect text_of(path) == days[at].text() and mode_of(path) == days[at].mode.protected
        expect helpers.not_owned_by(helpers.novelist, path).is_empty() != days[at].is_roots

        alike =
          List.filled_by(protected_count, n => n).filter(n => days[n].looks() == days[at].looks())
        expect alike.is_empty()
          or alike.any(n => helpers.inode_of("backups/d{n}/one") == helpers.inode_of(path))
      }

      protected_count = today + 1
    }
  })
}
