// These tests run the real main on a simulated machine.
import server/scenarios { CommandResult, run_command }
import ./fingerprint
import ./helpers { back_up, chmod, link, make_folder, printed, remove, symlink, text_of, write }

fn with_tool(scene: fn()) { scenarios.run(main, autostart: false, scene) }

fn refusal(message: Str) -> CommandResult {
  CommandResult { exit_code: 2, stderr: "unleak: {message}\n" }
}

test "record lists a snapshot's regular files" with scenarios {
  with_tool(() => {
    write("backups/jan/book/one.txt", "abc")
    link("backups/jan/book/one.txt", "backups/jan/copy.txt")
    symlink("copy.txt", "backups/jan/shortcut")
    expect run_command("record backups jan/") == CommandResult { stdout: "jan: recorded 2 files\n" }

    abc = fingerprint.of_bytes("abc").hex()
    expect text_of("backups/jan.sums") == "{abc} 3 book/one.txt\n{abc} 3 copy.txt\n"
  })
}

test "record never replaces a record" with scenarios {
  with_tool(() => {
    write("backups/jan/one.txt", "true")
    helpers.record(["jan"])
    before = text_of("backups/jan.sums")
    write("backups/jan/one.txt", "edited")
    expect run_command("record backups jan") == refusal("backups/jan.sums: it already exists")
    expect text_of("backups/jan.sums") == before
  })
}

test "record takes only a snapshot" with scenarios {
  with_tool(() => {
    make_folder("backups/jan/book")
    symlink("jan", "backups/latest")
    name = each("feb", "latest", "jan/book", "..")
    expect run_command("record backups {name}") == refusal("backups/{name} isn't a snapshot")
  })
}

fn run_check() -> CommandResult { run_command("check backups --work work") }

test "check finds the dates that an edit leaked into" with scenarios {
  with_tool(() => {
    back_up("one.txt", "first", ["d1"])
    back_up("one.txt", "second", ["d2", "d3"])
    helpers.record(["d1", "d2", "d3"])
    expect run_check() == printed(0, ["d1: sound", "d2: sound", "d3: sound"])

    write("backups/d2/one.txt", "SECOND")
    expect run_check() == printed(1, [
      "one.txt, d2 to d3 (2 dates): edited",
      "  its true contents weren't found",
      "d1: sound",
      "d2: can't be repaired: one.txt",
      "d3: can't be repaired: one.txt",
    ])
  })
}

test "check tells missing, blocked, unrecorded and shared files apart" with scenarios {
  with_tool(() => {
    for path in ["a", "b", "c/c", "d", "e", "f/f"] { back_up(path, path, ["d1"]) }
    helpers.record(["d1"])
    for path in ["a", "b", "c"] { remove("backups/d1/{path}") }
    symlink("d", "backups/d1/b")
    write("backups/d1/c", "a file in place of a folder")
    link("backups/d1/d", "work/renamed")
    chmod("backups/d1/e", 0)
    chmod("backups/d1/f", 0)
    expect run_check() == printed(1, [
      "a, d1: missing",
      "  can be restored from the beginning of backups/d1/c",
      "b, d1: can't be read: something other than a file has its name",
      "c, d1: not in the record",
      "c/c, d1: can't be read: c isn't a folder",
      "d, d1: shared with the working folder",
      "  can be separated from the working folder",
      "e, d1: can't be read: access is denied",
      "f, d1: can't be read: access is denied",
      "f/f, d1: can't be read: access is denied",
      "couldn't search backups/d1/e: access is denied",
      "d1: can't be repaired: b, c/c, e, f, f/f",
    ])
  })
}

test "a date with no usable record is named" with scenarios {
  with_tool(() => {
    back_up("one.txt", "first", ["d1", "d2"])
    write("backups/d2.sums", "nonsense\n")
    expect run_check() == printed(1, [
      "d1: can't be checked: backups/d1.sums: no such file or folder",
      "d2: can't be checked: line 1 of its record: expected a checksum, a size and a path",
    ])
  })
}

test "the backups may be inside the working folder, but not the other way round" with scenarios {
  with_tool(() => {
    back_up("one.txt", "first", ["d1"])
    helpers.record(["d1"])
    expect run_command("check backups --work .") == printed(0, ["d1: sound"])
    expect run_command("check backups --work {each("backups", "backups/d1")}")
      == refusal("the working folder can't be inside the backups")
  })
}

test "check refuses to guess about what it can't see" with scenarios {
  with_tool(() => {
    make_folder("backups")
    write("work/locked/one.txt", "first")
    expect run_check() == refusal("backups has no snapshots")

    back_up("one.txt", "first", ["d1"])
    chmod("work/locked", 0)
    expect run_check() == refusal("work/locked: access is denied")
  })
}

table Hideout       | path: Str             | text: Str      | origin: Str {
  another_name      | "backups/d2/renamed"  | "true"         | "from"
  unrecorded_date   | "backups/d3/one.txt"  | "true"         | "from"
  working_folder    | "work/old/one.txt"    | "true"         | "from"
  second_spare      | "stick/deep/down.bak" | "true"         | "from"
  the_file_itself   | "backups/d1/one.txt"  | "true, more"   | "from the beginning of"
  longer_work_file  | "work/one.txt"        | "true story"   | "from the beginning of"
  longer_spare_file | "drive/whole book"    | "true, and so" | "from the beginning of"
}

test "true contents are found wherever they are, and near misses aren't taken" with scenarios {
  with_tool(() => {
    back_up("one.txt", "true", ["d1"])
    back_up("one.txt", "TRUE, later", ["d2"])
    helpers.record(["d1", "d2"])
    write("backups/d1/one.txt", "edit")
    write("drive/one.txt", "trUe")
    write("stick/one.txt", "tru")

    hideout = each(Hideout.all)
    write(hideout.path, hideout.text)
    lines = run_command("check backups --work work --spare drive --spare stick").stdout.lines()
    expect lines[1] == "  can be restored {hideout.origin} {hideout.path}"
  })
}

test "the search goes on past what it can't read, and says so" with scenarios {
  with_tool(() => {
    back_up("one.txt", "true", ["d1"])
    helpers.record(["d1"])
    write("backups/d1/one.txt", "edit")
    for name in ["a/a", "b", "c"] { write("drive/{name}", "true") }
    chmod("drive/a", 0)
    chmod("drive/b", 0)
    expect run_command("check backups --work work --spare drive") == printed(1, [
      "one.txt, d1: edited",
      "  can be restored from drive/c",
      "couldn't search drive/a: access is denied",
      "couldn't search drive/b: access is denied",
      "d1: can be repaired",
    ])
    expect run_command("check backups --work work --spare unplugged")
      == refusal("unplugged: no such file or folder")
  })
}
