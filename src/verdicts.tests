// What is said of each date, and which folders count as dates.
import server/scenarios { run_command }
import ./helpers {
  all_files, back_up, bright_day, chmod, dark_night, dawn, inode_of, line_one, line_two, link,
  printed, refusal, remove, run_check, run_repair, symlink, text_of, the_end, with_tool, write,
}

test "check finds the dates that an edit leaked into" with scenarios {
  with_tool(() => {
    back_up("one.txt", "first", ["d1"])
    back_up("one.txt", "second", ["d2", "d3"])
    helpers.record(["d1", "d2", "d3"])
    expect run_check() == printed(0, ["d1: sound", "d2: sound", "d3: sound"])

    write("backups/d2/one.txt", "SECOND")
    expect run_check() == printed(1, [
      "one.txt, d2 to d3 (2 dates): edited",
      "  its true contents weren't found",
      "d1: sound",
      "d2: can't be repaired: one.txt",
      "d3: can't be repaired: one.txt",
    ])
  })
}

test "check tells missing, blocked, unrecorded and shared files apart" with scenarios {
  with_tool(() => {
    for path in ["a", "b", "c/c", "d", "e", "f/f"] { back_up(path, path, ["d1"]) }
    helpers.record(["d1"])
    for path in ["a", "b", "c"] { remove("backups/d1/{path}") }
    symlink("d", "backups/d1/b")
    write("backups/d1/c", "a file in place of a folder")
    link("backups/d1/d", "novel/renamed")
    chmod("backups/d1/e", 0)
    chmod("backups/d1/f", 0)
    expect run_check() == printed(1, [
      "a, d1: missing",
      "  can be restored from the beginning of backups/d1/c",
      "b, d1: can't be read: something other than a file has its name",
      "c, d1: not in the record",
      "c/c, d1: can't be read: c isn't a folder",
      "d, d1: shared with the working folder",
      "  can be separated from the working folder",
      "e, d1: can't be read: access is denied",
      "f, d1: can't be read: access is denied",
      "f/f, d1: can't be read: access is denied",
      "couldn't search backups/d1/e: access is denied",
      "d1: can't be repaired: b, c/c, e, f, f/f",
    ])
  })
}

test "a date's line names five lost files, and counts the rest" with scenarios {
  with_tool(() => {
    (count, rest) = each((5, ""), (6, " and 1 more"))
    for number in 1..=count { back_up("{number}", "lost", ["d1"]) }
    helpers.record(["d1"])
    for number in 1..=count { remove("backups/d1/{number}") }
    expect run_repair().stdout.lines().last() == "d1: can't be repaired: 1, 2, 3, 4, 5{rest}"
  })
}

test "a folder or a symbolic link that has a recorded file's name is kept" with scenarios {
  with_tool(() => {
    for path in ["a", "b", "c/c"] { back_up(path, "true", ["d1", "d2"]) }
    helpers.record(["d1", "d2"])
    for path in ["a", "b", "c"] { remove("backups/d2/{path}") }
    write("backups/d2/a/inside", "mine")
    write("novel/b", "true story")
    symlink("../../novel/b", "backups/d2/b")
    symlink("../../novel", "backups/d2/c")

    before = helpers.all_files()
    expect run_repair().stdout.lines().last() == "d2: can't be repaired: a, b, c/c"
    expect helpers.all_files() == before
  })
}

test "a snapshot that has vanished is named, and isn't brought back" with scenarios {
  with_tool(() => {
    back_up("one", "true", ["d1", "d2"])
    helpers.record(["d1", "d2"])
    remove("backups/d1")
    expect run_repair()
      == printed(1, ["d1: can't be checked: backups/d1: no such file or folder", "d2: sound"])
    expect inode_of("backups/d1") is none
  })
}

test "a date is named even if its snapshot was the only one" with scenarios {
  with_tool(() => {
    back_up("one", "true", ["d1"])
    helpers.record(["d1"])
    remove("backups/d1")
    expect run_repair() == printed(1, ["d1: can't be checked: backups/d1: no such file or folder"])
  })
}

test "a hidden folder or lost+found is left alone, even if it has a record" with scenarios {
  with_tool(() => {
    back_up("one", "true", ["d1"])
    helpers.record(["d1"])
    name = each(".trash", "lost+found")
    write("backups/{name}/one", "true story")
    link("backups/d1.sums", "backups/{name}.sums")
    expect run_repair() == printed(0, ["d1: sound"])
    expect text_of("backups/{name}/one") == "true story"
  })
}

test "a check lists every lost file, and then each date with its first five" with scenarios {
  with_tool(() => {
    dates = ["2026-03-01", "2026-03-02"]
    names = List.filled_by(6, at => "{at + 1}.txt")
    write("novel/four.txt", the_end)
    for date in dates {
      write("backups/{date}/one.txt", dark_night)
      for at, name in names { write("backups/{date}/{name}", "Chapter {at + 1}.\n") }
      helpers.record([date])
      for name in names { remove("backups/{date}/{name}") }
    }

    before = all_files()
    spans = names.map(
      name => "{name}, 2026-03-01 to 2026-03-02 (2 dates): missing\n  its true contents weren't found"
    )
    expect run_check() == printed(1, [
      spans.join("\n"),
      "2026-03-01: can't be repaired: 1.txt, 2.txt, 3.txt, 4.txt, 5.txt and 1 more",
      "2026-03-02: can't be repaired: 1.txt, 2.txt, 3.txt, 4.txt, 5.txt and 1 more",
    ])
    expect all_files() == before
  })
}

test "each date that a repair has to leave alone is given its own reason" with scenarios {
  with_tool(() => {
    write("novel/one.txt", dark_night)
    back_up("one.txt", dark_night, ["2026-03-01", "2026-03-03"])
    helpers.record(["2026-03-01", "2026-03-03"])
    for path in ["2026-03-01/one.txt", "2026-03-03"] { remove("backups/{path}") }
    write("backups/2026-03-01/one.txt/inside.txt", dawn)
    write("backups/2026-03-02/one.txt", bright_day)
    write("backups/2026-03-02.sums", "{line_one}{line_two.replace("two.txt", "../two.txt")}")

    before = all_files()
    expect run_repair() == printed(1, [
      "one.txt, 2026-03-01: can't be read: something other than a file has its name",
      "one.txt/inside.txt, 2026-03-01: not in the record",
      "2026-03-01: can't be repaired: one.txt",
      "2026-03-02: can't be checked: line 2 of its record: "
        + "the path doesn't name a file inside the snapshot",
      "2026-03-03: can't be checked: backups/2026-03-03: no such file or folder",
    ])
    expect run_command("repair backups --work backups/2026-03-01")
      == refusal("the working folder can't be inside the backups")
    expect all_files() == before
  })
}
