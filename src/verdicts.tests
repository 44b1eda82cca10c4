// What is said of each date, and which folders count as dates.
import server/scenarios
import ./helpers {
  back_up, chmod, inode_of, link, printed, remove, run_check, run_repair, symlink, text_of,
  with_tool, write,
}

test "check finds the dates that an edit leaked into" with scenarios {
  with_tool(() => {
    back_up("one.txt", "first", ["d1"])
    back_up("one.txt", "second", ["d2", "d3"])
    helpers.record(["d1", "d2", "d3"])
    expect run_check() == printed(0, ["d1: sound", "d2: sound", "d3: sound"])

    write("backups/d2/one.txt", "SECOND")
    expect run_check() == printed(1, [
      "one.txt, d2 to d3 (2 dates): edited",
      "  its true contents weren't found",
      "d1: sound",
      "d2: can't be repaired: one.txt",
      "d3: can't be repaired: one.txt",
    ])
  })
}

test "check tells missing, blocked, unrecorded and shared files apart" with scenarios {
  with_tool(() => {
    for path in ["a", "b", "c/c", "d", "e", "f/f"] { back_up(path, path, ["d1"]) }
    helpers.record(["d1"])
    for path in ["a", "b", "c"] { remove("backups/d1/{path}") }
    symlink("d", "backups/d1/b")
    write("backups/d1/c", "a file in place of a folder")
    link("backups/d1/d", "novel/renamed")
    chmod("backups/d1/e", 0)
    chmod("backups/d1/f", 0)
    expect run_check() == printed(1, [
      "a, d1: missing",
      "  can be restored from the beginning of backups/d1/c",
      "b, d1: can't be read: something other than a file has its name",
      "c, d1: not in the record",
      "c/c, d1: can't be read: c isn't a folder",
      "d, d1: shared with the working folder",
      "  can be separated from the working folder",
      "e, d1: can't be read: access is denied",
      "f, d1: can't be read: access is denied",
      "f/f, d1: can't be read: access is denied",
      "couldn't search backups/d1/e: access is denied",
      "d1: can't be repaired: b, c/c, e, f, f/f",
    ])
  })
}

test "a date's line names five lost files, and counts the rest" with scenarios {
  with_tool(() => {
    (count, rest) = each((5, ""), (6, " and 1 more"))
    for number in 1..=count { back_up("{number}", "lost", ["d1"]) }
    helpers.record(["d1"])
    for number in 1..=count { remove("backups/d1/{number}") }
    expect run_repair().stdout.lines().last() == "d1: can't be repaired: 1, 2, 3, 4, 5{rest}"
  })
}

test "a folder or a symbolic link that has a recorded file's name is kept" with scenarios {
  with_tool(() => {
    for path in ["a", "b", "c/c"] { back_up(path, "true", ["d1", "d2"]) }
    helpers.record(["d1", "d2"])
    for path in ["a", "b", "c"] { remove("backups/d2/{path}") }
    write("backups/d2/a/inside", "mine")
    write("novel/b", "true story")
    symlink("../../novel/b", "backups/d2/b")
    symlink("../../novel", "backups/d2/c")

    before = helpers.all_files()
    expect run_repair().stdout.lines().last() == "d2: can't be repaired: a, b, c/c"
    expect helpers.all_files() == before
  })
}

test "a snapshot that has vanished is named, and isn't brought back" with scenarios {
  with_tool(() => {
    back_up("one", "true", ["d1", "d2"])
    helpers.record(["d1", "d2"])
    remove("backups/d1")
    expect run_repair()
      == printed(1, ["d1: can't be checked: backups/d1: no such file or folder", "d2: sound"])
    expect inode_of("backups/d1") is none
  })
}

test "a date is named even if its snapshot was the only one" with scenarios {
  with_tool(() => {
    back_up("one", "true", ["d1"])
    helpers.record(["d1"])
    remove("backups/d1")
    expect run_repair() == printed(1, ["d1: can't be checked: backups/d1: no such file or folder"])
  })
}

test "a hidden folder or lost+found is left alone, even if it has a record" with scenarios {
  with_tool(() => {
    back_up("one", "true", ["d1"])
    helpers.record(["d1"])
    name = each(".trash", "lost+found")
    write("backups/{name}/one", "true story")
    link("backups/d1.sums", "backups/{name}.sums")
    expect run_repair() == printed(0, ["d1: sound"])
    expect text_of("backups/{name}/one") == "true story"
  })
}
