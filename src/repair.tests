// Restoring each date's contents, and separating it from the working folder.
import server/scenarios { run_command }
import ./helpers {
  all_files, back_up, dark_night, draft_texts, duke, header, inode_of, label, line_one, line_two,
  link, printed, refusal, remove, run_repair, text_of, the_end, with_tool, write,
}

test "a file that grew between dates is split into a file for each span" with scenarios {
  with_tool(() => {
    back_up("one.txt", "Once", ["d1", "d2"])
    helpers.record(["d1", "d2"])
    write("backups/d1/one.txt", "Once upon")
    for date in ["d3", "d4"] { link("backups/d1/one.txt", "backups/{date}/one.txt") }
    helpers.record(["d3", "d4"])
    write("backups/d1/one.txt", "Once upon a time")

    draft = "novel/recovered-drafts/one {label("Once upon a time")}.txt"
    expect run_repair() == printed(0, [
      "one.txt, d1 to d2 (2 dates): edited",
      "  the edit is saved as {draft}",
      "  restored from the beginning of backups/d1/one.txt",
      "one.txt, d3 to d4 (2 dates): edited",
      "  the edit is saved as {draft}",
      "  restored from the beginning of backups/d1/one.txt",
      "d1: repaired",
      "d2: repaired",
      "d3: repaired",
      "d4: repaired",
    ])

    expect text_of(draft) == "Once upon a time"
    expect text_of("backups/d2/one.txt") == "Once" and text_of("backups/d3/one.txt") == "Once upon"
    expect inode_of("backups/d1/one.txt") == inode_of("backups/d2/one.txt")
    expect inode_of("backups/d3/one.txt") == inode_of("backups/d4/one.txt")
    expect run_repair() == printed(0, ["d1: sound", "d2: sound", "d3: sound", "d4: sound"])
  })
}

test "two files that hold each other's text are both restored" with scenarios {
  with_tool(() => {
    back_up("a", "first", ["d1"])
    back_up("b", "second", ["d1"])
    helpers.record(["d1"])
    write("backups/d1/a", "second")
    write("backups/d1/b", "first")
    expect run_repair().exit_code == 0
    expect text_of("backups/d1/a") == "first" and text_of("backups/d1/b") == "second"
    expect draft_texts() == ["first", "second"]
  })
}

test "missing files come back, linked to a date that still has them" with scenarios {
  with_tool(() => {
    back_up("book/part/one", "first", ["d1", "d2"])
    back_up("empty", "", ["d2"])
    helpers.record(["d1", "d2"])
    for path in ["book", "empty"] { remove("backups/d2/{path}") }
    expect run_repair() == printed(0, [
      "book/part/one, d2: missing",
      "  restored by linking to backups/d1/book/part/one",
      "empty, d2: missing",
      "  restored as an empty file",
      "d1: sound",
      "d2: repaired",
    ])
    expect inode_of("backups/d2/book/part/one") == inode_of("backups/d1/book/part/one")
  })
}

test "a lost date is named, its edit is saved, and it stops following the working folder"
    with scenarios {
  with_tool(() => {
    back_up("one", "lost", ["d1"])
    helpers.record(["d1"])
    for to in ["novel/one", "backups/d2/one"] { link("backups/d1/one", to) }
    write("novel/one", "edit")
    helpers.record(["d2"])
    work_inode = inode_of("novel/one")

    expect run_repair() == printed(1, [
      "one, d1: edited, and shared with the working folder",
      "  the edit is saved as novel/recovered-drafts/one {label("edit")}",
      "  its true contents weren't found",
      "  separated from the working folder",
      "one, d2: shared with the working folder",
      "  separated from the working folder",
      "d1: can't be repaired: one",
      "d2: repaired",
    ])

    expect inode_of("novel/one") == work_inode
    write("novel/one", "a later edit")
    expect text_of("backups/d1/one") == "edit" and text_of("backups/d2/one") == "edit"
    expect run_repair().exit_code == 1
    expect draft_texts() == ["edit"]
  })
}

test "a date is never restored by linking to a file that the working folder shares" with scenarios {
  with_tool(() => {
    back_up("one", "true", ["d1", "d2"])
    helpers.record(["d1", "d2"])
    link("backups/d1/one", "novel/one")
    remove("backups/d2/one")
    expect run_repair().exit_code == 0

    write("novel/one", "a later edit")
    expect text_of("backups/d1/one") == "true" and text_of("backups/d2/one") == "true"
  })
}

test "a file that grew and an empty one need no other copy" with scenarios {
  with_tool(() => {
    (one, empty) = ("backups/2026-03-01/book/one.txt", "backups/2026-03-01/ideas/empty.txt")
    write("novel/four.txt", the_end)
    write(one, dark_night)
    write(empty, "")
    helpers.record(["2026-03-01"])
    write(one, "{dark_night}And stormy.\n")
    remove("backups/2026-03-01/ideas")

    draft = "novel/recovered-drafts/book/one (stray edit 3b35b9ca).txt"
    expect run_repair() == printed(0, [
      "book/one.txt, 2026-03-01: edited",
      "  the edit is saved as {draft}",
      "  restored from the beginning of {one}",
      "ideas/empty.txt, 2026-03-01: missing",
      "  restored as an empty file",
      "2026-03-01: repaired",
    ])
    expect text_of(one) == dark_night and text_of(empty) == ""
    expect text_of(draft) == "{dark_night}And stormy.\n"

    before = all_files()
    expect run_command("record backups 2026-03-01")
      == refusal("backups/2026-03-01.sums: it already exists")
    expect all_files() == before
  })
}

test "two files that hold each other's text are named as each other's source" with scenarios {
  with_tool(() => {
    (one, two) = ("backups/2026-03-01/one.txt", "backups/2026-03-01/two.txt")
    write("novel/four.txt", the_end)
    write(one, duke)
    write(two, dark_night)
    write("backups/2026-03-01.sums", "{header}{line_one}{line_two}")

    draft_one = "novel/recovered-drafts/one (stray edit 558c1f43).txt"
    draft_two = "novel/recovered-drafts/two (stray edit 3d07b758).txt"
    expect run_repair() == printed(0, [
      "one.txt, 2026-03-01: edited",
      "  the edit is saved as {draft_one}",
      "  restored from {two}",
      "two.txt, 2026-03-01: edited",
      "  the edit is saved as {draft_two}",
      "  restored from {one}",
      "2026-03-01: repaired",
    ])
    expect text_of(one) == dark_night and text_of(two) == duke
    expect text_of(draft_one) == duke and text_of(draft_two) == dark_night
  })
}
