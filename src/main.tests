// These tests run the real main on a simulated machine.
import system { FileTime }
import server/scenarios { main_host, run_command }
import ./fingerprint
import ./helpers {
  back_up, chmod, dark_night, draft_texts, duke, header, inode_of, label, line_one, line_two, link,
  make_folder, printed, refusal, remove, run_check, run_repair, symlink, text_of, with_tool, write,
}

test "the backups may be inside the working folder, but not the other way round" with scenarios {
  with_tool(() => {
    back_up("one.txt", "first", ["d1"])
    helpers.record(["d1"])
    expect run_command("check backups --work .") == printed(0, ["d1: sound"])
    expect run_command("check backups --work {each("backups", "backups/d1")}")
      == refusal("the working folder can't be inside the backups")
  })
}

test "check refuses to guess about what it can't see" with scenarios {
  with_tool(() => {
    make_folder("backups")
    write("novel/locked/one.txt", "first")
    expect run_check() == refusal("backups has no snapshots")

    back_up("one.txt", "first", ["d1"])
    chmod("novel/locked", 0)
    expect run_check() == refusal("novel/locked: access is denied")
  })
}

test "a file that grew between dates is split into a file for each span" with scenarios {
  with_tool(() => {
    back_up("one.txt", "Once", ["d1", "d2"])
    helpers.record(["d1", "d2"])
    write("backups/d1/one.txt", "Once upon")
    for date in ["d3", "d4"] { link("backups/d1/one.txt", "backups/{date}/one.txt") }
    helpers.record(["d3", "d4"])
    write("backups/d1/one.txt", "Once upon a time")

    draft = "novel/recovered-drafts/one {label("Once upon a time")}.txt"
    expect run_repair() == printed(0, [
      "one.txt, d1 to d2 (2 dates): edited",
      "  the edit is saved as {draft}",
      "  restored from the beginning of backups/d1/one.txt",
      "one.txt, d3 to d4 (2 dates): edited",
      "  the edit is saved as {draft}",
      "  restored from the beginning of backups/d1/one.txt",
      "d1: repaired",
      "d2: repaired",
      "d3: repaired",
      "d4: repaired",
    ])

    expect text_of(draft) == "Once upon a time"
    expect text_of("backups/d2/one.txt") == "Once" and text_of("backups/d3/one.txt") == "Once upon"
    expect inode_of("backups/d1/one.txt") == inode_of("backups/d2/one.txt")
    expect inode_of("backups/d3/one.txt") == inode_of("backups/d4/one.txt")
    expect run_repair() == printed(0, ["d1: sound", "d2: sound", "d3: sound", "d4: sound"])
  })
}

test "two files that hold each other's text are both restored" with scenarios {
  with_tool(() => {
    back_up("a", "first", ["d1"])
    back_up("b", "second", ["d1"])
    helpers.record(["d1"])
    write("backups/d1/a", "second")
    write("backups/d1/b", "first")
    expect run_repair().exit_code == 0
    expect text_of("backups/d1/a") == "first" and text_of("backups/d1/b") == "second"
    expect draft_texts() == ["first", "second"]
  })
}

test "missing files come back, linked to a date that still has them" with scenarios {
  with_tool(() => {
    back_up("book/part/one", "first", ["d1", "d2"])
    back_up("empty", "", ["d2"])
    helpers.record(["d1", "d2"])
    for path in ["book", "empty"] { remove("backups/d2/{path}") }
    expect run_repair() == printed(0, [
      "book/part/one, d2: missing",
      "  restored by linking to backups/d1/book/part/one",
      "empty, d2: missing",
      "  restored as an empty file",
      "d1: sound",
      "d2: repaired",
    ])
    expect inode_of("backups/d2/book/part/one") == inode_of("backups/d1/book/part/one")
  })
}

test "a lost date is named, its edit is saved, and it stops following the working folder"
    with scenarios {
  with_tool(() => {
    back_up("one", "lost", ["d1"])
    helpers.record(["d1"])
    for to in ["novel/one", "backups/d2/one"] { link("backups/d1/one", to) }
    write("novel/one", "edit")
    helpers.record(["d2"])
    work_inode = inode_of("novel/one")

    expect run_repair() == printed(1, [
      "one, d1: edited, and shared with the working folder",
      "  the edit is saved as novel/recovered-drafts/one {label("edit")}",
      "  its true contents weren't found",
      "  separated from the working folder",
      "one, d2: shared with the working folder",
      "  separated from the working folder",
      "d1: can't be repaired: one",
      "d2: repaired",
    ])

    expect inode_of("novel/one") == work_inode
    write("novel/one", "a later edit")
    expect text_of("backups/d1/one") == "edit" and text_of("backups/d2/one") == "edit"
    expect run_repair().exit_code == 1
    expect draft_texts() == ["edit"]
  })
}

test "no link is replaced if its edit can't be saved" with scenarios {
  with_tool(() => {
    back_up("one", "true", ["d1"])
    helpers.record(["d1"])
    write("backups/d1/one", "true story")
    chmod("novel", 0o555)
    expect run_repair() == printed(1, [
      "one, d1: edited",
      "  couldn't save the edit: novel/recovered-drafts: access is denied",
      "d1: can't be repaired: one",
    ])
    expect text_of("backups/d1/one") == "true story"
  })
}

test "a date that can't be changed doesn't stop the others" with scenarios {
  with_tool(() => {
    back_up("one", "true", ["d1", "d2"])
    helpers.record(["d1", "d2"])
    write("backups/d1/one", "true story")
    chmod("backups/d1", 0o555)
    can_swap = each(true, false)
    main_host().edit_disk(disk => { disk.supports_swaps = can_swap })
    expect run_repair().stdout.lines()[2..] == [
      "  couldn't replace it at d1: access is denied",
      "d1: can't be repaired: one",
      "d2: repaired",
    ]
  })
}

test "a folder that can't be listed doesn't stop the dates after it" with scenarios {
  with_tool(() => {
    back_up("book/one.txt", "true", ["d1", "d2"])
    helpers.record(["d1", "d2"])
    write("novel/book/one.txt", "true")
    for date in ["d1", "d2"] { remove("backups/{date}/book/one.txt") }
    chmod("backups/d1/book", 0o311)
    expect run_check().stdout.lines().last() == "d2: can be repaired"

    run = run_repair()
    expect run.exit_code == 1
      and run.stdout.lines().last_items(2)
        == ["d1: can't be repaired: book/one.txt, book", "d2: repaired"]
  })
}

test "a sticky folder doesn't stop the dates after it" with scenarios {
  with_tool(() => {
    back_up("book/one.txt", "true", ["d1", "d2"])
    helpers.record(["d1", "d2"])
    link("backups/d1/book/one.txt", "novel/book/one.txt")
    chmod("backups/d1/book", 0o1777)

    run = run_repair()
    expect run.exit_code == 1
      and run.stdout.lines().last_items(2)
        == ["d1: can't be repaired: book/one.txt", "d2: repaired"]
    expect inode_of("backups/d2/book/one.txt") != inode_of("novel/book/one.txt")
  })
}

test "drafts never go into the backups" with scenarios {
  with_tool(() => {
    back_up("one", "true", ["d1"])
    symlink("../backups/d1", "novel/recovered-drafts")
    expect run_repair() == refusal("the folder for drafts has to be apart from the backups")
  })
}

test "a slash after a folder's name makes no difference" with scenarios {
  with_tool(() => {
    back_up("one", "true", ["d1"])
    helpers.record(["d1"])
    write("backups/d1/one", "true story")
    expect run_command("repair backups/ --work novel/").stdout.lines()[1..3] == [
      "  the edit is saved as novel/recovered-drafts/one {label("true story")}",
      "  restored from the beginning of backups/d1/one",
    ]
  })
}

test "the same edit in two files gives two drafts, and a second run adds none" with scenarios {
  with_tool(() => {
    back_up("a", "", ["d1"])
    back_up("b", "lost", ["d1"])
    helpers.record(["d1"])
    for name in ["a", "b"] { write("backups/d1/{name}", "edit") }
    for _ in 0..2 {
      expect run_repair().exit_code == 1
      expect draft_texts() == ["edit", "edit"]
    }
  })
}

test "her own folder named .unfinished doesn't get in the way of drafts" with scenarios {
  with_tool(() => {
    for path in [".unfinished/sequel/one", "two"] { back_up(path, "true", ["d1"]) }
    helpers.record(["d1"])
    write("backups/d1/.unfinished/sequel/one", "true story")
    write("backups/d1/two", "true love")
    expect run_repair().exit_code == 0
    expect draft_texts() == ["true love", "true story"]
  })
}

test "a date is never restored by linking to a file that the working folder shares" with scenarios {
  with_tool(() => {
    back_up("one", "true", ["d1", "d2"])
    helpers.record(["d1", "d2"])
    link("backups/d1/one", "novel/one")
    remove("backups/d2/one")
    expect run_repair().exit_code == 0

    write("novel/one", "a later edit")
    expect text_of("backups/d1/one") == "true" and text_of("backups/d2/one") == "true"
  })
}

test "a copy has its source's time, and its source's permissions only if the file was missing"
    with scenarios {
  with_tool(() => {
    for path in ["edited", "missing"] {
      back_up(path, path, ["d1"])
      chmod("backups/d1/{path}", 0o640)
      write("novel/{path}", path)
      chmod("novel/{path}", 0o600)
      helpers.set_modified_time("novel/{path}", FileTime.from_seconds(1000))
    }

    helpers.record(["d1"])
    write("backups/d1/edited", "edit")
    remove("backups/d1/missing")
    expect run_repair().exit_code == 0

    expect helpers.mode_of("backups/d1/edited") == 0o640
    expect helpers.mode_of("backups/d1/missing") == 0o600
    for path in ["edited", "missing"] {
      expect helpers.modified_time_of("backups/d1/{path}") == FileTime.from_seconds(1000)
    }
  })
}

test "an edit that an interrupted repair displaced is saved and named, though not by a check"
    with scenarios {
  with_tool(() => {
    back_up("one", "true", ["d1"])
    helpers.record(["d1"])
    write("backups/.unleak/old-{fingerprint.of_bytes("edit").hex()}", "edit again")
    before = helpers.all_files()
    expect run_check() == printed(0, ["d1: sound"])
    expect helpers.all_files() == before

    draft = "novel/recovered-drafts/interrupted repair {label("edit again")}"
    expect run_repair()
      == printed(0, ["an edit that was made during a repair is saved as {draft}", "d1: sound"])
    expect text_of(draft) == "edit again"
  })
}

test "a folder of root's that's in use stays root's" with scenarios {
  with_tool(() => {
    for path in ["book/kept", "book/missing"] { back_up(path, "true", ["d1"]) }
    helpers.record(["d1"])
    remove("backups/d1/book/missing")
    helpers.chown("backups", helpers.novelist)
    helpers.chown("backups/d1/book", 0)
    expect run_repair().exit_code == 0
    expect helpers.not_owned_by(helpers.novelist, "backups").has("backups/d1/book")
  })
}

test "under sudo, a missing file isn't given to the owner of the spare" with scenarios {
  with_tool(() => {
    back_up("one", "true", ["d1"])
    helpers.record(["d1"])
    remove("backups/d1/one")
    helpers.chown("backups", helpers.novelist)
    write("stick/one", "true")
    chmod("stick/one", 0o600)
    helpers.chown("stick", 501)
    expect run_command("repair backups --work novel --spare stick").exit_code == 0
    expect helpers.not_owned_by(helpers.novelist, "backups") == []
  })
}

type Loss = edited | file_deleted | folder_deleted

test "under sudo, her files come back as hers, whoever has the source" with scenarios {
  with_tool(() => {
    text = each("", "true")
    back_up("home/book/one", text, ["d1"])
    helpers.record(["d1"])
    match each(Loss.all) {
      :edited => write("backups/d1/home/book/one", "edit")
      :file_deleted => remove("backups/d1/home/book/one")
      :folder_deleted => remove("backups/d1/home/book")
    }

    // Backups that root makes have folders of root's above hers.
    helpers.chown(each("backups", "backups/d1/home"), helpers.novelist)
    write("stick/one", "{text}{each("", " story")}")
    helpers.chown("stick", each(0, 501, helpers.novelist))

    expect run_command("repair backups --work novel --spare stick").exit_code == 0
    expect helpers.not_owned_by(helpers.novelist, "backups/d1/home") == []
  })
}

test "in a folder of root's, a missing file has its source's owner" with scenarios {
  with_tool(() => {
    back_up("one", "true", ["d1"])
    helpers.record(["d1"])
    remove("backups/d1/one")
    write("novel/one", "true")
    helpers.chown("novel", helpers.novelist)
    expect run_repair().exit_code == 0
    expect helpers.not_owned_by(helpers.novelist, "backups/d1") == ["backups/d1"]
  })
}

test "a link named recovered-drafts doesn't send drafts to a spare" with scenarios {
  with_tool(() => {
    back_up("one", "true", ["d1"])
    helpers.record(["d1"])
    write("backups/d1/one", "true story")
    make_folder("stick")
    symlink("../stick", "novel/recovered-drafts")
    _ = run_command("repair backups --work novel --spare stick")
    expect helpers.all_files().keys().filter(path => path.starts_with("stick/")) == []
  })
}

test "wherever a link leads, a repair adds files only where the next one will look" with scenarios {
  with_tool(() => {
    back_up("one", "true", ["d1"])
    helpers.record(["d1"])
    write("backups/d1/one", "true story")
    for path in ["stick/old", "away", "novel-old", "novel/book", "backups/.hidden"] {
      make_folder(path)
    }

    target = each(
      "../stick/old",
      "../away",
      "../novel-old",
      "..",
      "../backups/.hidden",
      "../nothing",
      "book",
      "../novel/book",
    )
    symlink(target, "novel/recovered-drafts")

    before = helpers.all_files()
    run = run_command("repair backups --work novel --spare stick")
    added = helpers.all_files().keys().filter(path => not before.has(path))
    expect added
      == if target.ends_with("book") { ["novel/book/one {label("true story")}"] } else { [] }
    expect (run.exit_code == 0) == not added.is_empty()
  })
}

test "a snapshot on another disk is named, and doesn't stop the others" with scenarios {
  with_tool(() => {
    make_folder("backups/d1")
    main_host().edit_disk(disk => disk.mount("backups/d1"))
    for date in ["d1", "d2"] { back_up("one", "true", [date]) }
    helpers.record(["d1", "d2"])
    for date in ["d1", "d2"] { write("backups/{date}/one", "true story") }
    expect run_repair().stdout.lines().last_items(2)
      == ["d1: can't be repaired: one", "d2: repaired"]
    expect text_of("backups/d1/one") == "true story"
  })
}

test "--work is refused if it's given twice, and --spare adds up" with scenarios {
  with_tool(() => {
    write("novel/four.txt", "The end.\n")
    write("other/old.txt", dark_night)
    write("drive/old.txt", duke)
    write("backups/2026-03-01/one.txt", "It was a bright day.\n")
    write("backups/2026-03-01.sums", "{header}{line_one}{line_two}")

    before = helpers.all_files()
    options = each("--work novel --work other", "--work=novel --work novel")
    run = run_command("{each("check", "repair")} backups {options}")
    expect run.exit_code == 2 and run.stdout.is_empty() and run.stderr.contains("--work")

    expect run_command("check backups --spare other --work novel --spare drive") == printed(1, [
      "one.txt, 2026-03-01: edited",
      "  can be restored from other/old.txt",
      "two.txt, 2026-03-01: missing",
      "  can be restored from drive/old.txt",
      "2026-03-01: can be repaired",
    ])
    expect helpers.all_files() == before
  })
}

table FolderMode | bits: Int {
  locked         | 0
  only_entered   | 0o111
  unlistable     | 0o311
  only_listed    | 0o444
  read_only      | 0o555
  sticky         | 0o1777
}

data BadFolder { is_snapshot: Bool, mode: FolderMode }

type Harm = deleted | edited | shared | edited_and_shared

fn bad_path(date: Str, folder: BadFolder) -> Text {
  if folder.is_snapshot { "backups/{date}" } else { "backups/{date}/book" }
}

test "whatever is wrong with some dates' folders, one run repairs all the others" (
  harm: Harm,
  troubles: (BadFolder?, BadFolder?, BadFolder?),
  has_sound_date: Bool,
  can_swap: Bool,
) with scenarios {
  set_time_limit(120s)
  with_tool(() => {
    main_host().edit_disk(disk => { disk.supports_swaps = can_swap })
    dates = [("d1", troubles.0), ("d2", troubles.1), ("d3", troubles.2)]
    if has_sound_date { back_up("book/one", "true", ["d1"]) }
    harmed = if has_sound_date { ["d2", "d3"][..] } else { ["d1", "d2", "d3"][..] }
    back_up("book/one", "true", harmed)
    helpers.record(["d1", "d2", "d3"])
    write("novel/old", "true")

    if harm is :shared | :edited_and_shared { link("backups/d3/book/one", "novel/one") }
    if harm is :edited | :edited_and_shared { write("backups/d3/book/one", "edit") }
    for date in harmed {
      if harm is :deleted { remove("backups/{date}/book/one") }
    }

    for (date, trouble) in dates {
      if trouble is some(folder) { chmod(bad_path(date, folder), folder.mode.bits) }
    }

    lines = run_repair().stdout.lines().last_items(3).map(line => Text(line))
    for at, (date, trouble) in dates {
      if trouble is some(folder) {
        is_stuck =
          harmed.has(date) and not folder.is_snapshot and harm is :shared | :edited_and_shared
        if is_stuck { expect lines[at].starts_with("{date}: can't be repaired: ") }
        continue
      }

      expect lines[at] == if harmed.has(date) { "{date}: repaired" } else { "{date}: sound" }
      expect text_of("backups/{date}/book/one") == "true"
      expect inode_of("backups/{date}/book/one") != inode_of("novel/one")
    }
  })
}
