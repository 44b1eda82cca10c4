// These tests run the real main on a simulated machine.
import system { FileTime }
import server/scenarios { main_host, run_command }
import ./helpers {
  back_up, chmod, dark_night, duke, header, inode_of, label, line_one, line_two, link, make_folder,
  printed, refusal, remove, run_check, run_repair, text_of, with_tool, write,
}

test "the backups may be inside the working folder, but not the other way round" with scenarios {
  with_tool(() => {
    back_up("one.txt", "first", ["d1"])
    helpers.record(["d1"])
    expect run_command("check backups --work .") == printed(0, ["d1: sound"])
    expect run_command("check backups --work {each("backups", "backups/d1")}")
      == refusal("the working folder can't be inside the backups")
  })
}

test "check refuses to guess about what it can't see" with scenarios {
  with_tool(() => {
    make_folder("backups")
    write("novel/locked/one.txt", "first")
    expect run_check() == refusal("backups has no snapshots")

    back_up("one.txt", "first", ["d1"])
    chmod("novel/locked", 0)
    expect run_check() == refusal("novel/locked: access is denied")
  })
}

test "a date that can't be changed doesn't stop the others" with scenarios {
  with_tool(() => {
    back_up("one", "true", ["d1", "d2"])
    helpers.record(["d1", "d2"])
    write("backups/d1/one", "true story")
    chmod("backups/d1", 0o555)
    can_swap = each(true, false)
    main_host().edit_disk(disk => { disk.supports_swaps = can_swap })
    expect run_repair().stdout.lines()[2..] == [
      "  couldn't replace it at d1: access is denied",
      "d1: can't be repaired: one",
      "d2: repaired",
    ]
  })
}

test "a folder that can't be listed doesn't stop the dates after it" with scenarios {
  with_tool(() => {
    back_up("book/one.txt", "true", ["d1", "d2"])
    helpers.record(["d1", "d2"])
    write("novel/book/one.txt", "true")
    for date in ["d1", "d2"] { remove("backups/{date}/book/one.txt") }
    chmod("backups/d1/book", 0o311)
    expect run_check().stdout.lines().last() == "d2: can be repaired"

    run = run_repair()
    expect run.exit_code == 1
      and run.stdout.lines().last_items(2)
        == ["d1: can't be repaired: book/one.txt, book", "d2: repaired"]
  })
}

test "a sticky folder doesn't stop the dates after it" with scenarios {
  with_tool(() => {
    back_up("book/one.txt", "true", ["d1", "d2"])
    helpers.record(["d1", "d2"])
    link("backups/d1/book/one.txt", "novel/book/one.txt")
    chmod("backups/d1/book", 0o1777)

    run = run_repair()
    expect run.exit_code == 1
      and run.stdout.lines().last_items(2)
        == ["d1: can't be repaired: book/one.txt", "d2: repaired"]
    expect inode_of("backups/d2/book/one.txt") != inode_of("novel/book/one.txt")
  })
}

test "a slash after a folder's name makes no difference" with scenarios {
  with_tool(() => {
    back_up("one", "true", ["d1"])
    helpers.record(["d1"])
    write("backups/d1/one", "true story")
    expect run_command("repair backups/ --work novel/").stdout.lines()[1..3] == [
      "  the edit is saved as novel/recovered-drafts/one {label("true story")}",
      "  restored from the beginning of backups/d1/one",
    ]
  })
}

test "a copy has its source's time, and its source's permissions only if the file was missing"
    with scenarios {
  with_tool(() => {
    for path in ["edited", "missing"] {
      back_up(path, path, ["d1"])
      chmod("backups/d1/{path}", 0o640)
      write("novel/{path}", path)
      chmod("novel/{path}", 0o600)
      helpers.set_modified_time("novel/{path}", FileTime.from_seconds(1000))
    }

    helpers.record(["d1"])
    write("backups/d1/edited", "edit")
    remove("backups/d1/missing")
    expect run_repair().exit_code == 0

    expect helpers.mode_of("backups/d1/edited") == 0o640
    expect helpers.mode_of("backups/d1/missing") == 0o600
    for path in ["edited", "missing"] {
      expect helpers.modified_time_of("backups/d1/{path}") == FileTime.from_seconds(1000)
    }
  })
}

test "a folder of root's that's in use stays root's" with scenarios {
  with_tool(() => {
    for path in ["book/kept", "book/missing"] { back_up(path, "true", ["d1"]) }
    helpers.record(["d1"])
    remove("backups/d1/book/missing")
    helpers.chown("backups", helpers.novelist)
    helpers.chown("backups/d1/book", 0)
    expect run_repair().exit_code == 0
    expect helpers.not_owned_by(helpers.novelist, "backups").has("backups/d1/book")
  })
}

test "under sudo, a missing file isn't given to the owner of the spare" with scenarios {
  with_tool(() => {
    back_up("one", "true", ["d1"])
    helpers.record(["d1"])
    remove("backups/d1/one")
    helpers.chown("backups", helpers.novelist)
    write("stick/one", "true")
    chmod("stick/one", 0o600)
    helpers.chown("stick", 501)
    expect run_command("repair backups --work novel --spare stick").exit_code == 0
    expect helpers.not_owned_by(helpers.novelist, "backups") == []
  })
}

type Loss = edited | file_deleted | folder_deleted

test "under sudo, her files come back as hers, whoever has the source" with scenarios {
  with_tool(() => {
    text = each("", "true")
    back_up("home/book/one", text, ["d1"])
    helpers.record(["d1"])
    match each(Loss.all) {
      :edited => write("backups/d1/home/book/one", "edit")
      :file_deleted => remove("backups/d1/home/book/one")
      :folder_deleted => remove("backups/d1/home/book")
    }

    // Backups that root makes have folders of root's above hers.
    helpers.chown(each("backups", "backups/d1/home"), helpers.novelist)
    write("stick/one", "{text}{each("", " story")}")
    helpers.chown("stick", each(0, 501, helpers.novelist))

    expect run_command("repair backups --work novel --spare stick").exit_code == 0
    expect helpers.not_owned_by(helpers.novelist, "backups/d1/home") == []
  })
}

test "in a folder of root's, a missing file has its source's owner" with scenarios {
  with_tool(() => {
    back_up("one", "true", ["d1"])
    helpers.record(["d1"])
    remove("backups/d1/one")
    write("novel/one", "true")
    helpers.chown("novel", helpers.novelist)
    expect run_repair().exit_code == 0
    expect helpers.not_owned_by(helpers.novelist, "backups/d1") == ["backups/d1"]
  })
}

test "a snapshot on another disk is named, and doesn't stop the others" with scenarios {
  with_tool(() => {
    make_folder("backups/d1")
    main_host().edit_disk(disk => disk.mount("backups/d1"))
    for date in ["d1", "d2"] { back_up("one", "true", [date]) }
    helpers.record(["d1", "d2"])
    for date in ["d1", "d2"] { write("backups/{date}/one", "true story") }
    expect run_repair().stdout.lines().last_items(2)
      == ["d1: can't be repaired: one", "d2: repaired"]
    expect text_of("backups/d1/one") == "true story"
  })
}

test "--work is refused if it's given twice, and --spare adds up" with scenarios {
  with_tool(() => {
    write("novel/four.txt", "The end.\n")
    write("other/old.txt", dark_night)
    write("drive/old.txt", duke)
    write("backups/2026-03-01/one.txt", "It was a bright day.\n")
    write("backups/2026-03-01.sums", "{header}{line_one}{line_two}")

    before = helpers.all_files()
    options = each("--work novel --work other", "--work=novel --work novel")
    run = run_command("{each("check", "repair")} backups {options}")
    expect run.exit_code == 2 and run.stdout.is_empty() and run.stderr.contains("--work")

    expect run_command("check backups --spare other --work novel --spare drive") == printed(1, [
      "one.txt, 2026-03-01: edited",
      "  can be restored from other/old.txt",
      "two.txt, 2026-03-01: missing",
      "  can be restored from drive/old.txt",
      "2026-03-01: can be repaired",
    ])
    expect helpers.all_files() == before
  })
}

table FolderMode | bits: Int {
  locked         | 0
  only_entered   | 0o111
  unlistable     | 0o311
  only_listed    | 0o444
  read_only      | 0o555
  sticky         | 0o1777
}

data BadFolder { is_snapshot: Bool, mode: FolderMode }

type Harm = deleted | edited | shared | edited_and_shared

fn bad_path(date: Str, folder: BadFolder) -> Text {
  if folder.is_snapshot { "backups/{date}" } else { "backups/{date}/book" }
}

test "whatever is wrong with some dates' folders, one run repairs all the others" (
  harm: Harm,
  troubles: (BadFolder?, BadFolder?, BadFolder?),
  has_sound_date: Bool,
  can_swap: Bool,
) with scenarios {
  set_time_limit(120s)
  with_tool(() => {
    main_host().edit_disk(disk => { disk.supports_swaps = can_swap })
    dates = [("d1", troubles.0), ("d2", troubles.1), ("d3", troubles.2)]
    if has_sound_date { back_up("book/one", "true", ["d1"]) }
    harmed = if has_sound_date { ["d2", "d3"][..] } else { ["d1", "d2", "d3"][..] }
    back_up("book/one", "true", harmed)
    helpers.record(["d1", "d2", "d3"])
    write("novel/old", "true")

    if harm is :shared | :edited_and_shared { link("backups/d3/book/one", "novel/one") }
    if harm is :edited | :edited_and_shared { write("backups/d3/book/one", "edit") }
    for date in harmed {
      if harm is :deleted { remove("backups/{date}/book/one") }
    }

    for (date, trouble) in dates {
      if trouble is some(folder) { chmod(bad_path(date, folder), folder.mode.bits) }
    }

    lines = run_repair().stdout.lines().last_items(3).map(line => Text(line))
    for at, (date, trouble) in dates {
      if trouble is some(folder) {
        is_stuck =
          harmed.has(date) and not folder.is_snapshot and harm is :shared | :edited_and_shared
        if is_stuck { expect lines[at].starts_with("{date}: can't be repaired: ") }
        continue
      }

      expect lines[at] == if harmed.has(date) { "{date}: repaired" } else { "{date}: sound" }
      expect text_of("backups/{date}/book/one") == "true"
      expect inode_of("backups/{date}/book/one") != inode_of("novel/one")
    }
  })
}
