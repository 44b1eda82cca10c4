// A folder that can't be read or changed at one date stops the repair of no other.
import server/scenarios { main_host }
import ./helpers {
  back_up, chmod, inode_of, link, make_folder, remove, run_check, run_repair, text_of, with_tool,
  write,
}

test "a date that can't be changed doesn't stop the others" with scenarios {
  with_tool(() => {
    back_up("one", "true", ["d1", "d2"])
    helpers.record(["d1", "d2"])
    write("backups/d1/one", "true story")
    chmod("backups/d1", 0o555)
    can_swap = each(true, false)
    main_host().edit_disk(disk => { disk.supports_swaps = can_swap })
    expect run_repair().stdout.lines()[2..] == [
      "  couldn't replace it at d1: access is denied",
      "d1: can't be repaired: one",
      "d2: repaired",
    ]
  })
}

test "a folder that can't be listed doesn't stop the dates after it" with scenarios {
  with_tool(() => {
    back_up("book/one.txt", "true", ["d1", "d2"])
    helpers.record(["d1", "d2"])
    write("novel/book/one.txt", "true")
    for date in ["d1", "d2"] { remove("backups/{date}/book/one.txt") }
    chmod("backups/d1/book", 0o311)
    expect run_check().stdout.lines().last() == "d2: can be repaired"

    run = run_repair()
    expect run.exit_code == 1
      and run.stdout.lines().last_items(2)
        == ["d1: can't be repaired: book/one.txt, book", "d2: repaired"]
  })
}

test "a sticky folder doesn't stop the dates after it" with scenarios {
  with_tool(() => {
    back_up("book/one.txt", "true", ["d1", "d2"])
    helpers.record(["d1", "d2"])
    link("backups/d1/book/one.txt", "novel/book/one.txt")
    chmod("backups/d1/book", 0o1777)

    run = run_repair()
    expect run.exit_code == 1
      and run.stdout.lines().last_items(2)
        == ["d1: can't be repaired: book/one.txt", "d2: repaired"]
    expect inode_of("backups/d2/book/one.txt") != inode_of("novel/book/one.txt")
  })
}

test "a snapshot on another disk is named, and doesn't stop the others" with scenarios {
  with_tool(() => {
    make_folder("backups/d1")
    main_host().edit_disk(disk => disk.mount("backups/d1"))
    for date in ["d1", "d2"] { back_up("one", "true", [date]) }
    helpers.record(["d1", "d2"])
    for date in ["d1", "d2"] { write("backups/{date}/one", "true story") }
    expect run_repair().stdout.lines().last_items(2)
      == ["d1: can't be repaired: one", "d2: repaired"]
    expect text_of("backups/d1/one") == "true story"
  })
}

table FolderMode | bits: Int {
  locked         | 0
  only_entered   | 0o111
  unlistable     | 0o311
  only_listed    | 0o444
  read_only      | 0o555
  sticky         | 0o1777
}

data BadFolder { is_snapshot: Bool, mode: FolderMode }

type Harm = deleted | edited | shared | edited_and_shared

fn bad_path(date: Str, folder: BadFolder) -> Text {
  if folder.is_snapshot { "backups/{date}" } else { "backups/{date}/book" }
}

test "whatever is wrong with some dates' folders, one run repairs all the others" (
  harm: Harm,
  troubles: (BadFolder?, BadFolder?, BadFolder?),
  has_sound_date: Bool,
  can_swap: Bool,
) with scenarios {
  set_time_limit(120s)
  with_tool(() => {
    main_host().edit_disk(disk => { disk.supports_swaps = can_swap })
    dates = [("d1", troubles.0), ("d2", troubles.1), ("d3", troubles.2)]
    if has_sound_date { back_up("book/one", "true", ["d1"]) }
    harmed = if has_sound_date { ["d2", "d3"][..] } else { ["d1", "d2", "d3"][..] }
    back_up("book/one", "true", harmed)
    helpers.record(["d1", "d2", "d3"])
    write("novel/old", "true")

    if harm is :shared | :edited_and_shared { link("backups/d3/book/one", "novel/one") }
    if harm is :edited | :edited_and_shared { write("backups/d3/book/one", "edit") }
    for date in harmed {
      if harm is :deleted { remove("backups/{date}/book/one") }
    }

    for (date, trouble) in dates {
      if trouble is some(folder) { chmod(bad_path(date, folder), folder.mode.bits) }
    }

    lines = run_repair().stdout.lines().last_items(3).map(line => Text(line))
    for at, (date, trouble) in dates {
      if trouble is some(folder) {
        is_stuck =
          harmed.has(date) and not folder.is_snapshot and harm is :shared | :edited_and_shared
        if is_stuck { expect lines[at].starts_with("{date}: can't be repaired: ") }
        continue
      }

      expect lines[at] == if harmed.has(date) { "{date}: repaired" } else { "{date}: sound" }
      expect text_of("backups/{date}/book/one") == "true"
      expect inode_of("backups/{date}/book/one") != inode_of("novel/one")
    }
  })
}
