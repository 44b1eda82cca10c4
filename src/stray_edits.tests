// A stray edit is saved before it's replaced, and only in the folder for drafts.
import server/scenarios { run_command }
import ./helpers {
  back_up, bright_day, chmod, dark_night, draft_texts, label, make_folder, printed, refusal,
  run_repair, symlink, text_of, with_tool, write,
}

test "no link is replaced if its edit can't be saved" with scenarios {
  with_tool(() => {
    back_up("one", "true", ["d1"])
    helpers.record(["d1"])
    write("backups/d1/one", "true story")
    chmod("novel", 0o555)
    expect run_repair() == printed(1, [
      "one, d1: edited",
      "  couldn't save the edit: novel/recovered-drafts: access is denied",
      "d1: can't be repaired: one",
    ])
    expect text_of("backups/d1/one") == "true story"
  })
}

test "the same edit in two files gives two drafts, and a second run adds none" with scenarios {
  with_tool(() => {
    back_up("a", "", ["d1"])
    back_up("b", "lost", ["d1"])
    helpers.record(["d1"])
    for name in ["a", "b"] { write("backups/d1/{name}", "edit") }
    for _ in 0..2 {
      expect run_repair().exit_code == 1
      expect draft_texts() == ["edit", "edit"]
    }
  })
}

test "her own folder named .unfinished doesn't get in the way of drafts" with scenarios {
  with_tool(() => {
    for path in [".unfinished/sequel/one", "two"] { back_up(path, "true", ["d1"]) }
    helpers.record(["d1"])
    write("backups/d1/.unfinished/sequel/one", "true story")
    write("backups/d1/two", "true love")
    expect run_repair().exit_code == 0
    expect draft_texts() == ["true love", "true story"]
  })
}

test "drafts never go into the backups" with scenarios {
  with_tool(() => {
    back_up("one", "true", ["d1"])
    symlink("../backups/d1", "novel/recovered-drafts")
    expect run_repair() == refusal("the folder for drafts has to be apart from the backups")
  })
}

test "a link named recovered-drafts doesn't send drafts to a spare" with scenarios {
  with_tool(() => {
    back_up("one", "true", ["d1"])
    helpers.record(["d1"])
    write("backups/d1/one", "true story")
    make_folder("stick")
    symlink("../stick", "novel/recovered-drafts")
    _ = run_command("repair backups --work novel --spare stick")
    expect helpers.all_files().keys().filter(path => path.starts_with("stick/")) == []
  })
}

test "wherever a link leads, a repair adds files only where the next one will look" with scenarios {
  with_tool(() => {
    back_up("one", "true", ["d1"])
    helpers.record(["d1"])
    write("backups/d1/one", "true story")
    for path in ["stick/old", "away", "novel-old", "novel/book", "backups/.hidden"] {
      make_folder(path)
    }

    target = each(
      "../stick/old",
      "../away",
      "../novel-old",
      "..",
      "../backups/.hidden",
      "../nothing",
      "book",
      "../novel/book",
    )
    symlink(target, "novel/recovered-drafts")

    before = helpers.all_files()
    run = run_command("repair backups --work novel --spare stick")
    added = helpers.all_files().keys().filter(path => not before.has(path))
    expect added
      == if target.ends_with("book") { ["novel/book/one {label("true story")}"] } else { [] }
    expect (run.exit_code == 0) == not added.is_empty()
  })
}

test "an edit gets a second draft if she has worked on the first" with scenarios {
  with_tool(() => {
    first = "novel/recovered-drafts/one (stray edit a6d166d7).txt"
    second = "novel/recovered-drafts/one (stray edit a6d166d7 2).txt"
    write("novel/one.txt", dark_night)
    write(first, "It was a bright, cold day.\n")
    back_up("one.txt", dark_night, ["2026-03-01"])
    helpers.record(["2026-03-01"])
    write("backups/2026-03-01/one.txt", bright_day)

    expect run_repair() == printed(0, [
      "one.txt, 2026-03-01: edited",
      "  the edit is saved as {second}",
      "  restored from novel/one.txt",
      "2026-03-01: repaired",
    ])
    expect text_of("backups/2026-03-01/one.txt") == dark_night
    expect text_of(first) == "It was a bright, cold day.\n" and text_of(second) == bright_day
  })
}
