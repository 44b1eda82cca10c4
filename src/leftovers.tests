// What becomes of the files that an interrupted repair left.
import sim
import system { FakeDisk }
import unix { FakeProcess }
import server/scenarios { main_host, power_loss, run_command }
import ./fingerprint
import ./helpers {
  all_files, back_up, bright_day, chmod, dark_night, duke, header, inode_of, label, line_one,
  line_two, printed, remove, repair_command, run_check, run_repair, text_of, the_end, with_tool,
  write,
}

const one = "backups/2026-03-01/one.txt"
const draft = "novel/recovered-drafts/one (stray edit a6d166d7).txt"
const unfinished_draft = "novel/recovered-drafts/.unleak-unfinished-draft"

// The true text of one.txt is only at this path.
fn leave_only_copy(path: Str = "backups/.unleak/new-1") {
  write("novel/one.txt", "Night fell.\n")
  write(one, dark_night)
  helpers.record(["2026-03-01"])
  write(one, bright_day)
  write(path, dark_night)
}

test "a date is restored from what an interrupted repair left" with scenarios {
  with_tool(() => {
    leave_only_copy()
    before = all_files()
    expect run_check() == printed(1, [
      "one.txt, 2026-03-01: edited",
      "  can be restored from backups/.unleak/new-1",
      "2026-03-01: can be repaired",
    ])
    expect all_files() == before

    expect run_repair() == printed(0, [
      "one.txt, 2026-03-01: edited",
      "  the edit is saved as {draft}",
      "  restored from backups/.unleak/new-1",
      "2026-03-01: repaired",
    ])
    expect text_of(one) == dark_night and text_of(draft) == bright_day
    expect inode_of("backups/.unleak") is none
    expect run_check() == printed(0, ["2026-03-01: sound"])
  })
}

test "leftovers are searched last, and go by their contents and not their names" with scenarios {
  with_tool(() => {
    for (name, text) in [("four", the_end), ("three", "Dawn came.\n"), ("two", duke)] {
      write("backups/2026-03-01/{name}.txt", text)
    }

    leave_only_copy("backups/.unleak/new-2")
    for name in ["four", "three", "two"] { remove("backups/2026-03-01/{name}.txt") }
    write("novel/four.txt", the_end)
    write("backups/.unleak/new-1", duke)
    write("backups/.unleak/new-3", "Dawn ca")
    write("backups/.unleak/new-4", the_end)

    expect run_repair() == printed(1, [
      "four.txt, 2026-03-01: missing",
      "  restored from novel/four.txt",
      "one.txt, 2026-03-01: edited",
      "  the edit is saved as {draft}",
      "  restored from backups/.unleak/new-2",
      "three.txt, 2026-03-01: missing",
      "  its true contents weren't found",
      "two.txt, 2026-03-01: missing",
      "  restored from backups/.unleak/new-1",
      "2026-03-01: can't be repaired: three.txt",
    ])

    for (name, text) in [("four", the_end), ("one", dark_night), ("two", duke)] {
      expect text_of("backups/2026-03-01/{name}.txt") == text
    }

    expect text_of(draft) == bright_day and inode_of("backups/.unleak") is none
  })
}

test "a leftover in a folder of its own is found and kept like any other" with scenarios {
  with_tool(() => {
    leave_only_copy("backups/.unleak/mine/one.txt")
    chmod("backups/2026-03-01", 0o555)
    expect run_repair().exit_code == 1
    chmod("backups/2026-03-01", 0o755)
    expect_one_more_run_to_finish()
  })
}

test "a hidden folder that can't be listed is named just if something is lost" with scenarios {
  with_tool(() => {
    leave_only_copy()
    chmod("backups/.unleak", 0)
    line = "couldn't search backups/.unleak: access is denied"
    expect run_check().stdout.lines().has(line)
    write("novel/one.txt", dark_night)
    expect not run_check().stdout.lines().has(line)
  })
}

test "the only copy outlasts repairs that fail, and doesn't multiply" with scenarios {
  with_tool(() => {
    leave_only_copy()
    chmod("backups/2026-03-01", 0o555)
    for _ in 0..3 {
      run = run_repair()
      expect run.exit_code == 1
      expect run.stdout.lines().last() == "2026-03-01: can't be repaired: one.txt"
      expect all_files().count((_, file) => file.text == dark_night) == 1
    }

    chmod("backups/2026-03-01", 0o755)
    run = run_repair()
    expect run.exit_code == 0 and run.stdout.lines().last() == "2026-03-01: repaired"
    expect text_of(one) == dark_night and inode_of("backups/.unleak") is none
  })
}

// Each of these is a name that the next repair has a use for.
fn leftover_paths() -> List<Text> {
  names = ["new-1", "new-link", "new-incoming", "old-{fingerprint.of_bytes(bright_day).hex()}"]
  names.map(name => "backups/.unleak/{name}") + [unfinished_draft]
}

fn expect_one_more_run_to_finish() {
  expect run_repair().exit_code == 0
  expect text_of(one) == dark_night and inode_of("backups/.unleak") is none
  expect all_files().keys().filter(path => path.contains("/.unleak")) == []
}

test "a check and a repair give the name that a leftover had, after the spares" with scenarios {
  with_tool(() => {
    path = each(leftover_paths())
    leave_only_copy(path)
    write("stick/book", "{dark_night}And stormy.")
    (spare, origin) = each(
      ("novel", "from {path}"),
      ("backups", "from {path}"),
      ("stick", "from the beginning of stick/book"),
    )

    arguments = "backups --work novel --spare {spare}"
    expect run_command("check {arguments}").stdout.lines().has("  can be restored {origin}")
    run = run_command("repair {arguments}")
    expect run.exit_code == 0 and run.stdout.lines().has("  restored {origin}")
    expect run.stdout.count("interrupted repair") == if path.contains("/old-") { 1 } else { 0 }
  })
}

type Obstacle =
  | read_only_date
  | locked_date
  | locked_record
  | locked_file
  | no_drafts
  | locked_leftover
  | full_disk

test "whatever stops a repair, the only copy is there for the next" with scenarios {
  with_tool(() => {
    path = each(leftover_paths())
    leave_only_copy(path)
    for folder in ["novel/recovered-drafts", "backups/.unleak"] { helpers.make_folder(folder) }
    match each(Obstacle.all) {
      :read_only_date => chmod("backups/2026-03-01", 0o555)
      :locked_date => chmod("backups/2026-03-01", 0)
      :locked_record => chmod("backups/2026-03-01.sums", 0)
      :locked_file => chmod(one, 0)
      :no_drafts => chmod("novel/recovered-drafts", 0o555)
      :locked_leftover => chmod(path, 0)
      :full_disk => main_host().edit_disk(disk => { disk.free_bytes = 0 })
    }

    spare = each("", " --spare backups", " --spare backups/.unleak")
    expect run_command("repair backups --work novel{spare}").exit_code != 0

    main_host().edit_disk(disk => { disk.free_bytes = 1_000_000 })
    for folder in ["novel/recovered-drafts", "backups/2026-03-01"] { chmod(folder, 0o755) }
    for file in [one, path, "backups/2026-03-01.sums"] {
      if inode_of(file) is not none { chmod(file, 0o644) }
    }

    expect_one_more_run_to_finish()
  })
}

test "whatever fails, the only copy is there for the next repair" with scenarios {
  set_time_limit(120s)
  (path, can_swap) = (each(leftover_paths()), each(true, false))
  with_tool(() => {
    main_host().edit_disk(disk => { disk.supports_swaps = can_swap })
    leave_only_copy(path)
    _ = simulate(() => run_repair())
    expect run_repair().exit_code == 0
    power_loss()
    expect text_of(one) == dark_night and text_of(draft) == bright_day
    expect inode_of("backups/.unleak") is none

    // If the first run removed an unfinished draft and couldn't sync that, it may be back now.
    expect_one_more_run_to_finish()
  })
}

test "once a copy has been made, she may go on writing" with scenarios {
  set_time_limit(120s)
  was_left = each(false, true)
  with_tool(() => {
    leave_only_copy("novel/one.txt")
    if was_left { write("backups/.unleak/new-1", dark_night) }
    had_copy = helpers.pause_at_each_operation(repair_command, max_operations: 400, process => {
      sim.kill(process)
      was_left or text_of("backups/.unleak/new-1") == dark_night
    })

    if had_copy == true { write("novel/one.txt", "Night fell.\n") }
    expect_one_more_run_to_finish()
  })
}

test "a repair that fails keeps its own copy just if there's no other" with scenarios {
  with_tool(() => {
    leave_only_copy("novel/one.txt")
    is_pieced = each(false, true)
    if is_pieced {
      remove("novel/one.txt")
      write(one, "It was a very dark night.\n")
    }

    chmod("backups/2026-03-01", 0o555)
    expect run_repair().exit_code == 1
    expect (inode_of("backups/.unleak") is not none) == is_pieced
    expect all_files().count((_, file) => file.text == dark_night) == 1
  })
}

test "one run finishes a repair that was killed with just the true text in its draft"
    with scenarios {
  with_tool(() => {
    leave_only_copy(unfinished_draft)
    write(one, "{dark_night}And stormy.\n")
    expect run_check().stdout.lines().last() == "2026-03-01: can be repaired"

    stormy = "novel/recovered-drafts/one (stray edit 3b35b9ca).txt"
    expect run_repair() == printed(0, [
      "one.txt, 2026-03-01: edited",
      "  the edit is saved as {stormy}",
      "  restored from the beginning of {one}",
      "2026-03-01: repaired",
    ])
    expect text_of(one) == dark_night and text_of(stormy) == "{dark_night}And stormy.\n"
    expect inode_of(unfinished_draft) is none
  })
}

test "an edit that an interrupted repair displaced is saved and named, though not by a check"
    with scenarios {
  with_tool(() => {
    back_up("one", "true", ["d1"])
    helpers.record(["d1"])
    write("backups/.unleak/old-{fingerprint.of_bytes("edit").hex()}", "edit again")
    before = helpers.all_files()
    expect run_check() == printed(0, ["d1: sound"])
    expect helpers.all_files() == before

    late_draft = "novel/recovered-drafts/interrupted repair {label("edit again")}"
    expect run_repair()
      == printed(0, ["an edit that was made during a repair is saved as {late_draft}", "d1: sound"])
    expect text_of(late_draft) == "edit again"
  })
}

test "one run saves a displaced edit, uses an unfinished draft and clears both away"
    with scenarios {
  with_tool(() => {
    late_edit = "{bright_day}She smiled.\n"
    write("novel/four.txt", the_end)
    write(unfinished_draft, "{duke}He bo")
    write("backups/.unleak/old-{fingerprint.of_bytes(bright_day).hex()}", late_edit)
    write(one, dark_night)
    write("backups/2026-03-01.sums", "{header}{line_one}{line_two}")

    late_draft = "novel/recovered-drafts/interrupted repair (stray edit 835a8647)"
    expect run_repair() == printed(0, [
      "an edit that was made during a repair is saved as {late_draft}",
      "two.txt, 2026-03-01: missing",
      "  restored from the beginning of {unfinished_draft}",
      "2026-03-01: repaired",
    ])
    expect text_of("backups/2026-03-01/two.txt") == duke and text_of(late_draft) == late_edit
    expect inode_of("backups/.unleak") is none and inode_of(unfinished_draft) is none
  })
}

test "only an unfinished draft is discarded, and only the one that was seen"
    with Fs, Disk, FileInfo, FileControl = FakeDisk.new(), Process = FakeProcess.new() {
  (path, is_discarded) = each(
    ("recovered-drafts/.unleak-unfinished-draft", true),
    ("recovered-drafts/.unleak-unfinished-draft-2", true),
    ("recovered-drafts/.unleak-unfinished-draft-2 (stray edit ba7816bf)", false),
    ("old drafts/.unleak-unfinished-draft", false),
  )

  Fs.write_file("novel/recovered-drafts/.unleak-unfinished-draft", "a")
  Fs.write_file("novel/{path}", "ab")
  count = Fs.files.size
  discard_draft(
    WorkingFolder.open("novel"),
    path,
    io.Folder.open_to_read("novel").open(path).stat(),
  )
  expect Fs.files.has("novel/{path}") != is_discarded
  expect Fs.files.size == if is_discarded { count - 1 } else { count }
}
