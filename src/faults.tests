// Interrupts a repair, or races it, at each of its file operations.
import sim
import server/scenarios { check_concurrent, main_host, power_loss }
import ./helpers {
  FileState, all_files, back_up, check_command, draft_texts, link, protect_command, remove,
  repair_command, run_protect, run_repair, text_of, with_tool, write,
}

// `leaked` is what the name holds before the repair.
table Name | path: Str             | truth: Str  | leaked: Str? {
  first    | "backups/d1/one"      | "Once"      | "Once upon a time"
  second   | "backups/d2/one"      | "Once upon" | "Once upon a time"
  third    | "backups/d3/one"      | "Once upon" | "Once upon a time"
  shared   | "backups/d1/notes"    | "plot"      | "plot"
  deleted  | "backups/d3/book/two" | "End"       | none
}

// The edited file is the only source of two versions, and no name outside the snapshots keeps it.
fn with_leak(scene: fn()) {
  with_tool(() => {
    back_up("one", "Once", ["d1"])
    back_up("notes", "plot", ["d1"])
    link("backups/d1/notes", "novel/notes")
    helpers.record(["d1"])

    write("backups/d1/one", "Once upon")
    for date in ["d2", "d3"] { link("backups/d1/one", "backups/{date}/one") }
    back_up("book/two", "End", ["d2", "d3"])
    helpers.record(["d2", "d3"])

    write("backups/d1/one", "Once upon a time")
    remove("backups/d3/book")
    for top in ["backups", "novel"] { helpers.chown(top, helpers.novelist) }
    scene()
  })
}

// The files that a repair has no business with, which are the records and her working files.
fn bystanders() -> Map<Text, FileState> {
  var files = all_files()
  files.retain((path, _) => path.ends_with(".sums") or path == "novel/notes")
  files
}

fn expect_no_harm() {
  for name in Name.all {
    expect text_of(name.path) == name.truth or text_of(name.path) == name.leaked
  }

  if [Name.first, Name.second, Name.third].any(name => text_of(name.path) == name.truth) {
    expect draft_texts().has("Once upon a time")
  }
}

fn expect_repaired() {
  for name in Name.all { expect text_of(name.path) == name.truth }
  expect draft_texts() == ["Once upon a time"]

  files = all_files()
  expect files.get(Name.second.path) == files.get(Name.third.path)
  expect files.get(Name.shared.path) != files.get("novel/notes")
  expect not files.any((path, _) => path.contains("/."))
  for top in ["backups", "novel"] { expect helpers.not_owned_by(helpers.novelist, top) == [] }
}

test "whatever fails, no text is lost, and another run finishes the repair" with scenarios {
  set_time_limit(120s)
  can_swap = each(true, false)
  with_leak(() => {
    main_host().edit_disk(disk => { disk.supports_swaps = can_swap })
    before = bystanders()
    exit_code = simulate(() => run_repair().exit_code)
    expect_no_harm()
    expect bystanders() == before

    if exit_code != 0 { expect run_repair().exit_code == 0 }
    power_loss()
    expect_repaired()
    expect bystanders() == before
  })
}

test "two commands at once act as if one ran after the other" with scenarios {
  set_time_limit(120s)
  second = each(repair_command, protect_command, check_command)
  with_leak(() => check_concurrent(repair_command, second))
}

fn writable_names() -> List<Str> {
  Name.all.map(name => name.path).filter(path => helpers.mode_of(path) != 0o444)
}

test "whatever fails, a file is protected or she's told, and another run finishes" with scenarios {
  set_time_limit(120s)
  with_leak(() => {
    expect run_repair().exit_code == 0
    before = all_files()
    run = simulate(() => run_protect())
    expect all_files() == before

    if run.exit_code is 0 | 1 {
      for path in writable_names() { expect was_named(path, run.stdout) }
    }

    if run.exit_code == 0 {
      expect run.stdout.lines().last() == "protected 6 files"
    } else {
      expect run_protect().exit_code == 0
    }

    power_loss()
    expect writable_names() == [] and all_files() == before
    expect helpers.mode_of("novel/notes") == 0o644
  })
}

// A line names this file or a folder above it, or says that its date can't be checked.
fn was_named(path: Str, output: Str) -> Bool {
  date = path.split('/').get(1) else panic("it's in a snapshot")
  output.lines().any(line => {
    line.starts_with("{date}: can't be checked")
      or (line.strip_prefix("couldn't protect ") is some(rest)
        and "{path}/".starts_with("{rest.cut(':').0}/"))
  })
}

test "a working file that's linked into a snapshot at any moment stays writable" with scenarios {
  set_time_limit(120s)
  with_leak(() => {
    expect run_repair().exit_code == 0
    _ = helpers.pause_at_each_operation(protect_command, max_operations: 400, _ => {
      remove(Name.first.path)
      link("novel/notes", Name.first.path)
    })

    expect helpers.mode_of("novel/notes") == 0o644
  })
}

test "an edit that's made at any moment of a repair isn't lost" with scenarios {
  set_time_limit(120s)

  // Without a swap, nothing can keep a new file that takes the name just before the repair does.
  (replaces_file, can_swap) = each((false, true), (true, true), (false, false))
  with_leak(() => {
    main_host().edit_disk(disk => { disk.supports_swaps = can_swap })
    edit_made = helpers.pause_at_each_operation(repair_command, max_operations: 700, _ => {
      if replaces_file { remove(Name.third.path) }
      write(Name.third.path, "Once upon a dream")
    })

    if edit_made is none { return }

    expect run_repair().exit_code == 0
    for name in Name.all { expect text_of(name.path) == name.truth }
    expect draft_texts().has("Once upon a dream")
  })
}

test "no date is called repaired if a shortcut to it was made during the repair" with scenarios {
  operation = each(1, 100, 200, 300)
  with_leak(() => {
    (run, was_made) = sim.pause_at_file_operation(
      operation,
      1m,
      () => run_repair(),
      _ => helpers.symlink("../backups/d1/one", "novel/old"),
    )

    expect was_made is not none and run.exit_code == 2
    expect run.stderr.starts_with("unleak: novel/old is a shortcut into the backups")
    expect not run.stdout.contains(": repaired")
    expect_no_harm()
  })
}

// Each of these can only be restored once the one above it has been.
table Chained | path: Str          | truth: Str     | leaked: Str? {
  insertion   | "backups/d2/one"   | "a\nb\nc\nD\n" | "a\nb\nc, too\nD\n"
  mix         | "backups/d1/one"   | "a\nb\nc\nd\n" | "X\nb\nc\nd\n"
  beginning   | "backups/d1/start" | "a\nb\nc\nd"   | none
  last_mix    | "backups/d2/start" | "A\nb\nc\nd"   | "A\nb\nc\nY"
}

test "whatever fails, another run pieces together all that the first could have" with scenarios {
  set_time_limit(120s)
  with_tool(() => {
    helpers.make_folder("novel")
    for name in Chained.all { write(name.path, name.truth) }
    helpers.record(["d1", "d2"])
    for name in Chained.all {
      if name.leaked is some(text) { write(name.path, text) } else { remove(name.path) }
    }

    exit_code = simulate(() => run_repair().exit_code)
    for name in Chained.all {
      if text_of(name.path) == name.leaked { continue }
      expect text_of(name.path) == name.truth
      if name.leaked is some(text) { expect draft_texts().has(text) }
    }

    if exit_code != 0 { expect run_repair().exit_code == 0 }
    power_loss()
    for name in Chained.all { expect text_of(name.path) == name.truth }
    expect draft_texts()
      == Chained.all.filter_map(name => name.leaked.map(text => Text(text))).sorted()
  })
}
