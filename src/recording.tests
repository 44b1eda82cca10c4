// Making records, and what comes of one that is missing, damaged or old.
import server/scenarios { CommandResult, run_command }
import ./fingerprint
import ./helpers {
  back_up, dark_night, duke, header, line_one, line_two, link, make_folder, printed, refusal,
  run_check, run_repair, symlink, text_of, with_tool, write,
}

test "record lists a snapshot's regular files" with scenarios {
  with_tool(() => {
    write("backups/jan/book/one.txt", "abc")
    link("backups/jan/book/one.txt", "backups/jan/copy.txt")
    symlink("copy.txt", "backups/jan/shortcut")
    expect run_command("record backups jan/") == CommandResult { stdout: "jan: recorded 2 files\n" }

    abc = fingerprint.of_bytes("abc").hex()
    file_lines = "{abc} 3 book/one.txt\n{abc} 3 copy.txt\n"
    expect text_of("backups/jan.sums")
      == "unleak-record {fingerprint.of_bytes(file_lines).hex()}\n{file_lines}"
  })
}

test "record never replaces a record" with scenarios {
  with_tool(() => {
    write("backups/jan/one.txt", "true")
    helpers.record(["jan"])
    before = text_of("backups/jan.sums")
    write("backups/jan/one.txt", "edited")
    expect run_command("record backups jan") == refusal("backups/jan.sums: it already exists")
    expect text_of("backups/jan.sums") == before
  })
}

test "record takes only a snapshot" with scenarios {
  with_tool(() => {
    make_folder("backups/jan/book")
    symlink("jan", "backups/latest")
    name = each("feb", "latest", "jan/book", "..")
    expect run_command("record backups {name}") == refusal("backups/{name} isn't a snapshot")
  })
}

fn write_chapters(folder: Str, one: Str = dark_night, two: Str = duke) {
  write("{folder}/one.txt", one)
  write("{folder}/two.txt", two)
}

test "a new record begins with the checksum of the rest, and is then sound" with scenarios {
  with_tool(() => {
    for folder in ["novel", "backups/2026-03-01"] { write_chapters(folder) }
    expect run_command("record backups 2026-03-01") == printed(0, ["2026-03-01: recorded 2 files"])
    expect text_of("backups/2026-03-01.sums") == "{header}{line_one}{line_two}"
    expect run_check() == printed(0, ["2026-03-01: sound"])
  })
}

test "a file that a good record doesn't list is reported, and does no harm" with scenarios {
  with_tool(() => {
    write_chapters("novel")
    write_chapters("backups/2026-03-01", one: "It was a bright day.\n")
    write("backups/2026-03-01/one.txt~", "leftover\n")
    write("backups/2026-03-01.sums", "{header}{line_one}{line_two}")
    expect run_check() == printed(1, [
      "one.txt, 2026-03-01: edited",
      "  can be restored from novel/one.txt",
      "one.txt~, 2026-03-01: not in the record",
      "2026-03-01: can be repaired",
    ])
  })
}

test "a record of no files isn't taken for an emptied one" with scenarios {
  with_tool(() => {
    for path in ["novel", "backups/d1"] { make_folder(path) }
    helpers.record(["d1"])
    write("backups/d1/one.txt~", "leftover")
    expect run_check() == printed(0, ["one.txt~, d1: not in the record", "d1: sound"])
  })
}

test "a date with no usable record is named" with scenarios {
  with_tool(() => {
    back_up("one.txt", "first", ["d1", "d2"])
    write("backups/d2.sums", "nonsense\n")
    expect run_check() == printed(1, [
      "d1: can't be checked: backups/d1.sums: no such file or folder",
      "d2: can't be checked: line 1 of its record: expected a checksum, a size and a path",
    ])
  })
}

test "a date whose record was emptied or cut short isn't called sound" with scenarios {
  with_tool(() => {
    for path in ["one", "two"] { back_up(path, "true", ["d1"]) }
    helpers.record(["d1"])
    whole = text_of("backups/d1.sums") else panic("it was just recorded")
    lines = whole.lines()
    write("backups/d1.sums", each("", "{lines[..lines.size - 1].join("\n")}\n"))
    write("backups/d1/two", "true story")
    expect run_command("{each("check", "repair")} backups --work novel")
      == printed(1, ["d1: can't be checked: its record is damaged"])
  })
}

test "an empty record is damaged, and one with no header still works" with scenarios {
  with_tool(() => {
    write_chapters("novel")
    write_chapters("backups/2026-03-01", one: "{dark_night}And stormy.\n")
    write("backups/2026-03-01.sums", "")
    write_chapters("backups/2026-03-02")
    write("backups/2026-03-02.sums", "{line_one}{line_two}")
    expect run_check()
      == printed(1, ["2026-03-01: can't be checked: its record is damaged", "2026-03-02: sound"])
  })
}

test "an empty record is good for a snapshot with no regular files" with scenarios {
  with_tool(() => {
    for path in ["novel", "backups/d1/book"] { make_folder(path) }
    symlink("book", "backups/d1/shortcut")
    write("backups/d1.sums", "")
    expect run_check() == printed(0, ["d1: sound"])
  })
}

test "a date with a damaged record is searched, but not changed" with scenarios {
  with_tool(() => {
    write("novel/two.txt", duke)
    write_chapters("backups/2026-03-01", two: "The duke left.\n")
    write("backups/2026-03-01.sums", "{header}{line_one}")
    write("backups/2026-03-02/two.txt", duke)
    write("backups/2026-03-02.sums", "{header}{line_one}{line_two}")
    expect run_repair() == printed(1, [
      "one.txt, 2026-03-02: missing",
      "  restored from backups/2026-03-01/one.txt",
      "2026-03-01: can't be checked: its record is damaged",
      "2026-03-02: repaired",
    ])
    expect text_of("backups/2026-03-01/two.txt") == "The duke left.\n"
  })
}
