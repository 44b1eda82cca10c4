// Where a check or a repair looks for true contents.
import server/scenarios { run_command }
import ./helpers { back_up, chmod, printed, refusal, with_tool, write }

table Hideout       | path: Str             | text: Str      | origin: Str {
  another_name      | "backups/d2/renamed"  | "true"         | "from"
  unrecorded_date   | "backups/d3/one.txt"  | "true"         | "from"
  working_folder    | "novel/old/one.txt"   | "true"         | "from"
  second_spare      | "stick/deep/down.bak" | "true"         | "from"
  the_file_itself   | "backups/d1/one.txt"  | "true, more"   | "from the beginning of"
  longer_work_file  | "novel/one.txt"       | "true story"   | "from the beginning of"
  longer_spare_file | "drive/whole book"    | "true, and so" | "from the beginning of"
}

test "true contents are found wherever they are, and near misses aren't taken" with scenarios {
  with_tool(() => {
    back_up("one.txt", "true", ["d1"])
    back_up("one.txt", "TRUE, later", ["d2"])
    helpers.record(["d1", "d2"])
    write("backups/d1/one.txt", "edit")
    write("drive/one.txt", "trUe")
    write("stick/one.txt", "tru")

    hideout = each(Hideout.all)
    write(hideout.path, hideout.text)
    lines = run_command("check backups --work novel --spare drive --spare stick").stdout.lines()
    expect lines[1] == "  can be restored {hideout.origin} {hideout.path}"
  })
}

test "the search goes on past what it can't read, and says so" with scenarios {
  with_tool(() => {
    back_up("one.txt", "true", ["d1"])
    helpers.record(["d1"])
    write("backups/d1/one.txt", "edit")
    for name in ["a/a", "b", "c"] { write("drive/{name}", "true") }
    chmod("drive/a", 0)
    chmod("drive/b", 0)
    expect run_command("check backups --work novel --spare drive") == printed(1, [
      "one.txt, d1: edited",
      "  can be restored from drive/c",
      "couldn't search drive/a: access is denied",
      "couldn't search drive/b: access is denied",
      "d1: can be repaired",
    ])
    expect run_command("check backups --work novel --spare unplugged")
      == refusal("unplugged: no such file or folder")
  })
}
