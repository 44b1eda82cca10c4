// The permissions, owners and times of the files and folders that a repair makes.
import system { FileTime }
import server/scenarios { run_command }
import ./helpers { back_up, chmod, remove, run_repair, with_tool, write }

test "a copy has its source's time, and its source's permissions only if the file was missing"
    with scenarios {
  with_tool(() => {
    for path in ["edited", "missing"] {
      back_up(path, path, ["d1"])
      chmod("backups/d1/{path}", 0o640)
      write("novel/{path}", path)
      chmod("novel/{path}", 0o600)
      helpers.set_modified_time("novel/{path}", FileTime.from_seconds(1000))
    }

    helpers.record(["d1"])
    write("backups/d1/edited", "edit")
    remove("backups/d1/missing")
    expect run_repair().exit_code == 0

    expect helpers.mode_of("backups/d1/edited") == 0o640
    expect helpers.mode_of("backups/d1/missing") == 0o600
    for path in ["edited", "missing"] {
      expect helpers.modified_time_of("backups/d1/{path}") == FileTime.from_seconds(1000)
    }
  })
}

test "under sudo, a missing file isn't given to the owner of the spare" with scenarios {
  with_tool(() => {
    back_up("one", "true", ["d1"])
    helpers.record(["d1"])
    remove("backups/d1/one")
    helpers.chown("backups", helpers.novelist)
    write("stick/one", "true")
    chmod("stick/one", 0o600)
    helpers.chown("stick", 501)
    expect run_command("repair backups --work novel --spare stick").exit_code == 0
    expect helpers.not_owned_by(helpers.novelist, "backups") == []
  })
}

type Loss = edited | file_deleted | folder_deleted

test "under sudo, her files come back as hers, whoever has the source" with scenarios {
  with_tool(() => {
    text = each("", "true")
    back_up("home/book/one", text, ["d1"])
    helpers.record(["d1"])
    match each(Loss.all) {
      :edited => write("backups/d1/home/book/one", "edit")
      :file_deleted => remove("backups/d1/home/book/one")
      :folder_deleted => remove("backups/d1/home/book")
    }

    // Backups that root makes have folders of root's above hers.
    helpers.chown(each("backups", "backups/d1/home"), helpers.novelist)
    write("stick/one", "{text}{each("", " story")}")
    helpers.chown("stick", each(0, 501, helpers.novelist))

    expect run_command("repair backups --work novel --spare stick").exit_code == 0
    expect helpers.not_owned_by(helpers.novelist, "backups/d1/home") == []
  })
}

test "in a folder of root's, a missing file has its source's owner" with scenarios {
  with_tool(() => {
    back_up("one", "true", ["d1"])
    helpers.record(["d1"])
    remove("backups/d1/one")
    write("novel/one", "true")
    helpers.chown("novel", helpers.novelist)
    expect run_repair().exit_code == 0
    expect helpers.not_owned_by(helpers.novelist, "backups/d1") == ["backups/d1"]
  })
}

test "a folder of root's that's in use stays root's" with scenarios {
  with_tool(() => {
    for path in ["book/kept", "book/missing"] { back_up(path, "true", ["d1"]) }
    helpers.record(["d1"])
    remove("backups/d1/book/missing")
    helpers.chown("backups", helpers.novelist)
    helpers.chown("backups/d1/book", 0)
    expect run_repair().exit_code == 0
    expect helpers.not_owned_by(helpers.novelist, "backups").has("backups/d1/book")
  })
}
