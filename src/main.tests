// These tests run the real main on a simulated machine.
import server/scenarios { CommandResult, run_command }
import ./fingerprint
import ./helpers { link, make_folder, symlink, text_of, write }

fn with_tool(scene: fn()) { scenarios.run(main, autostart: false, scene) }

fn refusal(message: Str) -> CommandResult {
  CommandResult { exit_code: 2, stderr: "unleak: {message}\n" }
}

test "record lists a snapshot's regular files" with scenarios {
  with_tool(() => {
    write("backups/jan/book/one.txt", "abc")
    link("backups/jan/book/one.txt", "backups/jan/copy.txt")
    symlink("copy.txt", "backups/jan/shortcut")
    expect run_command("record backups jan/") == CommandResult { stdout: "jan: recorded 2 files\n" }

    abc = fingerprint.of_bytes("abc").hex()
    expect text_of("backups/jan.sums") == "{abc} 3 book/one.txt\n{abc} 3 copy.txt\n"
  })
}

test "record never replaces a record" with scenarios {
  with_tool(() => {
    write("backups/jan/one.txt", "true")
    helpers.record(["jan"])
    before = text_of("backups/jan.sums")
    write("backups/jan/one.txt", "edited")
    expect run_command("record backups jan") == refusal("backups/jan.sums: it already exists")
    expect text_of("backups/jan.sums") == before
  })
}

test "record takes only a snapshot" with scenarios {
  with_tool(() => {
    make_folder("backups/jan/book")
    symlink("jan", "backups/latest")
    name = each("feb", "latest", "jan/book", "..")
    expect run_command("record backups {name}") == refusal("backups/{name} isn't a snapshot")
  })
}
