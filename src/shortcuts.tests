// Runs the real main on working folders that have symbolic links in them.
import io
import system
import server/scenarios { CommandResult, main_host, run_command }
import ./helpers { all_files, back_up, draft_texts, make_folder, remove, symlink, text_of, write }
import ./main as program

// Two recorded dates share one.txt, and the working folder has its own copy.
fn with_novel(scene: fn()) {
  scenarios.run(program.main, autostart: false, () => {
    back_up("one.txt", "true", ["2026-03-01", "2026-03-02"])
    helpers.record(["2026-03-01", "2026-03-02"])
    write("work/one.txt", "true")
    scene()
  })
}

fn run(command: Str) -> CommandResult { run_command("{command} backups --work work") }

fn refusal(links: [Str]) -> CommandResult {
  advice = "is a shortcut into the backups: remove it, or replace it with a copy"
  CommandResult { exit_code: 2, stderr: links.map(link => "unleak: {link} {advice}\n").join("") }
}

fn all_sound(unfollowed: [Str]) -> CommandResult {
  lines = unfollowed.map(link => "didn't follow {link}\n").join("")
  CommandResult { stdout: "{lines}2026-03-01: sound\n2026-03-02: sound\n" }
}

test "a shortcut into a snapshot stops a run until it's replaced with a copy" with scenarios {
  with_novel(() => {
    remove("work/one.txt")
    symlink("../backups/2026-03-01/one.txt", "work/one.txt")
    write("backups/2026-03-01/one.txt", "true story")

    before = all_files()
    for command in ["repair", "check"] { expect run(command) == refusal(["work/one.txt"]) }
    expect all_files() == before

    remove("work/one.txt")
    write("work/one.txt", "true story")
    repair = run("repair")
    expect repair.exit_code == 0
    expect repair.stdout.ends_with("2026-03-01: repaired\n2026-03-02: repaired\n")
    expect draft_texts() == ["true story"] and text_of("work/one.txt") == "true story"
  })
}

test "each shortcut is named, through a chain and even if its file is gone" with scenarios {
  with_novel(() => {
    symlink("2026-03-02", "backups/latest")
    symlink("../backups/latest", "work/old")
    make_folder("work/notes")
    symlink("../../backups/2026-03-01/gone.txt", "work/notes/gone.txt")
    expect run("check") == refusal(["work/notes/gone.txt", "work/old"])
  })
}

test "a refused repair doesn't even clear up after an interrupted one" with scenarios {
  with_novel(() => {
    write("backups/.unleak/old-0", "an edit")
    symlink("../backups/2026-03-01", "work/old")
    before = all_files()
    expect run("repair") == refusal(["work/old"])
    expect all_files() == before
  })
}

test "the other refusals come first" with scenarios {
  with_novel(() => {
    symlink("../backups/2026-03-01", "work/a")
    command = each("check", "repair")
    expect run_command("{command} backups --work work --spare unplugged").stderr
      == "unleak: unplugged: no such file or folder\n"

    make_folder("work/locked")
    helpers.chmod("work/locked", 0)
    expect run(command).stderr == "unleak: work/locked: access is denied\n"

    symlink("../backups/2026-03-01", "work/recovered-drafts")
    expect run(command).stderr == "unleak: the folder for drafts has to be apart from the backups\n"
  })
}

test "a shortcut is refused if it leads into a part of a snapshot that's locked" with scenarios {
  with_novel(() => {
    helpers.chmod("backups/2026-03-01", 0)
    symlink("../backups/2026-03-01/book/one.txt", "work/old")
    expect run("check") == refusal(["work/old"])
  })
}

test "a shortcut is refused even if it spells the backups' name differently" with scenarios {
  with_novel(() => {
    main_host().edit_disk(disk => { disk.ignores_case = true })
    symlink("../BACKUPS/2026-03-01", "work/old")
    expect run("check") == refusal(["work/old"])
  })
}

test "a spare that's in the working folder doesn't excuse a shortcut" with scenarios {
  with_novel(() => {
    make_folder("work/stick")
    symlink("../../backups/2026-03-01", "work/stick/old")
    expect run_command("check backups --work work --spare {each("work/stick", "work", ".")}")
      == refusal(["work/stick/old"])
  })
}

test "a loop and a shortcut out of the working folder are named, and change no verdict"
    with scenarios {
  with_novel(() => {
    main_host().run_function(() => io.rename("backups", "work/backups"))
    symlink("2026-03-02", "work/backups/latest")
    symlink("backups", "work/all")
    symlink("one.txt", "work/current")
    symlink("loop", "work/loop")
    helpers.link("work/backups/2026-03-01/one.txt", "elsewhere/one.txt")
    symlink("../elsewhere", "work/book2")
    expect run_command("{each("check", "repair")} work/backups --work {each("work", "work/")}")
      == all_sound(["work/book2", "work/loop"])
  })
}

test "nothing behind a shortcut is searched, and its line comes just before the dates'"
    with scenarios {
  with_novel(() => {
    for path in ["backups/2026-03-01/one.txt", "work/one.txt"] { write(path, "edit") }
    for path in ["elsewhere/one.txt", "stick/locked/one.txt"] { write(path, "true") }
    helpers.chmod("stick/locked", 0)
    symlink("../elsewhere", "work/book2")
    symlink("../stick/locked/one.txt", "work/locked")
    command = each("check", "repair")
    expect run_command("{command} backups --work work --spare stick").stdout.lines().last_items(5)
      == [
        "couldn't search stick/locked: access is denied",
        "didn't follow work/book2",
        "didn't follow work/locked",
        "2026-03-01: can't be repaired: one.txt",
        "2026-03-02: can't be repaired: one.txt",
      ]
  })
}

type Area = working | backed_up | elsewhere

// Where a link can end. Nothing has the names that end in "gone".
table End       | path: Str                      | area: Area {
  chapter       | "work/one.txt"                 | :working
  work          | "work"                         | :working
  work_gone     | "work/gone"                    | :working
  old_chapter   | "backups/2026-03-01/one.txt"   | :backed_up
  snapshot      | "backups/2026-03-02"           | :backed_up
  record        | "backups/2026-03-01.sums"      | :backed_up
  snapshot_gone | "backups/2026-03-01/gone"      | :backed_up
  date_gone     | "backups/2026-03-03/book/gone" | :backed_up
  backups       | "backups"                      | :elsewhere
  like_backups  | "backups-old/gone"             | :elsewhere
  like_work     | "work-old"                     | :elsewhere
  above         | "."                            | :elsewhere
}

// Where a link can be, in order of path.
table Link    | path: Str                 | to_top: Str {
  in_backups  | "backups/latest"          | ".."
  in_snapshot | "backups/2026-03-02/link" | "../.."
  in_spare    | "work-old/link"           | ".."
  beside_book | "work/book.txt"           | ".."
  in_book     | "work/book/link"          | "../.."
  last        | "work/last"               | ".."
}

type Target = end(End) | link(Link)
type Spelling = relative | absolute | roundabout

fn spell(link: Link, target: Target, spelling: Spelling) -> Text {
  path = match target {
    :end(end) => end.path
    :link(next) => next.path
  }

  match spelling {
    :relative => "{link.to_top}/{path}"
    :absolute => "/here/{path}"
    :roundabout => "{link.to_top}/door/../..//{path}"  // The door leads two folders down.
  }
}

type Layout = Map<Link, Target>

// Returns none for a loop.
fn area_of(start: Link, layout: Layout) -> Area? {
  var link = start
  for _ in 0..=layout.size {
    match layout.get(link) {
      some(:end(end)) => return end.area
      some(:link(next)) => link = next
      none if link.path.starts_with("work/") => return :working
      none => return if link.path.starts_with("backups/") { :backed_up } else { :elsewhere }
    }
  }

  none
}

// Saves as her editor does, following any links. It's no matter if the system refuses.
fn write_through(path: Str) {
  main_host().run_function(() => io.open_to_write(system.any_path(path)).add("edit") catch _ {})
}

test "a run is refused just if a shortcut leads into the backups, by whatever way" (
  links: List<(Link, Target, Spelling)>,
) with scenarios {
  with_novel(() => {
    for path in ["work/book", "work-old/hall"] { make_folder(path) }
    symlink("work-old/hall", "door")
    var layout = Layout()
    for (link, target, spelling) in links {
      if layout.has(link) { continue }
      layout[link] = target
      symlink(spell(link, target, spelling), link.path)
    }

    hers = Link.all.filter(link => layout.has(link) and link.path.starts_with("work/"))
    refused = hers.filter(link => area_of(link, layout) == :backed_up).map(link => link.path)
    unfollowed = hers.filter(link => area_of(link, layout) != :working).map(link => link.path)
    expected = if refused.is_empty() { all_sound(unfollowed) } else { refusal(refused) }

    before = all_files()
    for command in ["check", "repair"] {
      expect run_command("{command} backups --work work --spare work-old") == expected
    }

    expect all_files() == before

    // Whatever the model says, no save through a link that was let by can reach the backups.
    for link in hers {
      if not refused.has(link.path) { write_through(link.path) }
    }

    for path, file in all_files() {
      if path.starts_with("backups/") { expect before.get(path) == file }
    }
  })
}
