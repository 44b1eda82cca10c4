// Runs the real main on working folders that have symbolic links in them.
import io
import system
import server/scenarios { CommandResult, main_host, run_command }
import ./helpers {
  all_files, back_up, draft_texts, make_folder, remove, symlink, text_of, with_tool, write,
}

// Two recorded dates share one.txt, and the working folder has its own copy.
fn with_novel(scene: fn()) {
  with_tool(() => {
    back_up("one.txt", "true", ["2026-03-01", "2026-03-02"])
    helpers.record(["2026-03-01", "2026-03-02"])
    write("novel/one.txt", "true")
    scene()
  })
}

fn run(command: Str) -> CommandResult { run_command("{command} backups --work novel") }

fn stopped_by(links: [Str]) -> CommandResult {
  advice = "is a shortcut into the backups: remove it, or replace it with a copy"
  CommandResult { exit_code: 2, stderr: links.map(link => "unleak: {link} {advice}\n").join("") }
}

fn all_sound(unfollowed: [Str]) -> CommandResult {
  lines = unfollowed.map(link => "didn't follow {link}\n").join("")
  CommandResult { stdout: "{lines}2026-03-01: sound\n2026-03-02: sound\n" }
}

test "a shortcut into a snapshot stops a run until it's replaced with a copy" with scenarios {
  with_novel(() => {
    remove("novel/one.txt")
    symlink("../backups/2026-03-01/one.txt", "novel/one.txt")
    write("backups/2026-03-01/one.txt", "true story")

    before = all_files()
    for command in ["repair", "check"] { expect run(command) == stopped_by(["novel/one.txt"]) }
    expect all_files() == before

    remove("novel/one.txt")
    write("novel/one.txt", "true story")
    repair = run("repair")
    expect repair.exit_code == 0
    expect repair.stdout.ends_with("2026-03-01: repaired\n2026-03-02: repaired\n")
    expect draft_texts() == ["true story"] and text_of("novel/one.txt") == "true story"
  })
}

test "each shortcut is named, through a chain and even if its file is gone" with scenarios {
  with_novel(() => {
    symlink("2026-03-02", "backups/latest")
    symlink("../backups/latest", "novel/old")
    make_folder("novel/notes")
    symlink("../../backups/2026-03-01/gone.txt", "novel/notes/gone.txt")
    expect run("check") == stopped_by(["novel/notes/gone.txt", "novel/old"])
  })
}

test "a refused repair doesn't even clear up after an interrupted one" with scenarios {
  with_novel(() => {
    write("backups/.unleak/old-0", "an edit")
    symlink("../backups/2026-03-01", "novel/old")
    before = all_files()
    expect run("repair") == stopped_by(["novel/old"])
    expect all_files() == before
  })
}

test "the other refusals come first" with scenarios {
  with_novel(() => {
    symlink("../backups/2026-03-01", "novel/a")
    command = each("check", "repair")
    expect run_command("{command} backups --work novel --spare unplugged").stderr
      == "unleak: unplugged: no such file or folder\n"

    make_folder("novel/locked")
    helpers.chmod("novel/locked", 0)
    expect run(command).stderr == "unleak: novel/locked: access is denied\n"

    symlink("../backups/2026-03-01", "novel/recovered-drafts")
    expect run(command).stderr == "unleak: the folder for drafts has to be apart from the backups\n"
  })
}

test "a shortcut is refused if it leads into a part of a snapshot that's locked" with scenarios {
  with_novel(() => {
    helpers.chmod("backups/2026-03-01", 0)
    symlink("../backups/2026-03-01/book/one.txt", "novel/old")
    expect run("check") == stopped_by(["novel/old"])
  })
}

test "a shortcut is refused even if it spells the backups' name differently" with scenarios {
  with_novel(() => {
    main_host().edit_disk(disk => { disk.ignores_case = true })
    symlink("../BACKUPS/2026-03-01", "novel/old")
    expect run("check") == stopped_by(["novel/old"])
  })
}

test "a spare that's in the working folder doesn't excuse a shortcut" with scenarios {
  with_novel(() => {
    make_folder("novel/stick")
    symlink("../../backups/2026-03-01", "novel/stick/old")
    expect run_command("check backups --work novel --spare {each("novel/stick", "novel", ".")}")
      == stopped_by(["novel/stick/old"])
  })
}

test "a loop and a shortcut out of the working folder are named, and change no verdict"
    with scenarios {
  with_novel(() => {
    main_host().run_function(() => io.rename("backups", "novel/backups"))
    symlink("2026-03-02", "novel/backups/latest")
    symlink("backups", "novel/all")
    symlink("one.txt", "novel/current")
    symlink("loop", "novel/loop")
    helpers.link("novel/backups/2026-03-01/one.txt", "elsewhere/one.txt")
    symlink("../elsewhere", "novel/book2")
    expect run_command("{each("check", "repair")} novel/backups --work {each("novel", "novel/")}")
      == all_sound(["novel/book2", "novel/loop"])
  })
}

test "nothing behind a shortcut is searched, and its line comes just before the dates'"
    with scenarios {
  with_novel(() => {
    for path in ["backups/2026-03-01/one.txt", "novel/one.txt"] { write(path, "edit") }
    for path in ["elsewhere/one.txt", "stick/locked/one.txt"] { write(path, "true") }
    helpers.chmod("stick/locked", 0)
    symlink("../elsewhere", "novel/book2")
    symlink("../stick/locked/one.txt", "novel/locked")
    command = each("check", "repair")
    expect run_command("{command} backups --work novel --spare stick").stdout.lines().last_items(5)
      == [
        "couldn't search stick/locked: access is denied",
        "didn't follow novel/book2",
        "didn't follow novel/locked",
        "2026-03-01: can't be repaired: one.txt",
        "2026-03-02: can't be repaired: one.txt",
      ]
  })
}

type Area = working | backed_up | elsewhere

// Where a link can end. Nothing has the names that end in "gone".
table End       | path: Str                      | area: Area {
  chapter       | "novel/one.txt"                | :working
  work          | "novel"                        | :working
  work_gone     | "novel/gone"                   | :working
  old_chapter   | "backups/2026-03-01/one.txt"   | :backed_up
  snapshot      | "backups/2026-03-02"           | :backed_up
  record        | "backups/2026-03-01.sums"      | :backed_up
  snapshot_gone | "backups/2026-03-01/gone"      | :backed_up
  date_gone     | "backups/2026-03-03/book/gone" | :backed_up
  backups       | "backups"                      | :elsewhere
  like_backups  | "backups-old/gone"             | :elsewhere
  like_work     | "novel-old"                    | :elsewhere
  above         | "."                            | :elsewhere
}

// Where a link can be, in order of path.
table Link    | path: Str                 | to_top: Str {
  in_backups  | "backups/latest"          | ".."
  in_snapshot | "backups/2026-03-02/link" | "../.."
  in_spare    | "novel-old/link"          | ".."
  beside_book | "novel/book.txt"          | ".."
  in_book     | "novel/book/link"         | "../.."
  last        | "novel/last"              | ".."
}

type Target = end(End) | link(Link)
type Spelling = relative | absolute | roundabout

fn spell(link: Link, target: Target, spelling: Spelling) -> Text {
  path = match target {
    :end(end) => end.path
    :link(next) => next.path
  }

  match spelling {
    :relative => "{link.to_top}/{path}"
    :absolute => "/here/{path}"
    :roundabout => "{link.to_top}/door/../..//{path}"  // The door leads two folders down.
  }
}

type Layout = Map<Link, Target>

// Returns none for a loop.
fn area_of(start: Link, layout: Layout) -> Area? {
  var link = start
  for _ in 0..=layout.size {
    match layout.get(link) {
      some(:end(end)) => return end.area
      some(:link(next)) => link = next
      none if link.path.starts_with("novel/") => return :working
      none => return if link.path.starts_with("backups/") { :backed_up } else { :elsewhere }
    }
  }

  none
}

// Saves as her editor does, following any links. It's no matter if the system refuses.
fn write_through(path: Str) {
  main_host().run_function(() => io.open_to_write(system.any_path(path)).add("edit") catch _ {})
}

test "a run is refused just if a shortcut leads into the backups, by whatever way" (
  links: List<(Link, Target, Spelling)>,
) with scenarios {
  with_novel(() => {
    for path in ["novel/book", "novel-old/hall"] { make_folder(path) }
    symlink("novel-old/hall", "door")
    var layout = Layout()
    for (link, target, spelling) in links {
      if layout.has(link) { continue }
      layout[link] = target
      symlink(spell(link, target, spelling), link.path)
    }

    hers = Link.all.filter(link => layout.has(link) and link.path.starts_with("novel/"))
    refused = hers.filter(link => area_of(link, layout) == :backed_up).map(link => link.path)
    unfollowed = hers.filter(link => area_of(link, layout) != :working).map(link => link.path)
    expected = if refused.is_empty() { all_sound(unfollowed) } else { stopped_by(refused) }

    before = all_files()
    for command in ["check", "repair"] {
      expect run_command("{command} backups --work novel --spare novel-old") == expected
    }

    expect all_files() == before

    // Whatever the model says, no save through a link that was let by can reach the backups.
    for link in hers {
      if not refused.has(link.path) { write_through(link.path) }
    }

    for path, file in all_files() {
      if path.starts_with("backups/") { expect before.get(path) == file }
    }
  })
}
