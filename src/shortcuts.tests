// Runs the real main on working folders that have symbolic links in them.
import server/scenarios { CommandResult, run_command }
import ./helpers { all_files, back_up, draft_texts, remove, symlink, text_of, write }
import ./main as program

// Two recorded dates share one.txt, and the working folder has its own copy.
fn with_novel(scene: fn()) {
  scenarios.run(program.main, autostart: false, () => {
    back_up("one.txt", "true", ["2026-03-01", "2026-03-02"])
    helpers.record(["2026-03-01", "2026-03-02"])
    write("work/one.txt", "true")
    scene()
  })
}

fn run(command: Str) -> CommandResult { run_command("{command} backups --work work") }

fn refusal(links: [Str]) -> CommandResult {
  advice = "is a shortcut into the backups: remove it, or replace it with a copy"
  CommandResult { exit_code: 2, stderr: links.map(link => "unleak: {link} {advice}\n").join("") }
}

test "a shortcut into a snapshot stops a run until it's replaced with a copy" with scenarios {
  with_novel(() => {
    remove("work/one.txt")
    symlink("../backups/2026-03-01/one.txt", "work/one.txt")
    write("backups/2026-03-01/one.txt", "true story")

    before = all_files()
    for command in ["repair", "check"] { expect run(command) == refusal(["work/one.txt"]) }
    expect all_files() == before

    remove("work/one.txt")
    write("work/one.txt", "true story")
    repair = run("repair")
    expect repair.exit_code == 0
    expect repair.stdout.ends_with("2026-03-01: repaired\n2026-03-02: repaired\n")
    expect draft_texts() == ["true story"] and text_of("work/one.txt") == "true story"
  })
}
