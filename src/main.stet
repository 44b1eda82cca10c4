// unleak repairs hard-linked snapshots that were changed by writing through a shared file.
import cli
import io
import printf
import system
import ./backups
import ./diagnosis { Diagnosis }
import ./drafts
import ./folders { Folders, WorkingFolder }
import ./hunt { Hunt }
import ./leftovers
import ./placing
import ./protection { Protection }
import ./repair
import ./report
import ./shortcuts
import ./slots
import ./staging
import ./survey { Snapshot }
import ./verdicts { DateVerdict }

// Repairs hard-linked snapshots that were changed by writing through a shared file.
type Command =
  | record(backups: cli.File, date: Text)  // record the sizes and checksums of a new snapshot
  | check(backups: cli.File, Options)      // say what's wrong, and change nothing
  // save stray edits as drafts, and restore each date
  | repair(backups: cli.File, Options, RepairOptions)

data Options {
  work: cli.File,         // the working folder
  spare: List<cli.File>,  // another folder or drive to search
}

data RepairOptions {
  protect: Bool,  // then make the snapshots' files read-only
}

Command is cli.Cli
RepairOptions is cli.Cli
Options is cli.Cli { work as "--work FOLDER", spare as "--spare FOLDER" }

// These are all the ways in which the program changes files, and each has claims about what it may
// change. Only `placing.put` changes a snapshot's names, and only `repair.run` calls that.
claim never uses files except [
  files.read,
  io.Folder.open_to_edit,
  io.Folder.lock,
  backups.record,
  drafts.save,
  staging.stage,
  placing.put,
  slots.release,
  leftovers.clear_hidden_folder,
  leftovers.discard_draft,
  protection.run,
]

claim never uses placing.put except [repair.run]
claim never uses protection.run except [protect]

// A name in a snapshot gets the contents that its own date's record lists, or keeps those that it
// has. Either way, that date has a record.
claim before placing.put(_, file, date, finding) {
  backups.was_recorded(date, finding.path, file.contents)
    or (backups.was_recorded(date, finding.path, finding.recorded)
      and finding.state is :file(found)
      and found.contents == file.contents)
}

// The claims of these functions speak of paths in the folder that they're given.
claim before backups.read_record(folder) { is_backups(folder) }
claim before backups.read_listed_contents(folder) { is_backups(folder) }
claim before staging.stage(folders) { is_backups(folders.backups) }
claim before placing.put(folder) { is_backups(folder) }
claim before slots.release(folders) { is_backups(folders.backups) }
claim before leftovers.clear_hidden_folder(folders) { is_backups(folders.backups) }
claim before protection.run(folder) { is_backups(folder) }

spec fn is_backups(folder: io.Folder) -> Bool {
  any open_folders returned opened { identical(opened.backups, folder) }
}

// A reason not to start at all.
data Refusal { message: Text }

fn record(backups_path: Path, date: Str) -> u8 {
  folder = io.Folder.open_to_edit(backups_path)
  _lock = folder.lock()
  if not backups.dates(folder).has(date) {
    fail Refusal { message: "{folder.name_of(date)} isn't a snapshot" }
  }

  count = backups.record(folder, date)
  print(["{date}: recorded {count.with_noun("file", "files")}"])
  0
}

// Every date of the latest survey was given its verdict, and the exit code is 0 just if all of
// them were sound, and any protecting had no failures.
spec fn told_of_last_survey(exit_code: u8) -> Bool {
  last survey.run returned latest
    and (any conclude(_, _, dates) returned _ { verdicts.covers(dates, latest.snapshots) })
    and exit_code <= 1
    and (exit_code == 0)
      == (latest.snapshots.all(each => survey.is_sound(each)) and not left_writable())
}

spec fn left_writable() -> Bool {
  any protection.run returned outcome { not outcome.failures.is_empty() }
}

fn check(backups_path: Path, options: Options) -> u8 {
  claim never uses files except [files.read, io.Folder.lock]
  claim if succeeds { told_of_last_survey(result) }
  claim before Console.print(_) { shortcuts.were_vetted() }

  folders = open_folders(io.Folder.open_to_read(backups_path), backups_path, options)
  _lock = folders.backups.lock(shared: true)
  Diagnosis { damage, search, steps } = diagnosis.make(folders, protects: false)
  print(report.of_check(folders, steps))
  conclude(search, damage.unfollowed, verdicts.before_repair(damage.snapshots, steps))
}

fn repair_all(backups_path: Path, options: Options, protects: Bool) -> u8 {
  claim never uses backups.record
  claim if succeeds { told_of_last_survey(result) }

  // Nothing is printed or changed before the shortcuts have been looked at.
  claim before Console.print(_) { shortcuts.were_vetted() }
  claim before leftovers.clear_hidden_folder(_) { shortcuts.were_vetted() }
  claim before leftovers.discard_draft(_) { shortcuts.were_vetted() }
  claim before repair.run(_) { shortcuts.were_vetted() }

  // The repair is run, and has a step for every span that was found.
  claim if succeeds { repair.run returned _ }
  claim before repair.run(_, planned) {
    last survey.run returned found and every span in found.spans {
      any step in planned { step.span == span }
    }
  }

  // The verdicts go by what's there once the repair is over.
  claim after repair.run returned _ {
    if succeeds { survey.run returned _ }
  }

  // Protecting is done just if she asks for it, to the dates that the repair left checked.
  claim if not protects { protection.run never called }
  claim if succeeds and protects { protect returned _ }
  claim before protect(_, snapshots) {
    repair.run returned _ and last survey.run returned latest and snapshots == latest.snapshots
  }

  folders = open_folders(io.Folder.open_to_edit(backups_path), backups_path, options)
  _lock = folders.backups.lock()

  // Nothing is cleared up until the plan is made, so it sees just the files that a check would.
  Diagnosis { damage, search, steps } = diagnosis.make(folders, protects)
  first_drafts = leftovers.clear_before_repair(folders, damage)
  print(report.of_late_drafts(first_drafts))
  print(report.of_repair(folders, steps, repair.run(folders, steps)))

  later = survey.run(folders)
  last_drafts = leftovers.clear_after_repair(folders, later)
  print(report.of_late_drafts(last_drafts.filter(name => not first_drafts.has(name))))

  dates = verdicts.after_repair(damage.snapshots, later.snapshots)
  prove dates.all(each => each.verdict is :sound | :repaired)
    == later.snapshots.all(each => survey.is_sound(each))
  exit_code = conclude(search, later.unfollowed, dates)
  prove exit_code == if later.snapshots.all(each => survey.is_sound(each)) { 0 } else { 1 }
  if protects { max(exit_code, protect(folders.backups, later.snapshots)) } else { exit_code }
}

fn protect(backups_folder: io.Folder, snapshots: [Snapshot]) -> u8 {
  claim before protection.run(_, dates) {
    every date: Text {
      dates.has(date) == any each in snapshots { each.date == date and each.health is :checked(_) }
    }
  }

  claim if succeeds {
    any protection.run returned outcome { conclude_protection(outcome: outcome) returned _ }
  }

  claim if succeeds {
    result == if left_writable() { 1 } else { 0 }
  }

  checked = snapshots.filter(each => each.health is :checked(_)).map(each => each.date)
  conclude_protection(backups_folder, protection.run(backups_folder, checked))
}

fn conclude_protection(backups_folder: io.Folder, outcome: Protection) -> u8 {
  claim every each in outcome.failures {
    Console.print(printf.replace_control_chars(report.of_unprotected(backups_folder, each))) called
  }

  print(outcome.failures.map(each => report.of_unprotected(backups_folder, each)))
  print([report.of_protected(outcome.count)])
  if outcome.failures.is_empty() { 0 } else { 1 }
}

fn conclude(search: Hunt, unfollowed: [Text], dates: [DateVerdict]) -> u8 {
  claim every each in dates {
    Console.print(printf.replace_control_chars(report.of_date(each))) called
  }

  print(report.of_hunt(search))
  print(report.of_unfollowed(unfollowed))
  print(dates.map(report.of_date))
  verdicts.exit_code(dates)
}

fn open_folders(take backups_folder: io.Folder, backups_path: Path, options: Options) -> Folders {
  if io.is_within(options.work.path(), backups_path) {
    fail Refusal { message: "the working folder can't be inside the backups" }
  }

  drafts_path = drafts.folder_path(options.work.path())
  if io.is_within(drafts_path, backups_path) or io.is_within(backups_path, drafts_path) {
    fail Refusal { message: "the folder for drafts has to be apart from the backups" }
  }

  if not io.is_within(drafts_path, options.work.path()) {
    fail Refusal { message: "the folder for drafts can't be a link out of the working folder" }
  }

  if backups.known_dates(backups_folder).is_empty() {
    fail Refusal { message: "{backups_folder.name} has no snapshots" }
  }

  Folders {
    backups: backups_folder,
    work: WorkingFolder.open(options.work.path()),
    spares: options.spare.map(spare => io.Folder.open_to_read(spare.path())),
  }
}

fn print(lines: [Text]) {
  for line in lines { Console.print(printf.replace_control_chars(line)) }
}

fn run(command: Command) -> u8 {
  // No command does another's work, so the claims of each one's function are the command's.
  claim if command is not :record(..) { record never called }
  claim if command is not :repair(..) { repair_all never called }
  claim if command is :check(..) { check called }
  claim if command is :repair(..) { repair_all called }
  claim before repair_all(_, _, protects) {
    command is :repair(_, _, extra) and protects == extra.protect
  }

  match command {
    :record(folder, date) => record(folder.path(), date.trim_suffix("/"))
    :check(folder, options) => check(folder.path(), options)
    :repair(folder, options, extra) => repair_all(folder.path(), options, extra.protect)
  }
}

fn main() -> u8 {
  // A check or a repair gives the exit code, which is 2 if it couldn't finish.
  claim every check returned exit_code { result == exit_code }
  claim every repair_all returned exit_code { result == exit_code }
  claim if check failed _ or repair_all failed _ { result == 2 }

  command = cli.read<Command>("unleak", reject_repeats: true) catch e { return cli.report(e) }
  run(command) catch e {
    messages: List<Text> = match e {
      Refusal(refusal) => [refusal.message]
      shortcuts.IntoBackups(found) => found.links.map(report.of_shortcut_into_backups)
      io.Error(failure) => [failure.unquoted()]
    }

    for message in messages { Log.line("unleak: {system.unquoted_line(message)}") }
    2
  }
}
