// unleak repairs hard-linked snapshots that were changed by writing through a shared file.
import cli
import io
import printf
import system
import ./backups

// Repairs hard-linked snapshots that were changed by writing through a shared file.
type Command =
  | record(backups: cli.File, date: Text)  // record the sizes and checksums of a new snapshot

Command is cli.Cli

// A reason not to start at all.
data Refusal { message: Text }

fn record(backups_path: Path, date: Str) -> u8 {
  folder = io.Folder.open_to_edit(backups_path)
  _lock = folder.lock()
  if not backups.dates(folder).has(date) {
    fail Refusal { message: "{folder.name_of(date)} isn't a snapshot" }
  }

  count = backups.record(folder, date)
  print(["{date}: recorded {count.with_noun("file", "files")}"])
  0
}

fn print(lines: [Text]) {
  for line in lines { Console.print(printf.replace_control_chars(line)) }
}

fn run(command: Command) -> u8 {
  match command {
    :record(folder, date) => record(folder.path(), date.trim_suffix("/"))
  }
}

fn main() -> u8 {
  command = cli.read<Command>("unleak") catch e { return cli.report(e) }
  run(command) catch e {
    message = match e {
      Refusal(refusal) => refusal.message
      io.Error(failure) => failure.unquoted()
    }

    io.report(2, "unleak: {system.unquoted_line(message)}")
  }
}
