// What the tests share. They run the real main on a simulated machine, where the backups are in
// "backups" and the working folder is "novel".
import codec
import file_details
import io
import sha256
import sim
import system { FakeEnv }
import server/scenarios { CommandResult, main_host, run_command }
import ./main as program

pub const dark_night = "It was a dark night.\n"
pub const bright_day = "It was a bright day.\n"
pub const duke = "The duke arrived.\n"
pub const dawn = "Dawn came.\n"
pub const the_end = "The end.\n"

// The record of a snapshot that has `dark_night` as one.txt and `duke` as two.txt.
pub const header =
  "unleak-record 924a5c9caf7da04f0de8a8f2931b3c65880d90ad21168921b0b39c5abe8870f8\n"

pub const line_one = "3d07b758d68811ecf14e1d887abdd6108943b79f17267565647a68bf3277f5d7 21 one.txt\n"
pub const line_two = "558c1f4355ef2b1097844486da5bca1a6f396c43211e47d66d952be75217922a 18 two.txt\n"

pub const check_command = "check backups --work novel"
pub const repair_command = "repair backups --work novel"
pub const protect_command = "{repair_command} --protect"

pub fn with_tool(scene: fn()) { scenarios.run(program.main, autostart: false, scene) }

pub fn run_check() -> CommandResult { run_command(check_command) }

pub fn run_repair() -> CommandResult { run_command(repair_command) }

pub fn run_protect() -> CommandResult { run_command(protect_command) }

// Runs the test once for each of the command's file operations, and calls `meanwhile` with the
// command's process just before that one. Returns none in the runs where the command ends first,
// and `max_operations` has to be high enough that the last is one of those.
pub fn pause_at_each_operation<T>(
  command: Str,
  max_operations: Int,
  meanwhile: concurrent fn(Int) -> T,
) -> T? {
  operation = each(1..=max_operations)
  (_, outcome) = sim.pause_at_file_operation(operation, 1m, () => run_command(command), meanwhile)
  if operation == max_operations { expect outcome is none }
  outcome
}

pub fn here() -> io.Folder { io.Folder.open_to_edit(".") }

fn make_parent(path: Str) {
  if path.cut_last('/') is (parent, some(_)) { here().make_folders(parent) }
}

pub fn make_folder(path: Str) { main_host().run_function(() => here().make_folders(path)) }

// Writes in place, as her editor did, so every link to the file changes.
pub fn write(path: Str, text: Str) {
  main_host().run_function(() => {
    make_parent(path)
    file = here().open_to_write(path)
    file.resize(0)
    file.add(text)
    file.sync()
  })
}

pub fn link(from: Str, to: Str) {
  main_host().run_function(() => {
    make_parent(to)
    file_details.make_hard_link_in(here(), from, to)
    here().sync_tree()
  })
}

pub fn symlink(target: Str, at: Str) {
  main_host()
    .run_function(() => file_details.make_symlink(system.any_path(target), system.any_path(at)))
}

pub fn remove(path: Str) { main_host().run_function(() => here().remove_tree(path)) }

pub fn chmod(path: Str, mode: Int) {
  main_host().run_function(() => file_details.set_metadata(here(), path, mode: mode))
}

pub fn text_of(path: Str) -> Text? {
  main_host().run_function(() => if here().exists(path) { here().read_text(path) } else { none })
}

pub fn inode_of(path: Str) -> Int? { main_host().run_function(() => here().stat(path)?.inode) }

// The texts of all the drafts, in order.
pub fn draft_texts() -> List<Text> {
  main_host().run_function(() => {
    if not here().exists("novel/recovered-drafts") { return [] }
    drafts = here().subfolder("novel/recovered-drafts")
    drafts
      .walk(enter: _ => true)
      .filter(entry => entry.stat.kind is :file and not entry.name.starts_with(".unleak"))
      .map(entry => drafts.read_text(entry.name))
      .sorted()
  })
}

pub fn record(dates: [Str]) {
  for date in dates { expect run_command("record backups {date}").exit_code == 0 }
}

// Makes snapshots that share one file with this text, and a working folder that doesn't.
pub fn back_up(path: Str, text: Str, dates: [Str]) {
  make_folder("novel")
  write("backups/{dates[0]}/{path}", text)
  for date in dates[1..] { link("backups/{dates[0]}/{path}", "backups/{date}/{path}") }
}

pub fn printed(exit_code: Int, lines: [Str]) -> CommandResult {
  CommandResult { exit_code, stdout: "{lines.join("\n")}\n" }
}

pub fn refusal(message: Str) -> CommandResult {
  CommandResult { exit_code: 2, stderr: "unleak: {message}\n" }
}

// What a draft of this text has in its name.
pub fn label(text: Str) -> Text { "(stray edit {codec.hex(sha256.sha256(text))[..8]})" }

pub data FileState { text: Text, inode: Int }

// Every regular file on the machine, by its path.
pub fn all_files() -> Map<Text, FileState> {
  main_host().run_function(() => {
    files = here().walk(enter: _ => true).filter(entry => entry.stat.kind is :file)
    Map.of(
      files,
      file => (file.name, FileState { text: here().read_text(file.name), inode: file.stat.inode }),
    )
  })
}

pub fn mode_of(path: Str) -> Int? {
  main_host().run_function(() => file_details.metadata_in(here(), path)?.mode)
}

pub fn modified_time_of(path: Str) -> system.FileTime? {
  main_host().run_function(() => here().stat(path)?.modified)
}

pub fn set_modified_time(path: Str, modified: system.FileTime) {
  main_host().run_function(() => file_details.set_metadata(here(), path, modified: modified))
}

// The program runs as root, as it does under sudo.
pub const novelist = 1234

// Gives away a file, or a folder and everything in it.
pub fn chown(path: Str, user: Int) {
  main_host().run_function(() => {
    for each_path in tree(path) { file_details.set_metadata(here(), each_path, user: user) }
    here().sync_tree()
  })
}

// The files and folders, at or below this path, that belong to anyone else.
pub fn not_owned_by(user: Int, path: Str) -> List<Text> {
  main_host().run_function(() => {
    tree(path).filter(each_path => file_details.metadata_in(here(), each_path)?.user != user)
  })
}

fn tree(path: Str) -> List<Text> {
  paths = here().walk(enter: _ => true).map(entry => entry.name)
  paths.filter(each_path => each_path == path or each_path.starts_with("{path}/"))
}

// For a test that calls main itself, so that it can put a faulty disk of its own under it.
pub fn repair_arguments() -> FakeEnv {
  FakeEnv {
    arguments: ["repair", "backups", "--work", "novel", "--spare", "stick"],
    trusts_arguments: true,
  }
}
