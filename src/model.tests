// Plays a generated history of backups and accidents, and compares a repair with what the spec's
// words say should come of it. The model compares texts, and calls none of the program's code.
import codec
import sha256
import server/scenarios { run_command }
import ./helpers {
  FileState, all_files, draft_texts, link, make_folder, remove, text_of, with_tool, write,
}

table Name | path: Str {
  one      | "one.txt"
  two      | "book/two.txt"
}

// Some of these begin with others, and some have the same size.
table Wording | text: Str {
  empty       | ""
  short       | "a"
  longer      | "ab"
  rival       | "ba"
  long        | "abc"
}

type Date = Int where 0 <= it <= 3

type Damage = emptied | lost_line(Name) | changed_size(Name) | changed_path(Name)

// The names that an interrupted repair can leave. A displaced file's has the checksum of the text
// that was found in it, and any other text there is an edit that came later.
type Leftover = first_copy | second_copy | link | trial | incoming | displaced(Wording) | draft

fn leftover_path(leftover: Leftover) -> Text {
  match leftover {
    :first_copy => "backups/.unleak/new-1"
    :second_copy => "backups/.unleak/new-2"
    :link => "backups/.unleak/new-link"
    :trial => "backups/.unleak/new-trial"
    :incoming => "backups/.unleak/new-incoming"
    :displaced(found) => displaced_path(found.text)
    :draft => "novel/recovered-drafts/.unleak-unfinished-draft"
  }
}

fn displaced_path(text: Str) -> Text { "backups/.unleak/old-{codec.hex(sha256.sha256(text))}" }

fn is_leftover(path: Str) -> Bool { path.contains("/.unleak") }

type Event =
  | write_in_place(Name, Wording)
  | save_as_new_file(Name, Wording)
  | back_up_linking_to_work
  | back_up_linking_to_last_date
  | edit_backup(Date, Name, Wording)
  | delete_from_backup(Date, Name)
  | link_backup_into_work(Date, Name, to: Name)
  | copy_to_spare(Wording)
  | link_backup_into_spare(Date, Name)
  | link_work_into_backup(Name, Date)
  | lose_record(Date)
  | damage_record(Date, Damage)
  | use_old_record(Date)
  | leave(Leftover, Wording)
  | leave_and_overwrite(Leftover, Date, Name, Wording)

type History = List<Event> where it.size <= 12

// `truths` has what each file of each snapshot held when it was recorded, unless that record is
// lost or damaged.
data World {
  dates: List<Text> = [],
  truths: Map<Text, Text> = Map(),
  unusable: Map<Text, Trouble> = Map(),
}

type Trouble = lost | emptied | damaged

// A name that no record lists.
fn extra_path(date: Str) -> Text { "backups/{date}/extra.txt" }

fn World.date_at(self, date: Date) -> Text { @dates[date % @dates.size] }

fn World.path_of(self, date: Date, name: Name) -> Text { "backups/{@date_at(date)}/{name.path}" }

fn World.back_up(edit self, links_to_work: Bool) {
  date = "d{@dates.size.zero_pad(2)}"
  for name in Name.all {
    (from, to) = ("novel/{name.path}", "backups/{date}/{name.path}")
    text = text_of(from) else panic("the working folder always has both files")
    last = "backups/{@dates.last() else "none"}/{name.path}"
    if links_to_work {
      link(from, to)
    } else if text_of(last) == text {
      link(last, to)
    } else {
      write(to, text)
    }

    @truths[to] = text
  }

  helpers.record([date])
  @dates.push(date)
}

fn World.play(edit self, event: Event) {
  match event {
    :write_in_place(name, wording) => write("novel/{name.path}", wording.text)
    :save_as_new_file(name, wording) => {
      remove("novel/{name.path}")
      write("novel/{name.path}", wording.text)
    }
    :back_up_linking_to_work => @back_up(true)
    :back_up_linking_to_last_date => @back_up(false)
    :edit_backup(date, name, wording) => write(@path_of(date, name), wording.text)
    :delete_from_backup(date, name) => remove(@path_of(date, name))
    :link_backup_into_work(date, name, to) => if text_of(@path_of(date, name)) is not none {
      remove("novel/{to.path}")
      link(@path_of(date, name), "novel/{to.path}")
    }
    :copy_to_spare(wording) => write("spare/{wording.name}", wording.text)
    :link_backup_into_spare(date, name) => if text_of(@path_of(date, name)) is not none {
      remove("spare/{name.path}")
      link(@path_of(date, name), "spare/{name.path}")
    }
    :link_work_into_backup(name, date) => {
      remove(extra_path(@date_at(date)))
      link("novel/{name.path}", extra_path(@date_at(date)))
    }
    :lose_record(date) => {
      remove("backups/{@date_at(date)}.sums")
      @forget(date, :lost)
    }
    :damage_record(date, damage) => if not @unusable.has(@date_at(date)) {
      path = "backups/{@date_at(date)}.sums"
      lines = text_of(path) else panic("it has its record")
      if not lines.starts_with("unleak-record ") and damage is not :emptied { return }
      write(path, lines.lines().map(line => damaged_line(line, damage)).join(""))
      @forget(date, if damage is :emptied { :emptied } else { :damaged })
    }
    :use_old_record(date) => if not @unusable.has(@date_at(date)) {
      path = "backups/{@date_at(date)}.sums"
      lines = text_of(path) else panic("it has its record")
      if lines.cut('\n') is (first, some(rest)) and first.starts_with("unleak-record ") {
        write(path, rest)
      }
    }
    :leave(leftover, wording) => write(leftover_path(leftover), wording.text)
    :leave_and_overwrite(leftover, date, name, wording) => {
      write(leftover_path(leftover), @truths.get(@path_of(date, name)) else return)
      for path in [@path_of(date, name), "novel/{name.path}"] { write(path, wording.text) }
    }
  }
}

fn World.forget(edit self, date: Date, trouble: Trouble) {
  @unusable[@date_at(date)] = trouble
  for name in Name.all { _ = @truths.swap_remove(@path_of(date, name)) }
}

fn damaged_line(line: Str, damage: Damage) -> Text {
  match damage {
    :emptied => ""
    :lost_line(name) if line.ends_with(name.path) => ""
    :changed_size(name) if line.ends_with(name.path) => "{line[..65]}1{line[65..]}\n"
    :changed_path(name) if line.ends_with(name.path) => "{line}~\n"
    else => "{line}\n"
  }
}

fn has_insertion(edited: Str, truth: Str) -> Bool {
  edited.size > truth.size
    and List
      .filled_by(truth.size + 1, at => at)
      .any(at => edited.starts_with(truth[..at]) and edited.ends_with(truth[at..]))
}

// Every way of taking each place from one text or the other. No text here repeats or moves a line,
// so there's only one way to match them up.
fn mixes(edited: [Str], version: [Str]) -> List<Text> {
  at = edited.find_where(line => version.has(line)) else return [edited.join(""), version.join("")]
  version_at = version.find(edited[at]) else panic("it's in both")
  endings = mixes(edited[at + 1..], version[version_at + 1..])
  [edited[..at + 1].join(""), version[..version_at + 1].join("")].flat_map(
    start => endings.map(ending => start + ending)
  )
}

fn lines_of(text: Str) -> List<Str> {
  at = text.find('\n') else return if text.is_empty() { [] } else { [text] }
  [text[..at + 1]] + lines_of(text[at + 1..])
}

fn name_in_snapshot(path: Str) -> Str { path["backups/d00/".size..] }

fn World.versions(self, name: Str, files: Map<Text, FileState>, known: Set<Text>) -> List<Text> {
  var versions = List<Text>()
  for path, truth in @truths {
    if name_in_snapshot(path) == name and can_be_found(truth, known) { versions.push(truth) }
  }

  for folder in @unusable.keys().map(date => "backups/{date}") + ["novel"] {
    if files.get("{folder}/{name}") is some(file) { versions.push(file.text) }
  }

  versions
}

// The texts of all the files, and all that can be pieced together from the edited ones.
fn World.known_texts(self, files: Map<Text, FileState>) -> Set<Text> {
  var known = Set<Text>()
  for path, file in files {
    if not path.ends_with(".sums") { known.add(file.text) }
  }

  loop {
    count = known.size
    for path, truth in @truths {
      edited = files.get(path)?.text else continue
      if can_be_found(truth, known) { continue }
      is_mix = @versions(name_in_snapshot(path), files, known)
        .any(version => mixes(lines_of(edited), lines_of(version)).has(truth))
      if is_mix or has_insertion(edited, truth) { known.add(truth) }
    }

    if known.size == count { return known }
  }
}

fn can_be_found(truth: Str, known: Set<Text>) -> Bool { known.any(text => text.starts_with(truth)) }

fn is_linked_to_work(path: Str, files: Map<Text, FileState>) -> Bool {
  files.any((other, file) => other.starts_with("novel/") and file.inode == files.get(path)?.inode)
}

fn World.expected_line(self, date: Str, files: Map<Text, FileState>, mended: Str) -> Text {
  if @unusable.get(date) is some(trouble) {
    has_files = files.any((path, _) => path.starts_with("backups/{date}/"))
    return match trouble {
      :lost => "{date}: can't be checked: backups/{date}.sums: no such file or folder"
      :emptied if not has_files => "{date}: sound"  // It's just like an old record of no files.
      :emptied | :damaged => "{date}: can't be checked: its record is damaged"
    }
  }

  known = @known_texts(files)
  var lost = List<Str>(), is_sound = not is_linked_to_work(extra_path(date), files)
  for name in ["book/two.txt", "one.txt"] {
    path = "backups/{date}/{name}"
    truth = @truths.get(path) else panic("every date has both files")
    if files.get(path)?.text != truth or is_linked_to_work(path, files) { is_sound = false }
    if not can_be_found(truth, known) { lost.push(name) }
  }

  if not lost.is_empty() { return "{date}: can't be repaired: {lost.join(", ")}" }
  if is_sound { "{date}: sound" } else { "{date}: {mended}" }
}

fn World.expect_run(self, command: Str, files: Map<Text, FileState>, mended: Str) {
  expected = @dates.map(date => @expected_line(date, files, mended))
  run = run_command("{command} backups --work novel --spare spare")
  expect run.stdout.lines().last_items(@dates.size).map(line => Text(line)) == expected

  is_well = expected.all(line => line.ends_with(": sound") or line.ends_with(": repaired"))
  expect run.exit_code == if is_well { 0 } else { 1 }
}

fn World.expect_repaired(self, before: Map<Text, FileState>, after: Map<Text, FileState>) {
  known = @known_texts(before)
  var edits = Set<(Text, Text)>()
  for path, truth in @truths {
    had = before.get(path)?.text
    if had is some(text) and text != truth { edits.add((name_in_snapshot(path), text)) }
    expect after.get(path)?.text == if can_be_found(truth, known) { some(truth) } else { had }
    expect not is_linked_to_work(path, after)
    if had == truth and not is_linked_to_work(path, before) {
      expect after.get(path) == before.get(path)
    }

    // Names that shared a file and still hold the same text take no more room than they did.
    for other, _ in @truths {
      if had is none or before.get(other)?.inode != before.get(path)?.inode { continue }
      is_untouched = [path, other].any(each => after.get(each) == before.get(each))
      if not is_untouched and after.get(other)?.text == after.get(path)?.text {
        expect after.get(other) == after.get(path)
      }
    }
  }

  for path in @extra_paths() {
    expect after.get(path)?.text == before.get(path)?.text
    expect not is_linked_to_work(path, after)
    if not is_linked_to_work(path, before) { expect after.get(path) == before.get(path) }
  }

  for path, file in before {
    if path.starts_with("backups/.unleak/old-") and path != displaced_path(file.text) {
      edits.add(("interrupted repair", file.text))
    }
  }

  expect not after.any((path, _) => is_leftover(path))
  expect draft_texts() == edits.map(((_, text)) => text).sorted()
  expect @other_files(after) == @other_files(before)
}

fn World.extra_paths(self) -> List<Text> {
  @dates.filter(date => not @unusable.has(date)).map(date => extra_path(date))
}

// These include the records, and all the files of a snapshot that has no usable one.
fn World.other_files(self, files: Map<Text, FileState>) -> Map<Text, FileState> {
  var others = copy files
  others.retain(
    (path, _) => not @truths.has(path)
      and not @extra_paths().has(path)
      and not path.starts_with("novel/recovered-drafts/")
      and not is_leftover(path)
  )
  others
}

// Every file starts out with mode 644. One that also has a name anywhere but in a snapshot that can
// be checked has to keep that.
fn World.expect_protected(self, files: Map<Text, FileState>) {
  date_lines = @dates.map(date => @expected_line(date, files, "repaired"))
  checked = date_lines
    .filter(line => not line.contains("can't be checked"))
    .map(line => Text(line.cut(':').0))
  paths = files.keys().filter(path => checked.any(date => path.starts_with("backups/{date}/")))
  refused = paths.filter(
    path => files.any((other, file) => file.inode == files[path].inode and not paths.has(other))
  )

  reason = "it has a hard link that wasn't found in a checked snapshot"
  count = paths.size - refused.size
  expected = date_lines
    + refused.sorted().map(path => "couldn't protect {path}: {reason}")
    + [if count == 1 { "protected 1 file" } else { "protected {count} files" }]

  run = run_command("repair backups --work novel --spare spare --protect")
  expect run.stdout.lines().last_items(expected.size).map(line => Text(line)) == expected
  is_well = refused.is_empty() and date_lines.all(line => line.ends_with(": sound"))
  expect run.exit_code == if is_well { 0 } else { 1 }

  expect all_files() == files
  for path, _ in files {
    is_protected = paths.has(path) and not refused.has(path)
    expect helpers.mode_of(path) == if is_protected { 0o444 } else { 0o644 }
  }
}

fn World.expect_as_modeled(self) {
  before = all_files()
  @expect_run("check", before, "can be repaired")
  expect all_files() == before

  @expect_run("repair", before, "repaired")
  after = all_files()
  @expect_repaired(before, after)

  @expect_run("repair", after, "repaired")
  expect all_files() == after

  @expect_protected(after)
  @expect_run("check", after, "can be repaired")
}

test "a repair does what the spec says, after any history" (
  first: (Wording, Wording),
  history: History,
) with scenarios {
  set_time_limit(120s)
  with_tool(() => {
    var world = World {}
    make_folder("spare")
    write("novel/{Name.one.path}", first.0.text)
    write("novel/{Name.two.path}", first.1.text)
    for _ in 0..2 { world.back_up(links_to_work: false) }
    for event in history { world.play(event) }

    world.expect_as_modeled()
  })
}

// A chapter has four scenes, each under a heading that never changes.
type Scene = Int where 0 <= it <= 3
type Change = rewrite(Scene) | rewrite_again(Scene) | cut(Scene) | add_word(Scene) | cut_ending
type Changes = List<Change> where it.size <= 2

fn changed(text: Str, changes: [Change], mark: Str) -> Text {
  var scenes = text.split('#').map(scene => Text(scene))
  for change in changes {
    match change {
      :rewrite(at) if at + 1 < scenes.size => scenes[at + 1] = "{at}\n{mark} scene {at}\n"
      :rewrite_again(at) if at + 1 < scenes.size => scenes[at + 1] = "{at}\n{mark} Scene {at}\n"
      :cut(at) if at + 1 < scenes.size => scenes[at + 1] = "{at}\n"
      :add_word(at) if at + 1 < scenes.size => scenes[at + 1] = scenes[at + 1].replace(" ", " new ")
      :cut_ending if scenes.size > 2 => _ = scenes.pop()
      else => {}
    }
  }

  scenes.join("#")
}

type Mishap = stray_edit(Changes) | another_stray_edit(Change) | deleted | no_record | spared

// Each day she changes the chapter, and may copy it to the other name. The mishaps come later.
data Day { changes: Changes, is_copied: Bool, mishap: Mishap? }
type Days = List<Day> where it.size <= 5

test "a repair pieces together all that the spec says, after any stray edits" (
  first: Day,
  later: Days,
  unsaved: Changes,
) with scenarios {
  set_time_limit(120s)
  with_tool(() => {
    var world = World {}, text = List.filled_by(4, at => "#{at}\nFirst scene {at}\n").join("")
    make_folder("spare")
    write("novel/{Name.two.path}", "")
    days = [first] + later
    for day in days {
      text = changed(text, day.changes, "Later")
      write("novel/{Name.one.path}", text)
      if day.is_copied { write("novel/{Name.two.path}", text) }
      world.back_up(links_to_work: false)
    }

    write("novel/{Name.one.path}", changed(text, unsaved, "Today's"))
    write("novel/{Name.two.path}", "")
    for index, day in days { world.suffer(world.dates[index], day.mishap) }
    world.expect_as_modeled()
  })
}

fn World.suffer(edit self, date: Str, mishap: Mishap?) {
  for name in Name.all {
    path = "backups/{date}/{name.path}"
    text = text_of(path) else panic("each date has one mishap")
    match mishap {
      some(:stray_edit(changes)) => write(path, changed(text, changes, "Stray"))
      some(:another_stray_edit(change)) => write(path, changed(text, [change], "Wrong"))
      some(:deleted) => remove(path)
      some(:no_record) => {
        remove("backups/{date}.sums")
        @unusable[date] = :lost
        _ = @truths.swap_remove(path)
      }
      some(:spared) => {
        write("spare/{date}/{name.path}", text)
        write(path, "Gone")
      }
      none => {}
    }
  }
}
