// Takes one name through the steps of a repair: staging, placing, and emptying its slot.
import system { FakeDisk }
import unix { FakeProcess }
import ./findings { Access, Found, Intact, Span }
import ./fingerprint
import ./folders { Folders, Place, WorkingFolder }
import ./leftovers
import ./plan { Replacement }
import ./slots { release, slot_for }

const true_text = fingerprint.of_bytes("true")

fn disk_with_edit() -> FakeDisk {
  var disk = FakeDisk.new()
  disk.write_file("backups/d1/one", "edit")
  disk.write_file("novel/grown", "true story")
  disk
}

with Fs, Disk, FileInfo, FileControl = disk_with_edit(), Process = FakeProcess.new()

fn backups() -> io.Folder { io.Folder.open_to_edit("backups") }

fn all_folders() -> Folders {
  Folders { backups: backups(), work: WorkingFolder.open("novel"), spares: [] }
}

fn clear_all() -> List<Text> { leftovers.clear_hidden_folder(all_folders(), Set()) }

fn read_finding() -> Finding {
  found = Found {
    stat: backups().open("d1/one").stat(),
    contents: fingerprint.of_bytes("edit"),
    access: Access { mode: 0o644, user: 0, group: 0 },
    is_shared: false,
  }

  Finding { path: "one", recorded: true_text, state: :file(found) }
}

const grown_file = plan.Origin.copied(:beginning(Place { root: :work, path: "grown" }))

fn stage_for(finding: Finding, origin: plan.Origin = grown_file) -> Staged {
  staging.stage(
    all_folders(),
    Span { finding, dates: ["d1"] },
    Replacement { contents: true_text, number: 1, origin },
  )
}

test "a name gets the new file with its old permissions, whether or not the disk can swap" {
  Fs.supports_swaps = each(true, false)
  file_details.chmod("backups/d1/one", 0o440)
  finding = read_finding()
  slot = slot_for(backups(), finding)
  put(backups(), stage_for(finding), "d1", finding, slot)
  expect release(all_folders(), finding, slot) is none
  expect clear_all().is_empty()

  expect io.read_text("backups/d1/one") == "true"
  expect file_details.metadata_in(backups(), "d1/one")
    is some(unix.Metadata { mode: 0o440, links: 1, .. })
  expect backups().list_names() == ["d1"]
}

test "a source that has changed since the hunt is refused" {
  io.save("novel/grown", each("tRue story", "tru"))
  expect stage_for(read_finding()) fails io.Error { reason: :changed, .. }
}

test "a name that has changed since it was read is left alone" {
  finding = read_finding()
  slot = slot_for(backups(), finding)
  staged = stage_for(finding)
  io.open_to_write("backups/d1/one").add(" again")
  expect put(backups(), staged, "d1", finding, slot) fails io.Error { reason: :changed, .. }
  expect release(all_folders(), finding, slot) is none
  expect io.read_text("backups/d1/one") == "edit again"
}

test "a file that an editor has open is left alone" {
  finding = read_finding()
  slot = slot_for(backups(), finding)
  _editor = io.open_to_write("backups/d1/one")
  expect put(backups(), stage_for(finding), "d1", finding, slot) fails io.Error {
    reason: :busy,
    ..,
  }
}

test "a last-moment edit becomes a draft, even if the run is then killed" {
  finding = read_finding()
  slot = slot_for(backups(), finding)
  put(backups(), stage_for(finding), "d1", finding, slot)
  backups().open_to_write(slot.name).add(" again")

  is_killed = each(false, true)
  draft = if is_killed { clear_all()[0] } else { release(all_folders(), finding, slot) else "" }

  expect io.Folder.open_to_read(".").read_text(draft) == "edit again"
}

const fuse = 0x65735546

test "a file that she may not read doesn't keep a repair from being durable" {
  Fs.file_system = fuse  // It can't be synced all at once.
  Fs.write_file("backups/d1/private/diary", "")
  io.sync_tree(".")
  Fs.denied = ["backups/d1/private/diary"]
  finding = read_finding()
  slot = slot_for(backups(), finding)
  put(backups(), stage_for(finding), "d1", finding, slot)
  expect clear_all().is_empty()

  Disk.restart(each(0..10))
  expect io.read_text("backups/d1/one") == "true"
  expect backups().list_names() == ["d1"]
}

test "a sound file isn't linked to if another file has taken its name since the survey" {
  io.save("backups/d1/sound", "true")
  edited = read_finding().found() else panic("it's a file")
  found = Found { ..edited, stat: backups().open("d1/sound").stat(), contents: true_text }
  intact = Intact.of("d1", "sound", true_text, found) else panic("it's intact")

  io.save("novel/twin", "true")
  io.remove("backups/d1/sound")
  file_details.make_hard_link_in(io.Folder.open_to_edit("."), "novel/twin", "backups/d1/sound")
  expect stage_for(read_finding(), :sound_file(intact)) fails io.Error { reason: :changed, .. }
}

test "a displaced file is kept for as long as an editor has it open" {
  finding = read_finding()
  slot = slot_for(backups(), finding)
  put(backups(), stage_for(finding), "d1", finding, slot)
  editor = backups().open_to_write(slot.name)
  expect release(all_folders(), finding, slot) fails io.Error { reason: :busy, .. }
  expect clear_all() fails io.Error { reason: :busy, .. }

  editor.add(" again")
  editor.close()
  expect io.Folder.open_to_read(".").read_text(clear_all()[0]) == "edit again"
}

test "a staged file that was edited through its first date isn't given to the next" {
  Fs.write_file("backups/d2/other", "")
  finding = read_finding()
  slot = slot_for(backups(), finding)
  staged = stage_for(finding)
  put(backups(), staged, "d1", finding, slot)
  io.open_to_write("backups/d1/one").add(" again")

  missing = Finding { ..finding, state: :missing }
  expect put(backups(), staged, "d2", missing, slot_for(backups(), missing)) fails io.Error {
    reason: :changed,
    ..,
  }

  expect not io.exists("backups/d2/one")
}

test "a missing file isn't restored over one that has appeared since" {
  finding = Finding { ..read_finding(), state: :missing }
  slot = slot_for(backups(), finding)
  expect put(backups(), stage_for(finding), "d1", finding, slot) fails io.Error {
    reason: :exists,
    ..,
  }

  expect io.read_text("backups/d1/one") == "edit"
}

test "on a disk that can't swap, an edit that the last look missed becomes a draft" {
  Fs.supports_swaps = false
  finding = read_finding()
  slot = slot_for(backups(), finding)
  staged = stage_for(finding)

  // This edit leaves the size and the time as they were, so it's as if it came after the look.
  file = io.open_to_write("backups/d1/one")
  modified = file.stat().modified
  file.write_at(0, "EDIT")
  file_details.set_metadata(file, modified: modified)
  file.close()

  put(backups(), staged, "d1", finding, slot)
  draft = release(all_folders(), finding, slot)
  expect draft.map(name => io.Folder.open_to_read(".").read_text(name)) == "EDIT"
}
