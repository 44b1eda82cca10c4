import file_details
import system { FakeDisk }
import unix { FakeProcess }

const abc = fingerprint.of_bytes("abc")

fn disk_with_edit() -> FakeDisk {
  var disk = FakeDisk.new()
  disk.write_file("backups/edited", "abc")
  disk.write_file("novel/one.txt", "")
  disk
}

with Fs, Disk, FileInfo, FileControl = disk_with_edit(), Process = FakeProcess.new()

fn save_edit(contents: Fingerprint = abc) -> Text {
  save(WorkingFolder.open("novel"), "book/one.txt", io.open("backups/edited"), contents)
}

expect draft_name("a.b/one.tar.gz", abc, 1) == "a.b/one.tar (stray edit ba7816bf).gz"
expect draft_name("a.b/.plot", abc, 2) == "a.b/.plot (stray edit ba7816bf 2)"

test "a draft's name fits on a disk" {
  name = "{"é".repeat(127)}.{"x".repeat(each(1, 20, 21))}"
  expect draft_name(name, abc, Int.max_value()).size <= 255
}

test "a draft is a writable file of its own, and is saved only once" {
  file_details.chmod("backups/edited", 0o440)
  name = "novel/recovered-drafts/book/one (stray edit ba7816bf).txt"
  expect save_edit() == name
  expect save_edit() == name
  expect io.list_names("novel/recovered-drafts/book").size == 1

  draft = io.Folder.open_to_read(".").open(name)
  expect draft.read_all() == "abc".bytes
  expect file_details.metadata_of(draft) is unix.Metadata { links: 1, mode: 0o644, .. }
}

test "a draft that she has worked on isn't replaced" {
  first = save_edit()
  io.Folder.open_to_edit(".").save(first, "abd")
  expect save_edit() == "novel/recovered-drafts/book/one (stray edit ba7816bf 2).txt"
  expect Fs.files[first] == "abd".bytes
}

test "a file that has changed again isn't taken for the edit" {
  expect save_edit(fingerprint.of_bytes("abd")) fails io.Error { reason: :changed, .. }
  expect io.list_names("novel/recovered-drafts") == ["book"]
  expect io.list_names("novel/recovered-drafts/book").is_empty()
}
