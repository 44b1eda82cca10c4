// Makes new files and folders, for drafts and for snapshots.
import file_details
import io
import unix
import ./fingerprint { Fingerprint }

// This file was created by the function that makes the claim, so it isn't one of hers.
pub spec fn is_new(file: io.File) -> Bool {
  any io.Folder.create_new returned created { identical(created, file) }
}

// Adds a number to this name if it's taken, as it may be by a file that an earlier run left.
pub fn free_name(folder: io.Folder, wanted: Str) -> Text {
  claim if succeeds { result.starts_with(wanted) and was_free(result) }

  var name = Text(wanted), number = 1
  while folder.exists(name) {
    number += 1
    name = "{wanted}-{number}"
  }

  name
}

// Nothing had this name, so whatever has it now was put there by the function that makes the claim.
pub spec fn was_free(name: Str) -> Bool { io.Folder.exists(path: name) returned false }

// Copies the beginning of `from` that should be `contents`, and syncs it.
pub fn fill(to: io.File, from: io.File, contents: Fingerprint) {
  claim never uses files except [files.read, io.File.add, io.File.sync]
  claim before io.File.add(file) { identical(file, to) }
  claim if succeeds {
    any io.File.sync(file) returned _ { identical(file, to) }
  }

  from.read_with(max_bytes: contents.size, chunk => to.add(chunk))
  to.sync()
}

// Reads a file back, and fails with `changed` unless it has these contents. Returns its Stat from
// before the read, so that any later write makes a difference to it.
pub fn verify(folder: io.Folder, name: Str, contents: Fingerprint) -> io.Stat {
  claim if succeeds { last fingerprint.of_file returned contents }
  claim if succeeds { fingerprint.was_read(name, contents) }

  file = folder.open(name)
  stat = file.stat()
  if fingerprint.of_file(file) != contents { fail file.error(:changed) }
  stat
}

// Makes the missing folders above `path`, and syncs the names of them all.
pub fn make_parents(folder: io.Folder, path: Str) {
  claim never uses files except [files.read, io.Folder.make_folders, hand_over]
  claim before io.Folder.make_folders(above, made) {
    above.name == folder.name and path.starts_with("{made}/")
  }

  for at, byte in path.bytes {
    if byte != '/' { continue }
    folder.with_parent(path[..at], (above, name) => {
      is_new = needs_making(above, name)
      folder.make_folders(path[..at])
      if is_new { hand_over(above.subfolder(name), above) }
    })
  }
}

// Returns the outermost folder above `path` that needs making, or else `path` itself.
pub fn first_new_part(folder: io.Folder, path: Str) -> Str {
  for at, byte in path.bytes {
    if byte == '/' and folder.with_parent(path[..at], needs_making) { return path[..at] }
  }

  path
}

// A folder is also new if a run under sudo made it, and was stopped before it could hand it over.
// It's then root's and empty, in a folder that isn't root's.
pub fn needs_making(above: io.Folder, name: Str) -> Bool {
  metadata = file_details.metadata_in(above, name) else return true
  Process.user() == 0
    and metadata is unix.Metadata { kind: :folder, user: 0, .. }
    and file_details.metadata_of(above).user != 0
    and is_empty(above.subfolder(name))
}

// Unlike a listing, this takes no longer for a large folder.
fn is_empty(folder: io.Folder) -> Bool {
  match unix.FileInfo.read_names(folder.handle, true) {
    :ok(first_names) => first_names.is_empty()
    :failed(reason) => fail folder.error("", reason)
  }
}

// A new folder's owner has to be durable before anything is put in it.
pub fn hand_over(created: io.Folder, above: io.Folder) {
  claim never uses files except [give_to_owner, io.Folder.sync]

  give_to_owner(created, above)
  created.sync()
}

// A run under sudo would otherwise leave files and folders that only root can change.
pub fn give_to_owner(created: any file_details.Opened, above: io.Folder) {
  claim never uses files except [files.read, file_details.set_metadata]

  if Process.user() == 0 {
    owner = file_details.metadata_of(above)
    file_details.set_metadata(created, user: owner.user, group: owner.group)
  }
}
