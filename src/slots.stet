// A file that's displaced from a snapshot waits in a slot of the hidden folder. It may have been
// edited again at the last moment, so it's read once more before it loses its last name.
import file_details
import io
import unix { Metadata }
import ./copies
import ./drafts
import ./findings { Finding }
import ./fingerprint
import ./folders { Folders }
import ./hidden { is_hidden }

// A name in the hidden folder that was free, where `placing.put` can leave the file that it
// displaces.
pub type Slot { pub readonly name: Text }
  claim @name.starts_with(".unleak/")

pub fn slot_for(backups: io.Folder, finding: Finding) -> Slot {
  claim if succeeds { copies.was_free(result.name) }
  claim if succeeds and finding.state is :file(found) {
    result.name.starts_with(".unleak/old-{found.contents.hex()}")
  }

  name = if finding.found() is some(found) {
    hidden.displaced_path(found.contents)
  } else {
    hidden.link_path()
  }

  Slot { name: copies.free_name(backups, name) }
}

// Drops the file that was displaced. Returns the name of a draft, if it had been edited again.
pub fn release(folders: Folders, finding: Finding, slot: Slot) -> Text? {
  claim never uses files except [files.read, empty]
  claim before empty(given, name) {
    name == slot.name and is_hidden(given.backups, name, folders.backups)
  }

  empty(folders, slot.name, finding.path)
}

// A displaced file only loses its last name if it has the text that was found, or is in a draft.
spec fn is_safe_to_drop(slot: Str) -> Bool {
  has_other_names = any file_details.metadata_in(_, path) returned some(metadata) {
    path == slot and (metadata.kind is not :file or metadata.links != 1)
  }

  has_other_names
    or (any fingerprint.of_file returned contents {
      fingerprint.was_read(slot, contents)
        and (slot.starts_with(".unleak/old-{contents.hex()}")
          or drafts.save(contents: contents) returned _)
    })
}

// Removes the slot's file. If that has been edited again, it's first saved as a draft of `path`,
// and this returns the draft's name.
pub fn empty(folders: Folders, slot: Str, path: Str) -> Text? {
  claim never uses files except [files.read, drafts.save, io.Folder.remove]
  claim before io.Folder.remove(above, name) {
    drafts.is_in_progress(above, name)
      or (above.name == folders.backups.name and name == slot and is_safe_to_drop(slot))
  }

  metadata = try file_details.metadata_in(folders.backups, slot)
  draft = save_if_edited(folders, slot, metadata, path)
  folders.backups.remove(slot, durable: false)
  draft
}

// Saves the draft that `empty` would, but leaves the file in its slot.
pub fn keep(folders: Folders, slot: Str, path: Str) -> Text? {
  claim never uses files except [files.read, drafts.save]
  claim before io.Folder.remove(above, name) { drafts.is_in_progress(above, name) }

  save_if_edited(folders, slot, try file_details.metadata_in(folders.backups, slot), path)
}

// A file that has another name keeps any edit there.
fn save_if_edited(folders: Folders, slot: Str, metadata: Metadata, path: Str) -> Text? {
  if metadata.kind is not :file or metadata.links != 1 { return none }

  backups = folders.backups
  if backups.is_open_for_writing(slot) == true { fail backups.error(slot, :busy) }
  file = backups.open(slot)
  contents = fingerprint.of_file(file)
  if slot.starts_with(hidden.displaced_path(contents)) { return none }
  drafts.save(folders.work, path, file, contents)
}
