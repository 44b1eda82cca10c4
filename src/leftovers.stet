// The files that a repair leaves behind, in its hidden folder or as unfinished drafts. They may
// have the only copy of what a date needs, so the hunt searches them, and they're cleared away only
// once they aren't needed. Clearing returns the names of any drafts that it had to save first.
import io
import ./backups
import ./drafts
import ./fingerprint { Fingerprint }
import ./folders { Folders, ListedFile, Place, WorkingFolder }
import ./hidden { is_hidden }
import ./hunt { Hunt }
import ./slots
import ./survey { Survey }
import ./syncing

pub fn list(folders: Folders, damage: Survey) -> List<ListedFile> {
  unfinished = damage.files.filter(
    file => file.place.root is :work and drafts.unfinished_name(file.place.path) is not none
  )
  if not folders.backups.exists(hidden.folder) { return unfinished }

  in_hidden_folder = folders.backups
    .walk(hidden.folder, enter: _ => true)
    .filter(entry => entry.stat.kind is :file)
    .map(entry => ListedFile { place: hidden.place_of(entry.name), stat: entry.stat })
  in_hidden_folder + unfinished
}

// Keeps a copy of all that a date lacks, even if she has another. She might change that one before
// the repair has used it.
pub fn clear_before_repair(folders: Folders, damage: Survey) -> List<Text> {
  left = list(folders, damage)
  held = hunt.only_in(left, folders, lacking(folders, damage, left))
  clear(folders, left, holders(held, held.sources.keys()))
}

// Keeps only what a date lacks and can't be found anywhere else.
pub fn clear_after_repair(folders: Folders, damage: Survey) -> List<Text> {
  left = list(folders, damage)
  held = hunt.only_in(left, folders, lacking(folders, damage, left))
  elsewhere = hunt.everywhere_except(left, folders, damage, held.sources.keys())
  only_here = held.sources.keys().filter(contents => elsewhere.wants(contents))
  clear(folders, left, holders(held, only_here))
}

// A file that couldn't be read may hold anything.
fn holders(held: Hunt, needed: [Fingerprint]) -> Set<Place> {
  var places = copy held.unreadable_files
  for contents in needed {
    if held.sources.get(contents) is some(:whole(place) | :beginning(place)) { places.add(place) }
  }

  places
}

// The recorded contents that their names weren't seen to have. That's more than a repair looks for,
// since a name or a snapshot that can't be read today may be restored once it can. A record that
// can't be read might list any of the files that are left.
fn lacking(folders: Folders, damage: Survey, left: [ListedFile]) -> List<Fingerprint> {
  var has_unread_record = false
  var contents = damage.spans
    .filter(span => span.finding.found()?.contents != span.finding.recorded)
    .filter_map(span => span.finding.recorded)
  for snapshot in damage.snapshots {
    if snapshot.health is :checked(_) { continue }

    // This date has no spans, but its record may be good, as when only its snapshot is locked.
    record = backups.read_listed_contents(folders.backups, snapshot.date) catch e {
      if e is io.Error(failure) and failure.reason is not :missing { has_unread_record = true }
      continue
    }

    contents.append(record.values())
  }

  if has_unread_record {
    for file in left { contents.push(fingerprint.of_file(folders.open(file.place))) }
  }

  contents
}

fn clear(folders: Folders, left: [ListedFile], needed: Set<Place>) -> List<Text> {
  saved = clear_hidden_folder(folders, needed)
  for file in left {
    if file.place.root is :work and not needed.has(file.place) {
      discard_draft(folders.work, file.place.path, file.stat)
    }
  }

  saved
}

// Nothing says which path a slot's file came from, so its draft is named after this.
const unknown_path = "interrupted repair"

// Each displaced file among these names was looked at for an edit.
spec fn were_checked_for_edits(names: [Text]) -> Bool {
  every name in names {
    if name.starts_with("old-") {
      (any slots.empty(slot: slot) returned _ { slot == ".unleak/{name}" })
        or any slots.keep(slot: slot) returned _ { slot == ".unleak/{name}" }
    }
  }
}

// Makes the changes of this run or an interrupted one durable, and removes the hidden folder, or
// all of it that isn't `needed`. Returns the names of any drafts that it had to save first.
pub fn clear_hidden_folder(folders: Folders, needed: Set<Place>) -> List<Text> {
  claim never uses files except [
    files.read,
    slots.empty,
    slots.keep,
    io.Folder.sync,
    io.Folder.sync_tree,
    io.Folder.remove_tree,
  ]
  claim before slots.empty(given, slot) { is_hidden(given.backups, slot, folders.backups) }
  claim before slots.keep(given, slot) { is_hidden(given.backups, slot, folders.backups) }
  claim before io.Folder.remove_tree(above, path) { is_hidden(above, path, folders.backups) }

  // No displaced file goes with the hidden folder.
  claim before io.Folder.remove_tree(_) {
    any io.Folder.list_names(_, path) returned listed {
      path == hidden.folder and were_checked_for_edits(listed)
    }
  }

  // Nor does one that was meant to stay.
  claim before io.Folder.remove_tree(_, path) {
    every slots.keep(slot: slot) returned _ { path != hidden.folder and path != slot }
  }

  backups_folder = folders.backups
  if not backups_folder.exists(hidden.folder) {
    backups_folder.sync()  // The run that removed it may have stopped before that was durable.
    return []
  }

  syncing.sync_backups(backups_folder)

  kept = Set.of(needed.filter_map(hidden.top_of))
  var saved = List<Text>()
  names = backups_folder.list_names(hidden.folder)
  for at, name in names {
    invariant were_checked_for_edits(names[..at])
    invariant every slots.keep(slot: slot) returned _ { kept.has(slot) }

    if not hidden.is_for_displaced(name) { continue }
    slot = hidden.path_of(name)
    draft = if kept.has(slot) {
      slots.keep(folders, slot, unknown_path)
    } else {
      slots.empty(folders, slot, unknown_path)
    }

    if draft is some(draft_name) { saved.push(draft_name) }
  }

  // The slots have to go first. If a power cut left one as a new file's only name, that file would
  // be taken for an edit.
  backups_folder.sync(hidden.folder)
  if kept.is_empty() {
    backups_folder.remove_tree(hidden.folder)
  } else {
    for name in names {
      path = hidden.path_of(name)
      if not kept.has(path) { backups_folder.remove_tree(path, durable: false) }
    }

    backups_folder.sync(hidden.folder)
  }

  saved
}

// Removes an unfinished draft that an earlier run left, unless the working folder's file at this
// path is some other one, or the folder for drafts can't be changed.
fn discard_draft(work: WorkingFolder, path: Str, stat: io.Stat) {
  claim never uses files except [files.read, drafts.open, io.Folder.lock, io.Folder.remove]
  claim before io.Folder.remove(folder, name) {
    drafts.is_for_drafts(folder)
      and name.starts_with(".unleak-unfinished-draft")
      and not name.contains(" (stray edit ")
  }

  name = drafts.unfinished_name(path) else return
  if io.stat(drafts.folder_path(work.path))?.kind != :folder { return }
  {
    folder = drafts.open(work)
    _lock = folder.lock()
    if folder.stat(name) == stat { folder.remove(name) }
  } catch io.Error { reason: :denied | :read_only, .. } {}
}
