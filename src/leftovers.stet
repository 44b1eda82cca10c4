// Clears away the files that a repair leaves behind, apart from those that are still needed. Each
// way returns the names of any drafts that it had to save first.
import io
import ./backups
import ./drafts
import ./fingerprint { Fingerprint }
import ./folders { Folders, ListedFile, Place }
import ./hunt { Hunt }
import ./staging
import ./survey { Survey }

// Keeps a copy of all that a date lacks, even if she has another. She might change that one before
// the repair has used it.
pub fn clear_before_repair(folders: Folders, damage: Survey) -> List<Text> {
  left = hunt.leftovers(folders, damage)
  held = hunt.look_in(folders, left, lacking(folders, damage, left))
  clear(folders, left, holders(held, held.sources.keys()))
}

// Keeps only what a date lacks and can't be found anywhere else.
pub fn clear_after_repair(folders: Folders, damage: Survey) -> List<Text> {
  left = hunt.leftovers(folders, damage)
  held = hunt.look_in(folders, left, lacking(folders, damage, left))
  elsewhere = hunt.look_apart_from(left, folders, damage, held.sources.keys())
  only_here = held.sources.keys().filter(contents => elsewhere.wants(contents))
  clear(folders, left, holders(held, only_here))
}

fn clear(folders: Folders, left: [ListedFile], needed: Set<Place>) -> List<Text> {
  saved = staging.clear(folders, needed)
  for file in left {
    if file.place.root is :work and not needed.has(file.place) {
      drafts.discard(folders.work, file.place.path, file.stat)
    }
  }

  saved
}

// A file that couldn't be read may hold anything.
fn holders(held: Hunt, needed: [Fingerprint]) -> Set<Place> {
  var places = copy held.unread
  for contents in needed {
    if held.sources.get(contents) is some(:whole(place) | :beginning(place)) { places.add(place) }
  }

  places
}

// The recorded contents that their names weren't seen to have. That's more than a repair looks for,
// since a name or a snapshot that can't be read today may be restored once it can. A record that
// can't be read might list any of the files that are left.
fn lacking(folders: Folders, damage: Survey, left: [ListedFile]) -> List<Fingerprint> {
  var has_unread_record = false
  var contents = damage.spans
    .filter(span => span.finding.found()?.contents != span.finding.recorded)
    .filter_map(span => span.finding.recorded)
  for snapshot in damage.snapshots {
    if snapshot.health is :checked(_) { continue }
    record = backups.read_record(folders.backups, snapshot.date, has_files: false) catch e {
      if e is io.Error(failure) and failure.reason is not :missing { has_unread_record = true }
      continue
    }

    contents.append(record.values())
  }

  if has_unread_record {
    for file in left { contents.push(fingerprint.of_file(folders.open(file.place))) }
  }

  contents
}
