// The hidden folder of the backups, where a repair keeps its own files, and the names that they
// get. Every path here is from the top of the backups.
import io
import ./fingerprint { Fingerprint }
import ./folders { Place }

pub const folder = ".unleak"

// This path is in the hidden folder, so it's no record, and no snapshot has it.
pub spec fn is_hidden(above: io.Folder, path: Str, backups: io.Folder) -> Bool {
  above.name == backups.name and (path == ".unleak" or path.starts_with(".unleak/"))
}

pub fn path_of(name: Str) -> Text { "{folder}/{name}" }

pub fn place_of(name: Str) -> Place { Place { root: :backups, path: path_of(name) } }

// A name that begins with this never holds a displaced file, so it isn't read for a draft.
const new_prefix = "new-"

// A name that begins with this may hold a file that was displaced from a snapshot.
const displaced_prefix = "old-"

// A replacement, from when it's made until the repair ends.
pub fn staged_path(number: Size) -> Text { path_of("{new_prefix}{number}") }

// A link that's only made to see whether the system allows it.
pub fn trial_path() -> Text { path_of("{new_prefix}trial") }

// A link on its way to a name that's missing, which displaces nothing.
pub fn link_path() -> Text { path_of("{new_prefix}link") }

// A link on its way to a name, on a disk that can't swap.
pub fn incoming_path() -> Text { path_of("{new_prefix}incoming") }

// A displaced file is named for the contents that are safe to drop, so a later run knows them too.
pub fn displaced_path(contents: Fingerprint) -> Text {
  path_of("{displaced_prefix}{contents.hex()}")
}

pub fn is_for_displaced(name: Str) -> Bool { name.starts_with(displaced_prefix) }

// The path of what's directly in the hidden folder, and is this file or has it below.
pub fn top_of(place: Place) -> Text? {
  if place.root is not :backups { return none }
  below = try place.path.strip_prefix("{folder}/")
  path_of(below.cut('/').0)
}
