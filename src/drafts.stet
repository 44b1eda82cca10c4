// Saves stray edits as new files in the working folder.
import io
import ./copies
import ./fingerprint { Fingerprint }
import ./folders { WorkingFolder }

// With the label, these keep a draft's name within Linux's 255 bytes.
const max_stem_bytes = 190
const max_extension_bytes = 20

// A draft has this name until it's whole, with a number if that's taken. The drafts' folders are
// named after hers, so it has to be one that she wouldn't choose.
const unfinished = ".unleak-unfinished-draft"

// Returns the last name in this path, if it's one that an unfinished draft could have.
pub fn unfinished_name(path: Str) -> Str? {
  (_, name) = parent_and_name(path)
  rest = try name.strip_prefix(unfinished)
  is_numbered = rest.strip_prefix("-") is some(number) and number.to_u64() is not none
  if rest.is_empty() or is_numbered { name } else { none }
}

const folder_name = "recovered-drafts"

// The limits in package.stet allow no other change to the working folder. The compiler can only
// compare this path with them if the name is written out.
pub fn folder_path(work: Path) -> Path { "{work}/recovered-drafts" }

expect folder_path("novel").display() == "novel/{folder_name}"

pub spec fn is_for_drafts(folder: io.Folder) -> Bool {
  any open returned drafts { drafts.name == folder.name }
}

// The function that makes the claim took this name for a draft that it's writing.
pub spec fn is_in_progress(folder: io.Folder, name: Str) -> Bool {
  is_for_drafts(folder) and name.starts_with(unfinished) and copies.was_free(name)
}

// Saves a copy of `edited`, which has to have these contents, as a draft of `path`, and returns the
// draft's name. It replaces nothing, and reuses a draft that an earlier run made.
pub fn save(work: WorkingFolder, path: Str, edited: io.File, contents: Fingerprint) -> Text {
  claim if succeeds { last fingerprint.of_file returned contents }

  // The draft was read back under its own name, and that file and its folder were synced.
  claim if succeeds {
    any has_contents(folder, name, wanted) returned true {
      is_for_drafts(folder)
        and wanted == contents
        and io.Folder.sync(path: name) returned _
        and io.Folder.sync(path: parent_and_name(name).0) returned _
    }
  }

  // It only adds to the folder for drafts, apart from removing its own unfinished one.
  claim never uses files except [
    files.read,
    open,
    io.Folder.lock,
    copies.make_parents,
    io.Folder.remove,
    io.Folder.create_new,
    copies.give_to_owner,
    copies.fill,
    io.Folder.rename_new,
    io.Folder.sync,
  ]
  claim before copies.make_parents(folder) { is_for_drafts(folder) }
  claim before io.Folder.remove(folder, name) { is_in_progress(folder, name) }
  claim before io.Folder.create_new(folder, name) { is_in_progress(folder, name) }
  claim before io.Folder.rename_new(folder, from) { is_in_progress(folder, from) }
  claim before copies.fill(file) { copies.is_new(file) }
  claim before copies.give_to_owner<io.File>(file) { copies.is_new(file) }

  drafts = open(work)
  _lock = drafts.lock()
  copies.make_parents(drafts, path)

  var attempt = 1
  loop {
    name = draft_name(path, contents, attempt)
    if not drafts.exists(name) { write(drafts, name, edited, contents) }
    if has_contents(drafts, name, contents) {
      drafts.sync(name)
      drafts.sync(parent_and_name(name).0)
      return io.Folder.open_to_read(work.path).name_of("{folder_name}/{name}")
    }

    attempt += 1
  }
}

// The parent is "" if the path is a single name.
fn parent_and_name(path: Str) -> (Str, Str) {
  if path.cut_last('/') is (parent, some(name)) { (parent, name) } else { ("", path) }
}

// The folder is private, since an edit may come from a folder that was.
pub fn open(work: WorkingFolder) -> io.Folder {
  claim never uses files except [
    files.read,
    io.make_private_folders,
    io.Folder.open_or_create,
    copies.hand_over,
  ]
  claim if succeeds { io.Folder.open_or_create(folder_path(work.path)) returned _ }

  above = io.Folder.open_to_read(work.path)
  is_new = copies.needs_making(above, folder_name)
  if is_new { io.make_private_folders(folder_path(work.path)) }
  drafts = io.Folder.open_or_create(folder_path(work.path))
  if is_new { copies.hand_over(drafts, above) }

  drafts
}

fn write(drafts: io.Folder, name: Str, edited: io.File, contents: Fingerprint) {
  partial = copies.free_name(drafts, unfinished)
  draft = drafts.create_new(partial, replacing: none)
  {
    copies.give_to_owner(draft, drafts)
    copies.fill(draft, edited, contents)
    _ = copies.verify(drafts, partial, contents)
    drafts.rename_new(partial, name)
  } catch e {
    drafts.remove(partial, durable: false)
    fail e
  }
}

fn has_contents(drafts: io.Folder, name: Str, contents: Fingerprint) -> Bool {
  claim if succeeds and result { fingerprint.was_read(name, contents) }

  stat = drafts.stat(name) else return false
  stat.kind is :file and fingerprint.of_file(drafts.open(name)) == contents
}

// The checksum gives each edit its own name, and the extension stays last, so that her editor
// still opens it.
fn draft_name(path: Str, contents: Fingerprint, attempt: Int) -> Text {
  (_, name) = parent_and_name(path)
  (stem, extension) = match name.cut_last('.') {
    (before, some(after)) if not before.is_empty() and after.size <= max_extension_bytes =>
      (before, ".{after}")
    else => (name, "")
  }

  number = if attempt == 1 { "" } else { " {attempt}" }
  "{path.trim_suffix(name)}{stem.first_bytes(max_stem_bytes)} ({label(contents)}{number}){extension}"
}

fn label(contents: Fingerprint) -> Text { "stray edit {contents.hex().first_bytes(8)}" }

// A file with this name and these contents is a draft that she hasn't changed.
pub fn is_draft(name: Str, contents: Fingerprint) -> Bool { name.contains(" ({label(contents)}") }
