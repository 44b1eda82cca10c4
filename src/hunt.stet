// Looks for lost contents under any name, and at the beginning of any longer file.
import io
import sha256 { Sha256 }
import ./fingerprint { Fingerprint }
import ./folders { Folders, ListedFile, Place }
import ./leftovers
import ./survey { Survey }

// Where some contents can be copied from. An empty file takes `nothing`. Pieced contents are all of
// `text` or its beginning, and `edited` is the file that it was pieced from.
pub type Source =
  | whole(Place)
  | beginning(Place)
  | nothing
  | pieced(text: Frozen<List<u8>>, edited: Place)

pub type Hunt {
  wanted: Set<Fingerprint>,
  searched: Set<io.Stat> = Set(),
  pub readonly sources: Map<Fingerprint, Source> = Map(),

  // Each of these names a file or a folder that couldn't be searched, and says why.
  pub readonly failure_messages: Set<Text> = Set(),
  pub readonly unreadable_files: Set<Place> = Set(),
}

fn Hunt.new(wanted: [Fingerprint]) -> Hunt {
  var hunt = Hunt { wanted: Set.of(wanted) }
  hunt.note(fingerprint.of_bytes(""), :nothing)
  hunt
}

// Searches all her files, and then those that a repair has left behind.
pub fn everywhere(folders: Folders, damage: Survey, wanted: [Fingerprint]) -> Hunt {
  left = leftovers.list(folders, damage) catch e {
    var hunt = everywhere_except([], folders, damage, wanted)
    if not hunt.wanted.is_empty() { hunt.skip(e) }
    return hunt
  }

  var hunt = everywhere_except(left, folders, damage, wanted)
  hunt.search(folders, left)
  hunt
}

// Searches the snapshots and the working folder, and then each spare, until nothing is wanted. It
// passes over the files in `left`, even if a spare is the very folder that they're in.
pub fn everywhere_except(
  left: [ListedFile],
  folders: Folders,
  damage: Survey,
  wanted: [Fingerprint],
) -> Hunt {
  var hunt = Hunt.new(wanted)

  // A file that merely grew is the likeliest place, so the edited files go first.
  edited = Set.of(
    damage.spans
      .filter(span => span.finding.stray_edit() is not none)
      .filter_map(span => span.finding.found()?.stat)
  )
  left_places = Set.of(left.map(file => file.place))
  hers = damage.files.filter(file => not left_places.has(file.place))
  hunt.search(folders, hers.sorted_by(file => not edited.has(file.stat)))

  left_stats = Set.of(left.map(file => file.stat))
  for index in 0..folders.spares.size {
    if hunt.wanted.is_empty() { break }
    listing = folders.list(:spare(index), (_, failure) => hunt.skip(failure)) catch e {
      hunt.skip(e)
      continue
    }

    hunt.search(folders, listing.files.filter(file => not left_stats.has(file.stat)))
  }

  hunt
}

// Searches these files, and no others.
pub fn only_in(files: [ListedFile], folders: Folders, wanted: [Fingerprint]) -> Hunt {
  var hunt = Hunt.new(wanted)
  hunt.search(folders, files)
  hunt
}

// A file is searched under only one of its names. That's enough, since `wanted` never grows.
fn Hunt.search(edit self, folders: Folders, names: [ListedFile]) {
  files = names.filter(file => @searched.add(file.stat))
  exact_sizes = Set.of(@wanted_sizes())
  for file in files {
    if @wanted.is_empty() { return }
    if exact_sizes.has(file.stat.size) { @search_file(folders, file, [file.stat.size]) }
  }

  var sizes = @wanted_sizes()
  for file in files {
    wanted_before = @wanted.size
    @search_file(folders, file, sizes[..sizes.partition_point(size => size < file.stat.size)])
    if @wanted.size < wanted_before { sizes = @wanted_sizes() }
  }
}

pub fn Hunt.wants(self, contents: Fingerprint) -> Bool { @wanted.has(contents) }

pub fn Hunt.wanted_sizes(self) -> List<Size> {
  Set.of(@wanted.map(each => each.size)).keys().sorted()
}

fn Hunt.search_file(edit self, folders: Folders, file: ListedFile, sizes: [Size]) {
  if sizes.is_empty() { return }
  var beginnings = Beginnings {}
  beginnings.read(folders.open(file.place), sizes) catch e {
    @skip(e)
    @unreadable_files.add(file.place)
  }

  for contents in beginnings.found {
    if not @wanted.has(contents) { continue }
    is_whole = contents.size == file.stat.size
    @note(contents, if is_whole { :whole(file.place) } else { :beginning(file.place) })
  }
}

pub fn Hunt.note(edit self, contents: Fingerprint, take source: Source) {
  @sources[contents] = source
  _ = @wanted.swap_remove(contents)
}

pub fn Hunt.skip(edit self, failure: io.Error) { @failure_messages.add(failure.unquoted()) }

// The fingerprints of one file's beginnings, and the hash of all that's been read of it.
type Beginnings { found: List<Fingerprint> = [], hash: Sha256 = Sha256.new() }

// Finds the beginnings that have these sizes, which are in rising order. It reads the file once,
// however many there are. If it fails, `found` has those that end before the fault.
fn Beginnings.read(edit self, file: io.File, sizes: [Size]) {
  @read_on(file, sizes) catch _ {
    // The read that failed may have taken in some that end just before a bad sector.
    for index in @found.size..sizes.size { @read_on(file, sizes[..index + 1]) }
  }
}

fn Beginnings.read_on(edit self, file: io.File, sizes: [Size]) {
  end = sizes.last() else return
  file.read_with(at: @hash.size(), max_bytes: end - @hash.size(), chunk => @add(chunk, sizes))
}

fn Beginnings.add(edit self, chunk: [u8], sizes: [Size]) {
  var rest = chunk
  while sizes.get(@found.size) is some(size) and size - @hash.size() <= rest.size {
    count = size - @hash.size()
    @hash.add(rest[..count])
    rest = rest[count..]
    @found.push(Fingerprint { size, checksum: @hash.digest() })
  }

  @hash.add(rest)
}

// The fingerprints of a text's beginnings that have these sizes, which are in rising order.
pub fn beginnings_of(text: [u8], sizes: [Size]) -> List<Fingerprint> {
  var beginnings = Beginnings {}
  beginnings.add(text, sizes)
  beginnings.found
}
