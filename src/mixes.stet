// Mixes an edited text with another version, line by line. Nothing here touches the disk.
import diff
import sha256 { Sha256 }
import ./fingerprint { Fingerprint }

const max_places = 16

// A place where the two texts differ, and the matched lines from there to the next one.
data Difference { edited: [u8], version: [u8], matched: [u8] }

// `opening` has the matched lines before the first place.
pub type Comparison { opening: [u8], places: List<Difference> }

// Matches up the lines of two texts. Returns none if they differ in too many places to be mixed.
pub fn compare(edited: [u8], version: [u8]) -> Comparison? {
  var comparison = Comparison { opening: edited[..0], places: [] }
  var edited_at = 0, version_at = 0
  for run in diff.lines(edited, version, context: 0).chunks_by(row => is_matched(row)) {
    in_edited = edited[edited_at..][..size_without(run, :added)]
    in_version = version[version_at..][..size_without(run, :removed)]
    edited_at += in_edited.size
    version_at += in_version.size

    if not is_matched(run[0]) {
      if comparison.places.size == max_places { return none }
      comparison.places.push(Difference { edited: in_edited, version: in_version, matched: [] })
    } else if edit comparison.places.last() is some(place) {
      place.matched = in_edited
    } else {
      comparison.opening = in_edited
    }
  }

  comparison
}

pub fn Comparison.place_count(self) -> Size { @places.size }

fn is_matched(row: diff.Row) -> Bool { row.kind is :same | :collapsed }

fn size_without(rows: [diff.Row], kind: diff.ChangeKind) -> Int {
  rows.sum(row => if row.kind == kind { 0 } else { row.text.size })
}

// Returns each of the wanted texts that takes every place whole from one side or the other.
pub fn Comparison.mix(self, wanted: [Fingerprint]) -> List<List<u8>> {
  var search = Search { wanted: Set.of(wanted), useful_sizes: @useful_sizes(wanted) }
  search.extend(self, 0, Sha256.new(), [], @opening)
  search.found
}

// For each place, and for the end, the sizes that a mix can have there and still reach a wanted
// one.
fn Comparison.useful_sizes(self, wanted: [Fingerprint]) -> List<Set<Int>> {
  var sizes = List.filled(@places.size + 1, Set<Int>())
  sizes[@places.size] = Set.of(wanted.map(contents => Int(contents.size)))
  for index, place in reverse @places {
    sizes[index] = Set.of(sizes[index + 1].keys().flat_map(size => [
      size - place.matched.size - place.edited.size,
      size - place.matched.size - place.version.size,
    ]))
  }

  sizes
}

// `text` is the mix that's being tried.
type Search {
  wanted: Set<Fingerprint>,
  useful_sizes: List<Set<Int>>,
  text: List<u8> = [],
  found: List<List<u8>> = [],
}

// Adds `taken` and `matched` to the text that `before` has hashed, and then tries every way on from
// the place `next`. Mixes that begin alike share the work of hashing that beginning.
fn Search.extend(
  edit self,
  comparison: Comparison,
  next: Size,
  before: Sha256,
  taken: [u8],
  matched: [u8],
) {
  size = before.size() + taken.size + matched.size
  if @wanted.is_empty() or not @useful_sizes[next].has(size) { return }

  var hash = before
  @text.truncate(before.size())
  for part in [taken, matched] {
    hash.add(part)
    @text.extend(part)
  }

  if comparison.places.get(next) is some(place) {
    @extend(comparison, next + 1, hash, place.edited, place.matched)
    @extend(comparison, next + 1, hash, place.version, place.matched)
  } else if @wanted.swap_remove(Fingerprint { size, checksum: hash.digest() }) {
    @found.push(@text)
  }
}
