// Mixes an edited text with another version, line by line. Nothing here touches the disk.
import diff
import parallel
import sha256 { Sha256 }
import ./fingerprint { Fingerprint }

const max_places = 16

// The mixes of this many places are too few to share out among the cores.
const places_for_one_core = 10

// A place where the two texts differ, and the matched lines from there to the next one.
data Difference { edited: [u8], version: [u8], matched: [u8] }

// `opening` has the matched lines before the first place.
pub type Comparison { opening: [u8], places: List<Difference> }

// Matches up the lines of two texts. Returns none if they differ in too many places to be mixed.
pub fn compare(edited: [u8], version: [u8]) -> Comparison? {
  var comparison = Comparison { opening: edited[..0], places: [] }
  var edited_at = 0, version_at = 0
  for run in diff.lines(edited, version, context: 0).chunks_by(row => is_matched(row)) {
    in_edited = edited[edited_at..][..size_without(run, :added)]
    in_version = version[version_at..][..size_without(run, :removed)]
    edited_at += in_edited.size
    version_at += in_version.size

    if not is_matched(run[0]) {
      if comparison.places.size == max_places { return none }
      comparison.places.push(Difference { edited: in_edited, version: in_version, matched: [] })
    } else if edit comparison.places.last() is some(place) {
      place.matched = in_edited
    } else {
      comparison.opening = in_edited
    }
  }

  comparison
}

pub fn Comparison.place_count(self) -> Size { @places.size }

fn is_matched(row: diff.Row) -> Bool { row.kind is :same | :collapsed }

fn size_without(rows: [diff.Row], kind: diff.ChangeKind) -> Int {
  rows.sum(row => if row.kind == kind { 0 } else { row.text.size })
}

// Returns each of the wanted texts that takes every place whole from one side or the other.
pub fn Comparison.mix(self, wanted: [Fingerprint]) -> List<List<u8>> {
  search = Search { comparison: self, wanted: Set.of(wanted), useful_sizes: @useful_sizes(wanted) }
  search.endings(Sha256.new(), [], @opening, 0).values()
}

// For each place, and for the end, the sizes that a mix can have there and still reach a wanted
// one.
fn Comparison.useful_sizes(self, wanted: [Fingerprint]) -> List<Set<Int>> {
  var sizes = List.filled(@places.size + 1, Set<Int>())
  sizes[@places.size] = Set.of(wanted.map(contents => Int(contents.size)))
  for index, place in reverse @places {
    sizes[index] = Set.of(sizes[index + 1].keys().flat_map(size => [
      size - place.matched.size - place.edited.size,
      size - place.matched.size - place.version.size,
    ]))
  }

  sizes
}

type Search { comparison: Comparison, wanted: Set<Fingerprint>, useful_sizes: List<Set<Int>> }

// What has to follow a text to make it each of these contents.
type Endings = Map<Fingerprint, List<u8>>

// Finds the endings of the text that `before` has hashed. They begin with `taken` and `matched`,
// and go on from the place `next`. Mixes that begin alike share the work of hashing that beginning.
fn Search.endings(self, before: Sha256, taken: [u8], matched: [u8], next: Size) -> Endings {
  var found = Endings()
  size = before.size() + taken.size + matched.size
  if not @useful_sizes[next].has(size) { return found }

  var hash = before
  hash.add(taken)
  hash.add(matched)
  place = @comparison.places.get(next) else {
    contents = Fingerprint { size, checksum: hash.digest() }
    if @wanted.has(contents) { found[contents] = taken + matched }
    return found
  }

  sides = [place.edited, place.version]
  by_side = if @comparison.places.size - next > places_for_one_core {
    parallel.map(sides, side => @endings(hash, side, place.matched, next + 1))
  } else {
    sides.map(side => @endings(hash, side, place.matched, next + 1))
  }

  for endings in by_side {
    for contents, ending in endings { found[contents] = concat([taken, matched, ending]) }
  }

  found
}
