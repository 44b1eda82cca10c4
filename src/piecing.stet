// Pieces together the true contents that the hunt didn't find, from the edited files' own text.
import parallel
import ./findings { Span }
import ./fingerprint { Fingerprint }
import ./folders { Folders, Place, in_snapshot }
import ./hunt { Hunt, Source }
import ./insertions
import ./mixes
import ./survey { Survey }
import ./versions { Versions, max_text_bytes }

// This many versions are mixed side by side. It's fixed, so that no result depends on the machine.
const versions_at_once = 8

// An edited text at one path, and the lost contents that dates with that text recorded there.
data Puzzle { place: Place, size: Size, wanted: Set<Fingerprint> = Set() }

type Puzzles = Map<Text, List<Puzzle>>

type Piecing {
  search: Hunt,
  versions: Versions,

  // The sizes of all that a pieced text might begin with, in rising order.
  sizes: List<Size>,

  // The versions that have been found, and not yet mixed with their path's edited texts.
  unmixed: Map<Text, List<Fingerprint>> = Map(),
}

// Returns the hunt with a source for all that could be pieced together. Each version is mixed
// whenever it turns up, so the order of the dates makes no difference to what's found.
pub fn run(folders: Folders, damage: Survey, take search: Hunt) -> Hunt {
  puzzles = puzzles_by_path(damage.spans, search)
  if puzzles.is_empty() { return search }

  known = versions.find(folders, damage, Set.of(puzzles.keys()), edit search)
  sizes = Set.of(search.wanted_sizes() + known.paths.map((contents, _) => contents.size))
  var piecing = Piecing { search, versions: known, sizes: sizes.keys().sorted() }
  for contents in piecing.versions.sources.keys() { piecing.offer(contents) }

  // Mixing is nearly always quicker than looking for an insertion, so it goes first.
  piecing.mix_all(folders, puzzles)
  for _, at_path in puzzles {
    for puzzle in at_path { piecing.take_out_insertions(folders, puzzle, puzzles) }
  }

  piecing.search
}

fn puzzles_by_path(spans: [Span], search: Hunt) -> Puzzles {
  var by_text = Map<(Text, Fingerprint), Puzzle>()
  for span in spans {
    edited = span.finding.stray_edit() else continue
    wanted = span.finding.wanted() else continue
    if not search.wants(wanted) or max(edited.size, wanted.size) > max_text_bytes { continue }

    path = span.finding.path
    puzzle = Puzzle { place: in_snapshot(span.dates[0], path), size: edited.size }
    by_text.get_or_insert((path, edited), puzzle).wanted.add(wanted)
  }

  var by_path = Puzzles()
  for (path, _), puzzle in by_text { by_path.get_or_insert(path, []).push(puzzle) }
  by_path
}

fn Piecing.still_wanted(self, puzzle: Puzzle) -> List<Fingerprint> {
  puzzle.wanted.keys().filter(contents => @search.wants(contents))
}

// The longest contents go first, since the others may be their beginnings.
fn Piecing.take_out_insertions(edit self, folders: Folders, puzzle: Puzzle, puzzles: Puzzles) {
  wanted = @still_wanted(puzzle).sorted_by(contents => -contents.size)
  if wanted.is_empty() { return }

  edited = @read(folders, puzzle.place, puzzle.size) else return
  for contents in wanted {
    if @search.wants(contents) and insertions.take_out(edited, contents) is some(text) {
      @note(text, puzzle.place)
      @mix_all(folders, puzzles)
    }
  }
}

fn Piecing.mix_all(edit self, folders: Folders, puzzles: Puzzles) {
  while not @unmixed.is_empty() {
    for path, offered in replace(edit @unmixed, Map()) {
      at_path = puzzles.get(path) else panic("only a puzzle's path has versions")
      unsolved = at_path.filter(puzzle => not @still_wanted(puzzle).is_empty())
      if unsolved.is_empty() { continue }

      texts = offered.filter_map(contents => @read_version(folders, contents))
      for puzzle in unsolved { @mix(folders, puzzle, texts) }
    }
  }
}

// Each place doubles the number of mixes, so the closest versions go first.
fn Piecing.mix(edit self, folders: Folders, puzzle: Puzzle, texts: [List<u8>]) {
  edited = @read(folders, puzzle.place, puzzle.size) else return
  comparisons = parallel
    .map(texts, text => mixes.compare(edited, text))
    .filter_map(each => each)
    .sorted_by(each => each.place_count())
  for batch in comparisons.chunks(versions_at_once) {
    wanted = @still_wanted(puzzle)
    for found in parallel.map(batch, comparison => comparison.mix(wanted)) {
      for text in found { @note(text, puzzle.place) }
    }
  }
}

// A pieced text counts as found, and so does each of its beginnings.
fn Piecing.note(edit self, take text: List<u8>, edited: Place) {
  beginnings = hunt.beginnings_of(text, @sizes)
  source = Source.pieced(Frozen.of(text), edited)
  for contents in beginnings {
    if @search.wants(contents) { @search.note(contents, source) }
    if @versions.paths.has(contents) and not @versions.sources.has(contents) {
      @versions.sources[contents] = source
      @offer(contents)
    }
  }
}

fn Piecing.offer(edit self, version: Fingerprint) {
  paths = @versions.paths.get(version) else panic("it's a version of some path")
  for path in paths { @unmixed.get_or_insert(path, []).push(version) }
}

fn Piecing.read_version(edit self, folders: Folders, contents: Fingerprint) -> List<u8>? {
  source = @versions.sources.get(contents) else panic("only a version that's found is offered")
  match source {
    :whole(place) | :beginning(place) => @read(folders, place, contents.size)
    :pieced(text, _) => copy text.value[..contents.size]
    :nothing => []
  }
}

// Returns the beginning of a file, or none if it can't be read.
fn Piecing.read(edit self, folders: Folders, place: Place, size: Size) -> List<u8>? {
  var text = List<u8>()
  folders.open(place).read_with(max_bytes: size, chunk => text.extend(chunk)) catch e {
    @search.skip(e)
    return none
  }

  text
}
