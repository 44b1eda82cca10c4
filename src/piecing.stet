// Pieces together the true contents that the hunt didn't find, from the edited files' own text.
import ./findings { Span }
import ./fingerprint { Fingerprint }
import ./folders { Folders, Place, in_snapshot }
import ./hunt { Hunt }
import ./insertions

// A longer text takes no part in piecing.
const max_text_bytes = 100_000

// An edited text at one path, and the lost contents that dates with that text recorded there.
data Puzzle { place: Place, size: Size, wanted: Set<Fingerprint> = Set() }

type Piecing {
  search: Hunt,
  puzzles: Map<Text, List<Puzzle>>,

  // The sizes of all that a pieced text might begin with, in rising order.
  sizes: List<Size>,
}

// Returns the hunt with a source for all that could be pieced together.
pub fn run(folders: Folders, spans: [Span], take search: Hunt) -> Hunt {
  puzzles = puzzles_by_path(spans, search)
  if puzzles.is_empty() { return search }

  var piecing = Piecing { sizes: search.wanted_sizes(), search, puzzles }
  for _, at_path in puzzles {
    for puzzle in at_path { piecing.take_out_insertions(folders, puzzle) }
  }

  piecing.search
}

fn puzzles_by_path(spans: [Span], search: Hunt) -> Map<Text, List<Puzzle>> {
  var by_text = Map<(Text, Fingerprint), Puzzle>()
  for span in spans {
    edited = span.finding.stray_edit() else continue
    wanted = span.finding.wanted() else continue
    if not search.wants(wanted) or max(edited.size, wanted.size) > max_text_bytes { continue }

    path = span.finding.path
    puzzle = Puzzle { place: in_snapshot(span.dates[0], path), size: edited.size }
    by_text.get_or_insert((path, edited), puzzle).wanted.add(wanted)
  }

  var by_path = Map<Text, List<Puzzle>>()
  for (path, _), puzzle in by_text { by_path.get_or_insert(path, []).push(puzzle) }
  by_path
}

fn Piecing.still_wanted(self, puzzle: Puzzle) -> List<Fingerprint> {
  puzzle.wanted.keys().filter(contents => @search.wants(contents))
}

// The longest contents go first, since the others may be their beginnings.
fn Piecing.take_out_insertions(edit self, folders: Folders, puzzle: Puzzle) {
  wanted = @still_wanted(puzzle).sorted_by(contents => -contents.size)
  if wanted.is_empty() { return }

  edited = @read(folders, puzzle.place, puzzle.size) else return
  for contents in wanted {
    if @search.wants(contents) and insertions.take_out(edited, contents) is some(text) {
      @note(text, puzzle.place)
    }
  }
}

// A pieced text counts as found, and so does each of its beginnings.
fn Piecing.note(edit self, take text: List<u8>, edited: Place) {
  beginnings = hunt.beginnings_of(text, @sizes)
  source = hunt.Source.pieced(Frozen.of(text), edited)
  for contents in beginnings {
    if @search.wants(contents) { @search.note(contents, source) }
  }
}

// Returns the beginning of a file, or none if it can't be read.
fn Piecing.read(edit self, folders: Folders, place: Place, size: Size) -> List<u8>? {
  var text = List<u8>()
  folders.open(place).read_with(max_bytes: size, chunk => text.extend(chunk)) catch e {
    @search.skip(e)
    return none
  }

  text
}
