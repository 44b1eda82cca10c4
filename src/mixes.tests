fn mixes_into(edited: Str, version: Str, truth: Str) -> Bool {
  comparison = compare(edited, version) else return false
  found = comparison.mix([fingerprint.of_bytes(truth)])
  expect found.all(text => text == truth.bytes)
  found.size == 1
}

// A place is taken whole.
expect mixes_into("a\nX\nc\nd\n", "a\nb\nc\nY\n", "a\nb\nc\nd\n")
expect not mixes_into("a\nX\nc\nd\n", "a\nb\nY\nd\n", "a\nb\nc\nd\n")

// Either text may have nothing at a place, even before the first match or after the last.
expect mixes_into("b\nc\n", "a\nb\nc\nd\n", "a\nb\nc\n")
expect mixes_into("a\nb\nc\nd\n", "b\nc\n", "b\nc\nd\n")
expect mixes_into("", "a\n", "a\n")

// A line includes its line feed, and any carriage return before that.
expect mixes_into("X\nb\nc\n", "a\nb\nc", "a\nb\nc\n")
expect not mixes_into("a\nX\nc\n", "a\nb\nc", "a\nb\nc\n")
expect not mixes_into("X\nb\r\nc\n", "a\nb\nY\n", "a\nb\nc\n")

// The number of lines that each text has at a place.
type Lines = Int where 0 <= it <= 2
data Drawn { edited: Lines, version: Lines, is_from_version: Bool }
type Draws = List<Drawn> where it.size <= 16

test "every way of taking the places is tried" (places: Draws) {
  var edited = "", version = "", truth = ""
  for index, place in places {
    matched = if index == 0 { "" } else { "Scene {index}.\n" }
    ours = matched + "Stray {index}\n".repeat(place.edited)
    theirs = matched + "Later {index}\n".repeat(place.version)
    edited += ours
    version += theirs
    truth += if place.is_from_version { theirs } else { ours }
  }

  expect mixes_into(edited, version, truth)
}

// A text whose scenes each begin with `count` lines, of the kind that `kind_of` gives.
fn scenes(scene_count: Int, count: Int, kind_of: fn(Int) -> Text) -> Text {
  List
    .filled_by(scene_count, scene => {
      List.filled_by(count, line => "{kind_of(scene)} {scene}.{line}\n").join("")
        + "Scene {scene}\n"
    })
    .join("")
}

test "there may be 16 places, however long they are, but not 17" {
  (places, lines) = (each(16, 17), each(1, 100))
  edited = scenes(places, lines, _ => "Stray")
  version = scenes(places, lines, _ => "Later")
  truth = scenes(places, lines, scene => if scene % 3 == 0 { "Stray" } else { "Later" })
  expect mixes_into(edited, version, truth) == (places == 16)
}

test "one search finds all that's wanted" {
  comparison = compare("a\nb\nc\n", "AA\nb\nC\n") else panic("there are two places")
  wanted = ["a\nb\nC\n", "AA\nb\nc\n", "a\nB\nc\n"].map(text => fingerprint.of_bytes(text))
  expect comparison.mix(wanted).map(text => text.utf8_lossy()) == ["a\nb\nC\n", "AA\nb\nc\n"]
}
