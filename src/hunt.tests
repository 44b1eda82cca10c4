import system { FakeDisk }

with Fs, Disk, FileInfo, FileControl = FakeDisk.new()

test "one pass gives each beginning that the file is long enough for" (picks: List<u8>) {
  // The file takes several reads, and many of the sizes fall just at the end of one.
  contents = List.filled_by(150_000, i => u8(i % 251))
  Fs.files["file"] = contents
  sizes: List<Size> =
    Set.of(picks.map(pick => Size((Int(pick) / 3 + 1) * 2048 + Int(pick) % 3 - 1))).keys().sorted()

  expected =
    sizes.filter(size => size <= contents.size).map(size => fingerprint.of_bytes(contents[..size]))
  var beginnings = Beginnings {}
  beginnings.read(io.open("file"), sizes)
  expect beginnings.found == expected
}
