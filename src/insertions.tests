test "any one stretch is taken out" (before: List<u8>, inserted: List<u8>, after: List<u8>) {
  truth = before + after
  expect take_out(concat([before, inserted, "!", after]), fingerprint.of_bytes(truth)) == truth
}

test "a stretch is found wherever it starts" {
  truth = List.filled_by(300, i => u8(i % 251))
  for at in 0..=truth.size {
    edited = concat([truth[..at], [255, 254], truth[at..]])
    expect take_out(edited, fingerprint.of_bytes(truth)) == truth
  }
}

test "two stretches, a replacement or a deletion aren't undone" {
  edited = each("a very dark, wet night", "a bright night", "a dark NIGHT", "a night", "")
  expect take_out(edited, fingerprint.of_bytes("a dark night")) is none
}
