// Takes an insertion out of an edited text. Nothing here touches the disk.
import parallel
import sha256 { Sha256 }
import ./fingerprint { Fingerprint }

// Removing the stretch that starts here gives a text with the wanted size and checksum.
spec fn is_insertion(edited: [u8], at: Int, wanted: Fingerprint) -> Bool {
  0 <= at <= wanted.size < edited.size
    and sha256.sha256_of(edited[..at] + edited[at + (edited.size - wanted.size)..])
      == wanted.checksum
}

// Returns the edited text with one stretch of bytes removed, if that can give these contents.
pub fn take_out(edited: [u8], wanted: Fingerprint) -> List<u8>? {
  // No stretch is overlooked.
  claim every at in 0..=wanted.size {
    if is_insertion(edited, at, wanted) { result is not none }
  }

  claim if result is some(text) {
    text.size == wanted.size and sha256.sha256_of(text) == wanted.checksum
  }

  length = edited.size - wanted.size
  if length <= 0 { return none }

  // Each try goes on from the hash of the text before the stretch, and adds all that follows.
  var beginnings = List<(Size, Sha256)>(), hash = Sha256.new()
  for at in 0..wanted.size + 1 {
    invariant beginnings.size == at and hash.has_input(edited[..at])
    invariant every i in 0..at {
      beginnings[i].0 == i and beginnings[i].1.has_input(edited[..i])
    }

    beginnings.push((at, hash))
    hash.add(edited[at..at + 1])
  }

  prove every at in 0..=wanted.size {
    beginnings[at].1.digest_after(edited[at + length..])
      == sha256.sha256_of(edited[..at] + edited[at + length..])
  } by {
    beginnings[at].1.digest_after_matches_spec(edited[..at], edited[at + length..])
  }

  start = try parallel.find_where(
    beginnings,
    ((at, before)) => before.digest_with(edited[at + length..]) == wanted.checksum,
  )
  edited[..start] + edited[start + length..]
}
