// Takes an insertion out of an edited text. Nothing here touches the disk.
import parallel
import sha256 { Sha256 }
import ./fingerprint { Fingerprint }

// Returns the edited text with one stretch of bytes removed, if that can give these contents.
pub fn take_out(edited: [u8], wanted: Fingerprint) -> List<u8>? {
  length = edited.size - wanted.size
  if length <= 0 { return none }

  // Each try goes on from the hash of the text before the stretch, but has to hash all that
  // follows.
  var beginnings = List<Sha256>(), hash = Sha256.new()
  for at in 0..=wanted.size {
    beginnings.push(hash)
    hash.add(edited[at..at + 1])
  }

  start = try parallel.find_where(
    beginnings,
    before => before.digest_with(edited[before.size() + length..]) == wanted.checksum,
  )
  concat([edited[..start], edited[start + length..]])
}
