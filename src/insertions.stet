// Takes an insertion out of an edited text. Nothing here touches the disk.
import sha256 { Sha256 }
import ./fingerprint { Fingerprint }

// Returns the edited text with one stretch of bytes removed, if that can give these contents.
pub fn take_out(edited: [u8], wanted: Fingerprint) -> List<u8>? {
  length = edited.size - wanted.size
  if length <= 0 { return none }

  var before = Sha256.new()
  for at in 0..=wanted.size {
    after = edited[at + length..]
    if before.digest_with(after) == wanted.checksum { return concat([edited[..at], after]) }
    before.add(edited[at..at + 1])
  }

  none
}
