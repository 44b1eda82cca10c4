// A file's contents are known by their size and SHA-256 checksum.
import codec
import io
import sha256 { Sha256 }

pub data Fingerprint { size: Size, checksum: [u8; 32] }

pub fn of_bytes(contents: [u8]) -> Fingerprint {
  Fingerprint { size: contents.size, checksum: sha256.sha256(contents) }
}

// Reads the whole file. Fails with `changed` if someone writes to it meanwhile.
pub fn of_file(file: io.File) -> Fingerprint {
  var hash = Sha256.new()
  file.fail_if_changed(() => file.read_with(chunk => hash.add(chunk)))
  Fingerprint { size: hash.size(), checksum: hash.digest() }
}

// The file that was opened under this name was read, and had these contents.
pub spec fn was_read(name: Str, contents: Fingerprint) -> Bool {
  any io.Folder.open(_, path) returned opened {
    path == name
      and any of_file(file) returned found { identical(file, opened) and found == contents }
  }
}

pub fn Fingerprint.hex(self) -> Text { codec.hex(@checksum) }

expect of_bytes("abc").hex() == "ba7816bf8f01cfea414140de5dae2223b00361a396177a9cb410ff61f20015ad"
