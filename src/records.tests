const abc = "ba7816bf8f01cfea414140de5dae2223b00361a396177a9cb410ff61f20015ad"

fn checksum_of(text: Str) -> Text { fingerprint.of_bytes(text).hex() }

fn sealed(file_lines: Str) -> Text { "unleak-record {checksum_of(file_lines)}\n{file_lines}" }

test "a record has a header and a line for each file, and an old one is read without the header" {
  var record = Record()
  record["book/chapter one.txt"] = fingerprint.of_bytes("abc")
  record["odd\\\n\r"] = fingerprint.of_bytes("abc")
  file_lines = "{abc} 3 book/chapter one.txt\n{abc} 3 odd\\\\\\n\\r\n"
  expect encode(record) == sealed(file_lines).bytes
  expect decode(encode(record)) == record
  expect decode(file_lines) == record
}

test "any file's name reads back" (files: List<(List<u8>, Fingerprint)>) {
  var record = Record()
  for (name, contents) in files {
    // No file's name has a slash or a zero in it.
    legal_name = concat(["x", name.filter(byte => byte != 0 and byte != '/')])
    record[system.decode_file_name(legal_name)] = contents
  }

  expect decode(encode(record)) == record
}

test "a path can't leave the snapshot, or be spelled in two ways" {
  path = each("", "/etc/passwd", "../a", "a/../b", "./a", "a//b", "a/", "a\r", `a\`, `a\x`, "a\0")
  expect decode("{abc} 3 {path}\n") fails BadLine { line_number: 1, flaw: :bad_path }
}

test "a size has to be one that a file could have" {
  size = each("", "-1", "+1", "3k", "9223372036854775807", "99999999999999999999")
  expect decode("{abc} {size} a\n") fails BadLine { line_number: 1, flaw: :bad_size }
}

expect decode("").is_empty()
expect decode("{abc} 3 a") fails BadLine { line_number: 1, flaw: :unfinished }
expect decode("{abc} 3 a\n\n") fails BadLine { line_number: 2, flaw: :bad_fields }
expect decode("{abc}00 3 a\n") fails BadLine { line_number: 1, flaw: :bad_checksum }
expect decode("{abc} 3 a\n{abc} 3 a\n") fails BadLine { line_number: 2, flaw: :repeated }

expect decode(sealed("")).is_empty()
expect decode(sealed("{abc} 3 a\n\n")) fails BadLine { line_number: 3, flaw: :bad_fields }
expect decode("unleak-record\n") fails BadLine { line_number: 1, flaw: :bad_fields }

test "the whole header has to be right, whatever is wrong with another line" {
  file_lines = each("", "{abc} 3 a\n", "nonsense")
  hex = checksum_of(file_lines)
  rest =
    each("", "\n", hex, "{hex.upper_ascii()}\n", "{hex}\r\n", "{hex} \n", " {hex}\n", "{abc}\n")
  expect decode("unleak-record {rest}{file_lines}") fails Damaged {}
}

test "a damaged record is refused or read, without a panic" (position: u8, new_byte: u8?) {
  var input = copy "{abc} 3 a/b\\n\n{abc} 30 c\n".bytes
  index = Int(position) % input.size
  if new_byte is some(byte) { input[index] = byte } else { input.truncate(index) }
  record = decode(input) catch _ { return }
  expect decode(encode(record)) == record
}

test "a record that has lost or changed any stretch of its file lines is refused" (
  sizes: List<u8>,
  from_end: u16,
  length: u8,
  new_bytes: List<u8>,
) {
  var record = Record()
  for index, size in sizes { record["{index}"] = fingerprint.of_bytes("x".repeat(size)) }
  whole = encode(record)
  file_lines = whole.split('\n').filter(line => not line.starts_with("unleak-record ")).join("\n")

  start = whole.size - Int(from_end) % (file_lines.size + 1)
  input = concat([whole[..start], new_bytes, whole[min(start + length, whole.size)..]])
  if input != whole { expect decode(input) fails _ }
}
