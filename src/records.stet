// The format of a snapshot's record, which has a header and then a line for each regular file:
//
//     unleak-record CHECKSUM
//     CHECKSUM SIZE PATH
//
// The header's checksum is that of all the bytes after its line. Older records have no header.
//
// The path is relative to the snapshot. A backslash, a line feed or a carriage return in it is
// written as \\, \n or \r, and every other byte stands for itself.
import codec
import sha256
import system
import ./fingerprint { Fingerprint }

// What each of a snapshot's files should hold, by its path.
pub type Record = Map<Text, Fingerprint>

pub table Flaw | message: Str {
  unfinished   | "the line has no end"
  bad_fields   | "expected a checksum, a size and a path"
  bad_checksum | "the checksum isn't 64 hexadecimal digits"
  bad_size     | "the size isn't a number of bytes"
  bad_path     | "the path doesn't name a file inside the snapshot"
  repeated     | "the path is listed twice"
}

pub data BadLine { line_number: Int, flaw: Flaw }

// The record isn't as it was written, so none of its lines can be trusted.
pub data Damaged {}

const header_start = "unleak-record "

fn header_for(file_lines: [u8]) -> Text { "{header_start}{fingerprint.of_bytes(file_lines).hex()}" }

// The first line is a header, and has the checksum of all the bytes after it.
pub spec fn is_sealed(input: [u8]) -> Bool {
  input.cut('\n') is (first, some(rest))
    and first == "unleak-record ".bytes + codec.hex(sha256.sha256(rest)).bytes
}

pub fn encode(record: Record) -> List<u8> {
  claim is_sealed(result)

  var output = List<u8>()
  for path, contents in record {
    output.extend("{contents.hex()} {contents.size} ")
    for byte in system.raw_name_bytes(path) {
      match byte {
        '\\' => output.extend(`\\`)
        '\n' => output.extend(`\n`)
        '\r' => output.extend(`\r`)
        else => output.push(byte)
      }
    }

    output.push('\n')
  }

  concat([header_for(output), "\n", output])
}

pub fn decode(input: [u8]) -> Record {
  // A wrong header is reported before any other flaw, and nothing else is taken for one.
  claim (fails Damaged) == (input.starts_with("unleak-record ") and not is_sealed(input))

  var record = Record(), rest = input, line_number = 0
  if input.starts_with(header_start) {
    (header, some(file_lines)) = input.cut('\n') else fail Damaged {}
    if header != header_for(file_lines).bytes { fail Damaged {} }
    rest = file_lines
    line_number = 1
  }

  while not rest.is_empty() {
    line_number += 1
    (line, some(after)) = rest.cut('\n') else fail BadLine { line_number, flaw: :unfinished }
    (path, contents) = decode_line(line) catch flaw { fail BadLine { line_number, flaw } }
    if record.has(path) { fail BadLine { line_number, flaw: :repeated } }
    record[path] = contents
    rest = after
  }

  record
}

fn decode_line(line: [u8]) -> (Text, Fingerprint) {
  (hex, some(rest)) = line.cut(' ') else fail Flaw.bad_fields
  (digits, some(escaped)) = rest.cut(' ') else fail Flaw.bad_fields
  checksum = decode_checksum(hex) else fail Flaw.bad_checksum
  size = decode_size(digits) else fail Flaw.bad_size
  path = unescape(escaped) else fail Flaw.bad_path
  if not is_inside_snapshot(path) { fail Flaw.bad_path }
  (system.decode_file_name(path), Fingerprint { size, checksum })
}

fn decode_checksum(hex: [u8]) -> [u8; 32]? {
  bytes = try codec.from_hex(hex)
  if bytes.size != 32 { return none }
  var checksum: [u8; 32] = [0; 32]
  for i in 0..32 { checksum[i] = bytes[i] }
  checksum
}

fn decode_size(digits: [u8]) -> Size? { Size.of(try digits.parse_digits(10)) }

fn unescape(escaped: [u8]) -> List<u8>? {
  var path = List<u8>(), is_escaped = false
  for byte in escaped {
    match (is_escaped, byte) {
      (false, '\\') => {}
      // A record that was converted to CR LF would otherwise name files that never existed.
      (false, '\r') => return none
      (false, _) | (true, '\\') => path.push(byte)
      (true, 'n') => path.push('\n')
      (true, 'r') => path.push('\r')
      (true, _) => return none
    }

    is_escaped = not is_escaped and byte == '\\'
  }

  if is_escaped { none } else { path }
}

fn is_inside_snapshot(path: [u8]) -> Bool {
  not path.has(0) and path.split('/').all(name => name != "" and name != "." and name != "..")
}
