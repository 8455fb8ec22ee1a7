// Turns the top of a file into text, whichever computer wrote it.

const utf8_mark: [u8] = [0xef, 0xbb, 0xbf]
const dos_end_of_file = "\u{1a}"

// Returns whole lines, with LF between them, or none if the bytes aren't text. If the file was cut,
// its last line is dropped, since half of a number would pass for a smaller one.
pub fn decode(bytes: [u8], is_cut: Bool) -> Text? {
  decoded = match bytes {
    [0xff, 0xfe, ..] => from_utf16(bytes[2..], (low, high) => u16(high) * 256 + low)
    [0xfe, 0xff, ..] => from_utf16(bytes[2..], (high, low) => u16(high) * 256 + low)
    else => from_bytes(bytes.strip_prefix(utf8_mark) else bytes, is_cut)
  }

  if is_binary(decoded) { return none }

  // Python on Windows writes CR CR LF, and old Macs write a lone CR.
  text = decoded.replace("\r\r\n", "\n").replace("\r\n", "\n").replace("\r", "\n")
  if is_cut { text[..text.find_last('\n') else 0] } else { text.trim_suffix(dos_end_of_file) }
}

fn from_utf16(bytes: [u8], code_unit: fn(u8, u8) -> u16) -> Text {
  Text.from_utf16(List.filled_by(bytes.size / 2, i => code_unit(bytes[2 * i], bytes[2 * i + 1])))
}

// The cut may fall inside a character, which mustn't make the rest look like Latin-1.
fn from_bytes(bytes: [u8], is_cut: Bool) -> Text {
  whole = if is_cut { bytes.trim_partial_char() } else { bytes }
  if whole.utf8() is some(text) { text } else { Text.from_latin1(bytes) }
}

fn is_binary(text: Str) -> Bool { text.has(0) }

test "each encoding gives the same text" {
  latin1: List<u8> = [0xb0, 'C']
  little: List<u8> = [0xff, 0xfe, 0xb0, 0, 'C', 0]
  big: List<u8> = [0xfe, 0xff, 0, 0xb0, 0, 'C']
  for bytes in [copy "°C".bytes, concat([utf8_mark, "°C"]), latin1, little, big] {
    expect decode(bytes, false) == "°C"
  }
}

expect decode("a\r\nb\rc\r\r\nd\n\u{1a}", false) == "a\nb\nc\nd\n"
expect decode("a,b\n1,23", true) == "a,b"
expect decode("a,b", true) == ""
expect decode("°C\n°C".bytes[..5], true) == "°C"
expect decode("PK\u{3}\u{4}\u{0}", false) is none
