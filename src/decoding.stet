// Turns the top of a file into text, whichever computer wrote it.

const byte_order_mark = "\u{feff}"
const dos_end_of_file = "\u{1a}"

// `text` has the whole lines before any zero, with LF between them. A file with a zero isn't text.
// Byte-order marks are left out wherever they stand, since files may have been joined end to end.
// `as_utf8` is a second reading of a file that was taken for Latin-1, but may be damaged UTF-8.
pub data Top { text: Text, has_zero: Bool, as_utf8: Text? = none }

pub fn decode(bytes: [u8], is_cut: Bool) -> Top {
  match bytes {
    [0xff, 0xfe, ..] => top_of(from_utf16(bytes[2..], (low, high) => u16(high) * 256 + low), is_cut)
    [0xfe, 0xff, ..] => top_of(from_utf16(bytes[2..], (high, low) => u16(high) * 256 + low), is_cut)

    // The marks go first, or in Latin-1 each would be three characters.
    else => from_bytes(bytes.replace(byte_order_mark, ""), is_cut)
  }
}

// A line that's cut, or that a zero cuts, is dropped, since half of a number would pass for a
// smaller one.
fn top_of(decoded: Str, is_cut: Bool) -> Top {
  unmarked = decoded.replace(byte_order_mark, "")
  (before, after) = unmarked.cut(0)
  has_zero = after is not none

  // Python on Windows writes CR CR LF, and old Macs write a lone CR.
  text = before.replace("\r\r\n", "\n").replace("\r\n", "\n").replace("\r", "\n")
  whole = if is_cut or has_zero {
    text[..text.find_last('\n') else 0]
  } else {
    text.trim_suffix(dos_end_of_file)
  }

  Top { text: whole, has_zero }
}

fn from_utf16(bytes: [u8], code_unit: fn(u8, u8) -> u16) -> Text {
  Text.from_utf16(List.filled_by(bytes.size / 2, i => code_unit(bytes[2 * i], bytes[2 * i + 1])))
}

fn from_bytes(bytes: [u8], is_cut: Bool) -> Top {
  // What follows a zero is no clue to the encoding.
  top = if bytes.find(0) is some(at) { bytes[..at + 1] } else { bytes }

  // The cut may fall inside a character, which mustn't make the rest look like Latin-1.
  whole = if is_cut { top.trim_partial_char() } else { top }
  if whole.utf8() is some(text) { return top_of(text, is_cut) }

  lossy = top.utf8_lossy()
  has_utf8 = not lossy.replace("\u{fffd}", "").is_ascii()
  Top {
    ..top_of(Text.from_latin1(top), is_cut),
    as_utf8: if has_utf8 { top_of(lossy, is_cut).text } else { none },
  }
}

test "each encoding gives the same text" {
  latin1: List<u8> = [0xb0, 'C']
  little: List<u8> = [0xff, 0xfe, 0xb0, 0, 'C', 0]
  big: List<u8> = [0xfe, 0xff, 0, 0xb0, 0, 'C']
  for bytes in [copy "°C".bytes, concat([byte_order_mark, "°C"]), latin1, little, big] {
    expect decode(bytes, false).text == "°C"
  }
}

expect decode("a\r\nb\rc\r\r\nd\n\u{1a}", false).text == "a\nb\nc\nd\n"
expect decode("a,b\n1,23", true).text == "a,b"
expect decode("a,b", true).text == ""
expect decode("°C\n°C".bytes[..5], true).text == "°C"
expect decode("PK\u{3}\u{4}\u{0}", false).has_zero
