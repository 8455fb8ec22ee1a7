// Finds the round and square brackets in a heading or a unit, and those that hold a serial number.
import unicode

// If a text ends in round or square brackets, returns what's before them and what's inside.
pub fn closing_text(text: Str) -> (Str, Str)? {
  (open, close): (u8, u8) = match text.bytes.last() {
    some(')') => ('(', ')')
    some(']') => ('[', ']')
    else => return none
  }

  var depth = 0
  for at, byte in reverse text.bytes {
    if byte == close { depth += 1 }
    if byte == open { depth -= 1 }
    if depth == 0 { return (text[..at], text[at + 1..text.size - 1].trim()) }
  }

  none
}

// Leaves off closing brackets that hold a serial number, such as "(LGR S/N: 1001, SEN S/N: 71)".
pub fn without_serial(text: Str) -> Str {
  var rest = text
  while closing_text(rest) is some((before, inside)) and is_serial(inside) {
    rest = unicode.trim(before)
  }

  rest
}

pub fn is_serial(text: Str) -> Bool { text.lower_ascii().contains("s/n:") }

// Returns what's before, inside and after each pair of brackets that isn't inside another.
pub fn outer_brackets(text: Str) -> List<(Str, Str, Str)> {
  var found = List<(Str, Str, Str)>(), start = 0, depth = 0
  for at, byte in text.bytes {
    if byte is '(' | '[' {
      if depth == 0 { start = at }
      depth += 1
    } else if byte is ')' | ']' and depth > 0 {
      depth -= 1
      if depth == 0 {
        found.push((text[..start], text[start + 1..at].trim(), text[at + 1..]))
      }
    }
  }

  found
}

// Rewrites each pair of brackets, with what's inside it.
pub fn replace_brackets(text: Str, rewrite: fn(Str) -> Text) -> Text {
  var replaced = "", start = 0
  for (before, _, after) in outer_brackets(text) {
    replaced.add(before[start..])
    start = text.size - after.size
    replaced.add(rewrite(text[before.size..start]))
  }

  replaced + text[start..]
}

test "only closing brackets with S/N: in them hold a serial number" {
  expect without_serial(each("Sun (ly) (S/N: 1)", "Sun (ly)[s/n:1] (SEN S/N: 2)")) == "Sun (ly)"
  heading = each("", "Ratio (S/N)", "Sun S/N: 1", "Sun (S/N: 1) mean", "Sun S/N: 1)")
  expect without_serial(heading) == heading
}
