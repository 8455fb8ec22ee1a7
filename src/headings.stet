// Gives each heading a key, which is the same however it was typed. The modules in headings/ work
// out what it means.
import unicode
import ./headings/brackets

// Returns the heading's words in lower case, so "Yield (kg/ha)" and "yield_kg_ha" are one column.
// Signs that may carry meaning, such as % or <, are kept as words.
pub fn key_of(heading: Str) -> Text { words_of(plain_spelling(heading)) }

// This is like key_of, but keeps the heading's capitals.
pub fn typed_key(heading: Str) -> Text { words_of(plain_characters(heading)) }

fn words_of(text: Str) -> Text {
  var spaced = ""
  for char in text.chars {
    if is_separator(char) {
      spaced.push(' ')
    } else if char is '%' | '#' | '<' | '>' | '+' {
      spaced.add(" {char} ")
    } else {
      spaced.push_char(char)
    }
  }

  spaced.words().list().join(" ")
}

pub fn plain_spelling(heading: Str) -> Text { unicode.name_key(plain_characters(heading)) }
fn plain_characters(heading: Str) -> Text { unicode.nfkc(heading.replace("º", "°")) }

pub fn is_separator(char: Char) -> Bool {
  char.is_space()
    or char is '_' | '-' | '−' | '.' | ',' | ':' | ';' | '/' | '°' | '^' | '"' | '\''
    or char is '(' | ')' | '[' | ']'
    or is_mark(char)
}

// These point to a footnote, or show doubt.
fn is_mark(char: Char) -> Bool { char is '*' | '†' | '‡' | '?' | '!' }

// Leaves off the marks at a text's end, which would hide the brackets or the unit before them.
pub fn without_closing_marks(text: Str) -> Str {
  var end = text.size
  for char in reverse text.char_list() {
    if not is_mark(char) and char != ' ' { break }
    end -= char.utf8_size()
  }

  text[..end]
}

// Returns a different key for each of a header's columns. A repeated heading is numbered, and one
// that's blank is called "(unnamed)". key_of leaves no brackets, so these can't clash with another.
pub fn keys_of(headings: [Str]) -> List<Text> {
  var seen = Map<Text, Int>(), keys = List<Text>()
  for heading in headings {
    key = unnumbered_key(heading)
    seen.increment(key)
    keys.push(if seen[key] == 1 { key } else { "{key} ({seen[key]})" })
  }

  keys
}

pub fn unnumbered_key(heading: Str) -> Text {
  key = key_of(heading)
  if key.is_empty() { "(unnamed)" } else { key }
}

// Returns the key that a person means by a heading. A repeated or blank heading can be given as
// it's shown, such as "flag (2)" or "(unnamed)", if that key is `in_use`.
pub fn key_meant_by(heading: Str, in_use: Set<Text>) -> Text {
  (name, number) = match brackets.closing_text(heading) {
    some((before, inside)) if is_number(inside) => (before.trim(), " ({inside})")
    else => (heading, "")
  }

  shown = unnumbered_key(if name == "(unnamed)" { "" } else { name }) + number
  if in_use.has(shown) { shown } else { unnumbered_key(heading) }
}

pub fn is_number(word: Str) -> Bool {
  word.bytes.any(byte => byte.is_digit()) and not word.char_list().any(c => unicode.is_letter(c))
}

expect key_of(each("Yield (kg/ha)", "yield_kg_ha", " YIELD [kg/ha] ")) == "yield kg ha"
expect key_of(each("Moisture%", "moisture (%)")) == "moisture %"
expect key_of(each("Temp °C", "Temp (ºC)", "temp ℃")) == "temp c"

expect keys_of(["", "Flag", "flag", "flag (2)", ""])
  == ["(unnamed)", "flag", "flag (2)", "flag 2", "(unnamed) (2)"]

test "no two columns of a header have the same key" (headings: List<Text>) {
  keys = keys_of((headings + headings).map(heading => heading[..]))
  expect Set.of(keys).size == 2 * headings.size
}
