// What a heading says, apart from how it was typed.
import unicode
import ./stated { Stated }
import ./units { Quantity }

// Returns the heading's words in lower case, so "Yield (kg/ha)" and "yield_kg_ha" are one column.
// Signs that may carry meaning, such as % or <, are kept as words.
pub fn key_of(heading: Str) -> Text { words_of(plain_spelling(heading)) }

fn words_of(text: Str) -> Text {
  var spaced = ""
  for char in text.chars {
    if is_separator(char) {
      spaced.push(' ')
    } else if char is '%' | '#' | '<' | '>' | '+' {
      spaced.add(" {char} ")
    } else {
      spaced.push_char(char)
    }
  }

  spaced.words().list().join(" ")
}

fn plain_spelling(heading: Str) -> Text { unicode.name_key(plain_characters(heading)) }
fn plain_characters(heading: Str) -> Text { unicode.nfkc(heading.replace("º", "°")) }

fn is_separator(char: Char) -> Bool {
  char.is_space()
    or char is '_' | '-' | '−' | '.' | ',' | ':' | ';' | '/' | '°' | '^' | '"' | '\''
    or char is '(' | ')' | '[' | ']'
    or is_mark(char)
}

// These point to a footnote, or show doubt.
fn is_mark(char: Char) -> Bool { char is '*' | '†' | '‡' | '?' | '!' }

// Leaves off the marks at a text's end, which would hide the brackets or the unit before them.
pub fn without_closing_marks(text: Str) -> Str {
  var end = text.size
  for char in reverse text.char_list() {
    if not is_mark(char) and char != ' ' { break }
    end -= char.utf8_size()
  }

  text[..end]
}

// Returns a different key for each of a header's columns. A repeated heading is numbered, and one
// that's blank is called "(unnamed)". key_of leaves no brackets, so these can't clash with another.
pub fn keys_of(headings: [Str]) -> List<Text> {
  var seen = Map<Text, Int>(), keys = List<Text>()
  for heading in headings {
    key = unnumbered_key(heading)
    seen.increment(key)
    keys.push(if seen[key] == 1 { key } else { "{key} ({seen[key]})" })
  }

  keys
}

fn unnumbered_key(heading: Str) -> Text {
  key = key_of(heading)
  if key.is_empty() { "(unnamed)" } else { key }
}

// Returns the key that a person means by a heading. A repeated or blank heading can be given as
// it's shown, such as "flag (2)" or "(unnamed)", if that key is `in_use`.
pub fn key_meant_by(heading: Str, in_use: Set<Text>) -> Text {
  (name, number) = match closing_text(heading) {
    some((before, inside)) if is_number(inside) => (before.trim(), " ({inside})")
    else => (heading, "")
  }

  shown = unnumbered_key(if name == "(unnamed)" { "" } else { name }) + number
  if in_use.has(shown) { shown } else { unnumbered_key(heading) }
}

// If a text ends in round or square brackets, returns what's before them and what's inside.
pub fn closing_text(text: Str) -> (Str, Str)? {
  (open, close): (u8, u8) = match text.bytes.last() {
    some(')') => ('(', ')')
    some(']') => ('[', ']')
    else => return none
  }

  var depth = 0
  for at, byte in reverse text.bytes {
    if byte == close { depth += 1 }
    if byte == open { depth -= 1 }
    if depth == 0 { return (text[..at], text[at + 1..text.size - 1].trim()) }
  }

  none
}

// Leaves off closing brackets that hold a serial number, such as "(LGR S/N: 1001, SEN S/N: 71)".
pub fn without_serial(text: Str) -> Str {
  var rest = text
  while closing_text(rest) is some((before, inside)) and is_serial(inside) {
    rest = unicode.trim(before)
  }

  rest
}

fn is_serial(text: Str) -> Bool { text.lower_ascii().contains("s/n:") }

// Whether a unit divides, as "kg N/ha", "kg N per ha" and "kg N ha-1" do.
pub fn is_divided(unit: Str) -> Bool { unit.has('/') or with_slashes(unit) is not none }

// Returns one key for each way of dividing, so that "MJ m-2 d-1" is "MJ/m2/d".
pub fn key_of_unit(unit: Str) -> Text { key_of(with_slashes(unit) else unit.replace("^", "")) }

// Rewrites each "per" and exponent as a slash, if there are any. One word, such as "rep-1", divides
// nothing.
fn with_slashes(unit: Str) -> Text? {
  var spaced = ""
  for char in plain_spelling(unit).chars {
    match char {
      '-' | '−' | '–' => spaced.push('-')
      '^' => {}
      else => spaced.push_char(if is_separator(char) or char == '·' { ' ' } else { char })
    }
  }

  words = spaced.words().list()
  if words.size < 2 or words.all(word => as_division(word) is none) { return none }
  words.map(word => as_division(word) else "{word}").join(" ")
}

fn as_division(word: Str) -> Text? {
  if word == "per" { return "/" }
  (base, some(power)) = word.cut_last('-') else return none
  if power is not "1" | "2" | "3" or not unicode.is_letter(try base.char_list().last()) {
    return none
  }

  "/{base}{power.trim_suffix("1")}"
}

// With just these capitals, a word is no unit, though "t" and "mg" are.
pub table Symbol | text: Str {
  temperature    | "T"
  magnesium      | "Mg"
}

// Returns the symbol that a stem ends in. `heading` begins with the stem's words, as they were
// typed.
fn closing_symbol(stem: Str, heading: Str) -> Symbol? {
  words = stem.words().list()
  if words.last() is not some("t" | "mg") { return none }
  typed = words_of(plain_characters(heading))
  Symbol.all.first_where(symbol => typed.words().get(words.size - 1) == symbol.text)
}

// A key without its unit and its serial number, and that unit.
// - `symbol` is the one that the stem ends in.
// - `is_marked` says that brackets or a degree sign showed the unit, which the key doesn't.
// - `plain_key` is set if the key would differ with no serial number, and with the unit at the end
//   and divided by slashes.
// - `possible_unit` is a text in closing brackets, such as "knots" or "dry", that only other files
//   can show to be a unit.
pub data Name {
  stem: Text,
  unit: Stated?,
  symbol: Symbol? = none,
  is_marked: Bool = false,
  has_serial: Bool = false,
  plain_key: Text? = none,
  possible_unit: Stated? = none,
}

// What the words of `key` suggest that the column measures, or else what a closing T does.
pub fn Name.suggested_by(self, key: Str) -> Quantity? {
  suggested_quantity(key) else if @symbol == :temperature { :temperature } else { none }
}

fn Name.is_temperature(self) -> Bool { @suggested_by(@stem) == :temperature }

// `key` is the one that keys_of gave the heading.
pub fn name_of(heading: Str, key: Str) -> Name {
  unmarked = without_closing_marks(heading)
  plain = without_closing_marks(without_serial(unmarked))
  repeat_number = key.trim_prefix(unnumbered_key(heading))
  var name = name_in_heading(plain)
  name.stem += repeat_number
  name.has_serial = plain != unmarked
  plain_key = (name.plain_key else unnumbered_key(plain)) + repeat_number
  name.plain_key = if plain_key == key { none } else { plain_key }
  name
}

fn name_in_heading(heading: Str) -> Name {
  name = name_by_end(heading)
  if name.unit is not none and not ends_in_amount(heading, name.stem) { return name }

  is_temperature = name.is_temperature()
  for (before, inside, after) in outer_brackets(heading).reversed() {
    if is_all_a_unit(inside, is_temperature) {
      rest = "{before} {after}"
      return if key_of(rest).is_empty() { name } else { name_with_unit(rest, inside) }
    }
  }

  name
}

fn name_by_end(heading: Str) -> Name {
  by_key = name_in_words(heading)
  some((before, inside)) = closing_text(heading) else return by_key
  if not begins_with_letter(inside) { return by_key }
  if is_divided(inside) { return name_with_unit(before, inside) }

  // "Flux (m*s)" has the key of "Flux (m/s)", but mustn't be read as it is.
  possible_unit = stated.spelled(inside)
  if multiplies(inside) {
    return Name { stem: unnumbered_key(heading), unit: none, is_marked: true, possible_unit }
  }

  Name { ..by_key, possible_unit }
}

fn multiplies(unit: Str) -> Bool { without_closing_marks(unit).has('*') }

// Takes the text in a heading's brackets, and the rest of that heading.
fn name_with_unit(rest: Str, unit: Str) -> Name {
  stem = key_of(rest)
  plain_key = key_of("{rest} {key_of_unit(unit)}")
  Name {
    stem: if stem.is_empty() { plain_key } else { stem },
    unit: stated.spelled(unit),
    symbol: closing_symbol(stem, rest),
    is_marked: true,
    plain_key,
  }
}

fn begins_with_letter(text: Str) -> Bool {
  not text.is_empty() and unicode.is_letter(text.char_list()[0])
}

const brackets = ascii_set("()[]")

// Whether the unit after `stem` comes just after a number, as in "at 13%", or only seems to end the
// heading, as in "(tons/ha).". The 1 in "(g g-1) %" is out of reach, behind its bracket.
fn ends_in_amount(heading: Str, stem: Str) -> Bool {
  parts = heading.trim_end_chars(closing_brackets).split_in(brackets)
  ending = key_of(parts[parts.size - 1])
  words = ending.words().list()
  unit_size = key_of(heading).words().count() - stem.words().count()
  words.all(word => is_number(word))
    or (words.get(words.size - unit_size - 1) is some(word) and is_number(word))
}

fn is_number(word: Str) -> Bool {
  word.bytes.any(byte => byte.is_digit()) and not word.char_list().any(c => unicode.is_letter(c))
}

// Returns what's before, inside and after each pair of brackets that isn't inside another.
fn outer_brackets(text: Str) -> List<(Str, Str, Str)> {
  var found = List<(Str, Str, Str)>(), start = 0, depth = 0
  for at, byte in text.bytes {
    if byte is '(' | '[' {
      if depth == 0 { start = at }
      depth += 1
    } else if byte is ')' | ']' and depth > 0 {
      depth -= 1
      if depth == 0 {
        found.push((text[..start], text[start + 1..at].trim(), text[at + 1..]))
      }
    }
  }

  found
}

// Rewrites each pair of brackets, with what's inside it.
pub fn replace_brackets(text: Str, rewrite: fn(Str) -> Text) -> Text {
  var replaced = "", start = 0
  for (before, _, after) in outer_brackets(text) {
    replaced.add(before[start..])
    start = text.size - after.size
    replaced.add(rewrite(text[before.size..start]))
  }

  replaced + text[start..]
}

// Whether all of this text would be a heading's unit, in closing brackets.
fn is_all_a_unit(text: Str, is_temperature: Bool) -> Bool {
  if is_serial(text) { return false }
  if begins_with_letter(text) and is_divided(text) { return true }
  key = key_of(text)
  units.named(key) is not none
    and not multiplies(text)
    and closing_symbol(key, text) is none
    and (not is_bare_letter(key) or ends_in_degrees(text) or is_temperature)
}

// "organic c" is carbon, so these need a degree sign or a name that suggests a temperature.
fn is_bare_letter(key: Str) -> Bool { key is "c" | "f" }

const closing_brackets = ascii_set(")] ")

fn ends_in_degrees(heading: Str) -> Bool {
  text =
    without_closing_marks(plain_spelling(heading).trim_chars(closing_brackets)).replace(" ", "")
  text.ends_with("°c") or text.ends_with("°f")
}

fn name_in_words(heading: Str) -> Name {
  key = unnumbered_key(heading)
  if closing_symbol(key, heading) is some(symbol) { return Name { stem: key, unit: none, symbol } }

  words = key.words().list()
  is_in_degrees = ends_in_degrees(heading)
  for start in max(words.size - 3, 1)..words.size {
    if units.named(words[start..].join(" ")) is some(unit) {
      stem = words[..start].join(" ")
      symbol = closing_symbol(stem, heading)
      name = Name { stem, unit: stated.known(unit), symbol, is_marked: is_in_degrees }
      if not is_bare_letter(words[start]) or is_in_degrees or name.is_temperature() { return name }
    }
  }

  Name { stem: key, unit: none }
}

pub fn suggested_quantity(key: Str) -> Quantity? {
  key.words().filter_map(word => units.quantity_suggested_by(word)).first()
}

// Whether a column says which observation a row is, and not what was measured. Tables on any
// subject have these, and their numbers have no unit.
pub fn is_bookkeeping(key: Str) -> Bool {
  words = key.words().filter(word => not word.starts_with("("))
  words.all(word => bookkeeping_words.has(word))
    or (words.last() is some("id" | "code" | "date" | "year"))
}

// Whether a key ends as a date's does, but names an amount, as "rain per year" does.
pub fn is_amount_for_a_time(key: Str) -> Bool {
  match key.words().filter(word => not word.starts_with("("))[..] {
    [.., "per", "year"] | [_, .., "to", "date"] => true
    [.., "year"] => suggested_quantity(key) is not none
    else => false
  }
}

// Whether a key names something at, on or by a date, as "nitrate at sowing date" does.
pub fn is_taken_at_a_time(key: Str) -> Bool {
  words = key.words().filter(word => not word.starts_with("("))
  words.last() is some("date" | "year") and words[1..].any(word => word is "at" | "on" | "by")
}

const bookkeeping_words: [Str] = [
  "station", "site", "location", "field", "trial", "plot", "block", "rep", "replicate", "row",
  "col", "column", "entry", "sample", "record", "name", "no", "number", "#", "date", "time",
  "timestamp", "year", "month", "day", "doy", "season", "crop", "variety", "cultivar", "treatment",
  "notes", "note", "comment", "comments", "remarks", "observer", "flag",
]

expect key_of(each("Yield (kg/ha)", "yield_kg_ha", " YIELD [kg/ha] ")) == "yield kg ha"
expect key_of(each("Moisture%", "moisture (%)")) == "moisture %"
expect key_of(each("Temp °C", "Temp (ºC)", "temp ℃")) == "temp c"

expect keys_of(["", "Flag", "flag", "flag (2)", ""])
  == ["(unnamed)", "flag", "flag (2)", "flag 2", "(unnamed) (2)"]

test "no two columns of a header have the same key" (headings: List<Text>) {
  keys = keys_of((headings + headings).map(heading => heading[..]))
  expect Set.of(keys).size == 2 * headings.size
}

expect name_in_words(each("Grain yield (kg ha⁻¹)", "grain_yield_kg_per_ha"))
  == Name { stem: "grain yield", unit: stated.known(:kg_ha) }

expect name_in_words("air temp f") == Name { stem: "air temp", unit: stated.known(:fahrenheit) }
expect name_in_words(each("organic c", "m", "yield")).unit is none

test "brackets hold a unit if it begins with a letter and has a slash" {
  (heading, stem, unit) = each(
    ("N rate (kg N/ha)", "n rate", "kg N/ha"),
    ("Flux (soil) [ µmol/(m2 s) ]", "flux soil", "µmol/(m2 s)"),
    ("Flux(mg/(m2 s))", "flux", "mg/(m2 s)"),
    ("Yield (bu/A)", "yield", "bu/ac"),
    ("(MJ/m2)", "mj m2", "MJ/m2"),
    ("Seeds (1000/ha)", "seeds 1000", "ha"),
    ("Yield (dry)", "yield dry", ""),
    ("Ratio (C/N) mean", "ratio mean", "C/N"),
    ("Ratio C/N)", "ratio c n", ""),
  )

  name = name_of(heading, key_of(heading))
  expect name.stem == stem and (name.unit?.shown else "") == unit
}

test "only closing brackets with S/N: in them hold a serial number" {
  expect without_serial(each("Sun (ly) (S/N: 1)", "Sun (ly)[s/n:1] (SEN S/N: 2)")) == "Sun (ly)"
  heading = each("", "Ratio (S/N)", "Sun S/N: 1", "Sun (S/N: 1) mean", "Sun S/N: 1)")
  expect without_serial(heading) == heading
}

expect name_of("(S/N: 1)", "s n 1").stem == "(unnamed)"
expect name_of("Sun (MJ/m2) (S/N: 1)", "sun mj m2 s n 1 (2)").stem == "sun (2)"
expect name_of("Sun (MJ/m2)", "sun mj m2 (2)").stem == "sun (2)"
expect is_bookkeeping(each("plot no", "sowing date", "bag id", "(unnamed)", "flag (2)"))
expect not is_bookkeeping(each("plot yield", "ph"))
