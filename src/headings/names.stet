// Divides a heading into the name of what's in its column, and the unit that it states.
import unicode
import ../headings { key_of, unnumbered_key, without_closing_marks }
import ../stated { Stated }
import ../units { Quantity }
import ./brackets

// With just these capitals, a word is no unit, though "t" and "mg" are.
pub table Symbol | text: Str {
  temperature    | "T"
  magnesium      | "Mg"
}

// Returns the symbol that a stem ends in. `heading` begins with the stem's words, as they were
// typed.
fn closing_symbol(stem: Str, heading: Str) -> Symbol? {
  words = stem.words().list()
  if words.last() is not some("t" | "mg") { return none }
  typed = headings.typed_key(heading)
  Symbol.all.first_where(symbol => typed.words().get(words.size - 1) == symbol.text)
}

// A key without its unit and its serial number, and that unit.
// - `symbol` is the one that the stem ends in.
// - `is_marked` says that brackets or a degree sign showed the unit, which the key doesn't.
// - `plain_key` is set if the key would differ with no serial number, and with the unit at the end
//   and divided by slashes.
// - `possible_unit` is a text in closing brackets, such as "knots" or "dry", that only other files
//   can show to be a unit.
pub data Name {
  stem: Text,
  unit: Stated?,
  symbol: Symbol? = none,
  is_marked: Bool = false,
  has_serial: Bool = false,
  plain_key: Text? = none,
  possible_unit: Stated? = none,
}

// What the words of `key` suggest that the column measures, or else what a closing T does.
pub fn Name.suggested_by(self, key: Str) -> Quantity? {
  suggested_quantity(key) else if @symbol == :temperature { :temperature } else { none }
}

fn Name.is_temperature(self) -> Bool { @suggested_by(@stem) == :temperature }

// `key` is the one that keys_of gave the heading.
pub fn name_of(heading: Str, key: Str) -> Name {
  unmarked = without_closing_marks(heading)
  plain = without_closing_marks(brackets.without_serial(unmarked))
  repeat_number = key.trim_prefix(unnumbered_key(heading))
  var name = name_in_heading(plain)
  name.stem += repeat_number
  name.has_serial = plain != unmarked
  plain_key = (name.plain_key else unnumbered_key(plain)) + repeat_number
  name.plain_key = if plain_key == key { none } else { plain_key }
  name
}

fn name_in_heading(heading: Str) -> Name {
  name = name_by_end(heading)
  if name.unit is not none and not ends_in_amount(heading, name.stem) { return name }

  is_temperature = name.is_temperature()
  for (before, inside, after) in brackets.outer_brackets(heading).reversed() {
    if is_all_a_unit(inside, is_temperature) {
      rest = "{before} {after}"
      return if key_of(rest).is_empty() { name } else { name_with_unit(rest, inside) }
    }
  }

  name
}

fn name_by_end(heading: Str) -> Name {
  by_key = name_in_words(heading)
  some((before, inside)) = brackets.closing_text(heading) else return by_key
  if not begins_with_letter(inside) { return by_key }
  if stated.is_divided(inside) { return name_with_unit(before, inside) }

  // "Flux (m*s)" has the key of "Flux (m/s)", but mustn't be read as it is.
  possible_unit = stated.spelled(inside)
  if multiplies(inside) {
    return Name { stem: unnumbered_key(heading), unit: none, is_marked: true, possible_unit }
  }

  Name { ..by_key, possible_unit }
}

fn multiplies(unit: Str) -> Bool { without_closing_marks(unit).has('*') }

// Takes the text in a heading's brackets, and the rest of that heading.
fn name_with_unit(rest: Str, unit: Str) -> Name {
  stem = key_of(rest)
  plain_key = key_of("{rest} {stated.key_of_unit(unit)}")
  Name {
    stem: if stem.is_empty() { plain_key } else { stem },
    unit: stated.spelled(unit),
    symbol: closing_symbol(stem, rest),
    is_marked: true,
    plain_key,
  }
}

fn begins_with_letter(text: Str) -> Bool {
  not text.is_empty() and unicode.is_letter(text.char_list()[0])
}

const any_bracket = ascii_set("()[]")

// Whether the unit after `stem` comes just after a number, as in "at 13%", or only seems to end the
// heading, as in "(tons/ha).". The 1 in "(g g-1) %" is out of reach, behind its bracket.
fn ends_in_amount(heading: Str, stem: Str) -> Bool {
  parts = heading.trim_end_chars(closing_brackets).split_in(any_bracket)
  ending = key_of(parts[parts.size - 1])
  words = ending.words().list()
  unit_size = key_of(heading).words().count() - stem.words().count()
  words.all(word => headings.is_number(word))
    or (words.get(words.size - unit_size - 1) is some(word) and headings.is_number(word))
}

// Whether all of this text would be a heading's unit, in closing brackets.
fn is_all_a_unit(text: Str, is_temperature: Bool) -> Bool {
  if brackets.is_serial(text) { return false }
  if begins_with_letter(text) and stated.is_divided(text) { return true }
  key = key_of(text)
  units.named(key) is not none
    and not multiplies(text)
    and closing_symbol(key, text) is none
    and (not is_bare_letter(key) or ends_in_degrees(text) or is_temperature)
}

// "organic c" is carbon, so these need a degree sign or a name that suggests a temperature.
fn is_bare_letter(key: Str) -> Bool { key is "c" | "f" }

const closing_brackets = ascii_set(")] ")

fn ends_in_degrees(heading: Str) -> Bool {
  open_ended = headings.plain_spelling(heading).trim_chars(closing_brackets)
  text = without_closing_marks(open_ended).replace(" ", "")
  text.ends_with("°c") or text.ends_with("°f")
}

fn name_in_words(heading: Str) -> Name {
  key = unnumbered_key(heading)
  if closing_symbol(key, heading) is some(symbol) { return Name { stem: key, unit: none, symbol } }

  words = key.words().list()
  is_in_degrees = ends_in_degrees(heading)
  for start in max(words.size - 3, 1)..words.size {
    if units.named(words[start..].join(" ")) is some(unit) {
      stem = words[..start].join(" ")
      symbol = closing_symbol(stem, heading)
      name = Name { stem, unit: stated.known(unit), symbol, is_marked: is_in_degrees }
      if not is_bare_letter(words[start]) or is_in_degrees or name.is_temperature() { return name }
    }
  }

  Name { stem: key, unit: none }
}

pub fn suggested_quantity(key: Str) -> Quantity? {
  key.words().filter_map(word => units.quantity_suggested_by(word)).first()
}

expect name_in_words(each("Grain yield (kg ha⁻¹)", "grain_yield_kg_per_ha"))
  == Name { stem: "grain yield", unit: stated.known(:kg_ha) }

expect name_in_words("air temp f") == Name { stem: "air temp", unit: stated.known(:fahrenheit) }
expect name_in_words(each("organic c", "m", "yield")).unit is none

test "brackets hold a unit if it begins with a letter and has a slash" {
  (heading, stem, unit) = each(
    ("N rate (kg N/ha)", "n rate", "kg N/ha"),
    ("Flux (soil) [ µmol/(m2 s) ]", "flux soil", "µmol/(m2 s)"),
    ("Flux(mg/(m2 s))", "flux", "mg/(m2 s)"),
    ("Yield (bu/A)", "yield", "bu/ac"),
    ("(MJ/m2)", "mj m2", "MJ/m2"),
    ("Seeds (1000/ha)", "seeds 1000", "ha"),
    ("Yield (dry)", "yield dry", ""),
    ("Ratio (C/N) mean", "ratio mean", "C/N"),
    ("Ratio C/N)", "ratio c n", ""),
  )

  name = name_of(heading, key_of(heading))
  expect name.stem == stem and (name.unit?.shown else "") == unit
}

expect name_of("(S/N: 1)", "s n 1").stem == "(unnamed)"
expect name_of("Sun (MJ/m2) (S/N: 1)", "sun mj m2 s n 1 (2)").stem == "sun (2)"
expect name_of("Sun (MJ/m2)", "sun mj m2 (2)").stem == "sun (2)"
