// The units that files state, whether or not they can be converted.
import unicode
import ./cells
import ./headings
import ./headings/brackets
import ./units { Quantity, Unit }

// Spellings of one unit have the same identity. An unfamiliar one is compared by its key.
pub type Identity = known(Unit) | unfamiliar(Text)

// Two of these agree if their `id`s and `above`s do, however they're shown. `above` is the
// heading's unit, where a word in the row of units says too little without it. `is_rate` is set for
// an unfamiliar unit that divides.
pub data Stated { id: Identity, shown: Text, above: Box<Identity>? = none, is_rate: Bool = false }

pub fn Stated.meaning(self) -> (Identity, Box<Identity>?) { (@id, @above) }

// As "dry" beneath kg/ha is "kg/ha dry".
pub fn Stated.beneath(self, heading: Stated) -> Stated {
  Stated { id: @id, shown: "{heading.shown} {@shown}", above: Box.of(heading.id) }
}

pub fn known(unit: Unit) -> Stated { Stated { id: :known(unit), shown: unit.symbol } }

pub fn spelled(text: Str) -> Stated {
  // A * within a unit multiplies, so it mustn't be dropped as a slash is: mS*m isn't mS/m.
  plain = headings.without_closing_marks(text).replace("*", "·")
  if units.named(headings.key_of(plain)) is some(unit) { return known(unit) }

  // "per m2" agrees with "/m2", which is read as m2, but it would mislead to show it so.
  key = key_of_unit(plain)
  if units.named(key) is some(unit) { return Stated { id: :known(unit), shown: text } }

  // Nothing is left of ° or of " in a key, and they aren't one unit.
  Stated {
    id: :unfamiliar(if key.is_empty() { text } else { key[..] }),
    shown: text,
    is_rate: is_divided(text),
  }
}

// Whether a unit divides, as "kg N/ha", "kg N per ha" and "kg N ha-1" do.
pub fn is_divided(unit: Str) -> Bool { unit.has('/') or with_slashes(unit) is not none }

// Returns one key for each way of dividing, so that "MJ m-2 d-1" is "MJ/m2/d".
pub fn key_of_unit(unit: Str) -> Text {
  headings.key_of(with_slashes(unit) else unit.replace("^", ""))
}

// Rewrites each "per" and exponent as a slash, if there are any. One word, such as "rep-1", divides
// nothing.
fn with_slashes(unit: Str) -> Text? {
  var spaced = ""
  for char in headings.plain_spelling(unit).chars {
    match char {
      '-' | '−' | '–' => spaced.push('-')
      '^' => {}
      else => spaced.push_char(if headings.is_separator(char) or char == '·' { ' ' } else { char })
    }
  }

  words = spaced.words().list()
  if words.size < 2 or words.all(word => as_division(word) is none) { return none }
  words.map(word => as_division(word) else "{word}").join(" ")
}

fn as_division(word: Str) -> Text? {
  if word == "per" { return "/" }
  (base, some(power)) = word.cut_last('-') else return none
  if power is not "1" | "2" | "3" or not unicode.is_letter(try base.char_list().last()) {
    return none
  }

  "/{base}{power.trim_suffix("1")}"
}

// Reads a cell in a row of units.
pub fn in_cell(cell: Str) -> Stated? {
  plain = brackets.without_serial(cell)
  text = if brackets.closing_text(plain) is some(("", inside)) { inside } else { plain }
  is_underline = text.bytes.all(byte => byte is '-' | '=' | '_' | ':')
  if is_underline or cells.kind_of(text) == :empty { none } else { spelled(text) }
}

pub fn Stated.unit(self) -> Unit? {
  if @id is :known(unit) { unit } else { none }
}

pub fn Stated.quantity(self) -> Quantity? { @unit()?.quantity }

pub fn is_unfamiliar(unit: Stated?) -> Bool { unit?.id is some(:unfamiliar(_)) }

// Whether both state a unit, and not the same one.
pub fn differ(a: Stated?, b: Stated?) -> Bool {
  a is some(first) and b is some(second) and (first.id != second.id or first.above != second.above)
}

expect in_cell(each("bu/A", "(bu/acre)")) == known(:bu_ac)
expect in_cell(each("", "NA", "-", "[-]", "()")) is none
expect in_cell(each("MJ/m2", "(MJ/m2)", "[ MJ/m2 ]"))?.shown == "MJ/m2"
expect in_cell("(mg/kg)/(d)")?.shown == "(mg/kg)/(d)"
