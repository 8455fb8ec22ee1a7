// Tells measurements from bookkeeping, such as a date, a plot or a variety.
//
// There are two answers for a column, and they don't always agree. `in_comparisons` looks at its
// unit and its values too, while `in_families` goes by little but the words of its heading.
//
//   Column                          in_comparisons   in_families
//   Rain per year, over numbers     measurement      bookkeeping
//   Treatment, over kg/ha           measurement      bookkeeping
//   Date (dd/mm/yyyy), over dates   bookkeeping      measurement
import ../stated
import ../tables { Column }
import ./names

// Bookkeeping says which observation a row is. Tables on any subject have it, and its numbers have
// no unit.
pub type Role = measurement | bookkeeping

// A column's role where it's compared with others: for warnings, and as evidence for a rename.
pub fn in_comparisons(column: Column) -> Role {
  if holds_amounts(column) or is_taken_at_a_time(column) { return :measurement }
  if stated.is_unfamiliar(column.name.unit) { by_stem(column) } else { by_key(column.plain_key()) }
}

// A column's role where layouts are related, which also decides where renames are looked for.
pub fn in_families(column: Column) -> Role {
  role = by_key(column.plain_key())
  if role == :bookkeeping and is_taken_at_a_time(column) { :measurement } else { role }
}

// What a heading's words suggest by themselves. Both answers fall back on this, and it's all that
// there is to go by before a table is found.
pub fn by_key(key: Str) -> Role {
  words = words_in(key)
  is_bookkeeping = words.all(word => bookkeeping_words.has(word))
    or (words.last() is some("id" | "code" | "date" | "year"))
  if is_bookkeeping { :bookkeeping } else { :measurement }
}

const bookkeeping_words: [Str] = [
  "station", "site", "location", "field", "trial", "plot", "block", "rep", "replicate", "row",
  "col", "column", "entry", "sample", "record", "name", "no", "number", "#", "date", "time",
  "timestamp", "year", "month", "day", "doy", "season", "crop", "variety", "cultivar", "treatment",
  "notes", "note", "comment", "comments", "remarks", "observer", "flag",
]

// An unfamiliar unit can mislead a key either way. "Yield (t/ha/year)" is a measurement and
// "Date (dd/mm/yyyy)" isn't, though "Treatment (kg N/ha)" is.
fn by_stem(column: Column) -> Role {
  unit = column.plain_key().trim_prefix(column.name.stem)
  is_real_unit = unit.words().any(word => by_key(word) == :measurement)
  if is_real_unit and column.sample.kind == :number {
    :measurement
  } else {
    by_key(column.name.stem)
  }
}

// Numbers are amounts if their heading says so, or a unit above them does. A word such as "no."
// doesn't.
fn holds_amounts(column: Column) -> Bool {
  has_unit = column.row_unit() is some(unit) and (unit.unit() is not none or unit.is_rate)
  column.sample.kind == :number and (has_unit or names_an_amount(column.plain_key()))
}

// Whether a key ends as a date's does, but names an amount, as "rain per year" does.
fn names_an_amount(key: Str) -> Bool {
  match words_in(key)[..] {
    [.., "per", "year"] | [_, .., "to", "date"] => true
    [.., "year"] => names.suggested_quantity(key) is not none
    else => false
  }
}

// Whether these are numbers at, on or by a date, as under "Nitrate at sowing date". The date may
// close the heading, or come just before its unit.
fn is_taken_at_a_time(column: Column) -> Bool {
  column.sample.kind == :number
    and (ends_at_a_time(column.plain_key()) or ends_at_a_time(column.name.stem))
}

fn ends_at_a_time(key: Str) -> Bool {
  words = words_in(key)
  words.last() is some("date" | "year") and words[1..].any(word => word is "at" | "on" | "by")
}

// Leaves out "(unnamed)", and the number of a repeated heading.
fn words_in(key: Str) -> List<Str> { key.words().filter(word => not word.starts_with("(")) }
