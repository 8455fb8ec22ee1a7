// Small signs of whether a line is a header, prose or data.
import ../headings
import ../headings/brackets
import ../headings/names
import ../headings/roles
import ../rows { Row }

// Whether it's a heading that crop tables often have, such as Plot or Yield.
pub fn is_familiar(heading: Str) -> Bool {
  key = headings.key_of(brackets.without_serial(heading))
  not key.is_empty()
    and (roles.by_key(key) == :bookkeeping or names.suggested_quantity(key) is not none)
}

pub fn familiar_count(row: Row) -> Int { row.cells.count(cell => is_familiar(cell)) }

// A preamble's labels, with a value after each, are at most half of their line.
pub fn is_mostly_familiar(row: Row) -> Bool { 2 * familiar_count(row) > row.filled_count() }

pub fn is_as_familiar(row: Row, other: Row) -> Bool {
  familiar_count(row) >= max(familiar_count(other), 1)
}

// People put a space after a comma, and most programs don't.
pub fn is_compact(row: Row) -> Bool { not row.text.contains(", ") and not row.text.contains("; ") }

pub fn mostly_values(some_rows: [Row], column: Int) -> Bool {
  kinds = some_rows.map(row => row.kind(column))
  kinds.count(kind => kind.is_value()) > kinds.count(kind => kind == :word)
}

// An equals sign in brackets only explains its heading, as in "Lodging (1 = none)".
pub fn without_inner_equals(heading: Str) -> Text {
  brackets.replace_brackets(heading, inside => inside.replace("=", ""))
}
