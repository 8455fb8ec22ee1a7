// Says what a cell holds.
import ./dates
import ./numerals

pub type Kind = empty | number | date | time | word

pub fn Kind.is_value(self) -> Bool { self is :number | :date | :time }

pub data Cell { text: Str, kind: Kind }

// These are matched exactly, because "Na" is sodium.
const missing_marks: [Str] = [
  "NA", "N/A", "n/a", "na", "n.a.", "#N/A", "NaN", "NAN", "nan", "NULL", "null", "-", "--", ".",
  "*", "?",
]

// A mark for a missing value counts as empty.
pub fn kind_of(cell: Str) -> Kind {
  if cell.is_empty() { return :empty }
  if not cell.bytes.any(byte => byte.is_digit()) {
    return if missing_marks.has(cell) { :empty } else { :word }
  }

  if numerals.is_number(cell) { return :number }
  if dates.Order.all.any(order => dates.parse(cell, order) is not none) { return :date }
  if cell.has(':') and cell.bytes.all(byte => byte is '0'..='9' | ':' | '.') {
    :time
  } else {
    :word
  }
}

expect kind_of(each("4", "-4.5", "4,5", "1,234.5", "1.234,5", "1e-3", "<0.05", "12 %")) == :number
expect kind_of(each("Na", "T1", "inf", "1e999", "E5", "1,2,3", "0-30 cm", "-")) != :number
expect kind_of(each("", "NA", ".")) == :empty
expect kind_of(each("17.03.2004", "3/17/04")) == :date
expect kind_of("09:30") == :time
