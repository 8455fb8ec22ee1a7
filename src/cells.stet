// Says what a cell holds, and reads its number.
import ./dates

pub type Kind = empty | number | date | time | word

pub fn Kind.is_value(self) -> Bool { self is :number | :date | :time }

// These are matched exactly, because "Na" is sodium.
const missing_marks: [Str] = [
  "NA", "N/A", "n/a", "na", "n.a.", "#N/A", "NaN", "NAN", "nan", "NULL", "null", "-", "--", ".",
  "*", "?",
]

// Loggers write these for a reading that they didn't get.
const missing_numbers: [F64] = [-99.0, -99.9, -999.0, -999.9, -6999.0, -9999.0, -99_999.0]

// A mark for a missing value counts as empty.
pub fn kind_of(cell: Str) -> Kind {
  if cell.is_empty() { return :empty }
  if not cell.bytes.any(byte => byte.is_digit()) {
    return if missing_marks.has(cell) { :empty } else { :word }
  }

  if parse_number(cell, :point) is not none or parse_number(cell, :comma) is not none {
    return :number
  }

  if dates.Order.all.any(order => dates.parse(cell, order) is not none) { return :date }
  if cell.has(':') and cell.bytes.all(byte => byte is '0'..='9' | ':' | '.') {
    :time
  } else {
    :word
  }
}

pub table DecimalMark | byte: Ascii | grouping: Ascii {
  point               | '.'         | ','
  comma               | ','         | '.'
}

// Reads the numbers in a column, with the decimal mark that makes sense of more of them, and
// otherwise with `usual`. It's one choice for the column, as 1,250 alone could be read either way.
pub fn parse_column(cells: [Str], usual: DecimalMark) -> List<F64> {
  other: DecimalMark = if usual == :point { :comma } else { :point }
  expected = cells.filter_map(cell => parse_number(cell, usual))
  otherwise = cells.filter_map(cell => parse_number(cell, other))
  numbers = if otherwise.size > expected.size { otherwise } else { expected }
  numbers.filter(number => not missing_numbers.has(number))
}

// Whether a cell is a number with points that could each mark thousands, as in 4.500 or
// 1.234.567,8.
pub fn may_have_thousands(cell: Str) -> Bool {
  if not cell.has('.') { return false }
  (whole, fraction) = bare_number(cell).trim_prefix("-").trim_prefix("+").cut(',')
  groups = whole.split('.').list()
  are_digits(fraction else "")
    and groups.all(group => are_digits(group))
    and 1 <= groups[0].size <= 3
    and not groups[0].starts_with("0")
    and groups[1..].all(group => group.size == 3)
}

fn are_digits(text: Str) -> Bool { text.bytes.all(byte => byte.is_digit()) }

// Whether a cell is a number whose point can only be a decimal one, as in 12.5 or 0.980.
pub fn has_decimal_point(cell: Str) -> Bool {
  cell.has('.') and parse_number(cell, :point) is not none and not may_have_thousands(cell)
}

pub fn without_thousands(cell: Str) -> Text {
  if may_have_thousands(cell) { cell.replace(".", "") } else { cell }
}

// A detection limit such as <0.05, or a percentage, counts as its number.
fn bare_number(cell: Str) -> Str {
  cell.trim_prefix("<").trim_prefix(">").trim_suffix("%").trim()
}

fn parse_number(cell: Str, mark: DecimalMark) -> F64? {
  text = bare_number(cell)
  if not text.bytes.all(byte => byte is '0'..='9' | '.' | ',' | '-' | '+' | 'e' | 'E') {
    return none
  }

  number = try if text.has(',') {
    (try with_point(text, mark)).to_float()
  } else if mark == :comma and text.has('.') {
    none
  } else {
    text.to_float()
  }

  if number.is_finite() { number } else { none }
}

// Rewrites 1,234.5 or 1.234,5 as 1234.5.
fn with_point(text: Str, mark: DecimalMark) -> Text? {
  (whole, fraction) = text.cut(mark.byte)
  groups = whole.split(mark.grouping).list()
  if groups.size > 1 and (groups[0] == "0" or groups[1..].any(group => group.size != 3)) {
    return none
  }

  "{groups.join("")}.{fraction else "0"}"
}

expect kind_of(each("4", "-4.5", "4,5", "1,234.5", "1.234,5", "1e-3", "<0.05", "12 %")) == :number
expect kind_of(each("Na", "T1", "inf", "1e999", "E5", "1,2,3", "0-30 cm", "-")) != :number
expect kind_of(each("", "NA", ".")) == :empty
expect kind_of(each("17.03.2004", "3/17/04")) == :date
expect kind_of("09:30") == :time

test "a column has one decimal mark" {
  expect parse_column(["1,250", "980"], :point) == [1250.0, 980.0]
  expect parse_column(["1,250", "980"], :comma) == [1.25, 980.0]
  expect parse_column(["1,250", "4,5"], :point) == [1.25, 4.5]
  expect parse_column(["1.250", "4.500"], :comma) == [1.25, 4.5]
}

expect parse_column(["-9999", "3", "NA", "-99.9"], :point) == [3.0]
