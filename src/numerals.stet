// Reads one number. Which marks a whole table uses is for notations.stet to say.

pub table DecimalMark | byte: Ascii | grouping: Ascii {
  point               | '.'         | ','
  comma               | ','         | '.'
}

pub fn is_number(cell: Str) -> Bool { DecimalMark.all.any(mark => parse(cell, mark) is not none) }

// A point with no comma beside it is a decimal point or nothing here, as 4.500 could be either.
pub fn parse(cell: Str, mark: DecimalMark) -> F64? {
  text = bare_number(cell)
  if not text.bytes.all(byte => byte is '0'..='9' | '.' | ',' | '-' | '+' | 'e' | 'E') {
    return none
  }

  number = try if text.has(',') {
    (try Parts.of(text, mark)).to_float()
  } else if mark == :comma and text.has('.') {
    none
  } else {
    text.to_float()
  }

  if number.is_finite() { number } else { none }
}

// Whether a cell is a number with points that could each mark thousands, as in 4.500 or
// 1.234.567,8.
pub fn may_have_thousands(cell: Str) -> Bool {
  if not cell.has('.') { return false }
  unsigned = bare_number(cell).trim_prefix("-").trim_prefix("+")
  Parts.of(unsigned, :comma)?.is_well_formed() else false
}

// Whether a cell is a number whose point can only be a decimal one, as in 12.5 or 0.980.
pub fn has_decimal_point(cell: Str) -> Bool {
  cell.has('.') and parse(cell, :point) is not none and not may_have_thousands(cell)
}

// A detection limit such as <0.05, or a percentage, counts as its number.
fn bare_number(cell: Str) -> Str {
  cell.trim_prefix("<").trim_prefix(">").trim_suffix("%").trim()
}

// A number that's divided at its marks. 1,234,567.8 has the parts "1", "234,567" and "8".
data Parts { first: Str, thousands: Str?, fraction: Str?, mark: DecimalMark }

// Returns none if the marks before the fraction can't be between thousands.
fn Parts.of(text: Str, mark: DecimalMark) -> Parts? {
  (whole, fraction) = text.cut(mark.byte)
  (first, thousands) = whole.cut(mark.grouping)
  if thousands is some(groups)
      and (first == "0" or groups.split(mark.grouping).any(group => group.size != 3)) {
    return none
  }

  Parts { first, thousands, fraction, mark }
}

fn Parts.to_float(self) -> F64? {
  digits = (@thousands else "").split(@mark.grouping).list().join("")
  "{@first}{digits}.{@fraction else "0"}".to_float()
}

// Whether it's just as a program would write it: all digits, with one to three of them first and no
// leading zero.
fn Parts.is_well_formed(self) -> Bool {
  1 <= @first.size <= 3
    and not @first.starts_with("0")
    and are_digits(@first)
    and (@thousands else "").split(@mark.grouping).all(group => are_digits(group))
    and are_digits(@fraction else "")
}

fn are_digits(text: Str) -> Bool { text.bytes.all(byte => byte.is_digit()) }
