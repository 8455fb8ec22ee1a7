// How a table writes its numbers. Its delimiter suggests a notation, which is enough to find its
// header by. Its own rows then confirm that or not, before they're sampled.
import ./cells { Cell, Kind }
import ./numerals { DecimalMark }

// `usual_mark` counts in a column whose cells fit either decimal mark.
// - `plain` is for a table with no semicolons.
// - `continental` is what a spreadsheet writes between semicolons, where 4.500 is 4500.
// - `mixed` is for a table with semicolons whose points turn out to be decimal ones.
pub table Notation | usual_mark: DecimalMark {
  plain            | :point
  continental      | :comma
  mixed            | :comma
}

// Says what a cell holds while its table is still to be found.
pub fn Notation.presumed_kind(self, text: Str) -> Kind {
  if @marks_thousands_in(text) { :number } else { cells.kind_of(text) }
}

// One number such as 12.5, in any column, shows that a table's points don't mark thousands.
pub fn Notation.checked_against(self, rows: [[Str]]) -> Notation {
  is_refuted =
    self == :continental and rows.any(row => row.any(text => numerals.has_decimal_point(text)))
  if is_refuted { :mixed } else { self }
}

// Returns a cell's presumed kind, unless that took for a number what this notation can't read, as
// 1.234.567 beside 12.5.
pub fn Notation.kind_of(self, cell: Cell) -> Kind {
  was_presumed = self != :plain and numerals.may_have_thousands(cell.text)
  if was_presumed and DecimalMark.all.all(mark => @parse(cell.text, mark) is none) {
    :word
  } else {
    cell.kind
  }
}

// Loggers write these for a reading that they didn't get.
const missing_numbers: [F64] = [-99.0, -99.9, -999.0, -999.9, -6999.0, -9999.0, -99_999.0]

// Reads the numbers in a column, with the decimal mark that makes sense of more of them. It's one
// choice for the column, as 1,250 alone could be read either way.
pub fn Notation.numbers_in(self, column: [Cell]) -> List<F64> {
  texts = column.filter(cell => cell.kind == :number).map(cell => cell.text)
  var numbers = texts.filter_map(text => @parse(text, @usual_mark))
  if numbers.size < texts.size {
    other: DecimalMark = if @usual_mark == :point { :comma } else { :point }
    otherwise = texts.filter_map(text => @parse(text, other))
    if otherwise.size > numbers.size { numbers = otherwise }
  }

  numbers.filter(number => not missing_numbers.has(number))
}

fn Notation.parse(self, text: Str, mark: DecimalMark) -> F64? {
  if @marks_thousands_in(text) {
    numerals.parse(text.replace(".", ""), mark)
  } else {
    numerals.parse(text, mark)
  }
}

// Returns a cell's text as a date or a word is read from it. Points that mark thousands are no part
// of that, just as they're no part of a number.
pub fn Notation.without_thousands(self, text: Str) -> Text {
  if @marks_thousands_in(text) { text.replace(".", "") } else { text }
}

fn Notation.marks_thousands_in(self, text: Str) -> Bool {
  self == :continental and numerals.may_have_thousands(text)
}
