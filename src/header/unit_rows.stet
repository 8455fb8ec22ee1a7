// Recognizes a row of units. The less that's settled about the line above, the more it takes:
// - `read_beneath` is for the first line under a block's header, and asks the least.
// - `is_units_rather_than_header` is for a line that could be the header itself.
// - `is_units_by_itself` looks at no other line, and asks the most.
import ../headings
import ../rows { Row }
import ../units
import ./grid { Grid }
import ./signs { familiar_count, is_compact, is_familiar, mostly_values }

// Returns the line's cells by their columns, if it has words but no value, and at least as many of
// them look like units as don't. A word above numbers doesn't count against it.
pub fn read_beneath(header: Row, grid: Grid, line: Row, below: [Row]) -> Row? {
  from line

  if line.has_value() or (line.is_comment and line.cells.size != header.cells.size) { return none }
  (row, is_in_columns) = grid.place(line, header)
  lines_up = is_in_columns and (header.is_comment or not row.is_comment)
  others = other_words(row)
  against = others.count(at => not (lines_up and mostly_values(below, at)))
  if row.word_count() > 0 and row.word_count() - others.size >= against { row } else { none }
}

// A header's words stand above numbers too, so that can't show that `row` is the units of the line
// just `above`, and not the header beneath a preamble. It needs a cell that's at home among units,
// such as "no." or a blank, and fewer familiar headings.
pub fn is_units_rather_than_header(row: Row, above: Row) -> Bool {
  if is_units_by_itself(row) { return true }
  if row.has_value() or row.follows_gap or is_compact(row) != is_compact(above) { return false }
  others = other_words(row).map(at => row.cell(at)).filter(cell => headings.key_of(cell) != "no")
  others.size < row.width() and others.count(cell => is_familiar(cell)) < familiar_count(above)
}

// Half of its words have to look like units.
pub fn is_units_by_itself(row: Row) -> Bool {
  if row.has_value() { return false }
  unit_count = List.filled_by(row.width(), at => at).count(at => looks_like_unit(row, at))
  unit_count > 0 and 2 * unit_count >= row.word_count()
}

// Returns the columns whose words don't look like units.
fn other_words(row: Row) -> List<Int> {
  columns = List.filled_by(row.width(), at => at)
  columns.filter(at => row.kind(at) == :word and not looks_like_unit(row, at))
}

// This takes in units that can't be converted, such as dS/m, and the format of a date.
fn looks_like_unit(row: Row, column: Int) -> Bool {
  cell = row.cell(column)
  key = headings.key_of(cell)
  cell.get(0) is some('(' | '[')
    or units.named(key) is not none
    or (cell.has('/') and cell.size <= 8 and row.kind(column) == :word)
    or key.contains("yyyy")
    or key is "days" | "units" | "unitless"
}
