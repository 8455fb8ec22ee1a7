// Says whether a row that could be a header ends the block above it, and begins its own.
import ../headings
import ../rows { Row }
import ./blocks { Block, lookahead }
import ./candidates { recurs_in }
import ./signs { familiar_count, is_as_familiar, is_compact, is_mostly_familiar, mostly_values }
import ./unit_rows

// Whether `row` is a better header than the block's for the rows `below` it.
pub fn takes_over(row: Row, block: Block, above: [Row], below: [Row]) -> Bool {
  if is_part_of_header(row, block) { return false }
  if is_beneath_prose(row, block) { return true }
  if is_comment_within(row, block) { return false }
  match block.grid.extent_of(row) {
    :within => takes_over_columns(row, block, above, below)
    :remark => {
      own = block.grid.without_remark(row)
      not may_have_had_remark(own, block, below) or takes_over(own, block, above, below)
    }
    :beyond => not is_overflowing_row(row, block, below)
  }
}

// Whether it repeats the header, or is its row of units.
fn is_part_of_header(row: Row, block: Block) -> Bool {
  row.cells == block.header.cells
    or (block.rows.is_empty()
      and block.grid.extent_of(row) == :within
      and unit_rows.is_units_rather_than_header(row, block.header))
}

// Whether the block is only a comment, or a sentence above a line that a program wrote.
fn is_beneath_prose(row: Row, block: Block) -> Bool {
  block.rows.is_empty()
    and (block.header.is_comment
      or (not is_compact(block.header) and is_compact(row) and row.cells.size != block.grid.width))
}

// A # line is a note on a table whose header has none, unless it's wider or a gap sets it apart.
fn is_comment_within(row: Row, block: Block) -> Bool {
  row.is_comment
    and not block.header.is_comment
    and not row.follows_gap
    and block.grid.extent_of(row) == :within
}

// A row may be too wide only for having a delimiter in its text, after which the table carries on.
fn is_overflowing_row(row: Row, block: Block, below: [Row]) -> Bool {
  usual = block.header.cells.size
  row.cells.size != usual and below.first()?.cells.size == usual and not block.may_be_settings()
}

// A line of words that reaches beneath blank headings may be a row with a remark, or the header
// beneath a padded preamble such as "Station,Ames,". This takes the line without its last cells.
fn may_have_had_remark(row: Row, block: Block, below: [Row]) -> Bool {
  columns = value_columns(below, block.header.cells.size)
  is_plainly_a_header = columns.any(column => column >= block.grid.width)
    or row.cell(0) == block.header.cell(0)
    or is_as_familiar(row, block.header)
  if is_plainly_a_header { return false }

  // Otherwise something has to show that the block is a real table, or that the line heads none.
  carries_on = not columns.is_empty() and columns.all(column => block.has_values[column])
  is_mostly_familiar(block.header)
    or (carries_on and familiar_count(row) == 0 and not block.may_be_settings())
    or not names_each(row, columns)
}

// This is for a row that's no wider than the block, and so could as well be its data.
fn takes_over_columns(row: Row, block: Block, above: [Row], below: [Row]) -> Bool {
  columns = value_columns(below, block.grid.width)
  if not names_each(row, columns) { return false }
  if is_beneath_padded_preamble(row, block) { return true }
  if recurs_above(row, block) or is_much_less_familiar(row, block) { return false }

  heads_new_values = columns.any(column => not block.has_values[column])
  is_among_values = block.has_any_value() and not columns.is_empty()
  heads_new_values
    or is_set_apart(row, block)
    or (is_among_values and (ends_in_title(above) or echoes_header(row, block)))
    or is_much_narrower(row, block)
}

// Returns those of the first `count` columns that hold mostly values.
fn value_columns(below: [Row], count: Int) -> List<Int> {
  List.filled_by(count, at => at).filter(column => mostly_values(below, column))
}

// A header names each column of values. The first may go without, as row numbers often do.
fn names_each(row: Row, columns: [Int]) -> Bool {
  columns.all(column => row.kind(column) != :empty or (column == 0 and row.cell(0).is_empty()))
}

// A line of a padded preamble, such as "Position,42,93", can pass for a row with a remark.
fn is_beneath_padded_preamble(row: Row, block: Block) -> Bool {
  block.rows.last_items(lookahead).any(other => block.grid.extent_of(other) == :remark)
    and not is_mostly_familiar(block.header)
    and is_as_familiar(row, block.header)
}

// A word that its column has just had is data. But among values, a line of words may have been
// another table's header, so it doesn't count.
fn recurs_above(row: Row, block: Block) -> Bool {
  is_all_words = not block.has_any_value()
  block.rows.last_items(lookahead)
    .any(other => recurs_in(row, other) and (other.has_value() or is_all_words))
}

// As "Apollo,failed" is beneath "Variety,Yield".
fn is_much_less_familiar(row: Row, block: Block) -> Bool {
  row.width() == block.grid.width and familiar_count(block.header) >= 2 and familiar_count(row) == 0
}

// A gap ends a table, unless it's a list of words that goes on at the same width.
fn is_set_apart(row: Row, block: Block) -> Bool {
  is_list = not block.rows.is_empty() and not block.has_any_value()
  row.follows_gap and not (is_list and row.width() == block.grid.width)
}

fn ends_in_title(some_rows: [Row]) -> Bool {
  some_rows.last() is some(row) and row.follows_gap and row.filled_count() == 1
}

// Whether `row` begins as the block's header does, and goes on to other columns.
fn echoes_header(row: Row, block: Block) -> Bool {
  row.cell(0) == block.header.cell(0)
    and not row.cell(0).is_empty()
    and headings.keys_of(row.cells[..row.width()]) != block.keys()
    and not unit_rows.is_units_rather_than_header(row, block.header)
}

// A header whose first row has only half of its cells was a line of the preamble.
fn is_much_narrower(row: Row, block: Block) -> Bool {
  width = block.grid.width
  block.rows.is_empty() and 2 * row.width() <= width and row.cells.size < width
}
