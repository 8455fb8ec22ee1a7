// Divides a text's rows into blocks. A block begins at a row that could be a header, and lasts
// until a better header for the rows below takes over.
import ../cells { Cell }
import ../headings
import ../notations { Notation }
import ../rows { Delimiter, Row }
import ./candidates
import ./grid { Grid }
import ./signs { is_familiar }
import ./takeovers
import ./unit_rows

// How many rows are consulted about whether a row beside them is a header.
pub const lookahead = 12

// How many lines of notes can be around even the shortest table.
pub const stray_lines = 20

// A header and the rows under it.
// - `misfits` counts the rows that don't line up with the header.
// - `has_values` says which columns have held a number or a date.
// - `rows_below` counts all the rows after the header, in this block or not.
// - `rivals` are rows that could be headers too, as when two files were joined end to end.
pub data Block {
  delimiter: Delimiter,
  header: Row,
  grid: Grid,
  unit_row: Row? = none,
  rows: List<Row> = [],
  misfits: Int = 0,
  has_values: List<Bool>,
  rows_below: Int,
  rivals: List<Row> = [],
} where grid.width <= header.cells.size

pub fn Block.headings(self) -> [Str] { @header.cells[..@grid.width] }

pub fn Block.keys(self) -> List<Text> { headings.keys_of(@headings()) }

pub fn Block.column(self, at: Int) -> List<Cell> {
  @rows.map(row => Cell { text: row.cell(at), kind: row.kind(at) })
}

pub fn Block.notation(self) -> Notation {
  @delimiter.notation.checked_against(@rows.map(row => row.cells[..]))
}

pub fn Block.value_count(self) -> Int { @rows.sum(row => row.value_count()) }

// A preamble such as "Station,Ames" over "Latitude,42.0" looks like a table of two columns.
pub fn Block.may_be_settings(self) -> Bool {
  @grid.width == 2 and not @has_values[0] and not is_familiar(@header.cell(1))
}

pub fn Block.has_any_value(self) -> Bool { @has_values.has(true) }

pub fn divide(all_rows: [Row], delimiter: Delimiter) -> List<Block> {
  var found = List<Block>()
  for at, row in all_rows {
    below = all_rows[at + 1..].first_items(lookahead)
    is_candidate = candidates.could_be_header(row, below)
    if edit found.last() is some(block)
        and not (is_candidate and takeovers.takes_over(row, block, all_rows[..at], below)) {
      if is_candidate { block.note_rival(row) }
      block.add(row, below)
    } else if is_candidate {
      grid = Grid(row, delimiter)
      found.push(Block {
        delimiter,
        header: row,
        grid,
        has_values: List.filled(grid.width, false),
        rows_below: all_rows.size - at - 1,
      })
    }
  }

  found
}

// In a table of words every row could be a header, so a rival has to stand among values or reach
// beneath the header's blank headings.
fn Block.note_rival(edit self, row: Row) {
  from row

  if @has_any_value() or @grid.extent_of(row) == :remark { @rivals.push(copy row) }
}

fn Block.add(edit self, row: Row, below: [Row]) {
  from row

  if row.cells == @header.cells { return }
  if @awaits_units() and unit_rows.read_beneath(@header, @grid, row, below) is some(unit_row) {
    @unit_row = unit_row
  } else if row.is_comment {
    // A comment, or data that was commented out, says nothing for or against the header.
  } else if @grid.fits(row) {
    for column, edit seen in @has_values { seen = seen or row.kind(column).is_value() }
    @rows.push(copy row)
  } else {
    @misfits += 1
  }
}

// Many preambles have a wide gap, and it would be slow to try each line of their tables as units.
fn Block.awaits_units(self) -> Bool {
  @unit_row is none and @rows.is_empty() and (@delimiter != :gaps or @misfits <= stray_lines)
}
