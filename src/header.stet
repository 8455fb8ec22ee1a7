// Finds the header beneath a preamble.
//
// For each delimiter, the rows are divided into blocks. A block begins at a row that looks like a
// header, and lasts until a better header for the rows below takes over. The table is the largest
// block whose rows line up with its header.
import ./cells { Cell }
import ./header/grid { Grid }
import ./header/side_by_side
import ./header/signs {
  familiar_count, is_as_familiar, is_compact, is_familiar, is_mostly_familiar, mostly_values,
}
import ./header/unit_rows
import ./headings
import ./notations { Notation }
import ./rows { Delimiter, Row }

// A header and the rows under it. `misfits` counts the rows that don't line up with the header, and
// `has_values` says which columns have held a number or a date. `rows_below` counts all the rows
// after the header, in this block or not. `rivals` are rows among the values that look like
// headers too, as when two files were joined end to end.
pub data Block {
  delimiter: Delimiter,
  header: Row,
  grid: Grid,
  unit_row: Row? = none,
  rows: List<Row> = [],
  misfits: Int = 0,
  has_values: List<Bool>,
  rows_below: Int,
  rivals: List<Row> = [],
}

pub fn Block.headings(self) -> [Str] { @header.cells[..@grid.width] }

pub fn Block.keys(self) -> List<Text> { headings.keys_of(@headings()) }

pub fn Block.column(self, at: Int) -> List<Cell> {
  @rows.map(row => Cell { text: row.cell(at), kind: row.kind(at) })
}

pub fn Block.notation(self) -> Notation {
  @delimiter.notation.checked_against(@rows.map(row => row.cells[..]))
}

// How many rows are consulted about whether the row above them is a header.
const lookahead = 12

// How many lines of notes can be around even the shortest table.
pub const stray_lines = 20

// What a text holds, for every delimiter. `headers` has the keys of each line that might be one,
// even if it can't begin a block, as "plot,yield,10,20" can't.
pub data Findings { blocks: List<Block> = [], headers: List<List<Text>> = [] }

pub fn find(text: Str) -> Findings {
  var found = Findings {}
  for delimiter in Delimiter.all {
    if not text.contains(delimiter.text) { continue }
    all_rows = rows.split(text, delimiter)
    blocks = blocks_of(all_rows, delimiter)
    found.headers += side_by_side.headers_in(all_rows, blocks, delimiter)
    found.blocks += blocks
  }

  found
}

fn blocks_of(all_rows: [Row], delimiter: Delimiter) -> List<Block> {
  var blocks = List<Block>()
  for at, row in all_rows {
    below = all_rows[at + 1..].first_items(lookahead)
    is_header_like = could_be_header(row, below)
    if is_header_like and (blocks.last()?.gives_way_to(row, all_rows[..at], below) else true) {
      blocks.push(Block {
        delimiter,
        header: row,
        grid: Grid(row, delimiter),
        has_values: List.filled(row.width(), false),
        rows_below: all_rows.size - at - 1,
      })
    } else if edit blocks.last() is some(block) {
      if is_header_like and (block.has_values.has(true) or block.grid.extent_of(row) == :remark) {
        block.rivals.push(copy row)
      }

      block.add(row, below)
    }
  }

  blocks
}

fn could_be_header(row: Row, below: [Row]) -> Bool {
  if row.cells.size < 2 or row.cell(0).ends_with(":") or row.text[0] is '{' | '<' { return false }
  has_names = if row.has_value() { is_headed_by_years(row) } else { row.word_count() >= 2 }

  if not has_names { return false }

  // A unit may repeat its heading, as pH does.
  has_units = below.first() is some(next) and unit_rows.is_units_rather_than_header(next, row)
  own_rows = until_next_header(row, if has_units { below[1..] } else { below })
  not own_rows.any(other => recurs_in(row, other))
}

// The next table may have some of this one's headings. Its top is a line with no values that comes
// after some, and that follows a gap, is wider or has a familiar heading.
fn until_next_header(header: Row, below: [Row]) -> [Row] {
  from below

  first = below.find_where(row => row.has_value()) else return below
  count = below[first..].find_where(row => {
    not row.has_value()
      and (row.follows_gap or row.width() > header.width() or familiar_count(row) > 0)
  }) else return below

  below[..first + count]
}

// As in "variety,2004,2005,2006", which is the one kind of header that has numbers in it.
fn is_headed_by_years(row: Row) -> Bool {
  if row.width() < 4 or row.kind(0).is_value() { return false }
  at = row.kinds.find_where(kind => kind.is_value()) else return false
  first = row.cell(at).to_int() else return false
  if not (1900 < first < 2100) { return false }
  values =
    List.filled_by(row.width(), i => i).filter(i => row.kind(i).is_value()).map(i => row.cell(i))
  values.size >= 3 and every i in 0..values.size { values[i].to_int() == first + i }
}

// A word that turns up again in its own column is data, unless the whole header was repeated.
fn recurs_in(row: Row, other: Row) -> Bool {
  shares_a_word(row, other) and other.cells != row.cells and not unit_rows.is_units_by_itself(other)
}

fn shares_a_word(row: Row, other: Row) -> Bool {
  for column, cell in row.cells {
    if cell == other.cell(column) and row.kind(column) == :word { return true }
  }

  false
}

// Whether `row`, which could be a header, is a better one than this block's for the rows below it.
fn Block.gives_way_to(self, row: Row, above: [Row], below: [Row]) -> Bool {
  width = @grid.width
  if row.cells == @header.cells
      or (@rows.is_empty()
        and row.width() <= width
        and unit_rows.is_units_rather_than_header(row, @header)) {
    return false
  }

  is_under_prose =
    @header.is_comment or (not is_compact(@header) and is_compact(row) and row.cells.size != width)
  if @rows.is_empty() and is_under_prose { return true }
  if row.is_comment and not row.follows_gap and not @header.is_comment and row.width() <= width {
    return false
  }

  if @grid.extent_of(row) == :remark {
    own = @grid.without_remark(row)
    return not @may_be_its_row(own, below) or @gives_way_to(own, above, below)
  }

  if row.width() > width {
    // It may only be a row with a delimiter in its text, after which the table carries on.
    size = @header.cells.size
    return row.cells.size == size or below.first()?.cells.size != size or @may_be_settings()
  }

  value_columns = List.filled_by(width, i => i).filter(column => mostly_values(below, column))
  if not value_columns.all(column => is_named(row, column)) { return false }

  // A line of a padded preamble, such as "Position,42,93", can pass for a row with a remark.
  recent = @rows.last_items(lookahead)
  if recent.any(other => @grid.extent_of(other) == :remark)
      and not is_mostly_familiar(@header)
      and is_as_familiar(row, @header) {
    return true
  }

  // Among values, a line of words may have been another table's header, and so isn't data.
  has_values = @has_values.has(true)
  if recent.any(other => recurs_in(row, other) and (other.has_value() or not has_values)) {
    return false
  }

  if row.width() == width and familiar_count(@header) >= 2 and familiar_count(row) == 0 {
    return false
  }

  heads_values = not value_columns.is_empty()
  is_all_words = not @rows.is_empty() and not has_values
  value_columns.any(column => not @has_values[column])
    or (row.follows_gap and not (is_all_words and row.width() == width))
    or (has_values and heads_values and (ends_in_title(above) or @is_echoed_by(row)))
    or (@rows.is_empty() and 2 * row.width() <= width and row.cells.size < width)
}

// A line of words that reaches beneath blank headings may be a row with a remark, or the header
// beneath a padded preamble such as "Station,Ames,". This takes the line without its remark. It's
// only judged as a row if something shows that the block is a real table.
fn Block.may_be_its_row(self, row: Row, below: [Row]) -> Bool {
  value_columns =
    List.filled_by(@header.cells.size, i => i).filter(column => mostly_values(below, column))
  if value_columns.any(column => column >= @grid.width)
      or row.cell(0) == @header.cell(0)
      or is_as_familiar(row, @header) {
    return false
  }

  if is_mostly_familiar(@header) { return true }
  carries_on = not value_columns.is_empty() and value_columns.all(column => @has_values[column])
  (carries_on and familiar_count(row) == 0 and not @may_be_settings())
    or not value_columns.all(column => is_named(row, column))
}

fn ends_in_title(some_rows: [Row]) -> Bool {
  some_rows.last() is some(row) and row.follows_gap and row.filled_count() == 1
}

// Whether `row` begins as this header does, and goes on to other columns.
fn Block.is_echoed_by(self, row: Row) -> Bool {
  row.cell(0) == @header.cell(0)
    and not row.cell(0).is_empty()
    and headings.keys_of(row.cells[..row.width()]) != @keys()
    and not unit_rows.is_units_rather_than_header(row, @header)
}

// The first column may go without a name, as row numbers often do.
fn is_named(row: Row, column: Int) -> Bool {
  row.kind(column) != :empty or (column == 0 and row.cell(0).is_empty())
}

fn Block.add(edit self, row: Row, below: [Row]) {
  from row

  if row.cells == @header.cells { return }

  // Many preambles have a wide gap, and it would be slow to try each line of their tables as units.
  is_near_top = @rows.is_empty() and (@delimiter != :gaps or @misfits <= stray_lines)
  if is_near_top
      and @unit_row is none
      and unit_rows.read_beneath(@header, @grid, row, below) is some(unit_row) {
    @unit_row = unit_row
  } else if row.is_comment {
    // A comment, or data that was commented out, says nothing for or against the header.
  } else if @grid.fits(row) {
    for column, edit seen in @has_values { seen = seen or row.kind(column).is_value() }
    @rows.push(copy row)
  } else {
    @misfits += 1
  }
}

// A preamble such as "Station,Ames" over "Latitude,42.0" looks like a table of two columns.
pub fn Block.may_be_settings(self) -> Bool {
  @grid.width == 2 and not @has_values[0] and not is_familiar(@header.cell(1))
}

pub fn Block.value_count(self) -> Int { @rows.sum(row => row.value_count()) }
