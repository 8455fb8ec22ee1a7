// Says how a row lines up with a header's columns. This is where spaces, which leave no mark of an
// empty cell, and remarks beneath blank headings make their difference.
import ../rows { Delimiter, Row }

// `width` counts the header's columns, which leave out the blank headings at its end. `reach`
// counts those too, if rows may have remarks beneath them.
pub type Grid { pub readonly width: Size, reach: Int, is_spaced: Bool }

// There's room for remarks if the blank headings are fewer than the named ones. "Station,Ames,," is
// only a padded line.
pub fn Grid.new(header: Row, delimiter: Delimiter) -> Grid {
  width = header.width()
  is_spaced = delimiter.is_spaces()
  has_room = not is_spaced and header.cells.size - width < header.filled_count()
  Grid { width, reach: if has_room { header.cells.size } else { width }, is_spaced }
}

// Where a row's last filled cell is: in a column, beneath a blank heading, or past them all.
pub type Extent = within | remark | beyond

pub fn Grid.extent_of(self, row: Row) -> Extent {
  width = row.width()
  if width <= @width { :within } else if width <= @reach { :remark } else { :beyond }
}

// A row may leave off its last cells, unless only spaces show which cells it has.
pub fn Grid.fits(self, row: Row) -> Bool {
  if @is_spaced {
    row.width() == @width
  } else {
    row.width() <= @reach and @width < 2 * row.cells.size
  }
}

pub fn Grid.without_remark(self, row: Row) -> Row {
  from row

  if @extent_of(row) == :remark { row.first_cells(@width) } else { copy row }
}

// Puts each word of a line that may have empty cells in its column, and says whether it lines up.
// With spaces, it's enough that the line is indented.
pub fn Grid.place(self, line: Row, header: Row) -> (Row, Bool) {
  from line

  if not @is_spaced { return (@without_remark(line), @fits(line)) }
  row = line.aligned_with(header)
  (row, @fits(line) or row.cell(0).is_empty())
}
