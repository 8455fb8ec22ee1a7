// Says which rows could begin a block.
import ../rows { Row }
import ./signs { familiar_count }
import ./unit_rows

// Whether a row could be a header, whatever is above it.
pub fn could_be_header(row: Row, below: [Row]) -> Bool {
  if row.cells.size < 2 or row.cell(0).ends_with(":") or row.text[0] is '{' | '<' { return false }
  has_names = if row.has_value() { is_headed_by_years(row) } else { row.word_count() >= 2 }
  if not has_names { return false }

  // A unit may repeat its heading, as pH does.
  has_units = below.first() is some(next) and unit_rows.is_units_rather_than_header(next, row)
  own_rows = until_next_header(row, if has_units { below[1..] } else { below })
  not own_rows.any(other => recurs_in(row, other))
}

// The next table may have some of this one's headings. Its top is a line with no values that comes
// after some, and that follows a gap, is wider or has a familiar heading.
fn until_next_header(header: Row, below: [Row]) -> [Row] {
  from below

  first = below.find_where(row => row.has_value()) else return below
  count = below[first..].find_where(row => {
    not row.has_value()
      and (row.follows_gap or row.width() > header.width() or familiar_count(row) > 0)
  }) else return below

  below[..first + count]
}

// As in "variety,2004,2005,2006", which is the one kind of header that has numbers in it.
fn is_headed_by_years(row: Row) -> Bool {
  if row.width() < 4 or row.kind(0).is_value() { return false }
  at = row.kinds.find_where(kind => kind.is_value()) else return false
  first = row.cell(at).to_int() else return false
  if not (1900 < first < 2100) { return false }
  values =
    List.filled_by(row.width(), i => i).filter(i => row.kind(i).is_value()).map(i => row.cell(i))
  values.size >= 3 and every i in 0..values.size { values[i].to_int() == first + i }
}

// A word that turns up again in its own column is data, unless the whole header was repeated.
pub fn recurs_in(row: Row, other: Row) -> Bool {
  shares_a_word(row, other) and other.cells != row.cells and not unit_rows.is_units_by_itself(other)
}

fn shares_a_word(row: Row, other: Row) -> Bool {
  for column, cell in row.cells {
    if cell == other.cell(column) and row.kind(column) == :word { return true }
  }

  false
}
