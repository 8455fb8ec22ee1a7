// Collects every line that might be a header, since two columns that stand side by side in any of
// them are never a rename. It takes in far more than the header of the file's table.
import ../headings
import ../rows { Delimiter, Row }
import ./blocks { Block }

// Returns the keys of each such line. `all_blocks` are those that `all_rows` were divided into.
pub fn headers_in(all_rows: [Row], all_blocks: [Block], delimiter: Delimiter) -> List<List<Text>> {
  match delimiter {
    // Any sentence has words with spaces between them, so here it takes values to make a header.
    // That may have wide gaps even if its values don't.
    :spaces => {
      labels = labels_in(all_rows, (row, below) => below.any(it => is_line_of_values(it, row)))
      keys_of_lines(labels + labels.flat_map(row => rows.split(row.text, :gaps)))
    }

    // A note may have a wide gap too, but not rows that line up beneath it.
    :gaps => {
      keys_of_blocks(all_blocks, block => block.rows.size > block.misfits)
        + keys_of_lines(labels_in(all_rows, (_, _) => true))
    }
    :tab | :semicolon | :bar | :comma => {
      keys_of_blocks(all_blocks, _ => true) + keys_of_lines(labels_in(all_rows, (_, _) => true))
    }
  }
}

fn keys_of_blocks(all_blocks: [Block], counts: fn(Block) -> Bool) -> List<List<Text>> {
  all_blocks.flat_map(block => {
    if not counts(block) { return [] }
    readings_of(block.header, block.headings()) + keys_of_lines(block.rivals)
  })
}

fn keys_of_lines(lines: [Row]) -> List<List<Text>> {
  lines.flat_map(row => readings_of(row, row.cells))
}

// A # may begin a comment, or a heading such as "# heads", so such a line is read both ways.
fn readings_of(row: Row, texts: [Str]) -> List<List<Text>> {
  if not row.is_comment { return [headings.keys_of(texts)] }
  first = "{row.text[..row.text.skip(0, "#")]}{texts[0]}"
  [headings.keys_of(texts), headings.keys_of([first[..]] + texts[1..])]
}

// Returns the rows that have a word above a value, among those that `may_count` over the lines
// beneath them. In a row that has values too, a word that its column has had before is data, such
// as T for a trace of rain.
fn labels_in(all_rows: [Row], may_count: fn(Row, [Row]) -> Bool) -> List<Row> {
  var labels = List<Row>(), seen = Set<(Int, Str)>()
  for at, row in all_rows {
    if row.cells.size < 2 { continue }
    below = lines_after(all_rows, at)
    if not may_count(row, below) { continue }

    is_all_words = not row.has_value()
    var is_label = false
    for column, cell in row.cells {
      if not cell.bytes.any(byte => byte.is_letter() or byte >= 0x80) { continue }
      may_be_heading = seen.add((column, cell)) or is_all_words
      if may_be_heading
          and below.any(other => other.kind(column).is_value())
          and not row.kind(column).is_value() {
        is_label = true
      }
    }

    if is_label { labels.push(copy row) }
  }

  labels
}

// Two lines, such as a logger's units and its methods, may come before a header's first values.
fn lines_after(all_rows: [Row], at: Int) -> [Row] {
  below = all_rows[at + 1..].first_items(3)
  gap = below.find_where(row => row.follows_gap and row.line != below[0].line)
  below[..gap else below.size]
}

// A heading with a space in it counts as two, so a header may be much wider than its values.
fn is_line_of_values(row: Row, header: Row) -> Bool {
  2 * row.width() >= header.width() and 2 * row.value_count() >= row.width()
}
