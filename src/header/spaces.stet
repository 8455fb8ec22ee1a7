// Judges the two readings of a text that's lined up with spaces: word by word, and by wide gaps.
import ../headings/brackets
import ../rows { Delimiter, Row }
import ./blocks { Block }
import ./signs { without_inner_equals }

pub fn is_table_by_words(block: Block) -> Bool {
  not has_other_separators(block, heading => without_inner_equals(heading))
    and is_mostly_values(block)
}

// With no space inside any cell, it's for the reading word by word to say. Between wide gaps, a
// heading can be "Yield, t/ha" or "Temp (S/N: 7)".
pub fn is_table_by_gaps(block: Block) -> Bool {
  (has_phrase(block.header) or block.rows.any(row => has_phrase(row)))
    and not has_other_separators(block, heading => without_asides(heading))
    and is_mostly_values(block)
}

fn has_phrase(row: Row) -> Bool { row.cells.any(cell => cell.has(' ')) }

fn without_asides(heading: Str) -> Text {
  brackets.replace_brackets(heading, _ => "").replace(", ", " ")
}

// Whether a header is more likely a list of labels, or one with another delimiter. `plain` leaves
// out the signs that a heading may have.
fn has_other_separators(block: Block, plain: fn(Str) -> Text) -> Bool {
  block.header.text.has('\t') or block.headings().any(heading => {
    plain(heading).bytes.any(byte => byte is ',' | ';' | '|' | ':' | '=')
  })
}

// Any prose has spaces, so most lines have to line up, and half of their cells have to be values.
fn is_mostly_values(block: Block) -> Bool {
  block.rows.size > block.misfits and 2 * block.value_count() >= block.rows.size * block.grid.width
}

// `ranked` has the positions of the blocks that could be the table, best first. If the best of each
// reading share a row, they're one table, and this returns the worse reading. Size can't tell, as
// there are always more words than cells.
pub fn reading_to_pass_over(all_blocks: [Block], ranked: [Int]) -> Delimiter? {
  by_words = all_blocks[try ranked.first_where(at => all_blocks[at].delimiter == :spaces)]
  by_gaps = all_blocks[try ranked.first_where(at => all_blocks[at].delimiter == :gaps)]
  lines = Set.of(by_words.rows.map(row => row.line))
  if not by_gaps.rows.any(row => lines.has(row.line)) { return none }
  if is_better(by_gaps, by_words) { :spaces } else { :gaps }
}

// It has to line up more values or have a nearer header, and be no worse in the other way. A header
// that's farther from the rows may be a preamble, which happens to have a gap for each column.
fn is_better(block: Block, other: Block) -> Bool {
  nearer = block.header.line - other.header.line
  more_values = block.value_count() - other.value_count()
  min(nearer, more_values) >= 0 and max(nearer, more_values) > 0
}
