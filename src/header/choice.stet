// Chooses which of a text's blocks is its table: the largest whose rows line up with its header.
import ../rows { Row }
import ./blocks { Block, stray_lines }
import ./signs { is_compact, without_inner_equals }
import ./spaces

// A tie goes to the first. `is_cut` says that the file goes on after the text.
pub fn choose(all_blocks: [Block], is_cut: Bool) -> read Block? {
  claim if result is some(chosen) {
    any block in all_blocks { identical(block, chosen) }
  }

  ranked = List
    .filled_by(all_blocks.size, at => at)
    .filter(at => is_table(all_blocks[at], is_cut))
    .sorted_by(at => (all_blocks[at].may_be_settings(), -weight_of(all_blocks[at])))

  misread = spaces.reading_to_pass_over(all_blocks, ranked)
  all_blocks[try ranked.first_where(at => all_blocks[at].delimiter != misread)]
}

// Values count twice, since the wrong delimiter leaves few of them whole.
fn weight_of(block: Block) -> Int {
  block.rows.sum(row => row.filled_count()) + block.value_count()
}

fn is_table(block: Block, is_cut: Bool) -> Bool {
  if is_lost_in_text(block) or looks_like_code(block.header) { return false }
  match block.delimiter {
    :spaces => spaces.is_table_by_words(block)
    :gaps => spaces.is_table_by_gaps(block)
    :tab | :semicolon | :bar | :comma => is_delimited_table(block, is_cut)
  }
}

// A few lines that happen to line up in a long script or document aren't its table.
fn is_lost_in_text(block: Block) -> Bool { block.rows_below > 4 * block.rows.size + stray_lines }

fn looks_like_code(row: Row) -> Bool {
  row.cells.any(cell => {
    cell.has('{')
      or without_inner_equals(cell).contains(" = ")
      or cell.contains("<-")
      or cell.ends_with(";")
      or cell.count("(") > cell.count(")")
  })
}

// Prose has commas too, so a block needs more to show for itself the fewer values it has.
fn is_delimited_table(block: Block, is_cut: Bool) -> Bool {
  if is_list_of_settings(block) { return false }

  // Lines at the end of a short table, such as a signature, shouldn't outvote its values.
  if has_values_in_most_rows(block) { return 2 * block.rows.size >= block.misfits }

  if may_be_prose(block) { return false }
  if block.rows.is_empty() { is_empty_table(block, is_cut) } else { is_table_of_words(block) }
}

// Settings have a mix of words and values beside their labels, where a table's column has one kind.
fn is_list_of_settings(block: Block) -> Bool {
  block.may_be_settings() and block.has_values[1] and 4 * block.value_count() < 3 * block.rows.size
}

fn has_values_in_most_rows(block: Block) -> Bool {
  2 * block.rows.count(row => row.has_value()) > block.rows.size
}

// Whether the header is far down in a document, or has a heading as long as a clause.
fn may_be_prose(block: Block) -> Bool {
  block.header.line > block.rows.size + stray_lines
    or block.headings().any(heading => without_inner_equals(heading).words().count() > 5)
}

// A header with no rows has to end its file, and look as if a program wrote it.
fn is_empty_table(block: Block, is_cut: Bool) -> Bool {
  block.rows_below == 0 and not is_cut and is_compact(block.header) and not block.header.is_comment
}

// Three lines in four have to have every cell. It takes three such lines if a person may have typed
// the header.
fn is_table_of_words(block: Block) -> Bool {
  full_rows = block.rows.count(row => row.cells.size >= block.grid.width)
  (is_compact(block.header) or full_rows >= 3)
    and 4 * full_rows >= 3 * (block.rows.size + block.misfits)
}
