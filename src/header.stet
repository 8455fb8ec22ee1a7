// Finds the header beneath a preamble. For each delimiter, header/blocks.stet divides a text's rows
// into blocks, and header/side_by_side.stet collects the lines that rule out renames. Then
// header/choice.stet says which block is the table.
import ./header/blocks { Block }
import ./header/side_by_side
import ./rows { Delimiter }

// What a text holds, for every delimiter. `headers` has the keys of each line that might be one,
// even if it can't begin a block, as "plot,yield,10,20" can't.
pub data Findings { blocks: List<Block> = [], headers: List<List<Text>> = [] }

pub fn find(text: Str) -> Findings {
  var found = Findings {}
  for delimiter in Delimiter.all {
    if not text.contains(delimiter.text) { continue }
    all_rows = rows.split(text, delimiter)
    own_blocks = blocks.divide(all_rows, delimiter)
    found.headers += side_by_side.headers_in(all_rows, own_blocks, delimiter)
    found.blocks += own_blocks
  }

  found
}
