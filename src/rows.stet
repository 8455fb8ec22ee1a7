// Splits text into rows of cells. The csv library isn't used, because a preamble is free text: a
// stray quote there must cost nothing, and comments and blank lines are clues to the header.
import ./cells { Kind }
import ./notations { Notation }

// With `spaces`, each word is a cell. With `gaps`, it takes two spaces or more to end one.
// `notation` is how a table with this delimiter is presumed to write its numbers.
pub table Delimiter | byte: Ascii | text: Str | label: Str  | notation: Notation {
  tab               | '\t'        | "\t"      | "tab"       | :plain
  semicolon         | ';'         | ";"       | "semicolon" | :continental
  bar               | '|'         | "|"       | "bar"       | :plain
  comma             | ','         | ","       | "comma"     | :plain
  spaces            | ' '         | " "       | "spaces"    | :plain
  gaps              | ' '         | "  "      | "spaces"    | :plain
}

pub fn Delimiter.is_spaces(self) -> Bool { @byte == ' ' }

// A row with something in it. Its cells have no quotes or spaces around them.
// - `kinds` says what each cell holds, in its delimiter's notation.
// - `line` is the number of its first line, `start` is that line's offset, and `text` is all of it.
// - `is_comment` says that it began with a #, which isn't in its first cell.
pub data Row {
  cells: List<Str>,
  kinds: List<Kind>,
  text: Str,
  line: Int,
  start: Int,
  is_comment: Bool,
  follows_gap: Bool,
}

// The number of cells, without the empty ones that a spreadsheet pads a row with.
pub fn Row.width(self) -> Int {
  if @cells.find_last_where(cell => not cell.is_empty()) is some(last) { last + 1 } else { 0 }
}

// A row may leave off its last cells, which are then empty.
pub fn Row.cell(self, column: Int) -> Str { @cells.get(column) else "" }

pub fn Row.kind(self, column: Int) -> Kind { @kinds.get(column) else :empty }

pub fn Row.has_value(self) -> Bool { @kinds.any(kind => kind.is_value()) }
pub fn Row.value_count(self) -> Int { @kinds.count(kind => kind.is_value()) }
pub fn Row.word_count(self) -> Int { @kinds.count(kind => kind == :word) }
pub fn Row.filled_count(self) -> Int { @cells.count(cell => not cell.is_empty()) }

pub fn Row.first_cells(self, count: Int) -> Row {
  from self

  Row { ..self, cells: copy @cells.first_items(count), kinds: copy @kinds.first_items(count) }
}

// Spaces leave no mark of an empty cell. So unless a row has a word for each of the header's, from
// the first, each word goes with the heading that it's nearest to on the page.
pub fn Row.aligned_with(self, header: Row) -> Row {
  from self

  headings = header.spans()
  words = @spans()
  if words.size == headings.size and words[0].left < headings[0].right { return copy self }

  beneath = phrases_of(words, headings)
    .group_by(phrase => { headings.find_min_by(heading => phrase.distance(heading)) })

  aligned = List.filled_by(headings.size, column => {
    own = beneath.get(column) else return ""
    @text[own[0].start..own[own.size - 1].end]
  })

  Row { ..self, cells: aligned, kinds: aligned.map(cell => cells.kind_of(cell)) }
}

// Where a cell is in its line: from `start` to `end` in bytes, and `left` to `right` in characters.
data Span { start: Int, end: Int, left: Int, right: Int }

// This is negative if they overlap.
fn Span.distance(self, other: Span) -> Int { max(@left, other.left) - min(@right, other.right) }

// Joins words that are one space apart, as in "deg F", unless each has a heading above it.
fn phrases_of(words: [Span], headings: [Span]) -> List<Span> {
  var phrases = List<Span>()
  for word in words {
    if edit phrases.last() is some(last)
        and last.distance(word) == 1
        and not (last.is_under(headings) and word.is_under(headings)) {
      last.end = word.end
      last.right = word.right
    } else {
      phrases.push(word)
    }
  }

  phrases
}

fn Span.is_under(self, headings: [Span]) -> Bool { headings.any(heading => @distance(heading) < 0) }

fn Row.spans(self) -> List<Span> {
  var spans = List<Span>(), last = Span { start: 0, end: 0, left: 0, right: 0 }
  for cell in @cells[..@width()] {
    start =
      last.end + (@text[last.end..].find_bytes(cell) else panic("a cell is in its row's text"))
    left = last.right + @text[last.end..start].char_count()
    last = Span { start, end: start + cell.size, left, right: left + cell.char_count() }
    spans.push(last)
  }

  spans
}

// Cells are borrowed from the text, so a quote inside one is still doubled.
pub fn unescape(cell: Str) -> Text { cell.replace(`""`, `"`) }

pub fn split(text: Str, delimiter: Delimiter) -> List<Row> {
  var rows = List<Row>(), at = 0, line = 1, follows_gap = false
  while at < text.size {
    start = at
    is_comment = text[at] == '#' and (delimiter.is_spaces() or text.get(at + 1) != delimiter.byte)
    if is_comment { at = text.skip(at, "#") }

    var found = List<Str>()
    loop {
      (cell, end) = next_cell(text, at, delimiter)
      found.push(cell)
      at = end + 1
      if end == text.size or text[end] == '\n' { break }
    }

    kinds = found.map(cell => delimiter.notation.presumed_kind(cell))
    row = Row {
      cells: found,
      kinds,
      text: text[start..at - 1],
      line,
      start,
      is_comment,
      follows_gap,
    }

    line += 1 + row.text.count("\n")
    follows_gap = row.width() == 0
    if not follows_gap { rows.push(row) }
  }

  rows
}

// Returns the cell that begins at `from`, and the offset of the delimiter or line end after it.
fn next_cell(text: Str, from: Int, delimiter: Delimiter) -> (Str, Int) {
  start = text.skip(from, " ")

  // A quote only opens a cell if a later one closes it at a cell's end. Otherwise it's plain text.
  if text.get(start) == '"' and closing_quote(text, start + 1) is some(close) {
    end = if delimiter.is_spaces() { close + 1 } else { text.skip(close + 1, " ") }
    if is_cell_end(text, end, delimiter) { return (text[start + 1..close].trim(), end) }
  }

  var end = start
  while not is_cell_end(text, end, delimiter) { end += 1 }
  (text[start..end].trim(), end)
}

fn is_cell_end(text: Str, at: Int, delimiter: Delimiter) -> Bool {
  if at == text.size or text[at] == '\n' { return true }
  text[at] == delimiter.byte and (delimiter != :gaps or text.get(at + 1) is none | some(' ' | '\n'))
}

fn closing_quote(text: Str, from: Int) -> Int? {
  var at = from
  loop {
    at += try text[at..].find('"')
    if text.get(at + 1) != '"' { return at }
    at += 2
  }
}
