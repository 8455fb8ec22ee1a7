// Turns the top of a file into a Table, or the reason that it isn't one.
import ./archive { Head, Obstacle }
import ./dates { Period }
import ./decoding
import ./header
import ./header/blocks { Block }
import ./header/choice
import ./headings
import ./headings/names { Name }
import ./origin
import ./rows { Delimiter }
import ./rules
import ./samples { Sample }
import ./stated { Stated }

// `key` identifies the column, `heading` is how this file spells it, and `name` is what that says.
// `unit_below` is from the row of units, and `given_unit` is from a person's decision.
pub data Column {
  key: Text,
  heading: Text,
  name: Name,
  unit_below: Stated?,
  sample: Sample,
  given_unit: Stated? = none,
}

pub fn Column.unit(self) -> Stated? { @row_unit() else @name.unit }

// A given unit is read as if it were in the row of units.
pub fn Column.row_unit(self) -> Stated? { @unit_below else @given_unit }

// What the file itself states.
pub fn Column.own_unit(self) -> Stated? { @unit_below else @name.unit }

// A serial number tells columns apart, and so does how and where a unit is written. They say
// nothing about what a column holds.
pub fn Column.plain_key(self) -> Str { @name.plain_key else @key }

// A heading that's blank or repeated is shown by its key, which tells it from the others.
pub fn Column.shown(self) -> Str {
  if @key.ends_with(")") { @key } else { @heading }
}

pub data Table {
  columns: List<Column>,
  delimiter: Delimiter,
  header_line: Int,
  stations: List<Text>,
  period: Period?,
}

pub spec fn keys_of(columns: [Column]) -> [Text] { columns.map(column => column.key) }

pub fn Table.keys(self) -> List<Text> { @columns.map(column => column.key) }

pub type Reason =
  | not_read(Obstacle)
  | empty
  | not_text
  | no_header
  | no_header_in_top
  | skipped(line: Int, why: Text)

pub fn Reason.message(self) -> Text {
  match self {
    :not_read(obstacle) => obstacle.message()
    :empty => "empty"
    :not_text => "not text, so perhaps compressed or a spreadsheet"
    :no_header => "no header of two or more columns with rows that line up beneath it"
    :no_header_in_top => "no header with rows beneath it in the part that was read (see --bytes)"
    :skipped(line, why) => "skipped on line {line}: {why}"
  }
}

pub type Contents = table(Table) | unassigned(Reason)

// `headers` has the keys of every line that might be a header, even if the file is unassigned or
// the line heads a second table. Columns that are together in any of them can't be a rename.
pub type File {
  pub readonly path: Text,
  pub readonly contents: Contents,
  pub readonly headers: List<List<Text>> = [],
}
  // A table's own columns are among its file's headers.
  claim if @contents is :table(table) {
    any header in @headers { are_keys_of(table.columns, header) }
  }

pub spec fn are_keys_of(columns: [Column], keys: [Text]) -> Bool {
  columns.size == keys.size and every at, column in columns { column.key == keys[at] }
}

pub fn File.table(self) -> read Table? {
  if @contents is :table(table) { table } else { none }
}

// What was read of a file that no other file can change. It has columns or else a reason.
pub spec data Gist {
  path: Text,
  headers: List<List<Text>>,
  columns: List<(Text, Stated?, Sample)>,
  reason: Reason?,
}

pub spec fn File.gist(self) -> Gist {
  match @contents {
    :table(table) => Gist {
      path: @path,
      headers: @headers,
      columns: table.columns.map(column => (column.key, column.unit_below, column.sample)),
      reason: none,
    }
    :unassigned(reason) => Gist { path: @path, headers: @headers, columns: [], reason }
  }
}

pub spec fn gists(files: [File]) -> [Gist] { files.map(file => file.gist()) }

// Its headers stay, since columns that are together in any table are never a rename.
pub fn File.skip(edit self, line: Int, why: Str) { @contents = :unassigned(:skipped(line, why)) }

pub fn File.give_station(edit self, name: Str) {
  claim identical(@gist(), (old self).gist())

  if edit @contents is :table(table) { table.stations = [name] }
}

pub fn File.give_units(edit self, unit_for: fn(Column) -> Stated?) {
  claim identical(@gist(), (old self).gist())
  claim rules.keeps_its_own_units(self)

  if edit @contents is :table(table) {
    for at, edit column in table.columns {
      invariant every done in 0..at {
        rules.may_be_given(table.columns[done], table.columns[done].given_unit)
      }

      column.given_unit = unit_for(column)
    }
  }
}

// Spells each station as `spellings` does, and adds those that it lacks.
pub fn File.respell_stations(edit self, edit spellings: Map<Text, Text>) {
  claim identical(@gist(), (old self).gist())

  if edit @contents is :table(table) {
    var stations = Set<Text>()
    for name in table.stations {
      _ = stations.add(spellings.get_or_insert(headings.key_of(name), name))
    }

    table.stations = stations.keys()
  }
}

// Gives each column the name that `name_of` returns for it, if it returns one.
pub fn File.reread_headings(edit self, name_of: fn(Column) -> Name?) {
  claim identical(@gist(), (old self).gist())

  if edit @contents is :table(table) {
    for edit column in table.columns {
      if name_of(column) is some(name) { column.name = name }
    }
  }
}

pub fn unassigned(path: Str, take reason: Reason) -> File {
  File { path, contents: :unassigned(reason) }
}

// With `stations_by_folder`, what a table says about its station is ignored.
pub fn examine(path: Str, head: Head, stations_by_folder: Bool = false) -> File {
  claim result.path == path

  top = decoding.decode(head.bytes, head.is_cut)
  text = top.text
  if text.is_blank() and not head.is_cut and not top.has_zero { return unassigned(path, :empty) }

  var headers = Set<List<Text>>()
  chosen = find_table(text, head.is_cut, edit headers)
  if top.as_utf8 is some(other) { _ = find_table(other, head.is_cut, edit headers) }
  if top.has_zero {
    return File { path, contents: :unassigned(:not_text), headers: headers.keys() }
  }

  block = chosen else {
    reason: Reason = if head.is_cut { :no_header_in_top } else { :no_header }
    return File { path, contents: :unassigned(reason), headers: headers.keys() }
  }

  table = table_of(path, text[..block.header.start], block, stations_by_folder)
  File { path, contents: :table(table), headers: headers.keys() }
}

// Returns a text's table if it has one, and adds every line that might be a header to `headers`.
fn find_table(text: Str, is_cut: Bool, edit headers: Set<List<Text>>) -> Block? {
  from text
  claim headers.has_all(old headers)
  claim if result is some(block) { headers.has(block.keys()) }

  found = header.find(text)
  headers.extend(found.headers)
  block = try choice.choose(found.blocks, is_cut)
  _ = headers.add(block.keys())
  copy block
}

fn table_of(path: Str, preamble: Str, block: Block, stations_by_folder: Bool) -> Table {
  claim are_keys_of(result.columns, block.keys())

  keys = block.keys()
  notation = block.notation()
  columns = List.filled_by(keys.size, at => Column {
    key: keys[at],
    heading: rows.unescape(block.header.cell(at)),
    name: names.name_of(rows.unescape(block.header.cell(at)), keys[at]),
    unit_below: unit_in_row(block, at),
    sample: samples.of_column(block.column(at), notation),
  })

  var stations = if stations_by_folder { [] } else { origin.named_stations(preamble, block, keys) }
  if stations.is_empty() and origin.folder_station(path) is some(name) { stations.push(name) }
  Table {
    columns,
    delimiter: block.delimiter,
    header_line: block.header.line,
    stations,
    period: origin.period(path, preamble, block, keys),
  }
}

fn unit_in_row(block: Block, column: Int) -> Stated? {
  stated.in_cell(rows.unescape(try block.unit_row?.cell(column)))
}
