import csv

fn cells_of(text: Str, delimiter: Delimiter = :comma) -> List<List<Text>> {
  split(text, delimiter).map(row => row.cells.map(cell => unescape(cell)))
}

expect cells_of("a, b ,\n1,\"x,\"\"y\"\"\nz\"") == [["a", "b", ""], ["1", "x,\"y\"\nz"]]
expect cells_of("  a   \"b c\"  d\n", :spaces) == [["a", "b c", "d"]]
expect cells_of(" a b   \"c  d\" \n", :gaps) == [["a b", "c  d", ""]]
expect cells_of("\ta\t\tb", :tab) == [["", "a", "", "b"]]

test "a stray quote doesn't swallow the lines after it" {
  expect cells_of("\"North trial\nplot,\"yield\"\n5\" pot,1")
    == [["\"North trial"], ["plot", "yield"], ["5\" pot", "1"]]
}

test "rows know their line, their comment mark and the gap above them" {
  rows = split("# a,b\n,,\n\"x\ny\",1\n#,plot", :comma)
  expect rows.map(row => (row.line, row.is_comment, row.follows_gap))
    == [(1, true, false), (3, false, true), (5, false, false)]
  expect rows.map(row => row.cell(0)) == ["a", "x\ny", "#"]
}

table Piece | text: Str {
  letter    | "é"
  comma     | ","
  quote     | "\""
  line_end  | "\n"
  space     | " "
}

test "reads back what the csv library writes" (pieces: List<List<List<Piece>>>) {
  table = pieces
    .map(row => row.map(cell => cell.map(piece => piece.text).join("")))
    .filter(row => row.any(cell => not cell.is_blank()))
  var writer = csv.Writer.for_programs(',', line_ending: :lf)
  for row in table { writer.write_row(row) }
  expect cells_of(writer.take_text()) == table.map(row => row.map(cell => "{cell.trim()}"))
}

test "any text splits into rows that have something in them" (text: Text, delimiter: Delimiter) {
  expect split(text, delimiter).all(row => row.width() > 0)
}
