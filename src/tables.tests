import ./fixtures { file_of, table_in }

test "a table's columns, units and samples" {
  table = table_in("Trial\n\nPlot;Height (cm);Yield\n;;t/ha\n1;80;4,250\n")
  expect table.keys() == ["plot", "height cm", "yield"]
  expect table.columns.map(column => column.unit()?.unit()) == [none, :cm, :t_ha]
  expect table.columns[2].sample.spread?.middle == 4.25
  expect table.header_line == 3 and table.delimiter == :semicolon
}

test "each file that isn't a table has a reason" {
  expect file_of(each("", " \n")).contents == :unassigned(:empty)
  expect file_of("a,b\n\u{0}").contents == :unassigned(:not_text)
  expect file_of("1,2\n3,4\n").contents == :unassigned(:no_header)
  expect file_of(each("Title\nplot,yi", "plo"), is_cut: true).contents
    == :unassigned(:no_header_in_top)
}

test "a header is remembered even if its table is refused or comes second" {
  expect file_of("yld,yield\n1,2,3,4\n").headers == [["yld", "yield"]]
  expect file_of("a,b,c\n1,2,3\n\nyld,yield\n1,2\n").headers == [["a", "b", "c"], ["yld", "yield"]]
}

test "a damaged file is a table with columns, or has a reason" (
  position: u16,
  byte: u8,
  is_cut: Bool,
) {
  var bytes = copy "# Station: Å\nYear,2004\n\ndate,\"a b\",c\n,mm,%\n3 Apr 04,\"1,5\",é\n4/4/04,2e3,x\n".bytes
  at = Int(position) % bytes.size
  if is_cut { bytes.truncate(at) } else { bytes[at] = byte }
  expect (examine("a", Head { bytes, is_cut }).table()?.columns.size else 2) >= 2
}
