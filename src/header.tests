// Returns the headings of a text's table, with bars between them.
import ./header/choice { choose }

fn header_of(text: Str, is_cut: Bool = false) -> Text? {
  blocks = find(text).blocks
  (try choose(blocks, is_cut)).headings().join("|")
}

table Preamble | text: Str {
  nothing      | ""
  title        | "Winter wheat trial\n"
  prose        | "Sown late, after rain, by hand, in rows, as agreed, see the diary.\n"
  labels       | "Station: Ames, Iowa\nYear: 2004\n"
  settings     | "Station,Ames\nLatitude,42.0\nOperator,Bo\nElevation,280\n"
  padded       | "Station,Ames,,\nYear,2004,,\n,,,\n"
  comments     | "# Wheat, barley, oats\n# checked; twice\n"
  stray_quote  | "\"Quoted title\n"
  dictionary   | "column,meaning,source\nplot,its number,map\ndry,weighed,side\n\n"
}

test "the header is found beneath each preamble, with each delimiter" {
  delimiter = each(",", ";", "\t", "|", "   ")
  table = "date,plot,variety,yield\n2004-08-01,1,Apollo,4.5\n2004-08-01,2,Brock,NA\n2004-08-02,3,Apollo,5\n"
  footer = each("", "End of file\n", "\nChecked by Ann, Bo\n")
  text = each(Preamble.all).text + table.replace(",", delimiter) + footer
  expect header_of(text, each(false, true)) == "date|plot|variety|yield"
}

test "a table of two columns is told from a preamble of two" {
  expect header_of(
    each(Preamble.all).text + "date,rain\n2004-08-01,0\n2004-08-02,1.5\n2004-08-03,2\n"
  ) == "date|rain"
}

test "a table with no numbers" {
  expect header_of(
    each(
      "",
      "Seed list\n",
      "Seeds, by Ann, for Bo, at Ames\n",
      "Station,Ames\nYear,2004\n",
      "# a, b, c\n",
    ) + "name,origin,habit\nApollo,DE,winter\nBrock,UK,spring\n"
  ) == "name|origin|habit"
}

test "a row of words isn't mistaken for the header" {
  expect header_of("variety,yield\nApollo,failed\nBrock,4.5\nCadenza,5\n") == "variety|yield"
  expect header_of("a,b,c\nnorth,oats,failed\nnorth,rye,4\nsouth,oats,5\n") == "a|b|c"
  expect header_of("a,b,c\nnorth,oats,failed\nsouth,rye,4\nnorth,rye,lost\neast,rye,5\n") == "a|b|c"
  expect header_of("a,b,c\nnorth,oats,NA\nsouth,rye,4\n") == "a|b|c"
  expect header_of("a,b,c\nw,x,1\nnorth,oats,hail, wind\nsouth,rye,4\neast,corn,5\n") == "a|b|c"
}

test "a row of units belongs to the header above it" {
  blocks = find("plot,ph,yield\n,ph,(kg/ha)\n1,6.5,4500\n").blocks
  block = choose(blocks, false) else panic("no table")
  expect block.header.line == 1 and block.unit_row?.line == 2 and block.rows.size == 1
}

// Returns the row of units of a text whose header is its first line.
fn unit_row_of(text: Str) -> Text? {
  blocks = find(text).blocks
  block = choose(blocks, false) else panic("no table")
  if block.header.line != 1 { panic("the header is on line {block.header.line}") }
  block.unit_row?.cells.join(",")
}

test "a row of units may name a column of words, repeat a heading or be a comment" {
  expect unit_row_of("Variety,Plot,Yield,Stand\nname,no.,bu/A,plants/m2\nApollo,1,61,245\n")
    == "name,no.,bu/A,plants/m2"
  expect unit_row_of("Plot,pH,Wind\n,pH,knots\n1,6.5,5\n") == ",pH,knots"
  expect unit_row_of("# Plot,Wind\n{each("", "# ")}no.,knots\n1,5\n") == "no.,knots"
}

test "data and notes aren't a row of units" {
  text = each(
    "Variety,Yield,Height\nApollo,failed,failed\nBrock,4.5,80\nCadenza,5,82\n",
    "Name,Origin,Habit\nApollo,DE,W/S\nBrock,UK,spring\n",
    "Plot,Yield,Notes\n,,sown late\n1,4.5,\n",
    "Yield,Height\nNA,NA\n4.5,80\n",
    "Yield,Height\nIrrigated plots\n4.5,80\n",
    "Yield,Height\n# by Al, Bo\n4.5,80\n",
    "# Yield,Height\n# (provisional)\n4.5,80\n",
  )
  expect unit_row_of(text) is none
}

test "blank cells further down don't make a row of words the header" {
  rows = "A1,oats,yes\nA2,rye,yes\n\nB1,yield check,yes,spare\nB2,oats,no,4\nB3,,yes\n"
  expect find("bag,contents,checked\n{rows}").blocks
      .filter(block => block.delimiter == :comma)
      .map(block => block.header.line)
    == [1]
}

test "a header with a heading that looks like a unit isn't the units of a preamble" {
  preamble = each("Station,Ames,Iowa\n", "Yield trial, Ames, Iowa\n", "Site,Ames,Crop,Oats\n\n")
  header = each("Plot,Mg,K", "Plot,C/N,pH", "Plot,Tillers/m2,N rate (kg N/ha)", "n,p,k")
  expect header_of("{preamble}{header}\n1,2,3\n4,5,6\n") == header.replace(",", "|")
}

test "a logger's four lines of header" {
  text = "TOA5,Ames,CR1000,s1,os,prog,sig,Daily\nTIMESTAMP,RECORD,AirT,RH,Rain\nTS,RN,Deg C,%,mm\n"
    + ",,Avg,Smp,Tot\n\"2004-08-01 00:00\",1,20.5,60,0\n\"2004-08-02 00:00\",2,21,65,0\n"
  expect header_of(text) == "TIMESTAMP|RECORD|AirT|RH|Rain"
}

expect header_of("plot;yield, t;moisture, %\n1;4,5;12,3\n2;4,6;12,1\n")
  == "plot|yield, t|moisture, %"

expect header_of("when,ec,lai\n{each("", "yyyy-mm-dd")},dS/m,m2/m2\n2004-08-01,1,2\n")
  == "when|ec|lai"

expect header_of("# Ames\n# plot,yield\n1,4.5\n") == "plot|yield"
expect header_of("a,b,c\n# seen by Al, Bo, Cy\n1,2,3\na,b,c\n4,5,6\n") == "a|b|c"
expect header_of(",Soil,,Grain\nplot,n,p,protein\n1,2,3,4\n") == "plot|n|p|protein"
expect header_of("Trial,Wheat\nvariety,2004,2005,2006\nApollo,4,5,6\n") == "variety|2004|2005|2006"
expect header_of(",plot,yield\n1,7,4.5\n") == "|plot|yield"
expect header_of("plot,yield,notes\n1,4.5\n2,4.6\n") == "plot|yield|notes"
expect header_of("Ames\nplot,yield\n") == "plot|yield"

test "what isn't a table has no header" {
  text = each(
    "",
    "1,2,3\n4,5,6\n",
    "north,oats,4\nnorth,rye,5\n",
    "Dear Ann,\nHere are the files, at last.\nThe rest, I fear, are lost.\nYours, Bo\n",
    "Station,Ames\nLatitude,42.0\nOperator,Bo\nSoil,loam\n",
    "\{\"a\":\"x\",\"b\":\"y\"}\n\{\"a\":\"z\",\"b\":\"w\"}\n",
    "plot(x,y,z)\nf(a,1,2)\nf(b,3,4)\n",
    "To do\nsow,reap\n1,2\n\n{"More,prose here,and,here\nand on\n".repeat(20)}",
    "plot,yield\n1,2,3,4\n5,6,7,8\n",
  )
  expect header_of(text) is none
}

// The line may have been the last of a long preamble.
expect header_of("plot,yield", is_cut: true) is none

table Piece  | text: Str {
  word       | "a"
  other_word | "plot"
  unit       | "mm"
  number     | "1"
  comma      | ","
  space      | " "
  quote      | "\""
  comment    | "#"
  line_end   | "\n"
}

test "any text gives blocks of two columns or more" (pieces: List<Piece>) {
  text = pieces.map(piece => piece.text).join("") + "\nx,y\n"
  blocks = find(text).blocks
  _ = choose(blocks, false)
  expect blocks.all(block => block.headings().size >= 2)
}

// A comma in a heading doesn't make the header prose.
expect header_of("name;origin, if known\nApollo;DE\nBrock;UK\nCadenza;UK\n")
  == "name|origin, if known"

// Measurements, and what stations write beneath them.
table Measured | title: Str | unit: Str {
  yield        | "Yield"    | "bu/A"
  height       | "Height"   | "hands"
  lodging      | "Lodging"  | "score"
  heading      | "Heading"  | "DAP"
  stand        | "Stand"    | "plants/m2"
  battery      | "Battery"  | "Volts"
  wind         | "Wind"     | "knots"
  oil          | "Oil"      | ""
  acidity      | "Acidity"  | "-"
}

test "whatever words stand between a header and its numbers are its units" (
  first: Measured,
  others: List<Measured>,
  preamble: Preamble,
) {
  var columns: List<Measured> = [first]
  for other in others { columns.push_unique(other) }
  under_plot = each("no.", "", "-")
  delimiter = each(",", "\t")
  header = "Plot,{columns.map(column => column.title).join(",")}"
  unit_row = "{under_plot},{columns.map(column => column.unit).join(",")}"
  numbers = "1{",4.5".repeat(columns.size)}\n"
  body = "{header}\n{unit_row}\n{numbers.repeat(5)}"
  text = preamble.text + body.replace(",", delimiter)
  blocks = find(text).blocks
  block = choose(blocks, false) else panic("no table")
  expect block.headings().join(",") == header
  if unit_row.bytes.any(byte => byte.is_letter()) {
    expect block.unit_row?.cells.join(",") == unit_row and block.rows.size == 5
  }
}
