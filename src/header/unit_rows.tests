import ../export
import ../fixtures { plots, sides_in, survey_of, survey_of_years, table_of }
import ../header { find }
import ../report
import ./choice { choose }
import ./drawn { Preamble, header_of }

test "a row of units belongs to the header above it" {
  blocks = find("plot,ph,yield\n,ph,(kg/ha)\n1,6.5,4500\n").blocks
  block = choose(blocks, false) else panic("no table")
  expect block.header.line == 1 and block.unit_row?.line == 2 and block.rows.size == 1
}

// Returns the row of units of a text whose header is its first line.
fn unit_row_of(text: Str) -> Text? {
  blocks = find(text).blocks
  block = choose(blocks, false) else panic("no table")
  if block.header.line != 1 { panic("the header is on line {block.header.line}") }
  block.unit_row?.cells.join(",")
}

test "a row of units may name a column of words, repeat a heading or be a comment" {
  expect unit_row_of("Variety,Plot,Yield,Stand\nname,no.,bu/A,plants/m2\nApollo,1,61,245\n")
    == "name,no.,bu/A,plants/m2"
  expect unit_row_of("Plot,pH,Wind\n,pH,knots\n1,6.5,5\n") == ",pH,knots"
  expect unit_row_of("# Plot,Wind\n{each("", "# ")}no.,knots\n1,5\n") == "no.,knots"
}

test "data and notes aren't a row of units" {
  text = each(
    "Variety,Yield,Height\nApollo,failed,failed\nBrock,4.5,80\nCadenza,5,82\n",
    "Name,Origin,Habit\nApollo,DE,W/S\nBrock,UK,spring\n",
    "Plot,Yield,Notes\n,,sown late\n1,4.5,\n",
    "Yield,Height\nNA,NA\n4.5,80\n",
    "Yield,Height\nIrrigated plots\n4.5,80\n",
    "Yield,Height\n# by Al, Bo\n4.5,80\n",
    "# Yield,Height\n# (provisional)\n4.5,80\n",
  )
  expect unit_row_of(text) is none
}

test "a header with a heading that looks like a unit isn't the units of a preamble" {
  preamble = each("Station,Ames,Iowa\n", "Yield trial, Ames, Iowa\n", "Site,Ames,Crop,Oats\n\n")
  header = each("Plot,Mg,K", "Plot,C/N,pH", "Plot,Tillers/m2,N rate (kg N/ha)", "n,p,k")
  expect header_of("{preamble}{header}\n1,2,3\n4,5,6\n") == header.replace(",", "|")
}

test "a logger's four lines of header" {
  text = "TOA5,Ames,CR1000,s1,os,prog,sig,Daily\nTIMESTAMP,RECORD,AirT,RH,Rain\nTS,RN,Deg C,%,mm\n"
    + ",,Avg,Smp,Tot\n\"2004-08-01 00:00\",1,20.5,60,0\n\"2004-08-02 00:00\",2,21,65,0\n"
  expect header_of(text) == "TIMESTAMP|RECORD|AirT|RH|Rain"
}

// Measurements, and what stations write beneath them.
table Measured | title: Str | unit: Str {
  yield        | "Yield"    | "bu/A"
  height       | "Height"   | "hands"
  lodging      | "Lodging"  | "score"
  heading      | "Heading"  | "DAP"
  stand        | "Stand"    | "plants/m2"
  battery      | "Battery"  | "Volts"
  wind         | "Wind"     | "knots"
  oil          | "Oil"      | ""
  acidity      | "Acidity"  | "-"
}

test "whatever words stand between a header and its numbers are its units" (
  first: Measured,
  others: List<Measured>,
  preamble: Preamble,
) {
  var columns: List<Measured> = [first]
  for other in others { columns.push_unique(other) }
  under_plot = each("no.", "", "-")
  delimiter = each(",", "\t")
  header = "Plot,{columns.map(column => column.title).join(",")}"
  unit_row = "{under_plot},{columns.map(column => column.unit).join(",")}"
  numbers = "1{",4.5".repeat(columns.size)}\n"
  body = "{header}\n{unit_row}\n{numbers.repeat(5)}"
  text = preamble.text + body.replace(",", delimiter)
  blocks = find(text).blocks
  block = choose(blocks, false) else panic("no table")
  expect block.headings().join(",") == header
  if unit_row.bytes.any(byte => byte.is_letter()) {
    expect block.unit_row?.cells.join(",") == unit_row and block.rows.size == 5
  }
}

test "a row of mostly unfamiliar units isn't the header" {
  found = survey_of([
    (
      "Ames/2005.csv",
      "Plot,Yield,Lodging,Heading,Stand\nno.,bu/A,score,DAP,plants/m2\n1,61,2,70,245\n2,63,3,71,251\n3,65,4,72,262\n",
    ),
    (
      "Ames/2008.csv",
      "Plot,Yield,Lodging,Heading,Stand\nno.,bu/A,score,DAP,plants/yd2\n1,61,2,70,205\n2,63,3,71,211\n3,65,4,72,219\n",
    ),
  ])

  expect report.render(found, false) == """
    2 files: 2 in 1 layout, 0 unassigned

    Family tree
    ===========
    L1 (2005 to 2008)  Plot | Yield | Lodging | Heading | Stand

    Layouts
    =======
    L1  Plot | Yield | Lodging | Heading | Stand
        Ames: 2 files, 2005 to 2008

    Unit warnings
    =============
    W1  Stand seems to have changed units
        labeled plants/m2, values near 251
            Ames: 1 file, 2005
        labeled plants/yd2, values near 211
            Ames: 1 file, 2008

    Combining
    =========
    L1 (2 files): can be stacked on all columns
        but first settle the units of Stand (W1)

    """
}

test "a row of mostly unfamiliar units isn't data" {
  found = survey_of([
    (
      "Ames/2005.csv",
      "Record,Air temp,Battery,Direction,Wind\nRN,Deg C,Volts,degrees,knots\n1,17.5,12.4,170,5.5\n2,18.5,12.5,180,6.1\n3,19.5,12.6,190,6.8\n",
    ),
    (
      "Ames/2008.csv",
      "Record,Air temp,Battery,Direction,Wind\nRN,Deg C,Volts,degrees,mph\n1,17.5,12.4,170,6.3\n2,18.5,12.5,180,7.1\n3,19.5,12.6,190,7.8\n",
    ),
  ])

  expect report.render(found, false) == """
    2 files: 2 in 1 layout, 0 unassigned

    Family tree
    ===========
    L1 (2005 to 2008)  Record | Air temp | Battery | Direction | Wind

    Layouts
    =======
    L1  Record | Air temp | Battery | Direction | Wind
        Ames: 2 files, 2005 to 2008

    Unit warnings
    =============
    W1  Wind seems to have changed units
        labeled knots, values near 6.1
            Ames: 1 file, 2005
        labeled mph, values near 7.1
            Ames: 1 file, 2008

    Combining
    =========
    L1 (2 files): can be stacked on all columns
        but first settle the units of Wind (W1)

    """
}

test "between wide gaps, a row of units goes with the headings above it" {
  found = survey_of([
    ("a.txt", "Plot  Grain yield  N rate\n      t/ha         kg N/ha\n1     4.5          120\n"),
  ])
  expect found.layouts[0].columns.map(column => column.unit()?.shown else "")
    == ["", "t/ha", "kg N/ha"]
  expect export.render(found).contains(`"delimiter":"spaces"`)
}

test "in a table with spaces, a unit belongs to the heading above it" {
  texts = ["kg/ha", "lb/ac"].map(unit => {
    "Plot  Yield  Height\n      {unit}  cm\n1     5000   80\n2     5000   82\n"
  })

  expect sides_in(texts) == ["labeled kg/ha, values near 5000", "labeled lb/ac, values near 5000"]
}

test "a unit of two words stays whole beneath a short heading" {
  found = survey_of_years([
    "Plot  Yield  T       Height\n      kg/ha  (deg F) cm\n1     5000   60      80\n",
  ])

  expect found.layouts[0].columns.map(column => column.unit()?.unit())
    == [none, :kg_ha, :fahrenheit, :cm]
}

test "a line beneath a heading isn't its unit" {
  texts = ["-----", "=====", "_____", ":---:", ""].map(line => table_of("Yield (t/ha)", line, 5))
  expect sides_in(texts) == []
}

// What stands beneath a heading, and the unit that it states.
table Beneath | text: Str | unit: Str {
  nothing     | ""        | ""
  dashes      | "-----"   | ""
  double_line | "===="    | ""
  kilograms   | "kg/ha"   | "kg/ha"
  degrees     | "°C"      | "°C"
  two_words   | "(deg F)" | "°F"
  joules      | "MJ/m2"   | "MJ/m2"
}

type Spacing = commas | tabs | to_the_left | to_the_right

fn Spacing.line(self, cells: [Str]) -> Text {
  match self {
    :commas => cells.join(",")
    :tabs => cells.join("\t")
    :to_the_left => cells.map(cell => cell.pad_end(10)).join("")
    :to_the_right => cells.map(cell => cell.pad_start(10)).join("")
  }
}

type Neighbors = List<Beneath> where it.size <= 2

test "each column has the unit that stands beneath its heading, however it's lined up" (
  left: Neighbors,
  right: Neighbors,
  spacing: Spacing,
) {
  // The two units in the middle make it a row of units.
  columns = [Beneath.nothing] + left + [Beneath.kilograms, :joules] + right
  titles = ["Plot", "Yield", "Tempé", "N", "Height", "Sun", "Oil"].first_items(columns.size)
  numbers = "{spacing.line(columns.map(_ => "4.5"[..]))}\n"
  header = spacing.line(titles)
  text = "{header}\n{spacing.line(columns.map(column => column.text))}\n{numbers.repeat(3)}"
  found = survey_of_years([text])
  expect found.layouts[0].columns.map(column => column.unit()?.shown else "")
    == columns.map(column => "{column.unit}")
}
