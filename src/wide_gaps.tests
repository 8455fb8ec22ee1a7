// Whole surveys of tables that are lined up with spaces, and have spaces inside their cells too.
import ./export
import ./fixtures { survey_of }
import ./report
import ./survey { Survey }

test "a heading of two words is one column if wide gaps separate the cells" {
  found = survey_of([
    ("Ames/2005.csv", "Date,Plot,Yld\n2005-07-10,1,4.5\n2005-07-11,2,4.6\n"),
    ("Ames/2006.txt", "Plot  Yld  Grain yield\n1     5.1  4.5\n2     5.2  4.6\n"),
    ("Ames/2007.csv", "Date,Plot,Grain yield\n2007-07-10,1,4.5\n2007-07-11,2,4.6\n"),
  ])

  expect report.render(found, false) == """
    3 files: 3 in 3 layouts, 0 unassigned

    Family tree
    ===========
    L1 (2005-07)  Date | Plot | Yld
    └─ L2 (2006)  added Grain yield; removed Date
       └─ L3 (2007-07)  added Date; removed Yld

    Layouts
    =======
    L1  Date | Plot | Yld
        Ames: 1 file, 2005-07
    L2  Plot | Yld | Grain yield
        Ames: 1 file, 2006
    L3  Date | Plot | Grain yield
        Ames: 1 file, 2007-07

    Combining
    =========
    L1 + L2 + L3 (3 files): can be stacked on Plot

    """
}

// A column, with its cell in odd rows and in even ones.
table Field | heading: Str          | odd: Str        | even: Str {
  plot      | "Plot no"             | "1"             | "2"
  station   | "Station"             | "North Farm"    | "Ames"
  variety   | "Variety name"        | "Apollo"        | "Brock"
  day       | "Date"                | "12 March 2006" | "2006-04-01"
  moisture  | "Moisture at 13 days" | "12"            | "14"
  height    | "Height, cm"          | "80"            | "82"
  nitrogen  | "N rate (kg N/ha)"    | "120"           | "NA"
  oil       | "Oil"                 | "40"            | "41"
}

type Gap = Int where 2 <= it <= 5
type RowCount = Int where 2 <= it <= 6

table Frame | above: Str                       | beneath: Str {
  nothing   | ""                               | ""
  two_words | "Wheat trial\n"                  | "Checked by Ann\n"
  three     | "Winter wheat trial\n"           | "End of file\n"
  four      | "Late sown wheat trial\n"        | "\nThis is the end\n"
  labels    | "Station: Clay   Year: 2006\n\n" | ""
  settings  | "Operator  Bo\nSoil      loam\n" | ""
}

// Returns the lines of a table that has Yld and Grain yield among these fields.
fn cells_with(fields: [Field], rows: Int) -> List<List<Str>> {
  half = fields.size / 2
  List.filled_by(rows + 1, at => {
    own = fields.map(it => if at == 0 {
      it.heading
    } else if at % 2 == 1 {
      it.odd
    } else {
      it.even
    })

    both: List<Str> = if at == 0 { ["Yld", "Grain yield"] } else { ["5.1", "4.5"] }
    own[..half] + both + own[half..]
  })
}

fn lined_up(lines: [List<Str>], gap: Int, is_flush_right: Bool) -> Text {
  widths = List.filled_by(lines[0].size, at => lines.map(cells => cells[at].size).max() else 0)
  texts = lines.map(cells => {
    padded = List.filled_by(cells.size, at => {
      if is_flush_right { cells[at].pad_start(widths[at]) } else { cells[at].pad_end(widths[at]) }
    })

    "{padded.join(" ".repeat(gap))}\n"
  })

  texts.join("")
}

// Surveys a text that comes between a table with Yld and one with Grain yield.
fn survey_around(text: Str) -> Survey {
  survey_of([
    ("Ames/2005.csv", "Date,Plot,Yld\n2005-07-10,1,4.5\n2005-07-11,2,4.6\n"),
    ("Ames/2006.txt", text),
    ("Ames/2007.csv", "Date,Plot,Grain yield\n2007-07-10,1,4.5\n2007-07-11,2,4.6\n"),
  ])
}

fn is_renamed_beside(text: Str) -> Bool {
  found = survey_around(text)
  found.lineages.id("yld") == found.lineages.id("grain yield")
}

test "a table of numbers is reported the same with wide gaps as with tabs" (
  fields: List<Field>,
  rows: RowCount,
  gap: Gap,
  is_flush_right: Bool,
  frame: Frame,
) {
  lines = cells_with(Set.of(fields).keys(), rows)
  with_tabs = lines.map(cells => "{cells.join("\t")}\n").join("")
  found = survey_around("{frame.above}{lined_up(lines, gap, is_flush_right)}{frame.beneath}")
  expect found.layouts.any(layout => layout.columns.map(column => column.heading[..]) == lines[0])
  expect report.render(found, true)
    == report.render(survey_around("{frame.above}{with_tabs}{frame.beneath}"), true)
}

// What may stand in every row of a column, whether or not that lets the table be read.
table Filling | cell: Str {
  number      | "4.5"
  word        | "failed"
  two_words   | "not sown"
  blank       | ""
}

test "two columns with a wide gap between them aren't a rename, whatever is beside them" (
  others: List<(Field, Filling)>,
  rows: RowCount,
  gap: Gap,
  is_flush_right: Bool,
  frame: Frame,
) {
  header: List<Str> = ["Yld", "Grain yield"] + others.map(((field, _)) => field.heading)
  row: List<Str> = ["5.1", "4.5"] + others.map(((_, filling)) => filling.cell)
  table = lined_up([header] + List.filled(rows, row), gap, is_flush_right)

  expect is_renamed_beside("{frame.above}{frame.beneath}")
  expect not is_renamed_beside("{frame.above}{table}{frame.beneath}")
}

test "a header with wide gaps rules a rename out above words, or above values with narrow ones" {
  rows = each("high  good\nlow   poor\n", "5.1 4.5\n5.2 4.6\n")
  expect not is_renamed_beside("Yld  Grain yield\n{rows}")
}

expect is_renamed_beside("These were renamed:\n  Yld    Grain yield\nAsk Bo about it.\n")

fn headings_in(text: Str) -> Text {
  found = survey_of([("a.txt", text)])
  found.layouts.flat_map(layout => layout.columns.map(column => column.heading)).join("|")
}

test "a table that lines up word by word is read so" {
  expect headings_in("Plot  Yld Oil\n1  5.1 40\n2  5.2 41\n") == "Plot|Yld|Oil"
  expect headings_in("Operator  Bo\nSoil  loam\nDay Rain\n1    4.5\n2    0.5\n") == "Day|Rain"
}

test "but not if only some of its rows do" {
  rows = "{"North Farm  4.5\n".repeat(9)}Ames        4.6\n"
  expect headings_in("Station     Grain yield\n{rows}") == "Station|Grain yield"
}

expect headings_in("Plot,  Grain yield\n1,     4.5\n2,     4.6\n") == "Plot|Grain yield"
expect headings_in("Plot Grain yield\n1    4.5\n2    4.6\n") == ""

test "a row of units goes with the headings above it" {
  found = survey_of([
    ("a.txt", "Plot  Grain yield  N rate\n      t/ha         kg N/ha\n1     4.5          120\n"),
  ])
  expect found.layouts[0].columns.map(column => column.unit()?.shown else "")
    == ["", "t/ha", "kg N/ha"]
  expect export.render(found).contains(`"delimiter":"spaces"`)
}

test "a last line or a preamble with wide gaps doesn't change how such a table is read" {
  above = each("", "Operator  Bo\n", "Sown by hand  Bo\nYear  2005\n")
  beneath = each("", "Mean  4.5\n")
  (header, row) = each(("Line GY", "L1   4.5"), ("PH Line  GY", "84   L1 4.5"))
  expect headings_in("{above}{header}\n{"{row}\n".repeat(4)}{beneath}")
    == header.words().list().join("|")
}

// Word by word this has no header either, but it mustn't get a wrong one.
expect headings_in("Station  Ames\nYear  2005\nLine GY\n{"L1   4.5\n".repeat(4)}") != "Station|Ames"
