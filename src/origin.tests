import ./archive { Head }
import ./fixtures { survey_of, table_in }
import ./report
import ./tables

fn when(text: Str, path: Str = "a.csv") -> Text {
  table_in(text, path).period?.text() else "undated"
}

test "the station comes from the preamble, a column or the folder" {
  rows = "station,plot,yield\nAmes,1,4\nBoone,2,5\nAmes,3,4\n"
  expect table_in("# Station: Clay, Iowa\n{rows}", "Dale/a.csv").stations == ["Clay"]
  expect table_in(rows, "Dale/a.csv").stations == ["Ames", "Boone"]
  expect table_in("plot,yield\n1,4\n", "2004/Dale/wheat/a.csv").stations == ["Dale"]
  expect table_in("plot,yield\n1,4\n", each("a.csv", "2004/a.csv")).stations.is_empty()

  by_folder = tables.examine("Dale/a.csv", Head { bytes: copy rows.bytes, is_cut: false }, true)
  expect by_folder.table()?.stations == ["Dale"]
}

test "the period comes from the rows, a label, the path or the title" {
  plain = "plot,yield\n1,2010\n"
  expect when("Year: 2001\nreleased,date\n1990-01-05,2004-03-01\n1991-01-05,2004-08-01\n")
    == "2004-03 to 2004-08"
  expect when("date,yield\n20040301,4\n") == "2004-03"
  expect when("year,yield\n2004,4\n2005,5\n") == "2004 to 2005"
  expect when("Station: Ames; Year: 2001\n{plain}", "2002/a.csv") == "2001"
  expect when("Date: March 3, 2001\n{plain}") == "2001-03"
  expect when("Trial of 1999\n{plain}", "2002/a_2003.csv") == "2003"
  expect when("Trial of 1999\n{plain}") == "1999"
  expect when("Elevation: 1950\n{plain}") == "undated"
}

test "the next label or heading isn't a station's name" {
  rows = "plot,yield\n1,4\n2,5\n3,4\n"
  preamble = each(
    "Station,Latitude,Longitude\nClay,42.0,-93.6\n\n",
    "# Columns: station, plot, yield\n",
    "Station:,,Operator:,Bo\n",
    "Station: NA\n",
  )

  expect table_in("{preamble}{rows}", "Dale/a.csv").stations == ["Dale"]
}

test "a label's value ends where the next label begins, and not at a time's colon" {
  rows = "plot,yield\n1,4\n"
  expect table_in("Station: Clay    Year: 2004\n{rows}").stations == ["Clay"]
  expect when("Station: Clay    Year: 2004\n{rows}") == "2004"
  expect when("Station: Clay Harvest year: 2004\n{rows}") == "2004"
  expect table_in("Note: Station name: Clay  Plot size: 9\n{rows}").stations == ["Clay"]
  expect when("Date: 12 March 2001 10:30\n{rows}") == "2001-03"
}

type StationName = blank | missing | one_word | two_words | with_state

fn StationName.text(self) -> Str {
  match self {
    :blank => ""
    :missing => "N/A"
    :one_word => "Clay"
    :two_words => "Wind River"
    :with_state => "Aberdeen ID"
  }
}

// What comes between a label and its value, and between that and the next label.
table Form | mark: Str | between: Str {
  lines    | ": "      | "\n"
  spaced   | ": "      | "    "
  run_on   | ": "      | " "
  equals   | " = "     | "; "
  cells    | ":,"      | ","
  tabs     | "\t"      | "\n"
}

table Remark | label: Str | value: Str {
  operator   | "Operator" | "Bo"
  unsigned   | "Checked"  | ""
  elevation  | "Height"   | "1950"
  started    | "Started"  | "10:30"
}

type Remarks = List<Remark> where it.size <= 2

test "a form gives the station and the date that were filled in, and no others" (
  name: StationName,
  has_date: Bool,
  form: Form,
  first: Remarks,
  second: Remarks,
) {
  pairs = first.map(remark => (remark.label, remark.value))
    + [("Station", name.text())]
    + second.map(remark => (remark.label, remark.value))
    + [("Date", if has_date { "12 March 2001 10:30" } else { "" })]
  preamble = pairs.map(((label, value)) => "{label}{form.mark}{value}").join(form.between)
  text = "{preamble}\n\nplot,yield,oil\n{"1,4,40\n".repeat(9)}"

  station = if name is :blank | :missing { "Dale" } else { name.text() }
  expect table_in(text, "Dale/2009.csv").stations == ["{station}"]
  expect when(text, "Dale/2009.csv") == if has_date { "2001-03" } else { "2009" }
}

test "a fertilizer or a plot's code isn't a table's date" {
  expect when("Year,Fertilizer,Yield\n2004,10-10-10,5\n2004,10-20-10,5\n2004,5-10-10,5\n") == "2004"
  expect when("Plot,Harvest date\n1-1-01,2014-08-01\n1-2-02,2014-08-01\n") == "2014-08"
}

// Each of these says that a table is from 2004.
table Source | path: Str  | preamble: Str  | heading: Str   | cell: Str {
  name       | "2004.csv" | ""             | "Oil"          | "40"
  label      | "a.csv"    | "Year: 2004\n" | "Oil"          | "40"
  year       | "2019.csv" | ""             | "Year"         | "2004"
  harvest    | "2019.csv" | ""             | "Harvest date" | "17-08-04"
  sampled    | "2019.csv" | ""             | "Sampled"      | "17/08/04"
  cut        | "2019.csv" | ""             | "Cut"          | "17-Aug-04"
}

type Part = Int where 0 <= it <= 32

test "a column of codes doesn't change a table's date" (source: Source, code: (Part, Part, Part)) {
  (a, b, c) = code
  row = "{a}-{b}-{c.zero_pad(2)},{source.cell},5\n"
  text = "{source.preamble}{each("Plot", "NPK")},{source.heading},Yield\n{row.repeat(3)}"
  expect when(text, source.path).starts_with("2004")
}

expect when("Sampled,Yield\n17-08-04,5\n") == "2004-08"

test "summary rows name no station" {
  found = survey_of([
    (
      "trials/2005.csv",
      "Station,Yield\nAmes,5.1\nMeander Creek,4.3\nSE Farm,4.7\nGrand mean,4.7\nLSD (0.05),0.3\nCV %,8\n",
    ),
    ("Boone/2008.csv", "Station,Yield\nTOTAL,4.9\nAverage,4.5\n"),
  ])

  expect report.render(found, false) == """
    2 files: 2 in 1 layout, 0 unassigned

    Family tree
    ===========
    L1 (2005 to 2008)  Station | Yield

    Layouts
    =======
    L1  Station | Yield
        Ames: 1 file, 2005
        Boone: 1 file, 2008
        Meander Creek: 1 file, 2005
        SE Farm: 1 file, 2005

    Combining
    =========
    L1 (2 files): can be stacked on all columns

    """
}

type Statistic = mean | average | total | lsd | cv
type Casing = lower | upper | capitalized

table Wording | before: Str | after: Str {
  alone       | ""          | ""
  grand       | "Grand "    | ""
  level       | ""          | " (0.05)"
  percent     | ""          | "%"
  run_on      | "site_"     | "_2005"
  footnote    | ""          | "†"
  spread      | ""          | "±SE"
}

// Some of these have a statistic inside a longer word.
table Place | text: Str {
  ames      | "Ames"
  meander   | "Meander Creek"
  cvetkovo  | "Cvetkovo"
  code      | "CV2"
  accented  | "Totalán"
}

type Cell = station(Place) | summary(Statistic, Casing, Wording)

fn Cell.text(self) -> Text {
  match self {
    :station(place) => place.text
    :summary(statistic, casing, wording) => {
      name = statistic.name
      word = match casing {
        :lower => "{name}"
        :upper => name.upper_ascii()
        :capitalized => "{name[..1].upper_ascii()}{name[1..]}"
      }

      "{wording.before}{word}{wording.after}"
    }
  }
}

type Cells = List<Cell> where it.size >= 1

test "a table's stations are the places in its column, or else its folder" (cells: Cells) {
  rows = cells.map(cell => "{cell.text()},4.5\n").join("")
  found = survey_of([("Dale/2005.csv", "Station,Yield\n{rows}"[..])])
  places = Set.of(cells.filter(cell => cell is :station(_)).map(cell => cell.text())).keys()
  expect found.files[0].table()?.stations == if places.is_empty() { ["Dale"] } else { places }
}
