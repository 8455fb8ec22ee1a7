// Rule 3 of NOTES.md: two columns of one table are never a rename, however hard its header is to
// find. renames.tests has the chains of renames, and skipping.tests and pairings.tests the
// decisions.
import ../fixtures {
  Encoding, file_of, new_trial, old_trial, renames_in, survey_of, survey_of_years, table_of,
}
import ../headings/marked { Heading, Marks }
import ../report
import ../survey
import ./drawn { FewRows, Field, Frame, Gap, lined_up }

table Rename   | earlier: Str | later: Str {
  yields       | "Yld"        | "Grain yield"
  temperatures | "Temp °C"    | "Air temp °C"
}

// Whether the rename is found in an archive that also has this file, which is tried both between
// the two tables at their station, and undated at another.
fn is_renamed_beside(bytes: [u8], rename: Rename = :yields, is_cut: Bool = false) -> Bool {
  found = survey.of([
    file_of("Plot,{rename.earlier},Oil\n1,4.5,40\n2,5.0,41\n", "Ames/2005.csv"),
    file_of(bytes, each("Ames/2006.txt", "Boone/x.txt"), is_cut),
    file_of("Plot,{rename.later},Oil\n1,4.6,40\n2,5.1,41\n", "Ames/2007.csv"),
  ])

  found.lineages.id(headings.key_of(rename.earlier))
    == found.lineages.id(headings.key_of(rename.later))
}

test "columns that any header has together aren't a rename, even if its file is unassigned" {
  witness = each(
    "yld,grain yield\n1,2\n",
    "Grain_Yield;YLD\n",
    "yld,grain yield\n1,2,3,4\n",
    "a,b\n1,2\nyld,grain yield\n3,4\n",
  )
  expect renames_in(survey_of([
    ("Ames/2004.csv", old_trial),
    ("Ames/2005.csv", new_trial),
    ("Boone/x.csv", witness),
  ])) == ["cultivar > variety"]
}

test "headings in two units aren't a rename if a table has both" {
  found = survey_of([
    ("Ames/2005.csv", "Plot,Yield,Test weight (lb/bu)\n1,4.9,59.5\n2,5.1,60.1\n3,5.3,60.8\n"),
    ("Ames/2008.csv", "Plot,Yield,Test weight (kg/hL)\n1,4.9,76.6\n2,5.1,77.3\n3,5.3,78.2\n"),
    (
      "Boone/2010.csv",
      "Plot,Yield,Test weight (lb/bu),Test weight (kg/hL)\n1,4.9,59.5,76.6\n2,5.1,60.1,77.3\n3,5.3,60.8,78.2\n",
    ),
  ])

  expect report.render(found, false) == """
    3 files: 3 in 3 layouts, 0 unassigned

    Family tree
    ===========
    L1 (2005)  Plot | Yield | Test weight (lb/bu)
    └─ L2 (2008)  added Test weight (kg/hL); removed Test weight (lb/bu)
       └─ L3 (2010)  added Test weight (lb/bu)

    Layouts
    =======
    L1  Plot | Yield | Test weight (lb/bu)
        Ames: 1 file, 2005
    L2  Plot | Yield | Test weight (kg/hL)
        Ames: 1 file, 2008
    L3  Plot | Yield | Test weight (lb/bu) | Test weight (kg/hL)
        Boone: 1 file, 2010

    Combining
    =========
    L1 + L2 + L3 (3 files): can be stacked on Plot, Yield

    """
}

test "a file's smaller table makes no layout, but still rules out a rename" {
  found = survey_of([
    ("Ames/2005.csv", "Plot,Yld\n1,4.5\n2,4.6\n"),
    (
      "Ames/2006.csv",
      "Plot,Yld,Grain yield\n1,4.5,4.4\n\nMore results\nPlot,Height\n1,80\n2,82\n3,81\n4,79\n5,83\n",
    ),
    ("Ames/2007.csv", "Plot,Grain yield\n1,4.5\n2,4.6\n"),
  ])

  expect report.render(found, false) == """
    3 files: 3 in 3 layouts, 0 unassigned

    Family tree
    ===========
    L1 (2005)  Plot | Yld

    L2 (2006)  Plot | Height

    L3 (2007)  Plot | Grain yield

    Layouts
    =======
    L1  Plot | Yld
        Ames: 1 file, 2005
    L2  Plot | Height
        Ames: 1 file, 2006
    L3  Plot | Grain yield
        Ames: 1 file, 2007

    """
}

test "a short table's columns aren't a rename when the next table repeats a heading" {
  text = "plot,yld,grain yield\n1,4,5\n2,4,5\n3,4,5\n4,4,5\n\nplot,height\n1,80\n"
  expect not is_renamed_beside(text)
}

// Headers that are hard to tell.

test "a table's columns aren't a rename, even if its header is refused" {
  text = each(
    "plot,yld,grain yield,10,20\n1,4,5,1,2\n2,4,5,1,2\n",
    "variety,yld,grain yield,2004,2005\nApollo,4,5,1,2\nBrock,4,5,1,2\n",
    "plot,irrigated,yld,grain yield\n1,irrigated,4,5\n2,rainfed,4,5\n",
    "plot:,yld:,grain yield:\n1,4,5\n2,4,5\n",
    "<2mm,yld,grain yield\n1,4,5\n2,4,5\n",
  )
  expect not is_renamed_beside(text)
}

// A column that a table may have beside the two, with its cell in every row.
table Neighbor | heading: Str | cell: Str {
  plot         | "plot"       | "7"
  variety      | "variety"    | "Apollo"
  depth        | "10"         | "1.5"
  year         | "2004"       | "1.5"
  day          | "2004-08-01" | "1.5"
  hour         | "09:00"      | "1.5"
  echo         | "irrigated"  | "irrigated"
  colon        | "rep:"       | "2"
  sieve        | "<2mm"       | "40"
  blank        | ""           | "3"
}

table Surroundings | above: Str                     | beneath: Str {
  nothing          | ""                             | ""
  labels           | "Station: Boone\nYear: 2004\n" | "End of file\n"
  after_a_table    | "plot,oil\n1,40\n2,41\n\n"     | ""
  joined           | "plot,oil\n1,40\n2,41\n"       | "plot,oil\n1,40\n"
}

type ManyRows = Int where 4 <= it <= 15

test "two columns of numbers in one table aren't a rename, whatever is around them" (
  left: List<Neighbor>,
  right: List<Neighbor>,
  surroundings: Surroundings,
  has_units: Bool,
  rows: ManyRows,
) {
  header = left.map(it => it.heading) + ["yld", "grain yield"] + right.map(it => it.heading)
  units = left.map(_ => "") + ["t/ha", "t/ha"] + right.map(_ => "")
  cells = left.map(it => it.cell) + ["4.5", "4.6"] + right.map(it => it.cell)
  delimiter = each(",", "\t")
  unit_row = if has_units { "{units.join(delimiter)}\n" } else { "" }
  body = "{header.join(delimiter)}\n{unit_row}{"{cells.join(delimiter)}\n".repeat(rows)}"

  expect is_renamed_beside("{surroundings.above}{surroundings.beneath}")
  expect not is_renamed_beside("{surroundings.above}{body}{surroundings.beneath}")
}

test "a note that mentions two headings doesn't rule their rename out" {
  text = each(
    "We changed Cultivar to Variety last spring.\nAsk Bo.\n",
    "# Cultivar is now called Variety\nplot,ph\n1,6.5\n2,6.4\n",
  )
  seeds = "plot,cultivar,oil\n1,Apollo,40\n2,Brock,41\n3,Cadenza,41\n"
  found = survey_of([
    ("Ames/2004.csv", seeds),
    ("Ames/2005.csv", seeds.replace("cultivar", "variety")[..]),
    ("README.txt", text),
  ])

  expect found.renames.map(rename => (rename.from, rename.to)) == [("cultivar", "variety")]
}

table Word | text: Str {
  earlier  | "Yld"
  later    | "Grain_yield"
  verb     | "became"
  article  | "the"
}

expect not is_renamed_beside("Plot no  Yld  Grain_yield  Test weight\n1  4.5  4.6  60\n")

test "sentences never rule a rename out, and a table with spaces does" (
  sentences: List<(List<Word>, Bool)>,
  surroundings: Surroundings,
) {
  notes = sentences.map(((words, has_year)) => {
    "Note that {words.map(word => word.text).join(" ")} {if has_year { "in 2005" } else { "here" }}\n"
  })

  table = each("", "plot,ph\n1,6.5\n2,6.4\n", "plot ph\n1 6.5\n2 6.4\n")
  text = "{surroundings.above}{notes.join("")}{table}"
  expect is_renamed_beside(text)
  expect not is_renamed_beside("{text}\nplot Yld Grain_yield\n{each("", "t/ha t/ha\n")}1 4.5 4.6\n")
}

// Headers with wide gaps.

test "a heading of two words between wide gaps is one column, and rules out a rename" {
  found = survey_of([
    ("Ames/2005.csv", "Date,Plot,Yld\n2005-07-10,1,4.5\n2005-07-11,2,4.6\n"),
    ("Ames/2006.txt", "Plot  Yld  Grain yield\n1     5.1  4.5\n2     5.2  4.6\n"),
    ("Ames/2007.csv", "Date,Plot,Grain yield\n2007-07-10,1,4.5\n2007-07-11,2,4.6\n"),
  ])

  expect report.render(found, false) == """
    3 files: 3 in 3 layouts, 0 unassigned

    Family tree
    ===========
    L1 (2005-07)  Date | Plot | Yld
    └─ L2 (2006)  added Grain yield; removed Date
       └─ L3 (2007-07)  added Date; removed Yld

    Layouts
    =======
    L1  Date | Plot | Yld
        Ames: 1 file, 2005-07
    L2  Plot | Yld | Grain yield
        Ames: 1 file, 2006
    L3  Date | Plot | Grain yield
        Ames: 1 file, 2007-07

    Combining
    =========
    L1 + L2 + L3 (3 files): can be stacked on Plot

    """
}

// What may stand in every row of a column, whether or not that lets the table be read.
table Filling | cell: Str {
  number      | "4.5"
  word        | "failed"
  two_words   | "not sown"
  blank       | ""
}

test "two columns with a wide gap between them aren't a rename, whatever is beside them" (
  others: List<(Field, Filling)>,
  rows: FewRows,
  gap: Gap,
  is_flush_right: Bool,
  frame: Frame,
) {
  header: List<Str> = ["Yld", "Grain yield"] + others.map(((field, _)) => field.heading)
  row: List<Str> = ["5.1", "4.5"] + others.map(((_, filling)) => filling.cell)
  table = lined_up([header] + List.filled(rows, row), gap, is_flush_right)

  expect is_renamed_beside("{frame.above}{frame.beneath}")
  expect not is_renamed_beside("{frame.above}{table}{frame.beneath}")
}

test "a header with wide gaps rules a rename out above words, or above values with narrow ones" {
  rows = each("high  good\nlow   poor\n", "5.1 4.5\n5.2 4.6\n")
  expect not is_renamed_beside("Yld  Grain yield\n{rows}")
}

expect is_renamed_beside("These were renamed:\n  Yld    Grain yield\nAsk Bo about it.\n")

// Headers with marks.

test "two columns of one table aren't a rename, whatever marks their headings carry" (
  heading: Heading,
  marks: Marks,
  place: u8,
) {
  delimiter = each(",", "   ")
  opening = each("", "#", "# ", "## ")
  both = "{opening}{heading.marked(marks, place)}{delimiter}{heading.later}\n5{delimiter}5\n"
  plain = "{each("", opening)}{heading.marked([], 0)}"
  found = survey_of_years([table_of(plain, "", 5), table_of(heading.later, "", 5), both])
  expect found.lineages.id(headings.key_of(plain))
    != found.lineages.id(headings.key_of(heading.later))
}

test "a # that begins a header may be part of its first heading, or may begin a comment" {
  delimiter = each(",", "\t", "  ")
  first = each("# heads", "heads")
  both = "# heads{delimiter}Heads counted\n450{delimiter}40\n460{delimiter}41\n"
  texts = [table_of(first, "", 45), table_of("Heads counted", "", 45)]
  expect survey_of_years(texts).renames.size == 1
  expect survey_of_years(texts + [both]).renames.is_empty()
}

// Files that are damaged beneath their headers.

test "a table that ends in zero bytes still rules out a rename" {
  found = survey_of([
    ("Ames/2005.csv", "Plot,Height,Yld\n1,80,4.9\n2,82,5.1\n3,84,5.3\n"),
    (
      "Ames/2006.csv",
      "Plot,Height,Yld,Grain yield\n1,80,4.9,4.9\n2,82,5.1,5.1\n3,84,5.3,5.3\n4,8\u{0}\u{0}\u{0}\u{0}\u{0}\u{0}\u{0}\u{0}",
    ),
    ("Ames/2008.csv", "Plot,Height,Grain yield\n1,80,4.9\n2,82,5.1\n3,84,5.3\n"),
  ])

  expect report.render(found, false) == """
    3 files: 2 in 2 layouts, 1 unassigned

    Family tree
    ===========
    L1 (2005)  Plot | Height | Yld
    └─ L2 (2008)  added Grain yield; removed Yld

    Layouts
    =======
    L1  Plot | Height | Yld
        Ames: 1 file, 2005
    L2  Plot | Height | Grain yield
        Ames: 1 file, 2008

    Combining
    =========
    L1 + L2 (2 files): can be stacked on Plot, Height

    Unassigned
    ==========
    Ames/2006.csv: not text, so perhaps compressed or a spreadsheet

    """
}

test "a table that ends in half of a character, or in unwritten bytes, rules out a rename" {
  ending: List<u8> = each([0xc2], [0xff, 0xff], [0xc2, 0], [0, 0xff])
  bytes = concat(["Day,Temp °C,Air temp °C\n1,19,19\n2,", ending])
  expect not is_renamed_beside(bytes, :temperatures)
}

test "the line that a zero byte cuts rules out nothing, and nor do those after it" {
  text =
    each("Day,Temp °C,Air temp °C\u{0}\n1,19,19\n", "\u{0}\nDay,Temp °C,Air temp °C\n1,19,19\n")
  expect is_renamed_beside(text, :temperatures)
}

table LineEnd | text: Str {
  unix        | "\n"
  windows     | "\r\n"
  mac         | "\r"
}

data Logged { encoding: Encoding, line_end: LineEnd, delimiter: Delimiter, is_second: Bool }

// Returns a table with both columns, and then `ending`.
fn Logged.bytes(self, ending: Str) -> List<u8> {
  above = if @is_second { "Day,Rain\n1,4\n2,5\n3,4\n\n" } else { "" }
  text = "{above}Day,Temp_°C,Air_temp_°C\n1,19,19\n{ending}"
  @encoding.bytes(text.replace(",", @delimiter.text).replace("\n", @line_end.text))
}

test "two columns of one table aren't a rename, whatever bytes come beneath them" (
  logged: Logged,
  damage: List<u8>,
  is_cut: Bool,
) {
  bytes = logged.bytes(each("", "2,2")) + damage + List.filled(each(0, 3), u8(0))
  expect not is_renamed_beside(bytes, :temperatures, is_cut)
}

test "a file with a zero is not text, and has the headers of its whole lines before that" (
  logged: Logged,
  rest: List<u8>,
  is_cut: Bool,
) {
  file = file_of(logged.bytes("\nPlot,Oil\u{0}") + rest, is_cut: is_cut)
  expect file.contents == :unassigned(:not_text)
  expect file.headers == file_of(logged.bytes("")).headers
}
