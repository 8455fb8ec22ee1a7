// Whole surveys of files that have more than one header, or a header that's hard to tell.
import ./fixtures { survey_of }
import ./report

const before = "plot,yld,oil\n1,4.5,40\n2,5.0,41\n"
const after = "plot,grain yield,oil\n1,4.6,40\n2,5.1,41\n"

// Whether yld is found to have become grain yield, in an archive that also has this text.
fn is_renamed_beside(text: Str) -> Bool {
  found = survey_of([("Ames/2004.csv", before), ("Ames/2005.csv", after), ("Boone/x.txt", text)])
  found.lineages.id("yld") == found.lineages.id("grain yield")
}

test "a short table keeps its header when the next table repeats a heading" {
  text = "plot,yld,grain yield\n1,4,5\n2,4,5\n3,4,5\n4,4,5\n\nplot,height\n1,80\n"
  expect survey_of([("a.csv", text)]).layouts[0].keys() == ["plot", "yld", "grain yield"]
  expect not is_renamed_beside(text)
}

test "a second table needs no blank line just above it" {
  between = each("", "\nYields\n", "\nYields,\n")
  text = "plot,oil\n1,40\n{between}plot,yield\n1,4\n2,5\n3,4\n4,5\n"
  expect survey_of([("a.csv", text[..])]).layouts[0].keys() == ["plot", "yield"]
}

// The first column, which the tables of one file often share.
table Label | title: Str | prefix: Str {
  plot      | "Plot"     | ""
  variety   | "Variety"  | "V"
  line      | "Line"     | "L"
}

type Trait = yld | mean | tkw | height

fn header_with(label: Label, traits: [Trait]) -> List<Text> {
  [copy label.title] + Set.of(traits).map(each_trait => "{each_trait.name}")
}

fn table_with(label: Label, traits: [Trait], rows: Int) -> Text {
  header = header_with(label, traits)
  lines = List.filled_by(rows, at => "{label.prefix}{at + 1}{",4.5".repeat(header.size - 1)}\n")
  "{header.join(",")}\n{lines.join("")}"
}

type Summaries = List<(Label, Trait)> where it.size <= 2
type RowCount = Int where 4 <= it <= 15

test "the largest of a file's tables decides its layout, and each header is remembered" (
  label: Label,
  rows: RowCount,
  above: Summaries,
  beneath: Summaries,
) {
  traits = [Trait.yld, :tkw].first_items(each(1, 2))
  summaries = (above + beneath).map(((own, measured)) => table_with(own, [measured], 1))
  texts = summaries[..above.size] + [table_with(label, traits, rows)] + summaries[above.size..]
  found = survey_of([("a.csv", texts.join(each("\n", "\nMore results\n"))[..])])

  expect found.layouts.map(layout => layout.columns.map(column => column.heading))
    == [header_with(label, traits)]
  for text in texts {
    keys = text.cut('\n').0.split(',').map(heading => heading.lower_ascii())
    expect found.files[0].headers.has(keys)
  }
}

test "a table's columns aren't a rename, even if its header is refused" {
  text = each(
    "plot,yld,grain yield,10,20\n1,4,5,1,2\n2,4,5,1,2\n",
    "variety,yld,grain yield,2004,2005\nApollo,4,5,1,2\nBrock,4,5,1,2\n",
    "plot,irrigated,yld,grain yield\n1,irrigated,4,5\n2,rainfed,4,5\n",
    "plot:,yld:,grain yield:\n1,4,5\n2,4,5\n",
    "<2mm,yld,grain yield\n1,4,5\n2,4,5\n",
  )
  expect not is_renamed_beside(text)
}

// A column that a table may have beside the two, with its cell in every row.
table Neighbor | heading: Str | cell: Str {
  plot         | "plot"       | "7"
  variety      | "variety"    | "Apollo"
  depth        | "10"         | "1.5"
  year         | "2004"       | "1.5"
  day          | "2004-08-01" | "1.5"
  hour         | "09:00"      | "1.5"
  echo         | "irrigated"  | "irrigated"
  colon        | "rep:"       | "2"
  sieve        | "<2mm"       | "40"
  blank        | ""           | "3"
}

table Surroundings | above: Str                     | beneath: Str {
  nothing          | ""                             | ""
  labels           | "Station: Boone\nYear: 2004\n" | "End of file\n"
  after_a_table    | "plot,oil\n1,40\n2,41\n\n"     | ""
  joined           | "plot,oil\n1,40\n2,41\n"       | "plot,oil\n1,40\n"
}

test "two columns of numbers in one table aren't a rename, whatever is around them" (
  left: List<Neighbor>,
  right: List<Neighbor>,
  surroundings: Surroundings,
  has_units: Bool,
  rows: RowCount,
) {
  header = left.map(it => it.heading) + ["yld", "grain yield"] + right.map(it => it.heading)
  units = left.map(_ => "") + ["t/ha", "t/ha"] + right.map(_ => "")
  cells = left.map(it => it.cell) + ["4.5", "4.6"] + right.map(it => it.cell)
  delimiter = each(",", "\t")
  unit_row = if has_units { "{units.join(delimiter)}\n" } else { "" }
  body = "{header.join(delimiter)}\n{unit_row}{"{cells.join(delimiter)}\n".repeat(rows)}"

  expect is_renamed_beside("{surroundings.above}{surroundings.beneath}")
  expect not is_renamed_beside("{surroundings.above}{body}{surroundings.beneath}")
}

test "a note that mentions two headings doesn't rule their rename out" {
  text = each(
    "We changed Cultivar to Variety last spring.\nAsk Bo.\n",
    "# Cultivar is now called Variety\nplot,ph\n1,6.5\n2,6.4\n",
  )
  seeds = "plot,cultivar,oil\n1,Apollo,40\n2,Brock,41\n3,Cadenza,41\n"
  found = survey_of([
    ("Ames/2004.csv", seeds),
    ("Ames/2005.csv", seeds.replace("cultivar", "variety")[..]),
    ("README.txt", text),
  ])

  expect found.renames.map(rename => (rename.from, rename.to)) == [("cultivar", "variety")]
}

table Word | text: Str {
  earlier  | "Yld"
  later    | "Grain_yield"
  verb     | "became"
  article  | "the"
}

expect not is_renamed_beside("Plot no  Yld  Grain_yield  Test weight\n1  4.5  4.6  60\n")

test "sentences never rule a rename out, and a table with spaces does" (
  sentences: List<(List<Word>, Bool)>,
  surroundings: Surroundings,
) {
  notes = sentences.map(((words, has_year)) => {
    "Note that {words.map(word => word.text).join(" ")} {if has_year { "in 2005" } else { "here" }}\n"
  })

  table = each("", "plot,ph\n1,6.5\n2,6.4\n", "plot ph\n1 6.5\n2 6.4\n")
  text = "{surroundings.above}{notes.join("")}{table}"
  expect is_renamed_beside(text)
  expect not is_renamed_beside("{text}\nplot Yld Grain_yield\n{each("", "t/ha t/ha\n")}1 4.5 4.6\n")
}

test "a file's smaller table makes no layout, but still rules out a rename" {
  found = survey_of([
    ("Ames/2005.csv", "Plot,Yld\n1,4.5\n2,4.6\n"),
    (
      "Ames/2006.csv",
      "Plot,Yld,Grain yield\n1,4.5,4.4\n\nMore results\nPlot,Height\n1,80\n2,82\n3,81\n4,79\n5,83\n",
    ),
    ("Ames/2007.csv", "Plot,Grain yield\n1,4.5\n2,4.6\n"),
  ])

  expect report.render(found, false) == """
    3 files: 3 in 3 layouts, 0 unassigned

    Family tree
    ===========
    L1 (2005)  Plot | Yld

    L2 (2006)  Plot | Height

    L3 (2007)  Plot | Grain yield

    Layouts
    =======
    L1  Plot | Yld
        Ames: 1 file, 2005
    L2  Plot | Height
        Ames: 1 file, 2006
    L3  Plot | Grain yield
        Ames: 1 file, 2007

    """
}
