import ../fixtures { survey_of }
import ../report
import ../survey { Survey }
import ./drawn { FewRows, Field, Frame, Gap, lined_up }

// Returns the lines of a table that has Yld and Grain yield among these fields.
fn cells_with(fields: [Field], rows: Int) -> List<List<Str>> {
  half = fields.size / 2
  List.filled_by(rows + 1, at => {
    own = fields.map(it => if at == 0 {
      it.heading
    } else if at % 2 == 1 {
      it.odd
    } else {
      it.even
    })

    both: List<Str> = if at == 0 { ["Yld", "Grain yield"] } else { ["5.1", "4.5"] }
    own[..half] + both + own[half..]
  })
}

// Surveys a text that comes between a table with Yld and one with Grain yield.
fn survey_around(text: Str) -> Survey {
  survey_of([
    ("Ames/2005.csv", "Date,Plot,Yld\n2005-07-10,1,4.5\n2005-07-11,2,4.6\n"),
    ("Ames/2006.txt", text),
    ("Ames/2007.csv", "Date,Plot,Grain yield\n2007-07-10,1,4.5\n2007-07-11,2,4.6\n"),
  ])
}

test "a table of numbers is reported the same with wide gaps as with tabs" (
  fields: List<Field>,
  rows: FewRows,
  gap: Gap,
  is_flush_right: Bool,
  frame: Frame,
) {
  lines = cells_with(Set.of(fields).keys(), rows)
  with_tabs = lines.map(cells => "{cells.join("\t")}\n").join("")
  found = survey_around("{frame.above}{lined_up(lines, gap, is_flush_right)}{frame.beneath}")
  expect found.layouts.any(layout => layout.columns.map(column => column.heading[..]) == lines[0])
  expect report.render(found, true)
    == report.render(survey_around("{frame.above}{with_tabs}{frame.beneath}"), true)
}

fn headings_in(text: Str) -> Text {
  found = survey_of([("a.txt", text)])
  found.layouts.flat_map(layout => layout.columns.map(column => column.heading)).join("|")
}

test "a table that lines up word by word is read so" {
  expect headings_in("Plot  Yld Oil\n1  5.1 40\n2  5.2 41\n") == "Plot|Yld|Oil"
  expect headings_in("Operator  Bo\nSoil  loam\nDay Rain\n1    4.5\n2    0.5\n") == "Day|Rain"
}

test "a table is read by its gaps if only some of its rows line up word by word" {
  rows = "{"North Farm  4.5\n".repeat(9)}Ames        4.6\n"
  expect headings_in("Station     Grain yield\n{rows}") == "Station|Grain yield"
}

expect headings_in("Plot,  Grain yield\n1,     4.5\n2,     4.6\n") == "Plot|Grain yield"
expect headings_in("Plot Grain yield\n1    4.5\n2    4.6\n") == ""

test "a last line or a preamble with wide gaps doesn't stop a table being read word by word" {
  above = each("", "Operator  Bo\n", "Sown by hand  Bo\nYear  2005\n")
  beneath = each("", "Mean  4.5\n")
  (header, row) = each(("Line GY", "L1   4.5"), ("PH Line  GY", "84   L1 4.5"))
  expect headings_in("{above}{header}\n{"{row}\n".repeat(4)}{beneath}")
    == header.words().list().join("|")
}

// Word by word this has no header either, but it mustn't get a wrong one.
expect headings_in("Station  Ames\nYear  2005\nLine GY\n{"L1   4.5\n".repeat(4)}") != "Station|Ames"
