import ../fixtures { survey_of }
import ../report
import ./drawn { Lookalike, findings_in }

test "a row may have a remark beneath a blank heading" {
  found = survey_of([
    (
      "Trials/2005.csv",
      "Station,Ames,,\nDate,Plot,Yield,\n2005-07-01,1,4500,hail\n2005-07-01,2,4600,ok\n2005-08-01,3,4600,wet\n",
    ),
    (
      "Trials/2006.csv",
      "Station,Ames,,\nDate,Plot,Yield,\n2006-07-01,1,4400,\n2006-07-01,2,4700,hail\n2006-07-01,3,4600,\n",
    ),
  ])

  expect report.render(found, false) == """
    2 files: 2 in 1 layout, 0 unassigned

    Family tree
    ===========
    L1 (2005-07 to 2006-07)  Date | Plot | Yield

    Layouts
    =======
    L1  Date | Plot | Yield
        Ames: 2 files, 2005-07 to 2006-07

    Combining
    =========
    L1 (2 files): can be stacked on all columns

    """
}

// A table's header, with its row of units if it has one, a row of it, and one with no values.
table Kept   | top: Str                          | row: Str            | lost: Str {
  dated      | "Date,Plot,Yield"                 | "2005-07-01,1,4500" | "NA,border,NA"
  two_wide   | "Variety,Yield"                   | "Apollo,4.5"        | "Brock,failed"
  labeled    | "Plot,Wind,Yield\nno.,knots,t/ha" | "1,5,4.5"           | "border,NA,NA"
  unfamiliar | "Line,Loc,GY,PH"                  | "L1,north,4.5,80"   | "L2,south,NA,NA"
  wordy      | "Variety,Crop,Origin"             | "Apollo,wheat,DE"   | "Brock,oats,UK"
}

table Remark | text: Str {
  blank      | ""
  word       | "hail"
  familiar   | "wind damage"
  bracketed  | "(resown)"
}

type Remarks = List<(Remark, Bool)> where 1 <= it.size <= 6

test "remarks beneath blank headings change nothing that's found" (
  kept: Kept,
  remarks: Remarks,
  beside_units: Remark,
  preamble: Lookalike,
) {
  (header, units) = kept.top.cut('\n')
  blanks = each(1..header.count(",") + 1)
  var plain = "{kept.top}\n", remarked = "{header}{",".repeat(blanks)}\n"
  if units is some(row) {
    remarked.add("{row}{",".repeat(blanks)}{beside_units.text}\n")
  }

  for (remark, is_lost) in remarks + List.filled(7, (remarks[0].0, false)) {
    row = if is_lost { kept.lost } else { kept.row }
    plain.add("{row}\n")
    remarked.add("{row}{",".repeat(blanks)}{remark.text}\n")
  }

  expect findings_in(remarked) == findings_in(plain)

  // Even with no remarks, a header can lose out to a preamble that's as wide, as README.md says.
  expected = findings_in(preamble.text + plain)
  if expected.0.contains("L1  {header.replace(",", " | ")}\n") {
    expect findings_in(preamble.text + remarked) == expected
  }
}

// The last heading of each is above words, as a blank one may be above remarks.
table Headed | header: Str             | row: Str {
  familiar   | "Variety,Yield,Notes"   | "Apollo,4.5,hail"
  unfamiliar | "Line,GY,Origin"        | "L1,4.5,DE"
  four_wide  | "Line,GY,PH,Origin"     | "L1,4.5,80,DE"
  five_wide  | "Line,DTH,GY,PH,Origin" | "L1,100,4.5,80,DE"
  numbered   | ",GY,PH"                | "1,4.5,80"
}

test "a preamble that's padded with blanks is no header" (headed: Headed, preamble: Lookalike) {
  width = headed.header.count(",") + 1
  lines = preamble.text.lines().map(line => line.trim_end_chars(","))
  if lines.any(line => line.count(",") + 1 >= width) { return }

  above = lines.map(line => "{line}{",".repeat(width - line.count(",") - 1)}\n").join("")
  found = survey_of([("a.csv", "{above}{headed.header}\n{"{headed.row}\n".repeat(4)}"[..])])
  expect found.layouts.map(layout => layout.columns.map(column => column.heading).join(","))
    == ["{headed.header}"]
}

test "a padded preamble is no header even if its next line has something in its last cell" {
  found = survey_of([
    ("a.csv", "Operator,Bo,\nPosition,42,93\nVariety,Yield,\nApollo,4.5,\nBrock,4.6,\n"),
  ])
  expect found.layouts.map(layout => layout.keys()) == [["variety", "yield"]]
}

test "rows don't line up beyond the blank headings, or beneath as many as are named" {
  text =
    each("Plot,Yield,\n1,4.5,hail,wind\n2,4.6,ok,dry\n", "Plot,Yield,,\n1,4.5,hail\n2,4.6,ok\n")
  expect survey_of([("a.csv", text)]).layouts.is_empty()
}
