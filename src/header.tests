// Returns the headings of a text's table, with bars between them.
import ./fixtures { survey_of }
import ./header/choice { choose }
import ./header/drawn { Lookalike, Preamble, findings_in, header_of }
import ./report

test "the header is found beneath each preamble, with each delimiter" {
  delimiter = each(",", ";", "\t", "|", "   ")
  table = "date,plot,variety,yield\n2004-08-01,1,Apollo,4.5\n2004-08-01,2,Brock,NA\n2004-08-02,3,Apollo,5\n"
  footer = each("", "End of file\n", "\nChecked by Ann, Bo\n")
  text = each(Preamble.all).text + table.replace(",", delimiter) + footer
  expect header_of(text, each(false, true)) == "date|plot|variety|yield"
}

test "a table of two columns is told from a preamble of two" {
  expect header_of(
    each(Preamble.all).text + "date,rain\n2004-08-01,0\n2004-08-02,1.5\n2004-08-03,2\n"
  ) == "date|rain"
}

test "a table with no numbers" {
  expect header_of(
    each(
      "",
      "Seed list\n",
      "Seeds, by Ann, for Bo, at Ames\n",
      "Station,Ames\nYear,2004\n",
      "# a, b, c\n",
    ) + "name,origin,habit\nApollo,DE,winter\nBrock,UK,spring\n"
  ) == "name|origin|habit"
}

expect header_of("plot;yield, t;moisture, %\n1;4,5;12,3\n2;4,6;12,1\n")
  == "plot|yield, t|moisture, %"

expect header_of("when,ec,lai\n{each("", "yyyy-mm-dd")},dS/m,m2/m2\n2004-08-01,1,2\n")
  == "when|ec|lai"

expect header_of("# Ames\n# plot,yield\n1,4.5\n") == "plot|yield"
expect header_of("a,b,c\n# seen by Al, Bo, Cy\n1,2,3\na,b,c\n4,5,6\n") == "a|b|c"
expect header_of(",Soil,,Grain\nplot,n,p,protein\n1,2,3,4\n") == "plot|n|p|protein"
expect header_of("Trial,Wheat\nvariety,2004,2005,2006\nApollo,4,5,6\n") == "variety|2004|2005|2006"
expect header_of(",plot,yield\n1,7,4.5\n") == "|plot|yield"
expect header_of("plot,yield,notes\n1,4.5\n2,4.6\n") == "plot|yield|notes"
expect header_of("Ames\nplot,yield\n") == "plot|yield"

test "what isn't a table has no header" {
  text = each(
    "",
    "1,2,3\n4,5,6\n",
    "north,oats,4\nnorth,rye,5\n",
    "Dear Ann,\nHere are the files, at last.\nThe rest, I fear, are lost.\nYours, Bo\n",
    "Station,Ames\nLatitude,42.0\nOperator,Bo\nSoil,loam\n",
    "\{\"a\":\"x\",\"b\":\"y\"}\n\{\"a\":\"z\",\"b\":\"w\"}\n",
    "plot(x,y,z)\nf(a,1,2)\nf(b,3,4)\n",
    "To do\nsow,reap\n1,2\n\n{"More,prose here,and,here\nand on\n".repeat(20)}",
    "plot,yield\n1,2,3,4\n5,6,7,8\n",
  )
  expect header_of(text) is none
}

// The line may have been the last of a long preamble.
expect header_of("plot,yield", is_cut: true) is none

table Piece  | text: Str {
  word       | "a"
  other_word | "plot"
  unit       | "mm"
  number     | "1"
  comma      | ","
  space      | " "
  quote      | "\""
  comment    | "#"
  line_end   | "\n"
}

test "any text gives blocks of two columns or more" (pieces: List<Piece>) {
  text = pieces.map(piece => piece.text).join("") + "\nx,y\n"
  blocks = find(text).blocks
  _ = choose(blocks, false)
  expect blocks.all(block => block.headings().size >= 2)
}

// A comma in a heading doesn't make the header prose.
expect header_of("name;origin, if known\nApollo;DE\nBrock;UK\nCadenza;UK\n")
  == "name|origin, if known"

test "a heading may have an equals sign in its brackets" {
  found = survey_of([
    (
      "Ames/2005.csv",
      "Trial = Wheat, Sown = autumn, Design = blocks\nPlot,Lodging (1 = none),Yield (n = 4)\n1,1,4.1\n2,3,5.2\n3,1,4.4\n",
    ),
  ])

  expect report.render(found, false) == """
    1 file: 1 in 1 layout, 0 unassigned

    Family tree
    ===========
    L1 (2005)  Plot | Lodging (1 = none) | Yield (n = 4)

    Layouts
    =======
    L1  Plot | Lodging (1 = none) | Yield (n = 4)
        Ames: 1 file, 2005

    """
}

table Legend | heading: Str {
  round      | "Lodging (1 = none)"
  square     | "Lodging [1 = none]"
  tight      | "Lodging(1=none)"
  inside     | "Yield (n = 4) mean"
  nested     | "Yield (mean (n = 4))"
  long       | "Plant lodging score (1 = none)"
}

test "an equals sign in a heading's brackets changes nothing but the heading" (
  legend: Legend,
  preamble: Lookalike,
) {
  (delimiter, row) = each(
    (",", "Apollo,3,4.5\n"),
    (";", "Apollo,3,4.5\n"),
    ("\t", "Apollo,none,failed\n"),
    ("   ", "Apollo,3,4.5\n"),
  )

  table = "Variety,{legend.heading},Yield\n{row.repeat(5)}".replace(",", delimiter)
  (text, samples) = findings_in(preamble.text + table)
  expect text.contains("Variety | {legend.heading} | Yield\n")
  expect samples == findings_in(preamble.text + table.replace(" = ", " ").replace("=", " ")).1
}
