import ./export
import ./fixtures { Encoding, file_of, survey_of }
import ./report
import ./survey

test "a byte-order mark beneath a note is no part of a heading" {
  found = survey_of([
    ("Ames/2005.csv", "Date,Plot,Yld\n2005-07-10,1,4.5\n2005-07-11,2,4.6\n"),
    ("Ames/2006.csv", "# Checked\n\u{feff}Yld,Grain yield\n5.1,4.5\n5.2,4.6\n"),
    ("Ames/2007.csv", "Date,Plot,Grain yield\n2007-07-10,1,4.5\n2007-07-11,2,4.6\n"),
    (
      "Ames/2008.csv",
      "# Checked\n\u{feff}\"Date\",\"Plot\",\"Grain yield\"\n2008-07-10,1,4.4\n2008-07-11,2,4.7\n",
    ),
  ])

  expect report.render(found, false) == """
    4 files: 4 in 3 layouts, 0 unassigned

    Family tree
    ===========
    L1 (2005-07)  Date | Plot | Yld

    L2 (2006)  Yld | Grain yield

    L3 (2007-07 to 2008-07)  Date | Plot | Grain yield

    Layouts
    =======
    L1  Date | Plot | Yld
        Ames: 1 file, 2005-07
    L2  Yld | Grain yield
        Ames: 1 file, 2006
    L3  Date | Plot | Grain yield
        Ames: 2 files, 2007-07 to 2008-07

    Combining
    =========
    L3 (2 files): can be stacked on all columns

    """
}

fn report_of(bytes: [u8]) -> Text {
  found = survey.of([file_of(bytes, "Dale/a.csv")])
  report.render(found, true) + export.render(found)
}

const logged =
  "# Station: Å\r\n\"Date\",Temp °C,Yld\r\n,,t/ha\r\n2006-07-10,19,4.5\r\n2006-08-11,20,4.6\r\n"

test "byte-order marks change no report, wherever they stand" (
  places: List<u8>,
  encoding: Encoding,
) {
  var marked = ""
  for at, char in logged.char_list() {
    marked.add("\u{feff}".repeat(places.count(place => Int(place) % logged.char_count() == at)))
    marked.push_char(char)
  }

  expect report_of(encoding.bytes(marked)) == report_of(encoding.bytes(logged))
}
