// Whole surveys of files that are damaged beneath their headers.
import ./fixtures { Encoding, file_of, survey_of }
import ./report
import ./rows { Delimiter }
import ./survey
import ./tables { File }

test "a table that ends in zero bytes still rules out a rename" {
  found = survey_of([
    ("Ames/2005.csv", "Plot,Height,Yld\n1,80,4.9\n2,82,5.1\n3,84,5.3\n"),
    (
      "Ames/2006.csv",
      "Plot,Height,Yld,Grain yield\n1,80,4.9,4.9\n2,82,5.1,5.1\n3,84,5.3,5.3\n4,8\u{0}\u{0}\u{0}\u{0}\u{0}\u{0}\u{0}\u{0}",
    ),
    ("Ames/2008.csv", "Plot,Height,Grain yield\n1,80,4.9\n2,82,5.1\n3,84,5.3\n"),
  ])

  expect report.render(found, false) == """
    3 files: 2 in 2 layouts, 1 unassigned

    Family tree
    ===========
    L1 (2005)  Plot | Height | Yld
    └─ L2 (2008)  added Grain yield; removed Yld

    Layouts
    =======
    L1  Plot | Height | Yld
        Ames: 1 file, 2005
    L2  Plot | Height | Grain yield
        Ames: 1 file, 2008

    Combining
    =========
    L1 + L2 (2 files): can be stacked on Plot, Height

    Unassigned
    ==========
    Ames/2006.csv: not text, so perhaps compressed or a spreadsheet

    """
}

// Whether Temp °C is found to have become Air temp °C, in an archive that also has this file.
fn is_renamed_beside(file: File) -> Bool {
  found = survey.of([
    file_of("Day,Rain,Temp °C\n1,4,19\n2,5,20\n", "Ames/2004.csv"),
    file_of("Day,Rain,Air temp °C\n1,4,19\n2,5,20\n", "Ames/2005.csv"),
    file,
  ])

  found.lineages.id("temp c") == found.lineages.id("air temp c")
}

test "so does one that ends in half of a character, or in bytes that were never written" {
  ending: List<u8> = each([0xc2], [0xff, 0xff], [0xc2, 0], [0, 0xff])
  bytes = concat(["Day,Temp °C,Air temp °C\n1,19,19\n2,", ending])
  expect not is_renamed_beside(file_of(bytes))
}

test "the line that a zero byte cuts rules out nothing, and nor do those after it" {
  text =
    each("Day,Temp °C,Air temp °C\u{0}\n1,19,19\n", "\u{0}\nDay,Temp °C,Air temp °C\n1,19,19\n")
  expect is_renamed_beside(file_of(text))
}

table LineEnd | text: Str {
  unix        | "\n"
  windows     | "\r\n"
  mac         | "\r"
}

data Logged { encoding: Encoding, line_end: LineEnd, delimiter: Delimiter, is_second: Bool }

// Returns a table with both columns, and then `ending`.
fn Logged.bytes(self, ending: Str) -> List<u8> {
  above = if @is_second { "Day,Rain\n1,4\n2,5\n3,4\n\n" } else { "" }
  text = "{above}Day,Temp_°C,Air_temp_°C\n1,19,19\n{ending}"
  @encoding.bytes(text.replace(",", @delimiter.text).replace("\n", @line_end.text))
}

test "two columns of one table aren't a rename, whatever bytes come beneath them" (
  logged: Logged,
  damage: List<u8>,
  is_cut: Bool,
) {
  bytes = logged.bytes(each("", "2,2")) + damage + List.filled(each(0, 3), u8(0))
  expect not is_renamed_beside(file_of(bytes, is_cut: is_cut))
}

test "a file with a zero is not text, and has the headers of its whole lines before that" (
  logged: Logged,
  rest: List<u8>,
  is_cut: Bool,
) {
  file = file_of(logged.bytes("\nPlot,Oil\u{0}") + rest, is_cut: is_cut)
  expect file.contents == :unassigned(:not_text)
  expect file.headers == file_of(logged.bytes("")).headers
}
