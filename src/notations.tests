import ./fixtures { cells_in, survey_of }
import ./report

test "a column has one decimal mark" {
  expect Notation.plain.numbers_in(cells_in(["1,250", "980"])) == [1250.0, 980.0]
  expect Notation.mixed.numbers_in(cells_in(["1,250", "980"])) == [1.25, 980.0]
  expect Notation.plain.numbers_in(cells_in(["1,250", "4,5"])) == [1.25, 4.5]
  expect Notation.mixed.numbers_in(cells_in(["1.250", "4.500"])) == [1.25, 4.5]
}

expect Notation.plain.numbers_in(cells_in(["-9999", "3", "NA", "-99.9"])) == [3.0]

test "1.234.567 is a number between semicolons, unless the table has a decimal point" {
  (neighbor, kind) = each(("12,5", Kind.number), ("12.5", Kind.word))
  found = survey_of([("a.csv", "Oil;Seeds\n{neighbor};1.234.567\n"[..])])
  expect found.layouts[0].columns[1].sample.kind == kind
}

test "with semicolons, 4.500 is 4500" {
  found = survey_of([
    (
      "Ames/2005.csv",
      "Date;Plot;Yield\n15.07.2005;1;4.500\n15.07.2005;2;4.600\n15.07.2005;3;980\n",
    ),
    ("Ames/2006.csv", "Date;Plot;Yield\n15.07.2006;1;4500\n15.07.2006;2;4600\n15.07.2006;3;980\n"),
    ("Ames/2007.csv", "Date;Plot;Yield\n15.07.2007;1;4,5\n15.07.2007;2;4,6\n15.07.2007;3;0,98\n"),
  ])

  expect report.render(found, false) == """
    3 files: 3 in 1 layout, 0 unassigned

    Family tree
    ===========
    L1 (2005-07 to 2007-07)  Date | Plot | Yield

    Layouts
    =======
    L1  Date | Plot | Yield
        Ames: 3 files, 2005-07 to 2007-07

    Unit warnings
    =============
    W1  Yield seems to have changed units
        values near 4500
            Ames: 2 files, 2005-07 to 2006-07
        values near 4.5, 1000 times smaller, as if in t/ha rather than kg/ha
            Ames: 1 file, 2007-07

    Combining
    =========
    L1 (3 files): can be stacked on all columns
        but first settle the units of Yield (W1)

    """
}

test "4.500 is four and a half in a table that has a decimal point, even with semicolons" {
  found = survey_of([
    ("Ames/2005.csv", "Date;Plot;Yield;Moisture\n15.07.2005;1;4.500;12.5\n15.07.2005;2;4.600;13\n"),
    (
      "Ames/2006.csv",
      "Date;Plot;Yield;Moisture\n15.07.2006;1;4.500;12\n15.07.2006;2;4.600;13\n15.07.2006;3;0.980;14\n",
    ),
    ("Ames/2007.csv", "Date;Plot;Yield;Moisture\n15.07.2007;1;4,5;12,5\n15.07.2007;2;4,6;13\n"),
  ])

  expect report.render(found, false) == """
    3 files: 3 in 1 layout, 0 unassigned

    Family tree
    ===========
    L1 (2005-07 to 2007-07)  Date | Plot | Yield | Moisture

    Layouts
    =======
    L1  Date | Plot | Yield | Moisture
        Ames: 3 files, 2005-07 to 2007-07

    Combining
    =========
    L1 (3 files): can be stacked on all columns

    """
}

// Writes a number with its thousands marked, as 1.234.567 or 1,234,567.
fn grouped(number: Int, mark: Str) -> Text { number.with_commas().replace(",", mark) }

// Returns the lowest, middle and highest of the numbers that are read in a table's last column.
fn read_in(lines: [List<Text>], delimiter: Str) -> List<F64> {
  found = survey_of([("a.csv", lines.map(cells => "{cells.join(delimiter)}\n").join("")[..])])
  spread = found.layouts[0].columns.last()?.sample.spread else return []
  [spread.low, spread.middle, spread.high]
}

// Returns a table with these cells in its last column, and `neighbor` in one of its rows.
fn lines_with(cells: [Text], neighbor: Str, row: Int) -> List<List<Text>> {
  header: List<Text> = ["Variety", "Mystery", "Seeds"]
  [header] + List.filled_by(cells.size, at => {
    ["V{at}", if at == row { "{neighbor}" } else { "NA" }, copy cells[at]]
  })
}

// With a cell such as these in it, a table may still mark its thousands with points.
table Harmless | cell: Str {
  missing      | "."
  whole        | "12"
  comma        | "12,5"
  both         | "1.234,5"
  thousands    | "-12.500"
  day          | "15.07.2005"
  word         | "n.d."
}

// With one of these, it doesn't.
table Decimal | cell: Str {
  short       | "12.5"
  long        | "1.2345"
  zero        | "0.980"
  negative    | "-0.980"
  bare        | ".980"
  large       | "1013.250"
  both        | "1,234.500"
  exponent    | "1.5e3"
  limit       | "<0.050"
  missing     | "-99.9"
}

type Digits = Int where 1 <= it <= 999
type Group = Int where 0 <= it <= 999
type Row = Int where 0 <= it <= 2

// A whole number of up to nine digits.
data Count { first: Digits, second: Group?, third: Group? }

fn Count.value(self) -> Int {
  var value: Int = @first
  for group in [@second, @third].filter_map(group => group) { value = 1000 * value + group }
  value
}

test "whole numbers are read back, with points and semicolons or with commas and tabs" (
  counts: (Count, Count, Count),
  neighbor: Harmless,
  row: Row,
) {
  numbers = [counts.0, counts.1, counts.2].map(count => count.value())
  (mark, delimiter) = each((".", ";"), (",", "\t"))
  ending = each("", if mark == "." { ",0" } else { ".0" })
  cells = numbers.map(number => grouped(number, mark) + ending)
  expect read_in(lines_with(cells, neighbor.cell, row), delimiter)
    == numbers.sorted().map(number => F64(number))
}

test "three decimals are read back beside any other decimal point, or with no semicolons" (
  parts: ((Digits, Group), (Digits, Group), (Digits, Group)),
  decimal: Decimal,
  harmless: Harmless,
  row: Row,
) {
  thousandths = [parts.0, parts.1, parts.2].map(((whole, part)) => 1000 * whole + part)
  cells = thousandths.map(number => grouped(number, "."))
  (neighbor, delimiter) = each((decimal.cell, ";"), (harmless.cell, "\t"), (harmless.cell, "|"))
  expect read_in(lines_with(cells, neighbor, row), delimiter)
    == thousandths.sorted().map(number => F64(number) / 1000.0)
}
