// Whole surveys of numbers whose points may mark thousands.
import ./fixtures { survey_of }
import ./report

test "with semicolons, 4.500 is 4500" {
  found = survey_of([
    (
      "Ames/2005.csv",
      "Date;Plot;Yield\n15.07.2005;1;4.500\n15.07.2005;2;4.600\n15.07.2005;3;980\n",
    ),
    ("Ames/2006.csv", "Date;Plot;Yield\n15.07.2006;1;4500\n15.07.2006;2;4600\n15.07.2006;3;980\n"),
    ("Ames/2007.csv", "Date;Plot;Yield\n15.07.2007;1;4,5\n15.07.2007;2;4,6\n15.07.2007;3;0,98\n"),
  ])

  expect report.render(found, false) == """
    3 files: 3 in 1 layout, 0 unassigned

    Family tree
    ===========
    L1 (2005-07 to 2007-07)  Date | Plot | Yield

    Layouts
    =======
    L1  Date | Plot | Yield
        Ames: 3 files, 2005-07 to 2007-07

    Unit warnings
    =============
    W1  Yield seems to have changed units
        values near 4500
            Ames: 2 files, 2005-07 to 2006-07
        values near 4.5, 1000 times smaller, as if in t/ha rather than kg/ha
            Ames: 1 file, 2007-07

    Combining
    =========
    L1 (3 files): can be stacked on all columns
        but first settle the units of Yield (W1)

    """
}

test "but not in a table that has a decimal point" {
  found = survey_of([
    ("Ames/2005.csv", "Date;Plot;Yield;Moisture\n15.07.2005;1;4.500;12.5\n15.07.2005;2;4.600;13\n"),
    (
      "Ames/2006.csv",
      "Date;Plot;Yield;Moisture\n15.07.2006;1;4.500;12\n15.07.2006;2;4.600;13\n15.07.2006;3;0.980;14\n",
    ),
    ("Ames/2007.csv", "Date;Plot;Yield;Moisture\n15.07.2007;1;4,5;12,5\n15.07.2007;2;4,6;13\n"),
  ])

  expect report.render(found, false) == """
    3 files: 3 in 1 layout, 0 unassigned

    Family tree
    ===========
    L1 (2005-07 to 2007-07)  Date | Plot | Yield | Moisture

    Layouts
    =======
    L1  Date | Plot | Yield | Moisture
        Ames: 3 files, 2005-07 to 2007-07

    Combining
    =========
    L1 (3 files): can be stacked on all columns

    """
}
