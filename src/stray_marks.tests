// Whole surveys of tables with byte-order marks in them, or with marks in their headings.
import ./fixtures { survey_of }
import ./report

test "a byte-order mark beneath a note is no part of a heading" {
  found = survey_of([
    ("Ames/2005.csv", "Date,Plot,Yld\n2005-07-10,1,4.5\n2005-07-11,2,4.6\n"),
    ("Ames/2006.csv", "# Checked\n\u{feff}Yld,Grain yield\n5.1,4.5\n5.2,4.6\n"),
    ("Ames/2007.csv", "Date,Plot,Grain yield\n2007-07-10,1,4.5\n2007-07-11,2,4.6\n"),
    (
      "Ames/2008.csv",
      "# Checked\n\u{feff}\"Date\",\"Plot\",\"Grain yield\"\n2008-07-10,1,4.4\n2008-07-11,2,4.7\n",
    ),
  ])

  expect report.render(found, false) == """
    4 files: 4 in 3 layouts, 0 unassigned

    Family tree
    ===========
    L1 (2005-07)  Date | Plot | Yld

    L2 (2006)  Yld | Grain yield

    L3 (2007-07 to 2008-07)  Date | Plot | Grain yield

    Layouts
    =======
    L1  Date | Plot | Yld
        Ames: 1 file, 2005-07
    L2  Yld | Grain yield
        Ames: 1 file, 2006
    L3  Date | Plot | Grain yield
        Ames: 2 files, 2007-07 to 2008-07

    Combining
    =========
    L3 (2 files): can be stacked on all columns

    """
}

test "a heading with a footnote's mark is the same column, shown as it's spelled" {
  found = survey_of([
    ("Ames/2005.csv", "Date,Plot,Yld\n2005-07-10,1,4.5\n2005-07-11,2,4.6\n"),
    ("Ames/2006.csv", "Date,Plot,Yld*,Grain yield\n2006-07-10,1,5.1,4.5\n2006-07-11,2,5.2,4.6\n"),
    ("Ames/2007.csv", "Date,Plot,Grain yield\n2007-07-10,1,4.5\n2007-07-11,2,4.6\n"),
    ("Ames/2008.csv", "Date,Plot,Grain yield†\n2008-07-10,1,4.4\n2008-07-11,2,4.7\n"),
  ])

  expect report.render(found, false) == """
    4 files: 4 in 3 layouts, 0 unassigned

    Family tree
    ===========
    L1 (2005-07)  Date | Plot | Yld
    └─ L2 (2006-07)  added Grain yield
       └─ L3 (2007-07 to 2008-07)  removed Yld*

    Layouts
    =======
    L1  Date | Plot | Yld
        Ames: 1 file, 2005-07
    L2  Date | Plot | Yld* | Grain yield
        Ames: 1 file, 2006-07
    L3  Date | Plot | Grain yield
        Ames: 2 files, 2007-07 to 2008-07

    Combining
    =========
    L3 (2 files): can be stacked on all columns
    L1 + L2 + L3 (4 files): can be stacked on Date, Plot

    """
}
