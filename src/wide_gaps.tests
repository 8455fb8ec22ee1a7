// Whole surveys of tables that are lined up with spaces, and have spaces inside their cells too.
import ./fixtures { survey_of }
import ./report

test "a heading of two words is one column if wide gaps separate the cells" {
  found = survey_of([
    ("Ames/2005.csv", "Date,Plot,Yld\n2005-07-10,1,4.5\n2005-07-11,2,4.6\n"),
    ("Ames/2006.txt", "Plot  Yld  Grain yield\n1     5.1  4.5\n2     5.2  4.6\n"),
    ("Ames/2007.csv", "Date,Plot,Grain yield\n2007-07-10,1,4.5\n2007-07-11,2,4.6\n"),
  ])

  expect report.render(found, false) == """
    3 files: 3 in 3 layouts, 0 unassigned

    Family tree
    ===========
    L1 (2005-07)  Date | Plot | Yld
    └─ L2 (2006)  added Grain yield; removed Date
       └─ L3 (2007-07)  added Date; removed Yld

    Layouts
    =======
    L1  Date | Plot | Yld
        Ames: 1 file, 2005-07
    L2  Plot | Yld | Grain yield
        Ames: 1 file, 2006
    L3  Date | Plot | Grain yield
        Ames: 1 file, 2007-07

    Combining
    =========
    L1 + L2 + L3 (3 files): can be stacked on Plot

    """
}
