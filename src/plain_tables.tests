// Whole surveys of tables with an equals sign in a heading, or with remarks under no heading.
import ./fixtures { survey_of }
import ./report

test "a heading may have an equals sign in its brackets" {
  found = survey_of([
    (
      "Ames/2005.csv",
      "Trial = Wheat, Sown = autumn, Design = blocks\nPlot,Lodging (1 = none),Yield (n = 4)\n1,1,4.1\n2,3,5.2\n3,1,4.4\n",
    ),
  ])

  expect report.render(found, false) == """
    1 file: 1 in 1 layout, 0 unassigned

    Family tree
    ===========
    L1 (2005)  Plot | Lodging (1 = none) | Yield (n = 4)

    Layouts
    =======
    L1  Plot | Lodging (1 = none) | Yield (n = 4)
        Ames: 1 file, 2005

    """
}

test "a row may have a remark beneath a blank heading" {
  found = survey_of([
    (
      "Trials/2005.csv",
      "Station,Ames,,\nDate,Plot,Yield,\n2005-07-01,1,4500,hail\n2005-07-01,2,4600,ok\n2005-08-01,3,4600,wet\n",
    ),
    (
      "Trials/2006.csv",
      "Station,Ames,,\nDate,Plot,Yield,\n2006-07-01,1,4400,\n2006-07-01,2,4700,hail\n2006-07-01,3,4600,\n",
    ),
  ])

  expect report.render(found, false) == """
    2 files: 2 in 1 layout, 0 unassigned

    Family tree
    ===========
    L1 (2005-07 to 2006-07)  Date | Plot | Yield

    Layouts
    =======
    L1  Date | Plot | Yield
        Ames: 2 files, 2005-07 to 2006-07

    Combining
    =========
    L1 (2 files): can be stacked on all columns

    """
}
