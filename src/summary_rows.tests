// Whole surveys of tables whose station column ends in summaries.
import ./fixtures { survey_of }
import ./report

test "summary rows name no station" {
  found = survey_of([
    (
      "trials/2005.csv",
      "Station,Yield\nAmes,5.1\nMeander Creek,4.3\nSE Farm,4.7\nGrand mean,4.7\nLSD (0.05),0.3\nCV %,8\n",
    ),
    ("Boone/2008.csv", "Station,Yield\nTOTAL,4.9\nAverage,4.5\n"),
  ])

  expect report.render(found, false) == """
    2 files: 2 in 1 layout, 0 unassigned

    Family tree
    ===========
    L1 (2005 to 2008)  Station | Yield

    Layouts
    =======
    L1  Station | Yield
        Ames: 1 file, 2005
        Boone: 1 file, 2008
        Meander Creek: 1 file, 2005
        SE Farm: 1 file, 2005

    Combining
    =========
    L1 (2 files): can be stacked on all columns

    """
}
