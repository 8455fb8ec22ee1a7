// Whole surveys of measurements whose headings end as a date's does.
import ./fixtures { survey_of }
import ./report

test "a measurement at a date gets a warning, and the date itself doesn't" {
  found = survey_of([
    (
      "Ames/2005.csv",
      "Plot,Sowing date,Nitrate at sowing date,Biomass on harvest date\n,DOY,mmol,\n1,120,4.5,9100\n2,121,4.6,9300\n",
    ),
    (
      "Ames/2006.csv",
      "Plot,Sowing date,Nitrate at sowing date,Biomass on harvest date\n,day of year,µmol,\n1,118,4500,9.1\n2,119,4600,9.3\n",
    ),
  ])

  expect report.render(found, false) == """
    2 files: 2 in 1 layout, 0 unassigned

    Family tree
    ===========
    L1 (2005 to 2006)  Plot | Sowing date | Nitrate at sowing date | Biomass on harvest date

    Layouts
    =======
    L1  Plot | Sowing date | Nitrate at sowing date | Biomass on harvest date
        Ames: 2 files, 2005 to 2006

    Unit warnings
    =============
    W1  Nitrate at sowing date seems to have changed units
        labeled mmol, values near 4.6
            Ames: 1 file, 2005
        labeled µmol, values near 4600, 1000 times larger
            Ames: 1 file, 2006
    W2  Biomass on harvest date seems to have changed units
        values near 9300
            Ames: 1 file, 2005
        values near 9.3, 1000 times smaller, as if in t/ha rather than kg/ha
            Ames: 1 file, 2006

    Combining
    =========
    L1 (2 files): can be stacked on all columns
        but first settle the units of Nitrate at sowing date (W1)
        but first settle the units of Biomass on harvest date (W2)

    """
}
