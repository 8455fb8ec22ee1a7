// Whole surveys of loggers' exports, whose headings end in serial numbers.
import ./fixtures { survey_of }
import ./report

test "a serial number doesn't hide a change of units" {
  found = survey_of([
    (
      "Ames/2005.csv",
      "#,\"Temp, °F (LGR S/N: 1001)\",\"RH, % (LGR S/N: 1001)\"\n1,66.2,60.5\n2,68.0,61.5\n3,69.8,62.5\n",
    ),
    (
      "Ames/2008.csv",
      "#,\"Temp, °C (LGR S/N: 1001)\",\"RH, % (LGR S/N: 1001)\"\n1,19.0,60.5\n2,20.0,61.5\n3,21.0,62.5\n",
    ),
  ])

  expect report.render(found, false) == """
    2 files: 2 in 2 layouts, 0 unassigned

    Family tree
    ===========
    L1 (2005)  # | Temp, °F (LGR S/N: 1001) | RH, % (LGR S/N: 1001)
    └─ L2 (2008)  renamed Temp, °F (LGR S/N: 1001) → Temp, °C (LGR S/N: 1001)

    Layouts
    =======
    L1  # | Temp, °F (LGR S/N: 1001) | RH, % (LGR S/N: 1001)
        Ames: 1 file, 2005
    L2  # | Temp, °C (LGR S/N: 1001) | RH, % (LGR S/N: 1001)
        Ames: 1 file, 2008

    Apparent renames
    ================
    Temp, °F (LGR S/N: 1001) → Temp, °C (LGR S/N: 1001) (likely, L1 to L2)
        the same name but for its unit or spacing, values that match after a change of units, the same place in the header, one ends before the other begins

    Unit warnings
    =============
    W1  Temp, °F (LGR S/N: 1001) / Temp, °C (LGR S/N: 1001) seems to have changed units
        labeled °F, values near 68
            Ames: 1 file, 2005
        labeled °C, values near 20, as if in °C rather than °F
            Ames: 1 file, 2008

    Combining
    =========
    L1 + L2 (2 files): can be stacked on all columns
        but first settle the units of Temp, °F (LGR S/N: 1001) / Temp, °C (LGR S/N: 1001) (W1)

    """
}

test "a new logger is a rename, with no warning" {
  found = survey_of([
    (
      "Ames/2005.csv",
      "#,\"Temp, °F (LGR S/N: 1001)\",\"RH, % (LGR S/N: 1001)\"\n1,66.2,60.5\n2,68.0,61.5\n3,69.8,62.5\n",
    ),
    (
      "Ames/2008.csv",
      "#,\"Temp, °F (LGR S/N: 2002)\",\"RH, % (LGR S/N: 2002)\"\n1,66.2,60.5\n2,68.0,61.5\n3,69.8,62.5\n",
    ),
  ])

  expect report.render(found, false) == """
    2 files: 2 in 2 layouts, 0 unassigned

    Family tree
    ===========
    L1 (2005)  # | Temp, °F (LGR S/N: 1001) | RH, % (LGR S/N: 1001)
    └─ L2 (2008)  renamed Temp, °F (LGR S/N: 1001) → Temp, °F (LGR S/N: 2002); renamed RH, % (LGR S/N: 1001) → RH, % (LGR S/N: 2002)

    Layouts
    =======
    L1  # | Temp, °F (LGR S/N: 1001) | RH, % (LGR S/N: 1001)
        Ames: 1 file, 2005
    L2  # | Temp, °F (LGR S/N: 2002) | RH, % (LGR S/N: 2002)
        Ames: 1 file, 2008

    Apparent renames
    ================
    Temp, °F (LGR S/N: 1001) → Temp, °F (LGR S/N: 2002) (likely, L1 to L2)
        the same name but for its unit or spacing, similar values, the same place in the header, one ends before the other begins
    RH, % (LGR S/N: 1001) → RH, % (LGR S/N: 2002) (likely, L1 to L2)
        the same name but for its unit or spacing, similar values, the same place in the header, one ends before the other begins

    Combining
    =========
    L1 + L2 (2 files): can be stacked on all columns

    """
}

test "a new logger brings a warning only where its unit is new" {
  found = survey_of([
    (
      "Ames/2005.csv",
      "#,\"Temp, °F (LGR S/N: 1001)\",\"RH, % (LGR S/N: 1001)\"\n1,66.2,60.5\n2,68.0,61.5\n3,69.8,62.5\n",
    ),
    (
      "Ames/2008.csv",
      "#,\"Temp, °C (LGR S/N: 2002)\",\"RH, % (LGR S/N: 2002)\"\n1,19.0,60.5\n2,20.0,61.5\n3,21.0,62.5\n",
    ),
  ])

  expect report.render(found, false) == """
    2 files: 2 in 2 layouts, 0 unassigned

    Family tree
    ===========
    L1 (2005)  # | Temp, °F (LGR S/N: 1001) | RH, % (LGR S/N: 1001)
    └─ L2 (2008)  renamed Temp, °F (LGR S/N: 1001) → Temp, °C (LGR S/N: 2002); renamed RH, % (LGR S/N: 1001) → RH, % (LGR S/N: 2002)

    Layouts
    =======
    L1  # | Temp, °F (LGR S/N: 1001) | RH, % (LGR S/N: 1001)
        Ames: 1 file, 2005
    L2  # | Temp, °C (LGR S/N: 2002) | RH, % (LGR S/N: 2002)
        Ames: 1 file, 2008

    Apparent renames
    ================
    RH, % (LGR S/N: 1001) → RH, % (LGR S/N: 2002) (likely, L1 to L2)
        the same name but for its unit or spacing, similar values, the same place in the header, one ends before the other begins
    Temp, °F (LGR S/N: 1001) → Temp, °C (LGR S/N: 2002) (likely, L1 to L2)
        the same name but for its unit or spacing, values that match after a change of units, the same place in the header, one ends before the other begins

    Unit warnings
    =============
    W1  Temp, °F (LGR S/N: 1001) / Temp, °C (LGR S/N: 2002) seems to have changed units
        labeled °F, values near 68
            Ames: 1 file, 2005
        labeled °C, values near 20, as if in °C rather than °F
            Ames: 1 file, 2008

    Combining
    =========
    L1 + L2 (2 files): can be stacked on all columns
        but first settle the units of Temp, °F (LGR S/N: 1001) / Temp, °C (LGR S/N: 2002) (W1)

    """
}

test "two sensors in one table are two columns" {
  found = survey_of([
    (
      "Ames/2005.csv",
      "#,\"Temp, °F (SEN S/N: 71)\",\"RH, %\"\n1,66.2,60.5\n2,68.0,61.5\n3,69.8,62.5\n",
    ),
    (
      "Ames/2008.csv",
      "#,\"Temp, °F (SEN S/N: 72)\",\"RH, %\"\n1,66.2,60.5\n2,68.0,61.5\n3,69.8,62.5\n",
    ),
    (
      "Ames/2011.csv",
      "#,\"Temp, °F (SEN S/N: 71)\",\"Temp, °F (SEN S/N: 72)\",\"RH, %\"\n1,66.2,66.2,60.5\n2,68.0,68.0,61.5\n3,69.8,69.8,62.5\n",
    ),
  ])

  expect report.render(found, false) == """
    3 files: 3 in 3 layouts, 0 unassigned

    Family tree
    ===========
    L1 (2005)  # | Temp, °F (SEN S/N: 71) | RH, %
    └─ L2 (2008)  added Temp, °F (SEN S/N: 72); removed Temp, °F (SEN S/N: 71)
       └─ L3 (2011)  added Temp, °F (SEN S/N: 71)

    Layouts
    =======
    L1  # | Temp, °F (SEN S/N: 71) | RH, %
        Ames: 1 file, 2005
    L2  # | Temp, °F (SEN S/N: 72) | RH, %
        Ames: 1 file, 2008
    L3  # | Temp, °F (SEN S/N: 71) | Temp, °F (SEN S/N: 72) | RH, %
        Ames: 1 file, 2011

    Combining
    =========
    L1 + L2 + L3 (3 files): can be stacked on #, RH, %

    """
}
