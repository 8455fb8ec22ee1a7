// Whole surveys of units that divide, whether by a slash, by "per" or by an exponent.
import ./fixtures { sides_in, survey_of, table_of }
import ./report

test "an exponent in brackets states a unit" {
  found = survey_of([
    ("Ames/2005.csv", "Plot,Yield,N rate (kg N ha-1)\n1,4.9,140\n2,5.1,150\n3,5.3,160\n"),
    ("Ames/2008.csv", "Plot,Yield,N rate (lb N ac-1)\n1,4.9,135\n2,5.1,145\n3,5.3,155\n"),
  ])

  expect report.render(found, false) == """
    2 files: 2 in 2 layouts, 0 unassigned

    Family tree
    ===========
    L1 (2005)  Plot | Yield | N rate (kg N ha-1)
    └─ L2 (2008)  renamed N rate (kg N ha-1) → N rate (lb N ac-1)

    Layouts
    =======
    L1  Plot | Yield | N rate (kg N ha-1)
        Ames: 1 file, 2005
    L2  Plot | Yield | N rate (lb N ac-1)
        Ames: 1 file, 2008

    Apparent renames
    ================
    N rate (kg N ha-1) → N rate (lb N ac-1) (likely, L1 to L2)
        the same name but for its unit or spacing, the same place in the header, one ends before the other begins

    Unit warnings
    =============
    W1  N rate (kg N ha-1) / N rate (lb N ac-1) seems to have changed units
        labeled kg N ha-1, values near 150
            Ames: 1 file, 2005
        labeled lb N ac-1, values near 145
            Ames: 1 file, 2008

    Combining
    =========
    L1 + L2 (2 files): can be stacked on all columns
        but first settle the units of N rate (kg N ha-1) / N rate (lb N ac-1) (W1)

    """
}

test "so does the word per" {
  found = survey_of([
    ("Ames/2005.csv", "Plot,Height,Yield (tons per ha)\n1,80,4.9\n2,82,5.1\n3,84,5.3\n"),
    ("Ames/2008.csv", "Plot,Height,Yield (cwt per ha)\n1,80,4.9\n2,82,5.1\n3,84,5.3\n"),
  ])

  expect report.render(found, false) == """
    2 files: 2 in 2 layouts, 0 unassigned

    Family tree
    ===========
    L1 (2005)  Plot | Height | Yield (tons per ha)
    └─ L2 (2008)  renamed Yield (tons per ha) → Yield (cwt per ha)

    Layouts
    =======
    L1  Plot | Height | Yield (tons per ha)
        Ames: 1 file, 2005
    L2  Plot | Height | Yield (cwt per ha)
        Ames: 1 file, 2008

    Apparent renames
    ================
    Yield (tons per ha) → Yield (cwt per ha) (likely, L1 to L2)
        the same name but for its unit or spacing, the same place in the header, one ends before the other begins

    Unit warnings
    =============
    W1  Yield (tons per ha) / Yield (cwt per ha) seems to have changed units
        labeled tons per ha, values near 5.1
            Ames: 1 file, 2005
        labeled cwt per ha, values near 5.1
            Ames: 1 file, 2008

    Combining
    =========
    L1 + L2 (2 files): can be stacked on all columns
        but first settle the units of Yield (tons per ha) / Yield (cwt per ha) (W1)

    """
}

test "ways of dividing agree, in headings and in rows of units" {
  found = survey_of([
    (
      "Ames/2005.csv",
      "Plot,Yield,Sun,N rate (kg N/ha)\n,t/ha,MJ/m2/d,\n1,4.9,17,140\n2,5.1,18,150\n3,5.3,19,160\n",
    ),
    (
      "Ames/2008.csv",
      "Plot,Yield,Sun,N rate (kg N ha⁻¹)\n,t ha-1,MJ m-2 d-1,\n1,4.9,17,140\n2,5.1,18,150\n3,5.3,19,160\n",
    ),
  ])

  expect report.render(found, false) == """
    2 files: 2 in 2 layouts, 0 unassigned

    Family tree
    ===========
    L1 (2005)  Plot | Yield | Sun | N rate (kg N/ha)
    └─ L2 (2008)  renamed N rate (kg N/ha) → N rate (kg N ha⁻¹)

    Layouts
    =======
    L1  Plot | Yield | Sun | N rate (kg N/ha)
        Ames: 1 file, 2005
    L2  Plot | Yield | Sun | N rate (kg N ha⁻¹)
        Ames: 1 file, 2008

    Apparent renames
    ================
    N rate (kg N/ha) → N rate (kg N ha⁻¹) (likely, L1 to L2)
        the same name but for its unit or spacing, similar values, the same place in the header, one ends before the other begins

    Combining
    =========
    L1 + L2 (2 files): can be stacked on all columns

    """
}

test "other brackets with a hyphen or a per in them state nothing" {
  text = each("rep-1", "rep A-4", "rep A-12", "rep 2-1", "per", "upper leaf", "2 per plot")
  expect sides_in([table_of("Score ({text})", "", 5), table_of("Score (late)", "", 5)]) == []
}

test "an exponent alone isn't the unit that it divides by" {
  expect sides_in([table_of("Band", "cm-1", 5), table_of("Band", "cm", 5)])
    == ["labeled cm-1, values near 5", "labeled cm, values near 5"]
}
