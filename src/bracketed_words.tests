// Whole surveys of headings that end in a word in brackets, which may or may not be a unit.
import ./fixtures { survey_of }
import ./report

test "a word in brackets is a unit if the column states one in another file" {
  found = survey_of([
    ("Ames/2005.csv", "Day,Wind (knots),Rain (mm)\n1,5.8,4.5\n2,6.2,5.5\n3,6.6,6.5\n"),
    ("Ames/2008.csv", "Day,Wind (m/s),Rain (mm)\n1,3.0,4.5\n2,3.2,5.5\n3,3.4,6.5\n"),
  ])

  expect report.render(found, false) == """
    2 files: 2 in 2 layouts, 0 unassigned

    Family tree
    ===========
    L1 (2005)  Day | Wind (knots) | Rain (mm)
    └─ L2 (2008)  renamed Wind (knots) → Wind (m/s)

    Layouts
    =======
    L1  Day | Wind (knots) | Rain (mm)
        Ames: 1 file, 2005
    L2  Day | Wind (m/s) | Rain (mm)
        Ames: 1 file, 2008

    Apparent renames
    ================
    Wind (knots) → Wind (m/s) (possible, L1 to L2)
        similar names, the same place in the header, one ends before the other begins

    Unit warnings
    =============
    W1  Wind (knots) / Wind (m/s) seems to have changed units
        labeled knots, values near 6.2
            Ames: 1 file, 2005
        labeled m/s, values near 3.2
            Ames: 1 file, 2008

    Combining
    =========
    L1 + L2 (2 files): can be stacked on all columns
        but first settle the units of Wind (knots) / Wind (m/s) (W1)

    """
}

test "words in brackets alone bring no warning" {
  found = survey_of([
    ("Ames/2005.csv", "Plot,Yield (dry),Height\n1,4.9,80\n2,5.1,82\n3,5.3,84\n"),
    ("Ames/2008.csv", "Plot,Yield (DM),Height\n1,4.9,80\n2,5.1,82\n3,5.3,84\n"),
  ])

  expect report.render(found, false) == """
    2 files: 2 in 2 layouts, 0 unassigned

    Family tree
    ===========
    L1 (2005)  Plot | Yield (dry) | Height
    └─ L2 (2008)  renamed Yield (dry) → Yield (DM)

    Layouts
    =======
    L1  Plot | Yield (dry) | Height
        Ames: 1 file, 2005
    L2  Plot | Yield (DM) | Height
        Ames: 1 file, 2008

    Apparent renames
    ================
    Yield (dry) → Yield (DM) (possible, L1 to L2)
        similar values, the same place in the header, one ends before the other begins

    Combining
    =========
    L1 + L2 (2 files): can be stacked on all columns

    """
}

test "a word in brackets isn't a unit if the row of units states one" {
  found = survey_of([
    ("Ames/2005.csv", "Plot,Yield (dry),Height\n,t/ha,cm\n1,4.9,80\n2,5.1,82\n3,5.3,84\n"),
    ("Ames/2008.csv", "Plot,Yield (t/ha),Height\n1,4.9,80\n2,5.1,82\n3,5.3,84\n"),
  ])

  expect report.render(found, false) == """
    2 files: 2 in 2 layouts, 0 unassigned

    Family tree
    ===========
    L1 (2005)  Plot | Yield (dry) | Height
    └─ L2 (2008)  renamed Yield (dry) → Yield (t/ha)

    Layouts
    =======
    L1  Plot | Yield (dry) | Height
        Ames: 1 file, 2005
    L2  Plot | Yield (t/ha) | Height
        Ames: 1 file, 2008

    Apparent renames
    ================
    Yield (dry) → Yield (t/ha) (likely, L1 to L2)
        similar names, similar values, the same place in the header, one ends before the other begins

    Combining
    =========
    L1 + L2 (2 files): can be stacked on all columns

    """
}

test "brackets with a slash and a colon may still hold a unit" {
  found = survey_of([
    ("Ames/2005.csv", "Plot,Yield,\"EC (dS/m, 1:5)\"\n1,4.9,1.1\n2,5.1,1.2\n3,5.3,1.3\n"),
    ("Ames/2008.csv", "Plot,Yield,\"EC (uS/cm, 1:5)\"\n1,4.9,1100\n2,5.1,1200\n3,5.3,1300\n"),
  ])

  expect report.render(found, false) == """
    2 files: 2 in 2 layouts, 0 unassigned

    Family tree
    ===========
    L1 (2005)  Plot | Yield | EC (dS/m, 1:5)
    └─ L2 (2008)  renamed EC (dS/m, 1:5) → EC (uS/cm, 1:5)

    Layouts
    =======
    L1  Plot | Yield | EC (dS/m, 1:5)
        Ames: 1 file, 2005
    L2  Plot | Yield | EC (uS/cm, 1:5)
        Ames: 1 file, 2008

    Apparent renames
    ================
    EC (dS/m, 1:5) → EC (uS/cm, 1:5) (likely, L1 to L2)
        the same name but for its unit or spacing, the same place in the header, one ends before the other begins

    Unit warnings
    =============
    W1  EC (dS/m, 1:5) / EC (uS/cm, 1:5) seems to have changed units
        labeled dS/m, 1:5, values near 1.2
            Ames: 1 file, 2005
        labeled uS/cm, 1:5, values near 1200, 1000 times larger
            Ames: 1 file, 2008

    Combining
    =========
    L1 + L2 (2 files): can be stacked on all columns
        but first settle the units of EC (dS/m, 1:5) / EC (uS/cm, 1:5) (W1)

    """
}
