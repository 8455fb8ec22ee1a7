// Whole surveys of headings that go on after the brackets that hold their unit.
import ./fixtures { sides_in, survey_of, survey_of_years, table_of }
import ./report

test "a unit needn't close its heading" {
  found = survey_of([
    (
      "Ames/2005.csv",
      "Plot,Moisture (w/w) %,Yield (kg/ha) at 13%\n1,12,4900\n2,13,5000\n3,14,5100\n",
    ),
    (
      "Ames/2008.csv",
      "Plot,Moisture (w/w) %,Yield (lb/ac) at 13%\n,%,\n1,12,4800\n2,13,4900\n3,14,5000\n",
    ),
  ])

  expect report.render(found, false) == """
    2 files: 2 in 2 layouts, 0 unassigned

    Family tree
    ===========
    L1 (2005)  Plot | Moisture (w/w) % | Yield (kg/ha) at 13%
    └─ L2 (2008)  renamed Yield (kg/ha) at 13% → Yield (lb/ac) at 13%

    Layouts
    =======
    L1  Plot | Moisture (w/w) % | Yield (kg/ha) at 13%
        Ames: 1 file, 2005
    L2  Plot | Moisture (w/w) % | Yield (lb/ac) at 13%
        Ames: 1 file, 2008

    Apparent renames
    ================
    Yield (kg/ha) at 13% → Yield (lb/ac) at 13% (likely, L1 to L2)
        the same name but for its unit or spacing, values that match after a change of units, the same place in the header, one ends before the other begins

    Unit warnings
    =============
    W1  Yield (kg/ha) at 13% / Yield (lb/ac) at 13% seems to have changed units
        labeled kg/ha, values near 5000
            Ames: 1 file, 2005
        labeled lb/ac, values near 4900
            Ames: 1 file, 2008

    Combining
    =========
    L1 + L2 (2 files): can be stacked on all columns
        but first settle the units of Yield (kg/ha) at 13% / Yield (lb/ac) at 13% (W1)

    """
}

fn unit_in(heading: Str) -> Text {
  survey_of_years([table_of("\"{heading}\"", "", 5)]).layouts[0].columns[2].unit()?.shown else ""
}

test "the last brackets that are all a unit count, unless the heading's end has its own" {
  (heading, unit) = each(
    ("Temp (°C) mean", "°C"),
    ("Temp (C) mean", "°C"),
    ("(kg/ha) Yield", "kg/ha"),
    ("Gain (g) or (kg) dry", "kg"),
    ("Oil (%) (C) total", "%"),
    ("Yield (tons/ha).", "tons/ha"),
    ("1) Flux (mg/(m2 s)) mean", "mg/(m2 s)"),
    ("Temp (°F) (S/N: 7) mean", "°F"),
    ("Moisture (w/w) %", "%"),
    ("Moisture (g g-1) %", "%"),
    ("Soil (w/w) NO3 ppm", "ppm"),
    ("Soil (w/w) 2005 (ppm)", "ppm"),
    ("Nitrate (0-30 cm) ppm", "ppm"),
    ("Nitrate 0-30 cm", "cm"),
    ("Nitrate (0-30 cm) mean", ""),
    ("Organic (C) total", ""),
    ("Wind (knots) mean", ""),
    ("Sun (S/N: 7) mean", ""),
  )

  expect unit_in(heading) == unit
}
