// Whole surveys of headings that go on after the brackets that hold their unit.
import ./fixtures { survey_of, survey_of_years, table_of }
import ./headings
import ./report

test "a unit needn't close its heading" {
  found = survey_of([
    (
      "Ames/2005.csv",
      "Plot,Moisture (w/w) %,Yield (kg/ha) at 13%\n1,12,4900\n2,13,5000\n3,14,5100\n",
    ),
    (
      "Ames/2008.csv",
      "Plot,Moisture (w/w) %,Yield (lb/ac) at 13%\n,%,\n1,12,4800\n2,13,4900\n3,14,5000\n",
    ),
  ])

  expect report.render(found, false) == """
    2 files: 2 in 2 layouts, 0 unassigned

    Family tree
    ===========
    L1 (2005)  Plot | Moisture (w/w) % | Yield (kg/ha) at 13%
    └─ L2 (2008)  renamed Yield (kg/ha) at 13% → Yield (lb/ac) at 13%

    Layouts
    =======
    L1  Plot | Moisture (w/w) % | Yield (kg/ha) at 13%
        Ames: 1 file, 2005
    L2  Plot | Moisture (w/w) % | Yield (lb/ac) at 13%
        Ames: 1 file, 2008

    Apparent renames
    ================
    Yield (kg/ha) at 13% → Yield (lb/ac) at 13% (likely, L1 to L2)
        the same name but for its unit or spacing, values that match after a change of units, the same place in the header, one ends before the other begins

    Unit warnings
    =============
    W1  Yield (kg/ha) at 13% / Yield (lb/ac) at 13% seems to have changed units
        labeled kg/ha, values near 5000
            Ames: 1 file, 2005
        labeled lb/ac, values near 4900
            Ames: 1 file, 2008

    Combining
    =========
    L1 + L2 (2 files): can be stacked on all columns
        but first settle the units of Yield (kg/ha) at 13% / Yield (lb/ac) at 13% (W1)

    """
}

fn unit_in(heading: Str) -> Text {
  survey_of_years([table_of("\"{heading}\"", "", 5)]).layouts[0].columns[2].unit()?.shown else ""
}

test "the last brackets that are all a unit count, unless the heading's end has its own" {
  (heading, unit) = each(
    ("Temp (°C) mean", "°C"),
    ("Temp (C) mean", "°C"),
    ("(kg/ha) Yield", "kg/ha"),
    ("Gain (g) or (kg) dry", "kg"),
    ("Oil (%) (C) total", "%"),
    ("Yield (tons/ha).", "tons/ha"),
    ("1) Flux (mg/(m2 s)) mean", "mg/(m2 s)"),
    ("Temp (°F) (S/N: 7) mean", "°F"),
    ("Moisture (w/w) %", "%"),
    ("Moisture (g g-1) %", "%"),
    ("Soil (w/w) NO3 ppm", "ppm"),
    ("Soil (w/w) 2005 (ppm)", "ppm"),
    ("Nitrate (0-30 cm) ppm", "ppm"),
    ("Nitrate 0-30 cm", "cm"),
    ("Nitrate (0-30 cm) mean", ""),
    ("Organic (C) total", ""),
    ("Wind (knots) mean", ""),
    ("Sun (S/N: 7) mean", ""),
  )

  expect unit_in(heading) == unit
}

table Measure | name: Str {
  yield       | "Yield"
  temperature | "Temp"
  treatment   | "Treatment"
  mystery     | "Mystery (top)"
}

// Texts with the same `meaning` are one unit.
table Bracketed | text: Str       | meaning: Int {
  kilograms     | "(kg/ha)"       | 1
  raised        | "[kg ha⁻¹]"     | 1
  pounds        | "(lb/ac)"       | 2
  nitrogen      | "(kg N/ha)"     | 3
  journal       | "(kg N ha-1)"   | 3
  hundredweight | "(cwt per ha)"  | 4
  celsius       | "(°C)"          | 5
  percent       | "[%]"           | 6
  inches        | "( in )"        | 7
  flux          | "(µmol/(m2 s))" | 8
}

table Remark | text: Str {
  word       | "mean"
  moisture   | "at 13%"
  decimal    | "@ 15.5 %"
  depth      | "0–30 cm"
  bracketed  | "(0-30 cm)"
  dry        | "(dry)"
  number     | "1"
  year       | "last year"
}

type Remarks = List<Remark> where 1 <= it.size <= 2

data Drawn { unit: Bracketed, is_large: Bool, has_serial: Bool }

fn Drawn.text(self, name: Str, remark: Str) -> Text {
  serial = if @has_serial { " (S/N: 7)" } else { "" }
  table_of("{name} {@unit.text} {remark}{serial}", "", if @is_large { 9000 } else { 9 })
}

test "whatever follows its brackets, a unit gives the report that it would at the end" (
  measure: Measure,
  remarks: Remarks,
  drawn: [Drawn; 2],
) {
  remark = remarks.map(own => own.text).join(" ")
  inside = survey_of_years(drawn.map(file => file.text(measure.name, remark)))
  at_end = survey_of_years(drawn.map(file => file.text("{measure.name} {remark}", "")))
  expect inside.renames.map(rename => rename.clues) == at_end.renames.map(rename => rename.clues)
  expect inside.warnings.map(warning => warning.sides)
    == at_end.warnings.map(warning => warning.sides)
  if drawn[0].unit.meaning != drawn[1].unit.meaning { expect inside.warnings.size == 1 }
}

test "a spelling without the brackets has the same unit" (unit: Bracketed, remark: Remark) {
  heading = "Yield {unit.text} {remark.text}"
  spellings = [headings.key_of(heading).replace(" ", "_"), heading]
  found = survey_of_years(spellings.map(spelling => table_of(spelling, "", 5)))
  expect found.layouts[0].columns[2].unit()?.shown == unit_in("Yield {unit.text}")
  expect found.warnings.is_empty()
}
