import ../fixtures { sides_in, survey_of, survey_of_years, table_of }
import ../report

test "all of the text in a heading's brackets is its unit" {
  found = survey_of([
    ("Ames/2005.csv", "Plot,Yield,N rate (kg N/ha)\n1,4.9,112\n2,5.1,151\n3,5.3,168\n"),
    ("Ames/2008.csv", "Plot,Yield,N rate (lb N/ac)\n1,4.9,101\n2,5.1,135\n3,5.3,152\n"),
  ])

  expect report.render(found, false) == """
    2 files: 2 in 2 layouts, 0 unassigned

    Family tree
    ===========
    L1 (2005)  Plot | Yield | N rate (kg N/ha)
    └─ L2 (2008)  renamed N rate (kg N/ha) → N rate (lb N/ac)

    Layouts
    =======
    L1  Plot | Yield | N rate (kg N/ha)
        Ames: 1 file, 2005
    L2  Plot | Yield | N rate (lb N/ac)
        Ames: 1 file, 2008

    Apparent renames
    ================
    N rate (kg N/ha) → N rate (lb N/ac) (likely, L1 to L2)
        the same name but for its unit or spacing, the same place in the header, one ends before the other begins

    Unit warnings
    =============
    W1  N rate (kg N/ha) / N rate (lb N/ac) seems to have changed units
        labeled kg N/ha, values near 151
            Ames: 1 file, 2005
        labeled lb N/ac, values near 135
            Ames: 1 file, 2008

    Combining
    =========
    L1 + L2 (2 files): can be stacked on all columns
        but first settle the units of N rate (kg N/ha) / N rate (lb N/ac) (W1)

    """
}

test "°F and °C are units, whatever they follow" {
  (a, b) = each(("Dew point (°F)", "Dew point (°C)"), ("DewPt °F (S/N: 1)", "DewPt °C (S/N: 1)"))
  expect sides_in([table_of(a, "", 20), table_of(b, "", 19)])
    == ["labeled °F, values near 20", "labeled °C, values near 19"]
}

test "a repeated heading states its unit each time" {
  found = survey_of_years([
    "Plot,Yield kg/ha,Oil,Yield kg/ha\n1,5000,40,3000\n2,5100,41,3100\n",
    "Plot,Yield lb/ac,Oil,Yield lb/ac\n1,4800,40,2900\n2,4900,41,3000\n",
  ])

  expect found.warnings.map(warning => warning.keys)
    == [["yield kg ha", "yield lb ac"], ["yield kg ha (2)", "yield lb ac (2)"]]
}

table Ending | before: Str | after: Str {
  bare       | " "         | ""
  round      | " ("        | ")"
  square     | " ["        | "]"
  serial     | " "         | " (S/N: 7)"
}

type Repeats = Int where 1 <= it <= 3

test "each heading that ends in a known unit states it, and so do its other spellings" (
  unit: units.Unit,
  ending: Ending,
  repeats: Repeats,
) {
  // K alone is potassium.
  symbol = if unit == :kelvin { "kelvin" } else { unit.symbol }
  heading = "{each("Yield", "Temp", "Dew point")}{ending.before}{symbol}{ending.after}"
  texts = [heading, headings.key_of(heading)].map(spelling => {
    "Plot{",{spelling}".repeat(repeats)}\n1{",4.5".repeat(repeats)}\n"
  })

  for file in survey_of_years(texts).files {
    table = file.table() else panic("no table")
    expect table.columns[1..].map(column => column.unit()?.unit())
      == List.filled(repeats, some(unit))
  }
}

// Headings with T for a temperature, or Mg for magnesium.

test "Soil Mg isn't in milligrams, nor Soil T in tonnes" {
  found = survey_of([
    ("Ames/2005.csv", "Plot,pH,Soil Mg\n1,6.4,190\n2,6.5,200\n3,6.6,210\n"),
    ("Ames/2008.csv", "Plot,pH,Soil Mg (ppm)\n1,6.4,190\n2,6.5,200\n3,6.6,210\n"),
    ("Ames/2011.csv", "Plot,pH,Soil T\n1,6.4,19\n2,6.5,20\n3,6.6,21\n"),
  ])

  expect report.render(found, false) == """
    3 files: 3 in 3 layouts, 0 unassigned

    Family tree
    ===========
    L1 (2005)  Plot | pH | Soil Mg
    └─ L2 (2008)  renamed Soil Mg → Soil Mg (ppm)
       └─ L3 (2011)  added Soil T; removed Soil Mg (ppm)

    Layouts
    =======
    L1  Plot | pH | Soil Mg
        Ames: 1 file, 2005
    L2  Plot | pH | Soil Mg (ppm)
        Ames: 1 file, 2008
    L3  Plot | pH | Soil T
        Ames: 1 file, 2011

    Apparent renames
    ================
    Soil Mg → Soil Mg (ppm) (likely, L1 to L2)
        the same name but for its unit or spacing, similar values, the same place in the header, one ends before the other begins

    Combining
    =========
    L1 + L2 (2 files): can be stacked on all columns
    L1 + L2 + L3 (3 files): can be stacked on Plot, pH

    """
}

test "Air T is a temperature" {
  found = survey_of([
    ("Ames/2005.csv", "Day,Rain (mm),Air T\n1,3,19\n2,4,20\n3,5,21\n"),
    ("Ames/2008.csv", "Day,Rain (mm),Air T\n1,3,66\n2,4,68\n3,5,70\n"),
  ])

  expect report.render(found, false) == """
    2 files: 2 in 1 layout, 0 unassigned

    Family tree
    ===========
    L1 (2005 to 2008)  Day | Rain (mm) | Air T

    Layouts
    =======
    L1  Day | Rain (mm) | Air T
        Ames: 2 files, 2005 to 2008

    Unit warnings
    =============
    W1  Air T seems to have changed units
        values near 20
            Ames: 1 file, 2005
        values near 68, as if in °F rather than °C
            Ames: 1 file, 2008

    Combining
    =========
    L1 (2 files): can be stacked on all columns
        but first settle the units of Air T (W1)

    """
}

test "units such as Mg/ha and mg are stated, though a closing T or Mg isn't" {
  (heading, below, unit) = each(
    ("Yield Mg/ha", "", "t/ha"),
    ("Yield (T/ha)", "", "t/ha"),
    ("Seed mg", "", "mg"),
    ("SEED MG", "", "mg"),
    ("Grain t", "", "t"),
    ("Grain", "T", "t"),
    ("Seed", "Mg", "mg"),
    ("Soil (ppm) Mg", "", "ppm"),
    ("Air T (C)", "", "°C"),
    ("Air (F) T", "", "°F"),
  )

  found = survey_of_years([table_of(heading, below, 5)])
  expect found.layouts[0].columns[2].unit()?.shown == unit
}

test "in closing brackets, T and Mg count as other words do" {
  expect sides_in([table_of("Weight (T)", "", 5), table_of("Weight (Mg)", "", 5)]) == []
  expect sides_in([table_of("Weight (T)", "", 5), table_of("Weight (kg)", "", 5)])
    == ["labeled t, values near 5", "labeled kg, values near 5"]
}

table Subject | text: Str        | may_be_warm: Bool {
  soil        | "Soil"           | true
  shouted     | "AIR"            | true
  numbered    | "Probe 2 (top)"  | true
  yield       | "Yield"          | false
  weight      | "Weight of leaf" | false
}

table Joint | before: Str | after: Str {
  space     | " "         | ""
  underline | "_"         | ""
  dotted    | "."         | "."
  round     | " ("        | ")"
  square    | " ["        | "]"
  serial    | " "         | " (S/N: 7)"
}

type Spelling = as_written | lower | upper | run_on

fn Spelling.of(self, heading: Str) -> Text {
  match self {
    :as_written => heading
    :lower => heading.lower_ascii()
    :upper => heading.upper_ascii()
    :run_on => headings.key_of(heading).replace(" ", "_")
  }
}

type Spellings = List<Spelling> where it.size <= 2

// Returns the heading among other spellings of it.
fn spelled(heading: Str, earlier: [Spelling], later: [Spelling]) -> List<Text> {
  (earlier + [Spelling.as_written] + later).map(spelling => spelling.of(heading))
}

test "no spelling of a heading that ends in T or Mg states a unit" (
  subject: Subject,
  joint: Joint,
  earlier: Spellings,
  later: Spellings,
) {
  heading = "{subject.text}{joint.before}{each("T", "Mg")}{joint.after}"
  found = survey_of_years(spelled(heading, earlier, later).map(own => table_of(own, "", 5)))
  expect found.files.all(file => (file.table() else panic("no table")).columns[2].unit() is none)
  expect found.warnings.is_empty()
}

test "a name that ends in T is watched for Fahrenheit, unless it suggests something else" (
  subject: Subject,
  joint: Joint,
  earlier: Spellings,
  later: Spellings,
) {
  heading = "{subject.text}{joint.before}T{joint.after}"
  texts = spelled(heading, earlier, later).map(own => table_of(own, "", 20))
  sides = sides_in(texts + [table_of(heading.lower_ascii(), "", 68)])
  expect sides.has("values near 68, as if in °F rather than °C") == subject.may_be_warm
}

// Headings that go on after the brackets that hold their unit.

test "a unit needn't close its heading" {
  found = survey_of([
    (
      "Ames/2005.csv",
      "Plot,Moisture (w/w) %,Yield (kg/ha) at 13%\n1,12,4900\n2,13,5000\n3,14,5100\n",
    ),
    (
      "Ames/2008.csv",
      "Plot,Moisture (w/w) %,Yield (lb/ac) at 13%\n,%,\n1,12,4800\n2,13,4900\n3,14,5000\n",
    ),
  ])

  expect report.render(found, false) == """
    2 files: 2 in 2 layouts, 0 unassigned

    Family tree
    ===========
    L1 (2005)  Plot | Moisture (w/w) % | Yield (kg/ha) at 13%
    └─ L2 (2008)  renamed Yield (kg/ha) at 13% → Yield (lb/ac) at 13%

    Layouts
    =======
    L1  Plot | Moisture (w/w) % | Yield (kg/ha) at 13%
        Ames: 1 file, 2005
    L2  Plot | Moisture (w/w) % | Yield (lb/ac) at 13%
        Ames: 1 file, 2008

    Apparent renames
    ================
    Yield (kg/ha) at 13% → Yield (lb/ac) at 13% (likely, L1 to L2)
        the same name but for its unit or spacing, values that match after a change of units, the same place in the header, one ends before the other begins

    Unit warnings
    =============
    W1  Yield (kg/ha) at 13% / Yield (lb/ac) at 13% seems to have changed units
        labeled kg/ha, values near 5000
            Ames: 1 file, 2005
        labeled lb/ac, values near 4900
            Ames: 1 file, 2008

    Combining
    =========
    L1 + L2 (2 files): can be stacked on all columns
        but first settle the units of Yield (kg/ha) at 13% / Yield (lb/ac) at 13% (W1)

    """
}

fn unit_in(heading: Str) -> Text {
  survey_of_years([table_of("\"{heading}\"", "", 5)]).layouts[0].columns[2].unit()?.shown else ""
}

test "the last brackets that are all a unit count, unless the heading's end has its own" {
  (heading, unit) = each(
    ("Temp (°C) mean", "°C"),
    ("Temp (C) mean", "°C"),
    ("(kg/ha) Yield", "kg/ha"),
    ("Gain (g) or (kg) dry", "kg"),
    ("Oil (%) (C) total", "%"),
    ("Yield (tons/ha).", "tons/ha"),
    ("1) Flux (mg/(m2 s)) mean", "mg/(m2 s)"),
    ("Temp (°F) (S/N: 7) mean", "°F"),
    ("Moisture (w/w) %", "%"),
    ("Moisture (g g-1) %", "%"),
    ("Soil (w/w) NO3 ppm", "ppm"),
    ("Soil (w/w) 2005 (ppm)", "ppm"),
    ("Nitrate (0-30 cm) ppm", "ppm"),
    ("Nitrate 0-30 cm", "cm"),
    ("Nitrate (0-30 cm) mean", ""),
    ("Organic (C) total", ""),
    ("Wind (knots) mean", ""),
    ("Sun (S/N: 7) mean", ""),
  )

  expect unit_in(heading) == unit
}

table Measure | name: Str {
  yield       | "Yield"
  temperature | "Temp"
  treatment   | "Treatment"
  mystery     | "Mystery (top)"
}

// Texts with the same `meaning` are one unit.
table Bracketed | text: Str       | meaning: Int {
  kilograms     | "(kg/ha)"       | 1
  raised        | "[kg ha⁻¹]"     | 1
  pounds        | "(lb/ac)"       | 2
  nitrogen      | "(kg N/ha)"     | 3
  journal       | "(kg N ha-1)"   | 3
  hundredweight | "(cwt per ha)"  | 4
  celsius       | "(°C)"          | 5
  percent       | "[%]"           | 6
  inches        | "( in )"        | 7
  flux          | "(µmol/(m2 s))" | 8
}

table Remark | text: Str {
  word       | "mean"
  moisture   | "at 13%"
  decimal    | "@ 15.5 %"
  depth      | "0–30 cm"
  bracketed  | "(0-30 cm)"
  dry        | "(dry)"
  number     | "1"
  year       | "last year"
}

type Remarks = List<Remark> where 1 <= it.size <= 2

data Drawn { unit: Bracketed, is_large: Bool, has_serial: Bool }

fn Drawn.text(self, name: Str, remark: Str) -> Text {
  serial = if @has_serial { " (S/N: 7)" } else { "" }
  table_of("{name} {@unit.text} {remark}{serial}", "", if @is_large { 9000 } else { 9 })
}

test "whatever follows its brackets, a unit gives the report that it would at the end" (
  measure: Measure,
  remarks: Remarks,
  drawn: [Drawn; 2],
) {
  remark = remarks.map(own => own.text).join(" ")
  inside = survey_of_years(drawn.map(file => file.text(measure.name, remark)))
  at_end = survey_of_years(drawn.map(file => file.text("{measure.name} {remark}", "")))
  expect inside.renames.map(rename => rename.clues) == at_end.renames.map(rename => rename.clues)
  expect inside.warnings.map(warning => warning.sides)
    == at_end.warnings.map(warning => warning.sides)
  if drawn[0].unit.meaning != drawn[1].unit.meaning { expect inside.warnings.size == 1 }
}

test "a spelling with no brackets has the unit of one that goes on after them" (
  unit: Bracketed,
  remark: Remark,
) {
  heading = "Yield {unit.text} {remark.text}"
  spellings = [headings.key_of(heading).replace(" ", "_"), heading]
  found = survey_of_years(spellings.map(spelling => table_of(spelling, "", 5)))
  expect found.layouts[0].columns[2].unit()?.shown == unit_in("Yield {unit.text}")
  expect found.warnings.is_empty()
}
