import ../export
import ../fixtures { count_units, sides_in, survey_of, survey_of_years, table_of }
import ../report

test "a word in brackets is a unit if the column states one in another file" {
  found = survey_of([
    ("Ames/2005.csv", "Day,Wind (knots),Rain (mm)\n1,5.8,4.5\n2,6.2,5.5\n3,6.6,6.5\n"),
    ("Ames/2008.csv", "Day,Wind (m/s),Rain (mm)\n1,3.0,4.5\n2,3.2,5.5\n3,3.4,6.5\n"),
  ])

  expect report.render(found, false) == """
    2 files: 2 in 2 layouts, 0 unassigned

    Family tree
    ===========
    L1 (2005)  Day | Wind (knots) | Rain (mm)
    └─ L2 (2008)  renamed Wind (knots) → Wind (m/s)

    Layouts
    =======
    L1  Day | Wind (knots) | Rain (mm)
        Ames: 1 file, 2005
    L2  Day | Wind (m/s) | Rain (mm)
        Ames: 1 file, 2008

    Apparent renames
    ================
    Wind (knots) → Wind (m/s) (possible, L1 to L2)
        similar names, the same place in the header, one ends before the other begins

    Unit warnings
    =============
    W1  Wind (knots) / Wind (m/s) seems to have changed units
        labeled knots, values near 6.2
            Ames: 1 file, 2005
        labeled m/s, values near 3.2
            Ames: 1 file, 2008

    Combining
    =========
    L1 + L2 (2 files): can be stacked on all columns
        but first confirm Wind (knots) → Wind (m/s)
        but first settle the units of Wind (knots) / Wind (m/s) (W1)

    """
}

test "words in brackets alone bring no warning" {
  found = survey_of([
    ("Ames/2005.csv", "Plot,Yield (dry),Height\n1,4.9,80\n2,5.1,82\n3,5.3,84\n"),
    ("Ames/2008.csv", "Plot,Yield (DM),Height\n1,4.9,80\n2,5.1,82\n3,5.3,84\n"),
  ])

  expect report.render(found, false) == """
    2 files: 2 in 2 layouts, 0 unassigned

    Family tree
    ===========
    L1 (2005)  Plot | Yield (dry) | Height
    └─ L2 (2008)  renamed Yield (dry) → Yield (DM)

    Layouts
    =======
    L1  Plot | Yield (dry) | Height
        Ames: 1 file, 2005
    L2  Plot | Yield (DM) | Height
        Ames: 1 file, 2008

    Apparent renames
    ================
    Yield (dry) → Yield (DM) (possible, L1 to L2)
        similar values, the same place in the header, one ends before the other begins

    Combining
    =========
    L1 + L2 (2 files): can be stacked on all columns
        but first confirm Yield (dry) → Yield (DM)

    """
}

test "a word in brackets isn't a unit if the row of units states one" {
  found = survey_of([
    ("Ames/2005.csv", "Plot,Yield (dry),Height\n,t/ha,cm\n1,4.9,80\n2,5.1,82\n3,5.3,84\n"),
    ("Ames/2008.csv", "Plot,Yield (t/ha),Height\n1,4.9,80\n2,5.1,82\n3,5.3,84\n"),
  ])

  expect report.render(found, false) == """
    2 files: 2 in 2 layouts, 0 unassigned

    Family tree
    ===========
    L1 (2005)  Plot | Yield (dry) | Height
    └─ L2 (2008)  renamed Yield (dry) → Yield (t/ha)

    Layouts
    =======
    L1  Plot | Yield (dry) | Height
        Ames: 1 file, 2005
    L2  Plot | Yield (t/ha) | Height
        Ames: 1 file, 2008

    Apparent renames
    ================
    Yield (dry) → Yield (t/ha) (likely, L1 to L2)
        similar names, similar values, the same place in the header, one ends before the other begins

    Combining
    =========
    L1 + L2 (2 files): can be stacked on all columns

    """
}

test "brackets with a slash and a colon may still hold a unit" {
  found = survey_of([
    ("Ames/2005.csv", "Plot,Yield,\"EC (dS/m, 1:5)\"\n1,4.9,1.1\n2,5.1,1.2\n3,5.3,1.3\n"),
    ("Ames/2008.csv", "Plot,Yield,\"EC (uS/cm, 1:5)\"\n1,4.9,1100\n2,5.1,1200\n3,5.3,1300\n"),
  ])

  expect report.render(found, false) == """
    2 files: 2 in 2 layouts, 0 unassigned

    Family tree
    ===========
    L1 (2005)  Plot | Yield | EC (dS/m, 1:5)
    └─ L2 (2008)  renamed EC (dS/m, 1:5) → EC (uS/cm, 1:5)

    Layouts
    =======
    L1  Plot | Yield | EC (dS/m, 1:5)
        Ames: 1 file, 2005
    L2  Plot | Yield | EC (uS/cm, 1:5)
        Ames: 1 file, 2008

    Apparent renames
    ================
    EC (dS/m, 1:5) → EC (uS/cm, 1:5) (likely, L1 to L2)
        the same name but for its unit or spacing, the same place in the header, one ends before the other begins

    Unit warnings
    =============
    W1  EC (dS/m, 1:5) / EC (uS/cm, 1:5) seems to have changed units
        labeled dS/m, 1:5, values near 1.2
            Ames: 1 file, 2005
        labeled uS/cm, 1:5, values near 1200, 1000 times larger
            Ames: 1 file, 2008

    Combining
    =========
    L1 + L2 (2 files): can be stacked on all columns
        but first settle the units of EC (dS/m, 1:5) / EC (uS/cm, 1:5) (W1)

    """
}

test "JSON gives a word in brackets as the unit of a warning, and not of a layout" {
  text =
    export.render(survey_of_years([table_of("Wind (knots)", "", 6), table_of("Wind (m/s)", "", 3)]))
  expect text.contains(`"scales":[{"unit":"knots",`)
  expect text.contains(`{"key":"wind knots","heading":"Wind (knots)","kind":"number"}`)
}

test "a unit that's stated under any of a column's names makes its brackets count" {
  texts = [
    table_of("Wind (knots)", "", 6),
    table_of("Wind (Bft)", "", 6),
    table_of("Breeze", "knots", 6),
  ]
  expect sides_in(texts[..2]) == []
  expect sides_in(texts) == ["labeled knots, values near 6", "labeled Bft, values near 6"]
}

test "a word that's no unit brings a needless warning beside one that is" {
  expect sides_in([table_of("Yield (dry)", "", 5), table_of("Yield (t/ha)", "", 5)])
    == ["labeled dry, values near 5", "labeled t/ha, values near 5"]
}

test "a known unit in brackets agrees with its other spellings" {
  expect sides_in([table_of("Soil (C)", "", 9), table_of("Soil (C)", "deg C", 9)]) == []
  expect sides_in([table_of("Soil (C)", "", 9), table_of("Soil (C)", "deg F", 9)])
    == ["labeled °C, values near 9", "labeled °F, values near 9"]
}

test "a spelling with no brackets is on the same side as the one with them" {
  spellings = ["wind_knots", "Wind (knots)", "Wind (m/s)", "Wind (m/s)"]
  found = survey_of_years(spellings.map(heading => table_of(heading, "", 6)))
  expect found.warnings[0].sides.map(side => side.files) == [[0, 1], [2, 3]]
}

// Texts with the same `meaning` are one unit. `is_stated` says that it needs no other file to
// count.
table Ending      | text: Str         | meaning: Int? | is_stated: Bool {
  bare            | ""                | none          | false
  empty           | " ()"             | none          | false
  numbered        | " (2nd)"          | none          | false
  knots           | " (knots)"        | 1             | false
  square_knots    | " [ Knots ]"      | 1             | false
  second_brackets | " (mean) (knots)" | 1             | false
  beaufort        | " (Bft)"          | 2             | false
  cyrillic        | " (узлы)"         | 3             | false
  metres          | " (m/s)"          | 4             | true
  miles           | " mph"            | 5             | true
  run             | " (km/day)"       | 6             | true
}

table Below | text: Str | meaning: Int? {
  blank     | ""        | none
  missing   | "-"       | none
  knots     | "knots"   | 1
  metres    | "m/s"     | 4
}

data Drawn { ending: Ending, below: Below, has_serial: Bool, has_notes: Bool, has_values: Bool }

fn Drawn.meaning(self) -> Int? { @below.meaning else @ending.meaning }
fn Drawn.states_unit(self) -> Bool { @below.meaning is not none or @ending.is_stated }

// Every file has the same values, so only its unit sets it apart.
fn Drawn.text(self) -> Text {
  serial = if @has_serial { " (S/N: 7)" } else { "" }
  notes = if @has_notes { ",Notes" } else { "" }
  rows = if @has_values { "1,80,4.9\n2,82,5.1\n" } else { "1,80,NA\n2,82,NA\n" }
  "Plot,Height,Wind{@ending.text}{serial}{notes}\n,cm,{@below.text}\n{rows}"
}

fn are_mixed(files: [Int], drawn: [Drawn]) -> Bool {
  files.any(at => drawn[at].states_unit()) and count_units(files.map(at => drawn[at].meaning())) > 1
}

// An unfamiliar word in the row of units doesn't hide that the headings state different ones.
fn differ_above_one_word(drawn: [Drawn]) -> Bool {
  above = drawn.filter(file => file.below == :knots and file.ending.is_stated)
  count_units(above.map(file => file.ending.meaning)) > 1
}

test "brackets bring a warning just where they differ in a column that states a unit" (
  drawn: List<Drawn>,
) {
  found = survey_of_years(drawn.map(file => file.text()))
  expect found.layouts.sum(layout => layout.files.size) == drawn.size
  for warning in found.warnings {
    files = warning.sides.flat_map(side => side.files)
    expect are_mixed(files, drawn) or differ_above_one_word(files.map(at => drawn[at]))
    expect warning.sides.all(side => count_units(side.files.map(at => drawn[at].meaning())) <= 1)
  }

  for set in found.combinations {
    is_stacked = set.columns.any(key => key.starts_with("wind"))
    if is_stacked and are_mixed(set.layouts.flat_map(at => found.layouts[at].files), drawn) {
      expect not set.warnings.is_empty()
    }
  }
}

test "a row of units outranks a heading, but doesn't hide that headings differ" {
  expect sides_in([table_of("Yield (t/ha)", "ton/ac", 5), table_of("Yield (t/ha)", "", 5)])
    == ["labeled ton/ac, values near 5", "labeled t/ha, values near 5"]
  expect sides_in([table_of("Yield (t/ha)", "ton/ac", 5), table_of("Yield", "ton/ac", 5)]) == []
  expect sides_in([table_of("Yield (kg/ha)", "dry", 5), table_of("Yield (lb/ac)", "dry", 5)])
    == ["labeled kg/ha dry, values near 5", "labeled lb/ac dry, values near 5"]
}

// The third file brings in the headings' units, and `cm "` was once read as plain cm.
test "a heading's unit doesn't hide that rows of units differ" {
  (heading, first, second) = each(("cm", "\"", ""), ("cm", "°", "'"), ("kg/ha", "dry", "kg/ha dry"))
  found = survey_of([
    ("2000.csv", table_of("Gain ({heading})", first, 5)),
    ("2001.csv", table_of("Gain ({heading})", second, 5)),
    ("2002.csv", "Plot,Gain (mm),Notes\n,{first},\n1,5,\n2,5,\n"),
    ("2003.csv", "Plot,Gain (mm),Notes\n,{second},\n1,5,\n2,5,\n"),
  ])

  expect found.combinations.first_where(set => set.layouts == [0])?.warnings == [0]
}

test "one word beneath headings in two units is shown with each of them" {
  found = survey_of([
    ("Ames/2005.csv", "Plot,Height,Yield (kg/ha)\n,cm,dry\n1,80,4500\n2,82,4600\n"),
    ("Ames/2006.csv", "Plot,Height,Yield (lb/ac)\n,cm,dry\n1,80,4400\n2,82,4500\n"),
  ])

  expect report.render(found, false) == """
    2 files: 2 in 2 layouts, 0 unassigned

    Family tree
    ===========
    L1 (2005)  Plot | Height | Yield (kg/ha)
    └─ L2 (2006)  renamed Yield (kg/ha) → Yield (lb/ac)

    Layouts
    =======
    L1  Plot | Height | Yield (kg/ha)
        Ames: 1 file, 2005
    L2  Plot | Height | Yield (lb/ac)
        Ames: 1 file, 2006

    Apparent renames
    ================
    Yield (kg/ha) → Yield (lb/ac) (likely, L1 to L2)
        the same name but for its unit or spacing, similar values, the same place in the header, one ends before the other begins

    Unit warnings
    =============
    W1  Yield (kg/ha) / Yield (lb/ac) seems to have changed units
        labeled kg/ha dry, values near 4600
            Ames: 1 file, 2005
        labeled lb/ac dry, values near 4500
            Ames: 1 file, 2006

    Combining
    =========
    L1 + L2 (2 files): can be stacked on all columns
        but first settle the units of Yield (kg/ha) / Yield (lb/ac) (W1)

    """
}
