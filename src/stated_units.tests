// Whole surveys of files that state their units.
import ./export
import ./fixtures { count_units, sides_in, survey_at, survey_of, table_of }
import ./report

test "a unit that can't be converted still brings a warning" {
  found = survey_of([
    ("Ames/2005.csv", "Plot,Yield,Height\n,t/ha,cm\n1,4.9,80\n2,5.1,82\n3,5.3,84\n"),
    ("Ames/2008.csv", "Plot,Yield,Height\n,ton/ac,cm\n1,2.2,80\n2,2.3,82\n3,2.4,84\n"),
  ])

  expect report.render(found, false) == """
    2 files: 2 in 1 layout, 0 unassigned

    Family tree
    ===========
    L1 (2005 to 2008)  Plot | Yield | Height

    Layouts
    =======
    L1  Plot | Yield | Height
        Ames: 2 files, 2005 to 2008

    Unit warnings
    =============
    W1  Yield seems to have changed units
        labeled t/ha, values near 5.1
            Ames: 1 file, 2005
        labeled ton/ac, values near 2.3
            Ames: 1 file, 2008

    Combining
    =========
    L1 (2 files): can be stacked on all columns
        but first settle the units of Yield (W1)

    """
}

test "spellings of an unfamiliar unit agree, and a missing value states nothing" {
  found = survey_of([
    ("Ames/2005.csv", "Day,Rain,Radiation\n,mm,MJ/m2\n1,4.5,17.5\n2,5.5,18.5\n3,6.5,19.5\n"),
    ("Ames/2006.csv", "Day,Rain,Radiation\n,mm,-\n1,4.5,17.5\n2,5.5,18.5\n3,6.5,19.5\n"),
    ("Ames/2008.csv", "Day,Rain,Radiation\n,(mm),[mj/m²]\n1,4.5,17.5\n2,5.5,18.5\n3,6.5,19.5\n"),
  ])

  expect report.render(found, false) == """
    3 files: 3 in 1 layout, 0 unassigned

    Family tree
    ===========
    L1 (2005 to 2008)  Day | Rain | Radiation

    Layouts
    =======
    L1  Day | Rain | Radiation
        Ames: 3 files, 2005 to 2008

    Combining
    =========
    L1 (3 files): can be stacked on all columns

    """
}

test "JSON gives unfamiliar units" {
  found = survey_of([
    ("Ames/2005.csv", "Day,Rain,Radiation\n,mm,(MJ/m2)\n1,4.5,17.5\n2,5.5,18.5\n3,6.5,19.5\n"),
    ("Ames/2008.csv", "Day,Rain,Radiation\n,mm,(kWh/m2)\n1,4.5,4.9\n2,5.5,5.1\n3,6.5,5.4\n"),
  ])

  expect export.render(found)
    == `{"files":[{"path":"Ames/2005.csv","layout":"L1","delimiter":"comma","header_line":1,`
      + `"stations":["Ames"],"period":{"first":"2005-01-01","last":"2005-12-31"}},`
      + `{"path":"Ames/2008.csv","layout":"L1","delimiter":"comma","header_line":1,`
      + `"stations":["Ames"],"period":{"first":"2008-01-01","last":"2008-12-31"}}],`
      + `"layouts":[{"label":"L1","columns":[{"key":"day","heading":"Day","kind":"number"},`
      + `{"key":"rain","heading":"Rain","kind":"number","unit":"mm"},`
      + `{"key":"radiation","heading":"Radiation","kind":"number"}],`
      + `"usage":[{"station":"Ames","files":2,"period":{"first":"2005-01-01","last":"2008-12-31"}}]}],`
      + `"renames":[],"warnings":[{"label":"W1","columns":["radiation"],`
      + `"scales":[{"unit":"MJ/m2","typical":18.5,"files":["Ames/2005.csv"]},`
      + `{"unit":"kWh/m2","typical":5.1,"files":["Ames/2008.csv"]}]}],`
      + `"combinations":[{"layouts":["L1"],"columns":["day","rain","radiation"],"whole":true,"warnings":["W1"]}]}`
      + "\n"
}

// Spellings with the same `meaning` are one unit.
table Spelling | text: Str     | meaning: Int? {
  blank        | ""            | none
  missing      | "NA"          | none
  dash         | "[-]"         | none
  tonnes       | "t/ha"        | 1
  megagrams    | "Mg/ha"       | 1
  kilograms    | "kg/ha"       | 2
  tons         | "ton/ac"      | 3
  joules       | "MJ/m2"       | 4
  small_joules | "[mj/m²]"     | 4
  nitrogen     | "kg N/ha"     | 5
  knots        | "knots"       | 6
  degrees      | "°"           | 7
  yearly       | "t/ha/year"   | 9
  flux         | "µmol/(m2 s)" | 10
  feet         | "'"           | 8
}

type Written = listed(Spelling) | made_up(u8)

fn Written.text(self) -> Text {
  match self {
    :listed(spelling) => spelling.text
    :made_up(number) => "u{number}/ha"
  }
}

fn Written.meaning(self) -> Int? {
  match self {
    :listed(spelling) => spelling.meaning
    :made_up(number) => 100 + Int(number)
  }
}

// Temperatures are compared by whole years, and the others by files.
type Measurement = yield | temperature | mystery

// `run_on` is a heading such as yield_kg_N_ha.
type Place = row | round | square | run_on

data Drawn { unit: Written, place: Place, is_at_ames: Bool, has_notes: Bool, has_values: Bool }

// A unit goes in the row if a heading couldn't state it. One that's run on needs another file to
// show where it begins.
fn Drawn.place_among(self, others: [Drawn]) -> Place {
  has_twin = others.any(other => other.unit == @unit and other.place is :round | :square)
  fits_heading = @unit.text().has('/') and not @unit.text().starts_with("[")
  if fits_heading and (@place != :run_on or has_twin) { @place } else { :row }
}

// Every file has the same values, so only its unit sets it apart.
fn Drawn.text(self, measurement: Measurement, others: [Drawn]) -> Text {
  unit = @unit.text()
  (ending, below) = match @place_among(others) {
    :row => ("", unit[..])
    :round => (" ({unit})", "")
    :square => (" [{unit}]", "")
    :run_on => ("_{unit.replace("/", "_").replace(" ", "_")}", "")
  }

  header = "Plot,Height,{measurement.name}{ending}{if @has_notes { ",Notes" } else { "" }}"
  rows = if @has_values { "1,80,4.9\n2,82,5.1\n" } else { "1,80,NA\n2,82,NA\n" }
  "{header}\n,cm,{below}\n{rows}"
}

test "files are stacked with a warning exactly when they state different units" (
  measurement: Measurement,
  drawn: List<Drawn>,
) {
  texts = drawn.map(file => file.text(measurement, drawn))
  paths = List.filled_by(drawn.size, at => {
    "{if drawn[at].is_at_ames { "Ames" } else { "Boone" }}/{2000 + at}.csv"
  })

  found = survey_at(paths, texts)
  meanings = found.files.map(file => {
    drawn[paths.find(file.path) else panic("unknown")].unit.meaning()
  })

  expect found.layouts.sum(layout => layout.files.size) == drawn.size
  expect found.warnings.is_empty() == (count_units(meanings) <= 1)
  for warning in found.warnings {
    expect warning.sides.all(side => count_units(side.files.map(at => meanings[at])) <= 1)
  }

  for set in found.combinations {
    files = set.layouts.flat_map(at => found.layouts[at].files)
    is_stacked = set.columns.any(key => key.starts_with(measurement.name))
    are_mixed = count_units(files.map(at => meanings[at])) > 1
    expect not set.warnings.is_empty() or not (is_stacked and are_mixed)
  }
}

test "units needn't be settled for a column that isn't stacked" {
  found = survey_of([
    ("2000.csv", "Plot,Height,temperature\n,cm,'\n1,80,NA\n"),
    ("2001.csv", "Plot,Height,temperature (Mg/ha)\n,cm,\n1,80,NA\n"),
    ("2002.csv", "Plot,Height,temperature\n,cm,knots\n1,80,NA\n"),
  ])

  expect found.combinations.map(set => (set.columns, set.warnings))
    == [(["plot", "height", "temperature"], [0]), (["plot", "height"], [])]
}

// The file with no values goes with the larger side.
test "each side is spelled as in its own earliest file" {
  expect sides_in([
    table_of("Sun", "MJ/m2", 18),
    table_of("Sun", "", 18_000),
    "Plot,Height,Sun\n,cm,[mj/m²]\n1,80,NA\n",
    table_of("Sun", "Mj/M2", 18_000),
    table_of("Sun", "MJ/m2", 18_000),
  ]) == ["labeled MJ/m2, values near 18", "labeled mj/m², values near 18000, 1000 times larger"]
}

test "there's no guess at a conversion if either unit is unfamiliar" {
  (a, b) = each(("kg/ha", "ton/ac"), ("ton/ac", "t/ha"), ("ton/ac", "ton/ac"))
  expect sides_in([table_of("Yield", a, 5000), table_of("Yield", b, 5)])
    == ["labeled {a}, values near 5000", "labeled {b}, values near 5, 1000 times smaller"]
}

test "a row of units outranks a heading, but doesn't hide that headings differ" {
  expect sides_in([table_of("Yield (t/ha)", "ton/ac", 5), table_of("Yield (t/ha)", "", 5)])
    == ["labeled ton/ac, values near 5", "labeled t/ha, values near 5"]
  expect sides_in([table_of("Yield (t/ha)", "ton/ac", 5), table_of("Yield", "ton/ac", 5)]) == []
  expect sides_in([table_of("Yield (kg/ha)", "dry", 5), table_of("Yield (lb/ac)", "dry", 5)])
    == ["labeled kg/ha dry, values near 5", "labeled lb/ac dry, values near 5"]
}

// The third file brings in the headings' units, and `cm "` was once read as plain cm.
test "a heading's unit doesn't hide that rows of units differ" {
  (heading, first, second) = each(("cm", "\"", ""), ("cm", "°", "'"), ("kg/ha", "dry", "kg/ha dry"))
  found = survey_of([
    ("2000.csv", table_of("Gain ({heading})", first, 5)),
    ("2001.csv", table_of("Gain ({heading})", second, 5)),
    ("2002.csv", "Plot,Gain (mm),Notes\n,{first},\n1,5,\n2,5,\n"),
    ("2003.csv", "Plot,Gain (mm),Notes\n,{second},\n1,5,\n2,5,\n"),
  ])

  expect found.combinations.first_where(set => set.layouts == [0])?.warnings == [0]
}

test "a heading that changes an unfamiliar unit is a rename, with a warning" {
  found = survey_of([
    ("Ames/2005.csv", "Plot,Yield,Test weight (lb/bu)\n1,4.9,59.5\n2,5.1,60.1\n3,5.3,60.8\n"),
    ("Ames/2008.csv", "Plot,Yield,Test weight (kg/hL)\n1,4.9,76.6\n2,5.1,77.3\n3,5.3,78.2\n"),
  ])

  expect report.render(found, false) == """
    2 files: 2 in 2 layouts, 0 unassigned

    Family tree
    ===========
    L1 (2005)  Plot | Yield | Test weight (lb/bu)
    └─ L2 (2008)  renamed Test weight (lb/bu) → Test weight (kg/hL)

    Layouts
    =======
    L1  Plot | Yield | Test weight (lb/bu)
        Ames: 1 file, 2005
    L2  Plot | Yield | Test weight (kg/hL)
        Ames: 1 file, 2008

    Apparent renames
    ================
    Test weight (lb/bu) → Test weight (kg/hL) (likely, L1 to L2)
        the same name but for its unit or spacing, the same place in the header, one ends before the other begins

    Unit warnings
    =============
    W1  Test weight (lb/bu) / Test weight (kg/hL) seems to have changed units
        labeled lb/bu, values near 60.1
            Ames: 1 file, 2005
        labeled kg/hL, values near 77.3
            Ames: 1 file, 2008

    Combining
    =========
    L1 + L2 (2 files): can be stacked on all columns
        but first settle the units of Test weight (lb/bu) / Test weight (kg/hL) (W1)

    """
}
