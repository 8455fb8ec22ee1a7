import random
import ./fixtures { count_units, plots, survey_at, survey_of, survey_of_years }
import ./report

// Surveys one station's tables, a year apart, and returns the files of each side that's warned of.
fn files_by_side(texts: [Text]) -> List<List<Int>> {
  found = survey_of_years(texts)
  found.warnings.flat_map(warning => warning.sides.map(side => side.files))
}

test "values that jump under the same heading, even if they jump back" {
  heading = each("yield", "yield (kg/ha)", "mystery")
  expect files_by_side([5200.0, 4100.0, 5.5, 4.8, 6000.0].map(middle => plots(heading, middle)))
    == [[0, 1, 4], [2, 3]]
}

test "stated units that differ, even if the values don't" {
  expect files_by_side([
    plots("yield (kg/ha)", 5000.0),
    plots("yield_lb_ac", 4800.0),
    plots("yield", 5100.0),
  ]) == [[0, 2], [1]]
  expect files_by_side(["plot,yield\n,kg/ha\n1,NA\n2,4\n", "plot,yield\n,t/ha\n1,4\n"])
    == [[0], [1]]
}

test "no warning for a bad year, for plot numbers, or for two units side by side" {
  expect files_by_side([5200.0, 1900.0, 4800.0].map(middle => plots("yield", middle))).is_empty()
  expect files_by_side([2.0, 2000.0].map(middle => plots("sample_id", middle))).is_empty()
  expect files_by_side(["temp_c,temp_f\n20,68\n21,70\n", "temp_c,temp_f\n10,50\n11,52\n"])
    .is_empty()
}

test "no warning for eighty years of showers" {
  var rng = random.new(each(0..10))
  years = List.filled_by(80, _ => {
    days = List.filled_by(20, day => {
      rain = if rng.below(3) == 0 { -6.0 * rng.float().ln() } else { 0.0 }
      "{day},{rain.to_fixed(1)}\n"
    })

    "day,rain\n{days.join("")}"
  })

  expect files_by_side(years).is_empty()
}

test "a Fahrenheit winter goes with its own summer" {
  celsius = [3.0, 15.0, 27.0, 14.0]
  fahrenheit = [37.0, 59.0, 81.0, 57.0]
  texts = (fahrenheit[..] + fahrenheit + celsius + celsius).map(middle => plots("tmax", middle))
  paths = List.filled_by(16, at => "Ames/{2000 + at / 4}/{at % 4}.csv")
  found = survey_at(paths, texts)
  expect found.warnings.map(warning => warning.sides.map(side => side.files))
    == [[List.filled_by(8, at => at), List.filled_by(8, at => 8 + at)]]
}

test "a change at one station shows though others fill the gap" {
  found = survey_of([
    ("Ames/2000.csv", plots("height", 90.0)),
    ("Ames/2001.csv", plots("height", 92.0)),
    ("Ames/2002.csv", plots("height", 36.0)),
    ("Ames/2003.csv", plots("height", 35.0)),
    ("Boone/2000.csv", plots("height", 50.0)),
    ("Clay/2000.csv", plots("height", 68.0)),
  ])

  expect report.render(found, false).ends_with("""
    W1  height seems to have changed units at Ames
        values near 92
            Ames: 2 files, 2000 to 2001
        values near 36, 2.56 times smaller, as if in inches rather than cm
            Ames: 2 files, 2002 to 2003

    Combining
    =========
    L1 (6 files): can be stacked on all columns
        but first settle the units of height (W1)

    """)
}

test "a unit that can't be converted still brings a warning" {
  found = survey_of([
    ("Ames/2005.csv", "Plot,Yield,Height\n,t/ha,cm\n1,4.9,80\n2,5.1,82\n3,5.3,84\n"),
    ("Ames/2008.csv", "Plot,Yield,Height\n,ton/ac,cm\n1,2.2,80\n2,2.3,82\n3,2.4,84\n"),
  ])

  expect report.render(found, false) == """
    2 files: 2 in 1 layout, 0 unassigned

    Family tree
    ===========
    L1 (2005 to 2008)  Plot | Yield | Height

    Layouts
    =======
    L1  Plot | Yield | Height
        Ames: 2 files, 2005 to 2008

    Unit warnings
    =============
    W1  Yield seems to have changed units
        labeled t/ha, values near 5.1
            Ames: 1 file, 2005
        labeled ton/ac, values near 2.3
            Ames: 1 file, 2008

    Combining
    =========
    L1 (2 files): can be stacked on all columns
        but first settle the units of Yield (W1)

    """
}

// Spellings with the same `meaning` are one unit.
table Spelling | text: Str     | meaning: Int? {
  blank        | ""            | none
  missing      | "NA"          | none
  dash         | "[-]"         | none
  tonnes       | "t/ha"        | 1
  megagrams    | "Mg/ha"       | 1
  kilograms    | "kg/ha"       | 2
  tons         | "ton/ac"      | 3
  joules       | "MJ/m2"       | 4
  small_joules | "[mj/m²]"     | 4
  nitrogen     | "kg N/ha"     | 5
  knots        | "knots"       | 6
  degrees      | "°"           | 7
  yearly       | "t/ha/year"   | 9
  flux         | "µmol/(m2 s)" | 10
  feet         | "'"           | 8
}

type Written = listed(Spelling) | made_up(u8)

fn Written.text(self) -> Text {
  match self {
    :listed(spelling) => spelling.text
    :made_up(number) => "u{number}/ha"
  }
}

fn Written.meaning(self) -> Int? {
  match self {
    :listed(spelling) => spelling.meaning
    :made_up(number) => 100 + Int(number)
  }
}

// Temperatures are compared by whole years, and the others by files.
type Measurement = yield | temperature | mystery

// `run_on` is a heading such as yield_kg_N_ha.
type Place = row | round | square | run_on

data Drawn { unit: Written, place: Place, is_at_ames: Bool, has_notes: Bool, has_values: Bool }

// A unit goes in the row if a heading couldn't state it. One that's run on needs another file to
// show where it begins.
fn Drawn.place_among(self, others: [Drawn]) -> Place {
  has_twin = others.any(other => other.unit == @unit and other.place is :round | :square)
  fits_heading = @unit.text().has('/') and not @unit.text().starts_with("[")
  if fits_heading and (@place != :run_on or has_twin) { @place } else { :row }
}

// Every file has the same values, so only its unit sets it apart.
fn Drawn.text(self, measurement: Measurement, others: [Drawn]) -> Text {
  unit = @unit.text()
  (ending, below) = match @place_among(others) {
    :row => ("", unit[..])
    :round => (" ({unit})", "")
    :square => (" [{unit}]", "")
    :run_on => ("_{unit.replace("/", "_").replace(" ", "_")}", "")
  }

  header = "Plot,Height,{measurement.name}{ending}{if @has_notes { ",Notes" } else { "" }}"
  rows = if @has_values { "1,80,4.9\n2,82,5.1\n" } else { "1,80,NA\n2,82,NA\n" }
  "{header}\n,cm,{below}\n{rows}"
}

test "files are stacked with a warning exactly when they state different units" (
  measurement: Measurement,
  drawn: List<Drawn>,
) {
  texts = drawn.map(file => file.text(measurement, drawn))
  paths = List.filled_by(drawn.size, at => {
    "{if drawn[at].is_at_ames { "Ames" } else { "Boone" }}/{2000 + at}.csv"
  })

  found = survey_at(paths, texts)
  meanings = found.files.map(file => {
    drawn[paths.find(file.path) else panic("unknown")].unit.meaning()
  })

  expect found.layouts.sum(layout => layout.files.size) == drawn.size
  expect found.warnings.is_empty() == (count_units(meanings) <= 1)
  for warning in found.warnings {
    expect warning.sides.all(side => count_units(side.files.map(at => meanings[at])) <= 1)
  }

  for set in found.combinations {
    files = set.layouts.flat_map(at => found.layouts[at].files)
    is_stacked = set.columns.any(key => key.starts_with(measurement.name))
    are_mixed = count_units(files.map(at => meanings[at])) > 1
    expect not set.warnings.is_empty() or not (is_stacked and are_mixed)
  }
}

test "a heading that changes an unfamiliar unit is a rename, with a warning" {
  found = survey_of([
    ("Ames/2005.csv", "Plot,Yield,Test weight (lb/bu)\n1,4.9,59.5\n2,5.1,60.1\n3,5.3,60.8\n"),
    ("Ames/2008.csv", "Plot,Yield,Test weight (kg/hL)\n1,4.9,76.6\n2,5.1,77.3\n3,5.3,78.2\n"),
  ])

  expect report.render(found, false) == """
    2 files: 2 in 2 layouts, 0 unassigned

    Family tree
    ===========
    L1 (2005)  Plot | Yield | Test weight (lb/bu)
    └─ L2 (2008)  renamed Test weight (lb/bu) → Test weight (kg/hL)

    Layouts
    =======
    L1  Plot | Yield | Test weight (lb/bu)
        Ames: 1 file, 2005
    L2  Plot | Yield | Test weight (kg/hL)
        Ames: 1 file, 2008

    Apparent renames
    ================
    Test weight (lb/bu) → Test weight (kg/hL) (likely, L1 to L2)
        the same name but for its unit or spacing, the same place in the header, one ends before the other begins

    Unit warnings
    =============
    W1  Test weight (lb/bu) / Test weight (kg/hL) seems to have changed units
        labeled lb/bu, values near 60.1
            Ames: 1 file, 2005
        labeled kg/hL, values near 77.3
            Ames: 1 file, 2008

    Combining
    =========
    L1 + L2 (2 files): can be stacked on all columns
        but first settle the units of Test weight (lb/bu) / Test weight (kg/hL) (W1)

    """
}
