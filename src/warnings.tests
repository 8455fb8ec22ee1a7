import random
import ./fixtures { plots, survey_at, survey_of, survey_of_years }
import ./report

// Surveys one station's tables, a year apart, and returns the files of each side that's warned of.
fn files_by_side(texts: [Text]) -> List<List<Int>> {
  found = survey_of_years(texts)
  found.warnings.flat_map(warning => warning.sides.map(side => side.files))
}

test "values that jump under the same heading, even if they jump back" {
  heading = each("yield", "yield (kg/ha)", "mystery")
  expect files_by_side([5200.0, 4100.0, 5.5, 4.8, 6000.0].map(middle => plots(heading, middle)))
    == [[0, 1, 4], [2, 3]]
}

test "stated units that differ, even if the values don't" {
  expect files_by_side([
    plots("yield (kg/ha)", 5000.0),
    plots("yield_lb_ac", 4800.0),
    plots("yield", 5100.0),
  ]) == [[0, 2], [1]]
  expect files_by_side(["plot,yield\n,kg/ha\n1,NA\n2,4\n", "plot,yield\n,t/ha\n1,4\n"])
    == [[0], [1]]
}

test "no warning for a bad year, for plot numbers, or for two units side by side" {
  expect files_by_side([5200.0, 1900.0, 4800.0].map(middle => plots("yield", middle))).is_empty()
  expect files_by_side([2.0, 2000.0].map(middle => plots("sample_id", middle))).is_empty()
  expect files_by_side(["temp_c,temp_f\n20,68\n21,70\n", "temp_c,temp_f\n10,50\n11,52\n"])
    .is_empty()
}

test "no warning for eighty years of showers" {
  var rng = random.new(each(0..10))
  years = List.filled_by(80, _ => {
    days = List.filled_by(20, day => {
      rain = if rng.below(3) == 0 { -6.0 * rng.float().ln() } else { 0.0 }
      "{day},{rain.to_fixed(1)}\n"
    })

    "day,rain\n{days.join("")}"
  })

  expect files_by_side(years).is_empty()
}

test "a Fahrenheit winter goes with its own summer" {
  celsius = [3.0, 15.0, 27.0, 14.0]
  fahrenheit = [37.0, 59.0, 81.0, 57.0]
  texts = (fahrenheit[..] + fahrenheit + celsius + celsius).map(middle => plots("tmax", middle))
  paths = List.filled_by(16, at => "Ames/{2000 + at / 4}/{at % 4}.csv")
  found = survey_at(paths, texts)
  expect found.warnings.map(warning => warning.sides.map(side => side.files))
    == [[List.filled_by(8, at => at), List.filled_by(8, at => 8 + at)]]
}

test "a change at one station shows though others fill the gap" {
  found = survey_of([
    ("Ames/2000.csv", plots("height", 90.0)),
    ("Ames/2001.csv", plots("height", 92.0)),
    ("Ames/2002.csv", plots("height", 36.0)),
    ("Ames/2003.csv", plots("height", 35.0)),
    ("Boone/2000.csv", plots("height", 50.0)),
    ("Clay/2000.csv", plots("height", 68.0)),
  ])

  expect report.render(found, false).ends_with("""
    W1  height seems to have changed units at Ames
        values near 92
            Ames: 2 files, 2000 to 2001
        values near 36, 2.56 times smaller, as if in inches rather than cm
            Ames: 2 files, 2002 to 2003

    Combining
    =========
    L1 (6 files): can be stacked on all columns
        but first settle the units of height (W1)

    """)
}

test "one word beneath headings in two units is shown with each of them" {
  found = survey_of([
    ("Ames/2005.csv", "Plot,Height,Yield (kg/ha)\n,cm,dry\n1,80,4500\n2,82,4600\n"),
    ("Ames/2006.csv", "Plot,Height,Yield (lb/ac)\n,cm,dry\n1,80,4400\n2,82,4500\n"),
  ])

  expect report.render(found, false) == """
    2 files: 2 in 2 layouts, 0 unassigned

    Family tree
    ===========
    L1 (2005)  Plot | Height | Yield (kg/ha)
    └─ L2 (2006)  renamed Yield (kg/ha) → Yield (lb/ac)

    Layouts
    =======
    L1  Plot | Height | Yield (kg/ha)
        Ames: 1 file, 2005
    L2  Plot | Height | Yield (lb/ac)
        Ames: 1 file, 2006

    Apparent renames
    ================
    Yield (kg/ha) → Yield (lb/ac) (likely, L1 to L2)
        the same name but for its unit or spacing, similar values, the same place in the header, one ends before the other begins

    Unit warnings
    =============
    W1  Yield (kg/ha) / Yield (lb/ac) seems to have changed units
        labeled kg/ha dry, values near 4600
            Ames: 1 file, 2005
        labeled lb/ac dry, values near 4500
            Ames: 1 file, 2006

    Combining
    =========
    L1 + L2 (2 files): can be stacked on all columns
        but first settle the units of Yield (kg/ha) / Yield (lb/ac) (W1)

    """
}
