import ../fixtures { sides_in, survey_of, survey_of_years, table_of }
import ../report

expect by_key(each("plot no", "sowing date", "bag id", "(unnamed)", "flag (2)")) == :bookkeeping
expect by_key(each("plot yield", "ph")) == :measurement

test "a column may have one role in comparisons, and another in families" {
  (heading, unit, cell, compared, related) = each(
    ("Rain", "", "800", Role.measurement, Role.measurement),
    ("Rain per year", "", "800", Role.measurement, Role.bookkeeping),
    ("Treatment", "kg/ha", "800", Role.measurement, Role.bookkeeping),
    ("Date (dd/mm/yyyy)", "", "17/08/2005", Role.bookkeeping, Role.measurement),
    ("Treatment", "", "800", Role.bookkeeping, Role.bookkeeping),
  )

  found = survey_of_years(["Plot,Height,{heading}\n,cm,{unit}\n1,80,{cell}\n"])
  column = found.layouts[0].columns[2]
  expect in_comparisons(column) == compared and in_families(column) == related
}

test "Rain per year gets a warning, but doesn't relate two layouts" {
  found = survey_of_years([
    "Plot,Rain per year,Oil\n1,800,40\n2,810,41\n",
    "Plot,Rain per year,Height\n1,31,800\n2,32,820\n",
  ])

  expect found.warnings.size == 1 and found.descents[1] is none
}

test "a measurement at a date gets a warning, and the date itself doesn't" {
  found = survey_of([
    (
      "Ames/2005.csv",
      "Plot,Sowing date,Nitrate at sowing date,Biomass on harvest date\n,DOY,mmol,\n1,120,4.5,9100\n2,121,4.6,9300\n",
    ),
    (
      "Ames/2006.csv",
      "Plot,Sowing date,Nitrate at sowing date,Biomass on harvest date\n,day of year,µmol,\n1,118,4500,9.1\n2,119,4600,9.3\n",
    ),
  ])

  expect report.render(found, false) == """
    2 files: 2 in 1 layout, 0 unassigned

    Family tree
    ===========
    L1 (2005 to 2006)  Plot | Sowing date | Nitrate at sowing date | Biomass on harvest date

    Layouts
    =======
    L1  Plot | Sowing date | Nitrate at sowing date | Biomass on harvest date
        Ames: 2 files, 2005 to 2006

    Unit warnings
    =============
    W1  Nitrate at sowing date seems to have changed units
        labeled mmol, values near 4.6
            Ames: 1 file, 2005
        labeled µmol, values near 4600, 1000 times larger
            Ames: 1 file, 2006
    W2  Biomass on harvest date seems to have changed units
        values near 9300
            Ames: 1 file, 2005
        values near 9.3, 1000 times smaller, as if in t/ha rather than kg/ha
            Ames: 1 file, 2006

    Combining
    =========
    L1 (2 files): can be stacked on all columns
        but first settle the units of Nitrate at sowing date (W1)
        but first settle the units of Biomass on harvest date (W2)

    """
}

table Word | text: Str {
  nitrate  | "Nitrate"
  plants   | "plants"
  sowing   | "sowing"
  at       | "at"
  on       | "ON"
  by       | "by"
  onset    | "onset"
}

type Words = List<Word> where it.size <= 4

// Two units, or none, for a column of these values.
table Change | first: Str | second: Str | later_value: Int {
  unfamiliar | "mmol"     | "µmol"      | 5
  unlabeled  | ""         | ""          | 5000
}

fn names_a_measurement(words: [Word]) -> Bool {
  words.size > 1 and words[1..].any(word => word is :at | :on | :by)
}

test "a heading that ends in a date brings a warning just if it's of something at, on or by it" (
  words: Words,
  change: Change,
) {
  ending = each("date", "Year", "date*", "date (no/plot)")
  heading = (words.map(word => word.text) + [ending]).join(each(" ", "_"))
  sides = sides_in([
    table_of(heading, change.first, 5),
    table_of(heading, change.second, change.later_value),
  ])

  expect sides.size == if names_a_measurement(words) { 2 } else { 0 }
}

// Layouts are related if they share half of the smaller one's measurements.
test "a heading that ends in a date relates layouts just if it's of something at, on or by it" (
  words: Words,
) {
  heading = (words.map(word => word.text) + [each("date", "year")]).join(" ")
  found = survey_of_years([
    "Plot,{heading},Oil\n1,5,40\n2,5,41\n",
    "Plot,{heading},Height\n1,5,800\n2,5,820\n",
  ])

  expect (found.descents[1] is not none) == names_a_measurement(words)
}

test "dates are bookkeeping even if they're at, on or by a date, and so is the gas NO" {
  expect sides_in([
    "Plot,Sown on date,NO\n,ISO,ppt\n1,2004-03-01,5\n2,2004-03-02,6\n",
    "Plot,Sown on date,NO\n,DMY,ppb\n1,01.03.2005,5\n2,02.03.2005,6\n",
  ]).is_empty()
}
