import ../fixtures { sides_in, survey_of, survey_of_years, table_of }
import ../report

expect by_key(each("plot no", "sowing date", "bag id", "(unnamed)", "flag (2)")) == :bookkeeping
expect by_key(each("plot yield", "ph")) == :measurement

test "a column may have one role in comparisons, and another in families" {
  (heading, unit, cell, compared, related) = each(
    ("Rain", "", "800", Role.measurement, Role.measurement),
    ("Rain per year", "", "800", Role.measurement, Role.bookkeeping),
    ("Treatment", "kg/ha", "800", Role.measurement, Role.bookkeeping),
    ("Date (dd/mm/yyyy)", "", "17/08/2005", Role.bookkeeping, Role.measurement),
    ("Treatment", "", "800", Role.bookkeeping, Role.bookkeeping),
  )

  found = survey_of_years(["Plot,Height,{heading}\n,cm,{unit}\n1,80,{cell}\n"])
  column = found.layouts[0].columns[2]
  expect in_comparisons(column) == compared and in_families(column) == related
}

test "Rain per year gets a warning, but doesn't relate two layouts" {
  found = survey_of_years([
    "Plot,Rain per year,Oil\n1,800,40\n2,810,41\n",
    "Plot,Rain per year,Height\n1,31,800\n2,32,820\n",
  ])

  expect found.warnings.size == 1 and found.descents[1] is none
}

test "a measurement at a date gets a warning, and the date itself doesn't" {
  found = survey_of([
    (
      "Ames/2005.csv",
      "Plot,Sowing date,Nitrate at sowing date,Biomass on harvest date\n,DOY,mmol,\n1,120,4.5,9100\n2,121,4.6,9300\n",
    ),
    (
      "Ames/2006.csv",
      "Plot,Sowing date,Nitrate at sowing date,Biomass on harvest date\n,day of year,µmol,\n1,118,4500,9.1\n2,119,4600,9.3\n",
    ),
  ])

  expect report.render(found, false) == """
    2 files: 2 in 1 layout, 0 unassigned

    Family tree
    ===========
    L1 (2005 to 2006)  Plot | Sowing date | Nitrate at sowing date | Biomass on harvest date

    Layouts
    =======
    L1  Plot | Sowing date | Nitrate at sowing date | Biomass on harvest date
        Ames: 2 files, 2005 to 2006

    Unit warnings
    =============
    W1  Nitrate at sowing date seems to have changed units
        labeled mmol, values near 4.6
            Ames: 1 file, 2005
        labeled µmol, values near 4600, 1000 times larger
            Ames: 1 file, 2006
    W2  Biomass on harvest date seems to have changed units
        values near 9300
            Ames: 1 file, 2005
        values near 9.3, 1000 times smaller, as if in t/ha rather than kg/ha
            Ames: 1 file, 2006

    Combining
    =========
    L1 (2 files): can be stacked on all columns
        but first settle the units of Nitrate at sowing date (W1)
        but first settle the units of Biomass on harvest date (W2)

    """
}

table Word | text: Str {
  nitrate  | "Nitrate"
  plants   | "plants"
  sowing   | "sowing"
  at       | "at"
  on       | "ON"
  by       | "by"
  onset    | "onset"
}

type Words = List<Word> where it.size <= 4

// Two units, or none, for a column of these values.
table Change | first: Str | second: Str | later_value: Int {
  unfamiliar | "mmol"     | "µmol"      | 5
  unlabeled  | ""         | ""          | 5000
}

fn names_a_measurement(words: [Word]) -> Bool {
  words.size > 1 and words[1..].any(word => word is :at | :on | :by)
}

test "a heading that ends in a date brings a warning just if it's of something at, on or by it" (
  words: Words,
  change: Change,
) {
  ending = each("date", "Year", "date*", "date (no/plot)")
  heading = (words.map(word => word.text) + [ending]).join(each(" ", "_"))
  sides = sides_in([
    table_of(heading, change.first, 5),
    table_of(heading, change.second, change.later_value),
  ])

  expect sides.size == if names_a_measurement(words) { 2 } else { 0 }
}

// Layouts are related if they share half of the smaller one's measurements.
test "a heading that ends in a date relates layouts just if it's of something at, on or by it" (
  words: Words,
) {
  heading = (words.map(word => word.text) + [each("date", "year")]).join(" ")
  found = survey_of_years([
    "Plot,{heading},Oil\n1,5,40\n2,5,41\n",
    "Plot,{heading},Height\n1,5,800\n2,5,820\n",
  ])

  expect (found.descents[1] is not none) == names_a_measurement(words)
}

test "dates are bookkeeping even if they're at, on or by a date, and so is the gas NO" {
  expect sides_in([
    "Plot,Sown on date,NO\n,ISO,ppt\n1,2004-03-01,5\n2,2004-03-02,6\n",
    "Plot,Sown on date,NO\n,DMY,ppb\n1,01.03.2005,5\n2,02.03.2005,6\n",
  ]).is_empty()
}

test "the format of a date is no reason for a warning" {
  found = survey_of([
    ("2005.csv", "Date (dd/mm/yyyy),Yield\n17/08/2005,5\n18/08/2005,5\n"),
    ("2006.csv", "Date (mm/dd/yyyy),Yield\n08/17/2006,5\n08/18/2006,5\n"),
  ])

  expect found.warnings.is_empty()
}

test "the format of a date is no reason for a warning, with a slash or without" {
  found = survey_of_years([
    "Date (dd/mm/yyyy),Yield\n17/08/2005,5\n18/08/2005,5\n",
    "Date (yyyy-mm-dd),Yield\n2006-08-17,5\n2006-08-18,5\n",
  ])

  expect found.renames.size == 1 and found.warnings.is_empty()
}

expect sides_in([table_of("Rep", "no.", 1), table_of("Rep", "#", 1)]) == []

test "a bookkeeping word doesn't hide a measurement" {
  (name, a, b) = each(
    ("Treatment", "kg N/ha", "lb N/ac"),
    ("Treatment", "kg N/ha/year", "lb N/ac/year"),
    ("Rain", "mm/year", "in/year"),
  )

  expect sides_in([table_of("{name} ({a})", "", 90), table_of("{name} ({b})", "", 80)])
    == ["labeled {a}, values near 90", "labeled {b}, values near 80"]
}

test "an amount isn't bookkeeping, whatever its heading ends in" {
  heading = each("Rain per year", "Rain to date", "Treatment", "")
  expect sides_in([
    "Plot,{heading},Height\n,mm,cm\n1,800,80\n2,800,82\n",
    "Plot,{heading},Height\n,in,cm\n1,790,80\n2,790,82\n",
  ]) == ["labeled mm, values near 800", "labeled inches, values near 790"]
}

test "a heading such as Rain per year shows an amount with no row of units" {
  heading = each("Rain per year", "Rain mm/year", "Yield previous year", "Tillers to date")
  expect sides_in([table_of(heading, "", 5000), table_of(heading, "", 5)]).size == 2
}

table HeadingWord | text: Str {
  rain            | "Rain"
  mystery         | "Mystery"
  treatment       | "Treatment"
  plot            | "Plot"
  per             | "per"
  year            | "year"
  date            | "date"
  code            | "code"
}

type HeadingWords = List<HeadingWord> where it.size <= 3

// Each of these is a unit that the survey knows, or has a slash.
table Amount | text: Str {
  mm         | "mm"
  inches     | "in"
  kilograms  | "kg/ha"
  nitrogen   | "lb N/ac"
}

test "numbers in two units bring a warning, whatever their heading is" (
  words: HeadingWords,
  first: Amount,
  second: Amount,
) {
  heading = words.map(word => word.text).join(" ")
  texts = [first, second].map(unit => "Bag,{heading},Height\n,{unit.text},cm\n1,90,80\n2,90,82\n")
  found = survey_of_years(texts)
  expect found.combinations.map(set => set.warnings.is_empty()) == [first == second]
}

test "dates, and numbers that only tell rows apart, bring no warning" {
  (heading, first, second, cell) = each(
    ("Sowing date", "dd/mm/yyyy", "yyyy-mm-dd", "2004-03-17"),
    ("Height date", "dd/mm/yyyy", "yyyy-mm-dd", "2004-03-17"),
    ("Sowing date", "dd/mm/yyyy", "mm/dd/yyyy", ""),
    ("Date (day/month/year)", "no.", "#", "170304"),
    ("Harvest year", "yyyy", "year", "2004"),
    ("Moisture sample id", "no.", "#", "17"),
  )

  texts =
    [first, second].map(unit => "Plot,{heading},Height\n,{unit},cm\n1,{cell},80\n2,{cell},82\n")
  expect survey_of_years(texts).warnings.is_empty()
}
