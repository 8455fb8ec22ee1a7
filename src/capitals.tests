// Whole surveys of headings with T for a temperature, or Mg for magnesium.
import ./fixtures { sides_in, survey_of, survey_of_years, table_of }
import ./headings
import ./report

test "Soil Mg isn't in milligrams, nor Soil T in tonnes" {
  found = survey_of([
    ("Ames/2005.csv", "Plot,pH,Soil Mg\n1,6.4,190\n2,6.5,200\n3,6.6,210\n"),
    ("Ames/2008.csv", "Plot,pH,Soil Mg (ppm)\n1,6.4,190\n2,6.5,200\n3,6.6,210\n"),
    ("Ames/2011.csv", "Plot,pH,Soil T\n1,6.4,19\n2,6.5,20\n3,6.6,21\n"),
  ])

  expect report.render(found, false) == """
    3 files: 3 in 3 layouts, 0 unassigned

    Family tree
    ===========
    L1 (2005)  Plot | pH | Soil Mg
    └─ L2 (2008)  renamed Soil Mg → Soil Mg (ppm)
       └─ L3 (2011)  added Soil T; removed Soil Mg (ppm)

    Layouts
    =======
    L1  Plot | pH | Soil Mg
        Ames: 1 file, 2005
    L2  Plot | pH | Soil Mg (ppm)
        Ames: 1 file, 2008
    L3  Plot | pH | Soil T
        Ames: 1 file, 2011

    Apparent renames
    ================
    Soil Mg → Soil Mg (ppm) (likely, L1 to L2)
        the same name but for its unit or spacing, similar values, the same place in the header, one ends before the other begins

    Combining
    =========
    L1 + L2 (2 files): can be stacked on all columns
    L1 + L2 + L3 (3 files): can be stacked on Plot, pH

    """
}

test "Air T is a temperature" {
  found = survey_of([
    ("Ames/2005.csv", "Day,Rain (mm),Air T\n1,3,19\n2,4,20\n3,5,21\n"),
    ("Ames/2008.csv", "Day,Rain (mm),Air T\n1,3,66\n2,4,68\n3,5,70\n"),
  ])

  expect report.render(found, false) == """
    2 files: 2 in 1 layout, 0 unassigned

    Family tree
    ===========
    L1 (2005 to 2008)  Day | Rain (mm) | Air T

    Layouts
    =======
    L1  Day | Rain (mm) | Air T
        Ames: 2 files, 2005 to 2008

    Unit warnings
    =============
    W1  Air T seems to have changed units
        values near 20
            Ames: 1 file, 2005
        values near 68, as if in °F rather than °C
            Ames: 1 file, 2008

    Combining
    =========
    L1 (2 files): can be stacked on all columns
        but first settle the units of Air T (W1)

    """
}

test "other units with these letters are still stated" {
  (heading, below, unit) = each(
    ("Yield Mg/ha", "", "t/ha"),
    ("Yield (T/ha)", "", "t/ha"),
    ("Seed mg", "", "mg"),
    ("SEED MG", "", "mg"),
    ("Grain t", "", "t"),
    ("Grain", "T", "t"),
    ("Seed", "Mg", "mg"),
    ("Soil (ppm) Mg", "", "ppm"),
    ("Air T (C)", "", "°C"),
    ("Air (F) T", "", "°F"),
  )

  found = survey_of_years([table_of(heading, below, 5)])
  expect found.layouts[0].columns[2].unit()?.shown == unit
}

test "in closing brackets, they count as other words do" {
  expect sides_in([table_of("Weight (T)", "", 5), table_of("Weight (Mg)", "", 5)]) == []
  expect sides_in([table_of("Weight (T)", "", 5), table_of("Weight (kg)", "", 5)])
    == ["labeled t, values near 5", "labeled kg, values near 5"]
}

test "brackets still count when another spelling takes their unit away" {
  names = ["Seed weight Mg", "Seed weight (mg)", "Seed weight (g)"]
  expect sides_in(names.map(heading => table_of(heading, "", 5)))
    == ["labeled mg, values near 5", "labeled g, values near 5"]
}

test "brackets with a slash outrank a capital" {
  texts = ["Price USD/T", "Price (USD/T)"].map(heading => table_of(heading, "", 5))
  expect survey_of_years(texts).layouts[0].columns[2].unit()?.shown == "USD/T"
}

table Subject | text: Str        | may_be_warm: Bool {
  soil        | "Soil"           | true
  shouted     | "AIR"            | true
  numbered    | "Probe 2 (top)"  | true
  yield       | "Yield"          | false
  weight      | "Weight of leaf" | false
}

table Joint | before: Str | after: Str {
  space     | " "         | ""
  underline | "_"         | ""
  dotted    | "."         | "."
  round     | " ("        | ")"
  square    | " ["        | "]"
  serial    | " "         | " (S/N: 7)"
}

type Spelling = as_written | lower | upper | run_on

fn Spelling.of(self, heading: Str) -> Text {
  match self {
    :as_written => heading
    :lower => heading.lower_ascii()
    :upper => heading.upper_ascii()
    :run_on => headings.key_of(heading).replace(" ", "_")
  }
}

type Spellings = List<Spelling> where it.size <= 2

// Returns the heading among other spellings of it.
fn spelled(heading: Str, earlier: [Spelling], later: [Spelling]) -> List<Text> {
  (earlier + [Spelling.as_written] + later).map(spelling => spelling.of(heading))
}

test "no spelling of a heading that ends in T or Mg states a unit" (
  subject: Subject,
  joint: Joint,
  earlier: Spellings,
  later: Spellings,
) {
  heading = "{subject.text}{joint.before}{each("T", "Mg")}{joint.after}"
  found = survey_of_years(spelled(heading, earlier, later).map(own => table_of(own, "", 5)))
  expect found.files.all(file => (file.table() else panic("no table")).columns[2].unit() is none)
  expect found.warnings.is_empty()
}

test "a name that ends in T is watched for Fahrenheit, unless it suggests something else" (
  subject: Subject,
  joint: Joint,
  earlier: Spellings,
  later: Spellings,
) {
  heading = "{subject.text}{joint.before}T{joint.after}"
  texts = spelled(heading, earlier, later).map(own => table_of(own, "", 20))
  sides = sides_in(texts + [table_of(heading.lower_ascii(), "", 68)])
  expect sides.has("values near 68, as if in °F rather than °C") == subject.may_be_warm
}
