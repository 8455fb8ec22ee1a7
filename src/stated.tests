import ./fixtures { sides_in, survey_of, survey_of_years, table_of }
import ./report

test "an exponent in brackets states a unit" {
  found = survey_of([
    ("Ames/2005.csv", "Plot,Yield,N rate (kg N ha-1)\n1,4.9,140\n2,5.1,150\n3,5.3,160\n"),
    ("Ames/2008.csv", "Plot,Yield,N rate (lb N ac-1)\n1,4.9,135\n2,5.1,145\n3,5.3,155\n"),
  ])

  expect report.render(found, false) == """
    2 files: 2 in 2 layouts, 0 unassigned

    Family tree
    ===========
    L1 (2005)  Plot | Yield | N rate (kg N ha-1)
    └─ L2 (2008)  renamed N rate (kg N ha-1) → N rate (lb N ac-1)

    Layouts
    =======
    L1  Plot | Yield | N rate (kg N ha-1)
        Ames: 1 file, 2005
    L2  Plot | Yield | N rate (lb N ac-1)
        Ames: 1 file, 2008

    Apparent renames
    ================
    N rate (kg N ha-1) → N rate (lb N ac-1) (likely, L1 to L2)
        the same name but for its unit or spacing, the same place in the header, one ends before the other begins

    Unit warnings
    =============
    W1  N rate (kg N ha-1) / N rate (lb N ac-1) seems to have changed units
        labeled kg N ha-1, values near 150
            Ames: 1 file, 2005
        labeled lb N ac-1, values near 145
            Ames: 1 file, 2008

    Combining
    =========
    L1 + L2 (2 files): can be stacked on all columns
        but first settle the units of N rate (kg N ha-1) / N rate (lb N ac-1) (W1)

    """
}

test "the word per in brackets states a unit" {
  found = survey_of([
    ("Ames/2005.csv", "Plot,Height,Yield (tons per ha)\n1,80,4.9\n2,82,5.1\n3,84,5.3\n"),
    ("Ames/2008.csv", "Plot,Height,Yield (cwt per ha)\n1,80,4.9\n2,82,5.1\n3,84,5.3\n"),
  ])

  expect report.render(found, false) == """
    2 files: 2 in 2 layouts, 0 unassigned

    Family tree
    ===========
    L1 (2005)  Plot | Height | Yield (tons per ha)
    └─ L2 (2008)  renamed Yield (tons per ha) → Yield (cwt per ha)

    Layouts
    =======
    L1  Plot | Height | Yield (tons per ha)
        Ames: 1 file, 2005
    L2  Plot | Height | Yield (cwt per ha)
        Ames: 1 file, 2008

    Apparent renames
    ================
    Yield (tons per ha) → Yield (cwt per ha) (likely, L1 to L2)
        the same name but for its unit or spacing, the same place in the header, one ends before the other begins

    Unit warnings
    =============
    W1  Yield (tons per ha) / Yield (cwt per ha) seems to have changed units
        labeled tons per ha, values near 5.1
            Ames: 1 file, 2005
        labeled cwt per ha, values near 5.1
            Ames: 1 file, 2008

    Combining
    =========
    L1 + L2 (2 files): can be stacked on all columns
        but first settle the units of Yield (tons per ha) / Yield (cwt per ha) (W1)

    """
}

test "ways of dividing agree, in headings and in rows of units" {
  found = survey_of([
    (
      "Ames/2005.csv",
      "Plot,Yield,Sun,N rate (kg N/ha)\n,t/ha,MJ/m2/d,\n1,4.9,17,140\n2,5.1,18,150\n3,5.3,19,160\n",
    ),
    (
      "Ames/2008.csv",
      "Plot,Yield,Sun,N rate (kg N ha⁻¹)\n,t ha-1,MJ m-2 d-1,\n1,4.9,17,140\n2,5.1,18,150\n3,5.3,19,160\n",
    ),
  ])

  expect report.render(found, false) == """
    2 files: 2 in 2 layouts, 0 unassigned

    Family tree
    ===========
    L1 (2005)  Plot | Yield | Sun | N rate (kg N/ha)
    └─ L2 (2008)  renamed N rate (kg N/ha) → N rate (kg N ha⁻¹)

    Layouts
    =======
    L1  Plot | Yield | Sun | N rate (kg N/ha)
        Ames: 1 file, 2005
    L2  Plot | Yield | Sun | N rate (kg N ha⁻¹)
        Ames: 1 file, 2008

    Apparent renames
    ================
    N rate (kg N/ha) → N rate (kg N ha⁻¹) (likely, L1 to L2)
        the same name but for its unit or spacing, similar values, the same place in the header, one ends before the other begins

    Combining
    =========
    L1 + L2 (2 files): can be stacked on all columns

    """
}

test "brackets with a hyphen or a per that divides nothing state no unit" {
  text = each("rep-1", "rep A-4", "rep A-12", "rep 2-1", "per", "upper leaf", "2 per plot")
  expect sides_in([table_of("Score ({text})", "", 5), table_of("Score (late)", "", 5)]) == []
}

test "an exponent alone isn't the unit that it divides by" {
  expect sides_in([table_of("Band", "cm-1", 5), table_of("Band", "cm", 5)])
    == ["labeled cm-1, values near 5", "labeled cm, values near 5"]
}

table Amount | text: Str {
  kilograms  | "kg"
  nitrogen   | "lb N"
  joules     | "MJ"
  volume     | "m3"
  count      | "no"
}

table Divisor | base: Str | power: Int {
  hectare     | "ha"      | 1
  area        | "m"       | 2
  volume      | "m"       | 3
  year        | "year"    | 1
  plot        | "plot"    | 1
}

type Style = slash | per | capital_per | hyphen | minus | caret | raised

fn Style.text(self, divisor: Divisor) -> Text {
  whole = if divisor.power == 1 { "{divisor.base}" } else { "{divisor.base}{divisor.power}" }
  match self {
    :slash => "/{whole}"
    :per => " per {whole}"
    :capital_per => " PER {whole}"
    :hyphen => " {divisor.base}-{divisor.power}"
    :minus => "\u{a0}{divisor.base}−{divisor.power}"
    :caret => " {divisor.base}^-{divisor.power}"
    :raised => " {divisor.base}⁻{["¹", "²", "³"][divisor.power - 1]}"
  }
}

// `has_remark` puts a number just after the unit.
data Rate { amount: Amount, first: Divisor, second: Divisor?, has_remark: Bool }

fn Rate.text(self, style: Style) -> Text {
  second = @second.map(divisor => style.text(divisor)) else ""
  "{@amount.text}{style.text(@first)}{second}{if @has_remark { ", 1:5" } else { "" }}"
}

type Place = round | square | row | bracketed_row

fn Place.table(self, name: Str, unit: Str, value: Int) -> Text {
  match self {
    :round => table_of("\"{name} ({unit})\"", "", value)
    :square => table_of("\"{name} [{unit}]\"", "", value)
    :row => table_of(name, "\"{unit}\"", value)
    :bracketed_row => table_of(name, "\"({unit})\"", value)
  }
}

data Written { style: Style, place: Place }

test "equal values bring a warning just if their units differ, however each divides" (
  rate: Rate,
  other: Rate,
  first: Written,
  second: Written,
) {
  later = each(rate, other, Rate { ..rate, first: other.first })
  found = survey_of_years([
    first.place.table("Uptake", rate.text(first.style), 90),
    second.place.table("Uptake", later.text(second.style), 90),
  ])

  expect found.warnings.is_empty() == (rate == later)
}

// Returns the files on each side of each warning, and the warnings that each piece of advice names.
fn warnings_about(texts: [Text]) -> (List<List<List<Int>>>, List<Int>) {
  found = survey_of_years(texts)
  sides = found.warnings.map(warning => warning.sides.map(side => side.files))
  (sides, Set.of(found.combinations.flat_map(set => set.warnings)).keys())
}

data Drawn { rate: Rate, written: Written, is_large: Bool }

test "a unit brings the warnings that it would with a slash, even beside bookkeeping words" (
  drawn: [Drawn; 2],
) {
  name = each("Rain", "Treatment", "Sample")
  as_drawn = drawn.map(file => {
    file.written.place.table(name, file.rate.text(file.written.style), file.value())
  })

  with_slashes =
    drawn.map(file => file.written.place.table(name, file.rate.text(:slash), file.value()))
  expect warnings_about(as_drawn) == warnings_about(with_slashes)
}

fn Drawn.value(self) -> Int {
  if @is_large { 90_000 } else { 90 }
}

test "a spelling with no brackets agrees with its unit, however that divides" (style: Style) {
  heading = "N rate (kg N{style.text(:hectare)})"
  expect sides_in([table_of("n_rate_kg_n_ha", "", 90), table_of(heading, "", 90)]) == []
}

test "tables with the same two units bring no warning, in either order" (style: Style) {
  per_hectare = style.text(:hectare)
  expect survey_of_years([
    "Plot,Oil,N (kg N/ha),N (lb N/ha)\n1,40,90,90\n2,41,90,90\n",
    "Plot,Oil,N (lb N{per_hectare}),N (kg N{per_hectare})\n1,40,NA,NA\n2,41,NA,NA\n",
  ]).warnings.is_empty()
}

test "a mark at the end of a unit is ignored, but an asterisk within one multiplies" {
  (first, second, sides) = each(
    ("t/ha*", "t/ha", 0),
    ("kg*ha-1", "kg/ha", 0),
    ("mS*m", "mS/m", 2),
    ("m*s", "m/s", 2),
    ("†", "‡", 2),
  )

  expect sides_in([table_of("Flux", first, 5), table_of("Flux", second, 5)]).size == sides
}

test "an asterisk multiplies in a heading's brackets too, though the headings are one column" {
  (first, second) = each(("mS*m", "mS/m"), ("m/s", "m*s"), ("m*s", "m/s"))
  texts = [table_of("Flux ({first})", "", 5), table_of("Flux ({second})", "", 5)]
  expect survey_of_years(texts).layouts.size == 1
  expect sides_in(texts) == ["labeled {first}, values near 5", "labeled {second}, values near 5"]
}

test "spellings of an unfamiliar unit agree, and a missing value states nothing" {
  found = survey_of([
    ("Ames/2005.csv", "Day,Rain,Radiation\n,mm,MJ/m2\n1,4.5,17.5\n2,5.5,18.5\n3,6.5,19.5\n"),
    ("Ames/2006.csv", "Day,Rain,Radiation\n,mm,-\n1,4.5,17.5\n2,5.5,18.5\n3,6.5,19.5\n"),
    ("Ames/2008.csv", "Day,Rain,Radiation\n,(mm),[mj/m²]\n1,4.5,17.5\n2,5.5,18.5\n3,6.5,19.5\n"),
  ])

  expect report.render(found, false) == """
    3 files: 3 in 1 layout, 0 unassigned

    Family tree
    ===========
    L1 (2005 to 2008)  Day | Rain | Radiation

    Layouts
    =======
    L1  Day | Rain | Radiation
        Ames: 3 files, 2005 to 2008

    Combining
    =========
    L1 (3 files): can be stacked on all columns

    """
}
