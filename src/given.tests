import ./export
import ./fixtures { plots, survey_of, survey_of_years, table_of, unused_lines }
import ./report
import ./survey { Survey }

fn stations_in(found: Survey) -> List<Text> {
  found.files.filter_map(file => file.table()?.stations.join(", "))
}

const trial = "Plot,Yield\n1,4\n"

test "a given station is a table's only one, whatever else names one" {
  text = each(trial, "Station: BNE\n\nPlot,Yield\n1,4\n", "Station,Yield\nClay,4\nDale,5\n")
  expect stations_in(survey_of([("Ames/a.csv", text)], "station|Boone|*")) == ["Boone"]
}

test "a given station is compared as any other is" {
  files = [("North Farm/2000.csv", trial), ("Ames/2001.csv", trial)]
  expect stations_in(survey_of(files, "station|north_farm|Ames/*")) == ["North Farm", "North Farm"]
  expect stations_in(survey_of(files, "station|NORTH FARM|*")) == ["NORTH FARM", "NORTH FARM"]
}

test "the last station line counts, and those that count for no table are listed last" {
  found = survey_of(
    [("a/2000.csv", trial), ("b/2001.csv", trial), ("c/notes.txt", "")],
    "station|Dale|a/*\nstation|Ames|*\nstation|Boone|b/*\n station | Clay | c/* ",
  )

  expect stations_in(found) == ["Ames", "Boone"] and unused_lines(found) == [1, 4]
  expect export.render(found).ends_with("],\"unused\":[1,4]}\n")
  expect report.render(found, false).ends_with("""
    c/notes.txt: empty

    Unused decisions
    ================
    line 1: station|Dale|a/*
    line 4: station | Clay | c/*

    """)
}

test "the last unit line counts, unless the table states another unit" {
  found = survey_of(
    [
      ("Ames/2005.csv", "Plot,Yield\n1,5000\n2,5200\n3,5100\n"),
      ("Boone/old/2006.csv", "Plot,Yield\n1,4500\n2,4700\n3,4600\n"),
      ("Clay/2007.csv", "Plot,Yield\n,t/ha\n1,5.0\n2,5.3\n3,5.2\n"),
    ],
    """
      unit | Yield | kg/ha | *
      unit | Yield | lb/ac | Boone/*.csv
      unit | Yield | kg/ha | Clay/2007.csv
      """,
  )

  expect report.render(found, false) == """
    3 files: 3 in 1 layout, 0 unassigned

    Family tree
    ===========
    L1 (2005 to 2007)  Plot | Yield

    Layouts
    =======
    L1  Plot | Yield
        Ames: 1 file, 2005
        Boone: 1 file, 2006
        Clay: 1 file, 2007

    Unit warnings
    =============
    W1  Yield seems to have changed units
        labeled kg/ha, values near 5100
            Ames: 1 file, 2005
        labeled lb/ac, values near 4600
            Boone: 1 file, 2006
        labeled t/ha, values near 5.2, 981 times smaller, as if in t/ha rather than kg/ha
            Clay: 1 file, 2007

    Combining
    =========
    L1 (3 files): can be stacked on all columns
        but first settle the units of Yield (W1)

    Unused decisions
    ================
    line 3: unit | Yield | kg/ha | Clay/2007.csv

    """
}

fn given_units(found: Survey) -> List<Text> {
  found.files.flat_map(
    file => file.table()?.columns.filter_map(column => column.given_unit?.shown) else []
  )
}

test "a unit line needs that very heading, and not one that it's renamed from" {
  found = survey_of_years(
    [plots("Yld", 5.0), plots("Yield", 5.0), plots("Yield (t/ha)", 5.0)],
    "unit|YIELD|[Mg/ha]|*",
  )
  expect given_units(found) == ["t/ha"]
}

test "a later line that doesn't apply leaves an earlier one to count" {
  found = survey_of_years(
    [table_of("Yield", "t/ha", 5)],
    "unit|Yield|t/ha|*\nunit|Yield|{each("kg/ha", "-", "NA")}|*",
  )
  expect given_units(found) == ["t/ha"] and unused_lines(found) == [2]
}

test "a heading states what its clearest spelling does, and a word in brackets is no obstacle" {
  (first, second, unit) = each(
    ("n_rate_kg_n_ha", "N rate (kg N/ha)", "kg N/ha"),
    ("soil_mg", "Soil Mg", "ppm"),
    ("yield_dry", "Yield (dry)", "t/ha"),
  )

  found = survey_of_years([plots(first, 5.0), plots(second, 5.0)], "unit|{first}|{unit}|*")
  expect given_units(found) == [unit, unit]
}

table Heading | text: Str {
  bare        | "Yield"
  short       | "Yld"
  dry         | "Yield (dry)"
  sample      | "Sample"
}

table Label | text: Str {
  kilograms | "kg/ha"
  tonnes    | "(t/ha)"
  bags      | "bags/plot"
}

test "a given unit is read as one in the row of units is" (drawn: List<(Heading, Label?, Bool)>) {
  var in_rows = List<Text>(), texts = List<Text>(), decided = ""
  for at, (heading, label, is_given) in drawn {
    unit = label?.text else ""
    value = if label == :kilograms { 5000 } else { 5 }
    in_rows.push(table_of(heading.text, unit, value))
    texts.push(table_of(heading.text, if is_given { "" } else { unit }, value))
    if is_given and label is not none { decided.add("unit|{heading.text}|{unit}|*{2000 + at}*\n") }
  }

  expect export.render(survey_of_years(texts, decided)) == export.render(survey_of_years(in_rows))
}

test "maize and soybean that are given one unit no longer seem to differ" {
  found = survey_of(
    [
      ("incoming/Ames/maize2005.csv", "Plot,Height\n1,230\n2,236\n3,228\n"),
      ("incoming/Ames/soy2006.csv", "Plot,Height\n1,88\n2,92\n3,90\n"),
      ("incoming/Boone/maize2007.csv", "Station: BNE\n\nPlot,Height\n1,225\n2,240\n3,232\n"),
      ("incoming/Boone/soy2008.csv", "Plot,Height\n,cm\n1,91\n2,87\n3,93\n"),
    ],
    """
      station | Ames | incoming/*
      station | Boone | */Boone/*
      station | Clay | Ames/*
      unit | height | cm | *
      """,
  )

  expect report.render(found, false) == """
    4 files: 4 in 1 layout, 0 unassigned

    Family tree
    ===========
    L1 (2005 to 2008)  Plot | Height

    Layouts
    =======
    L1  Plot | Height
        Ames: 2 files, 2005 to 2006
        Boone: 2 files, 2007 to 2008

    Combining
    =========
    L1 (4 files): can be stacked on all columns

    Unused decisions
    ================
    line 3: station | Clay | Ames/*

    """
}

test "a given word doesn't hide that the headings above it state different units" {
  found = survey_of_years(
    [table_of("Yield (kg/ha)", "dry", 5), table_of("Yield (t/ha)", "dry", 5)],
    "unit|Yield (kg/ha)|dry|*\nunit|Yield (t/ha)|dry|*",
  )

  expect given_units(found) == ["dry", "dry"]
  expect found.combinations.map(set => set.warnings) == [[0]]
}

table Measure | units: [Str; 2] {
  height      | ["cm", "in"]
  temp        | ["C", "F"]
  vigor       | ["points", "stars"]
}

table Level | value: Str {
  missing   | "NA"
  tiny      | "2"
  low       | "20"
  middling  | "68"
  high      | "173"
  huge      | "2000"
}

type Station = ames | boone
type Year = Int where 2000 <= it <= 2004
type Choice = Int where 0 <= it <= 1

// `own` is in its row of units, and `decided` is in a unit line for it alone.
data Trial { station: Station, year: Year, level: Level, own: Choice?, decided: Choice? }

fn Trial.is_given(self) -> Bool { @decided is not none and (@own else @decided) == @decided }

test "given units are never on two sides, and hide no other unit" (
  measure: Measure,
  trials: List<Trial>,
) {
  var files = List<(Text, Text)>(), decided = "", unused = List<Int>()
  for at, drawn in trials {
    path = "{drawn.station.name}/{drawn.year}/t{at}.csv"
    unit = if drawn.own is some(own) { measure.units[own] } else { "" }
    rows = "1,40,{drawn.level.value}\n2,40,{drawn.level.value}\n"
    files.push((path, "plot,oil,{measure.name}\n,%,{unit}\n{rows}"))
    if drawn.decided is some(choice) {
      decided.add("unit|{measure.name}|{measure.units[choice]}|{path}")
      if not drawn.is_given() { unused.push(at + 1) }
    }

    decided.add("\n")
  }

  found = survey_of(files.map(((path, text)) => (path[..], text[..])), decided)
  expect unused_lines(found) == unused

  in_order = found.files.map(
    file => trials[files.find_where(own => own.0 == file.path) else panic("unknown")]
  )
  for a, first in in_order {
    for b, second in in_order[..a] {
      is_parted = found.warnings.any(warning => {
        warning.sides.count(side => side.files.has(a) or side.files.has(b)) == 2
      })

      if (first.own else first.decided) is some(one)
          and (second.own else second.decided) is some(other) {
        if one != other {
          expect is_parted and not found.combinations[0].warnings.is_empty()
        }

        if one == other and first.is_given() and second.is_given() { expect not is_parted }
      }
    }
  }
}
