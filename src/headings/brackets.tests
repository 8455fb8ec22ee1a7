// Whole surveys of loggers' exports, whose headings end in serial numbers.
import random
import ../fixtures { count_units, sides_in, survey_at, survey_of, survey_of_years, table_of }
import ../report

test "a serial number doesn't hide a change of units" {
  found = survey_of([
    (
      "Ames/2005.csv",
      "#,\"Temp, °F (LGR S/N: 1001)\",\"RH, % (LGR S/N: 1001)\"\n1,66.2,60.5\n2,68.0,61.5\n3,69.8,62.5\n",
    ),
    (
      "Ames/2008.csv",
      "#,\"Temp, °C (LGR S/N: 1001)\",\"RH, % (LGR S/N: 1001)\"\n1,19.0,60.5\n2,20.0,61.5\n3,21.0,62.5\n",
    ),
  ])

  expect report.render(found, false) == """
    2 files: 2 in 2 layouts, 0 unassigned

    Family tree
    ===========
    L1 (2005)  # | Temp, °F (LGR S/N: 1001) | RH, % (LGR S/N: 1001)
    └─ L2 (2008)  renamed Temp, °F (LGR S/N: 1001) → Temp, °C (LGR S/N: 1001)

    Layouts
    =======
    L1  # | Temp, °F (LGR S/N: 1001) | RH, % (LGR S/N: 1001)
        Ames: 1 file, 2005
    L2  # | Temp, °C (LGR S/N: 1001) | RH, % (LGR S/N: 1001)
        Ames: 1 file, 2008

    Apparent renames
    ================
    Temp, °F (LGR S/N: 1001) → Temp, °C (LGR S/N: 1001) (likely, L1 to L2)
        the same name but for its unit or spacing, values that match after a change of units, the same place in the header, one ends before the other begins

    Unit warnings
    =============
    W1  Temp, °F (LGR S/N: 1001) / Temp, °C (LGR S/N: 1001) seems to have changed units
        labeled °F, values near 68
            Ames: 1 file, 2005
        labeled °C, values near 20, as if in °C rather than °F
            Ames: 1 file, 2008

    Combining
    =========
    L1 + L2 (2 files): can be stacked on all columns
        but first settle the units of Temp, °F (LGR S/N: 1001) / Temp, °C (LGR S/N: 1001) (W1)

    """
}

test "a new logger is a rename, with no warning" {
  found = survey_of([
    (
      "Ames/2005.csv",
      "#,\"Temp, °F (LGR S/N: 1001)\",\"RH, % (LGR S/N: 1001)\"\n1,66.2,60.5\n2,68.0,61.5\n3,69.8,62.5\n",
    ),
    (
      "Ames/2008.csv",
      "#,\"Temp, °F (LGR S/N: 2002)\",\"RH, % (LGR S/N: 2002)\"\n1,66.2,60.5\n2,68.0,61.5\n3,69.8,62.5\n",
    ),
  ])

  expect report.render(found, false) == """
    2 files: 2 in 2 layouts, 0 unassigned

    Family tree
    ===========
    L1 (2005)  # | Temp, °F (LGR S/N: 1001) | RH, % (LGR S/N: 1001)
    └─ L2 (2008)  renamed Temp, °F (LGR S/N: 1001) → Temp, °F (LGR S/N: 2002); renamed RH, % (LGR S/N: 1001) → RH, % (LGR S/N: 2002)

    Layouts
    =======
    L1  # | Temp, °F (LGR S/N: 1001) | RH, % (LGR S/N: 1001)
        Ames: 1 file, 2005
    L2  # | Temp, °F (LGR S/N: 2002) | RH, % (LGR S/N: 2002)
        Ames: 1 file, 2008

    Apparent renames
    ================
    Temp, °F (LGR S/N: 1001) → Temp, °F (LGR S/N: 2002) (likely, L1 to L2)
        the same name but for its unit or spacing, similar values, the same place in the header, one ends before the other begins
    RH, % (LGR S/N: 1001) → RH, % (LGR S/N: 2002) (likely, L1 to L2)
        the same name but for its unit or spacing, similar values, the same place in the header, one ends before the other begins

    Combining
    =========
    L1 + L2 (2 files): can be stacked on all columns

    """
}

test "a new logger brings a warning only where its unit is new" {
  found = survey_of([
    (
      "Ames/2005.csv",
      "#,\"Temp, °F (LGR S/N: 1001)\",\"RH, % (LGR S/N: 1001)\"\n1,66.2,60.5\n2,68.0,61.5\n3,69.8,62.5\n",
    ),
    (
      "Ames/2008.csv",
      "#,\"Temp, °C (LGR S/N: 2002)\",\"RH, % (LGR S/N: 2002)\"\n1,19.0,60.5\n2,20.0,61.5\n3,21.0,62.5\n",
    ),
  ])

  expect report.render(found, false) == """
    2 files: 2 in 2 layouts, 0 unassigned

    Family tree
    ===========
    L1 (2005)  # | Temp, °F (LGR S/N: 1001) | RH, % (LGR S/N: 1001)
    └─ L2 (2008)  renamed Temp, °F (LGR S/N: 1001) → Temp, °C (LGR S/N: 2002); renamed RH, % (LGR S/N: 1001) → RH, % (LGR S/N: 2002)

    Layouts
    =======
    L1  # | Temp, °F (LGR S/N: 1001) | RH, % (LGR S/N: 1001)
        Ames: 1 file, 2005
    L2  # | Temp, °C (LGR S/N: 2002) | RH, % (LGR S/N: 2002)
        Ames: 1 file, 2008

    Apparent renames
    ================
    RH, % (LGR S/N: 1001) → RH, % (LGR S/N: 2002) (likely, L1 to L2)
        the same name but for its unit or spacing, similar values, the same place in the header, one ends before the other begins
    Temp, °F (LGR S/N: 1001) → Temp, °C (LGR S/N: 2002) (likely, L1 to L2)
        the same name but for its unit or spacing, values that match after a change of units, the same place in the header, one ends before the other begins

    Unit warnings
    =============
    W1  Temp, °F (LGR S/N: 1001) / Temp, °C (LGR S/N: 2002) seems to have changed units
        labeled °F, values near 68
            Ames: 1 file, 2005
        labeled °C, values near 20, as if in °C rather than °F
            Ames: 1 file, 2008

    Combining
    =========
    L1 + L2 (2 files): can be stacked on all columns
        but first settle the units of Temp, °F (LGR S/N: 1001) / Temp, °C (LGR S/N: 2002) (W1)

    """
}

test "two sensors in one table are two columns" {
  found = survey_of([
    (
      "Ames/2005.csv",
      "#,\"Temp, °F (SEN S/N: 71)\",\"RH, %\"\n1,66.2,60.5\n2,68.0,61.5\n3,69.8,62.5\n",
    ),
    (
      "Ames/2008.csv",
      "#,\"Temp, °F (SEN S/N: 72)\",\"RH, %\"\n1,66.2,60.5\n2,68.0,61.5\n3,69.8,62.5\n",
    ),
    (
      "Ames/2011.csv",
      "#,\"Temp, °F (SEN S/N: 71)\",\"Temp, °F (SEN S/N: 72)\",\"RH, %\"\n1,66.2,66.2,60.5\n2,68.0,68.0,61.5\n3,69.8,69.8,62.5\n",
    ),
  ])

  expect report.render(found, false) == """
    3 files: 3 in 3 layouts, 0 unassigned

    Family tree
    ===========
    L1 (2005)  # | Temp, °F (SEN S/N: 71) | RH, %
    └─ L2 (2008)  added Temp, °F (SEN S/N: 72); removed Temp, °F (SEN S/N: 71)
       └─ L3 (2011)  added Temp, °F (SEN S/N: 71)

    Layouts
    =======
    L1  # | Temp, °F (SEN S/N: 71) | RH, %
        Ames: 1 file, 2005
    L2  # | Temp, °F (SEN S/N: 72) | RH, %
        Ames: 1 file, 2008
    L3  # | Temp, °F (SEN S/N: 71) | Temp, °F (SEN S/N: 72) | RH, %
        Ames: 1 file, 2011

    Combining
    =========
    L1 + L2 + L3 (3 files): can be stacked on #, RH, %

    """
}

test "a serial number neither makes a column bookkeeping nor stops it from being so" {
  expect sides_in([1, 5000].map(value => table_of("Record (S/N: 7)", "", value))) == []
  expect sides_in([1, 5000].map(value => table_of("Level (S/N: 7 ID)", "", value)))
    == ["values near 1", "values near 5000, 5000 times larger"]
}

test "bookkeeping with a serial number still tells a header from its row of units" {
  found = survey_of_years(["Record (S/N: 7),Battery (S/N: 7)\nno.,Volts\n1,12.4\n2,12.5\n"])
  expect found.layouts[0].keys() == ["record s n 7", "battery s n 7"]
}

test "a new logger that writes two units in the other order has changed neither" {
  found = survey_of_years([
    "Day,Temp °F (S/N: 1),Temp °C (S/N: 1)\n1,68,20\n2,68,20\n",
    "Day,Temp °C (S/N: 2),Temp °F (S/N: 2)\n1,20,68\n2,20,68\n",
  ])

  expect found.warnings.is_empty()
  expect found.renames.map(rename => (rename.from, rename.to))
    == [("temp f s n 1", "temp f s n 2"), ("temp c s n 1", "temp c s n 2")]
}

test "unrelated loggers that both write two units bring no warning" {
  found = survey_of([
    ("Ames/2005.csv", "Temp °F (S/N: 1),Temp °C (S/N: 1)\n68,20\n68,20\n"),
    ("Boone/2005.csv", "Temp °C (S/N: 2),Temp °F (S/N: 2)\n20,68\n20,68\n"),
  ])

  expect found.layouts.size == 2 and found.warnings.is_empty()
}

type Style = logger | sensor | square | labeled | twice

data Serial { style: Style, number: u8 }

fn Serial.text(self) -> Text {
  match @style {
    :logger => " (LGR S/N: {@number})"
    :sensor => " (LGR S/N: {@number}, SEN S/N: 71)"
    :square => "[s/n:{@number}]"
    :labeled => " (S/N: {@number}, LBL: temp (max) id)"
    :twice => " (LGR S/N: {@number})\u{a0}[SEN S/n: 7 m]"
  }
}

// Headings with the same `meaning` state one unit.
table Temperature | heading: Str        | unit: Str    | meaning: Int? {
  plain           | "Temp"              | ""           | none
  fahrenheit      | "Temp, °F"          | "°F"         | 1
  run_on          | "temp_degf"         | "°F"         | 1
  celsius         | "Temp (°C)"         | "°C"         | 2
  raw             | "Temp [mV/V]"       | "mV/V"       | 3
  yearly          | "Temp (deg C/year)" | "deg C/year" | 4
}

// With `is_in_row`, the serial number is in the row of units, and so is the unit if `moves_unit`.
data Export { temperature: Temperature, serial: Serial?, is_in_row: Bool, moves_unit: Bool }

fn Export.text(self) -> Text {
  serial = @serial?.text() else ""
  (heading, below): (Text, Text) = if not @is_in_row {
    ("{@temperature.heading}{serial}", "")
  } else if @moves_unit {
    ("Temp", "{@temperature.unit}{serial}")
  } else {
    (@temperature.heading, serial)
  }

  table_of("\"{heading}\"", "\"{below}\"", 20)
}

test "whatever the loggers, a warning gives just the units that the files state" (
  exports: List<Export>,
) {
  found = survey_of_years(exports.map(file => file.text()))
  unit_count = count_units(exports.map(file => file.temperature.meaning))
  stated_units = Set.of(exports.map(file => "{file.temperature.unit}")).filter(unit => unit != "")
  labels = found.warnings.flat_map(warning => warning.sides.filter_map(side => side.unit?.shown))

  expect found.layouts.sum(layout => layout.files.size) == exports.size
  if unit_count > 1 {
    expect labels.sorted() == stated_units.keys().sorted()
  } else {
    expect found.warnings.is_empty()
  }
}

table Field | heading: Str {
  record    | "Record"
  plot      | "Plot no"
  sample    | "Sample id"
  date      | "Date (dd/mm/yyyy)"
  warm      | "Temp, °F"
  cool      | "Temp, °C"
  humidity  | "RH, %"
  knots     | "Wind (knots)"
  wind      | "Wind (m/s)"
  treatment | "Treatment (kg N/ha)"
  depth     | "Probe 10"
  level     | "Level"
}

table Magnitude | value: Int {
  small         | 20
  medium        | 68
  large         | 20_000
}

data Drawn { fields: List<(Field, Magnitude)>, is_at_ames: Bool }

// Each field has a sensor of its own, which is the same in every file.
fn serial_of(field: Field, style: Style?) -> Text {
  if style is some(own) { Serial { style: own, number: u8(Int(field)) }.text() } else { "" }
}

fn Drawn.text(self, style: Style?) -> Text {
  fields = Map.of_pairs(@fields.first_items(6))
  header = fields.map((field, _) => ",\"{field.heading}{serial_of(field, style)}\"").join("")
  row = fields.map((_, magnitude) => ",{magnitude.value}").join("")
  "#,Day{header}\n1,1{row}\n2,2{row}\n"
}

fn report_of(drawn: [Drawn], style: Style?) -> Text {
  texts = drawn.map(file => file.text(style))
  paths = List.filled_by(drawn.size, at => {
    "{if drawn[at].is_at_ames { "Ames" } else { "Boone" }}/{2000 + at}.csv"
  })

  report.render(survey_at(paths, texts), false)
}

test "serial numbers that never change alter nothing in the report but its headings" (
  drawn: List<Drawn>,
  style: Style,
) {
  var text = report_of(drawn, style)
  for field in Field.all {
    text = text.replace("{field.heading}{serial_of(field, style)}", field.heading)
  }

  expect text == report_of(drawn, none)
}

// A logger writes every field, in an order that its seed chooses.
data Logger { serial: Serial, seed: u8 }

fn Logger.text(self) -> Text {
  var fields = Field.all.map(field => field), rng = random.new(@seed)
  rng.shuffle(edit fields)
  header = fields.map(field => ",\"{field.heading}{@serial.text()}\"").join("")
  row = fields.map(field => if field == :warm { ",68" } else { ",20" }).join("")
  "#,Day{header}\n1,1{row}\n2,2{row}\n"
}

test "loggers that write the same columns bring no warning, in whatever order" (
  loggers: [Logger; 3],
) {
  found = survey_of_years(loggers.map(logger => logger.text()))
  expect found.warnings.is_empty()
  expect found.combinations.map(set => set.is_whole) == [true]
}
