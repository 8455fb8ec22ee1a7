// Gathers what each file says about a column, under all of that column's headings.
import ../headings/roles
import ../layouts { Layout }
import ../lineages { Lineages }
import ../rules
import ../samples { Spread }
import ../stated { Identity, Stated }
import ../tables { Column, File }
import ../units { Quantity }

// What one file says about a column. `is_given` says that a person decided its unit.
pub data Reading {
  file: Int,
  unit: Stated?,
  spread: Spread?,
  is_given: Bool,
  heading_unit: Stated? = none,
}

// One column, under all of its headings. `suggested` is what the first to hint at a quantity says.
pub data Series {
  keys: Set<Text>,
  readings: List<Reading>,
  is_measurement: Bool = false,
  suggested: Quantity? = none,
}

// "yield", "yield kg ha" and "yield t ha" are one familiar heading. But where a table has two of
// them, each goes first with the heading that has the same plain key.
pub fn with_alike_joined(all_layouts: [Layout], lineages: Lineages) -> Lineages {
  claim result.keeps_joined(lineages)

  var alike = lineages
  join_alike(all_layouts, edit alike, column => column.plain_key())
  join_alike(all_layouts, edit alike, column => column.name.stem)
  alike
}

// Joins the measurements that have the same name, unless a table has two of them.
fn join_alike(all_layouts: [Layout], edit lineages: Lineages, name_of: fn(Column) -> Text) {
  claim lineages.keeps_joined(old lineages)

  var by_name = Map<Text, List<Text>>(), seen = Set<Text>()
  for layout in all_layouts {
    for column in layout.columns {
      if roles.in_comparisons(column) == :bookkeeping or not seen.add(column.key) { continue }
      edit earlier = by_name.get_or_insert(name_of(column), [])
      if not earlier.any(other => lineages.join(other, column.key)) { earlier.push(column.key) }
    }
  }
}

// The series has the column's key, and what its file says of its unit.
spec fn records(series: Series, file: Int, column: Column) -> Bool {
  if rules.unit_of(column) is some(unit) {
    series.keys.has(column.key) and any reading in series.readings {
      reading.file == file and reading.unit is some(own) and own.id == unit
    }
  }
}

spec fn records_all(series: Series, key: Text, files: [File], lineages: Lineages) -> Bool {
  every at, file in files {
    every column in rules.columns_of(file) {
      if lineages.are_one(column.key, key) { records(series, at, column) }
    }
  }
}

// The column is in its lineage's series, unless it says nothing about a unit that counts.
spec fn is_gathered(
  by_lineage: Map<Int, Series>,
  file: Int,
  column: Column,
  implied: Map<Text, Stated>,
  lineages: Lineages,
) -> Bool {
  if column.unit() is not none
      or (column.name.possible_unit is not none and implied.has(column.key)) {
    lineages.ids.get(column.key) is some(id)
      and by_lineage.get(id) is some(series)
      and records(series, file, column)
      and if rules.states_a_unit(column) { series.is_measurement }
  }
}

spec fn are_of_tables(readings: [Reading], files: [File]) -> Bool {
  every reading in readings { rules.is_a_table(reading.file, files) }
}

// Returns a series for each column that's a measurement in some file. Its readings are by date.
pub fn all_series(files: [File], lineages: Lineages) -> List<Series> {
  claim every series in result { are_of_tables(series.readings, files) }
  claim every key: Text {
    if rules.has_a_stated_unit(key, files, lineages) {
      any series in result { records_all(series, key, files, lineages) }
    }
  }

  implied = implied_units(files, lineages)
  var by_lineage = Map<Int, Series>()
  for at, file in files {
    invariant every _, series in by_lineage { are_of_tables(series.readings, files) }

    // Every column of the earlier files has been gathered.
    invariant every done in 0..at {
      every column in rules.columns_of(files[done]) {
        is_gathered(by_lineage, done, column, implied, lineages)
      }
    }

    table = file.table() else continue
    for position, column in table.columns {
      invariant every _, series in by_lineage { are_of_tables(series.readings, files) }
      invariant every done in 0..at {
        every own in rules.columns_of(files[done]) {
          is_gathered(by_lineage, done, own, implied, lineages)
        }
      }

      invariant every done in 0..position {
        is_gathered(by_lineage, at, table.columns[done], implied, lineages)
      }

      gather(edit by_lineage, at, column, implied, lineages)
    }
  }

  measurements = by_lineage.values().filter(series => series.is_measurement)
  prove every key: Text {
    if rules.has_a_stated_unit(key, files, lineages) {
      lineages.ids.get(key) is some(id)
        and by_lineage.get(id) is some(series)
        and series.is_measurement
        and records_all(series, key, files, lineages)
    }
  }

  measurements
}

fn gather(
  edit by_lineage: Map<Int, Series>,
  file: Int,
  column: Column,
  implied: Map<Text, Stated>,
  lineages: Lineages,
) {
  claim is_gathered(by_lineage, file, column, implied, lineages)
  claim every id, earlier in old by_lineage {
    by_lineage.get(id) is some(series) and keeps_all_of(series, earlier)
  }

  claim every id, series in by_lineage {
    every reading in series.readings {
      reading.file == file
        or ((old by_lineage).get(id) is some(earlier) and has_file(earlier.readings, reading.file))
    }
  }

  // One value alone says too little.
  sample = column.sample
  spread = if sample.kind == :number and sample.count >= 2 { sample.spread } else { none }
  unit = column.unit() else implied_unit(column, implied)
  if spread is none and unit is none { return }

  edit series =
    by_lineage.get_or_insert_by(lineages.id(column.key), () => Series { keys: Set(), readings: [] })

  is_given = column.given_unit is not none
  series.add(column, Reading { file, unit, spread, is_given, heading_unit: column.name.unit })
}

spec fn keeps_all_of(series: Series, earlier: Series) -> Bool {
  (every key in earlier.keys { series.keys.has(key) })
    and (series.is_measurement or not earlier.is_measurement)
    and series.readings.size >= earlier.readings.size
    and every at, reading in earlier.readings { identical(series.readings[at], reading) }
}

fn Series.add(edit self, column: Column, take reading: Reading) {
  claim keeps_all_of(self, old self) and @keys.has(column.key)
  claim identical(@readings, old @readings + [old reading])
  claim if rules.states_a_unit(column) { @is_measurement }

  if @keys.add(column.key) and @suggested is none {
    @suggested = column.name.suggested_by(column.plain_key())
  }

  // "Date (ISO)" has no bookkeeping key, but its brackets don't make it a measurement.
  is_measured = column.sample.kind == :number or column.unit() is not none
  if not @is_measurement and is_measured {
    @is_measurement = roles.in_comparisons(column) == :measurement
  }

  @readings.push(reading)
}

// If a column states a unit in any file, its headings' brackets stand in for one where it doesn't.
// Returns the earliest such text for each key.
fn implied_units(files: [File], lineages: Lineages) -> Map<Text, Stated> {
  claim every file in files {
    every column in rules.columns_of(file) {
      if column.unit() is none
          and column.name.possible_unit is not none
          and rules.has_a_stated_unit(column.key, files, lineages) {
        result.has(column.key)
      }
    }
  }

  var implied = Map<Text, Stated>(), with_units = Set<Int>()
  for at, file in files {
    invariant every done in 0..at {
      every column in rules.columns_of(files[done]) {
        is_noted(column, implied, with_units, lineages)
      }
    }

    table = file.table() else continue
    for position, column in table.columns {
      invariant every done in 0..at {
        every own in rules.columns_of(files[done]) { is_noted(own, implied, with_units, lineages) }
      }

      invariant every done in 0..position {
        is_noted(table.columns[done], implied, with_units, lineages)
      }

      if column.unit() is not none {
        _ = with_units.add(lineages.id(column.key))
      } else if column.name.possible_unit is some(unit) {
        _ = implied.get_or_insert(column.key, unit)
      }
    }
  }

  implied.filter((key, _) => with_units.has(lineages.id(key)))
}

spec fn is_noted(
  column: Column,
  implied: Map<Text, Stated>,
  with_units: Set<Int>,
  lineages: Lineages,
) -> Bool {
  if column.unit() is not none {
    lineages.ids.get(column.key) is some(id) and with_units.has(id)
  } else {
    column.name.possible_unit is none or implied.has(column.key)
  }
}

// A spelling with no brackets of its own, such as wind_knots, goes with "Wind (knots)".
fn implied_unit(column: Column, implied: Map<Text, Stated>) -> Stated? {
  earliest = try implied.get(column.key)
  column.name.possible_unit else earliest
}

pub spec fn has_file(readings: [Reading], file: Int) -> Bool {
  any reading in readings { reading.file == file }
}

pub spec fn are_among(part: [Reading], readings: [Reading]) -> Bool {
  every own in part { has_file(readings, own.file) }
}

// A word such as "dry" beneath both "Yield (kg/ha)" and "Yield (t/ha)" mustn't hide that they
// differ. There the units become "kg/ha dry" and "t/ha dry".
pub fn with_heading_units(take readings: List<Reading>) -> List<Reading> {
  claim result.size == (old readings).size
  claim every at, reading in old readings {
    result[at].file == reading.file and result[at].unit?.id == reading.unit?.id
  }

  var above = Map<Identity, Set<Identity>>()
  for reading in readings {
    if reading.unit is some(unit) and reading.heading_unit is some(heading) {
      _ = above.get_or_insert(unit.id, Set()).add(heading.id)
    }
  }

  for edit reading in readings {
    unit = reading.unit else continue
    heading = reading.heading_unit else continue
    if stated.is_unfamiliar(unit) and heading.id != unit.id and above[unit.id].size > 1 {
      reading.unit = unit.beneath(heading)
    }
  }

  readings
}
