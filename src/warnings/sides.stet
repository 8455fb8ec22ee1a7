// Divides a column's files into the sides of a warning, either one by one or by whole years.
import ../jumps { Jump }
import ../layouts
import ../rules
import ../samples { Spread }
import ../stated { Stated }
import ../tables { File }
import ../units { Quantity }
import ./clusters { Cluster, Observation }
import ./gathering { Reading, are_among, has_file }

// Files that seem to agree on a unit. `unit` is as the earliest of them to state one spells it.
// `jump` is from the values of the warning's first side.
pub data Side { files: List<Int>, unit: Stated?, spread: Spread?, jump: Jump? }

// Each reading that has a unit is on a side that's labeled with it.
pub spec fn show_units(sides: [Side], readings: [Reading]) -> Bool {
  every reading in readings {
    if reading.unit is some(unit) { rules.has_side(sides, reading.file, unit.id) }
  }
}

// No side has a file that isn't among the readings.
pub spec fn are_drawn_from(sides: [Side], readings: [Reading]) -> Bool {
  every side in sides {
    every file in side.files { has_file(readings, file) }
  }
}

// Takes readings in order of date, and returns sides in the order of their earliest files.
pub fn by_file(readings: [Reading], quantity: Quantity?) -> List<Side> {
  claim show_units(result, readings)
  claim are_drawn_from(result, readings)

  seen = readings.map(reading => {
    Observation { unit: reading.unit, spread: reading.spread, is_given: reading.is_given }
  })

  found = clusters.divide(seen, quantity)
  found.map(cluster => Side {
    files: cluster.members.map(at => readings[at].file),
    unit: cluster.unit,
    spread: cluster.spread,
    jump: clusters.jump_between(found[0], cluster, quantity),
  })
}

// Weather varies so much from file to file that it can hide a change. This compares each station's
// whole years instead, and returns no sides unless two years or more are on each.
pub fn by_year(readings: [Reading], quantity: Quantity?, files: [File]) -> List<Side> {
  claim result.is_empty() or show_units(result, readings)
  claim are_drawn_from(result, readings)

  years = years_of(readings, files)
  found = clusters.divide(years.map(year => observe_year(year, quantity)), quantity)
  if found.any(cluster => cluster.members.size < 2) { return [] }

  all_sides = found.map(cluster => {
    side_of_years(cluster, years, clusters.jump_between(found[0], cluster, quantity))
  })

  prove every year in years { show_units(all_sides, year) }
  all_sides
}

// Gathers the readings that have the same stations, year and unit.
fn years_of(readings: [Reading], files: [File]) -> List<List<Reading>> {
  claim every year in result { are_among(year, readings) }
  claim every reading in readings {
    any year in result {
      any own in year { identical(own, reading) }
    }
  }

  claim every year in result {
    year.size > 0 and every reading in year { reading.unit?.id == year[0].unit?.id }
  }

  grouped = readings.group_by(reading => {
    table = layouts.table_at(files, reading.file)
    (copy table.stations, table.period?.first.year, reading.unit?.meaning())
  })

  grouped.values()
}

// A year's temperatures go by its warmest file, since a Fahrenheit summer can't pass for Celsius.
fn observe_year(year: [Reading], quantity: Quantity?) -> Observation {
  spreads = year.filter_map(reading => reading.spread)
  spread = if quantity == :temperature {
    spreads.max_by(own => own.middle)
  } else {
    samples.typical(spreads)
  }

  Observation { unit: year[0].unit, spread, is_given: year.any(reading => reading.is_given) }
}

// The side shows the values that are typical of its files, and not those that its years went by.
fn side_of_years(cluster: Cluster, years: [List<Reading>], jump: Jump?) -> Side {
  claim identical(result.unit, cluster.unit)
  claim every file in result.files {
    any year in years { has_file(year, file) }
  }

  claim every at, year in years {
    if cluster.members.has(at) {
      every reading in year { result.files.has(reading.file) }
    }
  }

  readings = cluster.members.flat_map(at => years[at])
  Side {
    files: readings.map(reading => reading.file).sorted(),
    unit: cluster.unit,
    spread: samples.typical(readings.filter_map(reading => reading.spread)),
    jump,
  }
}
