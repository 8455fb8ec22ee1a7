// Finds the headings that seem to have been used with more than one unit. The modules in warnings/
// gather each column's readings and divide them into sides, and this one says which to warn of.
import ./layouts { Layout }
import ./lineages { Lineages }
import ./rules
import ./tables { File }
import ./units { Quantity }
import ./warnings/gathering { Reading, Series, are_among }
import ./warnings/sides { Side, are_drawn_from, show_units }

// `sides` has two or more, by date. `station` is set if the change only shows within its files.
pub data Warning { keys: List<Text>, station: Text?, sides: List<Side> }

pub fn label(warning: Int) -> Text { "W{warning + 1}" }

pub fn find(files: [File], all_layouts: [Layout], lineages: Lineages) -> List<Warning> {
  claim rules.show_each_disagreement(result, files, lineages)
  claim every warning in result { rules.has_only_tables(warning, files) }

  warnings_in(files, gathering.with_alike_joined(all_layouts, lineages))
}

fn warnings_in(files: [File], lineages: Lineages) -> List<Warning> {
  claim rules.show_each_disagreement(result, files, lineages)
  claim every warning in result { rules.has_only_tables(warning, files) }

  measurements = gathering.all_series(files, lineages)
  found = measurements.flat_map(series => warnings_for(series, files))
  prove every series in measurements {
    if have_two_units(series.readings) {
      any warning in found {
        warning.keys == series.keys.keys() and show_units(warning.sides, series.readings)
      }
    }
  }

  found
}

spec fn have_two_units(readings: [Reading]) -> Bool {
  any a in readings {
    any b in readings {
      a.unit is some(first) and b.unit is some(second) and first.id != second.id
    }
  }
}

fn warnings_for(series: Series, files: [File]) -> List<Warning> {
  claim every warning in result { are_drawn_from(warning.sides, series.readings) }
  claim if have_two_units(series.readings) {
    any warning in result {
      warning.keys == series.keys.keys() and show_units(warning.sides, series.readings)
    }
  }

  keys = series.keys.keys()
  readings = gathering.with_heading_units(series.readings)
  prove are_among(readings, series.readings)
  quantity = readings.filter_map(reading => reading.unit?.quantity()).first() else series.suggested
  by_file = sides.by_file(readings, quantity)
  by_year = sides.by_year(readings, quantity, files)

  // Single files are more exact, except that a Fahrenheit winter passes for a Celsius summer.
  if by_year.size > 1 and quantity == :temperature {
    return [Warning { keys, station: none, sides: by_year }]
  }

  archive_sides = if by_year.size > 1 and by_file.size == 1 { by_year } else { by_file }
  at_stations = archive_sides.flat_map(side => {
    own = Set.of(side.files)
    station_warnings(keys, readings.filter(reading => own.has(reading.file)), quantity, files)
  })

  prove every warning in at_stations { are_drawn_from(warning.sides, readings) }
  if archive_sides.size > 1 {
    [Warning { keys, station: none, sides: archive_sides }] + at_stations
  } else {
    at_stations
  }
}

// Takes readings that seem to agree. Other stations' values can fill the gap that a change leaves
// in one station's.
fn station_warnings(
  keys: [Text],
  readings: [Reading],
  quantity: Quantity?,
  files: [File],
) -> List<Warning> {
  claim every warning in result { are_drawn_from(warning.sides, readings) }

  var by_station = Map<Text, List<Reading>>()
  for reading in readings {
    invariant every _, own in by_station { are_among(own, readings) }

    for station in layouts.table_at(files, reading.file).stations {
      by_station.get_or_insert(station, []).push(reading)
    }
  }

  by_station
    .map((station, own) => Warning { keys, station, sides: sides.by_file(own, quantity) })
    .filter(warning => warning.sides.count(side => side.files.size >= 2) >= 2)
}
