// Finds the headings that seem to have been used with more than one unit.
import ./jumps { Jump }
import ./layouts { Layout }
import ./lineages { Lineages }
import ./rules
import ./samples { Spread }
import ./stated { Stated }
import ./tables { File }
import ./units { Quantity }
import ./warnings/gathering { Reading, Series, are_among, has_file }

// Files that seem to agree on a unit. `unit` is as the earliest of them to state one spells it.
// `jump` is from the values of the warning's first scale. If a given unit holds together files
// whose values differ, `parts` has each cluster's values.
pub data Side {
  files: List<Int>,
  unit: Stated?,
  spread: Spread?,
  jump: Jump? = none,
  parts: List<Spread> = [],
}

// `scales` has two or more, by date. `station` is set if the change only shows within its files.
pub data Warning { keys: List<Text>, station: Text?, sides: List<Side> }

pub fn label(warning: Int) -> Text { "W{warning + 1}" }

pub fn find(files: [File], all_layouts: [Layout], lineages: Lineages) -> List<Warning> {
  claim rules.show_each_disagreement(result, files, lineages)
  claim every warning in result { rules.has_only_tables(warning, files) }

  warnings_in(files, gathering.with_alike_joined(all_layouts, lineages))
}

fn warnings_in(files: [File], lineages: Lineages) -> List<Warning> {
  claim rules.show_each_disagreement(result, files, lineages)
  claim every warning in result { rules.has_only_tables(warning, files) }

  measurements = gathering.all_series(files, lineages)
  found = measurements.flat_map(series => warnings_for(series, files))
  prove every series in measurements {
    if have_two_units(series.readings) {
      any warning in found {
        warning.keys == series.keys.keys() and show_units(warning.sides, series.readings)
      }
    }
  }

  found
}

// Each reading that has a unit is on a side that's labeled with it.
spec fn show_units(scales: [Side], readings: [Reading]) -> Bool {
  every reading in readings {
    if reading.unit is some(unit) { rules.has_side(scales, reading.file, unit.id) }
  }
}

// No side has a file that isn't among the readings.
spec fn are_drawn_from(scales: [Side], readings: [Reading]) -> Bool {
  every scale in scales {
    every file in scale.files { has_file(readings, file) }
  }
}

spec fn have_two_units(readings: [Reading]) -> Bool {
  any a in readings {
    any b in readings {
      a.unit is some(first) and b.unit is some(second) and first.id != second.id
    }
  }
}

fn warnings_for(series: Series, files: [File]) -> List<Warning> {
  claim every warning in result { are_drawn_from(warning.sides, series.readings) }
  claim if have_two_units(series.readings) {
    any warning in result {
      warning.keys == series.keys.keys() and show_units(warning.sides, series.readings)
    }
  }

  keys = series.keys.keys()
  readings = gathering.with_heading_units(series.readings)
  prove are_among(readings, series.readings)
  quantity = readings.filter_map(reading => reading.unit?.quantity()).first() else series.suggested
  by_file = scales_of(readings, quantity)
  by_year = yearly_scales_of(readings, quantity, files)

  // Single files are more exact, except that a Fahrenheit winter passes for a Celsius summer.
  if by_year.size > 1 and quantity == :temperature {
    return [Warning { keys, station: none, sides: by_year }]
  }

  scales = if by_year.size > 1 and by_file.size == 1 { by_year } else { by_file }
  at_stations = scales.flat_map(scale => {
    side = Set.of(scale.files)
    station_warnings(keys, readings.filter(reading => side.has(reading.file)), quantity, files)
  })

  prove every warning in at_stations { are_drawn_from(warning.sides, readings) }
  if scales.size > 1 {
    [Warning { keys, station: none, sides: scales }] + at_stations
  } else {
    at_stations
  }
}

// Takes readings that seem to agree. Other stations' values can fill the gap that a change leaves
// in one station's.
fn station_warnings(
  keys: [Text],
  readings: [Reading],
  quantity: Quantity?,
  files: [File],
) -> List<Warning> {
  claim every warning in result { are_drawn_from(warning.sides, readings) }

  var by_station = Map<Text, List<Reading>>()
  for reading in readings {
    invariant every _, own in by_station { are_among(own, readings) }

    for station in layouts.table_at(files, reading.file).stations {
      by_station.get_or_insert(station, []).push(reading)
    }
  }

  by_station
    .map((station, own) => Warning { keys, station, sides: scales_of(own, quantity) })
    .filter(warning => warning.sides.count(scale => scale.files.size >= 2) >= 2)
}

// Weather varies so much from file to file that it can hide a change. This compares each station's
// whole years instead, and returns no scales unless two years or more are on each side.
fn yearly_scales_of(readings: [Reading], quantity: Quantity?, files: [File]) -> List<Side> {
  claim result.is_empty() or show_units(result, readings)
  claim are_drawn_from(result, readings)

  years = years_of(readings, files)
  summaries = List.filled_by(years.size, at => {
    // Here `file` stands for a year.
    Reading {
      file: at,
      unit: years[at][0].unit,
      spread: spread_of_year(years[at], quantity),
      is_given: years[at].any(reading => reading.is_given),
    }
  })

  scales = scales_of(summaries, quantity)
  if scales.any(scale => scale.files.size < 2) { return [] }

  by_file = scales.map(scale => in_files(scale, years))
  prove every year in years { show_units(by_file, year) }
  by_file
}

// Gathers the readings that have the same stations, year and unit.
fn years_of(readings: [Reading], files: [File]) -> List<List<Reading>> {
  claim every year in result { are_among(year, readings) }
  claim every reading in readings {
    any year in result {
      any own in year { identical(own, reading) }
    }
  }

  claim every year in result {
    year.size > 0 and every reading in year { reading.unit?.id == year[0].unit?.id }
  }

  by_year = readings.group_by(reading => {
    table = layouts.table_at(files, reading.file)
    (copy table.stations, table.period?.first.year, reading.unit?.meaning())
  })

  by_year.values()
}

fn spread_of_year(year: [Reading], quantity: Quantity?) -> Spread? {
  spreads = year.filter_map(reading => reading.spread)
  if quantity == :temperature {
    spreads.max_by(own => own.middle)
  } else {
    samples.typical(spreads)
  }
}

// Takes a scale whose `files` stand for years, and returns it with those years' files.
fn in_files(scale: Side, years: [List<Reading>]) -> Side {
  claim identical(result.unit, scale.unit)
  claim every file in result.files {
    any year in years { has_file(year, file) }
  }

  claim every at, year in years {
    if scale.files.has(at) {
      every reading in year { result.files.has(reading.file) }
    }
  }

  members = scale.files.flat_map(year => years[year])
  Side {
    ..scale,
    files: members.map(reading => reading.file).sorted(),
    spread: typical_of(members),
  }
}

// Returns the sets of files that seem to agree. Those that were given one unit always do.
fn scales_of(readings: [Reading], quantity: Quantity?) -> List<Side> {
  claim are_drawn_from(result, readings)
  claim show_units(result, readings)

  groups = by_unit(readings)
  clusters = groups.flat_map(alike => clusters_of(alike, quantity))
  scales = join_clusters(clusters, readings, quantity)
  if groups.all(alike => given_on_each(scales, alike).size <= 1) { return scales }

  scales_as_decided(readings, quantity)
}

fn scales_as_decided(readings: [Reading], quantity: Quantity?) -> List<Side> {
  claim are_drawn_from(result, readings)
  claim show_units(result, readings)

  clusters = by_unit(readings).flat_map(alike => clusters_as_decided(alike, quantity))
  join_clusters(clusters, readings, quantity)
}

fn by_unit(readings: [Reading]) -> List<List<Reading>> {
  claim every alike in result { are_among(alike, readings) }
  claim every reading in readings {
    any alike in result {
      any own in alike { identical(own, reading) }
    }
  }

  claim every alike in result {
    alike.size > 0 and every reading in alike { reading.unit?.id == alike[0].unit?.id }
  }

  readings.group_by(reading => reading.unit?.meaning()).values()
}

// Returns the readings with a given unit on each scale that has any.
fn given_on_each(scales: [Side], readings: [Reading]) -> List<List<Reading>> {
  given = Map.of(readings.filter(reading => reading.is_given), reading => (reading.file, reading))
  if given.is_empty() { return [] }
  scales
    .map(scale => scale.files.filter_map(file => given.get(file)))
    .filter(members => not members.is_empty())
}

// This is like clusters_of, but the readings with a given unit are all in one cluster.
fn clusters_as_decided(readings: [Reading], quantity: Quantity?) -> List<Side> {
  claim are_drawn_from(result, readings)
  claim every cluster in result { cluster.unit == readings[0].unit }
  claim every reading in readings {
    any cluster in result { cluster.files.has(reading.file) }
  }

  unit = readings[0].unit
  clusters = clusters_of(readings, quantity)
  parts = given_on_each(clusters, readings)
  if parts.size <= 1 { return clusters }

  given = cluster_of(readings.filter(reading => reading.is_given), unit)
  others = clusters
    .map(cluster => without_given(cluster, readings))
    .filter(cluster => not cluster.files.is_empty())
  prove every reading in readings {
    if reading.is_given {
      given.files.has(reading.file)
    } else {
      any cluster in others { cluster.files.has(reading.file) }
    }
  }

  [Side { ..given, parts: parts.filter_map(members => typical_of(members)) }] + others
}

fn without_given(cluster: Side, readings: [Reading]) -> Side {
  claim result.unit == cluster.unit
  claim every file in result.files { has_file(readings, file) }
  claim every reading in readings {
    if cluster.files.has(reading.file) and not reading.is_given { result.files.has(reading.file) }
  }

  files = Set.of(cluster.files)
  others = readings.filter(reading => files.has(reading.file) and not reading.is_given)
  cluster_of(others, cluster.unit)
}

fn cluster_of(readings: [Reading], unit: Stated?) -> Side {
  Side { files: readings.map(reading => reading.file), unit, spread: typical_of(readings) }
}

fn typical_of(readings: [Reading]) -> Spread? {
  samples.typical(readings.filter_map(reading => reading.spread))
}

// The largest clusters have first call on the others. But one with parts goes before them, so that
// they're all compared with each part.
fn join_clusters(clusters: [Side], readings: [Reading], quantity: Quantity?) -> List<Side> {
  proved require show_units(clusters, readings)
  proved require are_drawn_from(clusters, readings)
  claim are_drawn_from(result, readings)
  claim show_units(result, readings)

  var scales = List<Side>()
  ranked = clusters.sorted_by(cluster => (cluster.parts.is_empty(), -cluster.files.size))
  for at, cluster in ranked {
    invariant keep_sides(scales, ranked[..at])

    add_cluster(edit scales, cluster, quantity)
  }

  put_in_order(edit scales, readings, quantity)
  scales
}

// A file that was on a labeled side of `earlier` is on one with that label in `scales`.
spec fn keep_sides(scales: [Side], earlier: [Side]) -> Bool {
  every scale in earlier {
    if scale.unit is some(unit) {
      every file in scale.files { rules.has_side(scales, file, unit.id) }
    }
  }
}

spec fn have_only_files_of(scales: [Side], earlier: [Side]) -> Bool {
  every scale in scales {
    every file in scale.files {
      any own in earlier { own.files.has(file) }
    }
  }
}

// A cluster joins the first scale that it doesn't conflict with, or else starts one.
fn add_cluster(edit scales: List<Side>, cluster: Side, quantity: Quantity?) {
  claim keep_sides(scales, old scales) and keep_sides(scales, [cluster])
  claim have_only_files_of(scales, old scales + [cluster])

  if edit scales.first_where(scale => not conflict(scale, cluster, quantity)) is some(scale) {
    scale.files.extend(cluster.files)
    scale.unit = scale.unit else cluster.unit
    scale.spread = scale.spread else cluster.spread
    if not scale.parts.is_empty() and cluster.spread is some(own) { scale.parts.push(own) }
  } else {
    scales.push(cluster)
  }
}

// Sorts files and scales by date. The earliest file spells its scale's unit, and jumps are from the
// earliest scale.
fn put_in_order(edit scales: [Side], readings: [Reading], quantity: Quantity?) {
  claim keep_sides(scales, old scales)
  claim have_only_files_of(scales, old scales)

  unit_of = Map.of(readings, reading => (reading.file, reading.unit))
  undecided = scales.filter(scale => scale.parts.is_empty())
  for edit scale in scales {
    scale.spread = spread_to_show(scale, undecided, quantity)
    scale.files.sort()
    if edit scale.unit is some(unit) {
      unit.shown = scale.files.filter_map(file => unit_of[file])[0].shown
    }
  }

  scales.sort_by(scale => scale.files[0])
  for at in 1..scales.size {
    scales[at].jump = jump_between(scales[0], scales[at], quantity)
  }
}

// If only a part of a scale differs from the others, its middle value wouldn't explain the warning.
fn spread_to_show(scale: Side, others: [Side], quantity: Quantity?) -> Spread? {
  if scale.parts.is_empty() { return scale.spread }
  rivals = others.filter(other => not stated.differ(scale.unit, other.unit))
  if rivals.any(other => jump_between(scale, other, quantity) is not none) { return scale.spread }
  rivals.filter_map(other => differing_part(scale, other, quantity)).first() else scale.spread
}

fn conflict(a: Side, b: Side, quantity: Quantity?) -> Bool {
  stated.differ(a.unit, b.unit)
    or jump_between(a, b, quantity) is not none
    or differing_part(a, b, quantity) is not none
}

fn differing_part(a: Side, b: Side, quantity: Quantity?) -> Spread? {
  other = try b.spread
  a.parts.first_where(own => jumps.between(own, other, quantity, a.unit?.unit()) is not none)
}

fn jump_between(a: Side, b: Side, quantity: Quantity?) -> Jump? {
  jump = try jumps.between(try a.spread, try b.spread, quantity, a.unit?.unit())
  is_unfamiliar = stated.is_unfamiliar(a.unit) or stated.is_unfamiliar(b.unit)
  if is_unfamiliar { Jump { ..jump, guess: none } } else { jump }
}

// Divides readings that state the same unit wherever there's a gap between their middle values.
// Ordinary variation leaves no gaps, however far apart its extremes are.
fn clusters_of(readings: [Reading], quantity: Quantity?) -> List<Side> {
  claim are_drawn_from(result, readings)
  claim every cluster in result { cluster.unit == readings[0].unit }
  claim every reading in readings {
    any cluster in result { cluster.files.has(reading.file) }
  }

  unit = readings[0].unit
  measured = readings
    .filter_map(reading => (reading.file, try reading.spread))
    .sorted_by(((_, spread)) => spread.middle)
  unmeasured = readings.filter(reading => reading.spread is none).map(reading => reading.file)

  var clusters = List<Side>(), start = 0
  min_gap = min_gap_for(measured.map(((_, spread)) => spread))
  for last in 0..measured.size {
    invariant start <= last and (last < measured.size or start == last)
    invariant every done in 0..start {
      any cluster in clusters { cluster.files.has(measured[done].0) }
    }

    end = last + 1
    if end == measured.size
        or is_gap(measured[last].1.middle, measured[end].1.middle, min_gap, quantity) {
      part = measured[start..end]
      spread = samples.typical(part.map(((_, own)) => own))
      clusters.push(Side { files: part.map(((file, _)) => file), unit, spread })
      start = end
    }
  }

  if not unmeasured.is_empty() {
    clusters.push(Side { files: unmeasured, unit, spread: none })
  }

  clusters
}

// The more a column varies within a file, as rainfall does, the wider a gap has to be.
fn min_gap_for(spreads: [Spread]) -> F64 {
  widths = spreads.map(spread => jumps.factor_between(spread.low, spread.high))
  max(1.5, samples.median(widths)?.sqrt() else 0.0)
}

fn is_gap(lower: F64, upper: F64, min_gap: F64, quantity: Quantity?) -> Bool {
  if quantity == :temperature { return upper >= jumps.too_warm and upper - lower >= 8.0 }

  // Values that hover around zero have any ratio at all.
  (lower > 0.0 or upper < 0.0) and jumps.factor_between(lower, upper) >= min_gap
}
