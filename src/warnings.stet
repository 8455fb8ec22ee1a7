// Finds the headings that seem to have been used with more than one unit.
import ./headings/roles
import ./jumps { Jump }
import ./layouts { Layout }
import ./lineages { Lineages }
import ./rules
import ./samples { Spread }
import ./stated { Identity, Stated }
import ./tables { Column, File }
import ./units { Quantity }

// Files that seem to agree on a unit. `unit` is as the earliest of them to state one spells it.
// `jump` is from the values of the warning's first scale. If a given unit holds together files
// whose values differ, `parts` has each cluster's values.
pub data Scale {
  files: List<Int>,
  unit: Stated?,
  spread: Spread?,
  jump: Jump? = none,
  parts: List<Spread> = [],
}

// `scales` has two or more, by date. `station` is set if the change only shows within its files.
pub data Warning { keys: List<Text>, station: Text?, scales: List<Scale> }

pub fn label(warning: Int) -> Text { "W{warning + 1}" }

// What one file says about a column. `is_given` says that a person decided its unit.
data Reading {
  file: Int,
  unit: Stated?,
  spread: Spread?,
  is_given: Bool,
  heading_unit: Stated? = none,
}

// One column, under all of its headings. `suggested` is what the first to hint at a quantity says.
data Series {
  keys: Set<Text>,
  readings: List<Reading>,
  is_measurement: Bool = false,
  suggested: Quantity? = none,
}

pub fn find(files: [File], all_layouts: [Layout], lineages: Lineages) -> List<Warning> {
  claim rules.show_each_disagreement(result, files, lineages)
  claim every warning in result { rules.has_only_tables(warning, files) }

  // "yield", "yield kg ha" and "yield t ha" are one familiar heading. But where a table has two of
  // them, each goes first with the heading that has the same plain key.
  var alike = lineages
  join_alike(all_layouts, edit alike, column => column.plain_key())
  join_alike(all_layouts, edit alike, column => column.name.stem)

  warnings_in(files, alike)
}

fn warnings_in(files: [File], lineages: Lineages) -> List<Warning> {
  claim rules.show_each_disagreement(result, files, lineages)
  claim every warning in result { rules.has_only_tables(warning, files) }

  measurements = all_series(files, lineages)
  found = measurements.flat_map(series => warnings_for(series, files))
  prove every series in measurements {
    if have_two_units(series.readings) {
      any warning in found {
        warning.keys == series.keys.keys() and show_units(warning.scales, series.readings)
      }
    }
  }

  found
}

// Joins the measurements that have the same name, unless a table has two of them.
fn join_alike(all_layouts: [Layout], edit lineages: Lineages, name_of: fn(Column) -> Text) {
  claim lineages.keeps_joined(old lineages)

  var by_name = Map<Text, List<Text>>(), seen = Set<Text>()
  for layout in all_layouts {
    for column in layout.columns {
      if roles.in_comparisons(column) == :bookkeeping or not seen.add(column.key) { continue }
      edit earlier = by_name.get_or_insert(name_of(column), [])
      if not earlier.any(other => lineages.join(other, column.key)) { earlier.push(column.key) }
    }
  }
}

// The series has the column's key, and what its file says of its unit.
spec fn records(series: Series, file: Int, column: Column) -> Bool {
  if rules.unit_of(column) is some(unit) {
    series.keys.has(column.key) and any reading in series.readings {
      reading.file == file and reading.unit is some(own) and own.id == unit
    }
  }
}

spec fn records_all(series: Series, key: Text, files: [File], lineages: Lineages) -> Bool {
  every at, file in files {
    every column in rules.columns_of(file) {
      if lineages.are_one(column.key, key) { records(series, at, column) }
    }
  }
}

// The column is in its lineage's series, unless it says nothing about a unit that counts.
spec fn is_gathered(
  by_lineage: Map<Int, Series>,
  file: Int,
  column: Column,
  implied: Map<Text, Stated>,
  lineages: Lineages,
) -> Bool {
  if column.unit() is not none
      or (column.name.possible_unit is not none and implied.has(column.key)) {
    lineages.ids.get(column.key) is some(id)
      and by_lineage.get(id) is some(series)
      and records(series, file, column)
      and if rules.states_a_unit(column) { series.is_measurement }
  }
}

spec fn are_of_tables(readings: [Reading], files: [File]) -> Bool {
  every reading in readings { rules.is_a_table(reading.file, files) }
}

fn all_series(files: [File], lineages: Lineages) -> List<Series> {
  claim every series in result { are_of_tables(series.readings, files) }
  claim every key: Text {
    if rules.has_a_stated_unit(key, files, lineages) {
      any series in result { records_all(series, key, files, lineages) }
    }
  }

  implied = implied_units(files, lineages)
  var by_lineage = Map<Int, Series>()
  for at, file in files {
    invariant every _, series in by_lineage { are_of_tables(series.readings, files) }

    // Every column of the earlier files has been gathered.
    invariant every done in 0..at {
      every column in rules.columns_of(files[done]) {
        is_gathered(by_lineage, done, column, implied, lineages)
      }
    }

    table = file.table() else continue
    for position, column in table.columns {
      invariant every _, series in by_lineage { are_of_tables(series.readings, files) }
      invariant every done in 0..at {
        every own in rules.columns_of(files[done]) {
          is_gathered(by_lineage, done, own, implied, lineages)
        }
      }

      invariant every done in 0..position {
        is_gathered(by_lineage, at, table.columns[done], implied, lineages)
      }

      gather(edit by_lineage, at, column, implied, lineages)
    }
  }

  measurements = by_lineage.values().filter(series => series.is_measurement)
  prove every key: Text {
    if rules.has_a_stated_unit(key, files, lineages) {
      lineages.ids.get(key) is some(id)
        and by_lineage.get(id) is some(series)
        and series.is_measurement
        and records_all(series, key, files, lineages)
    }
  }

  measurements
}

fn gather(
  edit by_lineage: Map<Int, Series>,
  file: Int,
  column: Column,
  implied: Map<Text, Stated>,
  lineages: Lineages,
) {
  claim is_gathered(by_lineage, file, column, implied, lineages)
  claim every id, earlier in old by_lineage {
    by_lineage.get(id) is some(series) and keeps_all_of(series, earlier)
  }

  claim every id, series in by_lineage {
    every reading in series.readings {
      reading.file == file
        or ((old by_lineage).get(id) is some(earlier) and has_file(earlier.readings, reading.file))
    }
  }

  // One value alone says too little.
  sample = column.sample
  spread = if sample.kind == :number and sample.count >= 2 { sample.spread } else { none }
  unit = column.unit() else implied_unit(column, implied)
  if spread is none and unit is none { return }

  edit series =
    by_lineage.get_or_insert_by(lineages.id(column.key), () => Series { keys: Set(), readings: [] })

  is_given = column.given_unit is not none
  series.add(column, Reading { file, unit, spread, is_given, heading_unit: column.name.unit })
}

spec fn keeps_all_of(series: Series, earlier: Series) -> Bool {
  (every key in earlier.keys { series.keys.has(key) })
    and (series.is_measurement or not earlier.is_measurement)
    and series.readings.size >= earlier.readings.size
    and every at, reading in earlier.readings { identical(series.readings[at], reading) }
}

fn Series.add(edit self, column: Column, take reading: Reading) {
  claim keeps_all_of(self, old self) and @keys.has(column.key)
  claim identical(@readings, old @readings + [old reading])
  claim if rules.states_a_unit(column) { @is_measurement }

  if @keys.add(column.key) and @suggested is none {
    @suggested = column.name.suggested_by(column.plain_key())
  }

  // "Date (ISO)" has no bookkeeping key, but its brackets don't make it a measurement.
  is_measured = column.sample.kind == :number or column.unit() is not none
  if not @is_measurement and is_measured {
    @is_measurement = roles.in_comparisons(column) == :measurement
  }

  @readings.push(reading)
}

// If a column states a unit in any file, its headings' brackets stand in for one where it doesn't.
// Returns the earliest such text for each key.
fn implied_units(files: [File], lineages: Lineages) -> Map<Text, Stated> {
  claim every file in files {
    every column in rules.columns_of(file) {
      if column.unit() is none
          and column.name.possible_unit is not none
          and rules.has_a_stated_unit(column.key, files, lineages) {
        result.has(column.key)
      }
    }
  }

  var implied = Map<Text, Stated>(), with_units = Set<Int>()
  for at, file in files {
    invariant every done in 0..at {
      every column in rules.columns_of(files[done]) {
        is_noted(column, implied, with_units, lineages)
      }
    }

    table = file.table() else continue
    for position, column in table.columns {
      invariant every done in 0..at {
        every own in rules.columns_of(files[done]) { is_noted(own, implied, with_units, lineages) }
      }

      invariant every done in 0..position {
        is_noted(table.columns[done], implied, with_units, lineages)
      }

      if column.unit() is not none {
        _ = with_units.add(lineages.id(column.key))
      } else if column.name.possible_unit is some(unit) {
        _ = implied.get_or_insert(column.key, unit)
      }
    }
  }

  implied.filter((key, _) => with_units.has(lineages.id(key)))
}

spec fn is_noted(
  column: Column,
  implied: Map<Text, Stated>,
  with_units: Set<Int>,
  lineages: Lineages,
) -> Bool {
  if column.unit() is not none {
    lineages.ids.get(column.key) is some(id) and with_units.has(id)
  } else {
    column.name.possible_unit is none or implied.has(column.key)
  }
}

// A spelling with no brackets of its own, such as wind_knots, goes with "Wind (knots)".
fn implied_unit(column: Column, implied: Map<Text, Stated>) -> Stated? {
  earliest = try implied.get(column.key)
  column.name.possible_unit else earliest
}

// Each reading that has a unit is on a side that's labeled with it.
spec fn show_units(scales: [Scale], readings: [Reading]) -> Bool {
  every reading in readings {
    if reading.unit is some(unit) { rules.has_side(scales, reading.file, unit.id) }
  }
}

spec fn has_file(readings: [Reading], file: Int) -> Bool {
  any reading in readings { reading.file == file }
}

spec fn are_among(part: [Reading], readings: [Reading]) -> Bool {
  every own in part { has_file(readings, own.file) }
}

// No side has a file that isn't among the readings.
spec fn are_drawn_from(scales: [Scale], readings: [Reading]) -> Bool {
  every scale in scales {
    every file in scale.files { has_file(readings, file) }
  }
}

spec fn have_two_units(readings: [Reading]) -> Bool {
  any a in readings {
    any b in readings {
      a.unit is some(first) and b.unit is some(second) and first.id != second.id
    }
  }
}

fn warnings_for(series: Series, files: [File]) -> List<Warning> {
  claim every warning in result { are_drawn_from(warning.scales, series.readings) }
  claim if have_two_units(series.readings) {
    any warning in result {
      warning.keys == series.keys.keys() and show_units(warning.scales, series.readings)
    }
  }

  keys = series.keys.keys()
  readings = with_heading_units(series.readings)
  prove are_among(readings, series.readings)
  quantity = readings.filter_map(reading => reading.unit?.quantity()).first() else series.suggested
  by_file = scales_of(readings, quantity)
  by_year = yearly_scales_of(readings, quantity, files)

  // Single files are more exact, except that a Fahrenheit winter passes for a Celsius summer.
  if by_year.size > 1 and quantity == :temperature {
    return [Warning { keys, station: none, scales: by_year }]
  }

  scales = if by_year.size > 1 and by_file.size == 1 { by_year } else { by_file }
  at_stations = scales.flat_map(scale => {
    side = Set.of(scale.files)
    station_warnings(keys, readings.filter(reading => side.has(reading.file)), quantity, files)
  })

  prove every warning in at_stations { are_drawn_from(warning.scales, readings) }
  if scales.size > 1 {
    [Warning { keys, station: none, scales }] + at_stations
  } else {
    at_stations
  }
}

// Takes readings that seem to agree. Other stations' values can fill the gap that a change leaves
// in one station's.
fn station_warnings(
  keys: [Text],
  readings: [Reading],
  quantity: Quantity?,
  files: [File],
) -> List<Warning> {
  claim every warning in result { are_drawn_from(warning.scales, readings) }

  var by_station = Map<Text, List<Reading>>()
  for reading in readings {
    invariant every _, own in by_station { are_among(own, readings) }

    for station in layouts.table_at(files, reading.file).stations {
      by_station.get_or_insert(station, []).push(reading)
    }
  }

  by_station
    .map((station, own) => Warning { keys, station, scales: scales_of(own, quantity) })
    .filter(warning => warning.scales.count(scale => scale.files.size >= 2) >= 2)
}

// A word such as "dry" beneath both "Yield (kg/ha)" and "Yield (t/ha)" mustn't hide that they
// differ. There the units become "kg/ha dry" and "t/ha dry".
fn with_heading_units(take readings: List<Reading>) -> List<Reading> {
  claim result.size == (old readings).size
  claim every at, reading in old readings {
    result[at].file == reading.file and result[at].unit?.id == reading.unit?.id
  }

  var above = Map<Identity, Set<Identity>>()
  for reading in readings {
    if reading.unit is some(unit) and reading.heading_unit is some(heading) {
      _ = above.get_or_insert(unit.id, Set()).add(heading.id)
    }
  }

  for edit reading in readings {
    unit = reading.unit else continue
    heading = reading.heading_unit else continue
    if stated.is_unfamiliar(unit) and heading.id != unit.id and above[unit.id].size > 1 {
      reading.unit = unit.beneath(heading)
    }
  }

  readings
}

// Weather varies so much from file to file that it can hide a change. This compares each station's
// whole years instead, and returns no scales unless two years or more are on each side.
fn yearly_scales_of(readings: [Reading], quantity: Quantity?, files: [File]) -> List<Scale> {
  claim result.is_empty() or show_units(result, readings)
  claim are_drawn_from(result, readings)

  years = years_of(readings, files)
  summaries = List.filled_by(years.size, at => {
    // Here `file` stands for a year.
    Reading {
      file: at,
      unit: years[at][0].unit,
      spread: spread_of_year(years[at], quantity),
      is_given: years[at].any(reading => reading.is_given),
    }
  })

  scales = scales_of(summaries, quantity)
  if scales.any(scale => scale.files.size < 2) { return [] }

  by_file = scales.map(scale => in_files(scale, years))
  prove every year in years { show_units(by_file, year) }
  by_file
}

// Gathers the readings that have the same stations, year and unit.
fn years_of(readings: [Reading], files: [File]) -> List<List<Reading>> {
  claim every year in result { are_among(year, readings) }
  claim every reading in readings {
    any year in result {
      any own in year { identical(own, reading) }
    }
  }

  claim every year in result {
    year.size > 0 and every reading in year { reading.unit?.id == year[0].unit?.id }
  }

  by_year = readings.group_by(reading => {
    table = layouts.table_at(files, reading.file)
    (copy table.stations, table.period?.first.year, reading.unit?.meaning())
  })

  by_year.values()
}

fn spread_of_year(year: [Reading], quantity: Quantity?) -> Spread? {
  spreads = year.filter_map(reading => reading.spread)
  if quantity == :temperature {
    spreads.max_by(own => own.middle)
  } else {
    samples.typical(spreads)
  }
}

// Takes a scale whose `files` stand for years, and returns it with those years' files.
fn in_files(scale: Scale, years: [List<Reading>]) -> Scale {
  claim identical(result.unit, scale.unit)
  claim every file in result.files {
    any year in years { has_file(year, file) }
  }

  claim every at, year in years {
    if scale.files.has(at) {
      every reading in year { result.files.has(reading.file) }
    }
  }

  members = scale.files.flat_map(year => years[year])
  Scale {
    ..scale,
    files: members.map(reading => reading.file).sorted(),
    spread: typical_of(members),
  }
}

// Returns the sets of files that seem to agree. Those that were given one unit always do.
fn scales_of(readings: [Reading], quantity: Quantity?) -> List<Scale> {
  claim are_drawn_from(result, readings)
  claim show_units(result, readings)

  groups = by_unit(readings)
  clusters = groups.flat_map(alike => clusters_of(alike, quantity))
  scales = join_clusters(clusters, readings, quantity)
  if groups.all(alike => given_on_each(scales, alike).size <= 1) { return scales }

  scales_as_decided(readings, quantity)
}

fn scales_as_decided(readings: [Reading], quantity: Quantity?) -> List<Scale> {
  claim are_drawn_from(result, readings)
  claim show_units(result, readings)

  clusters = by_unit(readings).flat_map(alike => clusters_as_decided(alike, quantity))
  join_clusters(clusters, readings, quantity)
}

fn by_unit(readings: [Reading]) -> List<List<Reading>> {
  claim every alike in result { are_among(alike, readings) }
  claim every reading in readings {
    any alike in result {
      any own in alike { identical(own, reading) }
    }
  }

  claim every alike in result {
    alike.size > 0 and every reading in alike { reading.unit?.id == alike[0].unit?.id }
  }

  readings.group_by(reading => reading.unit?.meaning()).values()
}

// Returns the readings with a given unit on each scale that has any.
fn given_on_each(scales: [Scale], readings: [Reading]) -> List<List<Reading>> {
  given = Map.of(readings.filter(reading => reading.is_given), reading => (reading.file, reading))
  if given.is_empty() { return [] }
  scales
    .map(scale => scale.files.filter_map(file => given.get(file)))
    .filter(members => not members.is_empty())
}

// This is like clusters_of, but the readings with a given unit are all in one cluster.
fn clusters_as_decided(readings: [Reading], quantity: Quantity?) -> List<Scale> {
  claim are_drawn_from(result, readings)
  claim every cluster in result { cluster.unit == readings[0].unit }
  claim every reading in readings {
    any cluster in result { cluster.files.has(reading.file) }
  }

  unit = readings[0].unit
  clusters = clusters_of(readings, quantity)
  parts = given_on_each(clusters, readings)
  if parts.size <= 1 { return clusters }

  given = cluster_of(readings.filter(reading => reading.is_given), unit)
  others = clusters
    .map(cluster => without_given(cluster, readings))
    .filter(cluster => not cluster.files.is_empty())
  prove every reading in readings {
    if reading.is_given {
      given.files.has(reading.file)
    } else {
      any cluster in others { cluster.files.has(reading.file) }
    }
  }

  [Scale { ..given, parts: parts.filter_map(members => typical_of(members)) }] + others
}

fn without_given(cluster: Scale, readings: [Reading]) -> Scale {
  claim result.unit == cluster.unit
  claim every file in result.files { has_file(readings, file) }
  claim every reading in readings {
    if cluster.files.has(reading.file) and not reading.is_given { result.files.has(reading.file) }
  }

  files = Set.of(cluster.files)
  others = readings.filter(reading => files.has(reading.file) and not reading.is_given)
  cluster_of(others, cluster.unit)
}

fn cluster_of(readings: [Reading], unit: Stated?) -> Scale {
  Scale { files: readings.map(reading => reading.file), unit, spread: typical_of(readings) }
}

fn typical_of(readings: [Reading]) -> Spread? {
  samples.typical(readings.filter_map(reading => reading.spread))
}

// The largest clusters have first call on the others. But one with parts goes before them, so that
// they're all compared with each part.
fn join_clusters(clusters: [Scale], readings: [Reading], quantity: Quantity?) -> List<Scale> {
  proved require show_units(clusters, readings)
  proved require are_drawn_from(clusters, readings)
  claim are_drawn_from(result, readings)
  claim show_units(result, readings)

  var scales = List<Scale>()
  ranked = clusters.sorted_by(cluster => (cluster.parts.is_empty(), -cluster.files.size))
  for at, cluster in ranked {
    invariant keep_sides(scales, ranked[..at])

    add_cluster(edit scales, cluster, quantity)
  }

  put_in_order(edit scales, readings, quantity)
  scales
}

// A file that was on a labeled side of `earlier` is on one with that label in `scales`.
spec fn keep_sides(scales: [Scale], earlier: [Scale]) -> Bool {
  every scale in earlier {
    if scale.unit is some(unit) {
      every file in scale.files { rules.has_side(scales, file, unit.id) }
    }
  }
}

spec fn have_only_files_of(scales: [Scale], earlier: [Scale]) -> Bool {
  every scale in scales {
    every file in scale.files {
      any own in earlier { own.files.has(file) }
    }
  }
}

// A cluster joins the first scale that it doesn't conflict with, or else starts one.
fn add_cluster(edit scales: List<Scale>, cluster: Scale, quantity: Quantity?) {
  claim keep_sides(scales, old scales) and keep_sides(scales, [cluster])
  claim have_only_files_of(scales, old scales + [cluster])

  if edit scales.first_where(scale => not conflict(scale, cluster, quantity)) is some(scale) {
    scale.files.extend(cluster.files)
    scale.unit = scale.unit else cluster.unit
    scale.spread = scale.spread else cluster.spread
    if not scale.parts.is_empty() and cluster.spread is some(own) { scale.parts.push(own) }
  } else {
    scales.push(cluster)
  }
}

// Sorts files and scales by date. The earliest file spells its scale's unit, and jumps are from the
// earliest scale.
fn put_in_order(edit scales: [Scale], readings: [Reading], quantity: Quantity?) {
  claim keep_sides(scales, old scales)
  claim have_only_files_of(scales, old scales)

  unit_of = Map.of(readings, reading => (reading.file, reading.unit))
  undecided = scales.filter(scale => scale.parts.is_empty())
  for edit scale in scales {
    scale.spread = spread_to_show(scale, undecided, quantity)
    scale.files.sort()
    if edit scale.unit is some(unit) {
      unit.shown = scale.files.filter_map(file => unit_of[file])[0].shown
    }
  }

  scales.sort_by(scale => scale.files[0])
  for at in 1..scales.size {
    scales[at].jump = jump_between(scales[0], scales[at], quantity)
  }
}

// If only a part of a scale differs from the others, its middle value wouldn't explain the warning.
fn spread_to_show(scale: Scale, others: [Scale], quantity: Quantity?) -> Spread? {
  if scale.parts.is_empty() { return scale.spread }
  rivals = others.filter(other => not stated.differ(scale.unit, other.unit))
  if rivals.any(other => jump_between(scale, other, quantity) is not none) { return scale.spread }
  rivals.filter_map(other => differing_part(scale, other, quantity)).first() else scale.spread
}

fn conflict(a: Scale, b: Scale, quantity: Quantity?) -> Bool {
  stated.differ(a.unit, b.unit)
    or jump_between(a, b, quantity) is not none
    or differing_part(a, b, quantity) is not none
}

fn differing_part(a: Scale, b: Scale, quantity: Quantity?) -> Spread? {
  other = try b.spread
  a.parts.first_where(own => jumps.between(own, other, quantity, a.unit?.unit()) is not none)
}

fn jump_between(a: Scale, b: Scale, quantity: Quantity?) -> Jump? {
  jump = try jumps.between(try a.spread, try b.spread, quantity, a.unit?.unit())
  is_unfamiliar = stated.is_unfamiliar(a.unit) or stated.is_unfamiliar(b.unit)
  if is_unfamiliar { Jump { ..jump, guess: none } } else { jump }
}

// Divides readings that state the same unit wherever there's a gap between their middle values.
// Ordinary variation leaves no gaps, however far apart its extremes are.
fn clusters_of(readings: [Reading], quantity: Quantity?) -> List<Scale> {
  claim are_drawn_from(result, readings)
  claim every cluster in result { cluster.unit == readings[0].unit }
  claim every reading in readings {
    any cluster in result { cluster.files.has(reading.file) }
  }

  unit = readings[0].unit
  measured = readings
    .filter_map(reading => (reading.file, try reading.spread))
    .sorted_by(((_, spread)) => spread.middle)
  unmeasured = readings.filter(reading => reading.spread is none).map(reading => reading.file)

  var clusters = List<Scale>(), start = 0
  min_gap = min_gap_for(measured.map(((_, spread)) => spread))
  for last in 0..measured.size {
    invariant start <= last and (last < measured.size or start == last)
    invariant every done in 0..start {
      any cluster in clusters { cluster.files.has(measured[done].0) }
    }

    end = last + 1
    if end == measured.size
        or is_gap(measured[last].1.middle, measured[end].1.middle, min_gap, quantity) {
      part = measured[start..end]
      spread = samples.typical(part.map(((_, own)) => own))
      clusters.push(Scale { files: part.map(((file, _)) => file), unit, spread })
      start = end
    }
  }

  if not unmeasured.is_empty() {
    clusters.push(Scale { files: unmeasured, unit, spread: none })
  }

  clusters
}

// The more a column varies within a file, as rainfall does, the wider a gap has to be.
fn min_gap_for(spreads: [Spread]) -> F64 {
  widths = spreads.map(spread => jumps.factor_between(spread.low, spread.high))
  max(1.5, samples.median(widths)?.sqrt() else 0.0)
}

fn is_gap(lower: F64, upper: F64, min_gap: F64, quantity: Quantity?) -> Bool {
  if quantity == :temperature { return upper >= jumps.too_warm and upper - lower >= 8.0 }

  // Values that hover around zero have any ratio at all.
  (lower > 0.0 or upper < 0.0) and jumps.factor_between(lower, upper) >= min_gap
}
